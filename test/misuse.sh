#!/bin/sh
# The programs that a user can't check or release.
set -eu

. test/helpers/new_project.sh

for field in moves order; do
  echo "A record's $field can't be changed alone."
  cat > src/main.stet <<END
import cards/shuffles { Record }

fn main() {
  var record = Record.new(3)
  record.$field.clear()
  Console.print("{record.order}")
}
END
  expect_refusal check private-field
done

cat > program <<'END'
import cards/shuffles

unique type Ticket { number: Int }

fn Ticket.finish(take self) {
  Ticket { number } = take self
  Console.print("{number}")
}

fn main() {
  tickets: List<Ticket> = [Ticket { number: 1 }, Ticket { number: 2 }]
  shuffled = shuffles.perform([:cut(0)], tickets, _ => 0)
  for ticket in take shuffled.items { ticket.finish() }
}
END

echo "As it stands, the program that shuffles tickets is accepted."
cp program src/main.stet
expect_output <<'END'
2
1
END

echo 'If the tickets say "must finish", it is refused.'
sed 's/^unique type .*/& must finish/' program > src/main.stet
expect_refusal check 'unmet-trait: `shuffles.perform'

echo 'If its file says "must not panic", it builds, but its release is refused.'
{ echo "must not panic"; cat program; } > src/main.stet
stet build || fail "It doesn't build."
expect_refusal release 'unproved: `perform` may panic'
