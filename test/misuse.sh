#!/bin/sh
# The programs that a user can't check or release.
set -eu

. test/helpers/new_project.sh

for field in moves order; do
  echo "A record's $field can't be changed alone."
  cat > src/main.stet <<END
import cards/shuffles { Record }

fn main() {
  var record = Record.new(3)
  record.$field.clear()
  Console.print("{record.order}")
}
END
  expect_refusal check private-field
done
