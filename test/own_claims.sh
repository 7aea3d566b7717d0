#!/bin/sh
# A user's claims can name the spec functions of the package's types. So renaming one of those
# breaks programs, as renaming a call would.
set -eu

. test/helpers/new_project.sh

cat > src/main.stet <<'END'
import cards/shuffles { Audit, Record, Shuffled, Sign, Step }

fn planned(routine: [Step], size: Size) -> Record {
  claim if succeeds { every at, step in routine { step.allows(result.moves[at], size) } }

  shuffles.plan(routine, size, _ => 0)
}

fn performed(routine: [Step], items: List<Int>) -> Shuffled<Int> {
  claim if succeeds { result.record.turns(items, result.items) }

  shuffles.perform(routine, items, _ => 0)
}

fn neighbors_in(record: Record) -> Size {
  claim record.survivors().describes(record.order)
  claim result == Sign.neighbors.value_for(record.order)

  record.survivors().neighbors
}

fn trials_of(audit: Audit) -> Size {
  claim every deck: List<Size> { if audit.counts([deck]) { result == 1 } }

  audit.trials
}

fn main() {
  Console.print("{performed([:cut(0)], [7, 8]).items} {neighbors_in(planned([:cut(0)], 4))}")
  Console.print("{trials_of(shuffles.audit([], 2, 1, _ => 0))}")
}
END
expect_output <<'END'
[8, 7] 2
1
END
