#!/bin/sh
# A user can weave a million items and undo that, and audit eight decks in 10,000 trials.
set -eu

. test/helpers/new_project.sh

cat > src/main.stet <<'END'
import random
import cards/shuffles { Step }

fn weave_a_million() {
  var rng = random.new(7)
  routine: List<Step> = [:weave(:out, 5), :cut(40), :weave(:in, 0)]
  cards = List.filled_by(1_000_001, number => number)
  shuffled = shuffles.perform(routine, cards, n => rng.below(n))
  Console.print("{shuffled.items == cards} {shuffled.record.undo(shuffled.items) == cards}")
}

fn audit_eight_decks() {
  var rng = random.new(7)
  routine: List<Step> = [:riffle(0), :overhand(70), :pile_deal(3, 5), :riffle(20), :cut(40)]
  audit = shuffles.audit(routine, 416, 10_000, n => rng.below(n))
  Console.print("{audit.findings.map(finding => finding.tally.sum())} {audit.is_caught()}")
  repeats = shuffles.repeats_needed(routine, 416, 10_000, 0.02, 1, n => rng.below(n))
  Console.print("{repeats}".lines()[0])
}

fn main() {
  weave_a_million()
  audit_eight_decks()
}
END
expect_output <<'END'
false true
[10000, 10000, 10000, 10000, 10000] true
Repeats needed: more than 1
END
