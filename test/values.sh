#!/bin/sh
# A user can make, compare and print the package's values and failures.
set -eu

. test/helpers/new_project.sh

cat > src/main.stet <<'END'
import cards/shuffles { Clumsiness, ClumpSize, Move, Packet, PileCount, Record, Sign, Step, WeaveKind }

fn print_shuffles() {
  piles = PileCount.of(2) else panic("there can be two piles")
  clumsiness = Clumsiness.of(0) else panic("hands can be neat")
  step = Step.pile_deal(piles, clumsiness)
  planned = shuffles.plan([step], 3, _ => 0)
  Console.print("{step} {planned.moves} {planned.order}")
  Console.print("{planned.survivors()}")

  var record = Record.new(3)
  record.add(:pile_deal(2, List<ClumpSize>.filled(3, 1)))
  Console.print("{record == planned} {record.apply<Int>([7, 8, 9])}")
  Console.print("{Move.riffle([Packet.top])} {Clumsiness.of(101) is none}")

  routine: List<Step> = [:weave(:out, 5), :cut(40), :weave(WeaveKind.in, 0)]
  Console.print("{routine} {shuffles.plan([:weave(:in, 0)], 3, _ => 0).moves}")
}

fn print_two_cuts() {
  var record = Record.new(5)
  record.add(:cut(2))
  record.add(:cut(3))
  left = record.survivors()
  Console.print("{record.order} {left.runs} {left.longest_run} {record == Record.new(5)}")
  Console.print("{Move.cut(5).fits(5)} {Move.cut(6).fits(5)}")
}

fn print_audits() {
  Console.print("{Sign.all} {shuffles.fair_deck(2).chances(:neighbors)}")
  Console.print("{shuffles.audit([], 2, 16, _ => 0).worst()}")
  repeats = shuffles.repeats_needed([:weave(:out, 0)], 52, 100, 0.25, 8, _ => 0)
  Console.print("{repeats}".lines()[0])
}

fn print_failures() {
  var record = Record.new(3)
  record.add(:cut(4)) catch e { Console.print("{e}") }

  routine: List<Step> = [:riffle(0)]
  _ = shuffles.plan(routine, 3, n => n) catch e { Console.print("{e}") }
  _ = shuffles.recommended_riffles(3, 0.0) catch e { Console.print("{e}") }
  _ = shuffles.recommended_riffles(3, 5.0) catch e { Console.print("{e}") }
  _ = shuffles.audit(routine, 0, 64, _ => 0) catch e { Console.print("{e}") }
  _ = shuffles.audit(routine, 52, 0, _ => 0) catch e { Console.print("{e}") }
  _ = shuffles.repeats_needed(routine, 52, 64, 5.0, 9, _ => 0) catch e { Console.print("{e}") }
  _ = shuffles.repeats_needed(routine, 52, 63, 0.25, 9, _ => 0) catch e { Console.print("{e}") }
}

fn main() {
  print_shuffles()
  print_two_cuts()
  print_audits()
  print_failures()
}
END
expect_output <<'END'
pile_deal(2, 0) [pile_deal(2, [1, 1, 1])] [2, 0, 1]
Survivors { neighbors: 1, swapped_neighbors: 0, runs: 1, longest_run: 2, rising_sequences: 2 }
true [9, 7, 8]
riffle([top]) true
[weave(out, 5), cut(40), weave(in, 0)] [riffle([bottom, top, bottom])]
[0, 1, 2, 3, 4] 1 5 false
true false
[neighbors, swapped_neighbors, rising_sequences, top_item_place, bottom_item_place] [0.5, 0.5, 0]
Neighbors: average 1.000, fair deck 0.500, gap 0.500
Repeats needed: more than 8
this doesn't fit a record of 3 items
the random number 2 isn't at least 0 and below 2
no number of riffles is exactly uniform, so allow a distance above 0
a distance from uniform has to be from 0 to 1
the deck has to have at least one item
an audit needs at least one trial
an allowed gap has to be from 0 to 1
a gap below the margin for luck, 2 / sqrt(trials), needs more trials
END
