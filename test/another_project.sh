#!/bin/sh
# Adds the package to a new project, as a user would, and releases programs there. A file in tests/
# or demo/ is still part of this package, so it may do things that a user's can't.
set -eu

. test/helpers/new_project.sh

# Prints one of the README's fenced blocks, counting from 1.
readme_block() {
  awk -v wanted="$1" '/^```/ { fences++; next } fences == 2 * wanted - 1' "$package/README.md"
}

echo "The README's first example prints what its comments say."
readme_block 1 > src/main.stet
expect_output <<'END'
5 2 6 7 3 8 4 A
Surviving neighbors: 1
A 2 3 4 5 6 7 8
0.334
7
END

echo "The README's audit prints what's shown below it."
readme_block 2 > src/main.stet
readme_block 3 | expect_output

echo "The demo prints what it does inside the package."
sed 's|^import shuffles|import cards/shuffles|' "$package/demo/main.stet" > src/main.stet
(cd "$package" && stet run demo/main.stet) > demo_output
expect_output < demo_output

echo "A user can weave cards of their own type, and undo that."
cat > src/main.stet <<'END'
import cards/shuffles

data Card { letter: Char }

fn show(cards: [Card]) { Console.print(cards.map(card => "{card.letter}").join(" ")) }

fn main() {
  cards = "ABCDEF".char_list().map(letter => Card { letter })
  shuffled = shuffles.perform([:weave(:out, 0)], cards, _ => 0)
  show(shuffled.items)
  show(shuffled.record.undo(shuffled.items))
}
END
expect_output <<'END'
A D B E C F
A B C D E F
END

echo "A user can plan a weave, and then apply it."
cat > src/main.stet <<'END'
import cards/shuffles

data Card { letter: Char }

fn main() {
  cards = "ABCDEF".char_list().map(letter => Card { letter })
  record = shuffles.plan([:weave(:out, 0)], 6, _ => 0)
  Console.print(record.apply(cards).map(card => "{card.letter}").join(" "))
}
END
echo "A D B E C F" | expect_output

echo "A user can replay a saved move."
cat > src/main.stet <<'END'
import json
import cards/shuffles { Move, Record }

fn main() {
  var record = Record.new(5)
  record.add(json.decode<Move>(`{"cut":2}`))
  Console.print(record.apply<Text>(["A", "B", "C", "D", "E"]).join(" "))
}
END
echo "C D E A B" | expect_output

echo "A user can search for the repeats needed."
cat > src/main.stet <<'END'
import cards/shuffles

fn main() {
  repeats = shuffles.repeats_needed([:weave(:out, 0)], 52, 100, 0.25, 8, _ => 0)
  Console.print("{repeats}".lines()[0])
}
END
echo "Repeats needed: more than 8" | expect_output

echo "A user can make, compare and print the package's values and failures."
cat > src/main.stet <<'END'
import cards/shuffles { Clumsiness, ClumpSize, Move, Packet, PileCount, Record, Step }

fn main() {
  piles = PileCount.of(2) else panic("there can be two piles")
  clumsiness = Clumsiness.of(0) else panic("hands can be neat")
  step = Step.pile_deal(piles, clumsiness)
  planned = shuffles.plan([step], 3, _ => 0)
  Console.print("{step} {planned.moves} {planned.order}")
  Console.print("{planned.survivors()}")

  var record = Record.new(3)
  record.add(:pile_deal(2, List<ClumpSize>.filled(3, 1)))
  Console.print("{record == planned} {record.apply<Int>([7, 8, 9])}")
  Console.print("{Move.riffle([Packet.top])} {Clumsiness.of(101) is none}")

  record.add(:cut(4)) catch e { Console.print("{e}") }
  _ = shuffles.plan([:riffle(0)], 3, n => n) catch e { Console.print("{e}") }
  _ = shuffles.recommended_riffles(3, 0.0) catch e { Console.print("{e}") }
  _ = shuffles.recommended_riffles(3, 5.0) catch e { Console.print("{e}") }
}
END
expect_output <<'END'
pile_deal(2, 0) [pile_deal(2, [1, 1, 1])] [2, 0, 1]
Survivors { neighbors: 1, swapped_neighbors: 0, runs: 1, longest_run: 2, rising_sequences: 2 }
true [9, 7, 8]
riffle([top]) true
this doesn't fit a record of 3 items
the random number 2 isn't at least 0 and below 2
no number of riffles is exactly uniform, so allow a distance above 0
a distance from uniform has to be from 0 to 1
END

echo "A user can save a record's moves as JSON, and undo the shuffle after reading them back."
cat > src/main.stet <<'END'
import json { Json }
import cards/shuffles { Move, Record, Step }

data Game is Json { cards: List<Text>, moves: List<Move> }

fn main() {
  routine: List<Step> = [:riffle(0), :pile_deal(2, 0), :cut(0), :overhand(0)]
  shuffled = shuffles.perform<Text>(routine, ["A", "2", "3"], _ => 0)
  saved = json.encode(Game { cards: shuffled.items, moves: shuffled.record.moves })
  Console.print(saved)

  game = json.decode<Game>(saved)
  var record = Record.new(game.cards.size)
  for move in game.moves { record.add(move) }
  Console.print(record.undo(game.cards).join(" "))
}
END
expect_output <<'END'
{"cards":["3","2","A"],"moves":[{"riffle":["top","top","top"]},{"pile_deal":[2,[1,1,1]]},{"cut":1},{"overhand":[1,1,1]}]}
A 2 3
END

echo "A user can print and save weaves, and make them on a million items."
cat > src/main.stet <<'END'
import json { Json }
import random
import cards/shuffles { Step, WeaveKind }

data Dealer is Json { routine: List<Step> }

fn main() {
  dealer = Dealer { routine: [:weave(:out, 5), :cut(40), :weave(WeaveKind.in, 0)] }
  Console.print("{dealer.routine} {shuffles.plan([:weave(:in, 0)], 3, _ => 0).moves}")
  Console.print(json.encode(dealer))

  var rng = random.new(7)
  cards = List.filled_by(1_000_001, number => number)
  shuffled = shuffles.perform(dealer.routine, cards, n => rng.below(n))
  Console.print("{shuffled.items == cards} {shuffled.record.undo(shuffled.items) == cards}")
}
END
expect_output <<'END'
[weave(out, 5), cut(40), weave(in, 0)] [riffle([bottom, top, bottom])]
{"routine":[{"weave":["out",5]},{"cut":40},{"weave":["in",0]}]}
false true
END

echo "A user can prove that their own kind of item comes back with no panic, and a million of them do."
cat > src/main.stet <<'END'
import random
import cards/shuffles { Step }

data Card { number: Int, is_red: Bool }

fn comes_back(routine: [Step], cards: List<Card>, seed: Int) -> Bool {
  claim if succeeds { result }
  claim never panics

  var rng = random.new(seed)
  shuffled = shuffles.perform(routine, cards, n => rng.below(n))
  restored = shuffled.record.undo(shuffled.items) catch _ { return false }
  restored == cards
}

fn main() {
  cards = List.filled_by(1_000_000, number => Card { number, is_red: number % 2 == 0 })
  routine: List<Step> = [:riffle(0), :overhand(70), :pile_deal(3, 5), :riffle(20), :cut(40)]
  Console.print("{comes_back(routine, cards, 7)}")
}
END
stet prove
echo true | expect_output

echo "A user can audit eight decks, read the findings, and print each refusal."
cat > src/main.stet <<'END'
import random
import cards/shuffles { Sign, Step }

fn main() {
  var rng = random.new(7)
  routine: List<Step> = [:riffle(0), :overhand(70), :pile_deal(3, 5), :riffle(20), :cut(40)]
  audit = shuffles.audit(routine, 416, 10_000, n => rng.below(n))
  Console.print("{audit.findings.map(finding => finding.tally.sum())} {audit.is_caught()}")
  Console.print("{Sign.all} {shuffles.fair_deck(2).chances(:neighbors)}")
  Console.print("{shuffles.audit([], 2, 16, _ => 0).worst()}")
  repeats = shuffles.repeats_needed(routine, 416, 10_000, 0.02, 1, n => rng.below(n))
  Console.print("{repeats}".lines()[0])

  _ = shuffles.audit(routine, 0, 64, _ => 0) catch e { Console.print("{e}") }
  _ = shuffles.audit(routine, 52, 0, _ => 0) catch e { Console.print("{e}") }
  _ = shuffles.repeats_needed(routine, 52, 64, 5.0, 9, _ => 0) catch e { Console.print("{e}") }
  _ = shuffles.repeats_needed(routine, 52, 63, 0.25, 9, _ => 0) catch e { Console.print("{e}") }
}
END
stet prove
expect_output <<'END'
[10000, 10000, 10000, 10000, 10000] true
[neighbors, swapped_neighbors, rising_sequences, top_item_place, bottom_item_place] [0.5, 0.5, 0]
Neighbors: average 1.000, fair deck 0.500, gap 0.500
Repeats needed: more than 1
the deck has to have at least one item
an audit needs at least one trial
an allowed gap has to be from 0 to 1
a gap below the margin for luck, 2 / sqrt(trials), needs more trials
END

echo "A user can't change a record's moves or its order without the other."
for field in moves order; do
  cat > src/main.stet <<END
import cards/shuffles { Record }

fn main() {
  var record = Record.new(3)
  record.$field.clear()
  Console.print("{record.order}")
}
END
  if stet check > refusal 2>&1; then
    echo "record.$field could be changed"
    exit 1
  fi
  grep private-field refusal
done
