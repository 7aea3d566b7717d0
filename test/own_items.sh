#!/bin/sh
# A user can shuffle their own type of item, and prove that it comes back with no panic.
set -eu

. test/helpers/new_project.sh

cat > src/main.stet <<'END'
import random
import cards/shuffles { Step }

data Card { number: Int, is_red: Bool }

fn new_deck(size: Size) -> List<Card> {
  List.filled_by(size, number => Card { number, is_red: number % 2 == 0 })
}

fn show(cards: [Card]) { Console.print("{cards.map(card => card.number)}") }

fn comes_back(routine: [Step], cards: List<Card>, seed: Int) -> Bool {
  claim if succeeds { result }
  claim never panics

  var rng = random.new(seed)
  shuffled = shuffles.perform(routine, cards, n => rng.below(n))
  restored = shuffled.record.undo(shuffled.items) catch _ { return false }
  restored == cards
}

fn main() {
  shuffled = shuffles.perform([:weave(:out, 0)], new_deck(6), _ => 0)
  show(shuffled.items)
  show(shuffled.record.undo(shuffled.items))
  show(shuffles.plan([:weave(:out, 0)], 6, _ => 0).apply(new_deck(6)))

  routine: List<Step> = [:riffle(0), :overhand(70), :pile_deal(3, 5), :riffle(20), :cut(40)]
  Console.print("{comes_back(routine, new_deck(1_000_000), 7)}")
}
END
expect_output <<'END'
[0, 3, 1, 4, 2, 5]
[0, 1, 2, 3, 4, 5]
[0, 3, 1, 4, 2, 5]
true
END
