// Which moves `plan` and `perform` choose in a whole routine. Users keep seeds to get a shuffle
// again, so this also fixes which numbers are asked for, in what order, and what each one means.

import random
import shuffles { Step }
import ./helpers/by_hand
import ./helpers/numbers { Dice }
import ./helpers/sizes { DeckSize }

fn expect_the_models_moves(routine: [Step], size: Size, seed: Int) {
  var model = Dice(seed)
  moves = routine.map(step => by_hand.choose_move(step, size, edit model))

  var planning = Dice(seed)
  expect shuffles.plan(routine, size, n => planning.below(n)).moves == moves
  expect planning.limits == model.limits

  var performing = Dice(seed)
  items = List.filled(size, 'x')
  expect shuffles.perform(routine, items, n => performing.below(n)).record.moves == moves
  expect performing.limits == model.limits
}

test "each step is made with its own clumsiness" (routine: List<Step>, size: DeckSize, seed: Int) {
  expect_the_models_moves(routine, size, seed)
}

test "every clumsiness is used as it's given" {
  for clumsiness in 0..=100 {
    routine: List<Step> = [
      :riffle(clumsiness),
      :overhand(100 - clumsiness),
      :cut(clumsiness),
      :pile_deal(4, clumsiness),
      :riffle(100 - clumsiness),
      :weave(:out, clumsiness),
      :weave(:in, 100 - clumsiness),
    ]

    expect_the_models_moves(routine, 312, clumsiness)
  }
}

test "at clumsiness 100 a deck that sticks together doesn't change" (items: List<u8>, seed: Int) {
  var rng = random.new(seed)
  step = each(Step.riffle(100), Step.overhand(100), Step.pile_deal(3, 100))
  expect shuffles.perform([step], items, n => rng.below(n)).items == items
}

test "a number that's out of range is refused, wherever it comes in a routine" {
  routine: List<Step> = [:cut(100), :riffle(50), :overhand(50), :pile_deal(2, 50), :weave(:in, 50)]
  var dice = Dice(1)
  _ = shuffles.plan(routine, 5, n => dice.below(n))

  bad_turn = each(0..dice.limits.size)
  limit = dice.limits[bad_turn]
  number = each(-1, limit, Int.min_value(), Int.max_value())
  var again = Dice(1)
  expect shuffles.perform<Int>(routine, [1, 2, 3, 4, 5], n => {
    fair = again.below(n)
    if again.limits.size > bad_turn { number } else { fair }
  }) fails shuffles.BadRandomNumber(bad) and bad == shuffles.BadRandomNumber { number, limit }

  expect again.limits.size == bad_turn + 1
}
