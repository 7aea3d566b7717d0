// The examples that README.md gives of how a search for the repeats needed can mislead.

import big { Integer }
import random
import shuffles { Step }
import ./helpers/exact { factorial }

// The repeats that 52 cards need, with the seed 7.
fn needed(routine: [Step], trials: Size, max_gap: F64) -> Size? {
  var rng = random.new(7)
  match shuffles.repeats_needed(routine, 52, trials, max_gap, 100, n => rng.below(n)) {
    :enough(repeats, _) => repeats
    :not_enough(_, _) => none
  }
}

test "allowing just the margin needs fewer repeats in fewer trials" {
  set_time_limit(120s)
  expect needed([:overhand(80)], 100, 0.2) == 24
  expect needed([:overhand(80)], 10_000, 0.02) == 53
}

test "one more repeat than is needed can be far worse" {
  set_time_limit(120s)
  expect needed([:weave(:in, 2)], 10_000, 0.25) == 20

  var rng = random.new(7)
  found = shuffles.audit(List<Step>.filled(21, :weave(:in, 2)), 52, 10_000, n => rng.below(n))
  expect found.worst().gap.to_fixed(3) == "0.635"
}

test "a neat deal hides the order that riffles leave" {
  set_time_limit(120s)
  expect needed([:riffle(0), :pile_deal(5, 0)], 10_000, 0.02) == 4
  expect needed([:riffle(0)], 10_000, 0.02) == 12

  // Each riffle is one coin toss for each card, and the deals ask for no numbers.
  one_in = factorial(52).divide_to_float(Integer.from_int(2).pow(4 * 52))
  expect one_in is some(orders) and (orders / 1000.0).floor() == 196.0
}
