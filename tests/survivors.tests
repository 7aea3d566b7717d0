import random
import shuffles { Clumsiness, Move, Record, Step, Survivors }
import ./helpers/by_counting
import ./helpers/numbers { no_number }
import ./helpers/sizes { DeckSize }

fn survivors_after(size: Size, moves: [Move]) -> Survivors {
  var record = Record.new(size)
  for move in moves { record.add(move) }
  record.survivors()
}

test "an untouched deck is one run" {
  expect survivors_after(52, []) == Survivors {
    neighbors: 51,
    swapped_neighbors: 0,
    runs: 1,
    longest_run: 52,
    rising_sequences: 1,
  }
}

test "a cut parts only one pair" {
  expect survivors_after(52, [:cut(20)]) == Survivors {
    neighbors: 50,
    swapped_neighbors: 0,
    runs: 2,
    longest_run: 32,
    rising_sequences: 2,
  }
}

test "a reversed deck has no runs, but all of its neighbors are swapped" {
  expect survivors_after(5, [:overhand([1, 1, 1, 1, 1])]) == Survivors {
    neighbors: 0,
    swapped_neighbors: 4,
    runs: 0,
    longest_run: 0,
    rising_sequences: 5,
  }
}

test "equal items are told apart" {
  shuffled = shuffles.perform([:overhand(0)], "AABB".char_list(), no_number)
  expect shuffled.items == "BBAA".char_list()
  expect shuffled.record.survivors() == Survivors {
    neighbors: 0,
    swapped_neighbors: 3,
    runs: 0,
    longest_run: 0,
    rising_sequences: 4,
  }
}

test "a perfect riffle parts every pair, but leaves just two rising sequences" {
  expect survivors_after(6, [:riffle([:top, :bottom, :top, :bottom, :top, :bottom])]) == Survivors {
    neighbors: 0,
    swapped_neighbors: 0,
    runs: 0,
    longest_run: 0,
    rising_sequences: 2,
  }
}

test "fewer than two items have no runs or neighbors" {
  size = each(0, 1)
  expect survivors_after(size, []) == Survivors {
    neighbors: 0,
    swapped_neighbors: 0,
    runs: 0,
    longest_run: 0,
    rising_sequences: size,
  }
}

test "the counts match a search of the deck" (routine: List<Step>, size: DeckSize, seed: Int) {
  var rng = random.new(seed)
  original = List<u8>.filled_by(size, place => u8(200 - place))
  shuffled = shuffles.perform(routine, original, n => rng.below(n))
  expect shuffled.record.survivors() == by_counting.survivors_of(original, shuffled.items)
}

test "a riffle at most doubles the rising sequences" (clumsiness: Clumsiness, seed: Int) {
  var rng = random.new(seed)
  for riffles in 0..=5 {
    record = shuffles.plan(List<Step>.filled(riffles, :riffle(clumsiness)), 200, n => rng.below(n))
    expect record.survivors().rising_sequences <= 1 << riffles
  }
}
