import random
import ./tests/helpers/numbers { Answers }

// Chooses a move from exactly these random numbers.
fn move_from(step: Step, size: Size, numbers: [Int]) -> Move {
  var answers = Answers(numbers)
  move = step.choose_move(size, n => answers.below(n))
  expect answers.are_all_used()
  move
}

// Returns the smallest and the largest cut that the step can make.
fn cut_range(size: Size, clumsiness: Clumsiness) -> (Move, Move) {
  step = Step.cut(clumsiness)
  (step.choose_move(size, _ => 0), step.choose_move(size, limit => limit - 1))
}

test "a clumsier cut strays further from the middle" {
  expect cut_range(52, 0) == (:cut(26), :cut(26))
  expect cut_range(53, 0) == (:cut(26), :cut(27))
  expect cut_range(52, 20) == (:cut(21), :cut(31))
  expect cut_range(52, 100) == (:cut(1), :cut(51))
  expect cut_range(53, 100) == (:cut(1), :cut(52))
  expect cut_range(2, 100) == (:cut(1), :cut(1))
  expect cut_range(each(0, 1), 100) == (:cut(0), :cut(0))
}

test "an ideal riffle tosses one coin for each place" {
  expect move_from(:riffle(0), 4, [0, 1, 1, 0]) == :riffle([:top, :bottom, :bottom, :top])
}

test "a clumsy riffle tosses one coin for each clump" {
  expect move_from(:riffle(30), 4, [29, 30, 0, 1, 0]) == :riffle([:bottom, :bottom, :top, :top])
}

test "an item sticks when its number is below the clumsiness" {
  expect move_from(:overhand(80), 5, [79, 0, 80, 99]) == :overhand([3, 1, 1])
  expect move_from(:overhand(99), 3, [98, 99]) == :overhand([2, 1])
  expect move_from(:pile_deal(3, 10), 4, [10, 9, 10]) == :pile_deal(3, [1, 2, 1])
}

test "a step that leaves nothing to chance uses no numbers" {
  expect move_from(:cut(0), 4, []) == :cut(2)
  expect move_from(:overhand(0), 3, []) == :overhand([1, 1, 1])
  expect move_from(:pile_deal(2, 0), 3, []) == :pile_deal(2, [1, 1, 1])
  expect move_from(:overhand(100), 3, []) == :overhand([3])
  expect move_from(:pile_deal(2, 100), 3, []) == :pile_deal(2, [3])
}

test "a riffle of one clump only tosses a coin for its packet" {
  expect move_from(:riffle(100), 3, [1]) == :riffle([:bottom, :bottom, :bottom])
}

test "a number that's out of range is refused" {
  number = each(-1, 2)
  expect move_from(:riffle(0), 1, [number]) fails BadRandomNumber(bad)
    and bad == BadRandomNumber { number, limit: 2 }
}

test "an overhand shuffle at 80 slides off five items on average" {
  var rng = random.new(1)
  clumps = choose_clumps(100_000, 80, limit => rng.below(limit))
  expect 19_500 < clumps.size < 20_500
}
