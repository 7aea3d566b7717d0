// Sources of random numbers that remember what they were asked for.

import random
import shuffles { Limit }

pub data OutOfAnswers {}

// Answers with each of its numbers in turn, and fails when they run out.
pub type Answers { numbers: List<Int>, pub readonly limits: List<Int> = [] }

pub fn Answers.new(numbers: [Int]) -> Answers { Answers { numbers } }

// Each digit is one number, which suits a long run of coin tosses.
pub fn Answers.of_digits(digits: Str) -> Answers {
  Answers(digits.bytes.map(digit => Int(digit) - '0'))
}

pub fn Answers.below(edit self, limit: Limit) -> Int {
  number = @numbers.get(@used()) else fail OutOfAnswers {}
  @limits.push(limit)
  number
}

pub fn Answers.used(self) -> Size { @limits.size }

pub fn Answers.are_all_used(self) -> Bool { @used() == @numbers.size }

// Answers as `random.new(seed)` does.
pub type Dice { rng: random.Rng, pub readonly limits: List<Int> = [] }

pub fn Dice.new(seed: Int) -> Dice { Dice { rng: random.new(seed) } }

pub fn Dice.below(edit self, limit: Limit) -> Int {
  @limits.push(limit)
  @rng.below(limit)
}

pub fn no_number(_limit: Limit) -> Int { panic("no number should be asked for") }
