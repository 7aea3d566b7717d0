// Sources of random numbers that show what they were asked for.

import random
import shuffles { Limit }

pub data OutOfTosses {}

// Answers with each digit in turn, and fails when they run out.
pub data Tosses { digits: Text, asked: Size = 0 }

pub fn Tosses.next(edit self) -> Int {
  digit = @digits.get(@asked) else fail OutOfTosses {}
  @asked += 1
  Int(digit) - '0'
}

// Random numbers that remember what they were asked for.
pub data Dice { rng: random.Rng, limits: List<Int> = [] }

pub fn Dice.below(edit self, limit: Limit) -> Int {
  @limits.push(limit)
  @rng.below(limit)
}

pub fn no_number(_limit: Limit) -> Int { panic("no number should be asked for") }
