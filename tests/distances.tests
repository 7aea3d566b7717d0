import big { Integer }
import shuffles { Step, riffle_distance }
import ./helpers/exact { binomial, factorial, orders_by_sequences }
import ./helpers/sizes { DeckSize }

test "a deck of 52 has the distances that Bayer and Diaconis published" {
  distances = List.filled_by(10, at => riffle_distance(52, at + 1).to_fixed(3))
  expect distances.join(" ") == "1.000 1.000 1.000 1.000 0.924 0.614 0.334 0.167 0.085 0.043"
}

// These were worked out separately in Python's integers, from the paper's sum over every number of
// rising sequences, with the closed form of the Eulerian numbers.
test "large decks and tiny distances are right to the last digit" {
  expect riffle_distance(52, 7) == 0.33406099946815154
  expect riffle_distance(52, 64) == 2.38834044632627e-18
  expect riffle_distance(52, 1000) == 4.1116893209063335e-300
  expect riffle_distance(53, 8) == 0.1756503681306544
  expect riffle_distance(312, 12) == 0.15450509493423056
  expect riffle_distance(1000, 15) == 0.11084964721246887
  expect riffle_distance(1200, 15) == 0.145392558328493
}

// Finds the distance from its definition, by performing the riffles with every sequence of coin
// tosses. So it checks the ideal riffle and the formula against each other.
fn distance_by_trying_all(size: Size, riffles: Size) -> F64 {
  routine = List<Step>.filled(riffles, :riffle(0))
  outcomes = 1 << (size * riffles)
  var times_seen = Map<List<Size>, Int>()
  for outcome in 0..outcomes {
    var tosses = outcome
    record = shuffles.plan(routine, size, limit => {
      toss = tosses % limit
      tosses /= limit
      toss
    })

    times_seen.increment(record.order)
  }

  orders = factorial(size).to_int() else panic("the deck is small")
  var differences = (orders - times_seen.size) * outcomes
  for _, times in times_seen { differences += (times * orders - outcomes).abs() }
  F64(differences) / F64(2 * orders * outcomes)
}

test "the distance is that of the riffles which the package performs" {
  size = each(0..=7)
  riffles = each(0..=7)
  if size * riffles <= 15 {
    expect riffle_distance(size, riffles) == distance_by_trying_all(size, riffles)
  }
}

test "the distance of two items halves with each riffle, until an F64 can't hold it" {
  var expected = 0.5
  for riffles in 0..1300 {
    expect riffle_distance(2, riffles) == expected
    expected /= 2.0
  }
}

test "any number of riffles can be asked about" {
  expect riffle_distance(52, each(1199, 1200, 1 << 56)) == 0.0
}

type Riffles = Int where 0 <= it <= 80

test "another riffle never leaves a deck further from uniform" (size: DeckSize, riffles: Riffles) {
  expect 0.0 <= riffle_distance(size, riffles + 1) <= riffle_distance(size, riffles) <= 1.0
}

// The paper's sum as it's written, with none of the package's shortcuts: it has the closed form of
// the Eulerian numbers, a term for every number of rising sequences, and no limit on the riffles.
fn distance_by_the_paper(size: Size, riffles: Size) -> F64 {
  orders = factorial(size)
  alike = orders_by_sequences(size)
  packets = Integer.from_int(2).pow(riffles)
  outcomes = packets.pow(size)
  var differences = Integer.from_int(0)
  for sequences in 1..=size {
    ways = binomial(packets.add_int(size - sequences), size)
    differences = differences.add(alike[sequences].mul(ways.mul(orders).sub(outcomes).abs()))
  }

  differences.divide_to_float(orders.mul(outcomes).mul_int(2)) else panic("it's at most 1")
}

type SmallDeck = Int where 0 <= it <= 30
type FewRiffles = Int where 0 <= it <= 24

test "the distance is the one that the paper's sum gives" (size: SmallDeck, riffles: FewRiffles) {
  expect riffle_distance(size, riffles) == distance_by_the_paper(size, riffles)
}

test "a distance is only 0 once the true one is too small for an F64" {
  size = each(3, 12)
  riffles = each(1070..1080)
  expect riffle_distance(size, riffles) == distance_by_the_paper(size, riffles)
  expect riffle_distance(size, 1070) > 0.0 and riffle_distance(size, 1079) == 0.0
}

// A larger deck takes more riffles to get there. These were worked out in Python's integers too.
test "a full deck's distance isn't cut off before it's too small for an F64" {
  distances = List.filled_by(4, at => riffle_distance(52, 1078 + at).bits())
  expect distances == [3, 1, 1, 0]
}
