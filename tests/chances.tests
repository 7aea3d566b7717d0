// How likely each move is. These tests try every sequence of random numbers that a step can be
// given, so their chances are exact, and they don't depend on which number means what.

import shuffles { Clumsiness, Move, Packet, Step }
import ./helpers/by_hand

// A fraction in its lowest terms.
data Chance { times: Int, out_of: Int }

fn chance(times: Int, out_of: Int) -> Chance {
  common = times.gcd(out_of)
  Chance { times: times / common, out_of: out_of / common }
}

fn Chance.plus_one_in(self, ways: Int) -> Chance { chance(@times * ways + @out_of, @out_of * ways) }

data Draw { number: Int, limit: Int }

// Returns each move that the step can make, with its chance if the random numbers are fair.
fn chances(step: Step, size: Size) -> Map<Move, Chance> {
  var found = Map<Move, Chance>(), draws = List<Draw>()
  loop {
    var used = 0, ways = 1
    record = shuffles.plan([step], size, limit => {
      if used == draws.size { draws.push(Draw { number: 0, limit }) }
      used += 1
      ways *= limit
      draws[used - 1].number
    })

    move = record.moves[0]
    found[move] = (found.get(move) else chance(0, 1)).plus_one_in(ways)

    // The draws count up like an odometer.
    while draws.last() is some(last) and last.number == last.limit - 1 { _ = draws.pop() }
    if draws.is_empty() { return found }
    draws[draws.size - 1].number += 1
  }
}

// Takes chances out of a whole, and leaves out the moves that have none.
fn shares_of(whole: Int, shares: [(Move, Int)]) -> Map<Move, Chance> {
  Map.of(shares.filter(((_, share)) => share > 0), ((move, share)) => (move, chance(share, whole)))
}

fn equally_likely_cuts(places: [Size]) -> Map<Move, Chance> {
  shares_of(places.size, places.map(place => (Move.cut(place), 1)))
}

test "a neat cut falls in the middle, or on either side of the middle item" {
  expect chances(:cut(0), 52) == equally_likely_cuts([26])
  expect chances(:cut(0), 53) == equally_likely_cuts([26, 27])
}

test "every allowed place of a cut is equally likely" {
  size = each(2, 3, 4, 5, 6, 7, 12, 13, 52, 53, 203)
  for clumsiness in 0..=100 {
    expect chances(:cut(clumsiness), size)
      == equally_likely_cuts(by_hand.allowed_cuts(clumsiness, size))
  }
}

test "each item of an overhand shuffle or a deal sticks with the step's chance" {
  stick: Clumsiness = each(0, 1, 30, 99, 100)
  part = 100 - stick
  expect chances(:overhand(stick), 3) == shares_of(100 * 100, [
    (:overhand([1, 1, 1]), part * part),
    (:overhand([2, 1]), stick * part),
    (:overhand([1, 2]), part * stick),
    (:overhand([3]), stick * stick),
  ])

  expect chances(:pile_deal(2, stick), 3) == shares_of(100 * 100, [
    (:pile_deal(2, [1, 1, 1]), part * part),
    (:pile_deal(2, [2, 1]), stick * part),
    (:pile_deal(2, [1, 2]), part * stick),
    (:pile_deal(2, [3]), stick * stick),
  ])
}

test "each item of a weave slips with the step's chance, unless it has just slipped" {
  slip: Clumsiness = each(0, 1, 30, 99, 100)
  stay = 100 - slip
  expect chances(:weave(:out, slip), 3) == shares_of(100 * 100, [
    (:riffle([:top, :bottom, :top]), stay * stay),
    (:riffle([:bottom, :top, :top]), slip * 100),
    (:riffle([:top, :top, :bottom]), stay * slip),
  ])
}

test "a riffle only changes packets if an item doesn't stick, and then half of the time" {
  stick: Clumsiness = each(0, 1, 30, 99, 100)

  // These are out of 200.
  change = 100 - stick
  stay = 100 + stick

  var shares = List<(Move, Int)>()
  for first in Packet.all {
    for second in Packet.all {
      for third in Packet.all {
        share = (if second == first { stay } else { change })
          * (if third == second { stay } else { change })

        shares.push((:riffle([first, second, third]), share))
      }
    }
  }

  expect chances(:riffle(stick), 3) == shares_of(2 * 200 * 200, shares)
}
