// How far repeated ideal riffles are from a uniform shuffle, by the formula in Bayer and Diaconis,
// "Trailing the Dovetail Shuffle to its Lair" (1992). After k riffles of n items, an order with r
// rising sequences has the probability C(2^k + n - r, n) / 2^(k n).
//
// The distance is a sum of tiny differences between huge numbers, so it's worked out in exact
// integers, and rounded once at the end.

import big { Integer }
import ./order_counts { OrderCounts }

// The distance is at most n^2 / 2^(k + 1), and n is at most 2^56. So after this many riffles it's
// nearer to 0 than to any other F64.
const riffles_that_round_to_zero = 1200

// Returns the total variation distance from uniform, as the nearest F64.
pub fn distance_after(counts: OrderCounts, riffles: Size) -> F64 {
  if riffles >= riffles_that_round_to_zero { return 0.0 }

  // A weight is an order's probability times `uniform_weight * counts.total`. It falls as the
  // rising sequences grow, and the distance adds up what the likelier orders have over their fair
  // share.
  packets = Integer.from_int(1).shl(riffles)
  tosses =
    Size.of(i128(riffles) * counts.size) else panic("the counts of such a deck don't fit in memory")
  uniform_weight = Integer.from_int(1).shl(tosses)
  var weight = rising_product(packets, counts.size), excess = Integer.from_int(0)
  for at, count in counts.by_sequences {
    if weight.compare(uniform_weight) <= 0 { break }
    excess = excess.add(count.mul(weight.sub(uniform_weight)))

    // The next weight's product starts one factor lower, and so ends one factor lower.
    new_factor = packets.sub_int(at + 1)
    division = weight.mul(new_factor).div_rem_floor(new_factor.add_int(counts.size))
      else panic("a factor of a positive weight isn't 0")
    weight = division.quotient
  }

  excess.divide_to_float(counts.total.shl(tosses)) else panic("a distance is at most 1")
}

// Returns the smallest number of riffles whose distance is at most `max_distance`.
pub fn fewest_riffles(counts: OrderCounts, max_distance: F64) -> Size {
  proved require max_distance >= 0.0
  claim distance_after(counts, result) <= max_distance
  claim every fewer in 0..result { not (distance_after(counts, fewer) <= max_distance) }

  for riffles in 0..riffles_that_round_to_zero {
    if distance_after(counts, riffles) <= max_distance { return riffles }
  }

  riffles_that_round_to_zero
}

// Returns first * (first + 1) * ..., with `count` factors.
fn rising_product(first: Integer, count: Size) -> Integer {
  var product = Integer.from_int(1)
  for step in 0..count { product = product.mul(first.add_int(step)) }
  product
}
