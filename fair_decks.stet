// What each sign looks like in a fair deck, which has every order equally likely. The orders are
// counted in exact integers, and each answer is rounded once at the end.

import big { Integer }
import ./order_counts { OrderCounts }
import ./signs { Sign }

// Each list says how many orders have each value, from 0 to the size.
pub type FairDeck {
  pub readonly size: Size,
  total: Integer,
  by_neighbors: List<Integer>,
  by_sequences: List<Integer>,
  by_place: List<Integer>,
}
  claim @by_neighbors.size == @size + 1 and @by_sequences.size == @size + 1
  claim @by_place.size == @size + 1

internal fn FairDeck.new(size: Size) -> FairDeck {
  proved require size >= 1
  claim result.size == size

  orders = OrderCounts.new(size)
  zero = Integer.from_int(0)
  FairDeck {
    size,
    total: orders.total,
    by_neighbors: count_by_neighbors(size) + [zero],
    by_sequences: [zero] + orders.by_sequences,
    by_place: List.filled(size, divide_exactly(orders.total, size)) + [zero],
  }
}

// Returns the chance of each value of the sign, from 0 to the number of items.
pub fn FairDeck.chances(self, sign: Sign) -> List<F64> {
  @orders_by_value(sign).map(count => rounded(count, @total))
}

pub fn FairDeck.average(self, sign: Sign) -> F64 { average_of(@orders_by_value(sign)) }

// Returns the largest difference, over all values, between the share of the tally that's at or
// below that value and this deck's chance of that.
internal fn FairDeck.gap(self, sign: Sign, tally: [Size], trials: Size) -> F64 {
  proved require tally.size == @size + 1 and tally.sum() == trials

  // Both shares are multiplied by `trials * @total`, which makes them whole numbers.
  var difference = Integer.from_int(0), widest = Integer.from_int(0)
  for value, count in @orders_by_value(sign) {
    difference = difference.add(@total.mul_int(tally[value])).sub(count.mul_int(trials))
    if difference.abs().compare(widest) > 0 { widest = difference.abs() }
  }

  rounded(widest, @total.mul_int(trials))
}

// Returns how many orders have each value of the sign.
fn FairDeck.orders_by_value(self, sign: Sign) -> [Integer] {
  match sign {
    // Turning a deck over swaps these two signs, so each value is as common in both.
    :neighbors | :swapped_neighbors => @by_neighbors
    :rising_sequences => @by_sequences
    :top_item_place | :bottom_item_place => @by_place
  }
}

// Returns the average value, given how many times each value came up.
pub fn average_of(counts: [Integer]) -> F64 {
  var sum = Integer.from_int(0), total = Integer.from_int(0)
  for value, count in counts {
    sum = sum.add(count.mul_int(value))
    total = total.add(count)
  }

  rounded(sum, total)
}

// Returns how many orders have 0 neighbors, how many have 1, and so on up to `size - 1`.
//
// Such an order comes from breaking the original deck at some of its `size - 1` joints, and then
// arranging the blocks so that no broken joint is made again.
fn count_by_neighbors(size: Size) -> List<Integer> {
  var counts = List<Integer>(), choices = Integer.from_int(1)
  var arrangements = Integer.from_int(1), with_one_fewer = Integer.from_int(0)
  for breaks in 0..size {
    counts.push(choices.mul(arrangements))

    // The choices are a row of binomials, and the arrangements are 1, 1, 3, 11, 53 (OEIS A000255).
    choices = divide_exactly(choices.mul_int(size - 1 - breaks), breaks + 1)
    with_one_more = arrangements.mul_int(breaks + 1).add(with_one_fewer.mul_int(breaks))
    with_one_fewer = replace(edit arrangements, with_one_more)
  }

  counts.reversed()
}

fn divide_exactly(multiple: Integer, divisor: Int) -> Integer {
  division = multiple.div_rem_floor(Integer.from_int(divisor)) else panic("the divisor isn't 0")
  division.quotient
}

fn rounded(numerator: Integer, denominator: Integer) -> F64 {
  numerator.divide_to_float(denominator) else panic("a share or an average is of at least one deck")
}
