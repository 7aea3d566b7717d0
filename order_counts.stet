// How many orders a deck has, in exact integers. Distances and fair decks are both built on this.

import big { Integer }

pub type OrderCounts {
  pub readonly size: Size,
  // The number of orders, which is the factorial of the size.
  pub readonly total: Integer,
  // The Eulerian numbers: how many orders have 1 rising sequence, how many have 2, and so on.
  pub readonly by_sequences: List<Integer>,
}

pub fn OrderCounts.new(size: Size) -> OrderCounts {
  claim result.by_sequences.size == max(size, 1)

  var total = Integer.from_int(1), counts: List<Integer> = [Integer.from_int(1)]
  for items in 2..=size {
    total = total.mul_int(items)

    // Each row is made from the one for a deck of one item fewer, from its end so as to work in
    // place.
    counts.push(Integer.from_int(1))
    for at in reverse 1..items - 1 {
      counts[at] = counts[at].mul_int(at + 1).add(counts[at - 1].mul_int(items - at))
    }
  }

  OrderCounts { size, total, by_sequences: counts }
}
