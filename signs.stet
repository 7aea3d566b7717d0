// The five signs of leftover order that an audit looks at.

import ./orders
import ./survivors

// Each has a value from 0 to the number of items. The first three are counted as in Survivors.
pub table Sign      | title: Str {
  neighbors         | "Neighbors"
  swapped_neighbors | "Swapped neighbors"
  rising_sequences  | "Rising sequences"
  // Where the item that began on top ends. The top place is 0.
  top_item_place    | "Top item's place"
  bottom_item_place | "Bottom item's place"
}

// Returns each sign's value for a deck in this order, as the signs are listed.
pub fn values_in(order: [Size]) -> [Size; 5] {
  proved require order.size >= 1 and orders.is_order(order)
  claim every value in result { value <= order.size }
  claim every sign: Sign { result[Int(sign)] == sign.value_for(order) }

  counts = survivors.count_in(order)
  places = orders.inverse(order)
  [
    counts.neighbors,
    counts.swapped_neighbors,
    counts.rising_sequences,
    places[0],
    places[order.size - 1],
  ]
}

// What each sign means for a deck in this order. Only claims use this.
pub spec fn Sign.value_for(self, order: [Size]) -> Int {
  match self {
    :neighbors => survivors.neighbors_in(order)
    :swapped_neighbors => survivors.swapped_neighbors_in(order)
    :rising_sequences => survivors.rising_sequences_in(order)
    :top_item_place => order.find_where(item => item == 0) else -1
    :bottom_item_place => order.find_where(item => item == order.size - 1) else -1
  }
}
