// The five signs of leftover order that an audit looks at.

import ./orders
import ./survivors { Survivors }

// Each has a value from 0 to the number of items. The first three are counted as in Survivors.
pub table Sign      | title: Str {
  neighbors         | "Neighbors"
  swapped_neighbors | "Swapped neighbors"
  rising_sequences  | "Rising sequences"
  // Where the item that began on top ends. The top place is 0.
  top_item_place    | "Top item's place"
  bottom_item_place | "Bottom item's place"
}

// Each sign's value for one deck. They're found together, since three come from the same count.
pub type SignValues { counts: Survivors, top_item_place: Size, bottom_item_place: Size }

pub fn values_in(order: [Size]) -> SignValues {
  proved require order.size >= 1 and orders.is_order(order)
  claim every sign: Sign { result.of(sign) <= order.size }
  claim every sign: Sign { result.of(sign) == sign.value_for(order) }

  counts = survivors.count_in(order)
  places = orders.inverse(order)
  SignValues { counts, top_item_place: places[0], bottom_item_place: places[order.size - 1] }
}

pub fn SignValues.of(self, sign: Sign) -> Size {
  match sign {
    :neighbors => @counts.neighbors
    :swapped_neighbors => @counts.swapped_neighbors
    :rising_sequences => @counts.rising_sequences
    :top_item_place => @top_item_place
    :bottom_item_place => @bottom_item_place
  }
}

// What each sign means for a deck in this order. Only claims use this.
pub spec fn Sign.value_for(self, order: [Size]) -> Int {
  match self {
    :neighbors => survivors.neighbors_in(order)
    :swapped_neighbors => survivors.swapped_neighbors_in(order)
    :rising_sequences => survivors.rising_sequences_in(order)
    :top_item_place => order.find_where(item => item == 0) else -1
    :bottom_item_place => order.find_where(item => item == order.size - 1) else -1
  }
}
