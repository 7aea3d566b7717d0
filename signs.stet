// The five signs of leftover order that an audit looks at.

// Each has a value from 0 to the number of items. The first three are counted as in Survivors.
pub table Sign      | title: Str {
  neighbors         | "Neighbors"
  swapped_neighbors | "Swapped neighbors"
  rising_sequences  | "Rising sequences"
  // Where the item that began on top ends. The top place is 0.
  top_item_place    | "Top item's place"
  bottom_item_place | "Bottom item's place"
}
