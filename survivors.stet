// Counts how much of the original order a shuffle left behind.

import ./orders

// Items are told apart by where they began, so it doesn't matter if some are equal. The top and
// the bottom item aren't neighbors.
pub data Survivors {
  // Pairs that were next to each other, and still are, in the same order.
  neighbors: Size,
  // Pairs that were next to each other, and still are, but the other way round.
  swapped_neighbors: Size,
  // Unbroken stretches of two or more items that are just as they were.
  runs: Size,
  // How many items the longest run has, or 0 if there are no runs.
  longest_run: Size,
  // How many passes from top to bottom it takes to pick out the items in their original order. A
  // riffle at most doubles this, and a well mixed deck has about half as many as it has items.
  rising_sequences: Size,
}

pub fn count_in(order: [Size]) -> Survivors {
  proved require orders.is_order(order)

  var neighbors = 0, swapped_neighbors = 0, runs = 0, longest_run = 0, stretch = 1
  for place in 1..order.size {
    if order[place] == order[place - 1] - 1 { swapped_neighbors += 1 }
    if order[place] == order[place - 1] + 1 {
      neighbors += 1
      stretch += 1
      if stretch == 2 { runs += 1 }
      longest_run = max(longest_run, stretch)
    } else {
      stretch = 1
    }
  }

  rising_sequences = count_rising_sequences(orders.inverse(order))
  Survivors { neighbors, swapped_neighbors, runs, longest_run, rising_sequences }
}

// A new sequence starts at each item that now lies above the one that it used to follow.
fn count_rising_sequences(places: [Size]) -> Size {
  var sequences = 0
  for item, place in places {
    if item == 0 or place < places[item - 1] { sequences += 1 }
  }

  sequences
}
