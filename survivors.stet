// Counts how much of the original order a shuffle left behind.

import ./orders

// Items are told apart by where they began, so it doesn't matter if some are equal. The top and
// the bottom item aren't neighbors.
pub data Survivors {
  // Pairs that were next to each other, and still are, in the same order.
  neighbors: Size,
  // Pairs that were next to each other, and still are, but the other way round.
  swapped_neighbors: Size,
  // Unbroken stretches of two or more items that are just as they were.
  runs: Size,
  // How many items the longest run has, or 0 if there are no runs.
  longest_run: Size,
  // How many passes from top to bottom it takes to pick out the items in their original order. A
  // riffle at most doubles this, and a well mixed deck has about half as many as it has items.
  rising_sequences: Size,
}

pub fn count_in(order: [Size]) -> Survivors {
  proved require orders.is_order(order)
  claim result.describes(order)

  var neighbors = 0, swapped_neighbors = 0, runs = 0, longest_run = 0, stretch = 1
  for place in 1..order.size {
    invariant neighbors == range_list(1, place).count(at => follows_neighbor(order, at))
    invariant swapped_neighbors
      == range_list(1, place).count(at => follows_swapped_neighbor(order, at))
    invariant runs == range_list(1, place).count(at => starts_run(order, at))
    invariant if order.size > 0 { stretch == stretch_to(order, place - 1) }
    invariant is_longest_run(order, place, longest_run)

    if order[place] == order[place - 1] - 1 { swapped_neighbors += 1 }
    if order[place] == order[place - 1] + 1 {
      neighbors += 1
      stretch += 1
      if stretch == 2 { runs += 1 }
      longest_run = max(longest_run, stretch)
    } else {
      stretch = 1
    }
  }

  places = orders.inverse(order)
  rising_sequences = count_rising_sequences(places)
  prove every item in 0..order.size {
    starts_sequence(order, item) == (item == 0 or places[item] < places[item - 1])
  }

  Survivors { neighbors, swapped_neighbors, runs, longest_run, rising_sequences }
}

// A new sequence starts at each item that now lies above the one that it used to follow.
fn count_rising_sequences(places: [Size]) -> Size {
  claim result
    == range_list(0, places.size).count(item => item == 0 or places[item] < places[item - 1])

  var sequences = 0
  for item, place in places {
    if item == 0 or place < places[item - 1] { sequences += 1 }
  }

  sequences
}

// Whether these are the true counts for a deck in this order.
pub spec fn Survivors.describes(self, order: [Size]) -> Bool {
  @neighbors == neighbors_in(order)
    and @swapped_neighbors == swapped_neighbors_in(order)
    and @runs == range_list(1, order.size).count(at => starts_run(order, at))
    and is_longest_run(order, order.size, @longest_run)
    and @rising_sequences == rising_sequences_in(order)
}

// These three counts are also signs that an audit looks at.
pub spec fn neighbors_in(order: [Size]) -> Int {
  range_list(1, order.size).count(at => follows_neighbor(order, at))
}

pub spec fn swapped_neighbors_in(order: [Size]) -> Int {
  range_list(1, order.size).count(at => follows_swapped_neighbor(order, at))
}

pub spec fn rising_sequences_in(order: [Size]) -> Int {
  range_list(0, order.size).count(item => starts_sequence(order, item))
}

// Whether the item at this place is still just below the one that it began below.
pub spec fn follows_neighbor(order: [Size], at: Int) -> Bool {
  0 < at < order.size and order[at] == order[at - 1] + 1
}

// Whether the item at this place is now just below the one that it began just above.
pub spec fn follows_swapped_neighbor(order: [Size], at: Int) -> Bool {
  0 < at < order.size and order[at - 1] == order[at] + 1
}

// Whether the item at this place and the one above it are the first two of a run.
pub spec fn starts_run(order: [Size], at: Int) -> Bool {
  follows_neighbor(order, at) and not follows_neighbor(order, at - 1)
}

// How many items end at this place that are just as they were.
pub spec fn stretch_to(order: [Size], at: Int) -> Int {
  claim result >= 1

  if follows_neighbor(order, at) { stretch_to(order, at - 1) + 1 } else { 1 }
}

// Whether the longest run above `end` has this many items, which is 0 if there's none.
pub spec fn is_longest_run(order: [Size], end: Int, length: Int) -> Bool {
  (every at in 1..end {
    if follows_neighbor(order, at) { stretch_to(order, at) <= length }
  })
    and (length == 0 or any at in 1..end {
      follows_neighbor(order, at) and stretch_to(order, at) == length
    })
}

// Whether picking out this item takes a new pass, since the one before it isn't anywhere above it.
pub spec fn starts_sequence(order: [Size], item: Int) -> Bool {
  every above in 0..order.size {
    every below in above + 1..order.size { not (order[above] == item - 1 and order[below] == item) }
  }
}
