// A plain model of the survivors, the signs and a fair deck. It shares no code with the package.

import shuffles { Finding, Sign, Survivors }

// Searches the shuffled deck for pieces of the original one, whose cards all have to differ.
pub fn survivors_of(original: [u8], deck: [u8]) -> Survivors {
  var neighbors = 0, swapped_neighbors = 0, runs = List<Size>()
  for start in 0..original.size {
    for end in start + 2..=original.size {
      piece = original[start..end]
      if piece.size == 2 and deck.contains(piece) { neighbors += 1 }
      if piece.size == 2 and deck.contains(piece.reversed()) { swapped_neighbors += 1 }

      extends_up = start > 0 and deck.contains(original[start - 1..end])
      extends_down = end < original.size and deck.contains(original[start..end + 1])
      if deck.contains(piece) and not extends_up and not extends_down { runs.push(piece.size) }
    }
  }

  order: List<Size> = deck.map(card => original.find(card) else panic("the card was in the deck"))
  Survivors {
    neighbors,
    swapped_neighbors,
    runs: runs.size,
    longest_run: runs.max() else 0,
    rising_sequences: passes_to_pick_out(order),
  }
}

// `deck[place]` is the place that the item had at first.
pub fn value_of(sign: Sign, deck: [Size]) -> Size {
  match sign {
    :neighbors => deck.count(item => place_of(item + 1, deck) == next_place(item, deck))
    :swapped_neighbors => deck.count(item => place_of(item - 1, deck) == next_place(item, deck))
    :rising_sequences => passes_to_pick_out(deck)
    :top_item_place => place_of(0, deck) else panic("the top item is somewhere")
    :bottom_item_place => place_of(deck.size - 1, deck) else panic("the bottom item is somewhere")
  }
}

fn place_of(item: Int, deck: [Size]) -> Int? { deck.find_where(each => each == item) }

fn next_place(item: Int, deck: [Size]) -> Int? { place_of(item, deck).map(place => place + 1) }

fn passes_to_pick_out(deck: [Size]) -> Size {
  var passes = 0, picked = 0
  while picked < deck.size {
    passes += 1
    for item in deck {
      if item == picked { picked += 1 }
    }
  }

  passes
}

// Returns how many of the decks have each value, from 0 to `size`.
pub fn tally_of(sign: Sign, size: Size, decks: [List<Size>]) -> List<Size> {
  values = decks.map(deck => value_of(sign, deck))
  List<Size>.filled_by(size + 1, value => values.count(each => each == value))
}

// The sum and the count are small enough to be exact as floats, so this is only rounded once.
pub fn average_of(sign: Sign, decks: [List<Size>]) -> F64 {
  F64(decks.sum(deck => Int(value_of(sign, deck)))) / F64(decks.size)
}

pub fn every_order(size: Size) -> List<List<Size>> {
  if size == 0 { return [[]] }
  var orders = List<List<Size>>()
  for smaller in every_order(size - 1) {
    for place in 0..size {
      var order = copy smaller
      order.insert(place, size - 1)
      orders.push(order)
    }
  }

  orders
}

// Returns the gap between these decks and `fair`, which has every order once.
pub fn gap_of(sign: Sign, size: Size, decks: [List<Size>], fair: [List<Size>]) -> F64 {
  seen = tally_of(sign, size, decks)
  expected = tally_of(sign, size, fair)
  var widest = 0
  for value in 0..=size {
    difference = seen[..value + 1].sum() * fair.size - expected[..value + 1].sum() * decks.size
    widest = max(widest, difference.abs())
  }

  F64(widest) / F64(decks.size * fair.size)
}

// Returns what an audit of these decks should find.
pub fn findings_of(size: Size, decks: [List<Size>]) -> List<Finding> {
  fair = every_order(size)
  Sign.all.map(sign => Finding {
    sign,
    tally: tally_of(sign, size, decks),
    average: average_of(sign, decks),
    fair_average: average_of(sign, fair),
    gap: gap_of(sign, size, decks, fair),
  })
}
