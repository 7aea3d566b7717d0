// A plain model of the five signs and a fair deck, which shares no code with the package.

import shuffles { Sign }

// `deck[place]` is the place that the item had at first.
pub fn value_of(sign: Sign, deck: [Size]) -> Size {
  match sign {
    :neighbors => deck.count(item => place_of(item + 1, deck) == next_place(item, deck))
    :swapped_neighbors => deck.count(item => place_of(item - 1, deck) == next_place(item, deck))
    :rising_sequences => passes_to_pick_out(deck)
    :top_item_place => place_of(0, deck) else panic("the top item is somewhere")
    :bottom_item_place => place_of(deck.size - 1, deck) else panic("the bottom item is somewhere")
  }
}

fn place_of(item: Int, deck: [Size]) -> Int? { deck.find_where(each => each == item) }

fn next_place(item: Int, deck: [Size]) -> Int? { place_of(item, deck).map(place => place + 1) }

fn passes_to_pick_out(deck: [Size]) -> Size {
  var passes = 0, picked = 0
  while picked < deck.size {
    passes += 1
    for item in deck {
      if item == picked { picked += 1 }
    }
  }

  passes
}

// Returns how many of the decks have each value, from 0 to `size`.
pub fn tally_of(sign: Sign, size: Size, decks: [List<Size>]) -> List<Size> {
  values = decks.map(deck => value_of(sign, deck))
  List<Size>.filled_by(size + 1, value => values.count(each => each == value))
}

// The sum and the count are small enough to be exact as floats, so this is only rounded once.
pub fn average_of(sign: Sign, decks: [List<Size>]) -> F64 {
  F64(decks.sum(deck => Int(value_of(sign, deck)))) / F64(decks.size)
}

pub fn every_order(size: Size) -> List<List<Size>> {
  if size == 0 { return [[]] }
  var orders = List<List<Size>>()
  for smaller in every_order(size - 1) {
    for place in 0..size {
      var order = copy smaller
      order.insert(place, size - 1)
      orders.push(order)
    }
  }

  orders
}
