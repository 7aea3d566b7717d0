// Lemmas about the model of the moves.

part of table_model

// The piles that no clump reached add nothing to the stack.
pub proof fn later_piles_are_empty<T: Exact>(
  deck: [T],
  pile_count: PileCount,
  clumps: [ClumpSize],
  taken: Int,
) {
  decreases taken
  claim if taken >= clumps.size {
    identical(
      stacked_piles(deck, pile_count, clumps, taken),
      stacked_piles(deck, pile_count, clumps, clumps.size),
    )
  }

  if taken > clumps.size { later_piles_are_empty(deck, pile_count, clumps, taken - 1) }
}

// Whether `places` says where in `items` each item of `deck` came from.
pub spec fn comes_from<T: Exact>(items: [T], places: [Int], deck: [T]) -> Bool {
  deck.size == places.size and every at, place in places {
    0 <= place < items.size and identical(deck[at], items[place])
  }
}

// Moves do the same to any items as they do to the numbers of their places. That's why a record
// can make them on its order, and move the items just once.
pub proof fn moves_ignore_items<T: Exact>(made: [Move], items: [T]) {
  claim comes_from(items, after_moves(made, range_list(0, items.size)), after_moves(made, items))

  if made.last() is some(move) {
    earlier = made[..made.size - 1]
    moves_ignore_items(earlier, items)
    move_ignores_items(
      move,
      items,
      after_moves(earlier, range_list(0, items.size)),
      after_moves(earlier, items),
    )
  }
}

proof fn move_ignores_items<T: Exact>(move: Move, items: [T], places: [Int], deck: [T]) {
  require comes_from(items, places, deck)
  claim comes_from(items, after_move(move, places), after_move(move, deck))

  if is_possible(move, deck.size) {
    if move is :riffle(sources) {
      cut = sources.count(source => source == :top)
      weaving_ignores_items(sources, items, places[..cut], deck[..cut], places[cut..], deck[cut..])
    }

    if move is :overhand(clumps) { pile_ignores_items(1, clumps, 0, items, places, deck) }
    if move is :pile_deal(pile_count, clumps) {
      stacking_ignores_items(pile_count, clumps, pile_count, items, places, deck)
    }
  }
}

proof fn weaving_ignores_items<T: Exact>(
  sources: [Packet],
  items: [T],
  top_places: [Int],
  top: [T],
  bottom_places: [Int],
  bottom: [T],
) {
  require comes_from(items, top_places, top), comes_from(items, bottom_places, bottom)
  claim comes_from(items, woven(top_places, bottom_places, sources), woven(top, bottom, sources))

  if sources.last() is some(source) {
    above = sources[..sources.size - 1]
    if source == :top and top.size > 0 {
      weaving_ignores_items(
        above,
        items,
        top_places[..top.size - 1],
        top[..top.size - 1],
        bottom_places,
        bottom,
      )
    }

    if source == :bottom and bottom.size > 0 {
      weaving_ignores_items(
        above,
        items,
        top_places,
        top,
        bottom_places[..bottom.size - 1],
        bottom[..bottom.size - 1],
      )
    }
  }
}

proof fn pile_ignores_items<T: Exact>(
  pile_count: PileCount,
  clumps: [ClumpSize],
  number: Int,
  items: [T],
  places: [Int],
  deck: [T],
) {
  require comes_from(items, places, deck)
  claim comes_from(
    items,
    pile(places, pile_count, clumps, number),
    pile(deck, pile_count, clumps, number),
  )

  if clumps.last() is some(clump) and clump <= deck.size {
    dealt = deck.size - clump
    pile_ignores_items(
      pile_count,
      clumps[..clumps.size - 1],
      number,
      items,
      places[..dealt],
      deck[..dealt],
    )
  }
}

proof fn stacking_ignores_items<T: Exact>(
  pile_count: PileCount,
  clumps: [ClumpSize],
  taken: Int,
  items: [T],
  places: [Int],
  deck: [T],
) {
  require comes_from(items, places, deck)
  claim comes_from(
    items,
    stacked_piles(places, pile_count, clumps, taken),
    stacked_piles(deck, pile_count, clumps, taken),
  )

  if taken > 0 {
    stacking_ignores_items(pile_count, clumps, taken - 1, items, places, deck)
    pile_ignores_items(pile_count, clumps, taken - 1, items, places, deck)
  }
}
