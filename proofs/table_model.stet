// Lemmas about the model of the moves.

part of table_model

// The piles that no clump reached add nothing to the stack.
pub proof fn later_piles_are_empty<T: Exact>(
  deck: [T],
  pile_count: PileCount,
  clumps: [ClumpSize],
  taken: Int,
) {
  decreases taken
  claim if taken >= clumps.size {
    identical(
      stacked_piles(deck, pile_count, clumps, taken),
      stacked_piles(deck, pile_count, clumps, clumps.size),
    )
  }

  if taken > clumps.size { later_piles_are_empty(deck, pile_count, clumps, taken - 1) }
}

// Whether `places` says where in `items` each item of `deck` came from.
pub spec fn comes_from<T: Exact>(items: [T], places: [Int], deck: [T]) -> Bool {
  deck.size == places.size and every at, place in places {
    0 <= place < items.size and identical(deck[at], items[place])
  }
}

// Moves do the same to any items as they do to the numbers of their places. That's why a record
// can make them on its order, and move the items just once.
pub proof fn moves_ignore_items<T: Exact>(made: [Move], items: [T]) {
  claim comes_from(items, after_moves(made, range_list(0, items.size)), after_moves(made, items))

  if made.last() is some(move) {
    earlier = made[..made.size - 1]
    moves_ignore_items(earlier, items)
    move_ignores_items(
      move,
      items,
      after_moves(earlier, range_list(0, items.size)),
      after_moves(earlier, items),
    )
  }
}

proof fn move_ignores_items<T: Exact>(move: Move, items: [T], places: [Int], deck: [T]) {
  require comes_from(items, places, deck)
  claim comes_from(items, after_move(move, places), after_move(move, deck))

  if is_possible(move, deck.size) {
    if move is :riffle(packets) {
      cut = packets.count(packet => packet == :top)
      interleaving_ignores_items(
        packets,
        items,
        places[..cut],
        deck[..cut],
        places[cut..],
        deck[cut..],
      )
    }

    if move is :overhand(clumps) { pile_ignores_items(1, clumps, 0, items, places, deck) }
    if move is :pile_deal(pile_count, clumps) {
      stacking_ignores_items(pile_count, clumps, pile_count, items, places, deck)
    }
  }
}

proof fn interleaving_ignores_items<T: Exact>(
  packets: [Packet],
  items: [T],
  top_places: [Int],
  top: [T],
  bottom_places: [Int],
  bottom: [T],
) {
  require comes_from(items, top_places, top), comes_from(items, bottom_places, bottom)
  claim comes_from(
    items,
    interleaved(top_places, bottom_places, packets),
    interleaved(top, bottom, packets),
  )

  if packets.last() is some(packet) {
    above = packets[..packets.size - 1]
    if packet == :top and top.size > 0 {
      interleaving_ignores_items(
        above,
        items,
        top_places[..top.size - 1],
        top[..top.size - 1],
        bottom_places,
        bottom,
      )
    }

    if packet == :bottom and bottom.size > 0 {
      interleaving_ignores_items(
        above,
        items,
        top_places,
        top,
        bottom_places[..bottom.size - 1],
        bottom[..bottom.size - 1],
      )
    }
  }
}

proof fn pile_ignores_items<T: Exact>(
  pile_count: PileCount,
  clumps: [ClumpSize],
  number: Int,
  items: [T],
  places: [Int],
  deck: [T],
) {
  require comes_from(items, places, deck)
  claim comes_from(
    items,
    pile(places, pile_count, clumps, number),
    pile(deck, pile_count, clumps, number),
  )

  if clumps.last() is some(clump) and clump <= deck.size {
    dealt = deck.size - clump
    pile_ignores_items(
      pile_count,
      clumps[..clumps.size - 1],
      number,
      items,
      places[..dealt],
      deck[..dealt],
    )
  }
}

proof fn stacking_ignores_items<T: Exact>(
  pile_count: PileCount,
  clumps: [ClumpSize],
  taken: Int,
  items: [T],
  places: [Int],
  deck: [T],
) {
  require comes_from(items, places, deck)
  claim comes_from(
    items,
    stacked_piles(places, pile_count, clumps, taken),
    stacked_piles(deck, pile_count, clumps, taken),
  )

  if taken > 0 {
    stacking_ignores_items(pile_count, clumps, taken - 1, items, places, deck)
    pile_ignores_items(pile_count, clumps, taken - 1, items, places, deck)
  }
}

pub proof fn every_riffle_keeps_packets<T: Exact>(made: [Move], items: [T]) {
  require every move in made { is_possible(move, items.size) }
  claim every at, move in made {
    if move is :riffle(packets) {
      keeps_packets_in_order(
        after_moves(made[..at], items),
        packets,
        after_moves(made[..at + 1], items),
      )
    }
  } by {
    moves_keep_size(made[..at], items)
    if made[at] is :riffle(packets) {
      riffle_keeps_packets(after_moves(made[..at], items), packets)
    }
  }
}

pub proof fn riffle_keeps_packets<T: Exact>(deck: [T], packets: [Packet]) {
  require packets.size == deck.size
  claim keeps_packets_in_order(deck, packets, riffled(deck, packets))

  top_size = packets.count(packet => packet == :top)
  interleaving_keeps_packets(deck[..top_size], deck[top_size..], packets)
}

proof fn interleaving_keeps_packets<T: Exact>(top: [T], bottom: [T], packets: [Packet]) {
  require top.size == packets.count(packet => packet == :top)
  require top.size + bottom.size == packets.size
  claim interleaved(top, bottom, packets).size == packets.size
  claim identical(items_from(:top, packets, interleaved(top, bottom, packets)), top)
  claim identical(items_from(:bottom, packets, interleaved(top, bottom, packets)), bottom)

  if packets.last() is some(packet) {
    above = packets[..packets.size - 1]
    if packet == :top {
      interleaving_keeps_packets(top[..top.size - 1], bottom, above)
    } else {
      interleaving_keeps_packets(top, bottom[..bottom.size - 1], above)
    }
  }
}

// Where each item lands if the packets take turns.
pub proof fn alternating_places<T: Exact>(
  top: [T],
  bottom: [T],
  packets: [Packet],
  top_begins: Bool,
) {
  require top.size + bottom.size == packets.size
  require top.size == (packets.size + Int(top_begins)) / 2
  require every place, packet in packets { (packet == :top) == ((place % 2 == 0) == top_begins) }
  claim interleaved(top, bottom, packets).size == packets.size
  claim every place, item in interleaved(top, bottom, packets) {
    identical(item, if packets[place] == :top { top[place / 2] } else { bottom[place / 2] })
  }

  if packets.last() is some(packet) {
    above = packets[..packets.size - 1]
    if packet == :top {
      alternating_places(top[..top.size - 1], bottom, above, top_begins)
    } else {
      alternating_places(top, bottom[..bottom.size - 1], above, top_begins)
    }
  }
}

proof fn moves_keep_size<T: Exact>(made: [Move], items: [T]) {
  claim after_moves(made, items).size == items.size

  if made.last() is some(move) {
    earlier = made[..made.size - 1]
    moves_keep_size(earlier, items)
    deck = after_moves(earlier, items)
    if is_possible(move, deck.size) {
      if move is :riffle(packets) { riffle_keeps_packets(deck, packets) }

      // An overhand shuffle is a deal onto one pile.
      if move is :overhand(clumps) { piles_hold_deck(deck, 1, clumps) }

      // A deal puts each clump on just one of its piles.
      if move is :pile_deal(pile_count, clumps) { piles_hold_deck(deck, pile_count, clumps) }
    }
  }
}

proof fn piles_hold_deck<T: Exact>(deck: [T], pile_count: PileCount, clumps: [ClumpSize]) {
  require clumps.sum() == deck.size
  claim stacked_piles(deck, pile_count, clumps, pile_count).size == deck.size

  if clumps.last() is some(clump) {
    piles_hold_deck(deck[..deck.size - clump], pile_count, clumps[..clumps.size - 1])
    last_clump_lands_once(deck, pile_count, clumps, pile_count)
  } else {
    // With no clumps, every pile is empty.
    later_piles_are_empty(deck, pile_count, clumps, pile_count)
  }
}

proof fn last_clump_lands_once<T: Exact>(
  deck: [T],
  pile_count: PileCount,
  clumps: [ClumpSize],
  taken: Int,
) {
  require clumps.size > 0, clumps[clumps.size - 1] <= deck.size

  spec turn = clumps.size - 1
  claim stacked_piles(deck, pile_count, clumps, taken).size
    == stacked_piles(deck[..deck.size - clumps[turn]], pile_count, clumps[..turn], taken).size
      + if turn % pile_count < taken { clumps[turn] } else { 0 }

  if taken > 0 { last_clump_lands_once(deck, pile_count, clumps, taken - 1) }
}
