// What each move means, as it would be made at a table on any items. Only claims use this. It
// shares no code with moves.stet, which is proved to agree with it. The top item comes first.

part proofs/table_model

import ./moves { ClumpSize, Move, Packet, PileCount }

// Whether the move handles each item of a deck of this size.
pub spec fn is_possible(move: Move, size: Int) -> Bool {
  match move {
    :cut(count) => count <= size
    :riffle(packets) => packets.size == size
    :overhand(clumps) | :pile_deal(_, clumps) => clumps.sum() == size
  }
}

// The deck after each move has been made in turn.
pub spec fn after_moves<T: Exact>(made: [Move], deck: [T]) -> [T] {
  move = made.last() else return deck
  after_move(move, after_moves(made[..made.size - 1], deck))
}

pub spec fn after_move<T: Exact>(move: Move, deck: [T]) -> [T] {
  if not is_possible(move, deck.size) { return deck }
  match move {
    :cut(count) => deck[count..] + deck[..count]
    :riffle(packets) => riffled(deck, packets)
    :overhand(clumps) => pile(deck, 1, clumps, 0)
    :pile_deal(pile_count, clumps) => stacked_piles(deck, pile_count, clumps, pile_count)
  }
}

pub spec fn riffled<T: Exact>(deck: [T], packets: [Packet]) -> [T] {
  require packets.size == deck.size

  top_size = packets.count(packet => packet == :top)
  interleaved(deck[..top_size], deck[top_size..], packets)
}

// `packets` names the one that each place is filled from. The bottom item of the packet that's
// named last falls first, and the rest land on it.
pub spec fn interleaved<T: Exact>(top: [T], bottom: [T], packets: [Packet]) -> [T] {
  packet = packets.last() else return []
  above = packets[..packets.size - 1]
  if packet == :top and top.size > 0 {
    interleaved(top[..top.size - 1], bottom, above) + [top[top.size - 1]]
  } else if packet == :bottom and bottom.size > 0 {
    interleaved(top, bottom[..bottom.size - 1], above) + [bottom[bottom.size - 1]]
  } else {
    []
  }
}

// One pile of a deal, counting from 0. The last clump lands on top of the pile whose turn it is.
pub spec fn pile<T: Exact>(
  deck: [T],
  pile_count: PileCount,
  clumps: [ClumpSize],
  number: Int,
) -> [T] {
  claim if number >= clumps.size { result.size == 0 }

  clump = clumps.last() else return []
  if clump > deck.size { return [] }
  turn = clumps.size - 1
  earlier = pile(deck[..deck.size - clump], pile_count, clumps[..turn], number)
  if turn % pile_count == number { deck[deck.size - clump..] + earlier } else { earlier }
}

// The first `taken` piles of a deal, with the first on top.
pub spec fn stacked_piles<T: Exact>(
  deck: [T],
  pile_count: PileCount,
  clumps: [ClumpSize],
  taken: Int,
) -> [T] {
  if taken <= 0 { return [] }
  stacked_piles(deck, pile_count, clumps, taken - 1) + pile(deck, pile_count, clumps, taken - 1)
}

// Pulling the two packets back out of the riffled deck, and stacking them, gives the deck again.
pub spec fn keeps_packets_in_order<T: Exact>(deck: [T], packets: [Packet], mixed: [T]) -> Bool {
  mixed.size == packets.size
    and identical(items_from(:top, packets, mixed) + items_from(:bottom, packets, mixed), deck)
}

// The items of a riffled deck that came from one packet, in the order that they now have.
pub spec fn items_from<T: Exact>(packet: Packet, packets: [Packet], mixed: [T]) -> [T] {
  if packets.size == 0 or mixed.size == 0 { return [] }
  above = items_from(packet, packets[..packets.size - 1], mixed[..mixed.size - 1])
  if packets[packets.size - 1] == packet { above + [mixed[mixed.size - 1]] } else { above }
}
