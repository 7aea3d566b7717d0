// What each move does to a deck. Nothing here is random, since a Move holds every choice that the
// hands made. A deck is a list of numbers that stand for the items, with the top one first.

import bytes { Bytes }
import json { Json }
import ./table_model

// One of the two packets that a deck is cut into for a riffle.
pub type Packet = top | bottom

// How many items were dropped together.
pub type ClumpSize = Size where it >= 1

pub type PileCount = Size where it >= 1

pub type Move =
  // This many items went from the top to the bottom.
  | cut(Size)
  // The packet that each place in the riffled deck was filled from, starting at the top. The top
  // packet had as many items as there are `:top`s. A weave makes this move too.
  | riffle(List<Packet>)
  // Clumps of these sizes were slid off the top, and each landed on the one before.
  | overhand(List<ClumpSize>)
  // Clumps of these sizes were dealt from the top onto each pile in turn. The piles were then
  // stacked with the first one on top.
  | pile_deal(PileCount, List<ClumpSize>)

// Other packages can't print a variant that holds a list unless it says how.
//
// A user who saves moves has a copy of this block in their saved/. Any edit, even renaming
// `sources` to `packets` as elsewhere, stops their release until they run `stet accept`.
pub Move is Shown {
  fn text(self) -> Text {
    match self {
      :cut(count) => "cut({count})"
      :riffle(sources) => "riffle({sources})"
      :overhand(clumps) => "overhand({clumps})"
      :pile_deal(pile_count, clumps) => "pile_deal({pile_count}, {clumps})"
    }
  }
}

// A type that's Shown can only be saved in the formats that it names. These write a move's parts.
pub Move is Json, Bytes

// Whether the move could have been made on a deck of this size.
pub fn Move.fits(self, size: Size) -> Bool {
  match self {
    :cut(count) => count <= size
    :riffle(packets) => packets.size == size
    :overhand(clumps) | :pile_deal(_, clumps) => clumps.sum(clump => i128(clump)) == size
  }
}

// Returns the deck as it is after the move. The claims here use the model for Ints, as Record's do,
// since to the prover the one for Sizes is another function.
internal fn Move.made_on(self, deck: [Size]) -> List<Size> {
  proved require @fits(deck.size)
  claim result == table_model.after_move<Int>(self, deck)
  claim is_permutation(result, deck)
  claim if self is :riffle(packets) {
    table_model.keeps_packets_in_order<Int>(deck, packets, result)
  }

  match self {
    :cut(count) => deck[count..] + deck[..count]
    :riffle(packets) => {
      proof table_model.riffle_keeps_packets<Int>(deck, packets)
      interleave(deck, packets)
    }
    :overhand(clumps) => deal(deck, 1, clumps)
    :pile_deal(pile_count, clumps) => deal(deck, pile_count, clumps)
  }
}

fn interleave(deck: [Size], packets: [Packet]) -> List<Size> {
  proved require packets.size == deck.size
  claim result == table_model.riffled<Int>(deck, packets)
  claim is_permutation(result, deck)

  top_size = packets.count(packet => packet == :top)
  var riffled = List<Size>(), next_top = 0, next_bottom = top_size
  for at, packet in packets {
    invariant next_top == packets[..at].count(each => each == :top)
    invariant next_bottom == top_size + at - next_top
    invariant riffled
      == table_model.interleaved<Int>(deck[..next_top], deck[top_size..next_bottom], packets[..at])
    invariant is_permutation(riffled, deck[..next_top] + deck[top_size..next_bottom])

    match packet {
      :top => {
        riffled.push(deck[next_top])
        next_top += 1
      }
      :bottom => {
        riffled.push(deck[next_bottom])
        next_bottom += 1
      }
    }
  }

  riffled
}

fn deal(deck: [Size], pile_count: PileCount, clumps: [ClumpSize]) -> List<Size> {
  proved require clumps.sum() == deck.size
  claim result == table_model.stacked_piles<Int>(deck, pile_count, clumps, pile_count)
  claim is_permutation(result, deck)

  // Each pile is listed from its bottom, so that it grows at the end. Piles that would stay empty
  // are left out, since there may be any number of them.
  var piles = List.filled(min(pile_count, clumps.size), List<Size>()), dealt = 0
  for turn, clump in clumps {
    invariant dealt == clumps[..turn].sum()
    invariant piles.size == min(pile_count, clumps.size)
    invariant every number, pile in piles {
      pile.reversed() == table_model.pile<Int>(deck[..dealt], pile_count, clumps[..turn], number)
    }

    invariant every item: Size {
      piles.sum(pile => pile.count_of(item)) == deck[..dealt].count_of(item)
    }

    piles[turn % pile_count].append(deck[dealt..dealt + clump].reversed())
    dealt += clump
  }

  var stacked = List<Size>()
  for at, pile in piles {
    invariant stacked == table_model.stacked_piles<Int>(deck, pile_count, clumps, at)
    invariant every item: Size {
      stacked.count_of(item) == piles[..at].sum(each => each.count_of(item))
    }

    stacked.append(pile.reversed())
  }

  proof table_model.later_piles_are_empty<Int>(deck, pile_count, clumps, pile_count)
  stacked
}
