// A plain model of the steps and the moves, which handles the cards as a person at a table would.
// It shares no code with the package.

import shuffles { ClumpSize, Clumsiness, Move, Packet, Step, WeaveKind }
import ./numbers { Dice }

// Returns the deck after the move.
pub fn make_move(move: Move, take deck: List<u8>) -> List<u8> {
  match move {
    :cut(count) => {
      for _ in 0..count { deck.push(deck.remove(0)) }
      deck
    }
    :riffle(packets) => {
      // The cards fall from the bottom of each packet.
      var bottom = deck.split_off(packets.count(packet => packet == :top)), fallen = List<u8>()
      for packet in packets.reversed() {
        card = if packet == :top { deck.pop() } else { bottom.pop() }
        fallen.insert(0, card else panic("that packet is empty"))
      }

      fallen
    }
    :overhand(clumps) => {
      var other_hand = List<u8>()
      for clump in clumps {
        for depth in 0..clump { other_hand.insert(depth, deck.remove(0)) }
      }

      other_hand
    }
    :pile_deal(pile_count, clumps) => {
      var piles = Map<Int, List<u8>>(), pile = 0
      for clump in clumps {
        for depth in 0..clump { piles.get_or_insert(pile, []).insert(depth, deck.remove(0)) }
        pile = if pile + 1 == pile_count { 0 } else { pile + 1 }
      }

      piles.values().flat_map(cards => cards)
    }
  }
}

// Returns the move that the step makes with these dice. It decides about one item at a time.
pub fn choose_move(step: Step, size: Size, edit dice: Dice) -> Move {
  match step {
    :cut(clumsiness) => {
      places = allowed_cuts(clumsiness, size)
      :cut(if places.size > 1 { places[dice.below(places.size)] } else { places.first() else 0 })
    }
    :riffle(clumsiness) => {
      var packets = List<Packet>()
      for clump in choose_clumps(clumsiness, size, edit dice) {
        packet = [Packet.top, :bottom][dice.below(2)]
        for _ in 0..clump { packets.push(packet) }
      }

      :riffle(packets)
    }
    :overhand(clumsiness) => :overhand(choose_clumps(clumsiness, size, edit dice))
    :pile_deal(piles, clumsiness) => :pile_deal(piles, choose_clumps(clumsiness, size, edit dice))
    :weave(kind, clumsiness) => {
      slips = List.filled_by(max(size - 1, 0), _ => fumbles(clumsiness, edit dice))
      :riffle(weave(kind, size, slips).map(card => card.packet))
    }
  }
}

// Returns the places where hands this clumsy may cut. The way from the middle ends where a packet
// has one item.
pub fn allowed_cuts(clumsiness: Clumsiness, size: Size) -> List<Size> {
  half = size / 2
  var places = List<Size>()
  for place in 1..size {
    missed_by = half - min(place, size - place)
    if 100 * missed_by <= clumsiness * (half - 1) { places.push(place) }
  }

  places
}

fn choose_clumps(clumsiness: Clumsiness, size: Size, edit dice: Dice) -> List<ClumpSize> {
  var clumps = List<ClumpSize>(), held = 0
  for left in reverse 0..size {
    held += 1
    next_sticks = left > 0 and fumbles(clumsiness, edit dice)
    if not next_sticks {
      clumps.push(held)
      held = 0
    }
  }

  clumps
}

fn fumbles(clumsiness: Clumsiness, edit dice: Dice) -> Bool {
  match clumsiness {
    0 => false
    100 => true
    else => dice.below(100) < clumsiness
  }
}

pub data Card { origin: Size, packet: Packet }

// Weaves by moving the cards themselves. `slips` has an answer for each place but the last.
pub fn weave(kind: WeaveKind, size: Size, slips: [Bool]) -> List<Card> {
  top_size = if kind == :out { size - size / 2 } else { size / 2 }
  var top = List<Card>(), bottom = List<Card>()
  for origin in 0..top_size { top.push(Card { origin, packet: :top }) }
  for origin in top_size..size { bottom.push(Card { origin, packet: :bottom }) }

  var deck = List<Card>(), is_tops_turn = kind == :out
  while deck.size < size {
    deck.push(if is_tops_turn { top.remove(0) } else { bottom.remove(0) })
    is_tops_turn = not is_tops_turn
  }

  for place, does_slip in slips {
    if does_slip and deck[place].packet != deck[place + 1].packet { deck.swap(place, place + 1) }
  }

  deck
}
