// What each move does to a deck. Nothing here is random, since a Move holds every choice that the
// hands made. A deck is a list of numbers that stand for the items, with the top one first.

// One of the two packets that a deck is cut into for a riffle.
pub type Packet = top | bottom

pub type Move =
  // This many items went from the top to the bottom.
  | cut(Size)
  // The packet that each place in the riffled deck was filled from, starting at the top. The top
  // packet had as many items as there are `:top`s.
  | riffle(List<Packet>)

// Whether the move could have been made on a deck of this size.
pub fn Move.fits(self, size: Size) -> Bool {
  match self {
    :cut(count) => count <= size
    :riffle(sources) => sources.size == size
  }
}

// Returns the deck as it is after the move.
pub fn Move.made_on(self, deck: [Size]) -> List<Size> {
  proved require @fits(deck.size)
  claim is_permutation(result, deck)
  claim if self is :riffle(sources) { keeps_packets_in_order(deck, sources, result) }

  match self {
    :cut(count) => deck[count..] + deck[..count]
    :riffle(sources) => interleave(deck, sources)
  }
}

fn interleave(deck: [Size], sources: [Packet]) -> List<Size> {
  proved require sources.size == deck.size
  claim is_permutation(result, deck)
  claim keeps_packets_in_order(deck, sources, result)

  top_size = sources.count(source => source == :top)
  var riffled = List<Size>(), next_top = 0, next_bottom = top_size
  for at, source in sources {
    invariant riffled.size == at
    invariant next_top == sources[..at].count(each => each == :top)
    invariant next_bottom == top_size + at - next_top
    invariant items_from(:top, sources[..at], riffled) == deck[..next_top]
    invariant items_from(:bottom, sources[..at], riffled) == deck[top_size..next_bottom]
    invariant is_permutation(riffled, deck[..next_top] + deck[top_size..next_bottom])

    match source {
      :top => {
        riffled.push(deck[next_top])
        next_top += 1
      }
      :bottom => {
        riffled.push(deck[next_bottom])
        next_bottom += 1
      }
    }
  }

  riffled
}

// Pulling the two packets back out of the riffled deck, and stacking them, gives the deck again.
pub spec fn keeps_packets_in_order(deck: [Size], sources: [Packet], riffled: [Size]) -> Bool {
  riffled.size == sources.size
    and items_from(:top, sources, riffled) + items_from(:bottom, sources, riffled) == deck
}

// The items of a riffled deck that came from one packet, in the order that they now have.
pub spec fn items_from(packet: Packet, sources: [Packet], riffled: [Size]) -> [Size] {
  if sources.size == 0 or riffled.size == 0 { return [] }
  above = items_from(packet, sources[..sources.size - 1], riffled[..riffled.size - 1])
  if sources[sources.size - 1] == packet { above + [riffled[riffled.size - 1]] } else { above }
}
