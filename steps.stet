// The steps of a routine, and how hands turn each one into a move, with the help of random numbers.

import ./moves { ClumpSize, Move, Packet, PileCount }

// A percentage, from 0 for the neatest hands to 100 for the clumsiest.
pub type Clumsiness = Int where 0 <= it <= 100

// An out weave begins with the top packet's first item, and an in weave with the bottom packet's.
pub type WeaveKind = out | in

// In every step but a cut or a weave, clumsiness is the chance that an item sticks to the one
// before it, so that the two fall together and keep their order.
pub type Step =
  // Cuts in the middle at 0, and up to that percentage of the way from there to either end. Each
  // packet gets at least one item, if there are two.
  | cut(Clumsiness)
  // At 0, this is the ideal riffle. Clumsier hands drop longer clumps, and cut less evenly.
  | riffle(Clumsiness)
  // At 0, this slides off one item at a time. At 80, it slides off five on average.
  | overhand(Clumsiness)
  // Deals onto this many piles in turn, and stacks them with the first on top.
  | pile_deal(PileCount, Clumsiness)
  // A riffle whose packets alternate from a cut in the middle, also called a faro shuffle. At 0
  // it's perfect. Clumsiness is the chance that an item slips below the next, if that's from the
  // other packet. Its move is a `:riffle`.
  | weave(WeaveKind, Clumsiness)

// A random number has to be at least 0 and below this.
pub type Limit = Int where it >= 1

// The source of random numbers was asked for one from 0 to `limit - 1`, and gave another.
pub data BadRandomNumber { number: Int, limit: Int }

pub BadRandomNumber is Shown {
  fn text(self) -> Text {
    "the random number {@number} isn't at least 0 and below {@limit}"
  }
}

// Chooses the move that the hands make when they try this step on `size` items.
internal fn Step.choose_move<E>(self, size: Size, below: fn(Limit) -> Int fails E) -> Move {
  claim if succeeds { result.fits(size) and @allows(result, size) }

  match self {
    :cut(clumsiness) => :cut(choose_cut(size, clumsiness, below))
    :riffle(clumsiness) => :riffle(choose_packets(size, clumsiness, below))
    :overhand(clumsiness) => :overhand(choose_clumps(size, clumsiness, below))
    :pile_deal(piles, clumsiness) => :pile_deal(piles, choose_clumps(size, clumsiness, below))
    :weave(kind, clumsiness) => :riffle(choose_weave(kind, size, clumsiness, below))
  }
}

// Whether the move is of the kind that the step asks for, and hands that clumsy could make it.
pub spec fn Step.allows(self, move: Move, size: Int) -> Bool {
  match self {
    :cut(clumsiness) => move is :cut(count) and allows_cut(clumsiness, size, count)
    :riffle(clumsiness) => move is :riffle(packets) and allows_packets(clumsiness, packets)
    :overhand(clumsiness) => move is :overhand(clumps) and allows_clumps(clumsiness, clumps)
    :pile_deal(piles, clumsiness) => {
      move is :pile_deal(dealt_piles, clumps)
        and dealt_piles == piles
        and allows_clumps(clumsiness, clumps)
    }
    :weave(kind, clumsiness) => move is :riffle(packets) and allows_weave(kind, clumsiness, packets)
  }
}

pub spec fn allows_cut(clumsiness: Clumsiness, size: Int, count: Int) -> Bool {
  if size < 2 { return count == 0 }
  missed_by = size / 2 - min(count, size - count)
  0 < count < size and 100 * missed_by <= clumsiness * (size / 2 - 1)
}

pub spec fn allows_packets(clumsiness: Clumsiness, packets: [Packet]) -> Bool {
  clumsiness < 100 or every packet in packets { packet == packets[0] }
}

pub spec fn allows_clumps(clumsiness: Clumsiness, clumps: [ClumpSize]) -> Bool {
  match clumsiness {
    0 => every clump in clumps { clump == 1 }
    100 => clumps.size <= 1
    else => true
  }
}

// The cut is in the middle, and at 0 the packets take turns.
pub spec fn allows_weave(kind: WeaveKind, clumsiness: Clumsiness, packets: [Packet]) -> Bool {
  packets.count(packet => packet == :top) == top_size(kind, packets.size)
    and (clumsiness > 0
      or every place, packet in packets { (packet == :top) == is_tops_turn(kind, place) })
}

// How many items a weave cuts off the top. The packet that begins has any extra one.
pub spec fn top_size(kind: WeaveKind, size: Int) -> Int {
  if kind == :out { size - size / 2 } else { size / 2 }
}

pub spec fn is_tops_turn(kind: WeaveKind, place: Int) -> Bool { (place % 2 == 0) == (kind == :out) }

fn choose_cut<E>(size: Size, clumsiness: Clumsiness, below: fn(Limit) -> Int fails E) -> Size {
  claim if succeeds { allows_cut(clumsiness, size, result) }

  if size < 2 { return 0 }
  half = size / 2
  smallest_packet = half - (half - 1) * clumsiness / 100
  largest_packet = size - smallest_packet
  smallest_packet + draw(largest_packet - smallest_packet + 1, below)
}

// Tossing a coin for each place is the same as the usual account of an ideal riffle: a binomial
// cut, and then drops from each packet in proportion to its size. Here it's one toss for a clump.
fn choose_packets<E>(
  size: Size,
  clumsiness: Clumsiness,
  below: fn(Limit) -> Int fails E,
) -> List<Packet> {
  claim if succeeds { result.size == size and allows_packets(clumsiness, result) }

  var packets = List<Packet>()
  for clump in choose_clumps(size, clumsiness, below) {
    packets.grow_by(clump, if draw(2, below) == 0 { :top } else { :bottom })
  }

  packets
}

// A slip trades the packets that two places are filled from, and not the items. That's the same
// unless both are from one packet, as after a slip just above. Then it changes nothing, since a
// riffle never changes the order within a packet.
fn choose_weave<E>(
  kind: WeaveKind,
  size: Size,
  clumsiness: Clumsiness,
  below: fn(Limit) -> Int fails E,
) -> List<Packet> {
  claim if succeeds {
    result.size == size and allows_weave(kind, clumsiness, result)
  }

  turns: [Packet; 2] = if kind == :out { [:top, :bottom] } else { [:bottom, :top] }
  var packets = List.filled_by(size, place => turns[place % 2])
  for place in 0..size - 1 {
    if fumbles(clumsiness, below) { packets.swap(place, place + 1) }
  }

  packets
}

fn choose_clumps<E>(
  size: Size,
  clumsiness: Clumsiness,
  below: fn(Limit) -> Int fails E,
) -> List<ClumpSize> {
  claim if succeeds { result.sum() == size and allows_clumps(clumsiness, result) }

  var clumps = List<ClumpSize>()
  for at in 0..size {
    if at > 0 and fumbles(clumsiness, below) {
      clumps[clumps.size - 1] += 1
    } else {
      clumps.push(1)
    }
  }

  clumps
}

// Whether an item sticks, or in a weave slips. A certain answer uses no number, so that an ideal
// riffle can be driven by coin tosses alone.
fn fumbles<E>(clumsiness: Clumsiness, below: fn(Limit) -> Int fails E) -> Bool {
  clumsiness == 100 or (clumsiness > 0 and draw(100, below) < clumsiness)
}

fn draw<E>(limit: Limit, below: fn(Limit) -> Int fails E) -> Int {
  claim if succeeds { 0 <= result < limit }

  if limit == 1 { return 0 }
  number = below(limit)
  if not (0 <= number < limit) { fail BadRandomNumber { number, limit } }
  number
}
