// The imperfect shuffles that real hands produce, and measures of how much order they leave behind.
//
// Every call that users import is here, except `repeats_needed`, which is in repeats.stet. Each
// type's methods are in the module that its alias below names.

pub module

must only panic explicitly

part repeats

import ./audits { Tallies }
import ./distances
import ./fair_decks
import ./moves
import ./order_counts { OrderCounts }
import ./orders
import ./records
import ./signs
import ./steps
import ./survivors
import ./table_model { after_moves, keeps_packets_in_order }

pub type Move = moves.Move
pub type Packet = moves.Packet
pub type ClumpSize = moves.ClumpSize
pub type PileCount = moves.PileCount
pub type Record = records.Record
pub type WrongSize = records.WrongSize
pub type Step = steps.Step
pub type WeaveKind = steps.WeaveKind
pub type Clumsiness = steps.Clumsiness
pub type Limit = steps.Limit
pub type BadRandomNumber = steps.BadRandomNumber
pub type Survivors = survivors.Survivors
pub type Sign = signs.Sign
pub type FairDeck = fair_decks.FairDeck
pub type Audit = audits.Audit
pub type Finding = audits.Finding

pub data Shuffled<T> { items: List<T>, record: Record }

// Performs each step of a routine on the items, whose first is the top one. `below(n)` supplies the
// random numbers, and has to return one from 0 to `n - 1`, each equally likely.
//
//     var rng = random.new(seed)
//     shuffled = shuffles.perform([:riffle(20), :cut(30)], cards, n => rng.below(n))
//
// If it fails, items that can't be copied are lost. For those, call `plan` and then `Record.apply`.
pub fn perform<T, E>(
  routine: [Step],
  take items: List<T>,
  below: fn(Limit) -> Int fails E,
) -> Shuffled<T> fails E | BadRandomNumber {
  claim if succeeds { is_permutation(result.items, old items) }
  claim if succeeds { result.record.turns(old items, result.items) }
  claim if succeeds { follows(routine, result.record) }
  claim if succeeds {
    identical(result.items, after_moves(result.record.moves, old items))
  }

  // Each riffle keeps both packets in order. After the last move, the deck is `result.items`.
  claim if succeeds {
    every at, move in result.record.moves {
      if move is :riffle(packets) {
        keeps_packets_in_order(
          after_moves(result.record.moves[..at], old items),
          packets,
          after_moves(result.record.moves[..at + 1], old items),
        )
      }
    }
  }

  record = plan(routine, items.size, below)
  proof table_model.every_riffle_keeps_packets(record.moves, items)
  Shuffled {
    items: record.apply(items) catch _ { panic("the plan is for this many items") },
    record,
  }
}

// Returns the record that `perform` would for `size` items, without needing the items.
pub fn plan<E>(routine: [Step], size: Size, below: fn(Limit) -> Int fails E) -> Record
    fails E | BadRandomNumber {
  claim if succeeds { result.order.size == size and follows(routine, result) }

  var record = Record.new(size)
  for step in routine {
    move = step.choose_move(size, below)
    record.add(move) catch _ { panic("the move was chosen for this many items") }
  }

  record
}

// Whether there's one move for each step, which its kind and its clumsiness allow.
spec fn follows(routine: [Step], record: Record) -> Bool {
  record.moves.size == routine.size
    and every at, step in routine { step.allows(record.moves[at], record.order.size) }
}

// Returns how far `riffles` ideal riffles of `size` different items are from a uniform shuffle,
// from 0 to 1. That's the total variation distance: the most that any event's probability differs
// between the two. The result is the nearest F64 to the exact value. Its time grows with about the
// cube of the size. It doesn't apply to weaves, so audit those.
pub fn riffle_distance(size: Size, riffles: Size) -> F64 {
  distances.distance_after(OrderCounts.new(size), riffles)
}

pub type BadDistance =
  // It's negative, above 1 or not a number. A percentage such as 5 would otherwise be met by not
  // shuffling at all.
  | out_of_range
  // It's 0, and two or more items are never exactly uniform after any number of riffles.
  | unreachable

pub BadDistance is Shown {
  fn text(self) -> Text {
    match self {
      :out_of_range => "a distance from uniform has to be from 0 to 1"
      :unreachable => "no number of riffles is exactly uniform, so allow a distance above 0"
    }
  }
}

// Returns the smallest number of ideal riffles whose `riffle_distance` is at most `max_distance`.
// It doesn't apply to weaves, so use `repeats_needed` for those.
pub fn recommended_riffles(size: Size, max_distance: F64) -> Size fails BadDistance {
  claim succeeds == (0.0 < max_distance <= 1.0 or (max_distance == 0.0 and size < 2))
  claim if succeeds { riffle_distance(size, result) <= max_distance }
  claim if succeeds {
    every fewer in 0..result { not (riffle_distance(size, fewer) <= max_distance) }
  }

  if not (0.0 <= max_distance <= 1.0) { fail :out_of_range }
  if max_distance == 0.0 and size >= 2 { fail :unreachable }
  distances.fewest_riffles(OrderCounts.new(size), max_distance)
}

// Why a fair deck, an audit or a search for repeats was refused. No random number has been asked
// for.
pub type Refusal =
  | no_items
  | no_trials
  // The allowed gap is negative, above 1 or not a number.
  | gap_out_of_range
  // Luck alone could decide whether so few trials meet the allowed gap.
  | gap_below_margin

pub Refusal is Shown {
  fn text(self) -> Text {
    match self {
      :no_items => "the deck has to have at least one item"
      :no_trials => "an audit needs at least one trial"
      :gap_out_of_range => "an allowed gap has to be from 0 to 1"
      :gap_below_margin => "a gap below the margin for luck, 2 / sqrt(trials), needs more trials"
    }
  }
}

// Returns what the five signs look like when every order of `size` items is equally likely. Each
// chance and average is the nearest F64 to the exact value. Its time grows with about the cube of
// the size.
pub fn fair_deck(size: Size) -> FairDeck fails Refusal {
  if size == 0 { fail :no_items }
  FairDeck.new(size)
}

// Shuffles a deck of `size` items `trials` times, each from its original order, and compares five
// signs of leftover order with a fair deck's. It asks `below` for the numbers that so many calls of
// `plan` would.
//
// An audit can catch a routine that doesn't mix, but five signs can't show that a routine is fair.
pub fn audit<E>(routine: [Step], size: Size, trials: Size, below: fn(Limit) -> Int fails E) -> Audit
    fails E | BadRandomNumber | Refusal {
  claim if size == 0 or trials == 0 { fails Refusal and plan never called }
  claim before plan(planned, items, _) { planned == routine and items == size }
  claim if succeeds {
    result.size == size and result.trials == trials and result.has_tallied(planned_orders())
  }

  if size == 0 { fail Refusal.no_items }
  if trials == 0 { fail Refusal.no_trials }

  var tallies = Tallies.new(size)
  for trial in 0..trials {
    invariant tallies.size == size
      and tallies.trials == trial
      and tallies.has_tallied(planned_orders())

    tallies.add(plan(routine, size, below).order)
  }

  tallies.compared_with(FairDeck.new(size))
}

// The order that each call of `plan` has given so far.
spec fn planned_orders() -> [List<Size>] { plan.calls.map(call => call.result?.order else []) }
