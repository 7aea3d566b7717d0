// Laws about several calls. This file is only here for its proofs, and users can't import it.
//
// A generic function is proved for the types and closures that it's given. So the random numbers
// here come from a list that may hold anything, and may run out.

import ./shuffles { Clumsiness, Record, Shuffled, Step, WeaveKind }
import ./steps { is_tops_turn, top_size }
import ./table_model { after_moves, keeps_packets_in_order }

pub data OutOfNumbers {}

// Reversing a routine's record never fails, and restores the original order.
pub fn undo_restores(routine: [Step], items: List<Text>, take numbers: List<Int>) -> Bool {
  claim if succeeds { result }

  shuffled = shuffles.perform(routine, items, _ => numbers.pop() else fail OutOfNumbers {})
  restored = shuffled.record.undo(shuffled.items) catch _ { return false }
  restored == items
}

// Whoever makes a record's moves on a deck, `undo` gives back the deck that they began with.
pub fn undo_reverses_moves(record: Record, original: List<Text>, shuffled: List<Text>) -> Bool {
  claim never panics
  claim if original.size == record.order.size and shuffled == after_moves(record.moves, original) {
    result
  }

  proof table_model.moves_ignore_items(record.moves, original)
  restored = record.undo(shuffled) catch _ { return false }
  restored == original
}

// Applying a routine's record to the original items never fails, and repeats the shuffle.
pub fn apply_repeats(routine: [Step], items: List<Text>, take numbers: List<Int>) -> Bool {
  claim if succeeds { result }

  shuffled = shuffles.perform(routine, items, _ => numbers.pop() else fail OutOfNumbers {})
  repeated = shuffled.record.apply(items) catch _ { return false }
  repeated == shuffled.items
}

// The items that a riffle returns still have each packet in the order that it was given in.
pub fn riffle_once(
  clumsiness: Clumsiness,
  items: List<Text>,
  take numbers: List<Int>,
) -> Shuffled<Text> {
  claim if succeeds {
    result.record.moves is [:riffle(packets)]
      and keeps_packets_in_order(items, packets, result.items)
  }

  shuffles.perform([:riffle(clumsiness)], items, _ => numbers.pop() else fail OutOfNumbers {})
}

// However its items slip, a weave still has each half of the deck in the order that it was given
// in.
pub fn weave_once(
  kind: WeaveKind,
  clumsiness: Clumsiness,
  items: List<Text>,
  take numbers: List<Int>,
) -> Shuffled<Text> {
  claim if succeeds {
    result.record.moves is [:riffle(packets)]
      and packets.count(packet => packet == :top) == top_size(kind, items.size)
      and keeps_packets_in_order(items, packets, result.items)
  }

  shuffles.perform([:weave(kind, clumsiness)], items, _ => numbers.pop() else fail OutOfNumbers {})
}

// A weave at 0 needs no random numbers, and takes the items of the two halves in turn.
pub fn perfect_weave(kind: WeaveKind, items: List<Text>) -> List<Text> {
  spec cut = top_size(kind, items.size)

  claim succeeds and result.size == items.size
  claim succeeds and every place, item in result {
    item == if is_tops_turn(kind, place) { items[place / 2] } else { items[cut + place / 2] }
  }

  shuffled = shuffles.perform([:weave(kind, 0)], items, _ => fail OutOfNumbers {})
  if shuffled.record.moves is [:riffle(packets)] {
    proof table_model.alternating_places(items[..cut], items[cut..], packets, kind == :out)
  }

  shuffled.items
}

// A routine never fails or panics while its random numbers are in range.
pub fn perform_in_range(routine: [Step], items: List<Text>, take numbers: List<Int>) {
  claim succeeds
  claim never panics

  _ = shuffles.perform(routine, items, limit => (numbers.pop() else 0).floor_mod(limit))
}

// While its random numbers are in range, an audit only fails if it has no items or no trials.
pub fn audit_in_range(routine: [Step], size: Size, trials: Size, take numbers: List<Int>) {
  claim succeeds == (size > 0 and trials > 0)

  _ = shuffles.audit(routine, size, trials, limit => (numbers.pop() else 0).floor_mod(limit))
}

// Nor does a search for repeats fail, unless it has to be refused.
pub fn search_in_range(
  routine: [Step],
  size: Size,
  trials: Size,
  max_gap: F64,
  max_repeats: Size,
  take numbers: List<Int>,
) {
  claim succeeds == shuffles.can_search(size, trials, max_gap)

  _ = shuffles.repeats_needed(routine, size, trials, max_gap, max_repeats, limit => {
    (numbers.pop() else 0).floor_mod(limit)
  })
}
