// The search for how often a routine has to be repeated.

part of shuffles

// How a search for the repeats needed ended. Each case has a number of repeats, and the audit of
// the decks after that many.
pub type Repeats =
  // This is the first number whose worst gap is within the allowed one.
  | enough(Size, Audit)
  // No number up to this one, the most to try, was within it.
  | not_enough(Size, Audit)

pub Repeats is Shown {
  fn text(self) -> Text {
    match self {
      :enough(repeats, audit) => "Repeats needed: {repeats}\n{audit}"
      :not_enough(repeats, audit) => "Repeats needed: more than {repeats}\n{audit}"
    }
  }
}

// Finds how often to repeat a routine: the first number from 0 to `max_repeats` whose audit has a
// worst gap of at most `max_gap`. Each trial keeps its own deck. They all do the routine once, in
// turn, and then all do it again, until the answer is found.
//
// More repeats can be far worse, so audit the number that you mean to use. Needing fewer repeats
// doesn't show that one routine mixes better than another.
pub fn repeats_needed<E>(
  routine: [Step],
  size: Size,
  trials: Size,
  max_gap: F64,
  max_repeats: Size,
  below: fn(Limit) -> Int fails E,
) -> Repeats fails E | BadRandomNumber | Refusal {
  claim if not can_search(size, trials, max_gap) { fails Refusal and plan never called }
  claim before shuffle_each(given, _, repeated, _) {
    repeated == routine and given == decks_after(shuffle_each.calls.size, size, trials)
  }

  claim if succeeds and result is :enough(repeats, found) {
    repeats <= max_repeats
      and found.worst().gap <= max_gap
      and ends_search(found, repeats, size, trials, max_gap)
  }

  claim if succeeds and result is :not_enough(repeats, found) {
    repeats == max_repeats
      and not (found.worst().gap <= max_gap)
      and ends_search(found, repeats, size, trials, max_gap)
  }

  if size == 0 { fail Refusal.no_items }
  if trials == 0 { fail Refusal.no_trials }
  if not (0.0 <= max_gap <= 1.0) { fail Refusal.gap_out_of_range }
  if max_gap < audits.margin_for(trials) { fail Refusal.gap_below_margin }

  fair = FairDeck.new(size)
  var decks = List.filled(trials, Record.new(size).order), repeats = 0
  loop {
    decreases max_repeats - repeats
    invariant are_decks(decks, size)
    invariant decks.size == trials and repeats <= max_repeats
    invariant shuffle_each.calls.size == repeats and audit_decks.calls.size == repeats
    invariant decks == decks_after(repeats, size, trials)
    invariant fell_short_before(repeats, size, trials, max_gap)

    latest = audit_decks(decks, fair)
    if latest.worst().gap <= max_gap { return :enough(repeats, latest) }
    if repeats == max_repeats { return :not_enough(repeats, latest) }
    decks = shuffle_each(decks, size, routine, below)
    repeats += 1
  }
}

// Only the order of each deck is kept, since records would grow with every repeat.
fn shuffle_each<E>(
  take decks: List<List<Size>>,
  size: Size,
  routine: [Step],
  below: fn(Limit) -> Int fails E,
) -> List<List<Size>> fails E | BadRandomNumber {
  proved require are_decks(decks, size)
  claim if succeeds { are_decks(result, size) }

  // Each deck is shuffled once, in turn.
  claim before plan(planned, _, _) { planned == routine }
  claim if succeeds {
    result.size == old decks.size and plan.calls.size == result.size
  }

  claim if succeeds {
    every at, deck in result {
      plan.calls[at].result is some(record) and record.turns((old decks)[at], deck)
    }
  }

  for edit deck in decks { deck = perform(routine, replace(edit deck, []), below).items }
  decks
}

// Returns the audit of decks that are in these orders.
fn audit_decks(decks: [List<Size>], fair: FairDeck) -> Audit {
  proved require fair.size >= 1
  proved require are_decks(decks, fair.size)
  claim result.size == fair.size and result.has_tallied(decks)

  var tallies = Tallies.new(fair.size)
  for at, deck in decks {
    invariant tallies.size == fair.size and tallies.has_tallied(decks[..at])

    tallies.add(deck)
  }

  tallies.compared_with(fair)
}

internal spec fn can_search(size: Size, trials: Size, max_gap: F64) -> Bool {
  size > 0 and trials > 0 and 0.0 <= max_gap <= 1.0 and not (max_gap < audits.margin_for(trials))
}

// Whether each deck is an order of this many items.
spec fn are_decks(decks: [List<Size>], size: Int) -> Bool {
  every deck in decks { deck.size == size and orders.is_order(deck) }
}

// The decks of a search after this many repeats.
spec fn decks_after(repeats: Int, size: Int, trials: Int) -> [List<Size>] {
  if repeats == 0 {
    range_list(0, trials).map(_ => range_list(0, size))
  } else {
    shuffle_each.calls[repeats - 1].result else []
  }
}

// Whether the decks were audited after each smaller number of repeats, and didn't meet the gap.
spec fn fell_short_before(repeats: Int, size: Int, trials: Int, max_gap: F64) -> Bool {
  every fewer in 0..repeats {
    audit_decks.calls[fewer].result is some(earlier)
      and earlier.has_tallied(decks_after(fewer, size, trials))
      and not (earlier.worst().gap <= max_gap)
  }
}

// Whether the search stopped after this many repeats and no sooner, and this audit is of its decks.
spec fn ends_search(found: Audit, repeats: Int, size: Int, trials: Int, max_gap: F64) -> Bool {
  shuffle_each.calls.size == repeats
    and audit_decks.calls.size == repeats + 1
    and fell_short_before(repeats, size, trials, max_gap)
    and found.size == size
    and found.trials == trials
    and found.has_tallied(decks_after(repeats, size, trials))
}
