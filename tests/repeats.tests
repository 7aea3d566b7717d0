import random
import shuffles { Audit, BadRandomNumber, Repeats, Step, repeats_needed }
import ./helpers/by_counting
import ./helpers/numbers { Answers, Dice, OutOfAnswers, no_number }
import ./helpers/sizes { CountableSize }

// The first round leaves every pair alone, and each later one swaps every other pair.
fn pair_tosses() -> Answers { Answers.of_digits("0".repeat(128) + "1000".repeat(1000)) }

fn every_gap_is(gap: F64, found: Audit) -> Bool { found.findings.all(each => each.gap == gap) }

test "the search stops asking for numbers at the first repeat that meets the gap" {
  var tosses = pair_tosses()
  answer = repeats_needed([:riffle(0)], 2, 64, 0.25, each(2, 100, 1 << 56), n => tosses.below(n))
  expect answer is :enough(2, found) and every_gap_is(0.0, found)
  expect tosses.used() == 256
  expect "{answer}".starts_with("Repeats needed: 2\nSign ")
}

test "too few repeats are reported, with the last audit" {
  var tosses = pair_tosses()
  most = each(0, 1)
  answer = repeats_needed([:riffle(0)], 2, 64, 0.25, most, n => tosses.below(n))
  expect answer is :not_enough(tried, found) and tried == most and every_gap_is(0.5, found)
  expect tosses.used() == 128 * most
  expect "{answer}".starts_with("Repeats needed: more than {most}\nSign ")
}

test "no repeats are needed if unshuffled decks meet the gap" {
  answer = repeats_needed([:riffle(0)], 2, 64, each(0.5, 1.0), each(0, 100), no_number)
  expect answer is :enough(0, found) and every_gap_is(0.5, found)
}

test "a search can meet its gap and still be caught" {
  printed = "{repeats_needed([:riffle(0)], 2, 64, 0.5, 10, no_number)}"
  expect printed.starts_with("Repeats needed: 0\n")
  expect printed.ends_with("Margin for luck: 0.250 in 64 trials\nVerdict: caught")
}

test "a search in four trials says that they're too few" {
  printed = "{repeats_needed([:overhand(80)], 52, 4, 1.0, 10, no_number)}"
  expect printed.starts_with("Repeats needed: 0\n")
  expect printed.ends_with("Verdict: too few trials to catch anything")
}

test "an ideal riffle needs as many repeats as are recommended for that distance" {
  set_time_limit(120s)
  var rng = random.new(7)
  expect repeats_needed([:riffle(0)], 52, 10_000, 0.25, 100, n => rng.below(n)) is :enough(8, _)
  expect shuffles.recommended_riffles(52, 0.25) == 8
}

test "ten cuts aren't enough" {
  set_time_limit(120s)
  var rng = random.new(7)
  expect repeats_needed([:cut(100)], 52, 10_000, 0.25, 10, n => rng.below(n)) is :not_enough(10, _)
}

test "twenty perfect weaves aren't enough" {
  expect repeats_needed([:weave(:out, 0)], 52, 100, 0.25, 20, no_number) is :not_enough(20, _)
}

type FewRepeats = Int where 0 <= it <= 6
type Trials = Int where 45 <= it <= 70

// The model keeps each deck's whole record, and adds each round's moves to it.
fn expect_the_models_answer(routine: [Step], size: Size, trials: Size, most: Size, seed: Int) {
  var dice = Dice(seed), same_dice = Dice(seed)
  answer = repeats_needed(routine, size, trials, 0.3, most, n => dice.below(n))

  var records = List.filled(trials, shuffles.Record.new(size))
  for repeats in 0..=most {
    expected = by_counting.findings_of(size, records.map(record => record.order))
    if expected.all(finding => finding.gap <= 0.3) {
      expect answer is :enough(needed, found) and needed == repeats and found.findings == expected
      break
    }

    if repeats == most {
      expect answer is :not_enough(tried, found) and tried == most and found.findings == expected
      break
    }

    for edit record in records {
      for move in shuffles.plan(routine, size, n => same_dice.below(n)).moves { record.add(move) }
    }
  }

  expect dice.limits == same_dice.limits
}

test "the repeats meet the gap, and no fewer did on the same decks" (
  routine: List<Step>,
  size: CountableSize,
  trials: Trials,
  most: FewRepeats,
  seed: Int,
) {
  expect_the_models_answer(routine, size, trials, most, seed)
}

// A generated routine tends to mix at once or never, and these take several rounds.
test "slow routines need the repeats that the model finds" {
  routine: List<Step> = each([:riffle(60)], [:overhand(70), :riffle(80)], [:pile_deal(2, 20)])
  expect_the_models_answer(routine, 5, 50, each(2, 12), each(0..3))
}

test "refusals come in order, before any number is asked for" {
  routine: List<Step> = [:riffle(0)]
  bad_gap = each(-0.1, 5.0, F64.infinity(), 0.0 / 0.0)
  expect repeats_needed(routine, 0, 0, bad_gap, 9, no_number) fails :no_items
  expect repeats_needed(routine, 52, 0, bad_gap, 9, no_number) fails :no_trials
  expect repeats_needed(routine, 52, each(1, 64), bad_gap, 9, no_number) fails :gap_out_of_range
}

test "a gap below the margin needs more trials" {
  routine: List<Step> = [:riffle(0)]
  size = each(1, 52, 1 << 56)
  expect repeats_needed(routine, size, 63, 0.25, 9, no_number) fails :gap_below_margin
  expect repeats_needed(routine, size, 3, 1.0, 9, no_number) fails :gap_below_margin
  expect repeats_needed(routine, size, 1 << 56, 0.0, 9, no_number) fails :gap_below_margin
}

test "an audit's own margin is an allowed gap" {
  trials = each(4..100)
  margin = shuffles.audit([], 1, trials, no_number).margin()
  expect repeats_needed([], 1, trials, margin, 0, no_number) is :enough(0, _)
}

test "a bad or failed random number fails the search" {
  var bad = Answers.of_digits("0".repeat(130) + "20"), short = Answers.of_digits("0".repeat(130))
  expect repeats_needed([:riffle(0)], 2, 64, 0.25, 9, n => bad.below(n)) fails BadRandomNumber {
    number: 2,
    limit: 2,
  }

  expect bad.used() == 131
  expect repeats_needed([:riffle(0)], 2, 64, 0.25, 9, n => short.below(n)) fails OutOfAnswers {}
}
