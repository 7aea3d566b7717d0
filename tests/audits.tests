import random
import shuffles { Audit, BadRandomNumber, Sign, Step, audit }
import ./helpers/by_counting
import ./helpers/numbers { Answers, Dice, OutOfAnswers, no_number }
import ./helpers/sizes { AuditedSize, CountableSize }

const every_three_tosses = "000001010011100101110111"

fn gaps(found: Audit) -> List<F64> { found.findings.map(finding => finding.gap) }

fn averages(found: Audit) -> List<F64> { found.findings.map(finding => finding.average) }

test "every riffle of three items is tallied once" {
  var tosses = Answers.of_digits(every_three_tosses)
  found = audit([:riffle(0)], 3, 8, n => tosses.below(n))
  expect tosses.used() == 24
  expect found.size == 3 and found.trials == 8
  expect found.finding(:neighbors).tally == [2, 2, 4, 0]
  expect found.finding(:swapped_neighbors).tally == [6, 2, 0, 0]
  expect found.finding(:rising_sequences).tally == [0, 4, 4, 0]
  expect found.finding(:top_item_place).tally == [5, 2, 1, 0]
  expect found.finding(:bottom_item_place).tally == [1, 2, 5, 0]
  expect averages(found) == [1.25, 0.25, 1.5, 0.5, 1.5]
  expect gaps(found) == [1.0 / 3.0, 0.25, 1.0 / 3.0, 7.0 / 24.0, 7.0 / 24.0]
  expect found.worst().sign == :neighbors
  expect not found.is_caught()
}

test "the same gaps are caught in more trials" {
  var tosses = Answers.of_digits(every_three_tosses.repeat(5))
  found = audit([:riffle(0)], 3, 40, n => tosses.below(n))
  expect gaps(found) == [1.0 / 3.0, 0.25, 1.0 / 3.0, 7.0 / 24.0, 7.0 / 24.0]
  expect found.is_caught()
}

test "a neat deal is caught without any random numbers" {
  found = audit([:pile_deal(7, 0)], 52, 100, no_number)
  expect averages(found) == [0.0, 0.0, 8.0, 7.0, 16.0]
  expect gaps(found).map(gap => gap.to_fixed(3)).join(" ") == "0.625 0.625 1.000 0.846 0.673"
  expect found.worst().sign == :rising_sequences
  expect found.margin() == 0.2
  expect found.is_caught()
}

test "a perfect weave is caught by its two rising sequences" {
  found = audit([:weave(:out, 0)], 52, 100, no_number)
  expect averages(found) == [0.0, 0.0, 2.0, 0.0, 51.0]
  expect found.worst().sign == :rising_sequences
  expect found.is_caught()
}

test "a gap that ties with the margin isn't caught" {
  trials = each(1, 16, 17)
  found = audit([], 2, trials, no_number)
  expect gaps(found) == List.filled(5, 0.5)
  expect found.is_caught() == (trials == 17)
}

test "one item has no gaps" (routine: List<Step>, seed: Int) {
  var rng = random.new(seed)
  found = audit(routine, 1, 20, n => rng.below(n))
  expect gaps(found) == List.filled(5, 0.0)
  expect not found.is_caught()
}

// Both gaps are just below 1, and the one for rising sequences is nearer.
test "gaps that round to the same number are a tie" {
  found = audit([], 52, 1, no_number)
  expect found.finding(:neighbors).gap == 1.0 and found.finding(:rising_sequences).gap == 1.0
  expect found.worst().sign == :neighbors
}

test "seven ideal riffles are caught, by about their distance from uniform" {
  set_time_limit(120s)
  var rng = random.new(7)
  found = audit(List<Step>.filled(7, :riffle(0)), 52, 10_000, n => rng.below(n))
  expect found.is_caught()
  expect found.worst().sign == :rising_sequences
  expect (found.worst().gap - 0.334).abs() <= 0.02
}

// These were worked out separately from the same tallies, in Python's fractions.
test "a full deck's gaps and averages are right to the last digit" {
  var rng = random.new(7), same_rng = random.new(7)
  one_deck = audit(List<Step>.filled(8, :riffle(10)), 52, 101, n => rng.below(n))
  expect gaps(one_deck) == [
    0.17693424382915665, 0.10865166153405449, 0.357334421229231, 0.13061690784463062,
    0.05978674790555979,
  ]

  eight_decks = audit(List<Step>.filled(12, :riffle(10)), 416, 101, n => same_rng.below(n))
  expect gaps(eight_decks) == [
    0.08317786138797022, 0.055435999998168395, 0.4274221883806194, 0.11976389946686976,
    0.08244478293983244,
  ]
  expect averages(eight_decks) == [
    1.1287128712871286, 0.9108910891089109, 202.54455445544554, 226.03960396039605,
    220.65346534653466,
  ]
}

test "shuffles that give every order once have no gaps" {
  // The overhand shuffle keeps the deck (00) or reverses it (99), and two cuts give each rotation.
  var tosses = Answers.of_digits("0000" + "0001" + "0011" + "9900" + "9901" + "9911")
  found = audit([:overhand(5), :cut(100), :cut(100)], 3, 6, n => tosses.below(n))
  expect gaps(found) == List.filled(5, 0.0)
}

test "an audit prints as a table, and then its verdict" {
  expect "{audit([:pile_deal(7, 0)], 52, 100, no_number)}" == """
    Sign                 Average  Fair deck    Gap
    Neighbors              0.000      0.981  0.625
    Swapped neighbors      0.000      0.981  0.625
    Rising sequences       8.000     26.500  1.000
    Top item's place       7.000     25.500  0.846
    Bottom item's place   16.000     25.500  0.673
    Worst sign: Rising sequences
    Margin for luck: 0.200 in 100 trials
    Verdict: caught
    """
}

test "a routine that isn't caught isn't called fair" {
  expect "{audit([], 2, 16, no_number)}".ends_with("""
    Worst sign: Neighbors
    Margin for luck: 0.500 in 16 trials
    Verdict: not caught by these five signs
    """)
}

test "an unshuffled deck doesn't seem to pass in four trials or fewer" {
  four = audit([], 52, 4, no_number)
  expect not four.is_caught()
  expect "{four}".ends_with("""
    Margin for luck: 1.000 in 4 trials
    Verdict: too few trials to catch anything
    """)

  expect "{audit([], 52, 1, no_number)}".ends_with("Verdict: too few trials to catch anything")
  expect "{audit([], 52, 5, no_number)}".ends_with("""
    Margin for luck: 0.894 in 5 trials
    Verdict: caught
    """)
}

test "four trials are too few even if there are no gaps" {
  four = audit([], 1, 4, no_number)
  expect gaps(four) == List.filled(5, 0.0)
  expect "{four}".ends_with("Verdict: too few trials to catch anything")
  expect "{audit([], 1, 5, no_number)}".ends_with("Verdict: not caught by these five signs")
}

test "three items can't be caught in five trials, though four items can" {
  in_five = audit([], 3, 5, no_number)
  in_six = audit([], 3, 6, no_number)
  expect in_five.worst().gap.to_fixed(3) == "0.833" and in_six.worst().gap.to_fixed(3) == "0.833"
  expect "{in_five}".ends_with("Verdict: not caught by these five signs")
  expect "{in_six}".ends_with("Verdict: caught")

  four_items = audit([], 4, 5, no_number)
  expect four_items.worst().gap.to_fixed(3) == "0.958"
  expect "{four_items}".ends_with("Verdict: caught")
}

type Trials = Int where 1 <= it <= 30

test "an audit tallies the shuffles that the same numbers give" (
  routine: List<Step>,
  size: AuditedSize,
  trials: Trials,
  seed: Int,
) {
  var dice = Dice(seed), same_dice = Dice(seed)
  found = audit(routine, size, trials, n => dice.below(n))
  items = List<Size>.filled_by(size, place => place)
  decks =
    List.filled_by(trials, _ => shuffles.perform(routine, items, n => same_dice.below(n)).items)

  expect dice.limits == same_dice.limits
  for sign in Sign.all {
    expect found.finding(sign).tally == by_counting.tally_of(sign, size, decks)
    expect found.finding(sign).average == by_counting.average_of(sign, decks)
  }
}

test "an audit finds what counting every order does" (
  routine: List<Step>,
  size: CountableSize,
  trials: Trials,
  seed: Int,
) {
  var rng = random.new(seed), same_rng = random.new(seed)
  found = audit(routine, size, trials, n => rng.below(n))
  decks = List.filled_by(trials, _ => shuffles.plan(routine, size, n => same_rng.below(n)).order)
  expected = by_counting.findings_of(size, decks)

  expect found.findings == expected
  expect found.worst() == expected.first_where(a => expected.all(b => a.gap >= b.gap))
}

type FewTrials = Int where 1 <= it <= 8

// An unshuffled deck has the largest gap that there can be. So if that many trials don't catch it,
// they can't catch anything.
fn expect_an_honest_verdict(found: Audit, printed: Str) {
  could_catch = audit([], 52, found.trials, no_number).is_caught()
  verdict = printed.lines().last()
  expect (verdict == "Verdict: too few trials to catch anything") == not could_catch
  expect (verdict == "Verdict: caught") == found.is_caught()
  expect (verdict == "Verdict: not caught by these five signs")
    == (could_catch and not found.is_caught())
}

test "a routine only seems to pass in enough trials to catch an unshuffled deck" (
  routine: List<Step>,
  size: AuditedSize,
  trials: FewTrials,
  seed: Int,
) {
  var rng = random.new(seed)
  found = audit(routine, size, trials, n => rng.below(n))
  expect_an_honest_verdict(found, "{found}")

  // A search refuses a margin above 1.
  if found.margin() <= 1.0 {
    answer = shuffles.repeats_needed(routine, size, trials, found.margin(), 2, n => rng.below(n))
    match answer {
      :enough(_, last) | :not_enough(_, last) => expect_an_honest_verdict(last, "{answer}")
    }
  }
}

test "an audit of no items or no trials is refused before any number is asked for" {
  expect audit([:riffle(0)], 0, each(0, 8), no_number) fails :no_items
  expect audit([:riffle(0)], each(1, 52, 1 << 56), 0, no_number) fails :no_trials
}

test "a bad or failed random number fails an audit as it fails a shuffle" {
  var bad = Answers.of_digits("000120111"), short = Answers.of_digits("0001")
  expect audit([:riffle(0)], 3, 3, n => bad.below(n)) fails BadRandomNumber { number: 2, limit: 2 }
  expect bad.used() == 5
  expect audit([:riffle(0)], 3, 3, n => short.below(n)) fails OutOfAnswers {}
}
