import random
import shuffles { Step, Survivors }
import ./helpers/by_hand
import ./helpers/numbers { Answers, OutOfAnswers }

test "a routine of all five steps asks for its numbers in turn, and can be undone" {
  routine: List<Step> = [:cut(100), :riffle(0), :overhand(50), :pile_deal(2, 0), :weave(:in, 30)]
  var answers = Answers([2, 1, 0, 0, 1, 1, 0, 10, 70, 70, 49, 50, 99, 0, 99, 99, 29])
  shuffled = shuffles.perform(routine, "ABCDEF".char_list(), n => answers.below(n))
  expect answers.limits == List.filled(1, 5) + List.filled(6, 2) + List.filled(10, 100)
  expect shuffled.items == "DEACFB".char_list()
  expect shuffled.record.survivors() == Survivors {
    neighbors: 1,
    swapped_neighbors: 0,
    runs: 1,
    longest_run: 2,
    rising_sequences: 3,
  }

  expect shuffled.record.undo(shuffled.items) == "ABCDEF".char_list()
}

test "making the recorded moves by hand gives the same deck" (
  routine: List<Step>,
  cards: List<u8>,
  seed: Int,
) {
  var rng = random.new(seed)
  shuffled = shuffles.perform(routine, cards, n => rng.below(n))
  expect shuffled.record.moves.size == routine.size

  var deck = copy cards
  for move in shuffled.record.moves { deck = by_hand.make_move(move, deck) }
  expect shuffled.items == deck
}

test "a routine keeps its items, and its record restores their order" (
  routine: List<Step>,
  items: List<Text?>,
  seed: Int,
) {
  var rng = random.new(seed)
  shuffled = shuffles.perform(routine, items, n => rng.below(n))
  expect shuffled.items.size == items.size
  for item in items {
    expect shuffled.items.count(each => each == item) == items.count(each => each == item)
  }

  expect shuffled.record.undo(shuffled.items) == items
}

test "the same numbers give the same record, whatever the items" (
  routine: List<Step>,
  items: List<Text>,
  seed: Int,
) {
  var first = random.new(seed), second = random.new(seed)
  shuffled = shuffles.perform(routine, items, n => first.below(n))
  expect shuffled.record == shuffles.plan(routine, items.size, n => second.below(n))
}

test "an empty routine, or a deck too small to shuffle, changes nothing" {
  var rng = random.new(1)
  expect shuffles.perform<Int>([], [3, 1, 2], n => rng.below(n)).items == [3, 1, 2]

  clumsiness = each(0, 50, 100)
  routine: List<Step> = [
    :cut(clumsiness),
    :riffle(clumsiness),
    :overhand(clumsiness),
    :pile_deal(3, clumsiness),
  ]

  items = List.filled(each(0, 1), 7)
  expect shuffles.perform(routine, items, n => rng.below(n)).items == items
}

test "coin tosses can drive an ideal riffle, until they run out" {
  var tosses = Answers([1, 0, 0, 1, 1])
  cards: List<Text> = ["A", "2", "3", "4"]
  expect shuffles.perform([:riffle(0)], cards, n => tosses.below(n)).items == ["3", "A", "2", "4"]
  expect shuffles.perform([:riffle(0)], cards, n => tosses.below(n)) fails OutOfAnswers {}
}

unique type Ticket { number: Int }

test "planning first keeps items that can't be copied, even if the random numbers fail" {
  tickets = List.filled_by(3, number => Ticket { number })
  expect shuffles.plan([:riffle(0)], tickets.size, n => n) fails shuffles.BadRandomNumber { .. }

  record = shuffles.plan([:overhand(0)], tickets.size, n => n)
  expect record.apply(tickets).map(ticket => ticket.number) == [2, 1, 0]
}

test "a source that counts from 1 is refused" {
  expect shuffles.plan([:riffle(0)], 4, n => n) fails shuffles.BadRandomNumber(bad)
    and "{bad}" == "the random number 2 isn't at least 0 and below 2"
}
