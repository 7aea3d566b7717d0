#!/bin/sh
# Releases every generic call with many kinds of item and many sources of numbers. The top of
# orders.stet says why a user's release can refuse what the package's own proof accepts.
set -eu

. test/helpers/new_project.sh

cat > program <<'END'
import random
import cards/shuffles { Limit, Record, Step }

data Card { number: Int, name: Text }
data Blank {}
type Pile = single(Int) | stacked(Pile, Pile)
unique type Ticket { number: Int }
data OutOfNumbers {}

const routine: List<Step> =
  [:riffle(20), :overhand(70), :pile_deal(3, 5), :weave(:in, 20), :cut(40)]

// Whether `perform`, `undo` and a replay of the moves each put every item where the record says.
fn moves_items<T>(make: fn(Int) -> T, is_item: fn(T, Int) -> Bool) -> Bool {
  var rng = random.new(7)
  shuffled = shuffles.perform(routine, List.filled_by(8, make), n => rng.below(n))
  var replay = Record.new(8)
  for move in shuffled.record.moves { replay.add(move) }
  if not are_in_order(shuffled.items, replay.order, is_item) { return false }

  restored = shuffled.record.undo(take shuffled.items)
  are_in_order(restored, Record.new(8).order, is_item)
    and are_in_order(replay.apply(restored), replay.order, is_item)
}

fn are_in_order<T>(items: [T], order: [Size], is_item: fn(T, Int) -> Bool) -> Bool {
  if items.size != order.size { return false }
  for place, item in items {
    if not is_item(item, order[place]) { return false }
  }

  true
}

fn try_items() {
  results = [
    moves_items<Int>(n => n, (item, n) => item == n),
    moves_items<F64>(n => F64(n), (item, n) => item == F64(n)),
    moves_items<Text>(n => "{n}", (item, n) => item == "{n}"),
    moves_items<Str>(_ => "borrowed", (item, _) => item == "borrowed"),
    moves_items<Int?>(n => some(n), (item, n) => item == n),
    moves_items<List<Int>>(n => [n], (item, n) => item == [n]),
    moves_items<Card>(n => Card { number: n, name: "ace" }, (item, n) => item.number == n),
    moves_items<Blank>(_ => Blank {}, (_, _) => true),
    moves_items<Pile>(n => :single(n), (item, n) => item == :single(n)),
    moves_items<Ticket>(n => Ticket { number: n }, (item, n) => item.number == n),
  ]

  Console.print("{results.count(result => result)} of {results.size} kinds of item")
}

// Makes each call that takes random numbers.
fn try_source<E>(below: fn(Limit) -> Int fails E) {
  items = shuffles.perform<Int>(routine, [1, 2, 3], below).items
  record = shuffles.plan(routine, 3, below)
  audit = shuffles.audit(routine, 3, 5, below)
  repeats = shuffles.repeats_needed([:cut(40)], 52, 16, 0.5, 2, below)
  fell_short = repeats is :not_enough(2, _)
  Console.print("{items.sorted()} {record.moves.size} {audit.trials} {fell_short}")
}

fn highest(limit: Limit) -> Int { limit - 1 }

fn main() {
  try_items()

  var rng = random.new(7), numbers = List.filled(1000, 0)
  try_source(n => rng.below(n))
  try_source(n => Random.below(n))
  try_source(highest)
  try_source(_ => numbers.pop() else fail OutOfNumbers {})
  try_source(_ => fail OutOfNumbers {}) catch _ { Console.print("out of numbers") }
  try_source(_ => -1) catch e { Console.print("{e}") }
}
END

generic_calls() {
  for file in $(cd "$package" && grep -lE '^(pub module|part of shuffles)$' *.stet); do
    sed -n 's/^pub fn \([a-z_]*\)<.*/shuffles.\1/p' "$package/$file"
  done
  sed -n 's/^pub fn [A-Za-z]*\(\.[a-z_]*\)<.*/\1/p' "$package"/*.stet
}

for call in $(generic_calls); do
  echo "The program calls $call."
  grep -qF "$call" program || fail "It doesn't."
done

# A user's `must` line asks more of the package too. README.md only rules out `must not panic`.
for first_line in "" "must only panic explicitly" "must terminate"; do
  echo "It releases with ${first_line:-no must line}, and gives the same answers."
  { echo "$first_line"; cat program; } > src/main.stet
  expect_output <<'END'
10 of 10 kinds of item
[1, 2, 3] 5 5 true
[1, 2, 3] 5 5 true
[1, 2, 3] 5 5 true
[1, 2, 3] 5 5 true
out of numbers
the random number -1 isn't at least 0 and below 100
END
done
