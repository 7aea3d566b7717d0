import shuffles { Sign, fair_deck }
import ./helpers/by_counting
import ./helpers/exact { alternating_sum, binomials, factorial, orders_by_sequences }

fn in_24(counts: [Int]) -> List<F64> { counts.map(count => F64(count) / 24.0) }

test "a fair deck of 4 has the chances that can be counted by hand" {
  fair = fair_deck(4)
  expect fair.chances(:neighbors) == in_24([11, 9, 3, 1, 0])
  expect fair.chances(:swapped_neighbors) == in_24([11, 9, 3, 1, 0])
  expect fair.chances(:rising_sequences) == in_24([0, 1, 11, 11, 1])
  expect fair.chances(:top_item_place) == [0.25, 0.25, 0.25, 0.25, 0.0]
  expect fair.chances(:bottom_item_place) == [0.25, 0.25, 0.25, 0.25, 0.0]
}

test "a fair deck of 52 has the known averages" {
  fair = fair_deck(52)
  expect Sign.all.map(sign => fair.average(sign)) == [51.0 / 52.0, 51.0 / 52.0, 26.5, 25.5, 25.5]
}

test "a deck with more orders than an F64 can count is still exact" {
  fair = fair_deck(1200)
  expect Sign.all.map(sign => fair.average(sign))
    == [1199.0 / 1200.0, 1199.0 / 1200.0, 600.5, 599.5, 599.5]
  expect fair.chances(:bottom_item_place)[1199] == 1.0 / 1200.0
}

test "a fair deck's chances and averages are what counting every order gives" {
  size = each(1..=8)
  fair = fair_deck(size)
  orders = by_counting.every_order(size)
  for sign in Sign.all {
    tally = by_counting.tally_of(sign, size, orders)
    expect fair.chances(sign) == tally.map(count => F64(count) / F64(orders.size))
    expect fair.average(sign) == by_counting.average_of(sign, orders)
  }
}

// The package uses recurrences, and these are the closed forms.
test "larger decks have the chances that inclusion and exclusion give" {
  size = each(9, 21, 52, 104)
  fair = fair_deck(size)
  neighbors = fair.chances(:neighbors)
  sequences = fair.chances(:rising_sequences)
  joints = binomials(size - 1)
  for kept in 0..size {
    blocks = size - kept
    broken = binomials(blocks - 1)
    count = joints[kept].mul(alternating_sum(blocks, at => broken[at].mul(factorial(blocks - at))))
    expect neighbors[kept] == count.divide_to_float(factorial(size))
  }

  for value, count in orders_by_sequences(size) {
    expect sequences[value] == count.divide_to_float(factorial(size))
  }
}

test "a fair deck of no items is refused" { expect fair_deck(0) fails :no_items }
