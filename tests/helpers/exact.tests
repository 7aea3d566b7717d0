// Exact arithmetic for the closed forms that the package's figures are compared with.

import big { Integer }

pub fn factorial(n: Size) -> Integer {
  if n == 0 { Integer.from_int(1) } else { factorial(n - 1).mul_int(n) }
}

// Returns the number of ways to choose `count` of `total` things.
pub fn binomial(total: Integer, count: Size) -> Integer {
  var ways = Integer.from_int(1)
  for chosen in 0..count {
    division = ways.mul(total.sub_int(chosen)).div_rem_floor(Integer.from_int(chosen + 1))
    ways = (division else panic("the divisor isn't 0")).quotient
  }

  ways
}

// Returns row `last` of Pascal's triangle.
pub fn binomials(last: Size) -> List<Integer> {
  var row: List<Integer> = [Integer.from_int(1)]
  for _ in 0..last {
    row.push(Integer.from_int(0))
    for at in reverse 1..row.size { row[at] = row[at].add(row[at - 1]) }
  }

  row
}

// Returns term(0) - term(1) + term(2) - ..., with this many terms.
pub fn alternating_sum(terms: Size, term: fn(Size) -> Integer) -> Integer {
  var sum = Integer.from_int(0)
  for at in 0..terms {
    sum = if at % 2 == 0 { sum.add(term(at)) } else { sum.sub(term(at)) }
  }

  sum
}

// Returns how many orders of `size` items have each number of rising sequences, from 0 to `size`.
// These are the Eulerian numbers.
pub fn orders_by_sequences(size: Size) -> List<Integer> {
  weights = binomials(size + 1)
  List.filled_by(size + 1, sequences => {
    alternating_sum(sequences, at => weights[at].mul(Integer.from_int(sequences - at).pow(size)))
  })
}
