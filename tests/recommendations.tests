import shuffles { recommended_riffles, riffle_distance }
import ./helpers/sizes { DeckSize }

test "seven riffles bring a deck of 52 within a half of uniform" {
  expect recommended_riffles(52, 0.5) == 7
  expect recommended_riffles(52, 0.25) == 8
  expect recommended_riffles(52, 0.01) == 13
}

test "a distance that's reached exactly is met" {
  expect recommended_riffles(2, 0.125) == 2
  expect recommended_riffles(3, 1.0 / 3.0) == 1

  riffles = each(4..20)
  distance = riffle_distance(52, riffles)
  expect recommended_riffles(52, distance) == riffles
  expect recommended_riffles(52, F64.from_bits(distance.bits() - 1)) == riffles + 1
}

test "no riffles are needed if any distance will do, or there's nothing to shuffle" {
  expect recommended_riffles(52, 1.0) == 0
  expect recommended_riffles(each(0, 1), each(0.0, 0.5)) == 0
}

test "the smallest distance above 0 is reached" {
  expect recommended_riffles(2, F64.from_bits(1)) == 1073
}

test "a distance of 0 is never reached" {
  expect recommended_riffles(each(2, 52), each(0.0, -0.0)) fails :unreachable
}

test "a distance outside 0 to 1 is refused" {
  distance = each(-0.1, 5.0, F64.infinity(), 0.0 / 0.0)
  expect recommended_riffles(each(1, 52), distance) fails :out_of_range
}

test "the recommendation meets the distance, and no fewer riffles do" (size: DeckSize, part: u16) {
  max_distance = (F64(part) + 1.0) / 65536.0
  riffles = recommended_riffles(size, max_distance)
  expect riffle_distance(size, riffles) <= max_distance
  for fewer in 0..riffles { expect riffle_distance(size, fewer) > max_distance }
}
