import shuffles { BadRandomNumber, Step, WeaveKind }
import ./helpers/by_hand
import ./helpers/numbers { Answers, no_number }

// Weaves the letters with exactly these random numbers, which each have to be asked for below 100.
fn woven(step: Step, letters: Str, numbers: [Int]) -> Text {
  var answers = Answers(numbers)
  shuffled = shuffles.perform([step], letters.char_list(), n => answers.below(n))
  expect answers.limits == List.filled(numbers.size, 100)
  expect shuffled.record.undo(shuffled.items) == letters.char_list()
  shuffled.items.map(letter => "{letter}").join("")
}

test "a perfect weave alternates the two halves" {
  expect woven(:weave(:out, 0), "ABCDEF", []) == "ADBECF"
  expect woven(:weave(:in, 0), "ABCDEF", []) == "DAEBFC"
}

test "in an odd deck, the packet that begins has the extra item" {
  expect woven(:weave(:out, 0), "ABCDE", []) == "ADBEC"
  expect woven(:weave(:in, 0), "ABCDE", []) == "CADBE"
}

fn after_perfect_weaves(kind: WeaveKind, count: Size) -> List<Size> {
  shuffles.plan(List<Step>.filled(count, :weave(kind, 0)), 52, no_number).order
}

test "eight perfect out weaves put 52 cards back, and so do 52 in weaves" {
  in_order = List<Size>.filled_by(52, place => place)
  for fewer in 1..=7 { expect after_perfect_weaves(:out, fewer) != in_order }
  expect after_perfect_weaves(:out, 8) == in_order
  expect after_perfect_weaves(:in, 26) == in_order.reversed()
  expect after_perfect_weaves(:in, 52) == in_order
}

test "an item slips when its place's number is below the clumsiness" {
  expect woven(:weave(:out, 20), "ABCDEF", [50, 19, 20, 0, 99]) == "ABDCEF"
  expect woven(:weave(:in, 20), "ABCDE", [0, 99, 99, 5]) == "ACDEB"
}

test "a bad number fails a weave as it fails any shuffle" {
  expect woven(:weave(:in, 20), "ABCDE", [100, 99, 99, 5]) fails BadRandomNumber {
    number: 100,
    limit: 100,
  }
}

test "no weave changes an empty deck or a single item, or asks for a number" {
  letters = each("", "A")
  expect woven(:weave(each(WeaveKind.all), each(0, 1, 50, 99, 100)), letters, []) == letters
}

test "a weave at 100 slips without asking for a number" {
  expect woven(:weave(:out, 100), "AB", []) == "BA"
  expect woven(:weave(:in, 100), "AB", []) == "AB"
}

test "an item doesn't slip past one from its own packet, though its place asks for a number" {
  expect woven(:weave(:out, 20), "ABCDEF", [0, 0, 99, 99, 99]) == "DABECF"
  expect woven(:weave(:out, 20), "ABCDEF", [0, 0, 0, 99, 99]) == "DAEBCF"
  expect woven(:weave(:out, 100), "ABCDEF", []) == "DAEBFC"
  expect woven(:weave(:in, 100), "ABCDE", []) == "ACBDE"
}

test "no item slips twice, however many places say that it should" {
  var zeros = Answers(List.filled(999, 0))
  record = shuffles.plan([:weave(:out, 50)], 1000, n => zeros.below(n))
  expect zeros.are_all_used()
  expect record.order
    == List<Size>.filled_by(500, item => item).flat_map(item => [500 + item, item])
}

test "every set of slips in a small deck gives the order that it does by hand" {
  kind = each(WeaveKind.all)
  size = each(1..=10)
  for bits in 0..1 << (size - 1) {
    slips = List.filled_by(size - 1, place => ((bits >> place) & 1) == 1)
    var answers = Answers(slips.map(does_slip => if does_slip { 29 } else { 30 }))
    record = shuffles.plan([:weave(kind, 30)], size, n => answers.below(n))
    expect answers.are_all_used()
    expect record.order == by_hand.weave(kind, size, slips).map(card => card.origin)
  }
}
