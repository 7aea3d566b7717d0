fn cut_and_riffle() -> Record {
  var record = Record.new(4)
  record.add(:cut(1))
  record.add(:riffle([:bottom, :top, :bottom, :top]))
  record
}

test "a record makes its moves in turn" {
  record = cut_and_riffle()
  expect record.moves == [:cut(1), :riffle([:bottom, :top, :bottom, :top])]
  expect record.order == [3, 1, 0, 2]
  expect record.apply<Text>(["a", "b", "c", "d"]) == ["d", "b", "a", "c"]
}

test "a record undoes its moves" {
  expect cut_and_riffle().undo<Text>(["d", "b", "a", "c"]) == ["a", "b", "c", "d"]
}

test "a move for another deck is refused, and changes nothing" {
  var record = cut_and_riffle()
  move = each(Move.cut(5), Move.riffle([:top]), Move.overhand([2, 3]), Move.pile_deal(2, [3]))
  expect record.add(move) fails WrongSize { record_size: 4 }
  expect record == cut_and_riffle()
}

test "too few or too many items are refused" {
  items = List.filled(each(0, 3, 5), 'x')
  expect cut_and_riffle().apply(items) fails WrongSize { record_size: 4 }
  expect cut_and_riffle().undo(items) fails WrongSize { record_size: 4 }
  expect "{WrongSize { record_size: 4 }}" == "this doesn't fit a record of 4 items"
}

unique type Ticket { number: Int }

test "items that can't be copied are shuffled too" {
  record = cut_and_riffle()
  tickets = record.apply(List.filled_by(4, number => Ticket { number }))
  expect tickets.map(ticket => ticket.number) == [3, 1, 0, 2]
  expect record.undo(tickets).map(ticket => ticket.number) == [0, 1, 2, 3]
}
