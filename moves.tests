const deck: List<Size> = [0, 1, 2, 3, 4, 5]

test "a cut moves the top items to the bottom" {
  expect Move.cut(2).made_on(deck) == [2, 3, 4, 5, 0, 1]
  expect Move.cut(each(0, 6)).made_on(deck) == deck
}

test "a riffle fills each place from the packet that it names" {
  perfect = Move.riffle([:top, :bottom, :top, :bottom, :top, :bottom])
  expect perfect.made_on(deck) == [0, 3, 1, 4, 2, 5]

  uneven = Move.riffle([:bottom, :bottom, :top, :bottom, :bottom, :top])
  expect uneven.made_on(deck) == [2, 3, 0, 4, 5, 1]
}

test "a riffle with an empty packet changes nothing" {
  expect Move.riffle(List.filled(6, each(Packet.all))).made_on(deck) == deck
}

test "a cut or a riffle has to fit the deck" {
  expect Move.cut(6).fits(6) and not Move.cut(7).fits(6)
  expect [0, 1, 2].filter(size => Move.riffle([:top]).fits(size)) == [1]
}
