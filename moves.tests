const deck: List<Size> = [0, 1, 2, 3, 4, 5]

test "a cut moves the top items to the bottom" {
  expect Move.cut(2).made_on(deck) == [2, 3, 4, 5, 0, 1]
  expect Move.cut(each(0, 6)).made_on(deck) == deck
}

test "a riffle fills each place from the packet that it names" {
  perfect = Move.riffle([:top, :bottom, :top, :bottom, :top, :bottom])
  expect perfect.made_on(deck) == [0, 3, 1, 4, 2, 5]

  uneven = Move.riffle([:bottom, :bottom, :top, :bottom, :bottom, :top])
  expect uneven.made_on(deck) == [2, 3, 0, 4, 5, 1]
}

test "a riffle with an empty packet changes nothing" {
  expect Move.riffle(List.filled(6, each(Packet.all))).made_on(deck) == deck
}

test "a cut or a riffle has to fit the deck" {
  expect Move.cut(6).fits(6) and not Move.cut(7).fits(6)
  expect [0, 1, 2].filter(size => Move.riffle([:top]).fits(size)) == [1]
}

test "an overhand shuffle reverses the clumps, but not the items in them" {
  expect Move.overhand([2, 1, 3]).made_on(deck) == [3, 4, 5, 2, 0, 1]
  expect Move.overhand(List.filled(6, 1)).made_on(deck) == deck.reversed()
  expect Move.overhand([6]).made_on(deck) == deck
}

test "a pile deal goes round the piles, and stacks them with the first on top" {
  expect Move.pile_deal(2, List.filled(6, 1)).made_on(deck) == [4, 2, 0, 5, 3, 1]
  expect Move.pile_deal(4, List.filled(6, 1)).made_on(deck) == [4, 0, 5, 1, 2, 3]
}

test "items that stick together in a pile deal land in their order" {
  expect Move.pile_deal(2, [1, 2, 2, 1]).made_on(deck) == [3, 4, 0, 5, 1, 2]
}

test "a deal into more piles than there are items changes nothing" {
  expect Move.pile_deal(each(6, 7, 1 << 56), List.filled(6, 1)).made_on(deck) == deck
  expect Move.pile_deal(3, []).made_on([]).is_empty()
}

test "clumps have to add up to the deck" {
  expect [2, 3, 4].filter(size => Move.overhand([1, 2]).fits(size)) == [3]
  expect [2, 3, 4].filter(size => Move.pile_deal(2, [1, 2]).fits(size)) == [3]

  // These add up to 2^64, which is 0 if the sum wraps.
  expect not Move.overhand(List.filled(256, 1 << 56)).fits(0)
}

test "a move prints with all of its choices" {
  expect "{Move.cut(9)}" == "cut(9)"
  expect "{Move.riffle([:bottom, :top])}" == "riffle([bottom, top])"
  expect "{Move.overhand([3, 1])}" == "overhand([3, 1])"
  expect "{Move.pile_deal(2, [1, 3])}" == "pile_deal(2, [1, 3])"
}
