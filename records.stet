// The record of a shuffle, which can repeat it on any items, or undo it.

import ./moves { Move }
import ./orders
import ./survivors { Survivors }
import ./table_model { after_moves }

pub type Record {
  pub readonly moves: List<Move>,
  // For each place after the moves, the place that its item had before them. The top is 0.
  pub readonly order: List<Size>,
}
  claim orders.is_order(@order)

  // The order is the one that the moves produce, and each of them can be made on this many items.
  claim @order == after_moves(@moves, range_list(0, @order.size))
  claim every move in @moves { table_model.is_possible(move, @order.size) }

pub Record is Equal

// A move or a list of items is for another number of items than the record is.
pub data WrongSize { record_size: Size }

pub WrongSize is Shown {
  fn text(self) -> Text {
    "this doesn't fit a record of {@record_size.with_noun("item", "items")}"
  }
}

// Returns a record of `size` items that haven't been moved yet.
pub fn Record.new(size: Size) -> Record {
  claim result.moves.is_empty() and result.order == range_list(0, size)

  Record { moves: [], order: List<Size>.filled_by(size, place => place) }
}

// Makes one more move. Use it to replay moves one at a time, or to record moves of your own.
pub fn Record.add(edit self, take move: Move) fails WrongSize {
  claim fails == not table_model.is_possible(old move, old @order.size)
  claim if fails { identical(self, old self) }
  claim if succeeds {
    @moves == old @moves + [old move] and is_permutation(@order, old @order)
  }

  claim if succeeds and old move is :riffle(packets) {
    table_model.keeps_packets_in_order<Int>(old @order, packets, @order)
  }

  if not move.fits(@order.size) { fail WrongSize { record_size: @order.size } }
  @order = move.made_on(@order)

  // With this, the order is quickly seen to be a rearrangement of the same places.
  prove @order.size == old @order.size and is_permutation(@order, range_list(0, old @order.size))
  @moves.push(move)
}

// Returns the items as the recorded moves leave them. If there aren't `order.size` of them it
// fails, and any that can't be copied are lost.
pub fn Record.apply<T>(self, take items: List<T>) -> List<T> fails WrongSize {
  claim fails == (old items.size != @order.size)
  claim if succeeds {
    is_permutation(result, old items) and @turns(old items, result)
  }

  claim if succeeds { identical(result, after_moves(@moves, old items)) }

  if items.size != @order.size { fail WrongSize { record_size: @order.size } }
  orders.rearrange(edit items, destinations: orders.inverse(@order), origins: @order)
  proof table_model.moves_ignore_items(@moves, old items)
  items
}

// Reverses the recorded moves, and so returns shuffled items in their original order. It fails
// as `apply` does.
pub fn Record.undo<T>(self, take items: List<T>) -> List<T> fails WrongSize {
  claim fails == (old items.size != @order.size)
  claim if succeeds {
    is_permutation(result, old items) and @turns(result, old items)
  }

  claim if succeeds { identical(after_moves(@moves, result), old items) }

  if items.size != @order.size { fail WrongSize { record_size: @order.size } }
  orders.rearrange(edit items, destinations: @order, origins: orders.inverse(@order))
  proof table_model.moves_ignore_items(@moves, items)
  items
}

// Counts the runs and the neighbors that survived the moves.
pub fn Record.survivors(self) -> Survivors {
  claim result.describes(@order)

  survivors.count_in(@order)
}

// Whether the recorded moves turn `before` into `after`.
pub spec fn Record.turns<T: Exact>(self, before: [T], after: [T]) -> Bool {
  before.size == @order.size and after.size == @order.size and every place, origin in @order {
    origin < before.size and identical(after[place], before[origin])
  }
}
