// An order says where the items of a shuffled list came from: `order[place]` is the place that the
// item had at first. Moves are made on an order, so that the items themselves only move once.

pub spec fn is_order(order: [Size]) -> Bool { is_permutation(order, range_list(0, order.size)) }

// Each list leads back from the places that the other leads to.
pub spec fn are_inverses(a: [Size], b: [Size]) -> Bool {
  a.size == b.size
    and (every i in 0..a.size { a[i] < b.size and b[a[i]] == i })
    and (every i in 0..b.size { b[i] < a.size and a[b[i]] == i })
}

// Returns the order that undoes this one, which lists the place that each item went to.
pub fn inverse(order: [Size]) -> List<Size> {
  proved require is_order(order)
  claim are_inverses(order, result)

  // A user's release needs this to prove the guards in generic code, and only uses short claims.
  claim result.size == order.size

  var places = List<Size>.filled(order.size, 0)
  for place, origin in order { places[origin] = place }

  places
}

// Moves the item at each place `i` to `destinations[i]`. It only swaps, so the items needn't be
// ones that can be copied. `sources` is the inverse of `destinations`.
pub fn send_to<T>(edit items: [T], destinations: [Size], sources: [Size]) {
  require items.size == destinations.size
  proved require are_inverses(destinations, sources)
  claim terminates
  claim is_permutation(items, old items)
  claim every i in 0..items.size { identical(items[i], (old items)[sources[i]]) }

  var pending = copy destinations
  for place in 0..items.size {
    invariant pending.size == items.size and pending.all_distinct(each => each)

    // An item and its destination are always swapped together.
    invariant every i in 0..items.size {
      pending[i] < items.size and identical(items[i], (old items)[sources[pending[i]]])
    }

    while pending[place] != place {
      decreases range_list(0, pending.size).count(i => i != place and pending[i] != i)
      invariant pending.size == items.size and pending.all_distinct(each => each)
      invariant every i in 0..place { pending[i] == i }

      destination = pending[place]
      if destination >= items.size { panic("an order only names places that it has") }
      spec before = pending
      items.swap(place, destination)
      pending.swap(place, destination)

      // Each swap settles the item at `destination` for good.
      proof count_differs_at(
        range_list(0, pending.size),
        destination,
        i => i != place and before[i] != i,
        i => i != place and pending[i] != i,
      )
    }
  }
}
