// An order says where the items of a shuffled list came from: `order[place]` is the place that the
// item had at first. Moves are made on an order, so that the items themselves only move once.

pub spec fn is_order(order: [Size]) -> Bool { is_permutation(order, range_list(0, order.size)) }

// Each list leads back from the places that the other leads to.
pub spec fn are_inverses(a: [Size], b: [Size]) -> Bool {
  a.size == b.size
    and (every i in 0..a.size { a[i] < b.size and b[a[i]] == i })
    and (every i in 0..b.size { b[i] < a.size and a[b[i]] == i })
}

// Returns the order that undoes this one, which lists the place that each item went to.
pub fn inverse(order: [Size]) -> List<Size> {
  proved require is_order(order)
  claim are_inverses(order, result)

  // A user's release needs this to prove the guards in generic code, and only uses short claims.
  claim result.size == order.size

  var places = List<Size>.filled(order.size, 0)
  for place, origin in order { places[origin] = place }

  places
}

// Moves the item at each place `i` to `destinations[i]`. It only swaps, so the items needn't be
// ones that can be copied. `sources` is the inverse of `destinations`.
pub fn send_to<T>(edit items: [T], take destinations: List<Size>, take sources: List<Size>) {
  require items.size == destinations.size, items.size == sources.size
  proved require are_inverses(destinations, sources)
  claim terminates
  claim is_permutation(items, old items)
  claim every i in 0..items.size { identical(items[i], (old items)[(old sources)[i]]) }

  // Each place takes one swap at most, so a user's release can see that this ends.
  for place in 0..items.size {
    // The places above this one are settled.
    invariant every i in 0..place { identical(items[i], (old items)[(old sources)[i]]) }

    // From here down, both lists are kept true of where the items now are.
    invariant every i in place..items.size {
      place <= sources[i] < items.size
        and destinations[sources[i]] == i
        and identical(items[sources[i]], (old items)[(old sources)[i]])
    }

    invariant every i in place..items.size {
      place <= destinations[i] < items.size and sources[destinations[i]] == i
    }

    source = sources[place]
    if source == place { continue }
    destination = destinations[place]
    if max(source, destination) >= items.size { panic("an order only names places that it has") }
    items.swap(place, source)
    destinations[source] = destination
    sources[destination] = source
  }
}
