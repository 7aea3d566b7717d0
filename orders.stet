// An order says where the items of a shuffled list came from: `order[place]` is the place that the
// item had at first. Moves are made on an order, so that the items themselves only move once.
//
// A user's release checks the package's generic code again, for their own items and random numbers.
// It has to prove that code's guards, and under `must terminate` that its loops end. But it only
// uses the package's short claims, and none of its longer proofs. So three things here that look
// needless have to stay, and test/any_caller.sh fails without them:
// - `inverse` states its size in a short claim, though `are_inverses` implies it.
// - `rearrange` panics at a place that's out of range, though its invariants rule that out. That
//   test is how a release knows that the indexes after it are safe.
// - `rearrange` is one `for` loop with at most a swap for each place, which plainly ends. Following
//   each cycle of the order would take a lemma to show that.

pub spec fn is_order(order: [Size]) -> Bool { is_permutation(order, range_list(0, order.size)) }

// Each list leads back from the places that the other leads to.
pub spec fn are_inverses(a: [Size], b: [Size]) -> Bool {
  a.size == b.size
    and (every i in 0..a.size { a[i] < b.size and b[a[i]] == i })
    and (every i in 0..b.size { b[i] < a.size and a[b[i]] == i })
}

// Returns the order that undoes this one, which lists the place that each item went to.
pub fn inverse(order: [Size]) -> List<Size> {
  proved require is_order(order)
  claim are_inverses(order, result)

  // A user's release needs this. See the top of this file.
  claim result.size == order.size

  var places = List<Size>.filled(order.size, 0)
  for place, origin in order { places[origin] = place }

  places
}

// Fills each place with the item that was at `origins[place]`. `destinations` is the inverse, and
// says where the item at each place has to go. It only swaps, so the items needn't be ones that can
// be copied.
pub fn rearrange<T>(edit items: [T], take destinations: List<Size>, take origins: List<Size>) {
  require items.size == origins.size, items.size == destinations.size
  proved require are_inverses(origins, destinations)
  claim terminates
  claim is_permutation(items, old items)
  claim every i in 0..items.size { identical(items[i], (old items)[(old origins)[i]]) }

  for place in 0..items.size {
    // The places above this one are settled.
    invariant every i in 0..place { identical(items[i], (old items)[(old origins)[i]]) }

    // From here down, both lists are kept true of where the items now are.
    invariant every i in place..items.size {
      place <= origins[i] < items.size
        and destinations[origins[i]] == i
        and identical(items[origins[i]], (old items)[(old origins)[i]])
    }

    invariant every i in place..items.size {
      place <= destinations[i] < items.size and origins[destinations[i]] == i
    }

    origin = origins[place]
    if origin == place { continue }
    destination = destinations[place]

    // This can't happen, but a user's release needs it. See the top of this file.
    if max(origin, destination) >= items.size { panic("an order only names places that it has") }
    items.swap(place, origin)

    // The item that was in the way is now at `origin`, and still has to go to `destination`.
    destinations[origin] = destination
    origins[destination] = origin
  }
}
