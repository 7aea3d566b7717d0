# Notes

## Open questions
- **What is a "run"?** The spec could mean items that are still side by side in their old order, or
  the rising sequences of riffle theory, which may have other items between them. Both are counted.
- **What is clumsiness?** The spec gives no model. Here it's a percentage: how far a cut may miss
  the middle, and for the other moves the chance that an item sticks to the one before it.
- **Which "distance from uniform"?** Here it's total variation distance, and an ideal riffle is the
  Gilbert-Shannon-Reeds one, as in Bayer and Diaconis's "seven shuffles" paper.
- **Should a recommendation use the exact distance?** It uses the nearest F64, so the true distance
  can exceed yours by that rounding: by 3e-17 for 52 items and 0.33406099946815154, and by 38% for
  5e-324, the smallest F64. An exact test would never exceed it. But it would ask for two riffles of
  three items at `1.0 / 3.0`, though one gives exactly a third, since that F64 is just below it.
- **Should a failed call hand back items that can't be copied?** Now they're lost, as the last rule
  below says. Editing the list in place would keep them, but the spec says to return the items, and
  every caller would have to change.
- **How large a deck needs a distance?** The exact calculation takes minutes for 10,000 items, and
  no size is refused, so a call for a million doesn't finish. Larger decks would need an estimate,
  which wouldn't be right to the last digit, or else a limit that the call fails above.

## Rules that must always hold
1. A routine gives back exactly the items that I gave it, with none lost and none doubled.
2. Reversing the record puts my items back in their original order.
3. A riffle never changes the order within either packet.
4. The recommended number of riffles meets my distance, and no smaller number does.
5. The same random numbers give the same shuffle, and the record tells what really happened.
6. The counts of runs and neighbors, and the distances, are the true ones.

## Other rules
- A cut of two or more items leaves at least one in each packet, and every allowed place is equally
  likely. A neat cut of an odd deck falls on either side of the middle item. The reach of a clumsy
  one is its percentage of the way from there to a packet of one item, rounded down.
- A riffle may have an empty packet, as the ideal model requires, and then changes nothing.
- At clumsiness 100 the whole deck sticks together, so any step but a cut changes nothing.
- A step that leaves nothing to chance uses no random numbers, and an ideal riffle uses one coin
  toss (`n` is 2) for each item. A riffle at 100 uses one toss, for the packet that holds the deck.
- There may be more piles than items, and a deck may be empty.
- Items are told apart by where they began, even if they're equal, both in the counts and in the
  distance. The top and bottom items aren't neighbors.
- A recommendation compares your distance with the rounded one that `riffle_distance` returns, and a
  tie meets it. A distance too small for an F64 is returned as 0.
- A failed call drops the items that it was given, unless the caller still has them. For items that
  can't be copied, call `plan` first, and then `apply`.
