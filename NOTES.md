# Notes

## Open questions
- **Should a tiny deck's verdict also say when nothing could have been caught?** Rule 14 says so,
  but the ticket's words and cases only give that verdict to four trials or fewer, and have one item
  "not caught" in 5. I followed those. So these are still "not caught by these five signs" whatever
  the routine: one item in 5 trials or more, two items in 5 to 16, and three items in 5. Four or
  more items can be caught in 5 trials.
- **Should the package take items that say `must finish`?** Rule 13 is for any type of item, but
  `stet check` refuses these, since a call that fails drops its items. Taking them would mean
  handing the items back in the failure, which changes `perform`, `apply` and `undo` for everyone.

## Rules that must always hold
1. A routine gives back exactly the items that I gave it, with none lost and none doubled.
2. Reversing the record puts my items back in their original order.
3. A riffle never changes the order within either packet. A weave is a riffle too.
4. The recommended number of riffles meets my distance, and no smaller number does.
5. The same random numbers give the same shuffle, and the record tells what really happened.
6. The counts of runs and neighbors, and the distances, are the true ones.
7. An audit is true of the very shuffles that my numbers give, with every trial counted exactly once
   for each sign.
8. A fair deck's chances are what counting every order would give.
9. The repeats needed meet my gap, and no fewer did on those same decks.
10. A weave at clumsiness 0 is the perfect one, for any number of items.
11. Undoing a routine that has weaves puts my items back in their original order.
12. Routines and moves that I've already saved read back as they were, and give the same shuffles.
13. A program that uses the package as README.md describes can be released, for any type of item,
    and its release gives the same answers.
14. An audit that couldn't have caught any routine says so in its verdict.
15. A change to the package leaves the same random numbers giving the same shuffles, figures and
    repeats, and no slower.

## Other rules
- A cut of two or more items leaves at least one in each packet, and every allowed place is equally
  likely. A neat cut of an odd deck falls on either side of the middle item. The reach of a clumsy
  one is its percentage of the way from there to a packet of one item, rounded down.
- A riffle may have an empty packet, as the ideal model requires, and then changes nothing.
- At clumsiness 100 the whole deck sticks together, so any step but a cut or a weave changes nothing.
- A weave cuts in the middle, and the packets alternate from the top down. An out weave begins with
  the top packet, and an in weave with the bottom one. In an odd deck, that one has the extra item.
- Then each place of a weave but the last, from the top down, asks for one number below 100. If it's
  below the clumsiness, the item that's now there trades with the one below it, unless they're from
  the same packet. So an item that has just slipped doesn't slip again, but its place still asks.
  At 0 and at 100, no place does.
- A weave's move is a `:riffle`, which names the packet that each place was filled from.
- Distances and recommendations are for ideal riffles alone, and don't apply to weaves.
- A step that leaves nothing to chance uses no random numbers, and an ideal riffle uses one coin
  toss (`n` is 2) for each item. A riffle at 100 uses one toss, for the packet that holds the deck.
- There may be more piles than items, and a deck may be empty.
- Items are told apart by where they began, even if they're equal, both in the counts and in the
  distance. The top and bottom items aren't neighbors.
- A recommendation compares your distance with the rounded one that `riffle_distance` returns, and a
  tie meets it. So the true distance can exceed yours by that rounding. A distance too small for an
  F64 is returned as 0.
- A failed call drops the items that it was given, unless the caller still has them. For items that
  can't be copied, call `plan` first, and then `apply`.
- An audit asks for exactly the numbers that its trials would as separate shuffles, one after
  another. Its memory doesn't grow with its trials.
- Chances, averages and gaps are exact values rounded once, and are compared as rounded. A tie for
  the worst sign goes to the earlier one, and a gap that ties with the margin isn't caught.
- The margin is `2.0 / F64(trials).sqrt()`, as F64 arithmetic gives it. So an allowed gap that you
  work out that way is never refused as below the margin.
- Nothing that the package prints calls a routine fair.
- In a search for the repeats needed, all the decks do the routine once, in turn, before any does it
  again. No number is asked for after the answer is found.
- Refusals come before any number is asked for, in this order: no items, no trials, an allowed gap
  that isn't from 0 to 1, and one below the margin. So a gap of 0 is always refused, and so is any
  gap with fewer than four trials.
- A fair deck of no items is refused as an audit of them is, since it has no top or bottom item.
- 10,000 trials of five steps take about a second at most on 52 cards, and a few seconds on 416.
