# Notes

## Rules that must always hold
1. A routine gives back exactly the items that I gave it, with none lost and none doubled.
2. The record tells what really happened, and reversing it puts my items back in their original
   order, whatever the steps were.
3. A riffle never changes the order within either packet. A weave is a riffle too.
4. A weave at clumsiness 0 is the perfect one, for any number of items.
5. The counts of runs and neighbors, and the distances, are the true ones.
6. The recommended number of riffles meets my distance, and no smaller number does.
7. A fair deck's chances are what counting every order would give.
8. An audit is true of the very shuffles that my numbers give, with every trial counted exactly once
   for each sign.
9. An audit of four trials or fewer says in its verdict that they're too few to catch anything.
10. The repeats needed meet my gap, and no fewer did on those same decks.
11. The same random numbers give the same shuffles, figures and repeats. After a change to the
    package they still do, no slower, and my saved routines and moves read back as they were.
12. A program that uses the package as README.md describes can be released, for any type of item
    that doesn't say `must finish`, and its release gives the same answers.

## Other rules
Shuffles:
- A deck may be empty, and a deal may have more piles than items.
- A cut of two or more items leaves at least one in each packet, and every allowed place is equally
  likely. A neat cut of an odd deck falls on either side of the middle item. The reach of a clumsy
  one is its percentage of the way from there to a packet of one item, rounded down.
- A riffle may have an empty packet, as the ideal model requires, and then changes nothing.
- A step that leaves nothing to chance uses no random numbers, and an ideal riffle uses one coin
  toss (`n` is 2) for each item. A riffle at 100 uses one toss, for the packet that holds the deck.
- In a weave at 1 to 99, each place but the last asks for one number below 100, even if its item has
  just slipped. An item that can slip does so if that number is below the clumsiness.

Figures:
- Items are told apart by where they began, even if they're equal, both in the counts and in the
  distance. The top and bottom items aren't neighbors.
- A recommendation compares your distance with the rounded one that `riffle_distance` returns, and a
  tie meets it. So the true distance can exceed yours by that rounding. A distance too small for an
  F64 is returned as 0.
- Chances, averages and gaps are exact values rounded once, and are compared as rounded.
- The margin is `2.0 / F64(trials).sqrt()`, as F64 arithmetic gives it. So an allowed gap that you
  work out that way is never refused as below the margin.

Audits and searches:
- An audit asks for exactly the numbers that its trials would as separate shuffles, one after
  another.
- In a search for the repeats needed, all the decks do the routine once, in turn, before any does it
  again. No number is asked for after the answer is found.
- Refusals come before any number is asked for, in this order: no items, no trials, an allowed gap
  that isn't from 0 to 1, and one below the margin. So a gap of 0 is always refused, and so is any
  gap with fewer than four trials.
- Nothing that the package prints calls a routine fair.
- 10,000 trials of five steps take about a second at most on 52 cards, and a few seconds on 416.
