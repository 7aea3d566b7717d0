# Shuffles Done by Hand

This Stet package models the imperfect shuffles of real hands, for people who make card games or
teach probability. You compose a routine of cuts, riffles, weaves, overhand shuffles and pile deals,
and perform it on any items. You can then undo it, count how much order is left, or compare the
routine with a fair deck.

## Shuffling
Add the package to your program with `stet add PATH/TO/THIS/FOLDER cards/shuffles`, and then:

```stet
import random
import cards/shuffles { Step }

fn main() {
  var rng = random.new(7)
  cards: List<Text> = ["A", "2", "3", "4", "5", "6", "7", "8"]
  routine: List<Step> = [:riffle(20), :overhand(70), :pile_deal(3, 5), :cut(40)]

  shuffled = shuffles.perform(routine, cards, n => rng.below(n))
  Console.print("Shuffled: {shuffled.items.join(" ")}")
  Console.print("Surviving neighbors: {shuffled.record.survivors().neighbors}")
  Console.print("Undone: {shuffled.record.undo(shuffled.items).join(" ")}")

  Console.print("Distance after 7 riffles: {shuffles.riffle_distance(52, 7).to_fixed(3)}")
  Console.print("Riffles to get within 0.5: {shuffles.recommended_riffles(52, 0.5)}")
}
```
```text
Shuffled: 5 2 6 7 3 8 4 A
Surviving neighbors: 1
Undone: A 2 3 4 5 6 7 8
Distance after 7 riffles: 0.334
Riffles to get within 0.5: 7
```

The first item is the top one. You supply the random numbers, by a function that's given `n` and
returns a number from 0 to `n - 1`. The shuffle fails if that function does, or if its number is out
of range.

Each step has a clumsiness, which is a whole percentage from 0 to 100. Check one that comes from a
user with `shuffles.Clumsiness.of(n)`.

| Step | At 0 | At clumsiness c |
|-|-|-|
| `:cut(c)` | It cuts in the middle. | It cuts up to c% of the way from the middle to either end. |
| `:riffle(c)` | It's the ideal random riffle of Gilbert, Shannon and Reeds. | Each item has a c% chance of sticking to the one before. At 100, nothing moves. |
| `:overhand(c)` | It slides off one item at a time, which reverses the deck. | Items stick in the same way. |
| `:pile_deal(piles, c)` | It deals to each pile in turn, and stacks them with the first on top. | Items stick in the same way, and land on one pile in their order. |
| `:weave(:out, c)`, `:weave(:in, c)` | It's a perfect faro shuffle, which alternates the two halves. | From the top down, each item has a c% chance of slipping below the next. |

An out weave begins with the top half, so A B C D E F becomes A D B E C F, and an in weave gives
D A E B F C. In an odd deck, the half that begins has the extra item. A weave is recorded as a
`:riffle`, and keeps each half in order, so **an item that has just slipped doesn't slip again.**

The record lists its `moves`, and its `order` gives each item's original place. Its `apply` repeats
the shuffle, and like `undo` it fails for the wrong number of items. `plan` makes a record without
any items. Steps, moves, counts and an audit's findings can be fields of your own `Json` or `Bytes`
types. To keep a record, save its moves, and later `add` each to a `Record.new(size)`, which refuses
a move that doesn't fit that many items.

`riffle_distance` gives the total variation distance from a uniform shuffle, from 0 to 1, and
`recommended_riffles` finds the fewest riffles within yours. It refuses a distance outside 0 to 1,
and 0 itself for two or more items. **Both are for ideal riffles alone, and don't apply to weaves.**
Perfect weaves never mix a deck, so judge a weave by an audit.

`stet doc cards/shuffles` lists every call, and demo/main.stet is a longer example.

## Auditing a routine
An audit shuffles a deck many times, each from its original order, and compares five signs of
leftover order with a fair deck's. **It can catch a routine that doesn't mix, but five signs can't
show that a routine is fair.**

```stet
import random
import cards/shuffles { Step }

fn main() {
  var rng = random.new(7)
  routine = List<Step>.filled(7, :riffle(0))
  Console.print("{shuffles.audit(routine, 52, 10_000, n => rng.below(n))}")

  // This allows a gap of 0.25, and tries up to 100 repeats.
  match shuffles.repeats_needed([:riffle(0)], 52, 10_000, 0.25, 100, n => rng.below(n)) {
    :enough(repeats, _) => Console.print("Riffle {repeats} times.")
    :not_enough(tried, _) => Console.print("{tried} riffles aren't enough.")
  }
}
```
```text
Sign                 Average  Fair deck    Gap
Neighbors              1.212      0.981  0.084
Swapped neighbors      0.805      0.981  0.073
Rising sequences      24.723     26.500  0.333
Top item's place      23.831     25.500  0.053
Bottom item's place   27.310     25.500  0.050
Worst sign: Rising sequences
Margin for luck: 0.020 in 10,000 trials
Verdict: caught
Riffle 8 times.
```

The last two signs are where the original top and bottom items end, and the top place is 0. A sign's
gap is the largest difference, over all values, between the share of trials at or below that value
and a fair deck's chance of that. The worst sign has the largest gap, and a tie goes to the earlier
one. A routine is caught if that gap is above the margin for luck, which is 2 / √trials. Your code
can read these from the audit's `findings`, `worst()`, `margin()` and `is_caught()`, and
`fair_deck(size)` gives a fair deck's chances.

In four trials or fewer, the verdict is "too few trials to catch anything", and `is_caught()` is
false. **A tiny deck can seem to pass** in more trials than that. One item is never caught, two
items can't be in under 17 trials, and three can't be in under 6. Yet from 5 trials on, their
verdict is "not caught by these five signs".

`repeats_needed` finds the first number of repeats whose worst gap is within yours. **First choose
the gap that you can accept, and then run enough trials for the margin to be below it.** That's more
than 4 / gap², or more than 400 for a gap of 0.1. Repeats that meet your gap are still caught if
their worst gap is above the margin. These examples of how the answer can mislead are on 52 cards,
with the seed 7.
- **Don't let the trials choose the gap.** If you allow just the margin, fewer trials can tell you
  to shuffle less. `:overhand(80)` then needs 24 repeats in 100 trials, but 53 in 10,000.
- **More repeats can be far worse.** In 10,000 trials, `:weave(:in, 2)` meets a gap of 0.25 at 20
  repeats, but 21 have a gap above 0.6. So audit the number that you mean to use.
- **Needing fewer repeats doesn't show that a routine mixes better.** A neat deal adds no chance,
  but it can hide leftover order. In 10,000 trials, `[:riffle(0), :pile_deal(5, 0)]` is no longer
  caught after 4 repeats, where riffles alone need 12. Yet those four repeats can reach at most one
  order in 196,000.

## Limits
- **A call that fails doesn't hand your items back.** That only matters for a `unique` type, since
  other items are copied if you still use them. For unique ones, call `plan` and then `apply`, and
  check their number against `record.order.size` before an `apply` or an `undo`.
- `stet check` refuses to pass items that say `must finish` to these calls.
- A file that says `must not panic` can't be released if it calls `perform`. Put
  `claim never panics` on your function instead, as test/own_items.sh does.
- Audits, searches and fair decks need at least one item, and the first two need a trial. A search
  also refuses a gap outside 0 to 1, or below the margin.
- Five steps on a million items take under 0.1 seconds. An audit of five steps in 10,000 trials
  takes about 0.05 seconds on 52 cards, and 0.3 on 416. Its memory doesn't grow with its trials, but
  `repeats_needed` keeps a deck for each, at 8 bytes an item.
- **No size is refused as too large, so limit one that comes from a user.** Distances are exact, and
  their time grows with about the cube of the size. One takes about 0.1 seconds for 1,000 items, a
  few seconds for 3,000 and minutes for 10,000. Each audit or search works out a fair deck, which
  takes about as long. A recommendation for an extreme distance takes far longer, such as a minute
  for 1e-300 on 416 items.

## What's proved
- A routine gives back exactly the items that it was given, and `undo` restores their order. It
  doesn't fail or panic while its random numbers are in range.
- The record tells what happened. Making its moves in turn, as table_model.stet defines them, gives
  the shuffled items and the record's `order`. The counts of `survivors` are true of that order.
- No riffle or weave changes the order within either packet.
- Each step makes one move, of the right kind. A cut strays no further than its clumsiness allows.
  Every weave cuts in the middle, and at 0 it's perfect and needs no random numbers. Nothing sticks
  in an overhand shuffle or a deal at 0, and everything sticks in those or a `:riffle` step at 100.
- The recommended number of riffles has a `riffle_distance` within yours, and no smaller one does.
- An audit shuffles by your routine once for each trial, and each sign counts each of those shuffles
  once, under its true value. No sign has a larger gap than the worst one.
- A search starts from unshuffled decks, and each repeat shuffles each deck once. It stops as soon
  as the worst gap is within yours, or else at your most repeats, and its audit tallies those decks.
- An audit or a search is refused before any shuffle if it has no items, no trials or a gap that
  isn't allowed. Otherwise it doesn't fail while its random numbers are in range.
- No index is out of range, and no calculation overflows.

The proofs about items are checked for lists of text, with random numbers from any list. The package
never looks at your items, and you can prove a rule for your own type as test/own_items.sh does. The
rules about recommendations and audits only cover calls that return. Their exact arithmetic is
checked as it runs, and would panic at a number too large to hold or a division that can't be done.
Running out of memory or time isn't ruled out.

## What's only tested
**No proof says that a step mixes the deck.** Which move your numbers choose, and how likely each
move is, are only tested. That includes whether `:riffle(0)` is the ideal riffle, and which items
slip in a weave. The tests try every sequence of numbers on small decks, and compare larger ones
with a plain model.

**No proof says that the figures are right,** and the rules above take them as they come. Distances,
fair decks, averages, gaps, margins and verdicts are tested against published values, separate exact
calculations, and counting every order of a small deck.

Tests also show that the same numbers give the same shuffles, that saved values read back, and that
another project can run and release this page's examples, or shuffle many kinds of item. Times and
memory were measured by hand.

To change the package, read NOTES.md for its rules, and AGENTS.md for where its tests go.
