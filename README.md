# Shuffles Done by Hand

A Stet package that models the riffles, weaves, cuts, overhand shuffles and pile deals of real
hands, on any items. It records each shuffle so that you can undo it, counts how much of the
original order is left, audits any routine against a fair deck, and calculates how many ideal
riffles a deck needs.

Add it to your program with `stet add PATH/TO/THIS/FOLDER cards/shuffles`, and then:

```stet
import random
import cards/shuffles { Step }

fn main() {
  var rng = random.new(7)
  cards: List<Text> = ["A", "2", "3", "4", "5", "6", "7", "8"]
  routine: List<Step> = [:riffle(20), :overhand(70), :pile_deal(3, 5), :cut(40)]

  shuffled = shuffles.perform(routine, cards, n => rng.below(n))
  Console.print(shuffled.items.join(" "))
  Console.print("Surviving neighbors: {shuffled.record.survivors().neighbors}")
  Console.print(shuffled.record.undo(shuffled.items).join(" "))

  Console.print(shuffles.riffle_distance(52, 7).to_fixed(3))
  Console.print("{shuffles.recommended_riffles(52, 0.5)}")
}
```
```text
5 2 6 7 3 8 4 A
Surviving neighbors: 1
A 2 3 4 5 6 7 8
0.334
7
```

The first item is the top one. You supply the random numbers: the function is given `n`, and
returns a number from 0 to `n - 1`. It can use a seeded generator as here, or dice, or a list, and
if it fails then `perform` passes that failure on. demo/main.stet audits several routines.

## Steps
A routine is a list of steps. Each has its own clumsiness, a whole percentage from 0 to 100. Check
one that comes from a user with `shuffles.Clumsiness.of(n)`.

| Step | At 0 | When it's clumsier |
|-|-|-|
| `:cut(c)` | Cuts in the middle. | Cuts anywhere up to c% of the way from the middle to either end. |
| `:riffle(c)` | The ideal riffle of Gilbert, Shannon and Reeds, which is random and not a perfect weave. | Each item has a c% chance of sticking to the one before, so the clumps are longer and the packets less even. |
| `:overhand(c)` | Slides off one item at a time, which reverses the deck. | The same chance of sticking. At 80, a clump averages five items. |
| `:pile_deal(piles, c)` | Deals one item to each pile in turn, and stacks the piles with the first on top. | The same chance of sticking. A clump lands on one pile, in its order. |
| `:weave(:out, c)`, `:weave(:in, c)` | A perfect faro shuffle: cuts in the middle, and alternates the packets item by item. | At each place but the last, from the top down, the item that's there has a c% chance of slipping below the next. |

An out weave begins with the top packet, so A B C D E F becomes A D B E C F, and eight perfect ones
put 52 cards back in order. An in weave begins with the bottom packet, and gives D A E B F C. In an
odd deck, the packet that begins has the extra item.

A weave is a kind of riffle, so its move is a `:riffle`, and it never changes the order within
either packet. **An item that has just slipped doesn't slip again,** since it would pass one from
its own packet. So at 100, the first two items trade places, then the next two, and so on.

**Distances and recommendations are for ideal riffles alone, and don't apply to weaves.** Perfect
weaves never mix a deck, however many you do. To judge a weave, use `audit` or `repeats_needed`.

## Calls
| Call | What it gives |
|-|-|
| `perform(routine, items, below)` | The shuffled `items` and their `record`. It fails if a random number is out of range. |
| `plan(routine, size, below)` | Just the record, for that many items. |
| `record.moves`, `record.order` | What the hands did in each step, and the original place of each item. A move prints as `cut(9)` or `overhand([3, 1])`. |
| `record.undo(items)`, `record.apply(items)` | The items with the shuffle reversed, or repeated. They fail for the wrong number of items. |
| `Record.new(size)`, `record.add(move)` | A record of your own moves, or a replay one move at a time. |
| `record.survivors()` | The counts of `neighbors` that are still in order, `swapped_neighbors`, unbroken `runs` of two or more, the `longest_run`, and `rising_sequences`. |
| `riffle_distance(size, riffles)` | The total variation distance from uniform after that many ideal riffles, from 0 to 1. |
| `recommended_riffles(size, max_distance)` | The fewest ideal riffles that come within that distance. It fails for one outside 0 to 1, and for 0 if there are two or more items. |
| `fair_deck(size)` | A deck with every order equally likely. `chances(sign)` lists its chance of each value from 0 to `size`, and `average(sign)` is that sign's average. It fails for no items. |
| `audit(routine, size, trials, below)` | How that many shuffles compare with a fair deck. It fails for no items or no trials. |
| `repeats_needed(routine, size, trials, max_gap, max_repeats, below)` | `:enough(repeats, audit)` for the first number of repeats whose worst gap is at most `max_gap`, or else `:not_enough(max_repeats, audit)`. More repeats may not meet it (see Audits). It also fails for a gap outside 0 to 1, or below the margin for luck. |

A call that fails doesn't hand your items back. That only matters for a `unique` type, since other
items are copied if you still use them. For unique ones, call `plan` and then `apply` in place of
`perform`, and check their number against `record.order.size` before an `apply` or an `undo`. Items
that say `must finish` can't be dropped at all, so `stet check` refuses to pass them to these calls.

Steps, moves, counts and an audit's findings can be fields of your own `Json` or `Bytes` types. To
keep a record, save its `moves`, and later `add` each of them to a `Record.new` of the same size.

A routine of five steps on a million items takes about 0.2 seconds. Distances are worked out in
exact integers and rounded once, so their time grows with about the cube of the size: under a
millisecond for 52 items, 0.2 seconds for 1,000, 5 seconds for 3,000 and minutes for 10,000. No size
is refused, so limit one that comes from a user. A recommendation takes a little longer, and far
longer for an extreme distance: 1e-300 takes a minute for 416 items.

## Audits
An audit shuffles a deck many times, each from its original order, and compares five signs of
leftover order with a fair deck's. **It can catch a routine that doesn't mix, but five signs can't
show that a routine is fair.** One that isn't caught may leave order of some other kind.

```stet
import random
import cards/shuffles { Step }

fn main() {
  var rng = random.new(7)
  routine = List<Step>.filled(7, :riffle(0))
  Console.print("{shuffles.audit(routine, 52, 10_000, n => rng.below(n))}")

  match shuffles.repeats_needed([:riffle(0)], 52, 10_000, 0.25, 100, n => rng.below(n)) {
    :enough(repeats, _) => Console.print("Riffle {repeats} times.")
    :not_enough(tried, _) => Console.print("{tried} riffles aren't enough.")
  }
}
```
```text
Sign                 Average  Fair deck    Gap
Neighbors              1.212      0.981  0.084
Swapped neighbors      0.805      0.981  0.073
Rising sequences      24.723     26.500  0.333
Top item's place      23.831     25.500  0.053
Bottom item's place   27.310     25.500  0.050
Worst sign: Rising sequences
Margin for luck: 0.020 in 10,000 trials
Verdict: caught
Riffle 8 times.
```

`Sign.all` lists the signs: `:neighbors`, `:swapped_neighbors`, `:rising_sequences`,
`:top_item_place` and `:bottom_item_place`. The last two are where the original top and bottom items
end, and the top place is 0.

| Call | What it gives |
|-|-|
| `audit.finding(sign)`, `audit.findings` | The sign's `tally` of the trials that gave each value from 0 to `size`, its `average`, the `fair_average` and the `gap`. |
| `audit.worst()` | The finding with the largest gap. A tie goes to the earlier sign. |
| `audit.margin()` | The margin for luck, which is 2 divided by the square root of the trials. |
| `audit.is_caught()` | Whether the worst gap is above the margin. |

The printed verdict is "caught" or "not caught by these five signs". But in four trials or fewer the
margin is at least 1, so it's "too few trials to catch anything", and `is_caught()` is false.
A tiny deck's gaps are smaller, so two items can't be caught in under 17 trials, or three in under
6, though from 5 trials on the verdict is "not caught".

The gap is the largest difference, over all values, between the share of trials at or below that
value and a fair deck's chance of that.

To find the repeats needed, **first choose the gap that you can accept, and then run enough trials
for the margin to be below it.** That's more than 4 / gap², so more than 400 for a gap of 0.1.
Repeats that meet your gap are still caught if their worst gap is above the margin. The examples
here are on 52 cards, with the seed 7.
- **Don't let the trials choose the gap.** If you allow just the margin, fewer trials can tell you
  to shuffle less. `:overhand(80)` then needs 24 repeats in 100 trials, but 53 in 10,000.
- **The answer is only the first number that meets the gap, and more repeats can be far worse.** In
  10,000 trials, `:weave(:in, 2)` meets a gap of 0.25 at 20 repeats, but 21 have a gap above 0.6. So
  audit the number that you mean to use.
- **Needing fewer repeats doesn't show that one routine mixes better than another.** A neat deal,
  at clumsiness 0, adds no chance, but it can hide leftover order from the five signs. In 10,000
  trials, `[:riffle(0), :pile_deal(5, 0)]` is no longer caught after 4 repeats, where riffles alone
  need 12. Yet those four repeats can reach at most one order in 196,000.

10,000 trials of five steps take about 0.05 seconds on 52 cards, and 0.3 on 416. An audit's memory
doesn't grow with its trials, but `repeats_needed` keeps a deck for each, at 8 bytes an item. Both
work out a fair deck exactly, which takes about as long as a distance does.

## What's proved
Shuffles:
- A routine gives back exactly the items that it was given. It doesn't fail or panic while its
  random numbers are in range.
- The record tells what happened. Making its `moves` one after another, as table_model.stet defines
  them, gives the items that `perform` or `apply` returns, and gives the record's `order`.
- `undo` restores the original order.
- No riffle or weave changes the order within either packet, wherever it comes in a routine.
- Each step makes one move, of the right kind.
- A cut is no further from the middle than its clumsiness allows.
- At clumsiness 0, no items stick together in an overhand shuffle or a deal. At 100, the whole deck
  sticks together in those steps, and in a `:riffle` step.
- Every weave cuts in the middle. At 0 it's perfect, for any number of items, and needs no random
  numbers.
- The five counts of `survivors` are the true ones for the record's order.

**No proof says that a step mixes the deck.** Which move your random numbers choose, and how likely
each move is, are only tested. That includes whether `:riffle(0)` is the ideal riffle, and which
items slip in a clumsy weave.

Recommendations and audits:
- The recommended number of riffles has a `riffle_distance` within yours, and no smaller number
  does.
- An audit shuffles by your routine once for each trial. Each sign's tally counts exactly those
  shuffles, each once and under its true value. No sign has a larger gap than the worst one.
- `repeats_needed` starts from unshuffled decks, and each repeat shuffles each deck once, in turn.
  It stops with `:enough` as soon as the worst gap is within yours, or with `:not_enough` if that
  hasn't happened by `max_repeats`. The audit that it returns tallies the decks as they then are.
- An audit or a search is refused, before any shuffle, if it has no items or no trials. So is a
  search whose allowed gap is outside 0 to 1, or below the margin for luck. Otherwise neither fails
  while its random numbers are in range.

**No proof says that the figures are right.** Working out a distance, a fair deck's chances, an
average, a gap, the margin and the verdict is only tested, and the rules above take those figures as
they come. They also only cover calls that return, and not the panics in the next section.

Throughout the package, no index is out of range and no calculation overflows. Running out of memory
or time isn't ruled out.

The proofs about items are checked for lists of text, and for random numbers that come from any
list. The package only ever swaps items, and never looks at them. To prove a rule for your own type,
put a claim on a function that calls the package, as test/own_items.sh does. That works for
`claim never panics` too, but `must not panic` refuses a file that calls `perform`, since it can't
use those proofs.

## What's checked at run time
- That each random number is in range, and that a move or a list of items fits its record.
- Three checks in the calculation of a distance, which would panic: that its numbers aren't too
  large to hold, and that its two divisions can be done.
- That the divisions for a fair deck, an average or a gap can be done, which would panic too.

## What's only tested
- The chance of each move, by trying every sequence of random numbers: cuts at every clumsiness on
  eleven decks of 2 to 203 items, and the other steps at five clumsinesses on three items.
- Which numbers `plan` and `perform` ask for and which moves they then choose, against a plain
  model at every clumsiness, and that the same numbers give the same shuffle.
- A weave's slips, against a model that moves the cards themselves, for every set of slips on up to
  10 items.
- The distances, against Bayer and Diaconis's table for 52 cards, their sum written out in full for
  up to 30, a separate exact calculation at a few sizes up to 1,200, and every possible outcome of
  the package's own riffles on small decks.
- A fair deck's chances and averages, against counting every order of up to 8 items. The chances of
  neighbors and rising sequences are also checked against their closed forms at four sizes up to
  104, and the averages at 52 and 1,200.
- An audit's averages, gaps and ties for the worst sign, against a plain model on up to 5 items, and
  a separate exact calculation on 52 and 416. Its margin, verdict and table, on examples.
- The examples above of how the repeats needed can mislead.
- That an audit and a search ask for just the numbers that their shuffles would, and which refusal
  comes first. Their times and memory were measured by hand.
- That steps, moves, counts and findings read back from JSON and bytes as they were saved. One
  routine and its moves that were saved before there were weaves still read back, and give the same
  shuffle.
- That another project can add the package, run the examples above and the demo, print moves and
  failures, undo a shuffle from saved moves, shuffle and restore a million items, and audit 416
  cards in 10,000 trials.
- That each of those programs can be released, and prints the same as when it's run. So can one that
  shuffles ten kinds of item and draws on six sources of numbers, even if it says
  `must only panic explicitly` or `must terminate`.
