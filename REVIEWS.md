# Reviews

## 2027-01-08, at dc0e4bf: one bug
I looked where the review below didn't, from other projects, with stet 20270105-b000e3838.

### Bug: a program that shuffles with the package can't be released
**Input.** In an empty folder, run `stet new . tool empty`, and add the package as README.md says.
Put either of README.md's examples in src/main.stet, or just this, and run `stet release`:

```stet
import cards/shuffles

fn main() {
  Console.print("{shuffles.perform<Int>([:riffle(0)], [1, 2], _ => 0).items}")
}
```

**The right answer** is a release in out/main. SPEC.md asks for a package that other programs
import, and `stet release` is how they ship. README.md only warns about a caller that says
`must not panic`, and these have no `must` line.

**What it did.** Nothing was built:

```text
deps/cards.shuffles/records.stet:68:3: error: unproved: This call may not satisfy a `require`
clause, and `must only panic explicitly` covers it. This is in package `cards/shuffles`. Its author
needs to fix it.
```

- It happens to callers of `perform`, of `repeats_needed`, and of `plan` followed by `apply`. So it
  also stops the demo once it's moved to another project, and the program with its own claims in
  test/another_project.sh.
- It's the same with `--fresh`, `--thorough` or `--lib js`, after `stet prove deps`, and with the
  archive that `stet publish` writes. It's there at 0610535 too, before audits and weaves.
- Nothing warns earlier. The caller's `stet check`, `stet prove` and `stet build` pass, and so does
  the package's own `stet release`. No test releases a caller.
- Small callers of `audit`, `fair_deck`, the distances, `plan` with `undo` or `survivors`, and
  `apply` on a `Record.new` do release. So does one that picks its items by a plan's `order`.

### For the owner to decide
The three points in the review below are still open. These two follow your rules, but could mislead.

4. **A deal between riffles hides their order from the five signs.** On 52 cards in 10,000 trials,
   allowing just the margin, `[:riffle(0)]` needs 11 to 13 repeats over ten seeds. But
   `[:riffle(0), :pile_deal(5, 0)]` needs 4 (5 for one seed), and is then "not caught". A neat deal
   leaves nothing to chance, so four repeats can reach at most 2^208 orders, or one in 196,000 of
   them all. An audit of 100,000 trials catches it. README.md says that an audit can't show
   fairness, but not that so ordinary a routine gets through, or that comparing repeats favors it.
5. **More repeats than are needed can be far worse.** On 52 cards in 10,000 trials with the seed 7,
   `[:weave(:in, 2)]` meets a gap of 0.25 at 20 repeats. An audit of 21 has a gap of 0.63, and one
   of 26 has 0.86, since 26 perfect in weaves reverse the deck. "Repeats needed: 20" reads as "20 or
   more", and nothing says otherwise.

### What held
- JavaScript, Wasm, `stet build` and `--dev` gave the same output, byte for byte, for 1,000 seeds of
  shuffles, audits, searches, distances, fair decks and saved data. The bug kept a release out of
  that comparison.
- A saved game was refused when cut short at any byte, in JSON and in bytes. With any one byte
  changed, it was refused, or else replayed and undid with no panic or lost item. Clumps whose sum
  would wrap around to the deck's size are refused.
- 200 searches in tasks at once, with sources that wait, matched the same searches made in turn. A
  source that itself shuffles, a deck of records, and a record's moves added to itself all worked.
- A caller couldn't forge or decode a record, or edit a record or an audit.
- Twenty ideal riffles were caught by luck in 3 of 6,200 audits.
- Times stayed in proportion as I changed one argument: the riffles (up to 1,200), the piles (up to
  a billion), the kind of step, and the repeats (up to 1,000).

## 2027-01-08, at af0b078: no bug found
I called the package from other projects, and compared it with a separate model in exact fractions.
Every answer matched, to the last bit. The model follows NOTES.md on slips (see 1 below).
- 10,000 routines of all five steps on 0 to 257 items, at any clumsiness and with up to 2^56 piles:
  the items, the numbers asked for, the counts, undo, replay, and saving as JSON and bytes.
- 1,000 audits and 500 searches, including ties and sources that repeat one number, and fair decks
  of up to 416. 1,951 distances, down to those that round to 0, and 240 recommendations at, just
  above and just below a distance.
- Bad and failing random numbers, distances that are NaN or infinite, saved steps and moves that are
  out of range, and items that are equal, NaN or can't be copied.
- 101 routines and their moves, saved by the package before and after weaves were added. The JSON
  and bytes are the same, and a user's `stet accept` takes the upgrade.
- Five million items, 100,000 steps, and an audit of a million trials, whose memory didn't grow.
  The times fit README.md's.

### For the owner to decide
1. **A clumsy weave isn't quite the ticket's** (the open question in NOTES.md). An out weave at 20
   of A B C D E F, with the numbers 0, 0, 99, 99 and 99, gives D A B E C F. The ticket's words give
   D B A E C F, which breaks SPEC.md's rule about packets, so both can't hold. The choice changes
   the advice that a game maker gets. These are the repeats of an out weave needed for a gap of 0.1,
   on 52 cards in 2,500 trials, from one run each:

   | Clumsiness | 5 | 20 | 50 | 90 |
   |-|-|-|-|-|
   | The package | 56 | 15 | 10 | 9 |
   | A model of the ticket's words | 53 | 14 | 8 | 13 |

   Decide soon: once users have saved routines with weaves, a change would alter their shuffles.
2. **An audit of four trials or fewer can't catch anything,** since its margin is at least 1. An
   empty routine on 52 cards in 4 trials prints "not caught by these five signs", beside gaps of
   1.000. That follows your rule, but the verdict could say that there were too few trials.
3. **Allowing just the margin, as README.md suggests, gives fewer repeats for fewer trials.** On 52
   cards, `:overhand(80)` needs 24 repeats in 100 trials, and 53 in 10,000. Those answers are right,
   but a user could take the first for a mixed deck.

I also tried two gaps that you've already settled, and they're as documented. A failed call doesn't
hand back items that can't be copied. Exact answers can be slow: an audit of 10,000 items took 141
seconds for one trial, and a recommendation for 416 items at 1e-300 took 43.
