# Reviews

## 2027-01-08, at af0b078: no bug found
I called the package from other projects, and compared it with a separate model in exact fractions.
Every answer matched, to the last bit. The model follows NOTES.md on slips (see 1 below).
- 10,000 routines of all five steps on 0 to 257 items, at any clumsiness and with up to 2^56 piles:
  the items, the numbers asked for, the counts, undo, replay, and saving as JSON and bytes.
- 1,000 audits and 500 searches, including ties and sources that repeat one number, and fair decks
  of up to 416. 1,951 distances, down to those that round to 0, and 240 recommendations at, just
  above and just below a distance.
- Bad and failing random numbers, distances that are NaN or infinite, saved steps and moves that are
  out of range, and items that are equal, NaN or can't be copied.
- 101 routines and their moves, saved by the package before and after weaves were added. The JSON
  and bytes are the same, and a user's `stet accept` takes the upgrade.
- Five million items, 100,000 steps, and an audit of a million trials, whose memory didn't grow.
  The times fit README.md's.

### For the owner to decide
1. **A clumsy weave isn't quite the ticket's** (the open question in NOTES.md). An out weave at 20
   of A B C D E F, with the numbers 0, 0, 99, 99 and 99, gives D A B E C F. The ticket's words give
   D B A E C F, which breaks SPEC.md's rule about packets, so both can't hold. The choice changes
   the advice that a game maker gets. These are the repeats of an out weave needed for a gap of 0.1,
   on 52 cards in 2,500 trials, from one run each:

   | Clumsiness | 5 | 20 | 50 | 90 |
   |-|-|-|-|-|
   | The package | 56 | 15 | 10 | 9 |
   | A model of the ticket's words | 53 | 14 | 8 | 13 |

   Decide soon: once users have saved routines with weaves, a change would alter their shuffles.
2. **An audit of four trials or fewer can't catch anything,** since its margin is at least 1. An
   empty routine on 52 cards in 4 trials prints "not caught by these five signs", beside gaps of
   1.000. That follows your rule, but the verdict could say that there were too few trials.
3. **Allowing just the margin, as README.md suggests, gives fewer repeats for fewer trials.** On 52
   cards, `:overhand(80)` needs 24 repeats in 100 trials, and 53 in 10,000. Those answers are right,
   but a user could take the first for a mixed deck.

I also tried two gaps that you've already settled, and they're as documented. A failed call doesn't
hand back items that can't be copied. Exact answers can be slow: an audit of 10,000 items took 141
seconds for one trial, and a recommendation for 416 items at 1e-300 took 43.
