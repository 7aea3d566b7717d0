# Notes

## Open questions
- **What is a "run"?** The spec could mean items that are still side by side in their old order, or
  the rising sequences of riffle theory, which may have other items between them. Both are counted.
- **What is clumsiness?** The spec gives no model. Here it's a percentage: how far a cut may miss
  the middle, and for the other moves the chance that an item sticks to the one before it.
- **Which "distance from uniform"?** Here it's total variation distance, and an ideal riffle is the
  Gilbert-Shannon-Reeds one, as in Bayer and Diaconis's "seven shuffles" paper.

## Rules that must always hold
1. A routine gives back exactly the items that I gave it, with none lost and none doubled.
2. Reversing the record puts my items back in their original order.
3. A riffle never changes the order within either packet.
4. The recommended number of riffles meets my distance, and no smaller number does.
5. The same random numbers give the same shuffle, and the record tells what really happened.
6. The counts of runs and neighbors, and the distances, are the true ones.
