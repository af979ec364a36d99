# Notes

## Open questions about the spec
None.

## Rules that must always hold
1. If my sequence hasn't drifted, I get exactly what ordinary patching gives, even if I asked to skip hunks that are already applied.
2. No hunk is applied with more errors than its budget, or further away than my search distance.
3. A hunk goes to the place with the fewest errors, and to the nearest of those. It's only rejected as unmatched if no place is within its budget.
4. Applied hunks never overlap.
5. I get a report on every hunk: its offset and error count, or why it was rejected.
6. Nothing changes but what the applied hunks report, so a rejected hunk changes nothing.
7. A hunk is only rejected as an overlap by an applied hunk that collides with it and has no more errors.
8. A patch of 100,000 hunks takes about as long as placing and sorting its hunks does, whatever their errors and however they're listed.
9. No applied hunk is over its removal budget, so with 0 it removes just the elements that it names. With 0, an insertion that has context is only applied beside one of its own neighbors. Nothing else is a conflict.
10. If I make a patch from two versions and apply it to the old one, at any distance, every hunk is applied with no offset and no errors, and I get the new version, so long as each element equals itself. Kept elements outside the hunks stay as the old version had them.
11. Before edits are joined, no way changes fewer units, and no edit splits a word.
12. At worst, finding the edits takes time in proportion to the versions' length times the number of elements changed, and memory in proportion to their length alone.
13. A hunk is only reported as already applied if I asked to skip such hunks, and its result (its before, insertion and after together) is exactly there, at the reported offset.
14. A hunk that's already applied changes nothing, and blocks no other.
15. With growth, a hunk has no rival and no look-alike if any allowed context achieves that.
16. A hunk that would be a conflict or have no match is only skipped if its result reaches the target's end on each side where it has no context.
17. Once my distance covers the whole target, more costs nothing.

## Other rules
- One hunk's offset doesn't move the search for the next, as it does in GNU patch. So one stray hunk can't drag others after it.
- Of two matches that are equally good and equally near, the earlier one wins.
- If a match can be aligned in several ways with the fewest errors, the edit takes the one that removes least, and then the latest. So elements that drifted in beside the removed ones are kept, those among them are removed, and an insertion goes after any that drifted in at its place.
- A hunk is placed and lined up without regard to its removal budget. If it's then a conflict, it takes no part in settling overlaps.
- A hunk that removes nothing counts as an insertion, even if it inserts nothing. A side on which it has no context is never a neighbor that it keeps, even at the target's end.
- An insertion may touch either end of another hunk's removal, but overlaps it if it falls inside.
- Edits that start at one place go shortest first, so insertions there come ahead of a removal. Edits of the very same stretch go in the order that they had in the original (by position, and then shortest first), and then in the patch's order.
- A hunk whose elements have already been removed is still applied if that's within its budget and any removal budget, and its insertion is made, unless it's skipped as already applied.
- With `skip_applied`, a hunk is already applied if an exact copy of its result starts within the distance, whatever its budgets. The nearest copy counts, and the earlier on a tie. An empty result never counts. One exception is a hunk whose best match has no errors, and is nearer than that copy or contains all of it. The other is in rule 16, for which only the nearest copy counts, even if another reaches the end.
- Nothing is skipped if there's no drift, which means that every hunk matches exactly at its position and no two edits overlap. Otherwise even a hunk that matches at its position can be skipped.
- There's no limit on the work that a patch may take.
- An edit that only inserts or only removes goes as late as it can, even if it then meets the next edit and becomes one with it.
- A gap is counted in elements, also when the units are words.
- A separator and a word of one element are equal units if my equality says so.
- In looking for a rival or a look-alike, my equality is given the hunk's element first, as it is when the patch is applied. A rival may overlap the hunk.
- A hunk with no context and no removal matches everywhere, so it has a rival unless the distance is 0 or the old version is empty. An empty result matches everywhere too, so it's always a look-alike.
