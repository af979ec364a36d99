# Notes

## Open questions about the spec
- **Is the error budget one number for the patch, or one for each hunk?** Each hunk has its own, which covers both readings.
- **May applied hunks share context?** Yes. Only the stretches that they replace must not overlap. Otherwise two nearby edits that ordinary patching accepts would be rejected with no drift.
- **Does one hunk's offset move the search for the next, as in GNU patch?** No. Each is looked for around its own position, so an offset is never more than the search distance, and one stray hunk can't drag others after it.
- **Should a hunk be rejected if the elements that it removes have changed?** It isn't, while that's within its budget. So changing "100" to "200" overwrites someone else's "900", with one error. The alternative is a separate budget for those elements.
- **Should a hunk that has already been applied be recognized?** It isn't. Inserting "oat " in "buy oat milk" again gives "buy oat oat milk", if that's within its budget. The alternative is a rejection of its own.
- **With no context on one side, is a changed element at that edge part of what's removed?** Usually not, since removing less wins a tie. So "cat" to "dog" makes "cab" into "dogb" at the very end of the sequence, and into "dog" anywhere that has context. The alternative risks removing someone else's element.
- **Must neighboring edits stay in order?** Only if they land at one point. Each hunk is lined up by itself, so where the elements between two edits have drifted, the edits can change places, and both count as applied. The alternative is to reject one.

## Rules that must always hold
1. If my sequence hasn't drifted, I get exactly what ordinary patching gives.
2. No hunk is applied with more errors than its budget, or further away than my search distance.
3. A hunk goes to the place with the fewest errors, and to the nearest of those. It's only rejected as unmatched if no place is within its budget.
4. Applied hunks never overlap.
5. I get a report on every hunk: its offset and error count, or why it was rejected.
6. Nothing changes but what the applied hunks report, so a rejected hunk changes nothing.
7. A hunk is only rejected as an overlap by an applied hunk that collides with it and has no more errors.
8. A patch of 100,000 hunks takes about as long as placing and sorting its hunks does, whatever their errors and however they're listed.

## Other rules
- Of two matches that are equally good and equally near, the earlier one wins.
- If a match can be aligned in several ways with the fewest errors, the edit takes the one that removes least, and then the latest. So elements that drifted in beside the removed ones are kept, those among them are removed, and an insertion goes after any that drifted in at its place.
- An insertion may touch either end of another hunk's removal, but overlaps it if it falls inside.
- Edits that start at one place are taken shortest first, so insertions there are all applied, ahead of a removal. Edits of the very same stretch go in the order that they had in the original (by position, and then shortest first), and then in the patch's order.
- A hunk whose elements have already been removed is still applied if that's within its budget, and its insertion is made. So applying a patch twice can repeat its insertions.
