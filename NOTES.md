# Notes

README.md explains the terms that are used here.

## Rules that must always hold

### Applying a patch
1. If my sequence hasn't drifted, I get exactly what ordinary patching gives. Nothing is skipped then, even if I asked for skipping.
2. A hunk goes to the place within my search distance that has the fewest errors, and to the nearest of those. It's never applied with more errors than its budget, and is only rejected as unmatched if no place is within that.
3. No applied hunk is over its removal budget, so with 0 it removes just the elements that it names. With 0, an insertion that has context is only applied beside one of its own neighbors. Nothing else is a conflict.
4. A hunk is only skipped if I asked for skipping, and its result is exactly there, at the reported offset. If it would be a conflict or have no match, that copy also has to reach the target's end on each side where the hunk has no context.
5. Applied hunks never overlap. A hunk is only rejected as an overlap by an applied hunk that collides with it and has no more errors, so one that's skipped or otherwise rejected blocks no other.
6. I get a report on every hunk: its offset and error count, or why it was rejected. Nothing changes but what the applied hunks report, so a hunk that's skipped or otherwise rejected changes nothing.

### Making a patch
7. If I make a patch from two versions and apply it to the old one, at any distance, every hunk is applied with no offset and no errors, and I get the new version, so long as each element equals itself. The elements outside the hunks are the old version's own.
8. Before edits are joined, no way changes fewer units, and no edit splits a word.
9. With growth, a hunk has no rival and no look-alike if any allowed context achieves that.

### Cost
10. A patch of 100,000 hunks takes about as long as placing and sorting its hunks does, whatever their errors and however they're listed.
11. Once my distance covers the whole target, more costs nothing.
12. At worst, finding the edits takes time in proportion to the versions' length times the number of elements changed, and memory in proportion to their length alone.

## Other rules

### Applying a patch
- Elements that have drifted in among those that a hunk removes are removed with them. An insertion goes after any that have drifted in at its place.
- A hunk whose elements have already been removed is still applied if that's within its budget and any removal budget, and its insertion is made, unless it's skipped.
- A hunk that removes nothing counts as an insertion, even if it inserts nothing.
- The target's start or end is never a neighbor, even on a side where the hunk has no context.
- An insertion may touch either end of another hunk's removal, but overlaps it if it falls inside.

### Making a patch
- An edit that meets the next one by going as late as it can becomes one with it.
- A separator and a word of one element are equal units if my equality says so.
- In looking for a rival or a look-alike, my equality is given the hunk's element first, as it is when the patch is applied.
- A rival may overlap the hunk.
- A hunk with no context and no removal matches everywhere, so it has a rival unless the distance is 0 or the old version is empty. An empty result matches everywhere too, so it's always a look-alike.
