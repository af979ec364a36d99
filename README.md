# fuzzypatch
Applies edits to a sequence that has drifted since they were made. Each hunk is looked for near its expected position, within an error budget, and is reported with its offset and error count or the reason that it was rejected. The elements can be characters, lines, bases or any other type that can be copied, and you say when two are equal.

Add it with `stet add DIR scope/fuzzypatch`, where DIR is this folder.

```stet
import scope/fuzzypatch { Hunk }

fn main() {
  // Replace "cat", with 4 elements of context on each side, and allow 2 errors.
  hunk = Hunk.from_edit("the cat sat".bytes, 4, 7, "dog".bytes, context: 4, budget: 2)

  drifted = "and then the cart sat down".bytes
  patched = fuzzypatch.apply(drifted, [hunk], distance: 20, equal: (a, b) => a == b)

  Console.print(patched.items.utf8_lossy())  // and then the dog sat down
  for outcome in patched.outcomes {
    match outcome {
      :applied(place) => Console.print("moved by {place.offset}")  // moved by 9
      :rejected(_) => Console.print("{outcome}")
    }
  }
}
```

For text that isn't ASCII, patch `text.char_list()`, so that an edit can't split a character. demo/main.stet does that for a notes app, and also moves a variant onto a revised genome.

## Hunks
Make one with `Hunk.from_edit`, or write out its fields. Either way, you can give it a `removal_budget`.

| Field | Meaning |
|-|-|
| `position` | Where the edit starts, in the sequence that the patch was made for. Other hunks don't shift it, and hunks may be in any order. |
| `remove`, `insert` | The elements to take out and to put in. |
| `before`, `after` | The context on each side. |
| `budget` | The most insertions, deletions and substitutions allowed in `before`, `remove` and `after` together. |
| `removal_budget` | Optional. The most of those errors allowed between `remove` and the stretch that it would replace. |

A hunk goes where it has the fewest errors, within `distance` elements of where it's expected, and to the nearest such place on a tie. The distance is measured to the start of its context, so its errors can carry the edit itself that much further. Repetitive data can still attract it to the wrong one, so give it enough context, and a budget well below its length.

Errors count the same in `remove` as in the context, so a hunk that changes "100" to "200" can overwrite someone else's "900". To prevent that, give it `removal_budget: 0`. It's placed and lined up just the same, and is then rejected as a conflict if it's over that budget. A hunk without one never has a conflict, and nor does one that only inserts.

`equal` is given an element of a hunk and then one of the target. It needn't be symmetric or transitive, so it can have wildcards.

## Results
`apply` returns the patched `items`, one of these `outcomes` for each hunk, and the `order` in which the applied hunks' edits appear.

| Outcome | Meaning |
|-|-|
| `:applied(place)` | The match, with its context, starts `place.offset` elements later than expected, and has `place.errors` errors. The insertion replaced `target[place.start..place.end]`. |
| `:rejected(:no_match)` | Every place within the distance is over the budget. |
| `:rejected(:out_of_range)` | No place in the target is within the distance, as when it has become much shorter. |
| `:rejected(:conflict(place))` | `target[place.start..place.end]` differs from `remove` by more than the removal budget. `place` is what the hunk would have had if applied, so you can show both versions. |
| `:rejected(:overlaps(i))` | Its edit collides with that of hunk `i`, which was applied ahead of it. If several were, `i` is the one whose edit comes first in the result. Hunks may share context. |

Conflicts are found first. Overlaps are then settled by taking the hunks with the fewest errors first, and those with equal errors in the order of their edits. A rejected hunk blocks no other, and isn't moved to its second-best place.

## Limits
- Elements that drift in beside a removal are kept, and are no conflict. So "100" to "200" makes "pay $100 now" into "pay $200 now", and "pay 1000 now" into "pay 2000 now", even with a removal budget of 0.
- With no context on one side, a changed element at that edge may be left. So "cat" to "dog" makes "the cab" into "the dogb". With a removal budget of 0, that's a conflict.
- Neighboring edits can change places when what's between them has drifted, and both count as applied.
- Applying a patch twice can repeat its insertions.

## Cost
A hunk can be any length. Bitap searches for those of up to 64 elements, and for longer ones while the errors are few and the window is wider than the hunk. Otherwise a search along the diagonals of the table of edit distances finds the same place faster.
- A hunk that hasn't drifted takes time in proportion to its length.
- Any other takes about (2 × distance + length) × errors, where one that's rejected counts its whole budget.
- Very repetitive data can also need `length` comparisons for each place that's tried, so keep the distance small for a long hunk there.
- Checking a removal budget takes at most length × that budget, and nothing if the hunk's errors are within it.
- Ordering n hunks and settling their overlaps takes about n log n, whatever their errors and however they're listed.
- Beyond the result and a few numbers for each hunk, memory follows a hunk's length and errors, and not the distance.

These rough times are from test/large.stet, on 10 million bases and one core.

| Job | Time |
|-|-|
| 100,000 hunks of 41 bases, with no drift | 0.03 s |
| The same, each moved by 300 and with one error, at a distance of 500 | 2.5 s |
| One hunk, searched for everywhere with a budget of 4 | 0.3 s |
| One hunk of a million bases, with 50 errors | 1 s |
| One hunk of 50,000 bases, rejected with a budget of 12,500 | 1.5 s |

## What's proved
These hold for every call of `apply`, with hunks of any length. Errors are counted by the definition of edit distance (matching/distance.stet), and the claims' other terms are in parts/definitions.stet.
- **Every hunk gets one outcome.**
- **An applied hunk is at its best place.** That's within the search distance and the budget. No place within the distance has fewer errors, and of those that tie it's the nearest, and then the earliest. Its reported errors are exactly the fewest there.
- **It replaces the right stretch.** Of the ways to line it up there with those errors, it takes the one that removes least, and then the latest. The stretch's size differs from that of `remove` by no more than the errors, and with no errors it's just those elements.
- **No applied hunk is over its removal budget,** so with 0 it removes just the elements that it names.
- **A rejection's reason is true.** `:out_of_range` means that no place in the target is within the distance, and `:no_match` that some are, and all of them are over the budget. `:conflict(place)` gives the hunk's best place and stretch, which is over its removal budget. `:overlaps(i)` means that the hunk has no conflict, and that hunk `i` was applied, collides with this hunk's edit at its best place, and has fewer errors, or has as many and comes first. Of all such hunks, it's the first in the result.
- **A hunk never gives way to one that matches worse.**
- **Only a real change is a conflict.** A hunk never has one if its stretch is just the elements that it removes, if it only inserts, or if it has no removal budget.
- **An intact copy within the distance is never passed over.** The hunk is applied with no errors, unless another is in its way. That needn't be the copy that you meant, if there are several.
- **The stretches that applied hunks replace never overlap.**
- **Nothing else changes.** The result is the target with each applied hunk's insertion in place of its reported stretch, so a rejected hunk changes nothing. Edits that start at one place go shortest first, then in the order that they had in the original, and then in the patch's order.
- **With no drift, the result is ordinary patching's.** If every hunk matches exactly at its position and no two edits overlap, all are applied there, with no offset and no errors. Insertions at one position keep the patch's order, ahead of a removal there.
- **It ends, and doesn't panic,** unless it runs out of memory.

`Hunk.from_edit` is proved to take the context and the budgets that you ask for, and to make a hunk that gives just that edit when it's applied to the original with `==`. It checks at run time that `start..end` is inside the original, and panics if it isn't.

### Where the proofs stop
- They're for Int and Text elements under any relation that a Set of pairs can hold, so they don't lean on `equal` being symmetric or transitive (proved.stet). `from_edit`'s round trip is for Int. Other element types run the same code, and the tests use several. An `equal` of yours that panics or never ends takes `apply` with it.
- They assume what Stet's library says of itself. That's proved separately, except that `sort_by` and `sort_by_int` only ask for the keys of the list's own items.
- They say nothing of time or memory.

### What's only tested
- That the definitions mean what they should. The code that's proved to meet them is also compared with a slow model, which shares nothing with them (tests/model.tests), on hunks up to three words long.
- That leaving the rejected hunks out of a patch gives the same outcomes for the others.
- That it makes no difference how hunks that edit different stretches are listed.
- That a hunk takes not much longer than a plain table of edit distances would (test/cost.stet), and that large inputs finish in good time, including a million hunks that collide (test/large.stet).
- An outcome's text.
- That a program which uses the package can be released (test/user.sh).
