# fuzzypatch
Makes a patch from two versions of a sequence, and applies it to one that has drifted since. Each hunk is looked for near its expected position, within an error budget, and is reported with its offset and error count or the reason that it was rejected. The elements can be characters, lines, bases or any other type that can be copied, and you say when two are equal.

Add it with `stet add DIR scope/fuzzypatch`, where DIR is this folder.

```stet
import scope/fuzzypatch { Growth }

fn main() {
  original = "the cat sat on the mat".bytes
  revised = "the dog sat on the red mat".bytes
  hunks = fuzzypatch.make_patch(
    original,
    revised,
    equal: (a, b) => a == b,
    context: 16,
    budget: 4,
    removal_budget: 0,
    is_separator: byte => byte == ' ',
    gap: 1,
    growth: Growth { largest_context: 200, distance: 500 },
  )

  // Meanwhile, someone else has changed the original.
  latest = "and then the cat sits on the mat".bytes
  patched = fuzzypatch.apply(latest, hunks, distance: 500, equal: (a, b) => a == b)

  Console.print(patched.items.utf8_lossy())  // and then the dog sits on the red mat
  for outcome in patched.outcomes {
    match outcome {
      :applied(place) => Console.print("moved by {place.offset}")
      :rejected(_) => Console.print("{outcome}")
    }
  }
}
```

For text that isn't ASCII, patch `text.char_list()`, so that an edit can't split a character. demo/main.stet does that for a notes app, and also moves a variant onto a revised genome.

## Making a patch
`make_patch` removes and inserts the fewest units, and returns ordinary hunks in order of position. Changes with nothing kept between them are one edit, and an edit that only inserts or only removes goes as late as it can. The same inputs always give the same patch.

| Argument | Meaning | For prose | For bases |
|-|-|-|-|
| `equal` | It's given the old element first, and needn't be symmetric or transitive. | `==` | `==`, or one that ignores case |
| `context` | How many of the old version's elements a hunk has on each side, if there are that many. | 16 | 20 |
| `budget` | Each hunk gets this, but no more than half the length of its context and removal together. | 4 | 4 |
| `removal_budget` | Optional. Each hunk gets it as it is. | 0 | 0 |
| `is_separator` | Optional. Each separator is a unit, and so is each run of other elements, so no edit splits a word. Without it, each element is a unit. | Spaces and line breaks | Leave it out |
| `gap` | Optional, and otherwise 0. Edits with at most this many kept elements between them are one hunk, which is applied or rejected whole. | 1, or 5 to span a short word | 0, or 10 to keep near changes together |
| `growth` | Optional. A hunk takes the smallest context, up to `largest_context`, at which it has no rival and no look-alike. Give it the `distance` that you'll apply the patch with. | Up to 200, at 500 | Up to 200, at 500 |

Rivals and look-alikes are exact matches that start within twice the distance of the hunk's context.
- A rival is another match of its context and removal in the old version. It could draw the hunk to the wrong place.
- A look-alike is a match of its result in the old version, or of its context and removal in the old version with just that hunk applied. It counts even at the hunk's own place. It could get a first try skipped, or a replay applied again.

If no allowed size rules out both, a hunk takes the smallest that has no rival, or else the largest.

Give prose its separators. Without them, "100" to "200" is just "1" to "2", which makes someone else's "150" into "250" even with a removal budget of 0.

## Hunks
If you already know an edit, make its hunk with `Hunk.from_edit`, or write out its fields. Either way, you can give it a `removal_budget`.

| Field | Meaning |
|-|-|
| `position` | Where the edit starts, in the sequence that the patch was made for. Other hunks don't shift it, and hunks may be in any order. |
| `remove`, `insert` | The elements to take out and to put in. |
| `before`, `after` | The context on each side. |
| `budget` | The most insertions, deletions and substitutions allowed in `before`, `remove` and `after` together. |
| `removal_budget` | Optional. The most of those errors allowed between `remove` and the stretch that it would replace. |

A hunk goes where it has the fewest errors, within `distance` elements of where it's expected, and to the nearest such place on a tie. The distance is measured to the start of its context, so its errors can carry the edit itself that much further. Repetitive data can still attract it to the wrong one, so give it enough context, and a budget well below its length.

Errors count the same in `remove` as in the context, so a hunk that changes "100" to "200" can overwrite someone else's "900". To prevent that, give it `removal_budget: 0`. It's placed and lined up just the same, and is then rejected as a conflict if it's over that budget. A hunk without one never has a conflict.

With a removal budget of 0, a hunk that only inserts and has some context must keep a neighbor. Either the element just before its place equals the last of its `before`, or the one just after equals the first of its `after`. Otherwise it's a conflict.

`equal` is given an element of a hunk and then one of the target. It needn't be symmetric or transitive, so it can have wildcards.

## Skipping hunks that are already applied
If a patch may arrive twice, or someone else may have made the same change, pass `skip_applied: true`. It's off unless you ask for it. It doesn't catch every replay, so see its limits below.

```stet
import scope/fuzzypatch { Hunk }

fn main() {
  oat = Hunk.from_edit("buy milk".bytes, 4, 4, "oat ".bytes, context: 4, budget: 4)
  latest = "Go buy oat milk".bytes
  patched = fuzzypatch.apply(latest, [oat], 50, (a, b) => a == b, skip_applied: true)

  Console.print(patched.items.utf8_lossy())  // Go buy oat milk
  Console.print("{patched.outcomes[0]}")     // rejected: already applied at offset 3
}
```

A hunk's result is its `before`, `insert` and `after` together. It's already applied if an exact copy of that starts within `distance` of where its context is expected, whatever its budgets. The nearest copy counts, and the earlier on a tie. `equal` is given the result's element first. A hunk is handled as usual in these cases, though:
- Its result is empty.
- Its own best match has no errors, and is nearer than that copy or contains all of it.
- It would be a conflict or have no match, and on a side where it has no context, that copy doesn't reach the target's end. So someone else's final "2000" isn't taken for your "200".
- There's no drift, which means that every hunk of the patch matches exactly at its position and no two edits overlap. That always gives ordinary patching's result.

## Results
`apply` returns the patched `items`, one of these `outcomes` for each hunk, and the `order` in which the applied hunks' edits appear.

| Outcome | Meaning |
|-|-|
| `:applied(place)` | The match, with its context, starts `place.offset` elements later than expected, and has `place.errors` errors. The insertion replaced `target[place.start..place.end]`. |
| `:rejected(:no_match)` | Every place within the distance is over the budget. |
| `:rejected(:out_of_range)` | No place in the target is within the distance, as when it has become much shorter. |
| `:rejected(:conflict(place))` | `target[place.start..place.end]` differs from `remove` by more than the removal budget, or that budget is 0 and an insertion has lost its neighbors. `place` is what the hunk would have had if applied, so you can show both versions. |
| `:rejected(:overlaps(i))` | Its edit collides with that of hunk `i`, which was applied ahead of it. If several were, `i` is the one whose edit comes first in the result. Hunks may share context. |
| `:rejected(:already_applied(offset))` | Only with `skip_applied`. A copy of its result starts `offset` elements later than its context was expected. |

Conflicts, and hunks that are already applied, are found first. Overlaps are then settled by taking the hunks with the fewest errors first, and those with equal errors in the order of their edits. A rejected hunk blocks no other, and isn't moved to its second-best place.

## Limits
- Elements that drift in beside a removal are kept, and are no conflict. So "100" to "200" makes "pay $100 now" into "pay $200 now", and "pay 1000 now" into "pay 2000 now", even with a removal budget of 0.
- With no context on one side, a changed element at that edge may be left. So "cat" to "dog" makes "the cab" into "the dogb". With a removal budget of 0, that's a conflict.
- One neighbor is enough for an insertion, and any equal element will do, so it can still split someone else's change. Adding "\nBuy milk" after "at 10" makes "at 10:30" into "at 10\nBuy milk:30". If every line ends in a line break, that one is a conflict.
- An insertion that has lost both neighbors isn't moved to where they are. It's a conflict if its removal budget is 0, and with a larger one or none it's applied.
- An edit to a record that has been deleted can go to a like one. If "Invoice 1042: unpaid" has gone, a patch that marks it paid can mark 1043 instead. Growth doesn't prevent that, since only an exact match is a rival. A smaller budget makes it rarer.
- A move is two hunks, and nothing ties them together. If the removal is applied and the insertion is rejected, what was moved is lost. So check the outcomes before you save the result.
- Neighboring edits can change places when what's between them has drifted, and both count as applied.
- Applying a patch twice can repeat its edits. `skip_applied` prevents most of that.
- The fewest changes aren't always the ones that were made. A rewritten passage keeps whatever happens to match, and so can a long cut or paste that has another change near it. That makes many small hunks, which a gap joins.

`skip_applied` has limits of its own. A hunk that it doesn't recognize is handled as usual, and may be applied again.
- A result that has since been changed isn't recognized, even if only its context has. The hunk above makes "buy oat silk" into "buy oat oat silk".
- That includes a change by another hunk of the same patch. A `gap` as large as the context joins such hunks. With growth, that's the largest context.
- A result that has moved beyond the distance isn't recognized, so allow for all that the patch's earlier hunks insert or remove.
- A replay isn't recognized if it shows no drift. So a patch that only adds " today" to the end of "buy milk" adds it again. Markers can prevent that, as described below.
- A hunk that has a look-alike can be skipped on its first try, or applied again on a replay. Growth only rules that out if some allowed context can, so `largest_context` has to be longer than any run that you lengthen or shorten. It only knows the old version and that one hunk, so it misses a look-alike that someone else or another hunk makes.
- Your own edit at either end can be reported as a conflict or as having no match, once something has been added beyond it. That happens to a final "100" to "200" on "200 today". It also happens to a hunk in the middle that has no context on a side.
- A hunk that would otherwise be applied with errors is skipped even if its copy stops short of the end. So with no removal budget, a final "100" to "200" is still "already applied" on "2000".

An edit at either end can have a look-alike at every size, and so can one in a run that reaches an end. To avoid that, use growth, and put a marker at both the start and the end of each version and the target. A marker has to be found nowhere else, and be a unit of its own. It only helps a hunk whose context reaches it, and the other limits above still apply.

## Releasing your program
- A program that says `must not panic` can't make patches, since the recursion has no proved limit. Stet refuses its calls of `apply` too. Say `must only panic explicitly` instead.
- An `equal` that ignores case by building lowercase text, such as `unicode.lower(a) == unicode.lower(b)`, stops your release. For ASCII, use `a.equals_no_case_ascii(b)`, and for characters, compare their `unicode.lower_char`. For other text, store a lowercase key in each element beforehand, and compare the keys.

## Cost
### Making a patch
- At worst, finding the edits takes time in proportion to the versions' length times the number of elements changed. That needs very repetitive data. Otherwise it's about (units removed) × (units inserted), and a pass over the versions for each doubling of the changes. So a long cut or paste is cheap, and two long, unrelated versions are not.
- Beyond the hunks, memory is in proportion to the length alone. It's a few numbers for each changed unit and, with separators, one for each unit.
- Growing tries up to 4 × distance places for a hunk's rivals, and twice that for its look-alikes. If it has a look-alike, that search is repeated about twice for each doubling of the added context. Most places take a comparison or two, but in very repetitive data each can take the hunk's length.

These rough times are from test/making.stet, on one core.

| Job | Time |
|-|-|
| 10 million bases with 1,000 scattered changes, growing to 200 at a distance of 500 | 0.5 s |
| The same bases, with a million of them cut and 10 other changes | 2 s |
| 10 million characters with 1,000 scattered changes, by words | 1 s |
| Two unrelated texts of 20,000 characters | 4 s |
| The same, by words | 0.3 s |

Larger changes are much slower. It takes about half a minute to replace 50,000 bases, and two minutes for 50,000 scattered changes in 5 million.

### Applying a patch
A hunk can be any length. Bitap searches for those of up to 64 elements, and for longer ones while the errors are few and the window is wider than the hunk. Otherwise a search along the diagonals of the table of edit distances finds the same place faster.
- A hunk that hasn't drifted takes time in proportion to its length.
- Any other takes about (2 × distance + length) × errors, where one that's rejected counts its whole budget.
- Once the distance covers the whole target, more costs nothing. So to search everywhere, you can pass `1 << 56`.
- Very repetitive data can also need `length` comparisons for each place that's tried, so keep the distance small for a long hunk there.
- Checking a removal budget takes at most length × that budget, and nothing if the hunk's errors are within it.
- Ordering n hunks and settling their overlaps takes about n log n, whatever their errors and however they're listed.
- Beyond the result and a few numbers for each hunk, memory follows a hunk's length and errors, and not the distance.
- `skip_applied` adds one exact search for each hunk's result, after the hunk has been placed as usual. That takes about 2 × distance + the result's length, or up to their product in very repetitive data, and memory for one result. If the hunk has an exact match, the search goes no further than that. Without the option, none of this is done.

These rough times are from test/large.stet and test/skipping.stet, on 10 million bases and one core.

| Job | Time |
|-|-|
| 100,000 hunks of 41 bases, with no drift | 0.03 s |
| The same, each moved by 300 and with one error, at a distance of 500 | 2.5 s |
| A tenth of those hunks, with `skip_applied` | 0.5 s |
| 10,000 hunks that are all skipped, each moved by 300, at a distance of 500 | 0.5 s |
| One hunk, searched for everywhere with a budget of 4 | 0.3 s |
| One hunk of a million bases, with 50 errors | 1 s |
| One hunk of 50,000 bases, rejected with a budget of 12,500 | 1.5 s |

## What's proved
These hold for every call of `apply`, with hunks of any length. Errors are counted by the definition of edit distance (matching/distance.stet), and the claims' other terms are in parts/definitions/.
- **Every hunk gets one outcome.**
- **An applied hunk is at its best place.** That's within the search distance and the budget. No place within the distance has fewer errors, and of those that tie it's the nearest, and then the earliest. Its reported errors are exactly the fewest there.
- **It replaces the right stretch.** Of the ways to line it up there with those errors, it takes the one that removes least, and then the latest. The stretch's size differs from that of `remove` by no more than the errors, and with no errors it's just those elements.
- **No applied hunk is over its removal budget,** so with 0 it removes just the elements that it names.
- **With a removal budget of 0, an insertion that has context is only applied beside one of its own neighbors,** meaning an element of the target that's equal to it. Another hunk may still remove that element, or insert there too.
- **A rejection's reason is true.**
  - `:out_of_range` means that no place in the target is within the distance.
  - `:no_match` means that some places are, and all of them are over the budget.
  - `:conflict(place)` gives the hunk's best place and stretch. It's over its removal budget there, or that budget is 0 and it's an insertion that has lost its neighbors.
  - `:overlaps(i)` means that the hunk has no conflict, but at its best place its edit collides with that of hunk `i`. That hunk was applied, and has fewer errors, or has as many and comes first. Of all such hunks, it's the first in the result.
- **A hunk is only reported as already applied if its result is exactly there,** at the reported offset. That doesn't show that anyone made the edit.
- **A hunk that would be a conflict or have no match is only skipped if that copy reaches the target's end** on each side where it has no context.
- **With `skip_applied`, a hunk is skipped just when [the rules for skipping](#skipping-hunks-that-are-already-applied) say so,** and is reported at the nearest copy of its result. Without the option, none is skipped.
- **With `skip_applied`, a hunk whose result is within the distance is never applied with errors,** unless that result is empty. If it has context on both sides, it's skipped unless it still matches exactly. One that still matches can be applied a second time, so a replay isn't proved harmless.
- **A hunk never gives way to one that matches worse.**
- **Only a real change is a conflict.** A hunk never has one if it matches exactly, if it removes something and its stretch is just those elements, if it only inserts and keeps a neighbor, or if it has no removal budget.
- **An exact match within the distance is never passed over.** The hunk is applied with no errors, unless it's skipped as already applied or another hunk is in its way. If there are several exact matches, it may not take the one that you meant.
- **The stretches that applied hunks replace never overlap.**
- **Nothing else changes.** The result is the target with each applied hunk's insertion in place of its reported stretch, so a rejected hunk changes nothing. Edits that start at one place go shortest first, then in the order that they had in the original, and then in the patch's order.
- **With no drift, the result is ordinary patching's.** If every hunk matches exactly at its position and no two edits overlap, all are applied there, with no offset and no errors, with or without `skip_applied`. Insertions at one position keep the patch's order, ahead of a removal there.
- **It ends, and doesn't panic,** unless it runs out of memory.

`Hunk.from_edit` is proved to take the context and the budgets that you ask for, and to make a hunk that gives just that edit when it's applied to the original with `==`. It checks at run time that `start..end` is inside the original, and panics if it isn't.

These hold for every call of `make_patch`. Their terms are in parts/making.stet and comparing/.
- **The patch turns the old version into the new,** so long as each element equals itself. Applied to the old version at any distance, with or without `skip_applied`, every hunk goes in with no offset and no errors. Each element of the result is the new version's, or a kept one that's equal to it.
- **The edits remove and insert the fewest units,** counted before a gap joins any. Something is kept between any two edits, and one that only inserts or only removes can't go any later.
- **No hunk splits a word,** in either version. `apply` knows nothing of words, so it can still edit part of one in a target that has changed.
- **Edits are joined just where they're within the gap,** and the hunks are in order of position.
- **A hunk's position, context and removal come from the old version,** and its insertion from the new.
- **Its context is the size that you asked for,** or with growth, the smallest from there up that has no rival and no look-alike. If there's none, it's the smallest that has no rival, or else the largest.
- **It has your budgets,** with the error budget held to half the length of its context and removal.
- **It ends, and doesn't panic,** unless it runs out of memory or stack. It recurses, but each level halves the removals or the insertions.

### Where the proofs stop
- They're for Int and Text elements under any relation that a Set of pairs can hold, so they don't lean on `equal` being symmetric or transitive (proved.stet), and for any Set of separators. `from_edit`'s round trip is for Int. Other element types run the same code, and the tests use several. An `equal` or `is_separator` of yours that panics or never ends takes the call with it.
- Your program's release proves some of them again, for your own `equal`. It's refused if that could panic on any pair, as by an overflow, and may be if it builds a text or a list.
- They assume what Stet's library says of itself. That's proved separately, except that `sort_by` and `sort_by_int` only ask for the keys of the list's own items.
- They say nothing of time, memory or the depth of the recursion.

### What's only tested
- That the definitions mean what they should. The code that's proved to meet them is also compared with a slow model, which shares nothing with them (tests/model.tests), on hunks of up to about 160 elements.
- That leaving the rejected hunks out of a patch gives the same outcomes for the others.
- That it makes no difference how hunks that edit different stretches are listed.
- That a hunk takes not much longer than a plain table of edit distances would (test/cost.stet), and that large inputs finish in good time, including a million hunks that collide (test/large.stet) and replays (test/skipping.stet).
- That a distance beyond the whole target costs nothing more (test/distance.stet).
- That making a patch agrees with its own slow model (tests/diff_model.tests), and that large versions finish in good time (test/making.stet). Its memory, and the times for 50,000 changes, were only measured by hand.
- That with room to grow and a marker at each end, a lone hunk is applied on its first try and skipped on its second, when the whole sequence has moved.
- That passages which are cut or pasted far from other changes stay whole, where that's a tie.
- An outcome's text.
- That a program which uses the package can be released, including in the ways that are advised above, and that the examples above print what they say (test/user.sh).
