# fuzzypatch
This package carries your changes to a sequence onto a copy that someone else has changed in the meantime. A notes app can use it to replay offline edits, and a genetics tool to move edits onto a revised reference. The elements can be characters, lines, bases or any other type that can be copied, and you say when two are equal.

Add it with `stet add DIR scope/fuzzypatch`, where DIR is this folder.

## Making and applying a patch
`make_patch` compares an old version with a new one, and returns a patch, which is a list of hunks. A **hunk** is one edit. It says which elements to remove, which to insert and at what position. It also has some **context**, which is the elements just before and after the edit.

`apply` makes those edits in a **target**, which may have **drifted**, or changed, from the old version. It looks for each hunk's context and removal within a **distance** of where they used to be. The match needn't be exact. Each element that's been added, lost or replaced in it is one **error**, and a hunk's **budget** is the most errors that it will accept. How far the match has moved is its **offset**.

A hunk that can't be applied is **rejected**, and the others still go in. It may have no match, or its edit may overlap another hunk's. It may also be a **conflict**, which means that someone else has changed the very part that it edits. You only get conflicts if you give a **removal budget**, which limits the errors in what a hunk removes.

```stet
import scope/fuzzypatch { Growth, Hunk }

fn main() {
  hunks = fuzzypatch.make_patch(
    "the cat sat on the mat".bytes,
    "the dog sat on the red mat".bytes,
    equal: (a, b) => a == b,
    context: 16,
    budget: 4,
    removal_budget: 0,  // Don't overwrite anyone's change.
    is_separator: byte => byte == ' ' or byte == '\n',  // Edit whole words.
    gap: 1,  // Make one hunk of edits that are one element apart.
    growth: Growth { largest_context: 200, distance: 500 },  // Add context where the text repeats.
  )

  // Meanwhile, two other people have changed their copies of the old version.
  merge(hunks, "and then the cat sits on the mat".bytes)
  merge(hunks, "the cow sat on the mat".bytes)
}

fn merge(hunks: [Hunk<u8>], target: [u8]) {
  patched = fuzzypatch.apply(target, hunks, distance: 500, equal: (a, b) => a == b)
  for i, outcome in patched.outcomes {
    match outcome {
      :applied(place) => Console.print("Hunk {i} moved by {place.offset}.")
      :rejected(:conflict(place)) => {
        theirs = target[place.start..place.end].utf8_lossy()
        Console.print("Hunk {i} wants {hunks[i].insert.utf8_lossy()}, but they wrote {theirs}.")
      }
      :rejected(_) => Console.print("Hunk {i} was {outcome}.")
    }
  }

  if patched.outcomes.all(outcome => outcome is :applied(_)) {
    Console.print("Merged: {patched.items.utf8_lossy()}")
  } else {
    Console.print("This one has to be merged by hand.")
  }
}
```

It prints this:

```text
Hunk 0 moved by 9.
Hunk 1 moved by 9.
Merged: and then the dog sits on the red mat
Hunk 0 wants dog, but they wrote cow.
Hunk 1 moved by 0.
This one has to be merged by hand.
```

Always check the outcomes before you save `patched.items`, since half a patch can be worse than none. Even a patch that's applied whole can go wrong, as [Limits](#limits) explains.

For text that isn't ASCII, patch `text.char_list()`, so that an edit can't split a character. demo/main.stet does that for a notes app, and also moves a variant onto a revised genome.

## What's proved and what's only tested
These are proved, for sequences and hunks of any length:
- **With no drift, you get ordinary patching.** No drift means that every hunk matches exactly at its position, and no two edits overlap. All are then applied there, with no offset and no errors.
- **A patch turns the old version into the new,** so long as each element equals itself. It shows no drift there, at any distance. Each element that you get is the new version's, or an old one that's equal to it.
- **Every hunk gets one outcome, and a rejection's reason is true.**
- **No hunk is applied beyond the distance, its budget or its removal budget.** So with a removal budget of 0, it removes just the elements that it names.
- **The edits of applied hunks never overlap, and nothing else changes.** So a rejected hunk changes nothing.
- **`apply` and `make_patch` end, and don't panic,** unless they run out of memory, or `make_patch` out of stack. It recurses, but each level halves the removals or the insertions.
- **They follow the detailed rules** for [applying](#rules-for-applying-a-patch) and for [making](#rules-for-making-a-patch) a patch.

The claims are in fuzzypatch.stet, and their terms are defined in parts/definitions/, parts/making.stet, comparing/ and matching/. The proofs have limits.
- They don't show that a hunk lands where you meant it to, or that it's harmless to apply a patch twice. They say nothing of time, memory or the depth of the recursion.
- They're for Int and Text elements, with any equality that a Set of pairs can hold and any Set of separators between words (proved.stet). Other element types run the same code, and the tests use several. An `equal` or `is_separator` of yours that panics or never ends takes the call with it.
- They assume what Stet's library says of itself. That's proved separately, except that `sort_by` and `sort_by_int` only ask for the keys of the list's own items.

These are only tested:
- The proofs' definitions mean what they should. For that, the code is compared with slow models that share nothing with them. tests/model.tests models applying, for hunks of up to about 160 elements, and tests/diff_model.tests models making.
- Leaving the rejected hunks out of a patch gives the same outcomes for the others, and it makes no difference how hunks that edit different parts are listed.
- Passages that are cut or pasted far from other changes stay whole, where that's a tie.
- With room to add context and a unique element at each end, a lone hunk is applied on its first try and recognized on its second, when the whole sequence has moved.
- Large inputs finish in good time, including a million hunks that collide. A hunk takes not much longer than a plain table of edit distances would, and a distance beyond the whole target costs nothing more. The scripts in test/ check those, but the memory for making a patch, and the times for 50,000 changes, were only measured by hand.
- An outcome prints as it should.
- A program that uses the package can be released, including in the ways that are advised below, and this page's examples print what they say (test/user.sh).

## Rules for applying a patch
### Hunks
If you already know an edit, you can write out its hunk's fields.

| Field | Meaning |
|-|-|
| `position` | Where the edit starts, in the old version. Other hunks don't shift it, and hunks may be in any order. |
| `remove`, `insert` | The elements to take out and to put in. |
| `before`, `after` | The context on each side. |
| `budget` | It covers `before`, `remove` and `after` together. |
| `removal_budget` | Optional. It covers the errors between `remove` and the **stretch** of the target that it would replace. |

Or call `Hunk.from_edit(original, start, end, insert, context, budget)`, which also takes a `removal_budget`. The hunk has the context and budgets that you ask for, and gives just that edit when it's applied to the original with `==`, though that last part is only proved for Int. It checks at run time that `start..end` is inside the original, and panics if not.

### Placing
- A hunk goes to the place within the distance where it has the fewest errors. On a tie it takes the nearest, and then the earliest.
- Each hunk is looked for in the unpatched target, so one hunk's offset doesn't move the search for the next. The distance is measured to the start of its context, so its errors can carry the edit itself that much further.
- Of the ways to line it up there with those errors, it takes the one that removes least, and then the latest. The stretch's size differs from that of `remove` by no more than the errors, and with no errors it's just those elements.
- `equal` is given an element of a hunk and then one of the target. It needn't be symmetric or transitive, so it can have wildcards.

### Conflicts
A removal budget has no say in placing. A hunk is then a conflict in just two cases, and never if it matches exactly.
- Its stretch is over its removal budget.
- That budget is 0, it only inserts, and it has context but has lost both its **neighbors**. It keeps a neighbor if the target's element just before its place equals the last of its `before`, or the one just after equals the first of its `after`.

### Skipping
If a patch may arrive twice, or someone else may have made the same change, pass `skip_applied: true`. Without that, no hunk is skipped.

```stet
import scope/fuzzypatch { Hunk }

fn main() {
  oat = Hunk.from_edit("buy milk".bytes, 4, 4, "oat ".bytes, context: 4, budget: 4)
  latest = "Go buy oat milk".bytes
  patched = fuzzypatch.apply(latest, [oat], 50, (a, b) => a == b, skip_applied: true)

  Console.print(patched.items.utf8_lossy())  // Go buy oat milk
  Console.print("{patched.outcomes[0]}")     // rejected: already applied at offset 3
}
```

A hunk's **result** is its `before`, `insert` and `after` together. The hunk is skipped as already applied if an exact copy of that starts within the distance of where its context is expected, whatever its budgets. Only the nearest copy counts, and the earlier on a tie. A hunk is handled as usual in these cases, though:
- Its result is empty.
- Its own best match has no errors, and is nearer than that copy or contains all of it.
- It would be a conflict or have no match, and on a side where it has no context, that copy doesn't reach the target's end. So someone else's final "2000" isn't taken for your "200".
- The whole patch has no drift.

So a hunk whose result isn't empty, and is within the distance, is never applied with errors. If it has context on both sides, it's skipped unless it still matches exactly.

### Overlaps and order
Edits go in the order of their stretches' starts. Those that start at one place go shortest first, then in the order that they had in the old version (by position, and then shortest first), and then in the patch's order.

Overlaps are settled last, among the hunks that haven't been rejected or skipped. Those with the fewest errors go first, and those with equal errors in the order of their edits. A hunk is rejected if its stretch overlaps that of one that's been kept, so it never gives way to a worse match. Hunks may share context. A rejected hunk blocks no other, and isn't moved to its second-best place.

### Outcomes
`apply` returns the patched `items`, one of these `outcomes` for each hunk, and the `order` in which the applied hunks' edits appear.

| Outcome | Meaning |
|-|-|
| `:applied(place)` | The match, with its context, starts `place.offset` elements later than expected, and has `place.errors` errors. The insertion replaced `target[place.start..place.end]`. |
| `:rejected(:no_match)` | Some places are within the distance, but all of them are over the budget. |
| `:rejected(:out_of_range)` | No place in the target is within the distance, as when it has become much shorter. |
| `:rejected(:conflict(place))` | `place` is what the hunk would have had if it were applied. |
| `:rejected(:overlaps(i))` | Hunk `i` was applied ahead of it, and is in its way. If several are, `i` is the one whose edit comes first. |
| `:rejected(:already_applied(offset))` | It was skipped. The copy of its result starts `offset` elements later than its context was expected. |

## Rules for making a patch
`make_patch` compares the versions in **units**. Each element that passes `is_separator` is a unit, and so is each run of other elements, so no edit splits a word in either version. Without `is_separator`, each element is a unit.

It removes and inserts the fewest units, counted before `gap` joins any edits. Changes with nothing kept between them are one edit, and an edit that only inserts or only removes goes as late as it can. The hunks are in order of position. Their context and removals come from the old version, and their insertions from the new.

| Argument | Meaning |
|-|-|
| `equal` | It's given the old element first, and needn't be symmetric or transitive. |
| `context` | How many elements a hunk has on each side, if there are that many. |
| `budget` | Each hunk gets this, but no more than half the length of its context and removal together. |
| `removal_budget` | Optional. Each hunk gets it as it is. |
| `gap` | Optional, and otherwise 0. Edits with at most this many kept elements between them are one hunk, which is applied or rejected whole. It counts elements even if the units are words. |
| `growth` | Optional. It lets a hunk take more context, up to `largest_context`. Give it the `distance` that you'll apply the patch with. |

Growth looks for two kinds of exact match, which start within twice the distance of the hunk's context.
- A **rival** is another match of its context and removal in the old version. It could draw the hunk to the wrong place.
- A **look-alike** is a match of its result in the old version, or of its context and removal in the old version with just that hunk applied. It counts even at the hunk's own place. It could get the hunk skipped on its first try, or applied again on a second.

A hunk takes the smallest allowed context that has neither. If there's none, it takes the smallest that has no rival, or else the largest.

## Choosing settings
For prose, use the first example's settings. A gap of 5 also spans a short word. For bases, take a context of 20, leave out `is_separator`, and use a gap of 0, or 10 to keep near changes together. Their `equal` may ignore case.

- Repetitive data can attract a hunk to the wrong place, even an exact match that you didn't mean. So give it enough context, and a budget well below its length.
- Without a removal budget, errors count the same in `remove` as in the context, so a hunk that changes "100" to "200" can overwrite someone else's "900".
- Give prose its separators. Without them, "100" to "200" is just "1" to "2", which makes someone else's "150" into "250" even with a removal budget of 0.

## Limits
### Merging with someone else's changes
- Elements that drift in beside a removal are kept, and are no conflict. So "100" to "200" makes "pay $100 now" into "pay $200 now", and "pay 1000 now" into "pay 2000 now", even with a removal budget of 0. `apply` knows nothing of words, so it can edit part of one like that.
- With no context on one side, a changed element at that edge may be left. So "cat" to "dog" makes "the cab" into "the dogb". With a removal budget of 0, that's a conflict.
- One neighbor is enough for an insertion, and any equal element will do, so it can still split someone else's change. Adding "\nBuy milk" after "at 10" makes "at 10:30" into "at 10\nBuy milk:30". If every line ends in a line break, that one is a conflict. Another hunk may also remove the neighbor, or insert there too.
- An insertion that has lost both neighbors isn't moved to where they are. Unless its removal budget is 0, it's applied without them.
- An edit to a record that has been deleted can go to a like one. If "Invoice 1042: unpaid" has gone, a patch that marks it paid can mark 1043 instead. Growth doesn't prevent that, since only an exact match is a rival. A smaller budget makes it rarer.
- A move is two hunks, and nothing ties them together. If the removal is applied and the insertion is rejected, what was moved is lost.
- Nearby edits can change places when what's between them has drifted, and both count as applied.
- The same inputs always give the same patch, but the fewest changes aren't always the ones that were made. A rewritten passage keeps whatever happens to match, and so can a long cut or paste that has another change near it. That makes many small hunks, which a gap joins.

### A patch that arrives twice
Applying a patch again, which is a **replay**, can repeat its edits. `skip_applied` prevents most of that, but a hunk that it doesn't recognize is handled as usual. And finding a hunk's result doesn't show that anyone made the edit.
- A result that has since been changed isn't recognized, even if only its context has. The hunk that adds "oat " makes "buy oat silk" into "buy oat oat silk".
- That includes a change by another hunk of the same patch. A `gap` as large as the context joins such hunks. With growth, that's the largest context.
- A result that has moved beyond the distance isn't recognized, so allow for all that the patch's earlier hunks insert or remove.
- A replay isn't recognized if it shows no drift. So a patch that only adds " today" to the end of "buy milk" adds it again.
- Growth only rules out a look-alike if some allowed context can, so `largest_context` has to be longer than any run that you lengthen or shorten. It only knows the old version and that one hunk, so it misses a look-alike that someone else or another hunk makes.
- Your own edit at either end can be reported as a conflict or as having no match, once something has been added beyond it. That happens to a final "100" to "200" on "200 today". It also happens to a hunk in the middle that has no context on a side.
- A hunk that would otherwise be applied with errors is skipped even if its copy stops short of the end. So with no removal budget, a final "100" to "200" is still "already applied" on "2000".

An edit at either end, like that " today", can have a look-alike at every size, and so can one in a run that reaches an end. To avoid that, use growth, and put a **marker** at both the start and the end of each version and the target. A marker is an element that's found nowhere else, and is a unit of its own. It only helps a hunk whose context reaches it, and the other limits above still apply.

### Releasing your program
- A program that says `must not panic` can't make patches, since the recursion has no proved limit. Stet refuses its calls of `apply` too. Say `must only panic explicitly` instead.
- Your release proves some of the package's claims again, for your own `equal`. It's refused if that could panic on any pair, as by an overflow, and may be if it builds a text or a list.
- So ignoring case by `unicode.lower(a) == unicode.lower(b)` stops your release. For ASCII, use `a.equals_no_case_ascii(b)`, and for characters, compare their `unicode.lower_char`. For other text, store a lowercase key in each element beforehand, and compare the keys.

## Cost
There's no limit on the work that a call may take.

### Making a patch
- At worst, finding the edits takes time in proportion to the versions' length times the number of elements changed. That needs very repetitive data. Otherwise it's about (units removed) × (units inserted), and a pass over the versions for each doubling of the changes. So a long cut or paste is cheap, and two long, unrelated versions are not.
- Beyond the hunks, memory is in proportion to the length alone. It's a few numbers for each changed unit and, with separators, one for each unit.
- Growing tries up to 4 × distance places for a hunk's rivals, and twice that for its look-alikes. If it has a look-alike, that search is repeated about twice for each doubling of the added context. Most places take a comparison or two, but in very repetitive data each can take the hunk's length.

These rough times are from test/making.stet, on one core.

| Job | Time |
|-|-|
| 10 million bases with 1,000 scattered changes, growing to 200 at a distance of 500 | 0.5 s |
| The same bases, with a million of them cut and 10 other changes | 2 s |
| 10 million characters with 1,000 scattered changes, by words | 1 s |
| Two unrelated texts of 20,000 characters | 4 s |
| The same, by words | 0.3 s |

Larger changes are much slower. It takes about half a minute to replace 50,000 bases, and two minutes for 50,000 scattered changes in 5 million.

### Applying a patch
A hunk can be any length. Those of up to 64 elements are found by the Bitap algorithm, and longer ones by that or a faster search that finds the same place (matching/search.stet).
- A hunk that hasn't drifted takes time in proportion to its length.
- Any other takes about (2 × distance + length) × errors, where one that's rejected counts its whole budget.
- Once the distance covers the whole target, more costs nothing. So to search everywhere, you can pass `1 << 56`.
- Very repetitive data can also need `length` comparisons for each place that's tried, so keep the distance small for a long hunk there.
- Checking a removal budget takes at most length × that budget, and nothing if the hunk's errors are within it.
- Ordering n hunks and settling their overlaps takes about n log n, whatever their errors and however they're listed.
- Beyond the patched items and a few numbers for each hunk, memory follows a hunk's length and errors, and not the distance.
- `skip_applied` adds one exact search for each hunk's result, after the hunk has been placed as usual. That takes about 2 × distance + the result's length, or up to their product in very repetitive data, and memory for one result. If the hunk has an exact match, the search goes no further than that.

These rough times are from test/large.stet and test/skipping.stet, on 10 million bases and one core.

| Job | Time |
|-|-|
| 100,000 hunks of 41 bases, with no drift | 0.03 s |
| The same, each moved by 300 and with one error, at a distance of 500 | 2.5 s |
| A tenth of those hunks, with `skip_applied` | 0.5 s |
| 10,000 hunks that are all skipped, each moved by 300, at a distance of 500 | 0.5 s |
| One hunk, searched for everywhere with a budget of 4 | 0.3 s |
| One hunk of a million bases, with 50 errors | 1 s |
| One hunk of 50,000 bases, rejected with a budget of 12,500 | 1.5 s |
