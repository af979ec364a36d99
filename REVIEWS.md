# Reviews

## 2027-01-06, at 0bd5249
I found one bug. Unless a case says otherwise, its patch is made with README.md's settings for prose, and applied at a distance of 500 with `skip_applied: true`.

### What I tried
All of it was from separate programs that import the package.
- 60,000 random calls of `apply` against a model of my own, and 40,000 of `make_patch`, checked for the round trip, the fewest units, the context and the budget. They had many ties, empty pieces, wildcards, hunks either side of 64 elements, and limits from 0 to 2^56. All agreed with README.md's rules.
- The ticket's eight cases with the option on, and replays and first tries on notes with like lines, or with an edit at either end.
- Times for hunks of up to a million elements, the largest distance and budget, long runs, tandem repeats, and long cuts, pastes and moves. All were in line with README.md's costs.
- Releasing a user's program for bytes, characters, floats and lines.

### Bug: a replay repeats a line in the middle of a note, even with an end marker
- **Input:** Make a patch from `"Links:\nhttps://example.com/cats\n$"` to `"Links:\nhttps://example.com/bees\nhttps://example.com/cats\n$"`, and apply it to the second of those. The `$` is the end marker that README.md advises. The one hunk is `(7, "Links:\n", "", "https://example.com/bees\n", "https://example.")`.
- **Right answer:** "rejected: already applied at offset 0", and no change. The result is exactly there, and the hunk's own match is neither nearer nor contains it, so the ticket says to skip it.
- **What it did:** "applied at offset 0 with 0 errors", and the note has the bees twice. The next replay makes it three times. With one character put in front of the note, it's skipped.

README.md does say that nothing is skipped without drift. But it offers the end marker as the way to avoid that, and NOTES.md's open question relies on it. So this bears on that question too.

### For the owner to decide
I saw each of these. They follow the ticket or a limit in README.md, but could hurt a user.
1. **A replay can change a number at the end of a note.** The patch from "Amount to pay: 10" to "Amount to pay: 100", when it's replayed, gives "Amount to pay: 1000" with no errors. This is NOTES.md's open question, which only mentions adding words. An end marker does cure this one.
2. **At either end of a note, a real conflict can be reported as already applied.** A hunk has context on just one side there, so its result is easy to find. Each of the cases below is a conflict without the option. README.md's limits only warn of a wrong skip in repetitive data.
   - "Call the plumber. The door code is 4711" to "Call the plumber." is "already applied" on "Call the plumber. The door code is: 4711", and the code stays in the note. With an end marker, it's a conflict.
   - "Amount to pay: 100" to "Amount to pay: 200" is "already applied" on "Amount to pay: 2000".
   - "15 eggs for the party on Friday" to "5 eggs…" is "already applied" on "25 eggs…".
3. **Growth doesn't protect against a look-alike of the result.** Take two records of the form `"Task 1\n  assigned: nobody\n  status: done\n  priority: normal\n"`, where task 2 is open, and a patch that marks it done. If someone has put `"Things to do before the weekend\n"` on top, the patch is "already applied at offset -28" on its first try, and task 2 stays open. Without the option, it's applied in the right place.
4. **A patch's own earlier hunk can hide a replay, well within the distance.** In `"Old heading to drop soon\nGuests for the dinner:\nAnn is coming on Friday\nEnd of the list\n$"`, remove the first line and add `"Bob is coming on Friday\n"` after Ann's. A replay lists Bob twice, at offset -1 with no errors. README.md's limits don't mention this.
5. **Replacing a long stretch is slow.** With the settings for bases, a patch that fills in 10,000 Ns of a 2-million-base reference took 1.4 s to make, and one for 50,000 took 27 s. Each is a single hunk. The time goes by the square, and there's no limit on it.
6. **Ignoring case can stop a user's release.** For lines, `(a, b) => unicode.lower(a) == unicode.lower(b)` was refused after 94 s, with six unproved claims inside this package. Comparing by `trim()` was released.

## 2027-01-06, at d836722
I found one more bug. The review above checked the code against its rules, so this one mostly asked whether two people's edits merge as they meant them to. Unless a case says otherwise, its patch is made with README.md's settings for prose, and applied at a distance of 500 without `skip_applied`.

### What I tried
- 20,000 merges of short notes, in which two people each changed, added or removed a different line. 17,920 came out right, and 1,797 reported a rejection. The other 283 were wrong with every hunk applied, and in all of those the patch added a line at the end.
- 15,000 patches of bases and prose, with up to five substitutions, cuts and pastes that were far apart. Each change was one hunk.
- Optionals, Bools, borrowed lines, records, empty records and Frozen values as elements, and a patch sent through JSON. All were right, and that program was released. So was one with the demo's wildcard equality.
- The package's tests as JavaScript and as Wasm, which passed.
- Times for genomes with long gaps, duplications and many changes, and for one patch at several distances.

### Bug: a line added at the end of a note lands inside the line that someone else has extended
- **Input:** Make a patch from `"Call the plumber at 10\n"` to `"Call the plumber at 10\nBuy milk\n"`, and apply it to `"Call the plumber at 10:30\n"`. The one hunk is `(23, "e plumber at 10\n", "", "Buy milk\n", "")`.
- **Right answer:** `"Call the plumber at 10:30\nBuy milk\n"`, or else a rejection. The hunk puts its line after a line break, which is still there, and the two edits are to different lines. In the middle of a note, the merges that I tried were all right or rejected.
- **What it did:** `"Call the plumber at 10:Buy milk\n30\n"`, "applied at offset 0 with 1 error". Both people's lines are garbled.

It counts as 1 error however much was added. `"Call the plumber at 10 or else on Friday morning\n"` becomes `"Call the plumber at 10 Buy milk\nor else on Friday morning\n"`. An end marker of `$` doesn't help, and nor does the removal budget of 0. It happened in 244 of the 245 merges in which one person added a last line and the other added words to the end of the line before.

This does meet README.md's rule of the fewest errors, so the owner may need to change a rule. I count it as a bug because it's an everyday merge for SPEC.md's notes app, and nobody could want the answer. README.md's limit for an edge with no context is about removals, and offers a conflict, which an insertion never has.

### For the owner to decide
I saw each of these. They follow the spec, the ticket or a limit in README.md, but could hurt a user.
1. **If a record has been deleted, its edit goes to the next one.** Take a heading and the lines `"Invoice 1041: unpaid\n"` to `"Invoice 1044: unpaid\n"`, and a patch that marks 1042 paid. If someone has removed 1042's line, 1043 is marked paid, at offset 0 with 2 errors. Growth doesn't prevent it, since only an exact match is a rival.
2. **`skip_applied` gets a repeat's length wrong both ways, even with growth.** These use the settings for bases, and a run of CAG between unique flanks.
   - A patch from 19 repeats to 20 is "already applied at offset 2" on its first try, if five bases have been put in front. There are still 19. Without the option, it's applied.
   - A patch from 20 to 19, when it's replayed, leaves 18, with no errors. So in prose, replaying the removal of one of three like lines removes a second, even with an end marker.
3. **Moving a line can lose it.** A move is two hunks, and nothing ties them together. In `"The door code is 4711\nRemember to water the plants\nFeed the cat twice a day\n"`, move the first line to the end. If someone has changed "twice a day" to "every morning", the removal is applied and the insertion is rejected, so the code is gone from the note. The rejection is reported, but README.md doesn't warn of this.
4. **The same change made twice can multiply a number in the middle of a note.** The patch that changes "10" to "100" in "Pay Ann the sum of 10 dollars and then pay Bob" makes "…100 dollars and…" into "…1000 dollars and…", with no conflict. `skip_applied` catches that, but not once someone has put a comma after "dollars".
5. **Many small changes are slow to find.** A patch between two versions of 5 million bases that differ in 1% of them, as two strains might, took 113 s to make and 0.1 s to apply. One for 10,000 changes in 10 million took 6 s. That's README.md's stated cost, but its table stops at 1,000 changes.
6. **A distance beyond the target's size still costs time.** For 20 hunks with one error each, on a million bases, a distance of a million took 0.6 s, 2^31 took 1.5 s and 2^56 took 3.5 s, with the same outcomes. With `skip_applied`, it went from 0.9 s to 6.1 s. A user who wants to search everywhere may well pass the largest number.
7. **A program that says `must not panic` can't be released if it calls `make_patch`,** since its recursion has no proved limit. One that says `must only panic explicitly` was released. README.md mentions the recursion, but not this.
