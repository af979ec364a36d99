# Reviews

## 2027-01-06, at 0bd5249
I found one bug. Unless a case says otherwise, its patch is made with README.md's settings for prose, and applied at a distance of 500 with `skip_applied: true`.

### What I tried
All of it was from separate programs that import the package.
- 60,000 random calls of `apply` against a model of my own, and 40,000 of `make_patch`, checked for the round trip, the fewest units, the context and the budget. They had many ties, empty pieces, wildcards, hunks either side of 64 elements, and limits from 0 to 2^56. All agreed with README.md's rules.
- The ticket's eight cases with the option on, and replays and first tries on notes with like lines, or with an edit at either end.
- Times for hunks of up to a million elements, the largest distance and budget, long runs, tandem repeats, and long cuts, pastes and moves. All were in line with README.md's costs.
- Releasing a user's program for bytes, characters, floats and lines.

### Bug: a replay repeats a line in the middle of a note, even with an end marker
- **Input:** Make a patch from `"Links:\nhttps://example.com/cats\n$"` to `"Links:\nhttps://example.com/bees\nhttps://example.com/cats\n$"`, and apply it to the second of those. The `$` is the end marker that README.md advises. The one hunk is `(7, "Links:\n", "", "https://example.com/bees\n", "https://example.")`.
- **Right answer:** "rejected: already applied at offset 0", and no change. The result is exactly there, and the hunk's own match is neither nearer nor contains it, so the ticket says to skip it.
- **What it did:** "applied at offset 0 with 0 errors", and the note has the bees twice. The next replay makes it three times. With one character put in front of the note, it's skipped.

README.md does say that nothing is skipped without drift. But it offers the end marker as the way to avoid that, and NOTES.md's open question relies on it. So this bears on that question too.

### For the owner to decide
I saw each of these. They follow the ticket or a limit in README.md, but could hurt a user.
1. **A replay can change a number at the end of a note.** The patch from "Amount to pay: 10" to "Amount to pay: 100", when it's replayed, gives "Amount to pay: 1000" with no errors. This is NOTES.md's open question, which only mentions adding words. An end marker does cure this one.
2. **At either end of a note, a real conflict can be reported as already applied.** A hunk has context on just one side there, so its result is easy to find. Each of the cases below is a conflict without the option. README.md's limits only warn of a wrong skip in repetitive data.
   - "Call the plumber. The door code is 4711" to "Call the plumber." is "already applied" on "Call the plumber. The door code is: 4711", and the code stays in the note. With an end marker, it's a conflict.
   - "Amount to pay: 100" to "Amount to pay: 200" is "already applied" on "Amount to pay: 2000".
   - "15 eggs for the party on Friday" to "5 eggs…" is "already applied" on "25 eggs…".
3. **Growth doesn't protect against a look-alike of the result.** Take two records of the form `"Task 1\n  assigned: nobody\n  status: done\n  priority: normal\n"`, where task 2 is open, and a patch that marks it done. If someone has put `"Things to do before the weekend\n"` on top, the patch is "already applied at offset -28" on its first try, and task 2 stays open. Without the option, it's applied in the right place.
4. **A patch's own earlier hunk can hide a replay, well within the distance.** In `"Old heading to drop soon\nGuests for the dinner:\nAnn is coming on Friday\nEnd of the list\n$"`, remove the first line and add `"Bob is coming on Friday\n"` after Ann's. A replay lists Bob twice, at offset -1 with no errors. README.md's limits don't mention this.
5. **Replacing a long stretch is slow.** With the settings for bases, a patch that fills in 10,000 Ns of a 2-million-base reference took 1.4 s to make, and one for 50,000 took 27 s. Each is a single hunk. The time goes by the square, and there's no limit on it.
6. **Ignoring case can stop a user's release.** For lines, `(a, b) => unicode.lower(a) == unicode.lower(b)` was refused after 94 s, with six unproved claims inside this package. Comparing by `trim()` was released.
