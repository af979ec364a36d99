#!/bin/sh
# Releases a separate project that uses the package with its own element type. A change to the
# proofs can stop a user's release, even though they all pass here.
set -eu

package=$PWD
work=$(mktemp -d)
trap 'rm -rf "$work"' EXIT

cd "$work"
stet new user tool empty >/dev/null
cd user
stet add "$package" scope/fuzzypatch >/dev/null
rm -f src/main.tests
cat >src/main.stet <<'END'
import scope/fuzzypatch { Hunk }

fn main() {
  lines: List<Text> = ["zero", "ONE", "new", "Two", "three"]
  hunk = Hunk<Text> {
    position: 1,
    before: ["one"],
    remove: ["two"],
    insert: ["2"],
    after: ["three"],
    budget: 1,
  }

  patched = fuzzypatch.apply(lines, [hunk], 2, (a, b) => a.equals_no_case_ascii(b))
  Console.print("{patched.items.join(" ")}: {patched.outcomes[0]}")

  made = fuzzypatch.make_patch(lines, patched.items, (a, b) => a == b, context: 1, budget: 1)
  for one in made { Console.print("{one.remove.join(" ")} to {one.insert.join(" ")}") }
}
END

stet release
test "$(out/main)" = "zero ONE new 2 three: applied at offset 1 with 1 error
Two to 2"

# These are the ways that README.md advises to limit panics and to ignore case.
cat >src/main.stet <<'END'
must only panic explicitly

import scope/fuzzypatch { Growth }
import unicode

data Line { text: Text, key: Text }

fn keyed(text: Str) -> List<Line> {
  text.lines().map(line => Line { text: line, key: unicode.lower(line) })
}

fn patched<T: Copy>(original: [T], revised: [T], equal: pure fn(T, T) -> Bool) -> List<T> {
  growth = Growth { largest_context: 9, distance: 9 }
  hunks = fuzzypatch.make_patch(original, revised, equal, 1, 1, growth: growth)
  fuzzypatch.apply(original, hunks, 9, equal, skip_applied: true).items
}

fn is_same_letter(a: Char, b: Char) -> Bool { unicode.lower_char(a) == unicode.lower_char(b) }

fn main() {
  for line in patched(keyed("Été\none"), keyed("ÉTÉ\ntwo"), (a, b) => a.key == b.key) {
    Console.print(line.text)
  }

  for letter in patched("Éa".char_list(), "éb".char_list(), is_same_letter) {
    Console.print("{letter}")
  }
}
END

stet release
test "$(out/main)" = "Été
two
É
b"

# Releases the nth example in README.md.
release_example() {
  awk -v n="$1" '/^```stet/ { inside = (++seen == n); next } inside && /^```/ { exit } inside' \
    "$package/README.md" >src/main.stet
  stet release
}

release_example 1
test "$(out/main)" = "Hunk 0 moved by 9.
Hunk 1 moved by 9.
Merged: and then the dog sits on the red mat
Hunk 0 wants dog, but they wrote cow.
Hunk 1 moved by 0.
This one has to be merged by hand."

release_example 2
test "$(out/main)" = "Go buy oat milk
rejected: already applied at offset 3"
