// The terms for a hunk's parts, which the other definitions in this folder share. The claims on
// `apply` are written in these definitions, and none of them is ever compiled.

part of fuzzypatch

// What the hunk expects to find, and where it expects that to start.
pub spec fn Hunk.pattern(self) -> [T] { @before + @remove + @after }
pub spec fn Hunk.expected(self) -> Int { @position - @before.size }

// The hunk's result, which is what it leaves in place of its pattern.
pub spec fn Hunk.edited(self) -> [T] { @before + @insert + @after }

// Where the hunk's removal ends, in the sequence that the patch was made for.
pub spec fn Hunk.end(self) -> Int { @position + @remove.size }

spec fn Hunk.pieces(self) -> Pieces<T> {
  Pieces<T> { before: @before, remove: @remove, after: @after }
}

spec fn Placement.cuts(self) -> Alignment {
  Alignment { errors: @errors, start: @start, end: @end }
}
