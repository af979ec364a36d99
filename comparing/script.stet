// An edit script is a list of edits in order, which turns one version into the other.

import ./units { Versions }

// Replaces old_start..old_end of the original with new_start..new_end of the revision. These count
// units while the edits are being found, and elements after that.
pub data Edit { old_start: Size, old_end: Size, new_start: Size, new_end: Size }

pub fn Edit.removed(self) -> Int { @old_end - @old_start }
pub fn Edit.inserted(self) -> Int { @new_end - @new_start }

// One edit that covers both, and what's kept between them.
fn Edit.joined_to(self, later: Edit) -> Edit {
  Edit { ..self, old_end: later.old_end, new_end: later.new_end }
}

// Moves each edit that only inserts or only removes as late as it can go, and makes one edit of any
// that then have nothing kept between them.
pub fn moved_late<T>(
  edits: [Edit],
  versions: Versions<T>,
  equal: pure fn(T, T) -> Bool,
) -> List<Edit> {
  var moved = List<Edit>()
  for i, next in edits {
    var change = next
    if moved.last() is some(last) and last.old_end == next.old_start {
      change = last.joined_to(next)
      moved.pop()
    }

    until = if i + 1 < edits.size { edits[i + 1].old_start } else { versions.original.count() }
    moved.push(change.slid(until, versions, equal))
  }

  moved
}

// An edit can go one later by keeping its first unit, in place of the one that follows it.
fn Edit.slid<T>(self, until: Size, versions: Versions<T>, equal: pure fn(T, T) -> Bool) -> Edit {
  if @removed() > 0 and @inserted() > 0 { return self }

  var steps: Size = 0
  while @old_end + steps < until
      and versions.matches(@old_start + steps, @new_start + steps, equal) {
    steps += 1
  }

  Edit {
    old_start: @old_start + steps,
    old_end: @old_end + steps,
    new_start: @new_start + steps,
    new_end: @new_end + steps,
  }
}

// The same edit, counted in elements and not in units.
pub fn Edit.in_elements<T>(self, versions: Versions<T>) -> Edit {
  Edit {
    old_start: versions.original.start(@old_start),
    old_end: versions.original.start(@old_end),
    new_start: versions.revised.start(@new_start),
    new_end: versions.revised.start(@new_end),
  }
}

// Makes one edit of any that have at most `gap` kept between them.
pub fn joined(edits: [Edit], gap: Size) -> List<Edit> {
  var wider = List<Edit>()
  for next in edits {
    if edit wider.last() is some(last) and next.old_start - last.old_end <= gap {
      last = last.joined_to(next)
    } else {
      wider.push(next)
    }
  }

  wider
}
