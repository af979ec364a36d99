// An edit script is a list of edits in order, which turns one version into the other.

// Replaces old_start..old_end of the original with new_start..new_end of the revision. These count
// units while the edits are being found, and elements after that.
pub data Edit { old_start: Size, old_end: Size, new_start: Size, new_end: Size }

pub fn Edit.removed(self) -> Int { @old_end - @old_start }
pub fn Edit.inserted(self) -> Int { @new_end - @new_start }
