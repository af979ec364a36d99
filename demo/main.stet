// Two programs that use the package: a notes app that replays offline changes, and a genetics tool
// that moves an edit onto a revised reference.
import fuzzypatch { Hunk, Outcome }

fn replay_offline_changes() {
  offline = "Meet Zoë at the café on Monday. Bring the red folder. Book a taxi.".char_list()
  hunks = [
    Hunk.from_edit(offline, 24, 30, "Friday".char_list(), context: 10, budget: 4),
    Hunk.from_edit(offline, 42, 45, "blue".char_list(), context: 10, budget: 4),
    Hunk.from_edit(offline, 61, 65, "table".char_list(), context: 10, budget: 4),
  ]

  // Meanwhile, someone else has changed the note.
  latest = "Urgent! Meet Zoë at the cafe on Monday. Bring the red folders. I'll drive.".char_list()
  patched = fuzzypatch.apply(latest, hunks, distance: 50, equal: (a, b) => a == b)

  var note = ""
  for char in patched.items { note.push_char(char) }
  print_result(note, patched.outcomes)
}

// In a hunk, N stands for any base. A reference writes its repetitive stretches in lower case.
fn is_same_base(wanted: u8, found: u8) -> Bool {
  wanted == 'N' or wanted.lower_ascii() == found.lower_ascii()
}

fn move_variant() {
  variant = Hunk<u8> {
    position: 8,
    before: copy "GATNACAG".bytes,
    remove: copy "C".bytes,
    insert: copy "TT".bytes,
    after: copy "CTGAAGTC".bytes,
    budget: 2,
  }

  patched = fuzzypatch.apply("ccgtagatTACAGCCTGAGTCA".bytes, [variant], 10, is_same_base)
  print_result(patched.items.utf8_lossy(), patched.outcomes)
}

fn print_result(text: Str, outcomes: [Outcome]) {
  Console.print(text)
  for index, outcome in outcomes { Console.print("  hunk {index}: {outcome}") }
}

fn main() {
  replay_offline_changes()
  move_variant()
}
