import system { FakeLog, FakeStdout }

test "the demo patches the note and the reference" {
  var stdout = FakeStdout.new()
  with Console = edit stdout, Log = FakeLog.new() { main() }
  expect stdout.out.utf8_lossy().lines() == [
    "Urgent! Meet Zoë at the cafe on Friday. Bring the blue folders. I'll drive.",
    "  hunk 0: applied at offset 8 with 1 error",
    "  hunk 1: applied at offset 8 with 2 errors",
    "  hunk 2: rejected: no match within its budget",
    "ccgtagatTACAGTTCTGAGTCA",
    "  hunk 0: applied at offset 5 with 1 error",
  ]
}
