import system { FakeStdout }

test "the demo tidies its queue and edits its playlist" {
  var stdout = FakeStdout.new()
  with Console = edit stdout { expect main() == 0 }
  expect stdout.out.utf8_lossy().lines() == [
    "urgent: pay rent, call the plumber",
    "normal: water plants, buy stamps",
    "someday: learn the oboe",
    "dragged to rows 2 to 4: Bolero Danse Air Canon Gigue Elegy Fugue",
    "  the cursor is on row 4: Gigue, 3 minutes",
    "undone: Air Bolero Canon Danse Elegy Fugue Gigue",
    "  the cursor is on row 6: Gigue, 3 minutes",
    "can't redo: row entry 2 is outside the list",
    "last two moved to the top: Elegy Fugue Air Bolero Canon Danse",
  ]
}
