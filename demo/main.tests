import system { FakeStdout }

test "the demo tidies its queue and edits its playlist" {
  var stdout = FakeStdout.new()
  with Console = edit stdout { main() }
  expect stdout.out.utf8_lossy().lines() == [
    "urgent: pay rent, call the plumber",
    "normal: water plants, buy stamps",
    "someday: learn the oboe",
    "dragged to rows 2 to 4: Bolero Danse Air Canon Gigue Elegy Fugue",
    "moved to the top: Air Canon Gigue Bolero Danse Elegy Fugue",
  ]
}
