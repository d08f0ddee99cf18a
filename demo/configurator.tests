import system { FakeStdout }

test "the demo prints what can be worked out by hand" {
  var stdout = FakeStdout.new()
  with Console = edit stdout { main() }

  // There are 3 ways to choose brakes and a drive, and 6 + 6 + 2 for a frame and its extras.
  expect stdout.out.utf8_lossy().lines() == [
    "42 bicycles can be built",
    "4 have a motor and a child seat",
    "The cheapest costs 1645: steel_frame, disc_brakes, motor, battery, rack, child_seat",
  ]
}
