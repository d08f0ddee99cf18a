import system { FakeStdout }

test "the demo prints what can be worked out by hand" {
  var stdout = FakeStdout.new()
  with Console = edit stdout { main() }

  // There are 3 ways to choose brakes and a drive, and 6 + 6 + 2 for a frame and its extras.
  expect stdout.out.utf8_lossy().lines() == [
    "42 bicycles can be built",
    "4 have a motor and a child seat",
    "The cheapest costs 1645: steel_frame, disc_brakes, motor, battery, rack, child_seat",
    "10 bicycles cost at most 490",
  ]
}

fn price(part: Part) -> Int { part.price }

test "a budget includes its bound, and leaves an ordinary family" {
  var store = Store.new(position)
  valid = bicycles(edit store)
  affordable = store.price_range(valid, price, at_most: 490)
  cheaper = store.price_range(valid, price, at_most: 489)
  expect store.count(affordable).to_int() == 10 and store.count(cheaper).to_int() == 9

  store.keep_only([affordable])
  expect store.from_sets(store.sets(affordable).list()) == affordable
}

test "no bounds leave every bicycle, and crossed ones leave none" {
  var store = Store.new(position)
  valid = bicycles(edit store)
  expect store.price_range(valid, price) == valid
  nothing = store.price_range(valid, price, at_least: 1550, at_most: 1520)
  expect nothing == store.empty()
}
