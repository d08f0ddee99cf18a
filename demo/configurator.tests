import system { FakeStdout }

test "the demo prints what can be worked out by hand" {
  var stdout = FakeStdout.new()
  with Console = edit stdout { main() }

  // There are 3 ways to choose brakes and a drive, and 6 + 6 + 2 for a frame and its extras.
  expect stdout.out.utf8_lossy().lines() == [
    "42 bicycles can be built",
    "4 have a motor and a child seat",
    "The cheapest costs 1645: steel_frame, disc_brakes, motor, battery, rack, child_seat",
    "10 bicycles cost at most 490",
    "The cheapest of them are:",
    "  340: steel_frame, rim_brakes",
    "  370: steel_frame, rim_brakes, lights",
    "  375: steel_frame, rim_brakes, rack",
    "These parts can still be picked:",
    "  steel_frame: in 9, from 340",
    "  alloy_frame: in 1, from 490",
    "  rim_brakes: in 6, from 340",
    "  disc_brakes: in 4, from 420",
    "  rack: in 5, from 375",
    "  child_seat: in 1, from 465",
    "  lights: in 4, from 370",
  ]
}

fn price(part: Part) -> Int { part.price }

test "a budget includes its bound, and leaves an ordinary family" {
  var store = Store.new(position)
  valid = bicycles(edit store)
  affordable = store.price_range(valid, price, at_most: 490)
  cheaper = store.price_range(valid, price, at_most: 489)
  expect store.count(affordable).to_int() == 10 and store.count(cheaper).to_int() == 9

  store.keep_only([affordable])
  expect store.from_sets(store.sets(affordable).list()) == affordable
}

test "no bounds leave every bicycle, and crossed ones leave none" {
  var store = Store.new(position)
  valid = bicycles(edit store)
  expect store.price_range(valid, price) == valid
  nothing = store.price_range(valid, price, at_least: 1550, at_most: 1520)
  expect nothing == store.empty()
  expect store.cheapest_first(nothing, price).count() == 0
  expect store.option_table(nothing, price).is_empty()
}

fn ranked(store: Store<Part>, family: Family<Part>) -> List<Text> {
  store.cheapest_first(family, price).map(bicycle => "{bicycle.cost} {names(bicycle.items)}")
}

test "cheapest first goes through all the bicycles, and adds no nodes" {
  var store = Store.new(position)
  valid = bicycles(edit store)
  size = store.size()
  all = ranked(store, valid)
  expect all[..3] == [
    "340 steel_frame, rim_brakes",
    "370 steel_frame, rim_brakes, lights",
    "375 steel_frame, rim_brakes, rack",
  ]

  expect all[41..] == ["2650 carbon_frame, disc_brakes, motor, battery, lights"]
  expect store.size() == size
}

test "a range's bicycles come cheapest first, and equal ones as they're listed" {
  var store = Store.new(position)
  valid = bicycles(edit store)
  between = store.price_range(valid, price, at_least: 1520, at_most: 1550)
  expect ranked(store, between) == [
    "1520 carbon_frame, disc_brakes",
    "1520 steel_frame, disc_brakes, motor, battery",
    "1550 carbon_frame, disc_brakes, lights",
    "1550 steel_frame, disc_brakes, motor, battery, lights",
  ]
}

test "a table prices only the parts that are left, adds no nodes, and outlasts reclaiming" {
  var store = Store.new(position), asked = List<Part>()
  valid = bicycles(edit store)
  affordable = store.price_range(valid, price, at_most: 490)
  size = store.size()
  table = store.option_table(affordable, part => {
    asked.push(part)
    part.price
  })

  expect asked.sorted_by(position)
    == Part.all.filter(part => part is not :carbon_frame | :motor | :battery)
  expect store.size() == size

  store.keep_only([affordable])
  expect store.option_table(affordable, price) == table
}
