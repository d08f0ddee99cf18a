// Counts the bicycles that a shop can build, finds the cheapest that meets a customer's wishes, and
// shows another customer what fits their budget.

import zdd { Family, Store }

table Part     | price: Int {
  steel_frame  | 300
  alloy_frame  | 450
  carbon_frame | 1400
  rim_brakes   | 40
  disc_brakes  | 120
  motor        | 700
  battery      | 400
  rack         | 35
  child_seat   | 90
  lights       | 30
}

// Diagrams stay small when the items that depend on each other are close together in this order.
fn position(part: Part) -> Int { Int(part) }

fn bicycles(edit store: Store<Part>) -> Family<Part> {
  frames = store.subsets_of_size([:steel_frame, :alloy_frame, :carbon_frame], 1)
  brakes = store.subsets_of_size([:rim_brakes, :disc_brakes], 1)
  drives = store.from_sets([[], [:motor, :battery]])
  extras = store.subsets([:rack, :child_seat, :lights])

  var valid = frames
  for choices in [brakes, drives, extras] { valid = store.join(valid, choices) }

  // A motor is too fast for rim brakes, and a carbon frame has no mounts for a rack.
  valid = store.difference(valid, store.containing(valid, [:motor, :rim_brakes]))
  valid = store.difference(valid, store.containing(valid, [:carbon_frame, :rack]))

  // A child seat sits on the rack.
  store.difference(valid, store.lacking(store.containing(valid, [:child_seat]), [:rack]))
}

fn names(parts: [Part]) -> Text { parts.map(part => part.name).join(", ") }

fn main() {
  var store = Store.new(position)
  valid = bicycles(edit store)
  Console.print("{store.count(valid)} bicycles can be built")

  wanted = store.containing(valid, [:motor, :child_seat])
  Console.print("{store.count(wanted)} have a motor and a child seat")
  if store.cheapest(wanted, part => part.price) is some(best) {
    Console.print("The cheapest costs {best.cost}: {names(best.items)}")
  }

  budget = 490
  affordable = store.price_range(valid, part => part.price, at_most: budget)
  Console.print("{store.count(affordable)} bicycles cost at most {budget}")
  Console.print("The cheapest of them are:")
  for bicycle in store.cheapest_first(affordable, part => part.price) {
    if bicycle.cost > 400 { break }
    Console.print("  {bicycle.cost}: {names(bicycle.items)}")
  }

  Console.print("These parts can still be picked:")
  for row in store.option_table(affordable, part => part.price) {
    Console.print("  {row.item.name}: in {row.count}, from {row.lowest_total}")
  }
}
