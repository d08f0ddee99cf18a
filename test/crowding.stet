// Checks that a union takes about as long whichever of its two families was built first. That
// decides the nodes' ids, and so where they go in the store's hash tables.

import zdd { Family, Store, itself }
import ./support { confirm, least_time, numbers }

const option_count = 17
const rounds = 3

// The two times are within a few times of each other, and a crowded table takes hundreds of times
// as long.
const most_slowdown = 30

// Any of the options, each with its own twin, and a base that they all share.
fn with_twins(edit store: Store<Int>) -> Family<Int> {
  var family = store.single([100])
  for option in 0..option_count {
    family = store.join(family, store.from_sets([[], [option, 200 + option]]))
  }

  family
}

// Any of the options, with one kit in place of the base and the twins.
fn with_kit(edit store: Store<Int>) -> Family<Int> {
  store.join(store.subsets(numbers(option_count)), store.single([300]))
}

// The union has a node at the base for each choice of options, and all of them have the kit for
// their low child.
fn union_time(are_twins_first: Bool) -> Duration {
  var store = Store<Int>.new(itself)
  first = if are_twins_first { with_twins(edit store) } else { with_kit(edit store) }
  second = if are_twins_first { with_kit(edit store) } else { with_twins(edit store) }

  // Each round has its own copy of the store, so that none finds another's nodes.
  var copies = List.filled(rounds, store), unions = List<Family<Int>>()
  time = least_time(() => {
    either = copies[unions.size].union(first, second)
    unions.push(either)
  }, rounds)

  for round, either in unions {
    confirm(copies[round].count(either).to_int() == 2 << option_count, "the union's count")
  }

  time
}

fn main() {
  twins_first = union_time(are_twins_first: true)
  twins_last = union_time(are_twins_first: false)
  Console.print("{twins_first} with the twins built first, and {twins_last} with them last")
  (quicker, slower) = (min(twins_first, twins_last), max(twins_first, twins_last))
  confirm(slower <= quicker * most_slowdown, "the slower union's time")
}
