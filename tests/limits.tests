// Giving up on a price range. The shop of 500 options is in test/shop.stet.

import sim
import tasks
import zdd { Store, itself }
import ./helpers { NoPrice, numbers }

fn price(item: Int) -> Int { item }

test "an upper bound gives up if its answer has one new node too many" {
  var store = Store<Int>.new(itself)
  all = store.subsets([1, 2, 3])
  expect store.limited_price_range(all, price, at_most: 3, max_new_nodes: 2) is none
  expect store.size() == 3

  cheap = store.limited_price_range(all, price, at_most: 3, max_new_nodes: 3)
  expect cheap.map(family => store.count(family).to_int()) == 5 and store.size() == 6

  // The store has those nodes now, so they no longer count.
  expect store.limited_price_range(all, price, at_most: 3, max_new_nodes: 0) == cheap
}

test "a limit of zero allows any answer that needs no new nodes" {
  var store = Store<Int>.new(itself)
  all = store.subsets([1, 2, 3])
  expect store.limited_price_range(all, price, max_new_nodes: 0) == all
  expect store.limited_price_range(all, price, at_most: 6, max_new_nodes: 0) == all
  expect store.limited_price_range(all, price, at_most: -1, max_new_nodes: 0) == store.empty()
  expect store.limited_price_range(all, price, 5, 4, max_new_nodes: 0) == store.empty()
  expect store.limited_price_range(all, price_of_all_but_two, max_new_nodes: 0) fails NoPrice {
    item: 2,
  }

  expect store.size() == 3
}

fn price_of_all_but_two(item: Int) -> Int {
  if item == 2 { fail NoPrice { item } }
  item
}

const bound: i128 = 1_000_000_000_000_000_000

fn power_of_two(item: Int) -> Int { 1 << item }

test "the nodes that an answer shares with its family don't count" {
  var store = Store<Int>.new(itself)
  all = store.subsets(numbers(60))
  expect store.limited_price_range(all, power_of_two, at_most: bound, max_new_nodes: 115) is none
  expect store.size() == 60

  cheap = store.limited_price_range(all, power_of_two, at_most: bound, max_new_nodes: 116)
  expect cheap.map(family => store.count(family).to_int()) == 1_000_000_000_000_000_001
  expect store.size() == 176
}

test "with a lower bound, the nodes that are made along the way count too" {
  var store = Store<Int>.new(itself)
  all = store.subsets(numbers(60))
  expect store.limited_price_range(all, power_of_two, bound - 6, bound, max_new_nodes: 10) is none
  expect store.size() == 60

  narrow = store.limited_price_range(all, power_of_two, bound - 6, bound, max_new_nodes: 1000)
  expect narrow.map(family => store.count(family).to_int()) == 7
}

test "a family that takes the place of a dropped one has just its own nodes" {
  var store = Store<Int>.new(itself)
  all = store.subsets(numbers(60))

  // The upper bound's 116 nodes are finished before the lower bound passes the limit.
  expect store.limited_price_range(all, power_of_two, bound - 6, bound, max_new_nodes: 116) is none
  for item in 100..300 {
    lone = store.single([item])
    expect store.node_count(lone) == 1
  }
}

test "giving up leaves every earlier family, and doesn't bring back a freed one" {
  var store = Store<Int>.new(itself)
  (all, freed) = (store.subsets([1, 2, 3]), store.subsets([4, 5]))
  store.keep_only([all])
  other = store.single([1, 5])
  expect store.limited_price_range(all, price, at_most: 3, max_new_nodes: 2) is none
  expect store.size() == 5 and store.sets(other).list() == [[1, 5]]
  expect store.single([1, 5]) == other and store.subsets([1, 2, 3]) == all
  expect store.subsets([4, 5]) != freed and not store.holds(freed)
}

test "a limit can be as large as any Int, but not negative" {
  expect count_within(Int.max_value()) == 5
  sim.allow_panics(1)
  expect tasks.isolated(() => count_within(each(-1, Int.min_value()))) fails tasks.StopReport { .. }
}

fn count_within(max_new_nodes: Int) -> Int? {
  var store = Store<Int>.new(itself)
  all = store.subsets([1, 2, 3])
  cheap = try store.limited_price_range(all, price, at_most: 3, max_new_nodes: max_new_nodes)
  store.count(cheap).to_int()
}
