// Shopping by price. The bicycles' cases are in demo/configurator.tests.

import random
import sim
import tasks
import zdd { Cheapest, CheapestFirst, Family, Natural, OptionRow, Store, itself }
import ./helpers { NoPrice, numbers }

// The items 1, 2 and 3 cost -2, 0 and 2.
fn around_zero(item: Int) -> Int { 2 * item - 4 }

test "a price range takes costs that are zero or negative" {
  var store = Store<Int>.new(itself)
  all = store.subsets([1, 2, 3])
  expect store.price_range(all, around_zero, at_least: 1) == store.from_sets([[3], [2, 3]])

  bare = store.single([])
  expect store.price_range(bare, around_zero, at_most: 0) == bare
  expect store.price_range(bare, around_zero, at_most: -1) == store.empty()
}

test "a dear item stays in a price range if a negative cost makes up for it" {
  var store = Store<Int>.new(itself)
  family = store.from_sets([[0], [0, 1], [2]])
  costs = [500, -450, 60]
  expect store.price_range(family, item => costs[item], at_most: 49) == store.empty()
  expect store.price_range(family, item => costs[item], at_most: 50) == store.single([0, 1])
  expect store.price_range(family, item => costs[item], at_most: 60)
    == store.from_sets([[2], [0, 1]])
  expect store.price_range(family, item => costs[item], at_most: 500) == family
  expect store.price_range(family, item => costs[item], at_least: 51) == store.from_sets([[2], [0]])
}

test "a bound is exact beyond 64 bits" {
  var store = Store<Int>.new(itself)
  all = store.subsets([1, 2, 3])
  bound: i128 = 18446744073709551614
  pairs = store.price_range(all, _ => Int.max_value(), bound, bound)
  expect pairs == store.subsets_of_size([1, 2, 3], 2)
}

test "a bound can be at either end of an i128's range" {
  var store = Store<Int>.new(itself)
  all = store.subsets([1, 2, 3])
  cost = each(Int.min_value(), -1, 0, 1, Int.max_value())
  (lowest, highest) = (i128.min_value(), i128.max_value())
  expect store.price_range(all, _ => cost, lowest, highest) == all
  expect store.price_range(all, _ => cost, lowest + 1, highest - 1) == all
  expect store.price_range(all, _ => cost, at_least: highest) == store.empty()
  expect store.price_range(all, _ => cost, at_most: lowest) == store.empty()
  expect store.price_range(all, _ => cost, highest, lowest) == store.empty()
}

test "a price range doesn't step through 10^18 amounts" {
  var store = Store<Int>.new(itself)
  all = store.subsets(numbers(60))
  bound: i128 = 1_000_000_000_000_000_000
  cheap = store.price_range(all, item => 1 << item, at_most: bound)
  expect store.count(cheap).to_int() == 1_000_000_000_000_000_001 and store.node_count(cheap) == 118
  expect rows_of(store.option_table(cheap, item => 1 << item))[59]
    == "59: 423539247696576513 from 576460752303423488"

  dear = store.price_range(all, item => 1 << item, at_least: bound + 1)
  expect dear == store.difference(all, cheap)
  narrow = store.price_range(all, item => 1 << item, bound - 6, bound)
  expect store.count(narrow).to_int() == 7
}

// Returns the totals and items of the first few members, or of all if there are no more.
fn first_members(take members: CheapestFirst<Int>, count: Size) -> List<(i128, List<Int>)> {
  numbers(count).filter_map(_ => members.next()).map(member => (member.cost, member.items))
}

test "equal totals come in the order that sets are listed" {
  var store = Store<Int>.new(itself)
  all = store.subsets([1, 2, 3])
  expect first_members(store.cheapest_first(all, around_zero), 10) == [
    (-2, [1]),
    (-2, [1, 2]),
    (0, []),
    (0, [2]),
    (0, [1, 3]),
    (0, [1, 2, 3]),
    (2, [3]),
    (2, [2, 3]),
  ]
}

test "cheapest first has exact totals beyond 64 bits" {
  var store = Store<Int>.new(itself)
  all = store.subsets([1, 2, 3])
  expect store.cheapest_first(all, _ => Int.max_value()).last()
    == Cheapest<Int> { items: [1, 2, 3], cost: 27670116110564327421 }
}

test "the first of 2^200 members that tie come at once" {
  var store = Store<Int>.new(itself)
  all = store.subsets(numbers(200))
  expect first_members(store.cheapest_first(all, _ => 0), 4)
    == [(0, []), (0, [199]), (0, [198]), (0, [198, 199])]
}

test "cheapest first goes on after its family is reclaimed" {
  var store = Store<Int>.new(itself)
  ones = store.subsets_of_size([1, 2, 3], 1)
  members = store.cheapest_first(ones, item => item)
  store.keep_only([])
  _ = store.subsets([4, 5, 6])
  expect first_members(members, 4) == [(1, [1]), (2, [2]), (3, [3])]
}

fn rows_of(table: [OptionRow<Int>]) -> List<Text> {
  table.map(row => "{row.item}: {row.count} from {row.lowest_total}")
}

test "an option table takes costs that are zero or negative" {
  var store = Store<Int>.new(itself)
  (all, bare) = (store.subsets([1, 2, 3]), store.single([]))
  expect rows_of(store.option_table(all, around_zero))
    == ["1: 4 from -2", "2: 4 from -2", "3: 4 from 0"]
  expect store.option_table(bare, around_zero).is_empty()
}

test "an option table's counts are exact beyond 64 bits" {
  var store = Store<Int>.new(itself)
  all = store.subsets(numbers(200))
  count = Natural.from_limbs([0, 0, 0, 1 << 7])
  expect store.option_table(all, _ => 0)
    == numbers(200).map(item => OptionRow { item, count, lowest_total: 0 })
}

test "each row agrees with filtering by its item, where counts have several limbs" {
  set_time_limit(120s)
  var store = Store<Int>.new(itself)
  family = store.subsets_of_size(numbers(240), 50)
  costs = numbers(240).map(item => item * 37 % 101 - 30)
  table = store.option_table(family, item => costs[item])
  for item in 0..240 by 7 {
    having = store.containing(family, [item])
    expect table[item].item == item and table[item].count == store.count(having)
    expect store.cheapest(having, other => costs[other])?.cost == table[item].lowest_total
  }
}

// The model's five items are too few for a long chain of low children, or many answers at a node.
test "each call agrees with the listed sets of up to 60 items" (seed: Int) {
  var store = Store<Int>.new(itself), rng = random.new(seed)
  (item_count, spread, longest) = (1 + rng.below(60), 1 << rng.below(8), 1 + rng.below(8))
  costs = List.filled_by(item_count, _ => rng.below(spread) - spread / 3)
  sets = List.filled_by(rng.below(100), _ => {
    List.filled_by(rng.below(longest + 1), _ => rng.below(item_count))
  })

  family = store.from_sets(sets)
  listed = store.sets(family).map(items => Cheapest { items, cost: items.sum(item => costs[item]) })
  expect store.cheapest_first(family, item => costs[item]).list()
    == listed.sorted_by(member => member.cost)

  (at_least, at_most) = (rng.below(spread) - spread / 2, rng.below(spread))
  in_range = listed.filter(member => at_least <= member.cost <= at_most)
  expect store.price_range(family, item => costs[item], at_least, at_most)
    == store.from_sets(in_range.map(member => member.items))
}

type Call = price_range | limited_price_range | cheapest_first | option_table

fn make<E>(call: Call, edit store: Store<Int>, family: Family<Int>, cost_of: fn(Int) -> Int fails E)
    fails E {
  match call {
    :price_range => _ = store.price_range(family, cost_of, each(4, 9), 6)
    :limited_price_range => {
      _ = store.limited_price_range(family, cost_of, each(4, 9), 6, max_new_nodes: each(0, 1000))
    }
    :cheapest_first => _ = store.cheapest_first(family, cost_of).count()
    :option_table => _ = store.option_table(family, cost_of)
  }
}

test "each call asks once for the cost of each item that's in a member" {
  var store = Store<Int>.new(itself), asked = List<Int>()
  family = store.lacking(store.subsets_of_size(numbers(6), 2), [3])
  make(each(Call.all), edit store, family, item => {
    asked.push(item)
    item
  })

  expect asked.sorted() == [0, 1, 2, 4, 5]
}

test "a failure to price an item reaches the caller, and leaves the store usable" {
  var store = Store<Int>.new(itself)
  family = store.subsets_of_size(numbers(4), 2)
  (size, unpriced) = (store.size(), each(0..4))
  expect make(each(Call.all), edit store, family, item => {
    if item == unpriced { fail NoPrice { item } }
    item
  }) fails NoPrice { item: unpriced }

  expect store.size() == size
  expect store.price_range(family, item => item, 3, 3) == store.from_sets([[0, 3], [1, 2]])
}

test "each call refuses a reclaimed family" {
  call = each(Call.all)
  sim.allow_panics(1)
  expect tasks.isolated(() => {
    var store = Store<Int>.new(itself)
    stale = store.single([1])
    store.keep_only([])
    make(call, edit store, stale, item => item)
  }) fails tasks.StopReport { .. }
}
