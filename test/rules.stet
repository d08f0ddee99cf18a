// Checks that applying a rule to a list of sets goes by the sum of their diagrams' sizes.

import random
import zdd { Family, Store, itself }
import ./support { cheaply, confirm, least_time, numbers }

fn orders_of(edit store: Store<Int>, product_count: Size) -> Family<Int> {
  store.from_sets(List.filled_by(product_count, n => {
    [n, 7919 * n % product_count, 104_729 * n % product_count]
  }))
}

fn not_all_of(edit store: Store<Int>, product_count: Size, products: [Int]) -> Family<Int> {
  all = store.subsets(numbers(product_count))
  store.difference(all, store.containing(all, products))
}

fn apply_one_rule() {
  var store = Store<Int>.new(itself)
  orders = orders_of(edit store, 30_000)
  confirm(store.count(orders).to_int() == 29_983, "the orders")
  rule = not_all_of(edit store, 30_000, [10, 20])
  confirm(store.intersection(orders, rule) == orders, "not both")
}

fn apply_twenty_rules() {
  var store = Store<Int>.new(itself)
  var orders = orders_of(edit store, 10_000)
  confirm(store.count(orders).to_int() == 9993, "the orders")
  for product in 0..20 {
    rule = not_all_of(edit store, 10_000, [product, 7919 * product % 10_000])
    orders = store.intersection(orders, rule)
  }

  confirm(store.count(orders).to_int() == 9973, "twenty rules")
}

fn check_stock() {
  var store = Store<Int>.new(itself)
  orders = orders_of(edit store, 30_000)
  in_stock = store.subsets(numbers(30_000).filter(product => product % 7 != 3))
  ready = store.intersection(orders, in_stock)
  confirm(store.count(ready).to_int() == 18_880, "the orders in stock")
  confirm(store.intersection(in_stock, orders) == ready, "the same in the other order")

  waiting = store.difference(orders, in_stock)
  confirm(store.count(waiting).to_int() == 11_103, "the other orders")
  pairs = store.intersection(orders, store.subsets_of_size(numbers(30_000), 2))
  confirm(store.count(pairs).to_int() == 17, "the orders of two")
}

const item_count = 4000

// The items are in their own order, in reverse, shuffled, or tied.
fn rank_of(item: Int, stride: Int) -> Int { item * stride % item_count }

fn any_items(edit rng: random.Rng, count: Size) -> List<Int> {
  List.filled_by(count, _ => rng.below(item_count))
}

// A rule's diagram has just a few nodes for each item.
fn any_rule(edit store: Store<Int>, edit rng: random.Rng) -> Family<Int> {
  share = [1, 50, 95, 100][rng.below(4)]
  allowed = numbers(item_count).filter(_ => rng.below(100) < share)
  base = if rng.below(3) == 0 {
    store.subsets_of_size(allowed, 1 + rng.below(4))
  } else {
    store.subsets(allowed)
  }

  few = any_items(edit rng, 1 + rng.below(3))
  matching = match rng.below(4) {
    0 => store.empty()
    1 => store.containing(base, few)
    2 => store.lacking(base, few)
    else => store.lacking(store.containing(base, few[..1]), few[1..])
  }

  store.difference(base, matching)
}

// Combining takes up to 9 times as long as going through both diagrams, and the product of their
// sizes takes hundreds of times as long.
const most_slowdown = 40

fn apply_any_rule(seed: Int) {
  var rng = random.new(seed)
  var store = Store.new(rank_of(_, [1, -1, 7919, 0][rng.below(4)]))
  sets = List.filled_by(4000, _ => any_items(edit rng, rng.below(6)))
  list = store.from_sets(sets)
  rule = any_rule(edit store, edit rng)
  passing = store.from_sets(sets.filter(set => store.has(rule, set)))
  failing = store.from_sets(sets.filter(set => not store.has(rule, set)))

  sweeping = least_time(() => {
    for family in [list, rule] { _ = store.price_range(family, _ => 0) }
  })

  times = [
    least_time(
      () => confirm(store.intersection(list, rule) == passing, "list {seed} and its rule")
    ),
    least_time(
      () => confirm(store.intersection(rule, list) == passing, "rule {seed} and its list")
    ),
    least_time(() => confirm(store.difference(list, rule) == failing, "the rest of list {seed}")),
  ]

  Console.print("rule {seed}: {times}, against {sweeping} to go through both diagrams")
  confirm(times.all(time => time < sweeping * most_slowdown), "the time for rule {seed}")
}

fn main() {
  for seed in 0..40 { apply_any_rule(seed) }
  cheaply("a rule about two products", apply_one_rule)
  cheaply("twenty such rules", apply_twenty_rules)
  cheaply("orders that are in stock", check_stock)
}
