// Checks that applying a rule to a list of sets goes by the sum of their diagrams' sizes.

import zdd { Family, Store, itself }
import ./large { confirm, numbers }
import ./usage { cheaply }

fn orders_of(edit store: Store<Int>, product_count: Size) -> Family<Int> {
  store.from_sets(List.filled_by(product_count, n => {
    [n, 7919 * n % product_count, 104_729 * n % product_count]
  }))
}

fn not_all_of(edit store: Store<Int>, product_count: Size, products: [Int]) -> Family<Int> {
  all = store.subsets(numbers(product_count))
  store.difference(all, store.containing(all, products))
}

fn apply_one_rule() {
  var store = Store<Int>.new(itself)
  orders = orders_of(edit store, 30_000)
  confirm(store.count(orders).to_int() == 29_983, "the orders")
  rule = not_all_of(edit store, 30_000, [10, 20])
  confirm(store.intersection(orders, rule) == orders, "not both")
}

fn apply_twenty_rules() {
  var store = Store<Int>.new(itself)
  var orders = orders_of(edit store, 10_000)
  confirm(store.count(orders).to_int() == 9993, "the orders")
  for product in 0..20 {
    rule = not_all_of(edit store, 10_000, [product, 7919 * product % 10_000])
    orders = store.intersection(orders, rule)
  }

  confirm(store.count(orders).to_int() == 9973, "twenty rules")
}

fn check_stock() {
  var store = Store<Int>.new(itself)
  orders = orders_of(edit store, 30_000)
  in_stock = store.subsets(numbers(30_000).filter(product => product % 7 != 3))
  ready = store.intersection(orders, in_stock)
  confirm(store.count(ready).to_int() == 18_880, "the orders in stock")
  confirm(store.intersection(in_stock, orders) == ready, "the same in the other order")

  waiting = store.difference(orders, in_stock)
  confirm(store.count(waiting).to_int() == 11_103, "the other orders")
  pairs = store.intersection(orders, store.subsets_of_size(numbers(30_000), 2))
  confirm(store.count(pairs).to_int() == 17, "the orders of two")
}

fn main() {
  cheaply("a rule about two products", apply_one_rule)
  cheaply("twenty such rules", apply_twenty_rules)
  cheaply("orders that are in stock", check_stock)
}
