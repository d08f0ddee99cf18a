// Shops by price among 500 options, checks the answers, and prints how long each call took.

import zdd { Family, Store, itself }
import ./support { Wrong, confirm, least_time, numbers, timed }

const option_count = 500

fn price(option: Int) -> Int { 37 * option % 101 }

fn price_in_cents(option: Int) -> Int { 7919 * option * option % 50021 }

// A bundle has one of each five options, and every third option rules out the 17th after it.
fn bundles(edit store: Store<Int>) -> Family<Int> {
  var valid = store.single([])
  for group in numbers(option_count).chunks(5) {
    valid = store.join(valid, store.subsets_of_size(group, 1))
  }

  for option in 0..option_count - 17 by 3 {
    valid = store.difference(valid, store.containing(valid, [option, option + 17]))
  }

  valid
}

fn time_table(store: Store<Int>, family: Family<Int>) {
  counting =
    least_time(() => confirm(not store.count(family).is_zero(), "a timed count"), rounds: 10)
  tabling = least_time(() => {
    confirm(store.option_table(family, price).size == option_count, "a timed table")
  }, rounds: 10)

  Console.print("{store.node_count(family)} nodes: a count takes {counting}, and a table {tabling}")

  // It takes about 8 counts, and one for each option would take 500.
  confirm(tabling < counting * 60, "a table's time")
}

// The store has just the nodes of `valid`, here and in the next two.
fn give_up_by_one_node(take store: Store<Int>, valid: Family<Int>) {
  refused = timed("giving up at the last node", () => {
    store.limited_price_range(valid, price, at_most: 1600, max_new_nodes: 703_302)
  })

  confirm(refused is none and store.size() == 7937, "a limit that's one too low")
  cheap = store.limited_price_range(valid, price, at_most: 1600, max_new_nodes: 703_303)
    else fail Wrong { what: "a limit that's just enough" }
  confirm("{store.count(cheap)}" == "1310845625447834856927824", "the bundles within a limit")
  confirm(store.price_range(valid, price, at_most: 1600) == cheap, "the same without a limit")
  confirm(store.size() == 7937 + 703_303, "the nodes within a limit")
}

// Without a limit, this budget takes over a minute and more than 4 GB.
fn give_up_early(take store: Store<Int>, valid: Family<Int>) {
  for at_least in [none, i128(1_999_000)] {
    giving_up = least_time(() => {
      refused = store.limited_price_range(valid, price_in_cents, at_least, 2_000_000, 100_000)
      confirm(refused is none, "a budget that's too large")
    }, rounds: 10)

    Console.print("giving up after 100,000 nodes takes {giving_up}")
    confirm(giving_up < 1s and store.size() == 7937, "giving up early")
  }

  cheap = store.limited_price_range(valid, price_in_cents, at_most: 738_000, max_new_nodes: 100_000)
    else fail Wrong { what: "a smaller budget" }
  confirm(store.count(cheap).to_int() == 47_324 and store.size() == 16_080, "trying again")
}

// Every lookup of a node that was kept has to find it, and none may find one that was dropped.
fn give_up_after_combining(take store: Store<Int>, valid: Family<Int>) {
  var unlimited = copy store
  expected = unlimited.price_range(valid, price, 1350, 1400)
  needed = unlimited.size() - 7937
  confirm(store.limited_price_range(valid, price, 1350, 1400, needed - 1) is none, "two bounds")
  confirm(store.size() == 7937 and store.node_count(valid) == 7937, "the nodes after two bounds")
  confirm(store.limited_price_range(valid, price, 1350, 1400, needed) == expected, "a higher limit")
  confirm(store.size() == unlimited.size() and bundles(edit store) == valid, "the older nodes")
}

fn main() {
  var store = Store<Int>.new(itself)
  valid = bundles(edit store)
  confirm(store.node_count(valid) == 7937, "the bundles")

  var tidy = copy store
  tidy.keep_only([valid])
  give_up_by_one_node(tidy, valid)
  give_up_early(tidy, valid)
  give_up_after_combining(tidy, valid)

  confirm(store.cheapest_first(valid, price).first()?.cost == 1216, "the cheapest bundle")
  later =
    timed("10,000 bundles, cheapest first", () => store.cheapest_first(valid, price).get(9999))
  confirm(later?.cost == 1246, "the 10,000th bundle")

  cheap = timed("an upper bound", () => store.price_range(valid, price, at_most: 1600))
  confirm("{store.count(cheap)}" == "1310845625447834856927824", "the cheap bundles")
  confirm(store.node_count(cheap) == 703_452, "the cheap bundles' nodes")

  rows = store.option_table(cheap, price).map(row => "{row.item} {row.count} {row.lowest_total}")
  confirm(rows.size == option_count, "the number of rows")
  confirm(rows[0] == "0 289676852810301996947217 1233", "option 0")
  confirm(rows[2] == "2 3193005316793956375628 1280", "option 2")
  confirm(rows[3] == "3 887093257473028687666515 1216", "option 3")
  time_table(store, valid)
  time_table(store, cheap)

  dear = timed("a lower bound", () => store.price_range(valid, price, at_least: 1550))
  between = timed("both bounds", () => store.price_range(valid, price, 1550, 1600))
  confirm(between == store.intersection(cheap, dear), "both bounds")
}
