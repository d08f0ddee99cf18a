// Shops by price among 500 options, checks the answers, and prints how long each call took.

import zdd { Family, Store, itself }
import ./large { confirm, numbers, timed }

const option_count = 500

fn price(option: Int) -> Int { 37 * option % 101 }

// A bundle has one of each five options, and every third option rules out the 17th after it.
fn bundles(edit store: Store<Int>) -> Family<Int> {
  var valid = store.single([])
  for group in numbers(option_count).chunks(5) {
    valid = store.join(valid, store.subsets_of_size(group, 1))
  }

  for option in 0..option_count - 17 by 3 {
    valid = store.difference(valid, store.containing(valid, [option, option + 17]))
  }

  valid
}

fn main() {
  var store = Store<Int>.new(itself)
  valid = bundles(edit store)
  confirm(store.node_count(valid) == 7937, "the bundles")
  confirm(store.cheapest_first(valid, price).first()?.cost == 1216, "the cheapest bundle")
  later =
    timed("10,000 bundles, cheapest first", () => store.cheapest_first(valid, price).get(9999))
  confirm(later?.cost == 1246, "the 10,000th bundle")

  cheap = timed("an upper bound", () => store.price_range(valid, price, at_most: 1600))
  confirm("{store.count(cheap)}" == "1310845625447834856927824", "the cheap bundles")
  confirm(store.node_count(cheap) == 703_452, "the cheap bundles' nodes")

  dear = timed("a lower bound", () => store.price_range(valid, price, at_least: 1550))
  between = timed("both bounds", () => store.price_range(valid, price, 1550, 1600))
  confirm(between == store.intersection(cheap, dear), "both bounds")
}
