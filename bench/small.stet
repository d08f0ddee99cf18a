// Times the work that tuning for large diagrams could make slower: tiny stores, tiny families in a
// large store, and items that arrive one at a time and out of order.

import random
import zdd { Store, itself }

fn timed(what: Str, work: fn() -> Int) {
  start = Clock.monotonic()
  Console.print("{what}: {work()}")
  Log.line("{what}: {(Clock.monotonic() - start).ms()} ms")
}

// Makes one call of each common kind on a few of the items from `first` on.
fn tiny_job(edit store: Store<Int>, first: Int) -> Int {
  items = List.filled_by(5, n => first + n)
  pairs = store.subsets_of_size(items, 2)
  either = store.union(pairs, store.from_sets([[first], items]))
  joined = store.join(store.lacking(either, [first + 1]), store.single([first + 5]))
  left = store.difference(joined, store.containing(joined, [first + 2]))
  best = store.cheapest(left, item => -item) else panic("some sets are left")
  best.items.size + (store.count(left).to_int() else panic("the count is small"))
}

fn main() {
  timed("100,000 tiny stores", () => {
    List
      .filled_by(100_000, first => {
        var store = Store<Int>.new(itself)
        tiny_job(edit store, first)
      })
      .sum()
  })

  var large = Store<Int>.new(itself)
  _ = large.subsets_of_size(List.filled_by(4000, item => item), 2000)
  timed("100,000 tiny jobs beside 4 million nodes", () => {
    List.filled_by(100_000, job => tiny_job(edit large, job * 3)).sum()
  })

  timed("100,000 counts of 100 nodes beside them", () => {
    family = large.lacking(large.subsets(List.filled_by(101, n => -1 - n)), [-1])
    List.filled_by(100_000, _ => large.count(family).to_limbs().size).sum()
  })

  timed("100,000 sets added one at a time", () => {
    var store = Store<Int>.new(itself), rng = random.new(1), family = store.empty()
    for _ in 0..100_000 {
      family = store.union(family, store.single(List.filled_by(8, _ => rng.below(40))))
    }

    store.node_count(family)
  })

  timed("300,000 items in falling order", () => {
    var store = Store<Int>.new(itself), family = store.empty()
    for item in reverse 0..300_000 { family = store.union(family, store.single([item])) }
    store.node_count(family)
  })

  timed("300,000 more, each reclaimed", () => {
    var store = Store<Int>.new(itself), family = store.empty()
    for item in reverse 0..300_000 {
      family = store.single([item])
      store.keep_only([family])
    }

    store.size()
  })
}
