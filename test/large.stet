// Runs each operation on diagrams that are very deep or very wide, checks the answers against
// formulas, and prints how long each part took.

import big { Nat }
import random
import zdd { Family, Store, itself }
import ./support { confirm, numbers, timed }

// These diagrams are far deeper than a call stack could go.
fn deep(size: Size) {
  var store = Store<Int>.new(itself), rng = random.new(1)
  items = numbers(size)
  ones = timed("{size} singletons, listed", () => store.from_sets(items.map(item => [item].list())))
  confirm(ones == store.subsets_of_size(items, 1), "singletons")
  confirm(timed("listing them", () => store.sets(ones).count()) == size, "listing")

  twos = store.subsets_of_size(items, 2)
  both = timed("union", () => store.union(ones, twos))
  confirm(timed("difference", () => store.difference(both, twos)) == ones, "difference")
  confirm(timed("intersection", () => store.intersection(both, twos)) == twos, "intersection")
  confirm(timed("join", () => store.join(ones, ones)) == both, "join")
  timed("reclaiming {store.size()} nodes", () => store.keep_only([twos]))

  confirm(timed("count", () => store.count(twos)).to_int() == size * (size - 1) / 2, "count")
  best = timed("cheapest", () => store.cheapest(twos, item => -item))
  confirm(best is some(found) and found.items == [size - 2, size - 1], "cheapest")
  drawn = timed("sample", () => store.sample(twos, () => rng.next()))
  confirm(drawn is some(set) and store.has(twos, set), "sample")
  rows = timed("option table", () => store.option_table(twos, item => item))
  confirm(rows.map(row => row.item) == items, "the table's items")
  confirm(rows.all(row => row.count.to_int() == size - 1), "the table's counts")
  confirm(rows.all(row => row.lowest_total == max(row.item, 1)), "the table's totals")

  // Only the last item costs anything, so no node's answer is obvious until the very bottom.
  node_count = store.size()
  refused = timed("giving up on a price range", () => {
    store.limited_price_range(twos, item => item / (size - 1), at_least: 1, max_new_nodes: size)
  })

  confirm(refused is none and store.size() == node_count, "giving up")
  dear = timed("price range", () => store.price_range(twos, item => item / (size - 1), at_least: 1))
  confirm(dear == store.containing(twos, [size - 1]), "price range")
}

// Each member here is far down a chain of low children, so walking there for each would take hours.
fn deep_ranking(size: Size) {
  var store = Store<Int>.new(itself)
  ones = store.subsets_of_size(numbers(size), 1)
  twos = store.subsets_of_size(numbers(size), 2)
  for sign in [-1, 0, 1] {
    last = timed("{size} singletons, cheapest first", () => {
      store.cheapest_first(ones, item => sign * item).last()
    })

    confirm(last?.items == [if sign > 0 { size - 1 } else { 0 }], "the dearest singleton")
  }

  // The cheapest pairs are those that have the last item.
  pair = timed("100,000 pairs, cheapest first", () => {
    store.cheapest_first(twos, item => -(item / (size - 1))).get(99_999)
  })

  confirm(pair?.items == [size - 100_001, size - 1], "the 100,000th pair")

  all = store.subsets(numbers(size))
  second = timed("two long sets, cheapest first", () => store.cheapest_first(all, _ => -1).get(1))
  confirm(second is some(found) and found.items == numbers(size)[1..], "a long set")
}

// This count has a bit for each item.
fn long_count(size: Size) {
  var store = Store<Int>.new(itself), rng = random.new(1)
  all = store.subsets(numbers(size))
  count = timed("counting 2^{size} sets", () => store.count(all))
  confirm("{count}" == Nat.from_u64(1).shl(size).decimal(), "a long count")
  drawn = timed("sampling one", () => store.sample(all, () => rng.next()))
  confirm(drawn is some(set) and (set.size - size / 2).abs() < size / 20, "a long sample")
  rows = timed("their option table", () => store.option_table(all, item => item))
  confirm(rows.size == size and rows.all(row => row.count.plus(row.count) == count), "a long table")
}

// Returns the sets that have both or neither of n and n + pairs. In this order of the items, each
// pair doubles the diagram.
fn twins(edit store: Store<Int>, pairs: Size, shift: Size) -> Family<Int> {
  var family = store.single([])
  for n in 0..pairs {
    family = store.join(family, store.from_sets([[], [n, (n + shift) % pairs + pairs]]))
  }

  family
}

fn wide(pairs: Size) {
  var store = Store<Int>.new(itself), rng = random.new(1)
  a = timed("joining {pairs} pairs", () => twins(edit store, pairs, 0))
  b = twins(edit store, pairs, 1)
  confirm(store.node_count(a) == (2 << pairs) - 2, "a wide diagram")

  // They share only the empty set and the full one.
  either = timed("union", () => store.union(a, b))
  confirm(timed("count", () => store.count(either)).to_int() == (2 << pairs) - 2, "a wide count")
  shared = timed("intersection", () => store.intersection(a, b))
  confirm(shared == store.from_sets([[], numbers(2 * pairs)]), "a wide intersection")

  catalog = store.catalog(either)
  samples = timed("100,000 samples", () => {
    numbers(100_000).filter_map(_ => catalog.sample(() => rng.next()))
  })

  confirm(samples.size == 100_000 and samples.all(set => store.has(either, set)), "wide samples")
}

fn main() {
  deep(1_000_000)
  deep_ranking(1_000_000)
  long_count(50_000)
  wide(20)
}
