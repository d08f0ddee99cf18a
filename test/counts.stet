// Checks that a very long count takes memory by the number of nodes, and not by its square.

import random
import zdd { Family, Natural, Store, itself }
import ./support { cheaply, confirm, numbers }

fn power_of_two(exponent: Size) -> Natural {
  Natural.from_limbs(List.filled(exponent / 64, u64(0)) + [u64(1) << (exponent % 64)])
}

fn count_at_least_one() {
  var store = Store<Int>.new(itself)
  all = store.subsets(numbers(400_000))
  not_empty = store.difference(all, store.single([]))
  confirm(store.count(not_empty) == power_of_two(400_000).minus(Natural(1)), "at least one")
}

fn count_one_of_the_first_half() {
  var store = Store<Int>.new(itself)
  all = store.subsets(numbers(200_000))
  family = store.difference(all, store.lacking(all, numbers(100_000)))
  confirm(store.count(family) == power_of_two(200_000).minus(power_of_two(100_000)), "one of half")
}

// The count is the Fibonacci number F(50002).
fn count_no_neighbours() {
  var store = Store<Int>.new(itself)
  var family = store.single([]), without_first = store.single([])
  for item in reverse 0..50_000 {
    with_item = store.join(store.single([item]), without_first)
    (family, without_first) = (store.union(family, with_item), family)
  }

  confirm(store.node_count(family) == 50_000, "the nodes for no two neighbours")
  digits = "{store.count(family)}"
  confirm(digits.size == 10_450, "the length of their count")
  confirm(digits.starts_with("282164762718") and digits.ends_with("253584743751"), "their count")
}

// Keeping a count for each of half this many nodes would take over 200 MB.
const item_count = 120_000

// It has met the items in their own order, or shuffled.
fn any_store(edit rng: random.Rng) -> Store<Int> {
  var store = Store<Int>.new(itself), items = numbers(item_count)
  if rng.below(2) == 0 { rng.shuffle(edit items) }
  _ = store.single(items)
  store
}

// Any part of the subsets has to add up with the rest to all of them.
fn count_any_part(seed: Int) {
  var rng = random.new(seed)
  var store = any_store(edit rng)
  all = store.subsets(numbers(item_count))
  stretch = numbers(item_count)[rng.below(1000)..item_count - rng.below(2) * 50_000].list()
  part = match seed % 3 {
    0 => store.lacking(all, stretch)
    1 => store.containing(all, stretch)
    else => store.price_range(all, item => Int(item >= stretch[0]), at_most: 1 + rng.below(2))
  }

  rest = store.difference(all, part)
  if rng.below(2) == 0 { store.keep_only([part, rest]) }
  confirm(store.count(part).plus(store.count(rest)) == power_of_two(item_count), "part {seed}")
}

// A set has one tier from the first half of the items, and any of the last few items. Each tier
// allows a different number of those. If that rises with the tier, then no order of the nodes keeps
// only a few counts at once.
fn count_tiers(is_rising: Bool) {
  var store = Store<Int>.new(itself)
  half = item_count / 2
  var extras: List<Family<Int>> = [store.single([])]
  for item in reverse half..item_count {
    extras.push(store.join(store.subsets([item]), extras[extras.size - 1]))
  }

  var family = store.empty()
  for tier in reverse 0..half {
    allowed = extras[if is_rising { tier + 1 } else { half - tier }]
    family = store.union(store.join(store.single([tier]), allowed), family)
  }

  confirm(store.count(family) == power_of_two(half + 1).minus(Natural(2)), "tiers")
}

fn main() {
  for seed in 0..9 { cheaply("part {seed}", () => count_any_part(seed)) }
  cheaply("falling tiers", () => count_tiers(is_rising: false))
  cheaply("rising tiers", () => count_tiers(is_rising: true))
  cheaply("at least one item", count_at_least_one)
  cheaply("at least one of the first half", count_one_of_the_first_half)
  cheaply("no two neighbours", count_no_neighbours)
}
