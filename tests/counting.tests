import zdd { Family, Natural, Store, itself }
import ./helpers { numbers }

test "counts are exact beyond any machine integer" {
  var store = Store<Int>.new(itself)
  all = store.subsets(numbers(200))
  expect "{store.count(all)}" == "1606938044258990275541962092341162602522202993782792835301376"
  expect store.node_count(all) == 200

  nonempty = store.difference(all, store.single([]))
  expect "{store.count(nonempty)}"
    == "1606938044258990275541962092341162602522202993782792835301375"

  halves = store.subsets_of_size(numbers(200), 100)
  expect "{store.count(halves)}" == "90548514656103281165404177077484163874504589675413336841320"
}

// Returns the sets that have both or neither of (0, n) and (1, n), for each n below 10.
fn twins(edit store: Store<(Int, Int)>) -> Family<(Int, Int)> {
  var family = store.single([])
  for n in 0..10 {
    family = store.join(family, store.from_sets([[], [(0, n), (1, n)]]))
  }

  family
}

fn by_side(item: (Int, Int)) -> Int { item.0 * 10 + item.1 }
fn by_twin(item: (Int, Int)) -> Int { item.1 * 2 + item.0 }

test "the order changes a diagram's size, and not its count" {
  var apart = Store.new(by_side), together = Store.new(by_twin)
  large = twins(edit apart)
  small = twins(edit together)
  expect apart.node_count(large) == 2046 and together.node_count(small) == 20
  expect apart.count(large).to_int() == 1024 and together.count(small).to_int() == 1024
}

test "counts are exact on both sides of each power of two that needs another digit or limb" {
  var store = Store<Int>.new(itself), power = Natural(1)
  for size in 0..2100 {
    if size % 63 <= 1 or size % 64 == 0 {
      all = store.subsets(numbers(size).map(item => -item))
      expect store.count(all) == power
      expect store.count(store.difference(all, store.single([]))) == power.minus(Natural(1))
    }

    power = power.plus(power)
  }
}

test "a count that takes several narrow blocks of limbs agrees with a catalog's" {
  // Each tier allows one more pair than the last, so every pair's count is kept at once.
  var store = Store<Int>.new(itself), family = store.empty()
  tier_count = 1500
  var extras: List<Family<Int>> = [store.single([])]
  for pair in reverse tier_count..2 * tier_count {
    at_most_one = store.from_sets([[], [2 * pair], [2 * pair + 1]])
    extras.push(store.join(at_most_one, extras[extras.size - 1]))
  }

  for tier in reverse 0..tier_count {
    family = store.union(store.join(store.single([tier]), extras[tier + 1]), family)
  }

  expect store.count(family) == store.catalog(family).count()
  expect store.count(family).to_limbs().size == 38
}
