import sim
import tasks
import zdd { Family, Store, itself }

test "reclaiming leaves just the kept families' nodes, and they compare as before" {
  var store = Store<Int>.new(itself)
  dropped = store.subsets([7, 8, 9])
  kept = store.subsets_of_size([1, 2, 3, 4], 2)
  store.keep_only([kept, kept])
  expect store.size() == 6 and store.node_count(kept) == 6
  expect store.holds(kept) and not store.holds(dropped)
  expect store.from_sets([[1, 2], [1, 3], [1, 4], [2, 3], [2, 4], [3, 4]]) == kept
}

test "a family that wasn't kept goes on working if its nodes are part of one that was" {
  var store = Store<Int>.new(itself)
  (kept, part, other) = (store.subsets([1, 2, 3]), store.subsets([2, 3]), store.single([1]))
  store.keep_only([kept])
  expect store.size() == 3 and store.holds(part) and not store.holds(other)
  expect store.count(part).to_int() == 4
}

test "a reclaimed family isn't mistaken for one that took its place" {
  var store = Store<Int>.new(itself)
  nothing = store.empty()
  stale = store.single([1])
  store.keep_only([])
  expect store.size() == 0 and store.holds(nothing)

  fresh = store.single([2])
  expect fresh != stale and not store.holds(stale)
  sim.allow_panics(1)
  expect tasks.isolated(() => store.count(stale)) fails tasks.StopReport { .. }
}

test "a freed family stays refused, however often the same one is built and freed" {
  var store = Store<Int>.new(itself), freed = List<Family<Int>>()
  kept = store.single([5])
  for _ in 0..5 {
    again = store.subsets([1, 2, 5])
    expect freed.all(family => not store.holds(family))
    freed.push(again)
    store.keep_only([kept])
  }

  expect store.sets(kept).list() == [[5]]
}

test "a family from a store with another order is noticed" {
  var rising = Store<Int>.new(itself), falling = Store.new(negated)
  ours = rising.single([1, 2, 3])
  theirs = falling.single([1, 2, 3])
  expect rising.holds(ours) and not rising.holds(theirs)
}

fn negated(item: Int) -> Int { -item }
