// Stores this small let the `tested claim` be checked in full on each call.

type Item = Int where 0 <= it < 4

test "a small store keeps the promises in its claims" (
  first: [[Item; 2]; 3],
  second: [[Item; 2]; 2],
  late: Item,
) {
  var store = Store<Int>.new(itself)
  a = store.from_sets(first.map(set => set.map(item => Int(item))))
  b = store.from_sets(second.map(set => set.map(item => Int(item))))
  built = [
    store.union(a, b),
    store.intersection(a, b),
    store.difference(a, b),
    store.join(a, b),
    store.containing(a, [late]),
    store.lacking(a, [late]),
  ]

  kept = built[late]
  sets = store.sets(kept).list()
  store.keep_only([kept])
  expect store.sets(kept).list() == sets
  expect store.count(kept).to_int() == sets.size
    and store.catalog(kept).count() == store.count(kept)
  expect (store.cheapest(kept, item => item) is none) == sets.is_empty()
}
