import zdd { Store, itself }
import ./helpers { numbers }

test "a single set is found however its items are listed" {
  var store = Store<Text, Text>.new(itself)
  family = store.single(["pear", "fig", "pear"])
  expect store.has(family, ["fig", "pear"]) and store.has(family, ["pear", "fig", "fig"])
  expect not store.has(family, ["fig"]) and not store.has(family, [])
  expect not store.has(family, ["fig", "pear", "never seen"])
  expect store.single(["fig", "pear"]) == family
  expect store.size() == 2
}

test "having no sets differs from having the empty set" {
  var store = Store<Int>.new(itself)
  expect store.single([]) != store.empty()
  expect store.has(store.single([]), []) and not store.has(store.empty(), [])
}

fn same_rank(_item: Int) -> Int { 0 }

test "items of equal rank are still different items" {
  var store = Store.new(same_rank)
  both = store.single([2, 1])
  expect store.single([1, 2]) == both
  expect store.single([1]) != store.single([2])
  expect store.has(both, [1, 2]) and not store.has(both, [1])
}

test "subsets take only the nodes that they need" {
  items = numbers(100)
  for size in [0, 1, 30, 100] {
    var store = Store<Int>.new(itself)
    _ = store.subsets_of_size(items, size)
    expect store.size() == size * (100 - size + 1)
  }
}

test "a repeated item counts once toward a size" {
  var store = Store<Int>.new(itself)
  expect store.subsets_of_size([7, 7], 2) == store.empty()
  expect store.subsets_of_size([7, 8, 7], 2) == store.single([7, 8])
}

test "the first sets of a huge family are listed without the rest" {
  var store = Store<Int>.new(itself), first = List<List<Int>>()
  all = store.subsets(numbers(500))
  for set in store.sets(all) {
    first.push(set)
    if first.size == 4 { break }
  }

  expect first == [[], [499], [498], [498, 499]]
}

fn by_length(word: Text) -> Int { word.size }

test "a set's items come in order of rank, and then as they were first met" {
  var store = Store.new(by_length)
  family = store.single(["pear", "apple", "kiwi", "fig"])
  expect store.sets(family).list() == [["fig", "pear", "kiwi", "apple"]]
}

test "nodes that a filter makes equal are merged, even among hundreds that it just copies" {
  // Nodes are copied 64 at a time, and the tail's length moves where those groups begin.
  for tail_size in 64..128 {
    var store = Store<Int>.new(itself)
    dropped = store.single([3000])
    tail = store.single(List.filled_by(tail_size, n => 2000 + n))
    ends = store.join(tail, store.subsets([3000]))

    middles = List.filled_by(64, n => store.join(store.single([1001 + n]), ends))

    // Each of `marked` differs from one of `plain` only by a set that will be dropped.
    marked = middles.map(middle => {
      store.union(store.join(store.single([1000]), middle), dropped)
    })

    store.keep_only(marked)
    plain = middles.map(middle => store.join(store.single([1000]), middle))
    var family = store.empty()
    for first, rest in marked + plain {
      family = store.union(family, store.join(store.single([first]), rest))
    }

    store.keep_only([family])
    expect store.lacking(family, [3000])
      == store.difference(family, store.containing(family, [3000]))
  }
}

test "a filter meets its items, even for a store that's then reclaimed, and `has` doesn't" {
  var store = Store.new(same_rank)
  bare = store.single([])
  expect not store.has(bare, [7])
  _ = store.containing(store.lacking(bare, [8]), [9])
  store.keep_only([])
  family = store.single([1, 7, 9, 8])
  expect store.sets(family).list() == [[8, 9, 1, 7]]
}

test "a few orders are taken from, and added to, a rule that has far more sets" {
  var store = Store<Int>.new(itself)
  orders = store.from_sets([[0, 59], [10, 20], [10, 59], [30], [60]])
  all = store.subsets(numbers(60))
  rule = store.difference(all, store.containing(all, [10, 20]))
  (others, either) = (store.difference(rule, orders), store.union(rule, orders))
  expect store.count(rule).to_int() == 864_691_128_455_135_232
  expect store.count(others).to_int() == 864_691_128_455_135_229
  expect store.count(either).to_int() == 864_691_128_455_135_234
}
