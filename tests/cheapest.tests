import zdd { Cheapest, Store, itself }
import ./helpers { NoPrice, numbers }

test "totals are exact beyond the range of an Int" {
  var store = Store<Int>.new(itself)
  triples = store.subsets_of_size([1, 2, 3, 4], 3)
  expect store.cheapest(triples, _ => Int.max_value())?.cost == i128(Int.max_value()) * 3
  expect store.cheapest(triples, _ => Int.min_value())?.cost == i128(Int.min_value()) * 3
}

test "the right member is found when totals don't fit in an Int" {
  var store = Store<Int>.new(itself)
  pairs = store.subsets_of_size([1, 2, 3, 4], 2)
  expect store.cheapest(pairs, _ => Int.max_value())
    == Cheapest<Int> { items: [3, 4], cost: 18446744073709551614 }
  expect store.cheapest(pairs, item => if item == 1 { Int.min_value() } else { Int.max_value() })
    == Cheapest<Int> { items: [1, 4], cost: -1 }
}

test "the empty set costs nothing, and no sets have no cheapest" {
  var store = Store<Int>.new(itself)
  all = store.subsets([1, 2])
  expect store.cheapest(all, item => item) == Cheapest<Int> { items: [], cost: 0 }
  expect store.cheapest(store.empty(), item => item) is none
}

test "each item is priced once, even among 10^58 sets" {
  var store = Store<Int>.new(itself), priced = List<Int>()
  items = numbers(200)
  halves = store.subsets_of_size(items, 100)
  _ = store.single([999])
  best = store.cheapest(halves, item => {
    priced.push(item)
    if item % 2 == 0 { -1 } else { 5 }
  })

  expect best == Cheapest { items: items.filter(item => item % 2 == 0), cost: -100 }
  expect priced.sorted() == items
}

test "a failure to price an item reaches the caller" {
  var store = Store<Int>.new(itself)
  family = store.single([7])
  expect store.cheapest(family, item => fail NoPrice { item }) fails NoPrice { item: 7 }
}

test "of several cheapest members, the first that's listed is returned" {
  var store = Store<Int>.new(itself)
  pairs = store.subsets_of_size([1, 2, 3, 4], 2)
  expect store.cheapest(pairs, _ => 7)?.items == store.sets(pairs).first()
}

test "totals are exact at the very ends of an Int's range" {
  var store = Store<Int>.new(itself), priced = List<Int>()
  pair = store.single([0, 1])
  costs = [each(Int.max_value(), Int.max_value() - 1, Int.min_value()), each(-1, 0, 1)]
  best = store.cheapest(pair, item => {
    priced.push(item)
    costs[item]
  })

  expect best == Cheapest<Int> { items: [0, 1], cost: i128(costs[0]) + costs[1] }
  expect priced.sorted() == [0, 1]
}

test "each item is priced once, wherever totals stop fitting in an Int" {
  var store = Store<Int>.new(itself), priced = List<Int>()
  pairs = store.subsets_of_size(numbers(5), 2)
  bargain = each(0..5)
  best = store.cheapest(pairs, item => {
    priced.push(item)
    if item == bargain { Int.min_value() } else { 1 }
  })

  expect best?.items == [min(bargain, 3), 4] and best?.cost == i128(Int.min_value()) + 1
  expect priced.sorted() == numbers(5)

  unpriced = each(0..5)
  expect store.cheapest(pairs, item => {
    if item == unpriced { fail NoPrice { item } }
    if item == bargain { Int.min_value() } else { 1 }
  }) fails NoPrice { item: unpriced }
}
