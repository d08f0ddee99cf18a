import random
import zdd { Natural, Store, itself }
import ./helpers { Limb, OutOfBits, numbers, words_of }

test "every member comes from equally many patterns of bits" {
  var store = Store<Int>.new(itself)
  for size in 1..=40 {
    // These are lopsided, so that tossing a coin at each node would be far from uniform.
    sets = List.filled_by(size, n => List.filled_by(n % 7, at => at * 40 + n))
    family = store.from_sets(sets)

    // Each try gets one word, so a try that's rejected fails, and isn't tallied.
    var tally = Map<List<Int>, Int>()
    for word in 0..256 {
      var words: List<u64> = [u64(word)]
      drawn = store.sample(family, () => words.pop() else fail OutOfBits {}) catch _ { continue }
      tally.increment(try drawn)
    }

    expect Set.of(tally.keys()) == Set.of(sets)
    expect Set.of(tally.values()).size == 1
    expect tally.values().sum() > 128
  }
}

test "samples of a huge family are members, and have each item as often as they should" {
  var store = Store<Int>.new(itself), rng = random.new(1), tally = [0; 200]
  family = store.subsets_of_size(numbers(200), 50)
  catalog = store.catalog(family)
  for _ in 0..2000 {
    set = try catalog.sample(() => rng.next())
    expect set.size == 50 and store.has(family, set)
    for item in set { tally[item] += 1 }
  }

  // Each is expected 500 times, with a standard deviation of 19.
  expect tally.all(times => 420 <= times <= 580)
}

test "there's nothing to draw from no sets" {
  store = Store<Int>.new(itself)
  expect store.sample(store.empty(), () => 0) is none
}

test "a catalog numbers the sets that lack an early item first" {
  var store = Store<Text, Text>.new(itself)
  catalog = store.catalog(store.subsets(["b", "a"]))
  expect [0, 1, 2, 3].filter_map(n => catalog.member(Natural(u64(n))))
    == [[], ["b"], ["a"], ["a", "b"]]
  expect catalog.member(Natural(4)) is none
}

test "a catalog goes on after its family is reclaimed" {
  var store = Store<Int>.new(itself)
  catalog = store.catalog(store.subsets_of_size([1, 2, 3, 4], 2))
  store.keep_only([])
  _ = store.subsets([5, 6, 7])
  expect catalog.count().to_int() == 6 and catalog.member(Natural(6)) is none
  expect catalog.member(Natural(0)) == [3, 4]
  expect catalog.member(Natural(3)) == [1, 4]
  expect catalog.member(Natural(5)) == [1, 2]
}

test "the subset with a number has the items of its bits" (limbs: [Limb; 3], size: u8) {
  var store = Store<Int>.new(itself)
  items = numbers(size % 192)
  catalog = store.catalog(store.subsets(items))
  words = words_of(limbs)

  // The last item is the lowest bit.
  var index = List.filled(3, u64(0)), expected = List<Int>()
  for item in items {
    bit = items.size - 1 - item
    if (words[bit / 64] >> (bit % 64)) & 1 == 1 {
      index[bit / 64] |= u64(1) << (bit % 64)
      expected.push(item)
    }
  }

  expect catalog.member(Natural.from_limbs(index)) == expected
}
