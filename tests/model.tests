// Compares the package with a model that lists each family's sets, and shares no code with it.

import random
import zdd { Cheapest, Family, Natural, OptionRow, Store }

// With so few items, generated families often overlap.
const item_count = 5

type Item = Int where 0 <= it < item_count

// The model has a set as a bit for each item, and a family as a Set of those.
type Bits = Int where 0 <= it < 1 << item_count

type SetSize = Int where 0 <= it <= item_count + 1

// Where each item costs its own number, these make a price range give up quite often.
type SmallTotal = Int where 0 <= it <= 10
type SmallLimit = Int where 0 <= it <= 3

// Any order of the items can come up, and so can ties.
type Ranks = [Item; item_count]

fn rank_in(item: Int, ranks: Ranks) -> Int { ranks[item] }

fn items_of(bits: Int) -> List<Int> {
  List.filled_by(item_count, item => item).filter(item => (bits >> item) % 2 == 1)
}

fn bits_of(items: [Int]) -> Int { items.sum(item => 1 << item) }

// A u8 picks one of the families that have been built so far.
type Step =
  | from_sets(List<Bits>)
  | union(u8, u8)
  | intersection(u8, u8)
  | difference(u8, u8)
  | join(u8, u8)
  | subsets(Bits)
  | subsets_of_size(Bits, SetSize)
  | containing(u8, Bits)
  | lacking(u8, Bits)
  | up_to(u8, SmallTotal, SmallLimit)
  | reclaim(u8)

data Both { family: Family<Int>, sets: Set<Int> }

fn from_sets(edit store: Store<Int>, sets: [Bits]) -> Both {
  Both { family: store.from_sets(sets.map(items_of)), sets: Set.of(sets.map(bits => Int(bits))) }
}

fn union(edit store: Store<Int>, a: Both, b: Both) -> Both {
  Both { family: store.union(a.family, b.family), sets: a.sets.union(b.sets) }
}

fn intersection(edit store: Store<Int>, a: Both, b: Both) -> Both {
  Both { family: store.intersection(a.family, b.family), sets: a.sets.intersection(b.sets) }
}

fn difference(edit store: Store<Int>, a: Both, b: Both) -> Both {
  Both { family: store.difference(a.family, b.family), sets: a.sets.difference(b.sets) }
}

fn join(edit store: Store<Int>, a: Both, b: Both) -> Both {
  var sets = Set<Int>()
  for x in a.sets {
    for y in b.sets { sets.add(x | y) }
  }

  Both { family: store.join(a.family, b.family), sets }
}

fn subsets(edit store: Store<Int>, items: Bits) -> Both {
  sets = Set.of(List.filled_by(1 << item_count, bits => bits)).filter(bits => bits & ~items == 0)
  Both { family: store.subsets(items_of(items)), sets }
}

fn subsets_of_size(edit store: Store<Int>, items: Bits, size: SetSize) -> Both {
  sets = subsets(edit store, items).sets.filter(bits => bits.count_ones() == size)
  Both { family: store.subsets_of_size(items_of(items), size), sets }
}

fn containing(edit store: Store<Int>, a: Both, items: Bits) -> Both {
  sets = a.sets.filter(bits => bits & items == items)
  Both { family: store.containing(a.family, items_of(items)), sets }
}

fn lacking(edit store: Store<Int>, a: Both, items: Bits) -> Both {
  sets = a.sets.filter(bits => bits & items == 0)
  Both { family: store.lacking(a.family, items_of(items)), sets }
}

// If this gives up, it returns the family that it was given.
fn up_to(edit store: Store<Int>, a: Both, most: SmallTotal, limit: SmallLimit) -> Both {
  size = store.size()
  family = store.limited_price_range(a.family, item => item, none, most, limit) else {
    expect store.size() == size
    return a
  }

  expect store.size() <= size + limit
  Both { family, sets: a.sets.filter(bits => items_of(bits).sum() <= most) }
}

// Forgets one family, and returns another that was built after its nodes were freed.
fn reclaim(edit store: Store<Int>, edit built: List<Both>, choice: u8) -> Both {
  dropped = built.remove(choice % built.size)
  store.keep_only(built.map(both => both.family))
  rebuilt = subsets(edit store, choice % (1 << item_count))

  // If the store still accepts the forgotten family, it must have the same sets as before.
  if store.holds(dropped.family) { expect_agreement(store, dropped) }
  rebuilt
}

fn pick(built: [Both], choice: u8) -> Both { built[choice % built.size] }

fn take_step(edit store: Store<Int>, edit built: List<Both>, step: Step) {
  next = match step {
    :from_sets(sets) => from_sets(edit store, sets)
    :union(a, b) => union(edit store, pick(built, a), pick(built, b))
    :intersection(a, b) => intersection(edit store, pick(built, a), pick(built, b))
    :difference(a, b) => difference(edit store, pick(built, a), pick(built, b))
    :join(a, b) => join(edit store, pick(built, a), pick(built, b))
    :subsets(items) => subsets(edit store, items)
    :subsets_of_size(items, size) => subsets_of_size(edit store, items, size)
    :containing(a, items) => containing(edit store, pick(built, a), items)
    :lacking(a, items) => lacking(edit store, pick(built, a), items)
    :up_to(a, most, limit) => up_to(edit store, pick(built, a), most, limit)
    :reclaim(choice) => reclaim(edit store, edit built, choice)
  }

  built.push(next)
}

fn expect_agreement(store: Store<Int>, both: Both) {
  for bits in 0..1 << item_count {
    expect store.has(both.family, items_of(bits)) == both.sets.has(bits)
  }

  expect store.count(both.family).to_int() == both.sets.size

  // Each set has just one number.
  catalog = store.catalog(both.family)
  numbered =
    List.filled_by(both.sets.size + 1, n => n).filter_map(n => catalog.member(Natural(u64(n))))
  expect catalog.count().to_int() == both.sets.size and numbered.size == both.sets.size
  expect Set.of(numbered.map(bits_of)) == both.sets
  expect store.sets(both.family).list() == numbered
}

test "every answer agrees with the listed sets" (
  ranks: Ranks,
  first: List<Bits>,
  steps: List<Step>,
) {
  var store = Store.new(rank_in(_, ranks))
  var built: List<Both> = [from_sets(edit store, first)]
  for step in steps { take_step(edit store, edit built, step) }

  // This comes last, to show that later work left the earlier families alone.
  expect_all_to_agree(edit store, built)
}

fn expect_all_to_agree(edit store: Store<Int>, built: [Both]) {
  for both in built {
    expect_agreement(store, both)
    expect store.from_sets(both.sets.map(items_of).reversed()) == both.family
    for other in built {
      expect (both.family == other.family) == (both.sets == other.sets)
    }
  }
}

fn any_building_step(edit rng: random.Rng) -> Step {
  (a, b, items) = (u8(rng.below(256)), u8(rng.below(256)), Bits(rng.below(1 << item_count)))
  few = Bits(items & rng.below(1 << item_count))
  match rng.below(12) {
    0 => :union(a, b)
    1 => :intersection(a, b)
    2 => :difference(a, b)
    3 => :join(a, b)
    4 => :subsets(Bits((1 << item_count) - 1 - few))
    5 => :subsets_of_size(items, SetSize(rng.below(4)))
    6 => :containing(a, few)
    7 => :lacking(a, few)
    8 | 9 => :up_to(a, SmallTotal(rng.below(11)), SmallLimit(rng.below(4)))
    else => :from_sets(List.filled_by(rng.below(16), _ => Bits(rng.below(1 << item_count))))
  }
}

// Only here are a family's nodes found by a heap, and its lowest ones kept in the far tables.
test "every answer agrees with the listed sets beside 160,000 other nodes" {
  set_time_limit(120s)
  var rng = random.new(each(1, 2, 3))
  ranks = List.filled_by(800, _ => rng.below(3))
  var store = Store.new(rank_among(_, ranks))
  others = store.subsets_of_size(List.filled_by(ranks.size, item => item), 400)
  var built: List<Both> = [from_sets(edit store, [0])]
  for _ in 0..2 {
    for _ in 0..100 {
      take_step(edit store, edit built, any_building_step(edit rng))
    }

    expect_all_to_agree(edit store, built)
    built.retain(_ => rng.below(4) == 0)
    store.keep_only(built.map(both => both.family) + [others])
  }

  expect store.size() > 160_000
  expect_all_to_agree(edit store, built)
}

fn rank_among(item: Int, ranks: List<Int>) -> Int { ranks[item] }

fn joined_position(i: Int, j: Int) -> Int {
  var position = 0
  for x in 0..8 {
    for y in 0..8 { position |= ((i >> x) & (j >> y) & 1) << (x | y) }
  }

  position
}

test "every pair of families of three items combines as its listed sets do" {
  var store = Store.new(rank_in(_, [1, 2, 0, 0, 0]))

  // The family at a position has set s if the position has bit s.
  all_sets = List.filled_by(8, bits => Bits(bits))
  families = List.filled_by(256, at => {
    from_sets(edit store, all_sets.filter(bits => (at >> bits) % 2 == 1)).family
  })

  expect Set.of(families).size == 256
  for i, a in families {
    for j, b in families {
      expect store.union(a, b) == families[i | j]
      expect store.intersection(a, b) == families[i & j]
      expect store.difference(a, b) == families[i & ~j]
      expect store.join(a, b) == families[joined_position(i, j)]
    }
  }
}

fn expect_cheapest(ranks: Ranks, sets: [Bits], costs: [Int]) {
  var store = Store.new(rank_in(_, ranks))
  both = from_sets(edit store, sets)
  found = store.cheapest(both.family, item => costs[item])
  expect (found is none) == sets.is_empty()
  best = found else return
  expect both.sets.has(bits_of(best.items))
  expect best.cost == best.items.sum(item => i128(costs[item]))
  for bits in sets {
    expect best.cost <= items_of(bits).sum(item => i128(costs[item]))
  }
}

test "no member costs less than the cheapest" (
  ranks: Ranks,
  sets: List<Bits>,
  costs: [Int; item_count],
) {
  expect_cheapest(ranks, sets, costs)

  // Small costs tie more often.
  expect_cheapest(ranks, sets, costs.map(cost => cost % 3))
}

fn total_of(items: [Int], costs: [Int]) -> i128 { items.sum(item => i128(costs[item])) }

// A bound only matters when it's near some set's total.
type Offset = Int where -1 <= it <= 1
type Bound = left_out | near(Bits, Offset) | exactly(i128)

fn Bound.amount(self, costs: [Int]) -> i128? {
  match self {
    :left_out => none
    :near(bits, offset) => total_of(items_of(bits), costs) + offset
    :exactly(amount) => amount
  }
}

fn sets_in_range(sets: Set<Int>, costs: [Int], at_least: i128?, at_most: i128?) -> Set<Int> {
  sets.filter(bits => {
    total = total_of(items_of(bits), costs)
    (at_least else total) <= total <= (at_most else total)
  })
}

fn expect_price_range(ranks: Ranks, sets: [Bits], costs: [Int], lower: Bound, upper: Bound) {
  var store = Store.new(rank_in(_, ranks))
  both = from_sets(edit store, sets)
  (at_least, at_most) = (lower.amount(costs), upper.amount(costs))
  family = store.price_range(both.family, item => costs[item], at_least, at_most)
  in_range = sets_in_range(both.sets, costs, at_least, at_most)
  expect_all_to_agree(edit store, [both, Both { family, sets: in_range }])
}

test "a price range has the listed sets whose totals are in it" (
  ranks: Ranks,
  sets: List<Bits>,
  costs: [Int; item_count],
  lower: Bound,
  upper: Bound,
) {
  expect_price_range(ranks, sets, costs, lower, upper)
  expect_price_range(ranks, sets, costs.map(cost => cost % 3), lower, upper)
}

// Returns how many nodes a store that has just these families would need for the sets as well.
fn new_nodes_for(take store: Store<Int>, families: [Family<Int>], sets: Set<Int>) -> Int {
  size = store.size()
  added = store.from_sets(sets.map(items_of))
  store.keep_only(families + [added])
  store.size() - size
}

fn nodes_made_for(
  take store: Store<Int>,
  family: Family<Int>,
  costs: [Int],
  at_least: i128?,
  at_most: i128?,
) -> Int {
  size = store.size()
  _ = store.price_range(family, item => costs[item], at_least, at_most)
  store.size() - size
}

test "a price range gives up at each limit that's too low, and answers at the first that isn't" (
  ranks: Ranks,
  sets: List<Bits>,
  other_sets: List<Bits>,
  any_costs: [Int; item_count],
  lower: Bound,
  upper: Bound,
) {
  costs = each(any_costs.list(), any_costs.map(cost => cost % 3))
  (at_least, at_most) = (each(lower, :left_out).amount(costs), upper.amount(costs))
  var store = Store.new(rank_in(_, ranks))
  (both, other) = (from_sets(edit store, sets), from_sets(edit store, other_sets))
  store.keep_only([both.family, other.family])

  in_range = sets_in_range(both.sets, costs, at_least, at_most)
  needed = if at_least is none {
    new_nodes_for(store, [both.family, other.family], in_range)
  } else {
    nodes_made_for(store, both.family, costs, at_least, at_most)
  }

  size = store.size()
  for limit in 0..needed {
    expect store.limited_price_range(both.family, item => costs[item], at_least, at_most, limit)
      is none
    expect store.size() == size
  }

  answer = store.limited_price_range(both.family, item => costs[item], at_least, at_most, needed)
  expect store.size() == size + needed
  family = store.price_range(both.family, item => costs[item], at_least, at_most)
  expect answer == family
  expect_all_to_agree(edit store, [both, other, Both { family, sets: in_range }])
}

fn expect_cheapest_first(ranks: Ranks, sets: [Bits], costs: [Int]) {
  var store = Store.new(rank_in(_, ranks))
  family = from_sets(edit store, sets).family
  listed = store.sets(family).map(items => Cheapest { items, cost: total_of(items, costs) })

  // The sort is stable.
  ranked = store.cheapest_first(family, item => costs[item]).list()
  expect ranked == listed.sorted_by(member => member.cost)
  expect ranked.first() == store.cheapest(family, item => costs[item])
}

test "cheapest first gives the listed sets, sorted by their totals" (
  ranks: Ranks,
  sets: List<Bits>,
  costs: [Int; item_count],
) {
  expect_cheapest_first(ranks, sets, costs)
  expect_cheapest_first(ranks, sets, costs.map(cost => cost % 3))
}

fn expect_option_table(ranks: Ranks, sets: [Bits], costs: [Int]) {
  var store = Store.new(rank_in(_, ranks))
  both = from_sets(edit store, sets)
  table = store.option_table(both.family, item => costs[item])

  everything = store.single(items_of((1 << item_count) - 1))
  in_order = store.sets(everything).first() else panic("it has one set")
  expect table == in_order.filter_map(item => {
    having = both.sets.map(items_of).filter(items => items.has(item))
    lowest_total = try having.map(items => total_of(items, costs)).min()
    OptionRow { item, count: Natural(u64(having.size)), lowest_total }
  })
}

test "an option table has the rows that the listed sets give" (
  ranks: Ranks,
  sets: List<Bits>,
  costs: [Int; item_count],
) {
  expect_option_table(ranks, sets, costs)
  expect_option_table(ranks, sets, costs.map(cost => cost % 3))
}
