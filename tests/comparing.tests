// Compares the package with the plain diagrams, on families that are too large to list.

import random
import sim
import zdd { Family, Store, itself }
import ./helpers { numbers }
import ./plain { Operation, Plain }

// The same family in each of the two stores.
data Both { tuned: Family<Int>, plain: Int }

type Stores { tuned: Store<Int>, plain: Plain, costs: List<Int> }

fn Stores.new(take costs: List<Int>) -> Stores {
  Stores { tuned: Store<Int>.new(itself), plain: Plain(), costs }
}

// Ranks the items in runs that tie. The store meets the runs in any order, but each one's items in
// their own, so its order should still be that of the plain diagrams.
fn Stores.with_ties(take costs: List<Int>, run_size: Size) -> Stores {
  var tuned = Store.new(run_of(_, run_size))
  var runs = numbers(costs.size).chunks(run_size).map(run => run.reversed())
  while not runs.is_empty() {
    at = Sim.below(runs.size)
    if runs[at].pop() is some(item) { _ = tuned.single([item]) } else { _ = runs.remove(at) }
  }

  Stores { tuned, plain: Plain(), costs }
}

fn run_of(item: Int, run_size: Size) -> Int { item / run_size }

fn Stores.single(edit self, items: [Int]) -> Both {
  Both { tuned: @tuned.single(items), plain: @plain.single(items) }
}

fn Stores.subsets(edit self, items: [Int]) -> Both {
  Both { tuned: @tuned.subsets(items), plain: @plain.subsets(items) }
}

fn Stores.subsets_of_size(edit self, items: [Int], size: Size) -> Both {
  Both { tuned: @tuned.subsets_of_size(items, size), plain: @plain.subsets_of_size(items, size) }
}

fn Stores.containing(edit self, a: Both, items: [Int]) -> Both {
  Both { tuned: @tuned.containing(a.tuned, items), plain: @plain.containing(a.plain, items) }
}

fn Stores.lacking(edit self, a: Both, items: [Int]) -> Both {
  Both { tuned: @tuned.lacking(a.tuned, items), plain: @plain.lacking(a.plain, items) }
}

fn Stores.apply(edit self, operation: Operation, a: Both, b: Both) -> Both {
  tuned = match operation {
    :union => @tuned.union(a.tuned, b.tuned)
    :intersection => @tuned.intersection(a.tuned, b.tuned)
    :difference => @tuned.difference(a.tuned, b.tuned)
    :join => @tuned.join(a.tuned, b.tuned)
  }

  Both { tuned, plain: @plain.apply(operation, a.plain, b.plain) }
}

// A node that was stored twice would show in the number of nodes.
fn Stores.expect_agreement(self, both: Both) {
  summaries = @plain.summaries(both.plain, @costs)
  expected = summaries[both.plain]
  expect @tuned.node_count(both.tuned) == summaries.size - 2
  expect @tuned.count(both.tuned) == expected.count

  best = @tuned.cheapest(both.tuned, item => @costs[item])
  expect (best is none) == expected.count.is_zero()
  if best is some(found) {
    expect found.cost == expected.cost and found.items == expected.cheapest
  }

  catalog = @tuned.catalog(both.tuned)
  expect catalog.count() == expected.count and catalog.member(expected.count) is none
  for seed in 0..4 {
    var ours = random.new(seed), theirs = random.new(seed)
    index = expected.count.random_below(() => theirs.next())
    expect catalog.sample(() => ours.next())
      == index.map(number => @plain.member(both.plain, summaries, number))
  }
}

// Returns a few items that are close together, in any order and perhaps with repeats.
fn any_items(item_count: Size) -> List<Int> {
  first = Sim.below(item_count)
  List.filled_by(Sim.below(5), _ => first + Sim.below(min(8, item_count - first)))
}

fn Stores.any_family(edit self, built: [Both]) -> Both {
  (a, b) = (built[built.size - 1 - Sim.below(min(3, built.size))], sim.one_of(built))
  items = any_items(@costs.size)
  others = numbers(@costs.size).filter(item => not items.has(item))
  match Sim.below(10) {
    0 => @containing(a, items + any_items(@costs.size))
    1 => @lacking(a, items + any_items(@costs.size))
    2 => @subsets_of_size(others, Sim.below(4))
    3 => {
      // A rule about a few items, which leaves most of the others free.
      rule = @subsets_of_size(items, Sim.below(3))
      skipped = any_items(@costs.size)
      free = @subsets(others.filter(item => not skipped.has(item)))
      allowed = @apply(:join, rule, free)
      @apply(sim.one_of([:intersection, :difference]), a, allowed)
    }
    4 => {
      small = @subsets_of_size(items, Sim.below(3))
      if Sim.below(2) == 0 { @apply(:join, a, small) } else { @apply(:join, small, a) }
    }
    5 => {
      // A list of sets whose items are far apart, which skip most of another family's nodes.
      var list = @single(items)
      for _ in 0..6 {
        set = @single(List.filled_by(Sim.below(4), _ => Sim.below(@costs.size)))
        list = @apply(:union, list, set)
      }

      @apply(sim.one_of([:union, :intersection, :difference]), list, a)
    }
    else => @apply(sim.one_of([:union, :intersection, :difference]), a, b)
  }
}

test "generated families agree with the plain ones" (steps: u8) {
  expect_generated_agreement(steps, has_ties: false)
}

test "generated families agree with the plain ones when ranks tie" (steps: u8) {
  expect_generated_agreement(steps, has_ties: true)
}

fn expect_generated_agreement(steps: u8, has_ties: Bool) {
  // The counts take from one limb to three, and the largest costs overflow an Int.
  item_count = sim.one_of([6, 20, 70, 140])
  scale = sim.one_of([1, 1000, Int.max_value() / 3])
  costs = List.filled_by(item_count, _ => (Sim.below(7) - 3) * scale)
  var stores = if has_ties {
    Stores.with_ties(costs, sim.one_of([2, 9, 140]))
  } else {
    Stores(costs)
  }

  // The store meets some of the items early, and out of order.
  for _ in 0..Sim.below(4) { _ = stores.single(any_items(item_count)) }
  var built: List<Both> = [stores.subsets(numbers(item_count - Sim.below(4)))]
  for _ in 0..steps % 20 {
    built.push(stores.any_family(built))
    if Sim.below(6) == 0 {
      _ = built.remove(Sim.below(built.size))
      stores.tuned.keep_only(built.map(both => both.tuned))
    }
  }

  for both in built {
    stores.expect_agreement(both)
    for other in built {
      expect (both.tuned == other.tuned) == (both.plain == other.plain)
    }
  }
}

test "a configurator agrees with the plain one" {
  groups = 14
  var rng = random.new(1)
  var stores = Stores(List.filled_by(groups * 5, _ => rng.below(100)))
  var valid = stores.single([])
  for group in 0..groups {
    options = stores.subsets_of_size(numbers(5).map(n => group * 5 + n), 1)
    valid = stores.apply(:join, valid, options)
  }

  for rule in 1..=50 {
    this = rng.below(groups * 5 - 20)
    that = this + 5 + rng.below(15)
    var broken = stores.containing(valid, if rule % 8 == 0 { [this] } else { [this, that] })
    if rule % 8 == 0 { broken = stores.lacking(broken, [that]) }
    valid = stores.apply(:difference, valid, broken)
    if rule % 20 == 0 { stores.tuned.keep_only([valid.tuned]) }
  }

  stores.expect_agreement(valid)
  for _ in 0..20 {
    left = stores.containing(valid, List.filled_by(3, _ => rng.below(groups * 5)))
    stores.expect_agreement(left)
  }
}

test "domino tilings agree with the plain ones" {
  // The dominoes that start at a cell are twice its number, and the upright one is one more.
  side = 6
  all = numbers(2 * side * side).filter(domino => {
    if domino % 2 == 0 { domino / 2 % side + 1 < side } else { domino / 2 / side + 1 < side }
  })

  var stores = Stores(List.filled_by(2 * side * side, domino => domino * 37 % 11))
  var valid = stores.subsets(all)
  for cell in 0..side * side {
    here = [2 * cell, 2 * cell + 1, 2 * (cell - 1), 2 * (cell - side) + 1].filter(d => all.has(d))
    one_here = stores.subsets_of_size(here, 1)
    any_elsewhere = stores.subsets(all.filter(domino => not here.has(domino)))
    allowed = stores.apply(:join, one_here, any_elsewhere)
    valid = stores.apply(:intersection, valid, allowed)
    stores.expect_agreement(valid)
  }

  expect stores.tuned.count(valid.tuned).to_int() == 6728
}

test "placements of queens agree with the plain ones" {
  side = 7
  var stores = Stores(List.filled_by(side * side, square => square * 37 % 11))
  var placed = stores.single([])
  for row in 0..side {
    var next = stores.apply(:difference, placed, placed)
    for column in 0..side {
      attackers = numbers(row * side).filter(square => {
        square % side == column or (square % side - column).abs() == row - square / side
      })

      safe = stores.lacking(placed, attackers)
      queen = stores.single([row * side + column])
      extended = stores.apply(:join, safe, queen)
      next = stores.apply(:union, next, extended)
    }

    placed = next
    stores.expect_agreement(placed)
  }

  expect stores.tuned.count(placed.tuned).to_int() == 40
}

test "changing the last items of a long diagram agrees with the plain one" (seed: Int) {
  // Its top is copied in bulk, which mustn't begin until no two nodes can have become equal.
  var rng = random.new(seed), stores = Stores(List.filled(100, 1))
  gap = 1 + rng.below(60)
  early = numbers(96 - gap)
  var family = stores.subsets_of_size(early + [96], 6 + rng.below(4))
  for _ in 0..2 {
    items = early.filter(_ => rng.below(8) > 0) + [97 + rng.below(3)]
    others = stores.subsets_of_size(items, 2 + rng.below(4))
    family = stores.apply(:union, family, others)
  }

  stores.tuned.keep_only([family.tuned])
  late = [96 + rng.below(4)]
  extra = stores.single([99])
  for changed in [
    stores.containing(family, late),
    stores.lacking(family, late),
    stores.apply(:join, family, extra),
  ] {
    stores.expect_agreement(changed)

    // Making it again by pairs has to find the copies.
    rest = stores.apply(:difference, changed, family)
    shared = stores.apply(:intersection, changed, family)
    expect stores.apply(:union, rest, shared) == changed
  }
}
