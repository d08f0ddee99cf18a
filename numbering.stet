// Numbers a diagram's sets from 0. At each node, the sets that lack its item come first.
//
// Finding a set mostly waits for memory, once for each node on its path. So this keeps only the
// *forks*, which are the nodes that have sets both with and without their item, and keeps them
// small.

import ./natural { Natural }
import ./nodes { ItemId, Node, NodeId, empty_set, no_item, no_sets }
import ./reach { Reach }

// Items that a path takes with no choice. The same few runs recur, so paths share them.
data Run { items: [u32; longest_run], size: u32 }

const longest_run = 3

// A path takes the items of a run, and then comes to a fork, or to its end if that's 0.
data Way { run: u32, fork: u32 }

// A count that's below `large` is just that. Any other is `large` plus a position in `limbs`, which
// has the number of its limbs and then the limbs.
type Count = u64

const large: Count = 1 << 63

// The first way is for the `low_count` sets that lack the item.
data Fork { low_count: Count, ways: [Way; 2] }

pub type Numbering {
  // The diagram's items. Runs and sets have positions in this list.
  pub readonly items: List<ItemId>,
  pub readonly count: Natural,
  start: Way,
  forks: List<Fork>,
  runs: List<Run>,
  limbs: List<u64>,
}

// The sets below one node.
data Below { count: Count, way: Way }

pub fn Numbering.new(list: [Node], reach: Reach, root: NodeId) -> Numbering {
  end = Way { run: 0, fork: 0 }
  var below = List.filled(reach.slot_count, Below { count: 0, way: end })
  below[empty_set].count = 1

  var forks: List<Fork> = [Fork { low_count: 0, ways: [end, end] }], limbs = List<u64>()
  var runs = Runs {}, items = Map<ItemId, ()>(), item = no_item, position: u32 = 0
  var walk = reach.walk()
  while walk.next() is some((id, slot)) {
    node = list[id]
    if node.item != item {
      item = node.item
      position = u32(items.position_or_insert(item, ()))
    }

    (low, high) = (below[reach.slot(node.low)], below[reach.slot(node.high)])
    with_item = runs.lead_with(edit forks, position, high.way)
    below[slot] = if node.low == no_sets {
      Below { count: high.count, way: with_item }
    } else {
      forks.push(Fork { low_count: low.count, ways: [low.way, with_item] })
      Below { count: add(edit limbs, low.count, high.count), way: way_to_last(forks) }
    }
  }

  Below { count, way } = below[reach.slot(root)]
  total = Natural.from_limbs(List.filled_by(limb_count(limbs, count), at => limb(limbs, count, at)))
  Numbering { items: items.keys(), count: total, start: way, forks, runs: runs.list, limbs }
}

fn way_to_last(forks: [Fork]) -> Way { Way { run: 0, fork: u32(forks.size - 1) } }

// For each run, `longer` has the last one that was made from it, or else the empty one. Nodes of
// one item are mostly side by side, so that's enough to find nearly all the repeats.
data Runs {
  list: List<Run> = [Run { items: [no_item; longest_run], size: 0 }],
  longer: List<u32> = [0],
}

// Returns a way that takes an item, and then goes on as this one does.
fn Runs.lead_with(edit self, edit forks: List<Fork>, item: u32, take way: Way) -> Way {
  // A full run goes behind a fork at which every set takes the second way.
  if @list[way.run].size == longest_run {
    forks.push(Fork { low_count: 0, ways: [way, way] })
    way = way_to_last(forks)
  }

  if @list[@longer[way.run]].items[0] != item {
    rest = @list[way.run]
    var run = Run { items: [item; longest_run], size: rest.size + 1 }
    run.items[1..].copy_from(rest.items[..longest_run - 1])
    @longer[way.run] = u32(@list.size)
    @list.push(run)
    @longer.push(0)
  }

  Way { run: @longer[way.run], fork: way.fork }
}

inline fn limb_count(limbs: [u64], count: Count) -> Size {
  if count < large { Int(count != 0) } else { Size(limbs[Size(count - large)]) }
}

// Returns 0 past the highest limb.
inline fn limb(limbs: [u64], count: Count, at: Size) -> u64 {
  if at >= limb_count(limbs, count) { return 0 }
  if count < large { count } else { limbs[Size(count - large) + 1 + at] }
}

fn add(edit limbs: List<u64>, a: Count, b: Count) -> Count {
  if max(a, b) < large and a + b < large { return a + b }

  start = limbs.size
  size = max(limb_count(limbs, a), limb_count(limbs, b))
  limbs.push(u64(size))
  var carry: u64 = 0
  for at in 0..size {
    sum = i128(limb(limbs, a, at)) + limb(limbs, b, at) + carry
    limbs.push(u64.wrap(sum))
    carry = u64(sum >> 64)
  }

  if carry != 0 {
    limbs.push(carry)
    limbs[start] += 1
  }

  large + u64(start)
}

// Takes the count from the index, unless it's the larger. Neither has a highest limb of 0.
fn try_subtract(edit index: List<u64>, limbs: [u64], count: Count) -> Bool {
  size = limb_count(limbs, count)
  if index.size < size { return false }

  var top = index.size - 1
  while top > 0 and index[top] == limb(limbs, count, top) { top -= 1 }
  if index[top] < limb(limbs, count, top) { return false }

  var borrow = 0
  for at, edit own in index {
    difference = i128(own) - limb(limbs, count, at) - borrow
    own = u64.wrap(difference)
    borrow = Int(difference < 0)
  }

  while index.last() == 0 { _ = index.pop() }
  true
}

// Returns the set's items as positions in `items`, or none unless the index is less than the count.
pub fn Numbering.member(self, index: Natural) -> List<u32>? {
  if not index.is_less_than(@count) { return none }

  var set = List<u32>(), size: Size = 0, way = @start, rest = copy index.to_limbs()
  while rest.size > 1 or (rest.first() else 0) >= large {
    add_run(edit set, edit size, @runs[way.run])
    fork = @forks[way.fork]
    way = fork.ways[Int(try_subtract(edit rest, @limbs, fork.low_count))]
  }

  // What's left of the index is now less than any large count, as it's stored or by its value.
  var small = rest.first() else 0
  loop {
    add_run(edit set, edit size, @runs[way.run])
    if way.fork == 0 { break }
    fork = @forks[way.fork]
    has_item = small >= fork.low_count
    small -= fork.low_count * u64(has_item)
    way = fork.ways[Int(has_item)]
  }

  set.truncate(size)
  set
}

// Copies the whole run whatever its size, which takes no branch.
inline fn add_run(edit set: List<u32>, edit size: Size, run: Run) {
  if size + longest_run > set.size { set.grow_by(size + 128, 0) }

  set[size..size + longest_run].copy_from(run.items)
  size += run.size
}
