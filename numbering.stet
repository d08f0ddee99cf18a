// Numbers a diagram's sets from 0. At each node, the sets that lack its item come first.
//
// Finding a set mostly waits for memory, once for each node on its path. So this keeps only the
// *forks*, which are the nodes that have sets both with and without their item, and keeps them
// small.

import ./counting { set_at, size_of }
import ./forest { tree_of }
import ./meaning { Tree, is_unambiguous }
import ./natural { Natural, value_of }
import ./nodes { ItemId, Node, NodeId, empty_set, is_well_linked, no_item, no_sets }
import ./packed {
  Count, add, count_stays, count_value, has_value, is_count, is_trimmed, large, to_natural,
  try_subtract,
}
import ./reach { Reach }

part proofs/numbering

// Items that a path takes with no choice. The same few runs recur, so paths share them.
data Run { items: [u32; longest_run], size: u32, ids: ProofOnly<List<ItemId>> }

const longest_run = 3

// A path takes the items of a run, and then comes to a fork, or to its end if that's 0.
data Way { run: u32, fork: u32, tree: ProofOnly<Tree> }

// The first way is for the `low_count` sets that lack the item.
data Fork { low_count: Count, ways: [Way; 2], tree: ProofOnly<Tree> }

pub type Numbering {
  // The diagram's items. Runs and sets have positions in this list.
  pub readonly items: List<ItemId>,
  pub readonly count: Natural,
  start: Way,
  forks: List<Fork>,
  runs: List<Run>,
  limbs: List<u64>,
}

pub spec fn Numbering.is_valid(self) -> Bool {
  @count.value() == size_of(@tree())
    and is_unambiguous(@tree())
    and @chart().is_valid()
    and @chart().has(@start)
}

pub spec fn Numbering.tree(self) -> Tree { @start.tree }

// The sets below one node.
data Below { count: Count, way: Way }

pub fn Numbering.new(list: [Node], reach: Reach, root: NodeId) -> Numbering {
  spec was_ready = is_well_linked(list)
    and reach.is_closed(list)
    and reach.has(root)
    and is_unambiguous(tree_of(list, root))
    and every id: NodeId { not reach.has_node(id) or list[id].item != no_item }

  claim if was_ready { result.is_valid() and result.tree() == tree_of(list, root) }

  end = Way { run: 0, fork: 0, tree: proof_only(:empty_set) }
  nowhere = Way { ..end, tree: proof_only(:no_sets) }
  var below = List.filled(reach.slot_count, Below { count: 0, way: nowhere })
  below[empty_set] = Below { count: 1, way: end }

  var forks: List<Fork> = [Fork { low_count: 0, ways: [end, end], tree: end.tree }]
  var limbs = List<u64>()
  var runs = Runs {}, items = Map<ItemId, ()>(), item = no_item, position: u32 = 0
  var walk = reach.walk()
  spec var from = walk.from
  proof if was_ready {
    Chart { items: items.keys(), runs: runs.list, forks, limbs }.starts(list, reach, below)
  }

  while walk.next() is some((id, slot)) {
    spec chart = Chart { items: items.keys(), runs: runs.list, forks, limbs }

    invariant if was_ready {
      identical(walk.reach, reach) and from == walk.from and chart.is_valid() and runs.is_valid()
    }

    invariant if was_ready { item == no_item or items.keys().get(position) == item }

    // Each node so far has its count, and a way to its sets.
    invariant if was_ready { chart.has_nodes(list, reach, below, from) }

    spec before = Chart { items: items.keys(), runs: runs.list, forks, limbs }
    node = list[id]
    if node.item != item {
      item = node.item
      position = u32(items.position_or_insert(item, ()))
    }

    (low, high) = (below[reach.slot(node.low)], below[reach.slot(node.high)])
    spec known = Chart { ..before, items: items.keys() }
    proof if was_ready {
      before.gains(known)
      before.has_node(known, list, reach, below, from, node.low)
      before.has_node(known, list, reach, below, from, node.high)
    }

    with_item = runs.lead_with(edit forks, position, high.way, proof_only(known))
    spec led = Chart { ..known, runs: runs.list, forks }
    spec earlier = below
    below[slot] = if node.low == no_sets {
      Below { count: high.count, way: with_item }
    } else {
      forks.push(Fork {
        low_count: low.count,
        ways: [low.way, with_item],
        tree: proof_only(tree_of(list, id)),
      })

      count = add(edit limbs, low.count, high.count)
      proof if was_ready { led.gains(Chart { ..led, forks, limbs }) }
      Below { count, way: way_to_last(forks) }
    }

    proof if was_ready {
      before.adds_node(Chart { ..led, forks, limbs }, list, reach, earlier, below, from, id)
    }

    spec from = walk.from
  }

  spec chart = Chart { items: items.keys(), runs: runs.list, forks, limbs }
  proof if was_ready { chart.has_node(chart, list, reach, below, from, root) }
  Below { count, way } = below[reach.slot(root)]
  Numbering {
    items: items.keys(),
    count: to_natural(limbs, count),
    start: way,
    forks,
    runs: runs.list,
    limbs,
  }
}

fn way_to_last(forks: [Fork]) -> Way {
  Way { run: 0, fork: u32(forks.size - 1), tree: proof_only(forks.last()?.tree else :no_sets) }
}

// For each run, `longer` has the last one that was made from it, or else the empty one. Nodes of
// one item are mostly side by side, so that's enough to find nearly all the repeats.
data Runs {
  list: List<Run> = [Run { items: [no_item; longest_run], size: 0, ids: proof_only([]) }],
  longer: List<u32> = [0],
}

// Returns a way that takes an item, and then goes on as this one does.
fn Runs.lead_with(
  edit self,
  edit forks: List<Fork>,
  item: u32,
  take way: Way,
  chart: ProofOnly<Chart>,
) -> Way {
  spec was_ready = old (chart.is_valid()
    and identical(chart.runs, @list)
    and identical(chart.forks, forks)
    and @is_valid()
    and chart.has(way)
    and way.tree is not :no_sets
    and item < min(chart.items.size, no_item))

  claim if was_ready {
    @is_valid() and Chart { ..chart, runs: @list, forks }.is_valid()
  }

  claim if was_ready {
    Chart { ..chart, runs: @list, forks }.extends(chart)
      and Chart { ..chart, runs: @list, forks }.has(result)
  }

  claim if was_ready {
    result.tree == :fork(chart.items[item], :no_sets, (old way).tree)
      and result.tree is not :no_sets
  }

  // A full run goes behind a fork at which every set takes the second way.
  if @list[way.run].size == longest_run {
    forks.push(Fork { low_count: 0, ways: [way, way], tree: way.tree })
    proof if was_ready { has_value(chart.limbs, 0) }

    way = way_to_last(forks)
  }

  spec id = chart.items.get(item) else no_item
  spec ids = [id] + @list[way.run].ids
  if @list[@longer[way.run]].items[0] != item {
    rest = @list[way.run]
    var run = Run { items: [item; longest_run], size: rest.size + 1, ids: proof_only(ids) }
    run.items[1..].copy_from(rest.items[..longest_run - 1])
    @longer[way.run] = u32(@list.size)
    @list.push(run)
    @longer.push(0)
  }

  run = @longer[way.run]
  Way { run, fork: way.fork, tree: proof_only(:fork(id, :no_sets, way.tree)) }
}

// Returns the set's items as positions in `items`, or none unless the index is less than the count.
pub fn Numbering.member(self, index: Natural) -> List<u32>? {
  spec whole = set_at(@tree(), index.value())
  spec was_ready = @is_valid()

  claim if was_ready { (result is not none) == (index.value() < @count.value()) }
  claim if was_ready {
    if result is some(positions) { are_positions(@items, positions, whole) }
  }

  if not index.is_less_than(@count) { return none }

  var set = List<u32>(), size: Size = 0, way = @start, rest = copy index.to_limbs()
  spec var taken: List<ItemId> = []
  while rest.size > 1 or (rest.first() else 0) >= large {
    invariant if was_ready {
      size <= set.size and are_positions(@items, set[..size], taken) and is_trimmed(rest)
    }

    invariant if was_ready { @chart().leads_to(way, value_of(rest), taken, whole) }

    proof if was_ready { @chart().follows(way, value_of(rest), taken, whole) }
    add_run(edit set, edit size, @runs[way.run])
    spec taken = taken + @runs[way.run].ids
    fork = @forks[way.fork]
    way = fork.ways[Int(try_subtract(edit rest, @limbs, fork.low_count))]
  }

  // What's left of the index is now less than any large count, as it's stored or by its value.
  proof if was_ready { is_small_or_large(rest) }
  var small = rest.first() else 0
  loop {
    invariant if was_ready {
      size <= set.size and are_positions(@items, set[..size], taken) and small < large
    }

    // What's been taken, and then the way's set with this number, make the set that's wanted.
    invariant if was_ready { @chart().leads_to(way, small, taken, whole) }

    proof if was_ready { @chart().follows(way, small, taken, whole) }
    add_run(edit set, edit size, @runs[way.run])
    spec taken = taken + @runs[way.run].ids
    if way.fork == 0 { break }
    fork = @forks[way.fork]
    proof if was_ready { has_value(@limbs, fork.low_count) }
    has_item = small >= fork.low_count
    small -= fork.low_count * u64(has_item)
    way = fork.ways[Int(has_item)]
  }

  set.truncate(size)
  set
}

// Copies the whole run whatever its size, which takes no branch.
inline fn add_run(edit set: List<u32>, edit size: Size, run: Run) {
  spec was_ready = old (size <= set.size and run.size <= longest_run)

  claim if was_ready {
    size <= set.size and set[..size] == (old set)[..old size] + run.items[..run.size]
  }

  if size + longest_run > set.size { set.grow_by(size + 128, 0) }

  set[size..size + longest_run].copy_from(run.items)
  size += run.size
}

// The ids are those at these positions in `items`.
pub spec fn are_positions(items: [ItemId], positions: [u32], ids: [ItemId]) -> Bool {
  positions.size == ids.size and every at, position in positions { items.get(position) == ids[at] }
}
