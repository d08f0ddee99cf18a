part of numbering

proof fn is_small_or_large(limbs: [u64]) {
  require is_trimmed(limbs)
  claim if limbs.size > 1 {
    value_of(limbs) >= large
  } else {
    value_of(limbs) == (limbs.first() else 0)
  }
}

// The tree's sets, each with these items in front.
spec fn behind(ids: [ItemId], tree: Tree) -> Tree {
  claim size_of(result) == size_of(tree)

  if ids.size == 0 { tree } else { :fork(ids[0], :no_sets, behind(ids[1..], tree)) }
}

proof fn numbers_behind(ids: [ItemId], tree: Tree, index: Int) {
  require index >= 0
  claim set_at(behind(ids, tree), index) == ids + set_at(tree, index)

  if ids.size > 0 { numbers_behind(ids[1..], tree, index) }
}

// What a Numbering has, or has so far.
spec data Chart { items: List<ItemId>, runs: List<Run>, forks: List<Fork>, limbs: List<u64> }

spec fn Numbering.chart(self) -> Chart {
  Chart { items: @items, runs: @runs, forks: @forks, limbs: @limbs }
}

spec fn Chart.extends(self, earlier: Chart) -> Bool {
  earlier.items.is_prefix_of(@items)
    and earlier.runs.is_prefix_of(@runs)
    and earlier.forks.is_prefix_of(@forks)
    and earlier.limbs.is_prefix_of(@limbs)
}

// The way leads to the sets of its tree, if it has any.
spec fn Chart.has(self, way: Way) -> Bool {
  way.run < @runs.size
    and way.fork < @forks.size
    and (way.tree is :no_sets or way.tree == behind(@runs[way.run].ids, @forks[way.fork].tree))
}

spec fn Run.is_among(self, items: [ItemId]) -> Bool {
  @size <= longest_run
    and @ids.size == @size
    and every at in 0..@size { items.get(@items[at]) == @ids[at] }
}

// Either every set takes the second way, or those do that have the tree's first item.
spec fn Fork.divides(self, low_count: Int) -> Bool {
  (low_count == 0 and @tree == @ways[1].tree)
    or (@tree is :fork(item, low, high)
      and low_count == size_of(low)
      and @ways[0].tree == low
      and @ways[1].tree == :fork(item, :no_sets, high))
}

spec fn Chart.has_fork(self, fork: Fork) -> Bool {
  @has(fork.ways[0])
    and @has(fork.ways[1])
    and is_count(@limbs, fork.low_count)
    and fork.divides(count_value(@limbs, fork.low_count))
}

spec fn Chart.is_valid(self) -> Bool {
  opaque

  claim if result {
    @runs.size > 0 and @runs[0].size == 0 and @runs[0].ids.size == 0 and @forks.size > 0
  }

  @runs.size > 0
    and @runs[0].size == 0
    and @forks.size > 0
    and @forks[0].tree is :empty_set
    and (every run in @runs { run.is_among(@items) })
    and every at in 1..@forks.size { @has_fork(@forks[at]) }
}

spec fn Runs.is_valid(self) -> Bool {
  @list.size == @longer.size > 0 and @list[0].items[0] == no_item and every at, longer in @longer {
    longer == 0
      or (longer < @list.size
        and @list[longer].ids.size > 0
        and @list[longer].ids[1..] == @list[at].ids)
  }
}

proof fn Chart.gains(self, next: Chart) {
  require @is_valid(), next.extends(self)
  require every at in @runs.size..next.runs.size { next.runs[at].is_among(next.items) }
  require every at in @forks.size..next.forks.size { @has_fork(next.forks[at]) }
  claim next.is_valid()
}

// It has these nodes' counts and ways, for the ids below `end`.
spec fn Chart.has_nodes(self, list: [Node], reach: Reach, below: [Below], end: Int) -> Bool {
  opaque

  claim if result { below.size == reach.slot_count }

  below.size == reach.slot_count and every id: NodeId {
    if reach.has(id) and id < max(end, 2) {
      @describes(below[reach.slot_of(id)], tree_of(list, id))
    }
  }
}

spec fn Chart.describes(self, below: Below, tree: Tree) -> Bool {
  @has(below.way)
    and below.way.tree == tree
    and is_count(@limbs, below.count)
    and count_value(@limbs, below.count) == size_of(tree)
}

proof fn Chart.starts(self, list: [Node], reach: Reach, below: [Below]) {
  require is_well_linked(list), below.size == reach.slot_count, @runs.size == 1, @forks.size == 1
  require @runs[0].size == 0, @runs[0].ids.size == 0, @forks[0].tree is :empty_set
  require every id in 0..2 {
    below[id].count == id
      and below[id].way.run == 0
      and below[id].way.fork == 0
      and below[id].way.tree == tree_of(list, id)
  }

  claim @is_valid() and @has_nodes(list, reach, below, 0)
}

proof fn Chart.has_node(
  self,
  next: Chart,
  list: [Node],
  reach: Reach,
  below: [Below],
  end: Int,
  id: NodeId,
) {
  require @has_nodes(list, reach, below, end), next.extends(self), reach.has(id), id < max(end, 2)
  claim next.describes(below[reach.slot_of(id)], tree_of(list, id))

  count_stays(@limbs, next.limbs, below[reach.slot_of(id)].count)
}

proof fn Chart.adds_node(
  self,
  next: Chart,
  list: [Node],
  reach: Reach,
  below: [Below],
  after: [Below],
  end: Int,
  id: NodeId,
) {
  spec slot = reach.slot_of(id)

  require @has_nodes(list, reach, below, end), next.extends(self), reach.has_node(id)
  require every other: NodeId { not (end <= other < id and reach.has_node(other)) }
  require after.size == below.size, identical(after, below.with_item_at(slot, after[slot]))
  require next.describes(after[slot], tree_of(list, id))

  claim next.has_nodes(list, reach, after, id + 1)

  prove every other: NodeId {
    if reach.has(other) and other < id {
      next.describes(after[reach.slot_of(other)], tree_of(list, other))
    }
  } by {
    @has_node(next, list, reach, below, end, other)
  }
}

// The set that's wanted has the items taken so far, and then those of the way's set with this
// index.
spec fn Chart.leads_to(self, way: Way, index: Int, taken: [ItemId], whole: [ItemId]) -> Bool {
  @has(way) and 0 <= index < size_of(way.tree) and taken + set_at(way.tree, index) == whole
}

proof fn Chart.follows(self, way: Way, index: Int, taken: [ItemId], whole: [ItemId]) {
  spec (run, fork) = (@runs[way.run], @forks[way.fork])
  spec low_count = count_value(@limbs, fork.low_count)

  require @is_valid(), @leads_to(way, index, taken, whole)

  claim run.is_among(@items)
  claim if way.fork == 0 {
    index == 0 and taken + run.ids == whole
  } else if index < low_count {
    is_count(@limbs, fork.low_count) and @leads_to(fork.ways[0], index, taken + run.ids, whole)
  } else {
    is_count(@limbs, fork.low_count)
      and @leads_to(fork.ways[1], index - low_count, taken + run.ids, whole)
  }

  numbers_behind(run.ids, fork.tree, index)
}
