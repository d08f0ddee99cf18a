part of options

spec fn are_counts(priced: Priced, limbs: [u64], counts: [Count], end: Int) -> Bool {
  counts.size == priced.size() and end <= counts.size and every id in 0..end {
    is_count(limbs, counts[id]) and count_value(limbs, counts[id]) == size_of(priced.tree(id))
  }
}

proof fn counts_stay(priced: Priced, limbs: [u64], longer: [u64], counts: [Count], end: Int) {
  require are_counts(priced, limbs, counts, end), limbs.is_prefix_of(longer)
  claim are_counts(priced, longer, counts, end)
}

// The number of the tree's sets that have the item.
spec fn size_with(tree: Tree, item: ItemId) -> Int {
  :fork(first, low, high) = tree else return 0
  size_with(low, item) + if first == item { size_of(high) } else { size_with(high, item) }
}

spec fn listed_with(tree: Tree, item: ItemId, end: Int) -> Int {
  claim if end >= 0 {
    result == range_list(0, end).count(index => set_at(tree, index).has(item))
  }

  decreases max(end, 0)

  if end <= 0 {
    0
  } else {
    listed_with(tree, item, end - 1) + Int(set_at(tree, end - 1).has(item))
  }
}

proof fn lists_branches(first: ItemId, low: Tree, high: Tree, item: ItemId, end: Int) {
  spec rest = max(end - size_of(low), 0)

  require end >= 0

  claim listed_with(:fork(first, low, high), item, end)
    == listed_with(low, item, end - rest)
      + if first == item { rest } else { listed_with(high, item, rest) }

  decreases end

  if end > 0 { lists_branches(first, low, high, item, end - 1) }
}

proof fn counts_listed(tree: Tree, item: ItemId) {
  claim size_with(tree, item) == listed_with(tree, item, size_of(tree))

  if tree is :fork(first, low, high) {
    counts_listed(low, item)
    counts_listed(high, item)
    lists_branches(first, low, high, item, size_of(tree))
  }
}

spec fn Paths.is_like(self, other: Paths) -> Bool {
  @least == other.least and @example == other.example
}

// The example is the items on a path to the node, and it costs the least.
spec fn Paths.reach(self, priced: Priced, id: Int) -> Bool {
  total(@example, priced.costs) == @least
    and leads_to(priced.diagram.tree(), @example, priced.tree(id))
}

spec fn leads_to(tree: Tree, prefix: [ItemId], part: Tree) -> Bool {
  opaque

  every set: Items {
    if has(part, set.ids) { has(tree, prefix + set.ids) }
  }
}

proof fn leads_to_set(tree: Tree, prefix: [ItemId], part: Tree, ids: [ItemId]) {
  require leads_to(tree, prefix, part), has(part, ids)
  claim has(tree, prefix + ids)
}

proof fn leads_on(tree: Tree, prefix: [ItemId], item: ItemId, low: Tree, high: Tree) {
  require leads_to(tree, prefix, :fork(item, low, high)), is_unambiguous(:fork(item, low, high))
  claim leads_to(tree, prefix, low) and leads_to(tree, prefix + [item], high)

  prove every set: Items {
    if has(low, set.ids) { has(tree, prefix + set.ids) }
  } by {
    meaning.low_sets_are_members(:fork(item, low, high), set.ids)
  }

  prove every set: Items {
    if has(high, set.ids) { has(tree, prefix + [item] + set.ids) }
  } by {
    leads_to_set(tree, prefix, :fork(item, low, high), [item] + set.ids)
  }
}

// The sweep down the diagram, as it stands between two nodes.
spec data Sweep { priced: Priced, limbs: List<u64>, above: List<Paths>, table: List<Row> }

spec fn Sweep.paths(self, id: Int) -> Int { count_value(@limbs, @above.get(id)?.count else 0) }

// The sets with an item that have yet to be counted, since their paths have only come as far as one
// of the nodes below `end`.
spec fn Sweep.pending(self, item: ItemId, end: Int) -> Int {
  decreases max(end, 0)

  if end <= 2 { return 0 }
  @pending(item, end - 1) + @paths(end - 1) * size_with(@priced.tree(end - 1), item)
}

spec fn Sweep.has_sizes(self) -> Bool {
  @priced.is_valid()
    and @above.size == @priced.size()
    and @table.size == @priced.costs.size
    and every paths in @above { is_count(@limbs, paths.count) }
}

spec fn Sweep.has_counted_from(self, end: Int) -> Bool {
  opaque

  @has_sizes() and every position, row in @table {
    item = @priced.costs.key_at(position)
    row.count.value() + @pending(item, end) == size_with(@priced.diagram.tree(), item)
  }
}

// Each least total is that of a real path or set.
spec fn Sweep.has_examples(self) -> Bool {
  opaque

  @has_sizes()
    and (every id, paths in @above {
      paths.reach(@priced, id) or (@paths(id) == 0 and paths.least == no_total)
    })
    and every position, row in @table {
      row.has_example(@priced, @priced.costs.key_at(position))
        or (row.count.value() == 0 and row.least == no_total)
    }
}

spec fn Row.has_example(self, priced: Priced, item: ItemId) -> Bool {
  has(priced.diagram.tree(), @example)
    and @example.has(item)
    and total(@example, priced.costs) == @least
}

// No branch of a node from `end` on would lower a least total.
spec fn Sweep.has_lowered_from(self, end: Int) -> Bool {
  opaque

  @has_sizes()
    and @above[@priced.diagram.root].least <= 0
    and every id in end..@priced.size() { @has_lowered(id) }
}

spec fn Sweep.has_lowered(self, id: Int) -> Bool {
  node = @priced.diagram.nodes.get(id) else return false
  row = @table.get(@priced.positions.get(id) else 0) else return false
  with_item = @least(id) + (@priced.costs.get(node.item) else 0)
  @least(node.high) <= with_item
    and (node.low == no_sets or @least(node.low) <= @least(id))
    and row.least <= with_item + (@priced.least.get(node.high) else 0)
}

spec fn Sweep.least(self, id: Int) -> Int { @above.get(id)?.least else 0 }

spec fn Sweep.is_done_from(self, end: Int) -> Bool {
  @has_sizes() and @has_counted_from(end) and @has_examples() and @has_lowered_from(end)
}

proof fn Sweep.starts(self) {
  require @priced.is_valid(), @above.size == @priced.size(), @table.size == @priced.costs.size
  require every row in @table { row.count.value() == 0 and row.least == no_total }
  require every id, paths in @above {
    if id == @priced.diagram.root {
      paths.count == 1 and paths.least == 0 and paths.example.size == 0
    } else {
      paths.count == 0 and paths.least == no_total
    }
  }

  claim @is_done_from(@priced.size())

  prove every item: ItemId {
    @pending(item, @priced.size()) == size_with(@priced.diagram.tree(), item)
  } by {
    @has_one_path(item, @priced.size())
  }
}

proof fn Sweep.has_one_path(self, item: ItemId, end: Int) {
  spec root = @priced.diagram.root

  require end >= 2, every id in 0..end { @paths(id) == Int(id == root) }

  claim @pending(item, end) == if root < end { size_with(@priced.diagram.tree(), item) } else { 0 }

  decreases end

  if end > 2 { @has_one_path(item, end - 1) }
}

// What one node's turn changes.
spec fn Sweep.is_before(self, next: Sweep, id: Int) -> Bool {
  node = @priced.diagram.nodes.get(id) else return false
  @has_sizes()
    and id >= 2
    and identical(next.priced, @priced)
    and next.has_sizes()
    and (every other, paths in @above {
      other == node.high
        or (other == node.low and other != no_sets)
        or identical(next.above[other], paths)
    })
    and (every other in 0..@above.size { next.paths(other) == @paths(other) + @gain(id, other) })
    and (every position, row in @table {
      if position == @priced.positions[id] {
        next.table[position].count.value()
          == row.count.value() + @paths(id) * size_of(@priced.tree(node.high))
      } else {
        identical(next.table[position], row)
      }
    })
}

// The paths that go from one node straight to another.
spec fn Sweep.gain(self, id: Int, other: Int) -> Int {
  node = @priced.diagram.nodes.get(id) else return 0
  (if other == node.high { @paths(id) } else { 0 })
    + if other == node.low and other != no_sets { @paths(id) } else { 0 }
}

proof fn Sweep.passes(self, next: Sweep, id: Int, with_item: Paths, least: i128) {
  spec node = @priced.diagram.nodes[id]
  spec position = @priced.positions[id]
  spec without = @above[id]

  require @is_done_from(id + 1),
    2 <= id < @priced.size(),
    position < @table.size,
    without.count != 0
  require identical(next.priced, @priced), @limbs.is_prefix_of(next.limbs)
  require next.above.size == @above.size, next.table.size == @table.size
  require with_item.least == without.least + (@priced.costs.get(node.item) else 0),
    with_item.example == without.example + [node.item]
  require least == with_item.least + @priced.least[node.high]
  require every other, paths in @above {
    if other == node.high or (other == node.low and other != no_sets) {
      by_high = if other == node.high and with_item.least <= paths.least {
        with_item
      } else {
        paths
      }

      is_count(next.limbs, next.above[other].count)
        and next.paths(other) == @paths(other) + @gain(id, other)
        and next.above[other].is_like(
          if other == node.low and without.least <= by_high.least { without } else { by_high }
        )
    } else {
      identical(next.above[other], paths)
    }
  }

  require every other, row in @table { other == position or identical(next.table[other], row) }
  require next.table[position].count.value()
    == @table[position].count.value() + @paths(id) * size_of(@priced.tree(node.high))
  require next.table[position].least == min(@table[position].least, least)
  require next.table[position].example
    == if least <= @table[position].least {
      with_item.example + cheapest.best_set(@priced.tree(node.high), @priced.costs)
    } else {
      @table[position].example
    }

  claim next.is_done_from(id)

  @priced.has_node(id)
  prove every other, paths in @above {
    is_count(next.limbs, next.above[other].count)
      and next.paths(other) == @paths(other) + @gain(id, other)
  } by {
    packed.count_stays(@limbs, next.limbs, paths.count)
  }

  prove next.has_sizes()
  @counts_node(next, id)
  prove next.has_lowered_from(id)

  prove next.has_examples() by {
    unfold @has_examples()
    prove without.reach(@priced, id)
    (tree, high) = (@priced.diagram.tree(), @priced.tree(node.high))
    leads_on(tree, without.example, node.item, @priced.tree(node.low), high)
    prove without.reach(@priced, node.low) and with_item.reach(@priced, node.high)
    prove every other, paths in next.above {
      paths.reach(@priced, other) or (next.paths(other) == 0 and paths.least == no_total)
    }

    prove next.table[position].has_example(@priced, node.item) by {
      @priced.has_node(node.high)
      cheapest.best_set_is_cheapest(high, @priced.costs)
      leads_to_set(tree, with_item.example, high, cheapest.best_set(high, @priced.costs))
    }
  }
}

proof fn Sweep.counts_node(self, next: Sweep, id: Int) {
  require @is_before(next, id), @has_counted_from(id + 1)
  claim next.has_counted_from(id)

  @priced.has_node(id)
  node = @priced.diagram.nodes[id]
  unfold @has_counted_from(id + 1)
  has_none_with(@priced.tree(node.high), node.item)
  prove every position, row in next.table {
    item = @priced.costs.key_at(position)
    row.count.value() + next.pending(item, id) == size_with(@priced.diagram.tree(), item)
  } by {
    @moves_paths(next, id, @priced.costs.key_at(position), id)
    cases position == @priced.positions[id]
  }
}

proof fn has_none_with(tree: Tree, item: ItemId) {
  require not meaning.mentions(tree, item)
  claim size_with(tree, item) == 0
}

proof fn Sweep.moves_paths(self, next: Sweep, id: Int, item: ItemId, end: Int) {
  spec node = @priced.diagram.nodes[id]

  require 2 <= end <= id < @priced.size(), identical(next.priced, @priced)
  require every other in 0..end { next.paths(other) == @paths(other) + @gain(id, other) }

  claim next.pending(item, end)
    == @pending(item, end)
      + (if node.low < end { @paths(id) * size_with(@priced.tree(node.low), item) } else { 0 })
      + (if node.high < end { @paths(id) * size_with(@priced.tree(node.high), item) } else { 0 })

  decreases end

  if end > 2 { @moves_paths(next, id, item, end - 1) }
}

proof fn Sweep.ends(self) {
  spec tree = @priced.diagram.tree()

  require @is_done_from(2)

  claim every position, row in @table {
    is_row(tree, @priced.costs, @priced.costs.key_at(position), row.count.value(), row.least)
  } by {
    item = @priced.costs.key_at(position)
    counts_listed(tree, item)
    prove every set: Items {
      if has(tree, set.ids) and set.ids.has(item) { total(set.ids, @priced.costs) >= row.least }
    } by {
      @none_costs_less(@priced.diagram.root, set.ids, position)
    }

    example = Items { ids: row.example }

    // The row's example is the member that really has the least total.
    prove if row.count.value() > 0 { row.has_example(@priced, item) and has(tree, example.ids) }
  }
}

proof fn Sweep.none_costs_less(self, id: Int, set: [ItemId], position: Int) {
  require @has_sizes(), @has_lowered_from(2), 0 <= id < @priced.size(), 0 <= position < @table.size
  require has(@priced.tree(id), set), set.has(@priced.costs.key_at(position))
  claim @table[position].least <= @least(id) + total(set, @priced.costs)
  decreases id

  node = @priced.diagram.nodes[id]
  if not begins_with(set, node.item) {
    @none_costs_less(node.low, set, position)
  } else if position != @priced.positions[id] {
    @none_costs_less(node.high, set[1..], position)
  } else {
    @priced.has_node(node.high)
    cheapest.none_costs_less(@priced.tree(node.high), @priced.costs, set[1..])
  }
}
