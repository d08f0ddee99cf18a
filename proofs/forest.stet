part of forest

pub proof fn trees_stay(earlier: [Node], nodes: [Node]) {
  require earlier.is_prefix_of(nodes)
  claim every id in 0..earlier.size { tree_of(nodes, id) == tree_of(earlier, id) }
}

pub proof fn Forest.reduces(self, id: NodeId) {
  require id < @size()
  claim is_reduced(@ranks, @tree(id))
  decreases id

  if id >= 2 {
    @reduces(@nodes.list[id].low)
    @reduces(@nodes.list[id].high)
  }
}

proof fn Forest.has_no_tree_twice(self, a: NodeId, b: NodeId) {
  require a < @size(), b < @size()
  claim if @tree(a) == @tree(b) { a == b }
  decreases a

  if a >= 2 and b >= 2 {
    @has_no_tree_twice(@nodes.list[a].low, @nodes.list[b].low)
    @has_no_tree_twice(@nodes.list[a].high, @nodes.list[b].high)
  }
}

spec fn chain(items: [ItemId]) -> Tree {
  claim result is not :no_sets

  if items.size == 0 { :empty_set } else { :fork(items[0], :no_sets, chain(items[1..])) }
}

proof fn chain_has(items: [ItemId], set: [ItemId]) {
  claim has(chain(items), set) == (set == items)

  if items.size > 0 and set.size > 0 { chain_has(items[1..], set[1..]) }
}

// From `start` on, the children of a needed node are needed too.
spec fn is_closed(nodes: [Node], is_needed: [Bool], start: Int) -> Bool {
  is_needed.size == nodes.size and is_well_linked(nodes) and every id in max(start, 2)..nodes.size {
    if is_needed[id] { is_needed[nodes[id].low] and is_needed[nodes[id].high] }
  }
}

// Each of `nodes` is a copy of the one in `earlier` that `kept` names, and so are its children.
spec fn is_renumbering(earlier: [Node], nodes: [Node], kept: [NodeId]) -> Bool {
  kept.size == nodes.size
    and is_well_linked(nodes)
    and kept[0] == no_sets
    and kept[1] == empty_set
    and every id in 2..nodes.size {
      2 <= kept[id] < earlier.size
        and earlier[kept[id]].item == nodes[id].item
        and earlier[kept[id]].low == kept[nodes[id].low]
        and earlier[kept[id]].high == kept[nodes[id].high]
    }
}

proof fn renumbering_keeps_trees(earlier: [Node], nodes: [Node], kept: [NodeId]) {
  require is_well_linked(earlier), is_renumbering(earlier, nodes, kept)
  claim every id in 0..nodes.size { tree_of(nodes, id) == tree_of(earlier, kept[id]) } by {
    renumbering_keeps_tree(earlier, nodes, kept, id)
  }
}

proof fn renumbering_keeps_tree(earlier: [Node], nodes: [Node], kept: [NodeId], id: Int) {
  require is_well_linked(earlier), is_renumbering(earlier, nodes, kept), 0 <= id < nodes.size
  claim tree_of(nodes, id) == tree_of(earlier, kept[id])
  decreases id

  if id >= 2 {
    renumbering_keeps_tree(earlier, nodes, kept, nodes[id].low)
    renumbering_keeps_tree(earlier, nodes, kept, nodes[id].high)
  }
}
