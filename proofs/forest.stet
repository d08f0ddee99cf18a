part of forest

pub proof fn trees_stay(earlier: [Node], nodes: [Node]) {
  require earlier.is_prefix_of(nodes)
  claim every id in 0..earlier.size { tree_of(nodes, id) == tree_of(earlier, id) }
}

pub proof fn renumbering_keeps_trees(earlier: [Node], nodes: [Node], ids: [NodeId]) {
  require is_well_linked(earlier), is_well_linked(nodes), is_renumbering(earlier, nodes, ids)
  claim every id, old_id in ids { tree_of(nodes, id) == tree_of(earlier, old_id) } by {
    copy_has_same_tree(earlier, nodes, ids, id)
  }
}

proof fn copy_has_same_tree(earlier: [Node], nodes: [Node], ids: [NodeId], id: Int) {
  require is_well_linked(earlier), is_well_linked(nodes), is_renumbering(earlier, nodes, ids)
  require 0 <= id < ids.size
  claim tree_of(nodes, id) == tree_of(earlier, ids[id])
  decreases id

  if id >= 2 {
    copy_has_same_tree(earlier, nodes, ids, nodes[id].low)
    copy_has_same_tree(earlier, nodes, ids, nodes[id].high)
  }
}

pub proof fn Forest.has_reduced_additions(self, earlier: Forest<Rank>) {
  require earlier.is_valid(), @nodes.is_sound(), identical(@order, earlier.order)
  require earlier.nodes.list.is_prefix_of(@nodes.list)
  require every id in earlier.size()..@size() { is_reduced(@order.ranks, @tree(id)) }
  claim @extends(earlier)

  trees_stay(earlier.nodes.list, @nodes.list)
}

pub proof fn Forest.reduces(self, id: NodeId) {
  require @is_valid(), id < @size()
  claim is_reduced(@order.ranks, @tree(id))
  decreases id

  if id >= 2 {
    @reduces(@nodes.list[id].low)
    @reduces(@nodes.list[id].high)
  }
}

pub proof fn Forest.has_node(self, id: NodeId) {
  spec node = @nodes.list[id]

  require @is_valid(), id < @size()

  claim if id < 2 {
    node == terminal(id) and @tree(id) is not :fork(_, _, _)
  } else {
    node.can_be_at(id)
      and node.item < @order.ranks.size <= no_item
      and @tree(id) == :fork(node.item, @tree(node.low), @tree(node.high))
      and @tree(node.high) is not :no_sets
      and starts_after(@order.ranks, node.item, @tree(node.low))
      and starts_after(@order.ranks, node.item, @tree(node.high))
  }
}

pub proof fn Forest.is_fit_for_queries(self, root: NodeId) {
  require @is_valid(), root < @size()
  claim meaning.is_unambiguous(@tree(root))
  claim every id: NodeId {
    if 2 <= id < @size() { @nodes.list[id].item != no_item }
  }

  @reduces(root)
  meaning.reduced_is_unambiguous(@order.ranks, @tree(root))
}

spec fn chain(items: [ItemId]) -> Tree {
  claim result is not :no_sets

  if items.size == 0 { :empty_set } else { :fork(items[0], :no_sets, chain(items[1..])) }
}

proof fn chain_has(items: [ItemId], set: [ItemId]) {
  claim has(chain(items), set) == (set == items)

  if items.size > 0 and set.size > 0 { chain_has(items[1..], set[1..]) }
}

spec fn all_subsets(items: [ItemId]) -> Tree {
  claim result is not :no_sets

  if items.size == 0 {
    :empty_set
  } else {
    :fork(items[0], all_subsets(items[1..]), all_subsets(items[1..]))
  }
}

proof fn all_subsets_has<Rank: Exact + Ordered>(ranks: [Rank], items: [ItemId], set: [ItemId]) {
  require meaning.is_sorted(ranks, items)
  claim has(all_subsets(items), set) == is_subset(ranks, set, items)
  decreases items.size

  if items.size > 0 {
    all_subsets_has(ranks, items[1..], if begins_with(set, items[0]) { set[1..] } else { set })
  } else if set.size > 0 {}
}

spec fn sized_subsets(items: [ItemId], size: Int) -> Tree {
  claim (result is :no_sets) == (size < 0 or size > items.size)

  if size == 0 { return :empty_set }
  if size < 0 or items.size == 0 { return :no_sets }
  branched(items[0], sized_subsets(items[1..], size), sized_subsets(items[1..], size - 1))
}

proof fn sized_subsets_has<Rank: Exact + Ordered>(
  ranks: [Rank],
  items: [ItemId],
  size: Int,
  set: [ItemId],
) {
  require meaning.is_sorted(ranks, items), size >= 0
  claim has(sized_subsets(items, size), set) == (is_subset(ranks, set, items) and set.size == size)
  decreases items.size

  if items.size > 0 and size > 0 {
    sized_subsets_has(ranks, items[1..], size, set)
    if set.size > 0 { sized_subsets_has(ranks, items[1..], size - 1, set[1..]) }
  } else if items.size == 0 and set.size > 0 {}
}
