part of skipping

proof fn skips_further<Rank: Exact + Ordered>(
  ranks: [Rank],
  list: [Node],
  id: NodeId,
  earlier: ItemId,
  item: ItemId,
) {
  claim if earlier == item or goes_before(ranks, earlier, item) {
    skipped(ranks, list, skipped(ranks, list, id, earlier), item) == skipped(ranks, list, id, item)
  }

  decreases id

  if list.get(id) is some(node) and node.low < id {
    skips_further(ranks, list, node.low, earlier, item)
  }
}

pub proof fn skips_far_enough<Rank: Exact + Ordered>(
  ranks: [Rank],
  list: [Node],
  id: NodeId,
  item: ItemId,
) {
  require is_well_linked(list), id < list.size
  claim not goes_before(ranks, list[skipped(ranks, list, id, item)].item, item)
  decreases id

  if id >= 2 { skips_far_enough(ranks, list, list[id].low, item) }
}

// Skipping drops just the sets that begin before the item. The forest may have grown since.
pub proof fn drops_early_sets<Rank: Key + Ordered + Owned>(
  forest: Forest<Rank>,
  list: [Node],
  id: NodeId,
  item: ItemId,
  set: [ItemId],
) {
  spec ranks = forest.order.ranks

  require forest.is_valid(), list.is_prefix_of(forest.nodes.list), id < list.size

  claim has(forest.tree(skipped(ranks, list, id, item)), set)
    == (has(forest.tree(id), set) and not (set.size > 0 and goes_before(ranks, set[0], item)))

  decreases id

  if id >= 2 { drops_early_sets(forest, list, list[id].low, item, set) }
}
