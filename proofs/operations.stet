part of operations

pub proof fn combine_branches<Rank: Key + Ordered + Owned>(
  forest: Forest<Rank>,
  operation: Operation,
  pair: Pair,
  parts: Split,
  low: NodeId,
  high: NodeId,
) {
  require forest.is_valid()
  require divides(forest, parts.item, pair.left, parts.low.left, parts.high.left)
  require divides(forest, parts.item, pair.right, parts.low.right, parts.high.right)
  require is_answer(forest, operation, parts.low, low),
    is_answer(forest, operation, parts.high, high)
  claim starts_after(forest.order.ranks, parts.item, forest.tree(low))
  claim starts_after(forest.order.ranks, parts.item, forest.tree(high))
  claim combines(
    operation,
    forest.tree(pair.left),
    forest.tree(pair.right),
    branched(parts.item, forest.tree(low), forest.tree(high)),
  )

  stays_after(forest, operation, parts.item, parts.low, low)
  forest.reduces(parts.low.left)
  combine_trees(
    forest.order.ranks,
    operation,
    parts.item,
    forest.tree(parts.low.left),
    forest.tree(parts.low.right),
    forest.tree(low),
    forest.tree(parts.high.left),
    forest.tree(parts.high.right),
    forest.tree(high),
  )
}

proof fn combine_trees<Rank: Exact + Ordered>(
  ranks: [Rank],
  operation: Operation,
  item: ItemId,
  a_low: Tree,
  b_low: Tree,
  low: Tree,
  a_high: Tree,
  b_high: Tree,
  high: Tree,
) {
  require is_reduced(ranks, a_low), is_reduced(ranks, b_low), is_reduced(ranks, low)
  require starts_after(ranks, item, a_low),
    starts_after(ranks, item, b_low),
    starts_after(ranks, item, low)
  require combines(operation, a_low, b_low, low), combines(operation, a_high, b_high, high)
  claim combines(
    operation,
    branched(item, a_low, a_high),
    branched(item, b_low, b_high),
    branched(item, low, high),
  )

  a = branched(item, a_low, a_high)
  b = branched(item, b_low, b_high)
  answer = branched(item, low, high)
  prove every set: Items { agrees(operation, a, b, answer, set.ids) } by {
    meaning.branched_has(ranks, item, a_low, a_high, set.ids)
    meaning.branched_has(ranks, item, b_low, b_high, set.ids)
    meaning.branched_has(ranks, item, low, high, set.ids)

    // The set is decided by the low answer, or without its first item by the high one.
    combines_at(operation, a_low, b_low, low, set.ids)
  }
}

// An answer has no item that its operands lack.
pub proof fn stays_after<Rank: Key + Ordered + Owned>(
  forest: Forest<Rank>,
  operation: Operation,
  item: ItemId,
  pair: Pair,
  answer: NodeId,
) {
  require forest.is_valid(), is_answer(forest, operation, pair, answer)
  require starts_after(forest.order.ranks, item, forest.tree(pair.left)),
    starts_after(forest.order.ranks, item, forest.tree(pair.right))
  claim starts_after(forest.order.ranks, item, forest.tree(answer))

  forest.reduces(pair.left)
  set = meaning.example(forest.tree(answer))
  meaning.has_example(forest.order.ranks, forest.tree(answer))
  meaning.items_come_after(forest.order.ranks, item, forest.tree(pair.left), set)
  meaning.items_come_after(forest.order.ranks, item, forest.tree(pair.right), set)
}

pub proof fn combines_at(operation: Operation, a: Tree, b: Tree, answer: Tree, ids: [ItemId]) {
  require combines(operation, a, b, answer)
  claim agrees(operation, a, b, answer, ids)
}
