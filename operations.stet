// What it means to combine two families, and how a pair of them divides at an item. No operation is
// carried out here. shortcuts.stet chooses how to, and levels.stet and join.stet do the work.

import ./forest { Forest }
import ./meaning { Items, Tree, branched, has, is_reduced, starts_after }
import ./nodes { ItemId, NodeId, is_terminal, no_sets }

part proofs/operations

pub type Operation = union | intersection | difference

pub data Pair { left: NodeId, right: NodeId }

// A pair of families, divided at the first item that either has. `low` has their sets that lack the
// item, and `high` has the others, with the item taken out.
pub data Split { item: ItemId, low: Pair, high: Pair }

pub fn split<Rank: Key + Ordered + Owned>(forest: Forest<Rank>, pair: Pair) -> Split {
  require not (is_terminal(pair.left) and is_terminal(pair.right))
  claim if forest.is_valid() {
    pair.is_in(forest)
      and result.low.is_in(forest)
      and result.high.is_in(forest)
      and divides(forest, result.item, pair.left, result.low.left, result.high.left)
      and divides(forest, result.item, pair.right, result.low.right, result.high.right)
  }

  Pair { left, right } = pair
  a = forest.node(left)
  b = forest.node(right)
  if not is_terminal(left) and not is_terminal(right) and a.item == b.item {
    Split {
      item: a.item,
      low: Pair { left: a.low, right: b.low },
      high: Pair { left: a.high, right: b.high },
    }
  } else if is_terminal(right) or (not is_terminal(left) and forest.is_before(a.item, b.item)) {
    Split {
      item: a.item,
      low: Pair { left: a.low, right },
      high: Pair { left: a.high, right: no_sets },
    }
  } else {
    Split {
      item: b.item,
      low: Pair { left, right: b.low },
      high: Pair { left: no_sets, right: b.high },
    }
  }
}

// Claims are written in these terms.

pub spec fn combines(operation: Operation, a: Tree, b: Tree, answer: Tree) -> Bool {
  opaque

  every set: Items { agrees(operation, a, b, answer, set.ids) }
}

pub spec fn agrees(operation: Operation, a: Tree, b: Tree, answer: Tree, set: [ItemId]) -> Bool {
  has(answer, set) == match operation {
    :union => has(a, set) or has(b, set)
    :intersection => has(a, set) and has(b, set)
    :difference => has(a, set) and not has(b, set)
  }
}

pub spec fn divides<Rank: Key + Ordered + Owned>(
  forest: Forest<Rank>,
  item: ItemId,
  whole: NodeId,
  low: NodeId,
  high: NodeId,
) -> Bool {
  forest.tree(whole) == branched(item, forest.tree(low), forest.tree(high))
    and starts_after(forest.order.ranks, item, forest.tree(low))
    and starts_after(forest.order.ranks, item, forest.tree(high))
}

pub spec fn Pair.is_in<Rank: Key + Ordered + Owned>(self, forest: Forest<Rank>) -> Bool {
  @left < forest.size() and @right < forest.size()
}

pub spec fn is_answer<Rank: Key + Ordered + Owned>(
  forest: Forest<Rank>,
  operation: Operation,
  pair: Pair,
  answer: NodeId,
) -> Bool {
  pair.is_in(forest)
    and answer < forest.size()
    and combines(operation, forest.tree(pair.left), forest.tree(pair.right), forest.tree(answer))
}
