// Chooses how to combine two families. Where one of them has no say in the early items, the other's
// nodes for those items are just rebuilt, which is quicker than working through pairs.

import ./forest { Forest }
import ./join { joins }
import ./levels { Levels }
import ./meaning { starts_after }
import ./nodes { ItemId, NodeId, is_terminal }
import ./operations { Operation, Pair, is_answer }
import ./rebuild { Goal, Top, starts_with_free, tail }

// With fewer free items than this, there's too little to gain.
const fewest_free_items = 4

pub fn combined<Rank: Key + Ordered + Owned>(
  edit forest: Forest<Rank>,
  edit levels: Levels,
  operation: Operation,
  left: NodeId,
  right: NodeId,
) -> NodeId {
  spec was_ready =
    old (forest.is_valid() and levels.is_idle() and left < forest.size() and right < forest.size())

  claim if was_ready { forest.extends(old forest) and levels.is_idle() }
  claim if was_ready { is_answer(forest, operation, Pair { left, right }, result) }

  if operation is not :union and not is_terminal(min(left, right)) and left != right {
    if starts_free(forest, right) {
      return constrain(edit forest, edit levels, operation, left, right)
    }

    if operation is :intersection and starts_free(forest, left) {
      return constrain(edit forest, edit levels, operation, right, left)
    }
  }

  var roots = [left]
  first_new = forest.size()
  levels.apply(edit forest, operation, edit roots, [right])
  forest.note_whole(first_new)
  roots[0]
}

// A node whose children are equal allows any of its sets with its item or without.
fn is_free<Rank: Key + Ordered + Owned>(forest: Forest<Rank>, id: NodeId) -> Bool {
  not is_terminal(id) and forest.nodes.list[id].low == forest.nodes.list[id].high
}

fn starts_free<Rank: Key + Ordered + Owned>(forest: Forest<Rank>, root: NodeId) -> Bool {
  var id = root
  for _ in 0..fewest_free_items {
    if not is_free(forest, id) { return false }
    id = forest.nodes.list[id].low
  }

  true
}

// Intersects with, or subtracts, a family that starts with a chain of free items. A rule about a
// few later items looks like that.
fn constrain<Rank: Key + Ordered + Owned>(
  edit forest: Forest<Rank>,
  edit levels: Levels,
  operation: Operation,
  root: NodeId,
  constraint: NodeId,
) -> NodeId {
  spec was_ready = old (forest.is_valid()
    and levels.is_idle()
    and operation is not :union
    and root < forest.size()
    and constraint < forest.size())

  claim if was_ready { forest.extends(old forest) and levels.is_idle() }
  claim if was_ready {
    is_answer(forest, operation, Pair { left: root, right: constraint }, result)
  }

  (free, tails) = free_items(forest, constraint)
  spec goal = Goal {
    ranks: forest.order.ranks,
    change: :pass_through,
    landmarks: free,
    operation,
    other: forest.tree(constraint),
  }

  proof if was_ready { forest.reduces(constraint) }
  top = Top(forest, root, :pass_through, free)
  rights = top.edge.map(id => tails[forest.order.count_before(free, forest.nodes.list[id].item)])
  var swapped = copy top.edge
  levels.apply(edit forest, operation, edit swapped, rights)
  prove every at, id in top.edge {
    if was_ready { goal.is_met_in(forest, id, swapped[at]) }
  } by {
    goal.needs_only_a_tail(forest.tree(id), forest.tree(swapped[at]))
  }

  top.rebuild(edit forest, swapped, proof_only(goal))
}

// Returns the free items that a family starts with, and what's left of it without the first n.
inline fn free_items<Rank: Key + Ordered + Owned>(
  forest: Forest<Rank>,
  root: NodeId,
) -> (List<ItemId>, List<NodeId>) {
  spec was_ready = forest.is_valid() and root < forest.size()

  claim if was_ready {
    forest.is_sorted(result.0) and starts_with_free(forest.tree(root), result.0)
  }

  claim if was_ready {
    result.1.size == result.0.size + 1 and every n, id in result.1 {
      id < forest.size() and forest.tree(id) == tail(forest.tree(root), n)
    }
  }

  spec tree = forest.tree(root)
  var free = List<ItemId>(), tails: List<NodeId> = [root]
  while is_free(forest, tails[free.size]) {
    invariant if was_ready {
      every n, id in tails { id < forest.size() and forest.tree(id) == tail(tree, n) }
    }

    invariant if was_ready {
      every item in free {
        starts_after(forest.order.ranks, item, forest.tree(tails[free.size]))
      }
    }

    node = forest.nodes.list[tails[free.size]]
    free.push(node.item)
    tails.push(node.low)
  }

  (free, tails)
}

// One family's nodes that come before all of the other's items keep their shape in a join.
pub fn joined<Rank: Key + Ordered + Owned>(
  edit forest: Forest<Rank>,
  left: NodeId,
  right: NodeId,
) -> NodeId {
  spec was_ready = old (forest.is_valid() and left < forest.size() and right < forest.size())

  claim if was_ready { forest.extends(old forest) and result < forest.size() }
  claim if was_ready {
    joins(forest.tree(left), forest.tree(right), forest.tree(result))
  }

  (a, b) = (forest.nodes.list[left].item, forest.nodes.list[right].item)
  if a == b or is_terminal(min(left, right)) {
    var roots = [left]
    join.join_each(edit forest, edit roots, right)
    return roots[0]
  }

  (earlier, later, start) = if forest.is_before(a, b) { (left, right, b) } else { (right, left, a) }
  spec goal = Goal {
    ranks: forest.order.ranks,
    change: :stop_at,
    landmarks: [start],
    other: forest.tree(later),
  }

  proof if was_ready { forest.reduces(later) }
  top = Top(forest, earlier, :stop_at, [start])
  var swapped = copy top.edge
  join.join_each(edit forest, edit swapped, later)
  root = top.rebuild(edit forest, swapped, proof_only(goal))
  proof if was_ready {
    join.commutes(forest.tree(earlier), forest.tree(later), forest.tree(root))
  }

  root
}
