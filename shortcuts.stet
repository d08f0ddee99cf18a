// Chooses how to combine two families. Where one of them has no say in the early items, the other's
// nodes for those items are just rebuilt, which is quicker than working through pairs.

import ./combine { Operation }
import ./forest { Forest }
import ./join
import ./levels { Levels }
import ./nodes { ItemId, NodeId, is_terminal }
import ./rebuild { Top }

// With fewer free items than this, there's too little to gain.
const fewest_free_items = 4

pub fn combined<Rank: Key + Ordered + Owned>(
  edit forest: Forest<Rank>,
  edit levels: Levels,
  operation: Operation,
  left: NodeId,
  right: NodeId,
) -> NodeId {
  if operation is not :union and not is_terminal(min(left, right)) and left != right {
    if starts_free(forest, right) {
      return constrain(edit forest, edit levels, operation, left, right)
    }

    if operation is :intersection and starts_free(forest, left) {
      return constrain(edit forest, edit levels, operation, right, left)
    }
  }

  var roots = [left]
  first_new = forest.size()
  levels.apply(edit forest, operation, edit roots, [right])
  forest.note_whole(first_new)
  roots[0]
}

// A node whose children are equal allows any of its sets with its item or without.
fn is_free<Rank: Key + Ordered + Owned>(forest: Forest<Rank>, id: NodeId) -> Bool {
  not is_terminal(id) and forest.nodes.list[id].low == forest.nodes.list[id].high
}

fn starts_free<Rank: Key + Ordered + Owned>(forest: Forest<Rank>, root: NodeId) -> Bool {
  var id = root
  for _ in 0..fewest_free_items {
    if not is_free(forest, id) { return false }
    id = forest.nodes.list[id].low
  }

  true
}

// Intersects with, or subtracts, a family that starts with a chain of free items. A rule about a
// few later items looks like that.
fn constrain<Rank: Key + Ordered + Owned>(
  edit forest: Forest<Rank>,
  edit levels: Levels,
  operation: Operation,
  root: NodeId,
  constraint: NodeId,
) -> NodeId {
  // tails[n] is the constraint without its first n free items.
  var free = List<ItemId>(), tails: List<NodeId> = [constraint]
  while is_free(forest, tails[free.size]) {
    node = forest.nodes.list[tails[free.size]]
    free.push(node.item)
    tails.push(node.low)
  }

  top = Top(forest, root, :pass_through, free)
  rights = top.edge.map(id => tails[forest.order.count_before(free, forest.nodes.list[id].item)])
  var swapped = copy top.edge
  levels.apply(edit forest, operation, edit swapped, rights)
  top.rebuild(edit forest, swapped)
}

// One family's nodes that come before all of the other's items keep their shape in a join.
pub fn joined<Rank: Key + Ordered + Owned>(
  edit forest: Forest<Rank>,
  left: NodeId,
  right: NodeId,
) -> NodeId {
  (a, b) = (forest.nodes.list[left].item, forest.nodes.list[right].item)
  if a == b or is_terminal(min(left, right)) {
    var roots = [left]
    join.join_each(edit forest, edit roots, right)
    return roots[0]
  }

  (earlier, later, start) = if forest.is_before(a, b) { (left, right, b) } else { (right, left, a) }
  top = Top(forest, earlier, :stop_at, [start])
  var swapped = copy top.edge
  join.join_each(edit forest, edit swapped, later)
  top.rebuild(edit forest, swapped)
}
