// One family's nodes, copied out of the forest so that a query can go through them in a single
// pass, whatever else the forest holds.

import ./forest { Forest, tree_of, trees_stay }
import ./nodes { is_well_linked, ItemId, Node, NodeId, empty_set, is_terminal, no_sets }
import ./reach { Reach, all_children }
import ./meaning { Tree, is_unambiguous }

// A node's id is its position in the list. The terminals come first, and children come before their
// parents.
pub type Diagram { pub readonly nodes: List<Node>, pub readonly root: NodeId }
  claim is_well_linked(@nodes) and @root < @nodes.size and is_unambiguous(tree_of(@nodes, @root))
  claim @root == @nodes.size - 1 or @nodes.size == 2

pub spec fn Diagram.tree(self) -> Tree { tree_of(@nodes, @root) }

pub simd fn Diagram.new<Rank: Key + Ordered + Owned>(
  forest: Forest<Rank>,
  root: NodeId,
) -> Diagram {
  list = forest.nodes.list[..]
  reach = Reach(list, [root], all_children)
  var nodes = List.filled(reach.size, Node { item: 0, low: no_sets, high: no_sets })
  nodes[..2].copy_from(list[..2])
  reach.each((id, position) => { nodes[position] = reach.renumbered(list[id]) })
  Diagram { nodes, root: reach.position(root) }
}

// Returns a Map from each item that's in some set, to what `describe` says of it.
pub fn Diagram.map_items<Value: Owned, E>(
  self,
  describe: fn(ItemId) -> Value fails E,
) -> Map<ItemId, Value> fails E {
  var values = Map<ItemId, Value>()
  for node in @nodes[2..] {
    if not values.has(node.item) { values[node.item] = describe(node.item) }
  }

  values
}
