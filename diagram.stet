// One family's nodes, copied out of the forest so that a query can go through them in a single
// pass, whatever else the forest holds.

import ./forest { Forest, tree_of, trees_stay }
import ./nodes { is_well_linked, ItemId, Node, NodeId, empty_set, is_terminal, no_sets }
import ./meaning { Tree, is_unambiguous }

// A node's id is its position in the list. The terminals come first, and children come before their
// parents.
pub type Diagram { pub readonly nodes: List<Node>, pub readonly root: NodeId }
  claim is_well_linked(@nodes) and @root < @nodes.size and is_unambiguous(tree_of(@nodes, @root))
  claim @root == @nodes.size - 1 or @nodes.size == 2

pub spec fn Diagram.tree(self) -> Tree { tree_of(@nodes, @root) }

pub simd fn Diagram.new<Rank: Key + Ordered + Owned>(
  forest: Forest<Rank>,
  root: NodeId,
) -> Diagram {
  list = forest.nodes.list[..]
  reach = forest.reach(root)
  new_ids = reach.new_ids()
  var nodes = copy list[..2]
  nodes.reserve_exact(reach.node_count())
  reach.each((id, _) => nodes.push(reach.renumbered(list[id], new_ids)))
  Diagram { nodes, root: new_ids[reach.slot(root)] }
}
