// One family's nodes, copied out of the forest for the plain queries, which take the counts and
// totals that are too large for the quick ones.

import ./forest { Forest, tree_of }
import ./meaning { Tree, is_unambiguous }
import ./nodes { Node, NodeId, is_well_linked }

// A node's id is its position in the list. The terminals come first, and children come before their
// parents.
pub type Diagram { pub readonly nodes: List<Node>, pub readonly root: NodeId }

pub spec fn Diagram.tree(self) -> Tree { tree_of(@nodes, @root) }

// The proofs about a diagram assume this, and that `new` gives it is only tested.
pub spec fn Diagram.is_valid(self) -> Bool {
  is_well_linked(@nodes)
    and @root < @nodes.size
    and is_unambiguous(@tree())
    and (@root == @nodes.size - 1 or @nodes.size == 2)
}

pub simd fn Diagram.new<Rank: Key + Ordered + Owned>(
  forest: Forest<Rank>,
  root: NodeId,
) -> Diagram {
  list = forest.nodes.list[..]
  reach = forest.reach(root)
  ids = reach.ids()
  var nodes = ids.map(id => list[id])
  reach.renumber(edit nodes, ids, proof_only(list))
  Diagram { nodes, root: NodeId(ids.partition_point(id => id < root)) }
}
