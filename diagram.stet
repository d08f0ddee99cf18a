// One family's nodes, copied out of the forest so that a query can go through them in a single
// pass, whatever else the forest holds.

import ./forest { Forest, is_well_linked, tree_of, trees_stay }
import ./nodes { ItemId, Node, NodeId, empty_set, is_terminal, no_sets }
import ./meaning { Tree, is_unambiguous }

// A node's id is its position in the list. The terminals come first, and children come before their
// parents.
pub type Diagram { pub readonly nodes: List<Node>, pub readonly root: NodeId }
  claim is_well_linked(@nodes) and @root < @nodes.size and is_unambiguous(tree_of(@nodes, @root))
  claim @root == @nodes.size - 1 or @nodes.size == 2

pub spec fn Diagram.tree(self) -> Tree { tree_of(@nodes, @root) }

pub fn Diagram.new<Rank: Key + Ordered + Owned>(forest: Forest<Rank>, root: NodeId) -> Diagram {
  require root < forest.size()
  claim result.tree() == forest.tree(root)

  proof forest.reduces(root)
  proof meaning.reduced_is_unambiguous(forest.ranks, forest.tree(root))
  var nodes: List<Node> = [forest.node(no_sets), forest.node(empty_set)]
  if is_terminal(root) { return Diagram { nodes, root } }

  var copies = Map<NodeId, NodeId>(), waiting = List<NodeId>(), id = root
  loop {
    invariant is_well_linked(nodes) and (waiting.first() else id) == root
    invariant not is_terminal(id) and every later in waiting { not is_terminal(later) }
    invariant every original, position in copies {
      2 <= position < nodes.size and tree_of(nodes, position) == forest.tree(original)
    }

    node = forest.node(id)
    low = copy_of(copies, node.low) else {
      waiting.push(replace(edit id, node.low))
      continue
    }

    high = copy_of(copies, node.high) else {
      waiting.push(replace(edit id, node.high))
      continue
    }

    position = NodeId(nodes.size)
    proof trees_stay(nodes, nodes + [Node { item: node.item, low, high }])
    nodes.push(Node { item: node.item, low, high })
    copies[id] = position
    id = waiting.pop() else return Diagram { nodes, root: position }
  }
}

// Returns a Map from each item that's in some set, to what `describe` says of it.
pub fn Diagram.map_items<Value: Owned, E>(
  self,
  describe: fn(ItemId) -> Value fails E,
) -> Map<ItemId, Value> fails E {
  var values = Map<ItemId, Value>()
  for node in @nodes[2..] {
    if not values.has(node.item) { values[node.item] = describe(node.item) }
  }

  values
}

fn copy_of(copies: Map<NodeId, NodeId>, id: NodeId) -> NodeId? {
  if is_terminal(id) { id } else { copies.get(id) }
}
