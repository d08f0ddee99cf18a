// One family's nodes, copied out of the forest so that a query can go through them in a single
// pass, whatever else the forest holds.

import ./forest { Forest, Node, NodeId, empty_set, is_terminal, no_sets }

// A node's id is its position in the list. The terminals come first, and children come before their
// parents.
pub type Diagram { pub readonly nodes: List<Node>, pub readonly root: NodeId }

pub fn Diagram.new<Rank: Key + Ordered + Owned>(forest: Forest<Rank>, root: NodeId) -> Diagram {
  var nodes: List<Node> = [forest.node(no_sets), forest.node(empty_set)]
  if is_terminal(root) { return Diagram { nodes, root } }

  var copies = Map<NodeId, NodeId>(), waiting = List<NodeId>(), id = root
  loop {
    node = forest.node(id)
    low = copy_of(copies, node.low) else {
      waiting.push(replace(edit id, node.low))
      continue
    }

    high = copy_of(copies, node.high) else {
      waiting.push(replace(edit id, node.high))
      continue
    }

    position = NodeId(nodes.size)
    nodes.push(Node { item: node.item, low, high })
    copies[id] = position
    id = waiting.pop() else return Diagram { nodes, root: position }
  }
}

fn copy_of(copies: Map<NodeId, NodeId>, id: NodeId) -> NodeId? {
  if is_terminal(id) { id } else { copies.get(id) }
}
