// A family's diagram with its items' costs, which is where each way to shop by price starts.

import ./diagram { Diagram }
import ./nodes { ItemId, Node, NodeId, no_sets }

pub type Priced {
  pub readonly diagram: Diagram,
  // These are just the diagram's own items.
  pub readonly costs: Map<ItemId, Int>,
  // For each node but the terminals, the position of its item in `costs`.
  pub readonly positions: List<u32>,
  // For each node but `no_sets`, the least total of its sets.
  pub readonly least: List<i128>,
}

// `cost_of` is called once for each item of the diagram.
pub fn Priced.new<E>(take diagram: Diagram, cost_of: fn(ItemId) -> Int fails E) -> Priced fails E {
  size = diagram.nodes.size
  var costs = Map<ItemId, Int>()
  var positions = List.filled(size, u32(0)), least = List.filled(size, i128(0))
  for id in 2..size {
    node = diagram.nodes[id]
    position =
      costs.position(node.item) else costs.position_or_insert(node.item, cost_of(node.item))
    positions[id] = u32(position)
    with_item = least[node.high] + costs.value_at(position)
    least[id] = if node.low == no_sets { with_item } else { min(least[node.low], with_item) }
  }

  Priced { diagram, costs, positions, least }
}

// Returns the number of nodes, including the terminals.
pub fn Priced.size(self) -> Size { @diagram.nodes.size }

pub fn Priced.node(self, id: Int) -> Node { @diagram.nodes[id] }

// Returns the cost of a node's item.
pub fn Priced.cost(self, id: Int) -> Int { @costs.value_at(@positions[id]) }
