// Finds the set whose items cost the least in total.

import ./diagram { Diagram }
import ./forest { ItemId, is_terminal, no_sets }

// No set has enough items for its total to overflow an i128.
pub data Best { items: List<ItemId>, cost: i128 }

// `costs` has to have every item of the diagram.
pub fn cheapest(diagram: Diagram, costs: Map<ItemId, Int>) -> Best? {
  if diagram.root == no_sets { return none }

  // Each node's least total. The first is never read, since `no_sets` has nothing to cost.
  var least: List<i128> = [0, 0]
  for id in 2..diagram.nodes.size {
    node = diagram.nodes[id]
    with_item = least[node.high] + costs[node.item]
    least.push(if node.low == no_sets { with_item } else { min(least[node.low], with_item) })
  }

  var items = List<ItemId>(), id = diagram.root
  while not is_terminal(id) {
    node = diagram.nodes[id]
    if node.low != no_sets and least[node.low] == least[id] {
      id = node.low
    } else {
      items.push(node.item)
      id = node.high
    }
  }

  Best { items, cost: least[diagram.root] }
}
