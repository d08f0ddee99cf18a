// Finds the set whose items cost the least in total.

import ./diagram { Diagram }
import ./forest { tree_of }
import ./nodes { ItemId, is_terminal, no_sets }
import ./meaning { Items, Tree, begins_with, has, is_unambiguous }

part proofs/cheapest

// No set has enough items for its total to overflow an i128.
pub data Best { items: List<ItemId>, cost: i128 }

// `costs` has to have every item of the diagram.
pub fn cheapest(diagram: Diagram, costs: Map<ItemId, Int>) -> Best? {
  claim (result is none) == (diagram.tree() is :no_sets)
  claim if result is some(best) { is_cheapest(diagram.tree(), costs, best) }

  if diagram.root == no_sets { return none }

  // Each node's least total. The first is never read, since `no_sets` has nothing to cost.
  var least: List<i128> = [0, 0]
  for id in 2..diagram.nodes.size {
    invariant least.size == id
    invariant every done in 1..id {
      least[done] == least_total(tree_of(diagram.nodes, done), costs)
    }

    node = diagram.nodes[id]
    with_item = least[node.high] + costs[node.item]
    least.push(if node.low == no_sets { with_item } else { min(least[node.low], with_item) })
  }

  var items = List<ItemId>(), id = diagram.root
  while not is_terminal(id) {
    invariant no_sets < id < diagram.nodes.size
    invariant items + best_set(tree_of(diagram.nodes, id), costs) == best_set(diagram.tree(), costs)
    decreases id

    node = diagram.nodes[id]
    if node.low != no_sets and least[node.low] == least[id] {
      id = node.low
    } else {
      items.push(node.item)
      id = node.high
    }
  }

  proof best_set_is_cheapest(diagram.tree(), costs)
  Best { items, cost: least[diagram.root] }
}

// It's a member, its cost is its items' total, and no member costs less.
pub spec fn is_cheapest(tree: Tree, costs: Map<ItemId, Int>, best: Best) -> Bool {
  has(tree, best.items) and best.cost == total(best.items, costs) and every set: Items {
    if has(tree, set.ids) { total(set.ids, costs) >= best.cost }
  }
}

pub spec fn total(set: [ItemId], costs: Map<ItemId, Int>) -> Int {
  set.sum(item => costs.get(item) else 0)
}
