// Finds the set whose items cost the least in total.

import ./diagram { Diagram }
import ./forest { Forest, tree_of }
import ./meaning { Items, Tree, begins_with, has, is_unambiguous }
import ./nodes { ItemId, Node, NodeId, is_terminal, no_item, no_sets }
import ./reach { Reach }

part proofs/cheapest

// No set has enough items for its total to overflow an i128.
pub data Best { items: List<ItemId>, cost: i128 }

// `cost_of` is called once for each item of the diagram.
internal fn cheapest<Rank: Key + Ordered + Owned, E>(
  forest: Forest<Rank>,
  root: NodeId,
  cost_of: fn(ItemId) -> Int fails E,
) -> Best? fails E {
  proved require forest.is_valid() and root < forest.size()

  if root == no_sets { return none }
  list = forest.nodes.list[..]
  reach = forest.reach(root)

  // No total is further from 0 than `bound`. Ints are quicker to add, as long as that fits in one.
  var costs = Map<ItemId, Int>(), bound: i128 = 0
  least = least_totals(list, reach, item => {
    cost = costs.get_or_insert_by(item, () => {
      new_cost = cost_of(item)
      bound += i128(new_cost).abs()
      new_cost
    })

    // Once it doesn't, the rest of this sweep only collects the costs.
    if bound < Int.max_value() { cost } else { 0 }
  })

  if bound >= Int.max_value() { return cheapest_of_any_cost(Diagram(forest, root), costs) }

  var items = List<ItemId>(), id = root
  while not is_terminal(id) {
    node = list[id]
    if least[reach.slot(node.low)] == least[reach.slot(id)] {
      id = node.low
    } else {
      items.push(node.item)
      id = node.high
    }
  }

  Best { items, cost: least[reach.slot(root)] }
}

// Returns the least total for each slot. That of `no_sets` is more than any real one.
simd fn least_totals<E>(list: [Node], reach: Reach, cost_of: fn(ItemId) -> Int fails E) -> List<Int>
    fails E {
  var least = List.filled(reach.slot_count, 0)
  least[no_sets] = Int.max_value()

  // Nodes of one item are mostly side by side.
  var item = no_item, cost = 0
  var walk = reach.walk()
  while walk.next() is some((id, slot)) {
    node = list[id]
    if node.item != item {
      item = node.item
      cost = cost_of(item)
    }

    least[slot] = min(least[reach.slot(node.low)], least[reach.slot(node.high)] + cost)
  }

  least
}

// `costs` has to have every item of the diagram.
fn cheapest_of_any_cost(diagram: Diagram, costs: Map<ItemId, Int>) -> Best? {
  proved require diagram.is_valid()
  claim (result is none) == (diagram.tree() is :no_sets)
  claim if result is some(best) { is_cheapest(diagram.tree(), costs, best) }

  if diagram.root == no_sets { return none }

  // Each node's least total. The first is never read, since `no_sets` has nothing to cost.
  var least: List<i128> = [0, 0]
  for id in 2..diagram.nodes.size {
    invariant least.size == id
    invariant every done in 1..id {
      least[done] == least_total(tree_of(diagram.nodes, done), costs)
    }

    node = diagram.nodes[id]
    with_item = least[node.high] + costs[node.item]
    least.push(if node.low == no_sets { with_item } else { min(least[node.low], with_item) })
  }

  var items = List<ItemId>(), id = diagram.root
  while not is_terminal(id) {
    invariant no_sets < id < diagram.nodes.size
    invariant items + best_set(tree_of(diagram.nodes, id), costs) == best_set(diagram.tree(), costs)

    node = diagram.nodes[id]
    if node.low != no_sets and least[node.low] == least[id] {
      id = node.low
    } else {
      items.push(node.item)
      id = node.high
    }
  }

  proof best_set_is_cheapest(diagram.tree(), costs)
  Best { items, cost: least[diagram.root] }
}

// It's a member, its cost is its items' total, and no member costs less.
pub spec fn is_cheapest(tree: Tree, costs: Map<ItemId, Int>, best: Best) -> Bool {
  has(tree, best.items) and best.cost == total(best.items, costs) and every set: Items {
    if has(tree, set.ids) { total(set.ids, costs) >= best.cost }
  }
}

pub spec fn total(set: [ItemId], costs: Map<ItemId, Int>) -> Int {
  set.sum(item => costs.get(item) else 0)
}
