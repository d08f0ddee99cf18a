// Finds the set whose items cost the least in total.

import ./diagram { Diagram }
import ./forest { Forest, tree_of }
import ./meaning { Items, Tree, begins_with, has, is_unambiguous }
import ./nodes { ItemId, Node, NodeId, is_terminal, is_well_linked, no_item, no_sets }
import ./reach { Reach }

part proofs/cheapest

// No set has enough items for its total to overflow an i128.
pub data Best { items: List<ItemId>, cost: i128 }

// The costs that have been asked for. No total is further from 0 than `bound`.
data Prices { costs: Map<ItemId, Int> = Map(), bound: i128 = 0 }

// Ints are quicker to add than i128s.
fn Prices.fit_in_an_int(self) -> Bool { @bound < Int.max_value() }

inline fn Prices.look_up<E>(edit self, item: ItemId, cost_of: fn(ItemId) -> Int fails E) -> Int
    fails E {
  claim if succeeds { @costs.get(item) == result and @bound >= old @bound }
  claim if succeeds and (old @costs).has(item) { identical(self, old self) }
  claim if succeeds and not (old @costs).has(item) { cost_of(item) returns cost and cost == result }
  claim every other: ItemId {
    other == item or @costs.get(other) == (old @costs).get(other)
  }

  if @costs.get(item) is some(known) { return known }
  cost = cost_of(item)
  @bound += i128(cost).abs()
  @costs[item] = cost
  cost
}

// `cost_of` is called once for each item of the diagram, and this returns its answers too.
pub fn cheapest<Rank: Key + Ordered + Owned, E>(
  forest: Forest<Rank>,
  root: NodeId,
  cost_of: fn(ItemId) -> Int fails E,
) -> (Best, Map<ItemId, Int>)? fails E {
  spec was_ready = forest.is_valid() and root < forest.size()

  claim if was_ready {
    if succeeds { (result is none) == (root == no_sets) }
  }

  claim if was_ready {
    if succeeds and result is some((best, costs)) {
      is_cheapest(forest.tree(root), costs, best) and prices_all(forest.tree(root), costs)
    }
  }

  claim if was_ready {
    if succeeds and result is some((_, costs)) {
      every item, cost in costs { cost_of(item) returns given and given == cost }
    }
  }

  if root == no_sets { return none }
  list = forest.nodes.list[..]
  reach = forest.reach(root)
  proof if was_ready { forest.is_fit_for_queries(root) }
  var prices = Prices {}
  least = least_totals(list, reach, edit prices, cost_of)
  proof if was_ready { all_are_priced(list, reach, prices, least, root) }

  best = if prices.fit_in_an_int() {
    follow_least(list, reach, least, root, proof_only(prices))
  } else {
    cheapest_of_any_cost(Diagram(forest, root), prices.costs)
  }

  (best, prices.costs)
}

// Returns the least total for each slot, if the prices turn out to fit. That of `no_sets` is more
// than any real one.
simd fn least_totals<E>(
  list: [Node],
  reach: Reach,
  edit prices: Prices,
  cost_of: fn(ItemId) -> Int fails E,
) -> List<Int> fails E {
  spec was_ready = old (is_well_linked(list)
    and reach.is_closed(list)
    and prices.costs.size == 0
    and every id: NodeId { not reach.has_node(id) or list[id].item != no_item })

  claim if was_ready {
    if succeeds { are_least(list, reach, prices, result, 1 << 32) }
  }

  claim if was_ready {
    if succeeds {
      every item, cost in prices.costs { cost_of(item) returns given and given == cost }
    }
  }

  var least = List.filled(reach.slot_count, 0)
  least[no_sets] = Int.max_value()

  // Nodes of one item are mostly side by side.
  var item = no_item, cost = 0
  var walk = reach.walk()
  spec var from = walk.from
  while walk.next() is some((id, slot)) {
    invariant if was_ready {
      identical(walk.reach, reach)
        and from == walk.from
        and are_least(list, reach, prices, least, from)
    }

    invariant if was_ready {
      item == no_item
        or (prices.costs.get(item) is some(known) and (cost == known or not prices.fit_in_an_int()))
    }

    invariant if was_ready {
      every other, known in prices.costs { cost_of(other) returns given and given == known }
    }

    spec (earlier_prices, earlier) = (prices, least)
    node = list[id]
    if node.item != item {
      item = node.item
      cost = prices.look_up(item, cost_of)

      // Once they don't fit, the rest of this sweep only collects the costs.
      if not prices.fit_in_an_int() { cost = 0 }
    }

    with_item = least[reach.slot(node.high)] + cost
    least[slot] = min(least[reach.slot(node.low)], with_item)
    proof if was_ready {
      adds_least(list, reach, earlier_prices, earlier, from, prices, least, id, with_item)
    }

    spec from = walk.from
  }

  least
}

inline fn follow_least(
  list: [Node],
  reach: Reach,
  least: [Int],
  root: NodeId,
  prices: ProofOnly<Prices>,
) -> Best {
  spec tree = tree_of(list, root)
  spec costs = prices.costs
  spec was_ready = is_well_linked(list)
    and reach.is_closed(list)
    and reach.has(root)
    and root != no_sets
    and are_least(list, reach, prices, least, 1 << 32)
    and prices.fit_in_an_int()
    and is_unambiguous(tree)

  claim if was_ready { is_cheapest(tree, costs, result) }

  var items = List<ItemId>(), id = root
  while not is_terminal(id) {
    invariant if was_ready { id != no_sets and reach.has(id) }
    invariant if was_ready {
      items + best_set(tree_of(list, id), costs) == best_set(tree, costs)
    }

    node = list[id]
    proof if was_ready {
      is_least_total(list, reach, prices, least, id)
      is_least_total(list, reach, prices, least, node.low)
    }

    if node.low != no_sets and least[reach.slot(node.low)] == least[reach.slot(id)] {
      id = node.low
    } else {
      items.push(node.item)
      id = node.high
    }
  }

  proof if was_ready {
    is_least_total(list, reach, prices, least, root)
    best_set_is_cheapest(tree, costs)
  }

  Best { items, cost: least[reach.slot(root)] }
}

// `costs` has to have every item of the diagram.
fn cheapest_of_any_cost(diagram: Diagram, costs: Map<ItemId, Int>) -> Best {
  spec was_ready = diagram.is_valid() and diagram.tree() is not :no_sets

  claim if was_ready { is_cheapest(diagram.tree(), costs, result) }

  // Each node's least total. The first is never read, since `no_sets` has nothing to cost.
  var least: List<i128> = [0, 0]
  for id in 2..diagram.nodes.size {
    invariant if was_ready {
      every done in 1..id {
        least[done] == least_total(tree_of(diagram.nodes, done), costs)
      }
    }

    node = diagram.nodes[id]
    with_item = least[node.high] + costs[node.item]
    least.push(if node.low == no_sets { with_item } else { min(least[node.low], with_item) })
  }

  var items = List<ItemId>(), id = diagram.root
  while not is_terminal(id) {
    invariant if was_ready {
      items + best_set(tree_of(diagram.nodes, id), costs) == best_set(diagram.tree(), costs)
    }

    node = diagram.nodes[id]
    if node.low != no_sets and least[node.low] == least[id] {
      id = node.low
    } else {
      items.push(node.item)
      id = node.high
    }
  }

  proof if was_ready { best_set_is_cheapest(diagram.tree(), costs) }
  Best { items, cost: least[diagram.root] }
}

// It's a member, its cost is its items' total, and no member costs less.
pub spec fn is_cheapest(tree: Tree, costs: Map<ItemId, Int>, best: Best) -> Bool {
  has(tree, best.items) and best.cost == total(best.items, costs) and every set: Items {
    if has(tree, set.ids) { total(set.ids, costs) >= best.cost }
  }
}

pub spec fn prices_all(tree: Tree, costs: Map<ItemId, Int>) -> Bool {
  opaque

  every set: Items {
    if has(tree, set.ids) {
      every item in set.ids { costs.has(item) }
    }
  }
}

pub spec fn total(set: [ItemId], costs: Map<ItemId, Int>) -> Int {
  set.sum(item => costs.get(item) else 0)
}
