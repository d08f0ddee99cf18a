// Finds the set whose items cost the least in total.
//
// Totals nearly always fit in an Int, and then one quick sweep of the forest finds each node's
// least. As soon as they may not, this starts again with a Priced diagram, whose totals are i128s.

import ./diagram { Diagram }
import ./forest { Forest, tree_of }
import ./meaning { Items, Tree, begins_with, has, is_unambiguous }
import ./nodes { ItemId, Node, NodeId, is_terminal, is_well_linked, no_item, no_sets }
import ./priced { Priced }
import ./reach { Reach }

part proofs/cheapest

// No set has enough items for its total to overflow an i128.
pub data Best { items: List<ItemId>, cost: i128 }

// The costs that have been asked for. No total is further from 0 than `bound`.
data AskedCosts { costs: Map<ItemId, Int> = Map(), bound: i128 = 0 }

// Ints are quicker to add than i128s.
fn AskedCosts.fit_in_an_int(self) -> Bool { @bound < Int.max_value() }

inline fn AskedCosts.look_up<E>(edit self, item: ItemId, cost_of: fn(ItemId) -> Int fails E) -> Int
    fails E {
  claim if succeeds { @costs.get(item) == result and @bound >= old @bound }
  claim if succeeds and (old @costs).has(item) { identical(self, old self) }
  claim if succeeds and not (old @costs).has(item) { cost_of(item) returns cost and cost == result }
  claim every other: ItemId {
    other == item or @costs.get(other) == (old @costs).get(other)
  }

  if @costs.get(item) is some(known) { return known }
  cost = cost_of(item)
  @bound += i128(cost).abs()
  @costs[item] = cost
  cost
}

// `cost_of` is called once for each item of the diagram, and this returns its answers too.
pub fn cheapest<Rank: Key + Ordered + Owned, E>(
  forest: Forest<Rank>,
  root: NodeId,
  cost_of: fn(ItemId) -> Int fails E,
) -> (Best, Map<ItemId, Int>)? fails E {
  spec was_ready = forest.is_valid() and root < forest.size()

  claim if was_ready {
    if succeeds { (result is none) == (root == no_sets) }
  }

  claim if was_ready {
    if succeeds and result is some((best, costs)) {
      is_cheapest(forest.tree(root), costs, best) and prices_all(forest.tree(root), costs)
    }
  }

  claim if was_ready {
    if succeeds and result is some((_, costs)) { are_from(costs, cost_of) }
  }

  if root == no_sets { return none }
  list = forest.nodes.list[..]
  reach = forest.reach(root)
  proof if was_ready { forest.is_fit_for_queries(root) }
  var asked = AskedCosts {}
  least = least_totals(list, reach, edit asked, cost_of) else {
    priced = Priced(Diagram(forest, root), cost_of, asked.costs)
    proof if was_ready { gives_least_of(priced) }
    best = follow_least(
      priced.diagram.nodes,
      priced.diagram.root,
      id => priced.least[id],
      proof_only(priced.costs),
    )
    return (best, priced.costs)
  }

  proof if was_ready {
    all_are_priced(list, reach, asked.costs, least, root)
    are_least_below(list, reach, asked.costs, least, root)
  }

  best = follow_least(list, root, id => least[reach.slot(id)], proof_only(asked.costs))
  (best, asked.costs)
}

// Returns the least total for each slot, or none at the first cost that may not fit. That of
// `no_sets` is more than any real one.
simd fn least_totals<E>(
  list: [Node],
  reach: Reach,
  edit asked: AskedCosts,
  cost_of: fn(ItemId) -> Int fails E,
) -> List<Int>? fails E {
  spec was_ready = old (is_well_linked(list)
    and reach.is_closed(list)
    and asked.costs.size == 0
    and every id: NodeId { not reach.has_node(id) or list[id].item != no_item })

  claim if was_ready {
    if succeeds and result is some(least) { are_least(list, reach, asked.costs, least, 1 << 32) }
  }

  claim if was_ready {
    if succeeds { are_from(asked.costs, cost_of) }
  }

  var least = List.filled(reach.slot_count, 0)
  least[no_sets] = Int.max_value()

  // Nodes of one item are mostly side by side.
  var item = no_item, cost = 0
  var walk = reach.walk()
  spec var from = walk.from
  while walk.next() is some((id, slot)) {
    invariant if was_ready {
      identical(walk.reach, reach)
        and from == walk.from
        and are_least(list, reach, asked.costs, least, from)
    }

    invariant if was_ready { item == no_item or asked.costs.get(item) == cost }
    invariant if was_ready { are_from(asked.costs, cost_of) }

    spec (earlier_costs, earlier) = (asked.costs, least)
    node = list[id]
    if node.item != item {
      item = node.item
      cost = asked.look_up(item, cost_of)
      if not asked.fit_in_an_int() { return none }
    }

    with_item = least[reach.slot(node.high)] + cost
    least[slot] = min(least[reach.slot(node.low)], with_item)
    proof if was_ready {
      adds_least(list, reach, earlier_costs, earlier, from, asked.costs, least, id, with_item)
    }

    spec from = walk.from
  }

  least
}

// Walks down to the first set that has the root's least total. `least_of` gives each node's.
inline fn follow_least(
  list: [Node],
  root: NodeId,
  least_of: fn(NodeId) -> i128,
  costs: ProofOnly<Map<ItemId, Int>>,
) -> Best {
  spec tree = tree_of(list, root)
  spec was_ready = is_well_linked(list)
    and no_sets < root < list.size
    and gives_least(least_of, list, root, costs)
    and is_unambiguous(tree)

  claim if was_ready { is_cheapest(tree, costs, result) }

  var items = List<ItemId>(), id = root
  while not is_terminal(id) {
    invariant if was_ready {
      no_sets < id < list.size and gives_least(least_of, list, id, costs)
    }

    invariant if was_ready {
      items + best_set(tree_of(list, id), costs) == best_set(tree, costs)
    }

    node = list[id]
    if node.low != no_sets and least_of(node.low) == least_of(id) {
      id = node.low
    } else {
      items.push(node.item)
      id = node.high
    }
  }

  proof if was_ready { best_set_is_cheapest(tree, costs) }
  Best { items, cost: least_of(root) }
}

// It's a member, its cost is its items' total, and no member costs less.
pub spec fn is_cheapest(tree: Tree, costs: Map<ItemId, Int>, best: Best) -> Bool {
  has(tree, best.items) and best.cost == total(best.items, costs) and every set: Items {
    if has(tree, set.ids) { total(set.ids, costs) >= best.cost }
  }
}

pub spec fn prices_all(tree: Tree, costs: Map<ItemId, Int>) -> Bool {
  opaque

  every set: Items {
    if has(tree, set.ids) {
      every item in set.ids { costs.has(item) }
    }
  }
}

// These are the costs that `cost_of` gives.
pub spec fn are_from<E>(costs: Map<ItemId, Int>, cost_of: fn(ItemId) -> Int fails E) -> Bool {
  every item, cost in costs { cost_of(item) returns given and given == cost }
}

pub spec fn total(set: [ItemId], costs: Map<ItemId, Int>) -> Int {
  set.sum(item => costs.get(item) else 0)
}
