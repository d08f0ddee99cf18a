part of cheapest

pub spec fn least_total(tree: Tree, costs: Map<ItemId, Int>) -> Int {
  :fork(item, low, high) = tree else return 0
  with_item = least_total(high, costs) + (costs.get(item) else 0)
  if low is :no_sets { with_item } else { min(least_total(low, costs), with_item) }
}

pub spec fn best_set(tree: Tree, costs: Map<ItemId, Int>) -> [ItemId] {
  :fork(item, low, high) = tree else return []
  if low is not :no_sets and least_total(low, costs) == least_total(tree, costs) {
    best_set(low, costs)
  } else {
    [item] + best_set(high, costs)
  }
}

pub proof fn best_set_is_cheapest(tree: Tree, costs: Map<ItemId, Int>) {
  require is_unambiguous(tree), tree is not :no_sets
  claim has(tree, best_set(tree, costs))
    and total(best_set(tree, costs), costs) == least_total(tree, costs)
  claim every set: Items {
    if has(tree, set.ids) { total(set.ids, costs) >= least_total(tree, costs) }
  } by {
    none_costs_less(tree, costs, set.ids)
  }

  if tree is :fork(_, low, high) {
    best_set_is_cheapest(high, costs)
    if low is not :no_sets {
      best_set_is_cheapest(low, costs)
      meaning.low_sets_are_members(tree, best_set(low, costs))
    }
  }
}

pub proof fn none_costs_less(tree: Tree, costs: Map<ItemId, Int>, set: [ItemId]) {
  require has(tree, set)
  claim total(set, costs) >= least_total(tree, costs)

  if tree is :fork(item, low, high) {
    if begins_with(set, item) {
      none_costs_less(high, costs, set[1..])
    } else {
      none_costs_less(low, costs, set)
    }
  }
}

spec fn leads_to(list: [Node], from: NodeId, to: NodeId) -> Bool {
  decreases from

  from == to
    or (list.get(from) is some(node)
      and node.can_be_at(from)
      and (leads_to(list, node.low, to) or leads_to(list, node.high, to)))
}

// The function gives the least total of each node that the root leads to.
spec fn gives_least(
  least_of: fn(NodeId) -> i128,
  list: [Node],
  root: NodeId,
  costs: Map<ItemId, Int>,
) -> Bool {
  every id: NodeId {
    if id != no_sets and leads_to(list, root, id) and least_of(id) returns least {
      least == least_total(tree_of(list, id), costs)
    }
  }
}

proof fn gives_least_of(priced: Priced) {
  require priced.is_valid()
  claim every id in 1..priced.size() {
    priced.least[id] == least_total(priced.tree(id), priced.costs)
  } by {
    priced.has_node(id)
  }
}

spec fn is_least_at(
  list: [Node],
  reach: Reach,
  costs: Map<ItemId, Int>,
  least: [Int],
  id: NodeId,
) -> Bool {
  node = list.get(id) else return false
  cost = costs.get(node.item) else return false
  with_item = (least.get(reach.slot_of(node.high)) else 0) + cost
  without = least.get(reach.slot_of(node.low)) else 0
  least.get(reach.slot_of(id))
    == if node.low == no_sets { with_item } else { min(without, with_item) }
}

// The nodes below `end` have their items' costs, and their totals.
spec fn are_least(
  list: [Node],
  reach: Reach,
  costs: Map<ItemId, Int>,
  least: [Int],
  end: Int,
) -> Bool {
  least.size == reach.slot_count
    and least[0] == Int.max_value()
    and least[1] == 0
    and every id: NodeId {
      if reach.has_node(id) and id < end { is_least_at(list, reach, costs, least, id) }
    }
}

proof fn adds_least(
  list: [Node],
  reach: Reach,
  costs: Map<ItemId, Int>,
  least: [Int],
  from: Int,
  next_costs: Map<ItemId, Int>,
  next: [Int],
  id: NodeId,
  with_item: Int,
) {
  spec node = list[id]

  require is_well_linked(list),
    reach.is_closed(list),
    reach.has_node(id),
    are_least(list, reach, costs, least, from)
  require every other: NodeId { not (from <= other < id and reach.has_node(other)) }
  require every item, cost in costs { next_costs.get(item) == cost }
  require next_costs.has(node.item), with_item <= Int.max_value()
  require with_item == least[reach.slot_of(node.high)] + next_costs[node.item]
  require next
    == least.with_item_at(reach.slot_of(id), min(least[reach.slot_of(node.low)], with_item))

  claim are_least(list, reach, next_costs, next, id + 1)
}

proof fn is_least_total(
  list: [Node],
  reach: Reach,
  costs: Map<ItemId, Int>,
  least: [Int],
  id: NodeId,
) {
  require is_well_linked(list), reach.is_closed(list), reach.has(id)
  require are_least(list, reach, costs, least, 1 << 32)
  claim id == no_sets or least[reach.slot_of(id)] == least_total(tree_of(list, id), costs)
  decreases id

  if id >= 2 {
    is_least_total(list, reach, costs, least, list[id].low)
    is_least_total(list, reach, costs, least, list[id].high)
  }
}

proof fn stays_in_reach(list: [Node], reach: Reach, from: NodeId, to: NodeId) {
  require is_well_linked(list), reach.is_closed(list), reach.has(from), leads_to(list, from, to)
  claim reach.has(to)
  decreases from

  if from != to {
    node = list[from]
    stays_in_reach(list, reach, if leads_to(list, node.low, to) { node.low } else { node.high }, to)
  }
}

proof fn are_least_below(
  list: [Node],
  reach: Reach,
  costs: Map<ItemId, Int>,
  least: [Int],
  root: NodeId,
) {
  require is_well_linked(list), reach.is_closed(list), reach.has(root)
  require are_least(list, reach, costs, least, 1 << 32)
  claim every id: NodeId {
    if id != no_sets and leads_to(list, root, id) {
      reach.has(id) and least[reach.slot_of(id)] == least_total(tree_of(list, id), costs)
    }
  } by {
    stays_in_reach(list, reach, root, id)
    is_least_total(list, reach, costs, least, id)
  }
}

proof fn all_are_priced(
  list: [Node],
  reach: Reach,
  costs: Map<ItemId, Int>,
  least: [Int],
  root: NodeId,
) {
  require is_well_linked(list), reach.is_closed(list), reach.has(root)
  require are_least(list, reach, costs, least, 1 << 32)
  claim prices_all(tree_of(list, root), costs)
}
