part of cheapest

spec fn least_total(tree: Tree, costs: Map<ItemId, Int>) -> Int {
  :fork(item, low, high) = tree else return 0
  with_item = least_total(high, costs) + (costs.get(item) else 0)
  if low is :no_sets { with_item } else { min(least_total(low, costs), with_item) }
}

spec fn best_set(tree: Tree, costs: Map<ItemId, Int>) -> [ItemId] {
  :fork(item, low, high) = tree else return []
  if low is not :no_sets and least_total(low, costs) == least_total(tree, costs) {
    best_set(low, costs)
  } else {
    [item] + best_set(high, costs)
  }
}

proof fn best_set_is_cheapest(tree: Tree, costs: Map<ItemId, Int>) {
  require is_unambiguous(tree), tree is not :no_sets
  claim has(tree, best_set(tree, costs))
    and total(best_set(tree, costs), costs) == least_total(tree, costs)
  claim every set: Items {
    if has(tree, set.ids) { total(set.ids, costs) >= least_total(tree, costs) }
  } by {
    none_costs_less(tree, costs, set.ids)
  }

  if tree is :fork(_, low, high) {
    best_set_is_cheapest(high, costs)
    if low is not :no_sets {
      best_set_is_cheapest(low, costs)
      meaning.low_sets_are_members(tree, best_set(low, costs))
    }
  }
}

proof fn none_costs_less(tree: Tree, costs: Map<ItemId, Int>, set: [ItemId]) {
  require has(tree, set)
  claim total(set, costs) >= least_total(tree, costs)

  if tree is :fork(item, low, high) {
    if begins_with(set, item) {
      none_costs_less(high, costs, set[1..])
    } else {
      none_costs_less(low, costs, set)
    }
  }
}
