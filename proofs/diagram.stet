part of diagram

proof fn gains_no_item(tree: Tree, items: Set<ItemId>, item: ItemId) {
  claim if may_begin(without(tree, items), item) { may_begin(tree, item) }
  claim if mentions(without(tree, items), item) { mentions(tree, item) }

  if tree is :fork(_, low, high) {
    gains_no_item(low, items, item)
    gains_no_item(high, items, item)
  }
}

proof fn stays_well_formed(tree: Tree, items: Set<ItemId>) {
  require is_well_formed(tree)
  claim if tree is :fork(_, low, high)
      and is_well_formed(without(low, items))
      and is_well_formed(without(high, items)) {
    is_well_formed(without(tree, items))
  }

  if tree is :fork(item, low, high) {
    gains_no_item(low, items, item)
    gains_no_item(high, items, item)
  }
}
