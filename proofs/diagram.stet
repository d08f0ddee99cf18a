part of diagram

// The nodes from this id on have their fates, and no child that they need is cut off.
spec fn Diagram.has_fates_from(self, from: Int, items: Set<ItemId>, fates: [Fate]) -> Bool {
  fates.size == @nodes.size and fates.get(@root) != Fate.cut_off and every id, fate in fates {
    node = @nodes[id]
    match fate {
      :cut_off => true
      :bypassed => id >= from and items.has(node.item) and fates.get(node.low) != Fate.cut_off
      :kept => id < max(from, 2)
        or (not items.has(node.item)
          and fates.get(node.low) != Fate.cut_off
          and fates.get(node.high) != Fate.cut_off)
    }
  }
}

proof fn gains_no_item(tree: Tree, items: Set<ItemId>, item: ItemId) {
  claim if may_begin(without(tree, items), item) { may_begin(tree, item) }
  claim if mentions(without(tree, items), item) { mentions(tree, item) }

  if tree is :fork(_, low, high) {
    gains_no_item(low, items, item)
    gains_no_item(high, items, item)
  }
}

proof fn stays_well_formed(tree: Tree, items: Set<ItemId>) {
  require is_well_formed(tree)
  claim if tree is :fork(_, low, high)
      and is_well_formed(without(low, items))
      and is_well_formed(without(high, items)) {
    is_well_formed(without(tree, items))
  }

  if tree is :fork(item, low, high) {
    gains_no_item(low, items, item)
    gains_no_item(high, items, item)
  }
}
