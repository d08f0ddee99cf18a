part of zdd

// Items and nodes may have been added, and nothing else has changed.
spec fn Store.extends(self, earlier: Store<Item, Rank>) -> Bool {
  identical(@names, earlier.names)
    and earlier.items.keys().is_prefix_of(@items.keys())
    and earlier.forest.order.ranks.is_prefix_of(@forest.order.ranks)
    and earlier.forest.nodes.list.is_prefix_of(@forest.nodes.list)
    and every id in 0..earlier.forest.size() { @forest.tree(id) == earlier.forest.tree(id) }
}

spec fn Store.is_pruned(self, earlier: Store<Item, Rank>, kept: [NodeId]) -> Bool {
  identical(@items, earlier.items) and kept.size == @forest.size() and every id, old_id in kept {
    old_id < earlier.forest.size()
      and @names.name_of(id) == earlier.names.name_of(old_id)
      and @forest.tree(id) == earlier.forest.tree(old_id)
      and is_copy(@forest.node_at(id), earlier.forest.node_at(old_id), kept)
  }
}

proof fn Store.survived(self, earlier: Store<Item, Rank>, kept: [NodeId]) {
  require @is_pruned(earlier, kept)
  claim every family: Family<Item> {
    if earlier.owns(family)
        and (0 <= @names.id_of(family.name) < kept.size
          or any id in kept { id == earlier.names.id_of(family.name) }) {
      @keeps(family, earlier)
    }
  } by {
    if 0 <= @names.id_of(family.name) < kept.size {
      // If its name is still in use, that's by a copy of the same node.
      earlier.names.finds_each_name(kept[@names.id_of(family.name)])
    } else if kept.find_where(id => id == earlier.names.id_of(family.name)) is some(id) {}
  }
}

// Between items and their ids.

proof fn Store.sorts_set_of(self, listed: [ItemId], set: [ItemId], items: [Item]) {
  require @items.size == @forest.order.ranks.size <= ItemId.max_value()
  require @lists(items, listed),
    @forest.is_sorted(set),
    every id: ItemId { set.has(id) == listed.has(id) }
  claim @is_set_of(set, items)
}

proof fn Store.has_one_set_of(self, ids: [ItemId], items: [Item]) {
  require @items.size == @forest.order.ranks.size <= ItemId.max_value()
  require @is_set_of(ids, items)
  claim every set: Items { @is_set_of(set.ids, items) == (set.ids == ids) } by {
    if @is_set_of(set.ids, items) {
      meaning.same_items_same_list(@forest.order.ranks, ids, set.ids)
    }
  }
}

proof fn Store.has_subsets_of(self, ids: [ItemId], items: [Item]) {
  require @items.size == @forest.order.ranks.size <= ItemId.max_value()
  require @is_set_of(ids, items)
  claim every set: Items {
    @is_subset_of(set.ids, items) == meaning.is_subset(@forest.order.ranks, set.ids, ids)
  }
}

proof fn Store.finds_items_of(self, ids: [ItemId], items: [Item]) {
  require @items.size == @forest.order.ranks.size <= ItemId.max_value()
  require @is_set_of(ids, items)
  claim every set: Items {
    (every id in ids { set.ids.has(id) }) == every item in items { @has_item(set.ids, item) }
  }

  claim every set: Items {
    (every id in ids { not set.ids.has(id) })
      == every item in items { not @has_item(set.ids, item) }
  }
}

proof fn Store.keeps_set_of(self, earlier: Store<Item, Rank>, set: [ItemId], items: [Item]) {
  require @items.size == @forest.order.ranks.size <= ItemId.max_value()
  require @extends(earlier), earlier.is_set_of(set, items)
  claim @is_set_of(set, items)
}

// A family with one set.
spec fn is_only(tree: Tree, ids: [ItemId]) -> Bool {
  opaque

  every set: Items { has(tree, set.ids) == (set.ids == ids) }
}
