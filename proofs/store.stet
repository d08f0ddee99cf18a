part of zdd

// Items and nodes may have been added, and nothing else has changed.
spec fn Store.extends(self, earlier: Store<Item, Rank>) -> Bool {
  identical(@names, earlier.names)
    and earlier.items.keys().is_prefix_of(@items.keys())
    and earlier.forest.nodes.list.is_prefix_of(@forest.nodes.list)
    and every id in 0..earlier.forest.size() { @forest.tree(id) == earlier.forest.tree(id) }
}

spec fn Store.is_pruned(self, earlier: Store<Item, Rank>, kept: [NodeId]) -> Bool {
  identical(@items, earlier.items) and kept.size == @forest.size() and every id, old_id in kept {
    old_id < earlier.forest.size()
      and @names.name_of(id) == earlier.names.name_of(old_id)
      and @forest.tree(id) == earlier.forest.tree(old_id)
      and is_copy(@forest.node_at(id), earlier.forest.node_at(old_id), kept)
  }
}

proof fn Store.survived(self, earlier: Store<Item, Rank>, kept: [NodeId]) {
  require @is_pruned(earlier, kept)
  claim every family: Family<Item> {
    if earlier.owns(family)
        and (@owns(family) or any id in kept { id == earlier.names.id_of(family.name) }) {
      @keeps(family, earlier)
    }
  } by {
    if @owns(family) {
      // If its name is still in use, that's by a copy of the same node.
      earlier.names.finds_each_name(kept[@names.id_of(family.name)])
    } else if kept.find_where(id => id == earlier.names.id_of(family.name)) is some(id) {
      @names.finds_each_name(id)
    }
  }
}
