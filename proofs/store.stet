part of zdd

// Items and nodes may have been added, and nothing else has changed.
spec fn Store.extends(self, earlier: Store<Item, Rank>) -> Bool {
  identical(@names, earlier.names)
    and earlier.items.keys().is_prefix_of(@items.keys())
    and @forest.size() >= earlier.forest.size()
    and every id in 0..earlier.forest.size() {
      @forest.tree(id) == earlier.forest.tree(id)
        and @forest.node_at(id) == earlier.forest.node_at(id)
    }
}
