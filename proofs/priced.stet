part of priced

spec fn Priced.is_right_at(self, id: Int) -> Bool {
  node = @diagram.nodes.get(id) else return false
  position = @positions.get(id) else return false
  cost = @costs.get(node.item) else return false
  with_item = (@least.get(node.high) else 0) + cost
  without = @least.get(node.low) else 0
  @costs.keys().get(position) == node.item
    and @least.get(id) is some(least)
    and least == if node.low == no_sets { with_item } else { min(without, with_item) }
}

spec fn Priced.is_done_to(self, end: Int) -> Bool {
  @positions.size == @size()
    and @least.size == @size()
    and @least.get(1) == 0
    and every id in 2..end { @is_right_at(id) }
}

proof fn Priced.is_finished(self) {
  require @diagram.is_valid(), @is_done_to(@size())
  claim @is_valid() and prices_all(@diagram.tree(), @costs)

  prove every set: Items {
    if has(@diagram.tree(), set.ids) {
      every item in set.ids { @costs.has(item) }
    }
  } by {
    @prices(@diagram.root, set.ids)
  }
}

proof fn Priced.prices(self, id: Int, set: [ItemId]) {
  require @is_valid(), 0 <= id < @size(), has(@tree(id), set)
  claim every item in set { @costs.has(item) }
  decreases id

  if id >= 2 {
    node = @diagram.nodes[id]
    if begins_with(set, node.item) { @prices(node.high, set[1..]) } else { @prices(node.low, set) }
  }
}
