// The claims in zdd.stet are written in these terms. None of this is compiled.

part of zdd

// Among other things, the nodes are properly linked, in order and all different.
pub spec fn Store.is_valid(self) -> Bool {
  @forest.is_valid()
    and @levels.is_idle()
    and @items.size == @forest.order.ranks.size
    and @names.survivors.size <= @forest.size()
}

// The family's sets, with each item's id in place of the item.
pub spec fn Store.tree(self, family: Family<Item>) -> Tree {
  @forest.tree(@names.id_of(family.name))
}

pub spec fn Store.owns(self, family: Family<Item>) -> Bool {
  @is_handle(family, @names.id_of(family.name))
}

pub spec fn Store.has_freed(self, family: Family<Item>) -> Bool {
  claim if result { not @owns(family) }

  @names.is_retired(family.name)
}

// The items are those that have these ids, in the same order.
pub spec fn Store.lists(self, items: [Item], ids: [ItemId]) -> Bool {
  items.size == ids.size
    and every at, id in ids { id < @items.size and identical(items[at], @items.key_at(id)) }
}

// A set has an item if it has that item's id.
pub spec fn Store.has_item(self, set: [ItemId], item: Item) -> Bool {
  @items.position(item) is some(position)
    and position <= ItemId.max_value()
    and set.has(ItemId(position))
}

// Each of these items has an id.
pub spec fn Store.knows(self, items: [Item]) -> Bool {
  every item in items { @items.has(item) }
}

// A tree has each set as a list of ids in the store's order. This says whether it's the one that
// has just these items.
pub spec fn Store.is_set_of(self, set: [ItemId], items: [Item]) -> Bool {
  @is_subset_of(set, items) and every item in items { @has_item(set, item) }
}

pub spec fn Store.is_subset_of(self, set: [ItemId], items: [Item]) -> Bool {
  @forest.is_sorted(set) and every id in set { id < @items.size and items.has(@items.key_at(id)) }
}

// These are the costs that `cost_of` gives for the items with these ids.
pub spec fn Store.are_costs_from<Item, Rank, E>(
  self,
  costs: Map<ItemId, Int>,
  cost_of: fn(Item) -> Int fails E,
) -> Bool {
  every id, cost in costs {
    if id < @items.size { cost_of(@items.key_at(id)) returns given and given == cost }
  }
}

// Every item of every member has a cost. What was found is a member with its items' total, and no
// member costs less.
pub spec fn Store.is_cheapest(
  self,
  family: Family<Item>,
  costs: Map<ItemId, Int>,
  found: Cheapest<Item>,
) -> Bool {
  cheapest.prices_all(@tree(family), costs) and any best: cheapest.Best {
    @lists(found.items, best.items)
      and found.cost == best.cost
      and cheapest.is_cheapest(@tree(family), costs, best)
  }
}

// Every item of every member has a cost, and each item with a cost has a row, in the store's order.
pub spec fn Store.is_option_table(
  self,
  family: Family<Item>,
  costs: Map<ItemId, Int>,
  table: [OptionRow<Item>],
) -> Bool {
  cheapest.prices_all(@tree(family), costs) and any listed: Items {
    @forest.is_sorted(listed.ids)
      and (every id: ItemId { listed.ids.has(id) == costs.has(id) })
      and table.size == listed.ids.size
      and every at, row in table { @is_row(family, costs, listed.ids[at], row) }
  }
}

pub spec fn Store.is_row(
  self,
  family: Family<Item>,
  costs: Map<ItemId, Int>,
  id: ItemId,
  row: OptionRow<Item>,
) -> Bool {
  id < @items.size
    and identical(row.item, @items.key_at(id))
    and options.is_row(@tree(family), costs, id, row.count.value(), row.lowest_total)
}

spec fn Store.is_handle(self, family: Family<Item>, id: Int) -> Bool {
  node = @forest.node_at(id)
  low = u64.wrap(@names.name_of(node.low))
  high = u64.wrap(@names.name_of(node.high))
  0 <= id < @forest.size()
    and family.name == @names.name_of(id)
    and family.fingerprint == fingerprint_of(node.item, low, high)
}

// The family is still usable, and has the same sets of the same items.
pub spec fn Store.keeps(self, family: Family<Item>, earlier: Store<Item, Rank>) -> Bool {
  @owns(family)
    and @tree(family) == earlier.tree(family)
    and earlier.items.keys().is_prefix_of(@items.keys())
}

pub spec fn Store.keeps_all_of(self, earlier: Store<Item, Rank>) -> Bool {
  every family: Family<Item> {
    if earlier.owns(family) { @keeps(family, earlier) }
  }
}

pub spec fn Store.has_freed_all_of(self, earlier: Store<Item, Rank>) -> Bool {
  every family: Family<Item> {
    if earlier.has_freed(family) { @has_freed(family) }
  }
}

// The iterators and the catalog.

pub spec fn Sets.is_valid(self) -> Bool { @store.is_valid() and @traversal.is_in(@store.forest) }

pub spec fn Sets.to_come(self) -> [Items] { @traversal.to_come(@store.forest) }

pub spec fn CheapestFirst.is_valid(self) -> Bool { @ranking.is_valid() }

pub spec fn CheapestFirst.listing(self) -> Listing { @ranking.listing() }

// The number that a Catalog has for the last member that was given, or -1 before the first.
pub spec fn CheapestFirst.last_given(self) -> Int { @ranking.last() }

// The items are those that the iterator has for these ids, in the same order.
pub spec fn CheapestFirst.lists(self, items: [Item], ids: [ItemId]) -> Bool {
  items.size == ids.size and every at, id in ids {
    any position in 0..@items.size {
      @listing().costs.keys().get(position) == id and identical(items[at], @items[position])
    }
  }
}

// Every catalog is, since a store gives only valid ones and none is ever changed.
pub spec fn Catalog.is_valid(self) -> Bool { @numbering.is_valid() }

// The items are those that the catalog has for these ids, in the same order.
pub spec fn Catalog.lists(self, items: [Item], ids: [ItemId]) -> Bool {
  items.size == ids.size and every at, id in ids {
    any position in 0..@items.size {
      @numbering.items.get(position) == id and identical(items[at], @items[position])
    }
  }
}
