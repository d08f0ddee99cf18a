// Turns a caller's items into the ids that the other modules work with, and back.

part of zdd

// Returns the items' ids in order, after giving one to each item that's new.
fn Store.add_items(edit self, items: [Item]) -> List<ItemId> {
  spec was_valid = (old self).is_valid()

  claim if was_valid {
    @is_valid() and @extends(old self) and @forest.is_sorted(result) and @is_set_of(result, items)
  }

  var ids = List<ItemId>()
  for at, item in items {
    invariant if was_valid {
      @forest.order.is_valid() and @items.size == @forest.order.ranks.size
    }

    invariant if was_valid {
      @lists(items[..at], ids) and (old @forest.order.ranks).is_prefix_of(@forest.order.ranks)
    }

    if @items.position(item) is some(position) {
      ids.push(ItemId(position))
    } else {
      ids.push(@forest.order.add(@rank_of(item)))
      @items.add(item)
    }
  }

  @forest.order.settle()
  spec listed = ids
  sorted = @forest.in_order(ids)
  proof if was_valid { @sorts_set_of(listed, sorted, items) }
  sorted
}

fn Store.items_of(self, ids: [ItemId]) -> List<Item> {
  claim @lists(result, ids)

  ids.map(id => copy @items.key_at(id))
}

// Returns the family's diagram with its costs, and the forest's id for each of its nodes.
fn Store.priced<Item, Rank, E>(
  self,
  family: Family<Item>,
  cost_of: fn(Item) -> Int fails E,
) -> (Priced, List<NodeId>) fails E {
  claim if succeeds { @owns(family) }
  claim if @is_valid() and succeeds {
    result.0.is_valid()
      and result.0.diagram.is_from(@forest.nodes.list, result.1)
      and result.0.diagram.tree() == @tree(family)
      and cheapest.prices_all(@tree(family), result.0.costs)
  }

  claim if succeeds { @are_costs_from(result.0.costs, cost_of) }

  (diagram, forest_ids) = copy_with_ids(@forest, @root(family))
  (Priced(diagram, id => cost_of(@items.key_at(id))), forest_ids)
}
