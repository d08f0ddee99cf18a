// The order of a store's items.
//
// A rank can be slow to compare, so each item is also given a place, which is a number. A new item
// can belong anywhere, so the places are only worked out again now and then, and until then its
// rank is used.

import ./meaning { is_sorted, precedes }
import ./nodes { ItemId, no_item }

pub type Order<Rank: Key + Ordered + Owned> {
  pub readonly ranks: List<Rank> = [],
  // The place of `no_item`, and then those of the items that have one. So an item's is at its id
  // plus one, with wrapping.
  places: List<u32> = [u32.max_value()],
}

pub fn Order.new() -> Order<Rank> {
  claim result.ranks.size == 0 and result.is_valid()

  Order {}
}

pub fn Order.add(edit self, take rank: Rank) -> ItemId {
  require @ranks.size < no_item
  claim result == old @ranks.size and identical(@ranks, old @ranks + [old rank])
  claim if (old self).is_valid() { @is_valid() }

  item = ItemId(@ranks.size)
  @ranks.push(rank)

  // Items often arrive in order, and then each just takes the next place.
  if @places.size == item + 1 and (item == 0 or @is_next(item)) { @places.push(item) }
  item
}

fn Order.is_next(self, item: ItemId) -> Bool {
  @places[item] == item - 1 and @is_before_by_rank(item - 1, item)
}

// Gives every item a place if more than a small share have none, which keeps the sorting to a few
// passes for each item.
pub fn Order.settle(edit self) {
  claim identical(@ranks, old @ranks) and if (old self).is_valid() { @is_valid() }

  if (@ranks.size + 1 - @places.size) * 16 >= @places.size { @place_all() }
}

pub fn Order.place_all(edit self) {
  spec was_ready = old (@is_valid())

  claim if was_ready { @is_valid() }

  if @places.size > @ranks.size { return }

  sorted = @sorted_items()
  @places.grow_to(@ranks.size + 1, 0)
  for place, item in sorted {
    invariant if was_ready {
      @places.size == @ranks.size + 1 and @places[0] == u32.max_value()
    }

    @places[item + 1] = u32(place)
  }

  prove if was_ready {
    every item in 0..@ranks.size {
      @places[item + 1] < sorted.size and sorted[@places[item + 1]] == item
    }
  }
}

fn Order.sorted_items(self) -> List<ItemId> {
  spec was_ready = @is_valid()

  claim if was_ready { result.size == @ranks.size and is_sorted(@ranks, result) }
  claim if was_ready {
    every item in 0..@ranks.size { result.has(ItemId(item)) }
  }

  // Those that have places start out in order, which leaves the sort little to do.
  var sorted = List.filled_by(@ranks.size, item => ItemId(item))
  for item, place in @places[1..] {
    invariant if was_ready {
      every done in 0..item { sorted[@places[done + 1]] == done }
    }

    invariant if was_ready {
      every at in @places.size - 1..sorted.size { sorted[at] == at }
    }

    sorted[place] = ItemId(item)
  }

  proof if was_ready { every_place_is_taken(@ranks, @places) }
  prove if was_ready {
    every at in 0..@places.size - 1 {
      sorted[at] < @places.size - 1 and @places[sorted[at] + 1] == at
    }
  }

  sorted.sort_with((a, b) => @is_before(a, b))
  proof if was_ready {
    pigeonhole_in_range(sorted, item => Int(item), 0, @ranks.size)
  }

  sorted
}

// Either of these may be `no_item`, which comes after every item.
pub inline fn Order.is_before(self, a: ItemId, b: ItemId) -> Bool {
  claim if @is_valid() { result == goes_before(@ranks, a, b) }

  if a +% 1 < @places.size and b +% 1 < @places.size {
    @places[a +% 1] < @places[b +% 1]
  } else {
    @is_before_by_rank(a, b)
  }
}

// Compares many items with one. `places` is empty if that one has no place.
pub type Mark { item: ItemId, place: u32, places: [u32] }

pub fn Order.mark(self, item: ItemId) -> Mark {
  claim @is_mark(result, item)

  if @places.get(item +% 1) is some(place) {
    Mark { item, place, places: @places }
  } else {
    Mark { item, place: 0, places: @places[..0] }
  }
}

pub inline fn Order.is_past(self, item: ItemId, mark: Mark) -> Bool {
  claim every marked: ItemId {
    if @is_valid() and @is_mark(mark, marked) { result == goes_before(@ranks, marked, item) }
  }

  if item +% 1 < mark.places.size { return mark.places[item +% 1] > mark.place }
  @is_before_by_rank(mark.item, item)
}

// Items of equal rank go in the order that they were added, so that no two ever tie.
fn Order.is_before_by_rank(self, a: ItemId, b: ItemId) -> Bool {
  if max(a, b) == no_item or @ranks[a] == @ranks[b] { a < b } else { @ranks[a] < @ranks[b] }
}

// Returns how many of these items, which have to be in order, come before this one.
pub fn Order.count_before(self, items: [ItemId], item: ItemId) -> Size {
  claim if @is_valid() and is_sorted(@ranks, items) { result == number_before(@ranks, items, item) }

  items.partition_point(other => @is_before(other, item))
}

// The claims above are written in these terms.

pub spec fn Order.is_valid(self) -> Bool { are_places(@ranks, @places) }

// This is `precedes`, with `no_item` after every item.
pub spec fn goes_before<Rank: Exact + Ordered>(ranks: [Rank], a: ItemId, b: ItemId) -> Bool {
  a != no_item and (b == no_item or precedes(ranks, a, b))
}

pub spec fn number_before<Rank: Exact + Ordered>(
  ranks: [Rank],
  items: [ItemId],
  item: ItemId,
) -> Int {
  items.find_where(other => not goes_before(ranks, other, item)) else items.size
}

pub spec fn Order.is_mark(self, mark: Mark, item: ItemId) -> Bool {
  mark.item == item
    and (mark.places.size == 0 or (mark.places == @places and @places.get(item +% 1) == mark.place))
}

// The items that have places have the first few, in the order of their ranks.
spec fn are_places<Rank: Exact + Ordered>(ranks: [Rank], places: [u32]) -> Bool {
  placed = places.size - 1
  0 <= placed <= ranks.size <= no_item and places[0] == u32.max_value() and every a in 0..placed {
    places[a + 1] < placed and every b in 0..placed {
      (places[a + 1] < places[b + 1]) == precedes(ranks, ItemId(a), ItemId(b))
    }
  }
}

proof fn every_place_is_taken<Rank: Exact + Ordered>(ranks: [Rank], places: [u32]) {
  require are_places(ranks, places)
  claim every place in 0..places.size - 1 { places[1..].has(u32(place)) }

  pigeonhole_in_range(places[1..], place => Int(place), 0, places.size - 1)
}
