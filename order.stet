// The order of a store's items.
//
// A rank can be slow to compare, so each item is also given a place, which is a number. A new item
// can belong anywhere, so the places are only worked out again now and then, and until then its
// rank is used.

import ./meaning { precedes }
import ./nodes { ItemId, no_item }

pub type Order<Rank: Key + Ordered + Owned> {
  pub readonly ranks: List<Rank> = [],
  // The place of `no_item`, and then those of the items that have one. So an item's is at its id
  // plus one, with wrapping.
  places: List<u32> = [u32.max_value()],
}

pub fn Order.new() -> Order<Rank> { Order {} }

pub fn Order.add(edit self, take rank: Rank) -> ItemId {
  require @ranks.size < no_item
  claim result == old @ranks.size and identical(@ranks, old @ranks + [old rank])

  item = ItemId(@ranks.size)
  @ranks.push(rank)

  // Items often arrive in order, and then each just takes the next place.
  if @places.size == item + 1 and (item == 0 or @is_next(item)) { @places.push(item) }
  item
}

fn Order.is_next(self, item: ItemId) -> Bool {
  @places[item] == item - 1 and @is_before_by_rank(item - 1, item)
}

// Gives every item a place if more than a small share have none, which keeps the sorting to a few
// passes for each item.
pub fn Order.settle(edit self) {
  if (@ranks.size + 1 - @places.size) * 16 >= @places.size { @place_all() }
}

pub fn Order.place_all(edit self) {
  if @places.size > @ranks.size { return }

  var sorted = List.filled_by(@ranks.size, item => ItemId(item))
  for item, place in @places[1..] { sorted[place] = ItemId(item) }
  sorted.sort_with((a, b) => @is_before(a, b))
  @places.grow_to(@ranks.size + 1, 0)
  for place, item in sorted { @places[item + 1] = u32(place) }
}

// Either of these may be `no_item`, which comes after every item.
pub inline fn Order.is_before(self, a: ItemId, b: ItemId) -> Bool {
  claim if @is_sound() and max(a, b) < @ranks.size { result == precedes(@ranks, a, b) }

  if a +% 1 < @places.size and b +% 1 < @places.size {
    @places[a +% 1] < @places[b +% 1]
  } else {
    @is_before_by_rank(a, b)
  }
}

// Compares many items with one. `places` is empty if that one has no place.
pub type Mark { item: ItemId, place: u32, places: [u32] }

pub fn Order.mark(self, item: ItemId) -> Mark {
  if @places.get(item +% 1) is some(place) {
    Mark { item, place, places: @places }
  } else {
    Mark { item, place: 0, places: @places[..0] }
  }
}

pub inline fn Order.is_past(self, item: ItemId, mark: Mark) -> Bool {
  if item +% 1 < mark.places.size { return mark.places[item +% 1] > mark.place }
  @is_before_by_rank(mark.item, item)
}

// Items of equal rank go in the order that they were added, so that no two ever tie.
fn Order.is_before_by_rank(self, a: ItemId, b: ItemId) -> Bool {
  if max(a, b) == no_item or @ranks[a] == @ranks[b] { a < b } else { @ranks[a] < @ranks[b] }
}

// Returns how many of these items, which have to be in order, come before this one.
pub fn Order.count_before(self, items: [ItemId], item: ItemId) -> Size {
  items.partition_point(other => @is_before(other, item))
}

// The items that have places have the first few, in the order of their ranks.
pub spec fn Order.is_sound(self) -> Bool {
  placed = @places.size - 1
  0 <= placed <= @ranks.size < no_item and @places[0] == u32.max_value() and every a in 0..placed {
    @places[a + 1] < placed and every b in 0..placed {
      (@places[a + 1] < @places[b + 1]) == precedes(@ranks, ItemId(a), ItemId(b))
    }
  }
}
