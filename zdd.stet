// Holds families of sets that are far too large to list, as zero-suppressed decision diagrams.
//
// This file has the calls, each with the claims that are proved of it. store/terms.stet defines the
// terms that those claims use.

pub module

import ./budget { is_price_range }
import ./cheapest
import ./counting
import ./diagram { copy_with_ids }
import ./forest { Forest }
import ./join
import ./levels { Levels }
import ./meaning { has, have_same_sets }
import ./names { Names }
import ./natural
import ./nodes { ItemId, NodeId, no_sets }
import ./numbering { Numbering }
import ./operations { combines }
import ./options
import ./priced { Priced }
import ./ranking { Ranking }
import ./reach { is_copy }
import ./rebuild
import ./shortcuts
import ./traversal { Traversal }
import ./uniting

part store/handles, store/items, store/terms, proofs/store

// What claims call a family's sets, one set, and sets with their costs. Only proofs can use them.
pub type Tree = meaning.Tree
pub type Items = meaning.Items
pub type Listing = ranking.Listing

// A whole number of any size.
pub type Natural = natural.Natural

// A family of sets of items. It's a small handle, which only means something to the store that made
// it. Two families of one store are `==` exactly when they have the same sets.
pub type Family<Item> { name: Int, fingerprint: u64 }

Family is Equal

// A member of a family, and the sum of its items' costs.
pub data Cheapest<Item> { items: List<Item>, cost: i128 }

// An item, the number of members that have it, and the lowest total among those.
pub data OptionRow<Item> { item: Item, count: Natural, lowest_total: i128 }

// Holds the diagrams of any number of families, which share the parts that they have in common.
pub type Store<Item: Key + Copy + Owned, Rank: Key + Ordered + Owned = Int> {
  rank_of: fn(Item) -> Rank,
  // An item's id is its position here.
  items: Set<Item>,
  forest: Forest<Rank>,
  names: Names,
  levels: Levels,
}
  // A new store is valid, so every store is. forest.stet says why this isn't the type's own claim.
  claim every pub method {
    if (old self).is_valid() { @is_valid() }
  }
  tested claim @forest.is_tidy()

  // Building one family never changes another.
  claim every pub method except [keep_only] {
    if (old self).is_valid() { @keeps_all_of(old self) }
  }

  // A family that was freed is never taken for a later one.
  claim every pub method {
    if (old self).is_valid() { @has_freed_all_of(old self) }
  }

// Makes a store whose diagrams have the items in order of rank, lowest first. Items of equal rank
// go in the order that the store first met them.
pub fn Store.new(take rank_of: fn(Item) -> Rank) -> Store<Item, Rank> {
  claim result.is_valid()

  Store { rank_of, items: Set(), forest: Forest.new(), names: Names(), levels: Levels() }
}

// Ranks items by their own `<`, as in `Store<Int>.new(itself)`.
pub fn itself<Item: Copy>(item: Item) -> Item { item }

// Returns the family that has no sets.
pub fn Store.empty(self) -> Family<Item> {
  claim if @is_valid() { @owns(result) and @tree(result) is :no_sets }

  @family(no_sets)
}

// Returns the family whose only set is these items. Here and in every other list of items, their
// order doesn't matter, and nor do repeats.
pub fn Store.single(edit self, items: [Item]) -> Family<Item> {
  spec was_valid = (old self).is_valid()

  claim if was_valid { @owns(result) and @knows(items) }
  claim if was_valid {
    every set: Items { has(@tree(result), set.ids) == @is_set_of(set.ids, items) }
  }

  ids = @add_items(items)
  root = @forest.single(ids)
  proof if was_valid { @has_one_set_of(ids, items) }
  @family(root)
}

// Returns the family of these sets.
pub fn Store.from_sets(edit self, sets: [List<Item>]) -> Family<Item> {
  spec was_valid = (old self).is_valid()

  claim if was_valid {
    @owns(result) and every items in sets { @knows(items) }
  }

  claim if was_valid {
    every set: Items {
      has(@tree(result), set.ids) == any items in sets { @is_set_of(set.ids, items) }
    }
  }

  var roots = List<NodeId>()
  spec var listed: List<Items> = []
  for at, items in sets {
    invariant if was_valid {
      @is_valid() and @extends(old self) and roots.size == at and listed.size == at
    }

    invariant if was_valid {
      every done in 0..at {
        roots[done] < @forest.size()
          and @is_set_of(listed[done].ids, sets[done])
          and is_only(@forest.tree(roots[done]), listed[done].ids)
      }
    }

    ids = @add_items(items)
    root = @forest.single(ids)
    roots.push(root)
    spec listed = listed + [Items { ids }]
  }

  spec built = self
  root = uniting.unite(edit @forest, edit @levels, roots)
  prove every set: Items {
    if was_valid {
      has(@forest.tree(root), set.ids) == any items in sets { @is_set_of(set.ids, items) }
    }
  } by {
    prove every at, items in sets {
      @is_set_of(set.ids, items) == has(built.forest.tree(roots[at]), set.ids)
    } by {
      @keeps_set_of(built, listed[at].ids, items)
      @has_one_set_of(listed[at].ids, items)
    }
  }

  prove every at, items in sets {
    if was_valid { @knows(items) }
  } by {
    @keeps_set_of(built, listed[at].ids, items)
  }

  @family(root)
}

// Returns every subset of these items, including the empty one.
pub fn Store.subsets(edit self, items: [Item]) -> Family<Item> {
  spec was_valid = (old self).is_valid()

  claim if was_valid { @owns(result) and @knows(items) }
  claim if was_valid {
    every set: Items { has(@tree(result), set.ids) == @is_subset_of(set.ids, items) }
  }

  ids = @add_items(items)
  root = @forest.subsets(ids)
  proof if was_valid { @has_subsets_of(ids, items) }
  @family(root)
}

// Returns every set of exactly `size` of these items.
pub fn Store.subsets_of_size(edit self, items: [Item], size: Size) -> Family<Item> {
  spec was_valid = (old self).is_valid()

  claim if was_valid { @owns(result) and @knows(items) }
  claim if was_valid {
    every set: Items {
      has(@tree(result), set.ids) == (@is_subset_of(set.ids, items) and set.ids.size == size)
    }
  }

  ids = @add_items(items)
  root = @forest.subsets_of_size(ids, size)
  proof if was_valid { @has_subsets_of(ids, items) }
  @family(root)
}

// Returns the sets that are in either family.
pub fn Store.union(edit self, a: Family<Item>, b: Family<Item>) -> Family<Item> {
  claim if (old self).is_valid() {
    @owns(result) and combines(:union, (old self).tree(a), (old self).tree(b), @tree(result))
  }

  (left, right) = (@root(a), @root(b))
  @family(shortcuts.combined(edit @forest, edit @levels, :union, left, right))
}

// Returns the sets that are in both families.
pub fn Store.intersection(edit self, a: Family<Item>, b: Family<Item>) -> Family<Item> {
  claim if (old self).is_valid() {
    @owns(result) and combines(:intersection, (old self).tree(a), (old self).tree(b), @tree(result))
  }

  (left, right) = (@root(a), @root(b))
  @family(shortcuts.combined(edit @forest, edit @levels, :intersection, left, right))
}

// Returns the sets of `a` that aren't in `b`.
pub fn Store.difference(edit self, a: Family<Item>, b: Family<Item>) -> Family<Item> {
  claim if (old self).is_valid() {
    @owns(result) and combines(:difference, (old self).tree(a), (old self).tree(b), @tree(result))
  }

  (left, right) = (@root(a), @root(b))
  @family(shortcuts.combined(edit @forest, edit @levels, :difference, left, right))
}

// Returns every union of a set of `a` with a set of `b`. Its diagram can be exponentially larger
// than theirs.
pub fn Store.join(edit self, a: Family<Item>, b: Family<Item>) -> Family<Item> {
  claim if (old self).is_valid() {
    @owns(result) and join.joins((old self).tree(a), (old self).tree(b), @tree(result))
  }

  (left, right) = (@root(a), @root(b))
  @family(shortcuts.joined(edit @forest, left, right))
}

// Returns the family's sets that have all of these items.
pub fn Store.containing(edit self, family: Family<Item>, items: [Item]) -> Family<Item> {
  spec was_valid = (old self).is_valid()

  claim if was_valid { @owns(result) and @owns(family) }
  claim if was_valid {
    every set: Items {
      has(@tree(result), set.ids)
        == (has(@tree(family), set.ids) and every item in items { @has_item(set.ids, item) })
    }
  }

  ids = @add_items(items)
  root = @root(family)
  kept = rebuild.containing(edit @forest, root, ids)
  proof if was_valid { @finds_items_of(ids, items) }
  @family(kept)
}

// Returns the family's sets that have none of these items.
pub fn Store.lacking(edit self, family: Family<Item>, items: [Item]) -> Family<Item> {
  spec was_valid = (old self).is_valid()

  claim if was_valid { @owns(result) and @owns(family) }
  claim if was_valid {
    every set: Items {
      has(@tree(result), set.ids)
        == (has(@tree(family), set.ids) and every item in items { not @has_item(set.ids, item) })
    }
  }

  ids = @add_items(items)
  root = @root(family)
  kept = rebuild.lacking(edit @forest, root, ids)
  proof if was_valid { @finds_items_of(ids, items) }
  @family(kept)
}

// Says whether the set of these items is a member of the family.
pub fn Store.has(self, family: Family<Item>, items: [Item]) -> Bool {
  claim if @is_valid() {
    result == any set: Items { has(@tree(family), set.ids) and @is_set_of(set.ids, items) }
  }

  root = @root(family)
  var ids = List<ItemId>()
  for at, item in items {
    invariant if @is_valid() { @lists(items[..at], ids) }

    // No family has an item that the store has never met.
    position = @items.position(item) else return false
    ids.push(ItemId(position))
  }

  sorted = @forest.in_order(ids)
  spec set = Items { ids: sorted }
  proof if @is_valid() { @has_one_set_of(set.ids, items) }
  @forest.has(root, sorted)
}

// Goes through the family's sets one at a time, in the order that a Catalog numbers them.
pub fn Store.sets(self, family: Family<Item>) -> Sets<Item, Rank> {
  claim if @is_valid() {
    result.is_valid()
      and identical(result.store, self)
      and result.to_come().size == counting.size_of(@tree(family))
  }

  claim if @is_valid() {
    every index, set in result.to_come() { set.ids == counting.set_at(@tree(family), index) }
  }

  Sets { store: self, traversal: Traversal(@forest, @root(family)) }
}

// Returns the exact number of sets in the family.
pub fn Store.count(self, family: Family<Item>) -> Natural {
  claim if @is_valid() { result.value() == counting.size_of(@tree(family)) }

  counting.count(@forest, @root(family))
}

// Returns a member whose items cost the least in total, or none if the family has no sets. Costs
// may be negative. `cost_of` is called once for each item that's in some member.
pub fn Store.cheapest<Item, Rank, E>(
  self,
  family: Family<Item>,
  cost_of: fn(Item) -> Int fails E,
) -> Cheapest<Item>? fails E {
  claim if @is_valid() and succeeds { (result is none) == (@tree(family) is :no_sets) }
  claim if @is_valid() and succeeds and result is some(found) {
    any costs: Map<ItemId, Int> {
      @is_cheapest(family, costs, found) and @are_costs_from(costs, cost_of)
    }
  }

  (best, _costs) = try cheapest.cheapest(@forest, @root(family), id => cost_of(@items.key_at(id)))
  found = Cheapest { items: @items_of(best.items), cost: best.cost }
  prove if @is_valid() { @is_cheapest(family, _costs, found) }
  prove if @is_valid() { @are_costs_from(_costs, cost_of) }

  found
}

// Returns the members whose totals are between the bounds, both included. `cost_of` is called as it
// is for `cheapest`. The diagram can be exponentially larger than the family's.
pub fn Store.price_range<Item, Rank, E>(
  edit self,
  family: Family<Item>,
  cost_of: fn(Item) -> Int fails E,
  at_least: i128? = none,
  at_most: i128? = none,
) -> Family<Item> fails E {
  spec was_valid = (old self).is_valid()

  claim if was_valid and succeeds { @owns(result) and @owns(family) }
  claim if was_valid and succeeds {
    any costs: Map<ItemId, Int> {
      is_price_range(@tree(family), costs, at_least, at_most, @tree(result))
        and @are_costs_from(costs, cost_of)
    }
  }

  (priced, forest_ids) = @priced(family, cost_of)
  @family(budget.between(edit @forest, edit @levels, priced, forest_ids, at_least, at_most))
}

// Does the same, but gives up if that would add more than `max_new_nodes` to the store. It then
// returns none, and leaves the store with just the nodes that it had. With a lower bound, the nodes
// that are made along the way count too.
pub fn Store.limited_price_range<Item, Rank, E>(
  edit self,
  family: Family<Item>,
  cost_of: fn(Item) -> Int fails E,
  at_least: i128? = none,
  at_most: i128? = none,
  max_new_nodes: Int,
) -> Family<Item>? fails E {
  spec was_valid = (old self).is_valid()

  require max_new_nodes >= 0
  claim if was_valid and succeeds and result is some(kept) { @owns(kept) and @owns(family) }
  claim if was_valid and succeeds and result is some(kept) {
    any costs: Map<ItemId, Int> {
      is_price_range(@tree(family), costs, at_least, at_most, @tree(kept))
        and @are_costs_from(costs, cost_of)
    }
  }

  claim if was_valid { @size() <= (old self).size() + max_new_nodes }
  claim if was_valid and (fails or result is none) { @size() == (old self).size() }

  (priced, forest_ids) = @priced(family, cost_of)
  kept = try budget.limited_between(
    edit @forest,
    edit @levels,
    priced,
    forest_ids,
    at_least,
    at_most,
    max_new_nodes,
  )
  @family(kept)
}

// Goes through the members and their totals, lowest first, and equal ones in the order of `sets`.
// `cost_of` is called as it is for `cheapest`, before this returns.
pub fn Store.cheapest_first<Item, Rank, E>(
  self,
  family: Family<Item>,
  cost_of: fn(Item) -> Int fails E,
) -> CheapestFirst<Item> fails E {
  claim if @is_valid() and succeeds {
    result.is_valid()
      and result.last_given() == -1
      and result.listing().tree == @tree(family)
      and cheapest.prices_all(@tree(family), result.listing().costs)
      and @lists(result.items, result.listing().costs.keys())
  }

  claim if succeeds { @are_costs_from(result.listing().costs, cost_of) }

  (priced, _) = @priced(family, cost_of)
  CheapestFirst { items: @items_of(priced.costs.keys()), ranking: Ranking(priced) }
}

// Returns a row for each item that's in some member, in the store's order. `cost_of` is called as
// it is for `cheapest`.
pub fn Store.option_table<Item, Rank, E>(
  self,
  family: Family<Item>,
  cost_of: fn(Item) -> Int fails E,
) -> List<OptionRow<Item>> fails E {
  claim if @is_valid() and succeeds {
    any costs: Map<ItemId, Int> {
      @is_option_table(family, costs, result) and @are_costs_from(costs, cost_of)
    }
  }

  (priced, _) = @priced(family, cost_of)
  rows = options.rows(priced)
  ids = @forest.in_order(priced.costs.keys())
  var table = List<OptionRow<Item>>()
  for at, id in ids {
    invariant table.size == at
    invariant if @is_valid() {
      every done in 0..at { @is_row(family, priced.costs, ids[done], table[done]) }
    }

    row = rows[priced.costs.position(id) else panic("each item has a cost")]
    table.push(OptionRow {
      item: copy @items.key_at(id),
      count: row.count.total(),
      lowest_total: row.least,
    })
  }

  spec listed = Items { ids }
  prove if @is_valid() { @forest.is_sorted(listed.ids) }
  prove if @is_valid() { @is_option_table(family, priced.costs, table) }
  table
}

// Returns a member, or none if the family has no sets. Each is equally likely if every call of
// `random_bits` returns 64 fair bits. This counts the family, so use a Catalog to draw many.
pub fn Store.sample<Item, Rank, E>(
  self,
  family: Family<Item>,
  random_bits: fn() -> u64 fails E,
) -> List<Item>? fails E {
  claim if @is_valid() and succeeds { (result is none) == (@tree(family) is :no_sets) }
  claim if @is_valid() and succeeds and result is some(items) {
    any set: Items { has(@tree(family), set.ids) and @lists(items, set.ids) }
  }

  catalog = @catalog(family)
  proof if @is_valid() { counting.has_a_set(@tree(family)) }
  catalog.sample(random_bits)
}

// Numbers the family's sets, so that any of them can be found or drawn without counting again.
pub fn Store.catalog(self, family: Family<Item>) -> Catalog<Item> {
  claim if @is_valid() {
    result.is_valid() and result.count().value() == counting.size_of(@tree(family))
  }

  claim if @is_valid() {
    every index: Natural {
      if result.member(index) is some(items) {
        @lists(items, counting.set_at(@tree(family), index.value()))
      }
    }
  }

  claim if @is_valid() {
    result.numbering.tree() == @tree(family) and @lists(result.items, result.numbering.items)
  }

  root = @root(family)
  reach = @forest.reach(root)
  proof if @is_valid() { @forest.is_fit_for_queries(root) }
  numbering = Numbering(@forest.nodes.list, reach, root)
  Catalog { items: @items_of(numbering.items), numbering }
}

// Returns the number of nodes in the family's diagram, which is what a query's time depends on.
pub fn Store.node_count(self, family: Family<Item>) -> Size {
  @forest.reach(@root(family)).node_count()
}

// Returns the number of nodes that the store holds.
pub fn Store.size(self) -> Size { @forest.size() - 2 }

// Frees the nodes that none of these families needs. They stay as they are, and still `==` any
// equal family that's built later. Any other family mustn't be used again.
pub fn Store.keep_only(edit self, families: [Family<Item>]) {
  spec was_valid = (old self).is_valid()

  claim if was_valid {
    every family in families { @keeps(family, old self) }
  }

  // Any other family is either freed or unchanged.
  claim if was_valid {
    every family: Family<Item> {
      if (old self).owns(family) { @has_freed(family) or @keeps(family, old self) }
    }
  }

  roots = families.map(family => @root(family))
  node_count = @forest.size()
  kept = @forest.keep_only(roots)

  // allow(slow-guard): reclaiming has just gone through every node anyway.
  @names.keep_only(kept, node_count)
  proof if was_valid { @survived(old self, kept) }
}

// Says whether the store can use this family. Every other method panics if it can't. It always
// notices a family that has been reclaimed, but may miss one from a store that was built alike.
pub fn Store.holds(self, family: Family<Item>) -> Bool {
  claim result == @owns(family)

  @find(family) is not none
}

// Two families are `==` exactly when they have the same sets.
pub proof fn Store.is_canonical(self, a: Family<Item>, b: Family<Item>) {
  require @is_valid(), @owns(a), @owns(b)
  claim (a == b) == have_same_sets(@tree(a), @tree(b))

  @forest.is_canonical(NodeId(@names.id_of(a.name)), NodeId(@names.id_of(b.name)))
}

// Every member is a list of known items in the store's order, so no set is there in two ways.
pub proof fn Store.has_sorted_members(self, family: Family<Item>, set: [ItemId]) {
  require @is_valid(), @owns(family), has(@tree(family), set)
  claim @forest.is_sorted(set) and every id in set { id < @items.size }

  @forest.reduces(NodeId(@names.id_of(family.name)))
  meaning.members_are_sorted(@forest.order.ranks, @tree(family), set)
}

// An iterator over one family's sets.
pub type Sets<Item: Key + Copy + Owned, Rank: Key + Ordered + Owned = Int> {
  store: read Store<Item, Rank>,
  traversal: Traversal,
}

pub Sets<Item, Rank> is Iterator {
  fn next(edit self) -> List<Item>? {
    spec was_valid = (old self).is_valid()

    claim identical(@store, old @store)
    claim if was_valid {
      @is_valid() and (result is none) == ((old self).to_come().size == 0)
    }

    claim if was_valid and result is some(items) {
      (old self).to_come().first() is some(set)
        and @store.lists(items, set.ids)
        and @to_come() == (old self).to_come()[1..]
    }

    if @traversal.advance(@store.forest) { @store.items_of(@traversal.path) } else { none }
  }
}

// An iterator over one family's members, from the cheapest up. It doesn't need its store.
pub type CheapestFirst<Item: Copy + Owned> { items: List<Item>, ranking: Ranking }

pub CheapestFirst<Item> is Iterator {
  fn next(edit self) -> Cheapest<Item>? {
    spec was_valid = (old self).is_valid()
    spec last = (old self).last_given()

    claim identical(@items, old @items) and identical(@listing(), (old self).listing())
    claim if was_valid { @is_valid() }
    claim if was_valid and result is none { @listing().is_last(last) and @last_given() == last }
    claim if was_valid and result is some(member) {
      @listing().is_next(last, @last_given())
        and member.cost == @listing().total(@last_given())
        and @lists(member.items, counting.set_at(@listing().tree, @last_given()))
    }

    ranked = try @ranking.next()
    Cheapest { items: ranked.positions.map(position => copy @items[position]), cost: ranked.total }
  }
}

// One family's sets, numbered from 0. It keeps a count for each node, and doesn't need its store.
pub type Catalog<Item: Copy + Owned> { items: List<Item>, numbering: Numbering }

pub fn Catalog.count(self) -> Natural { @numbering.count }

// Returns the set with this number, or none if the number isn't less than the count.
pub fn Catalog.member(self, take index: Natural) -> List<Item>? {
  claim if @is_valid() {
    (result is not none) == ((old index).value() < @count().value())
  }

  claim if @is_valid() and result is some(items) {
    @lists(items, counting.set_at(@numbering.tree(), (old index).value()))
  }

  positions = try @numbering.member(index)
  positions.map(position => copy @items[position])
}

// Returns a member, or none if there are no sets. Each is equally likely if every call of
// `random_bits` returns 64 fair bits. Bits that aren't random may be rejected forever.
pub fn Catalog.sample<Item, E>(self, random_bits: fn() -> u64 fails E) -> List<Item>? fails E {
  claim if @is_valid() and succeeds { (result is none) == (@count().value() == 0) }
  claim if @is_valid() and succeeds and result is some(items) {
    any set: Items { has(@numbering.tree(), set.ids) and @lists(items, set.ids) }
  }

  index = try @numbering.count.random_below(random_bits)
  proof if @is_valid() {
    counting.each_number_has_its_own_member(@numbering.tree(), index.value())
  }

  @member(index)
}
