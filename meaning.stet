// What a diagram means. Claims are written in these terms, and none of this is compiled.

import ./nodes { ItemId }

part proofs/meaning

// A diagram with its sharing undone, so that it doesn't depend on where its nodes are kept.
pub spec type Tree = no_sets | empty_set | fork(ItemId, Tree, Tree)

// A set, as a list of its items in order.
pub spec data Items { ids: List<ItemId> }

pub spec fn has(tree: Tree, set: [ItemId]) -> Bool {
  match tree {
    :no_sets => false
    :empty_set => set.size == 0
    :fork(item, low, high) => if begins_with(set, item) {
      has(high, set[1..])
    } else {
      has(low, set)
    }
  }
}

pub spec fn begins_with(set: [ItemId], item: ItemId) -> Bool { set.size > 0 and set[0] == item }

pub spec fn have_same_sets(a: Tree, b: Tree) -> Bool {
  every set: Items { has(a, set.ids) == has(b, set.ids) }
}

// The sets of `low`, and those of `high` with `item` added.
pub spec fn branched(item: ItemId, low: Tree, high: Tree) -> Tree {
  if high is :no_sets { low } else { :fork(item, low, high) }
}

pub spec fn precedes<Rank: Exact + Ordered>(ranks: [Rank], a: ItemId, b: ItemId) -> Bool {
  a < ranks.size and b < ranks.size and (ranks[a] < ranks[b] or (ranks[a] == ranks[b] and a < b))
}

// The items are in order, and none is there twice.
pub spec fn is_sorted<Rank: Exact + Ordered>(ranks: [Rank], items: [ItemId]) -> Bool {
  (every item in items { item < ranks.size }) and every j in 0..items.size {
    every i in 0..j { precedes(ranks, items[i], items[j]) }
  }
}

pub spec fn is_subset<Rank: Exact + Ordered>(
  ranks: [Rank],
  set: [ItemId],
  items: [ItemId],
) -> Bool {
  is_sorted(ranks, set) and every item in set { items.has(item) }
}

pub spec fn starts_after<Rank: Exact + Ordered>(ranks: [Rank], item: ItemId, tree: Tree) -> Bool {
  item < ranks.size and if tree is :fork(first, _, _) { precedes(ranks, item, first) }
}

// Each path has its items in order, and no node is there for an item that no set has.
pub spec fn is_reduced<Rank: Exact + Ordered>(ranks: [Rank], tree: Tree) -> Bool {
  if tree is :fork(item, low, high) {
    high is not :no_sets
      and starts_after(ranks, item, low)
      and starts_after(ranks, item, high)
      and is_reduced(ranks, low)
      and is_reduced(ranks, high)
  }
}

// What a query needs of a reduced tree, whatever the order: each set is on just one path.
pub spec fn is_unambiguous(tree: Tree) -> Bool {
  if tree is :fork(item, low, high) {
    high is not :no_sets
      and not may_begin(low, item)
      and is_unambiguous(low)
      and is_unambiguous(high)
  }
}

pub spec fn may_begin(tree: Tree, item: ItemId) -> Bool {
  tree is :fork(first, low, _) and (first == item or may_begin(low, item))
}

pub spec fn mentions(tree: Tree, item: ItemId) -> Bool {
  tree is :fork(first, low, high) and (first == item or mentions(low, item) or mentions(high, item))
}

// Some set has the tree's first item twice.
pub spec fn repeats_first(tree: Tree) -> Bool {
  tree is :fork(item, _, high) and mentions(high, item)
}
