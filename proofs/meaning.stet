part of meaning

// A member of any reduced tree that has one. It begins with the tree's first item.
pub spec fn example(tree: Tree) -> [ItemId] {
  if tree is :fork(item, _, high) { [item] + example(high) } else { [] }
}

pub proof fn has_example<Rank: Exact + Ordered>(ranks: [Rank], tree: Tree) {
  require is_reduced(ranks, tree)
  claim tree is :no_sets or has(tree, example(tree))
}

pub proof fn items_come_after<Rank: Exact + Ordered>(
  ranks: [Rank],
  item: ItemId,
  tree: Tree,
  set: [ItemId],
) {
  require is_reduced(ranks, tree), starts_after(ranks, item, tree)
  claim if has(tree, set) {
    every other in set { precedes(ranks, item, other) }
  }

  if tree is :fork(first, low, high) {
    if begins_with(set, first) {
      items_come_after(ranks, item, high, set[1..])
    } else {
      items_come_after(ranks, item, low, set)
    }
  }
}

pub proof fn branched_has<Rank: Exact + Ordered>(
  ranks: [Rank],
  item: ItemId,
  low: Tree,
  high: Tree,
  set: [ItemId],
) {
  require is_reduced(ranks, low), starts_after(ranks, item, low)
  claim has(branched(item, low, high), set)
    == if begins_with(set, item) { has(high, set[1..]) } else { has(low, set) }
}

// Returns a set that only one of two different trees has.
spec fn telling_set<Rank: Exact + Ordered>(ranks: [Rank], a: Tree, b: Tree) -> [ItemId] {
  :fork(x, a_low, a_high) = a else return example(b)
  :fork(y, b_low, b_high) = b else return example(a)
  if x != y {
    return if precedes(ranks, x, y) { example(a) } else { example(b) }
  }

  if a_high != b_high {
    [x] + telling_set(ranks, a_high, b_high)
  } else {
    telling_set(ranks, a_low, b_low)
  }
}

proof fn tells_apart<Rank: Exact + Ordered>(ranks: [Rank], a: Tree, b: Tree) {
  require is_reduced(ranks, a), is_reduced(ranks, b), a != b
  claim has(a, telling_set(ranks, a, b)) != has(b, telling_set(ranks, a, b))

  if a is :fork(x, a_low, a_high) and b is :fork(y, b_low, b_high) {
    if x != y {
      // The earlier item begins a set of its own tree, and is in no set of the other.
      if precedes(ranks, x, y) {
        items_come_after(ranks, x, b, example(a))
      } else {
        items_come_after(ranks, y, a, example(b))
      }
    } else if a_high != b_high {
      tells_apart(ranks, a_high, b_high)
    } else {
      tells_apart(ranks, a_low, b_low)
      items_come_after(ranks, x, b_low, telling_set(ranks, a_low, b_low))
    }
  }
}

pub proof fn same_sets_same_tree<Rank: Exact + Ordered>(ranks: [Rank], a: Tree, b: Tree) {
  require is_reduced(ranks, a), is_reduced(ranks, b)
  claim have_same_sets(a, b) == (a == b)

  if a != b { tells_apart(ranks, a, b) }
}

pub proof fn reduced_is_unambiguous<Rank: Exact + Ordered>(ranks: [Rank], tree: Tree) {
  require is_reduced(ranks, tree)
  claim is_unambiguous(tree)

  if tree is :fork(item, low, high) {
    cannot_begin(ranks, item, low)
    reduced_is_unambiguous(ranks, low)
    reduced_is_unambiguous(ranks, high)
  }
}

proof fn cannot_begin<Rank: Exact + Ordered>(ranks: [Rank], item: ItemId, tree: Tree) {
  require is_reduced(ranks, tree), starts_after(ranks, item, tree)
  claim not may_begin(tree, item)
}

pub proof fn cannot_repeat<Rank: Exact + Ordered>(ranks: [Rank], tree: Tree) {
  require is_reduced(ranks, tree)
  claim not repeats_first(tree)

  if tree is :fork(item, _, high) { cannot_mention(ranks, item, high) }
}

proof fn cannot_mention<Rank: Exact + Ordered>(ranks: [Rank], item: ItemId, tree: Tree) {
  require is_reduced(ranks, tree), starts_after(ranks, item, tree)
  claim not mentions(tree, item)

  if tree is :fork(_, low, high) {
    cannot_mention(ranks, item, low)
    cannot_mention(ranks, item, high)
  }
}

pub proof fn low_sets_are_members(tree: Tree, set: [ItemId]) {
  require is_unambiguous(tree)
  claim if tree is :fork(item, low, _) and has(low, set) {
    not begins_with(set, item) and has(tree, set)
  }

  if tree is :fork(item, low, _) { first_item_may_begin(low, set) }
}

proof fn first_item_may_begin(tree: Tree, set: [ItemId]) {
  claim if has(tree, set) and set.size > 0 { may_begin(tree, set[0]) }
}

pub proof fn splits_sorted<Rank: Exact + Ordered>(ranks: [Rank], set: [ItemId]) {
  require set.size > 0
  claim is_sorted(ranks, set)
    == (set[0] < ranks.size
      and is_sorted(ranks, set[1..])
      and every item in set[1..] { precedes(ranks, set[0], item) })
  claim every item: ItemId { set.has(item) == (item == set[0] or set[1..].has(item)) }
}

pub proof fn members_are_sorted<Rank: Exact + Ordered>(ranks: [Rank], tree: Tree, set: [ItemId]) {
  require is_reduced(ranks, tree), has(tree, set)
  claim is_sorted(ranks, set)

  if tree is :fork(item, low, high) {
    if begins_with(set, item) {
      members_are_sorted(ranks, high, set[1..])
      items_come_after(ranks, item, high, set[1..])
    } else {
      members_are_sorted(ranks, low, set)
    }
  }
}

pub proof fn same_items_same_list<Rank: Exact + Ordered>(ranks: [Rank], a: [ItemId], b: [ItemId]) {
  require is_sorted(ranks, a),
    is_sorted(ranks, b),
    every item: ItemId { a.has(item) == b.has(item) }
  claim a == b
  decreases a.size

  if a.size > 0 and b.size > 0 { same_items_same_list(ranks, a[1..], b[1..]) }
}

// A subset either begins with the first item, or doesn't have it.
pub proof fn splits_subset<Rank: Exact + Ordered>(ranks: [Rank], set: [ItemId], items: [ItemId]) {
  require is_sorted(ranks, items), items.size > 0
  claim is_sorted(ranks, items[1..])
  claim if begins_with(set, items[0]) {
    is_subset(ranks, set, items) == is_subset(ranks, set[1..], items[1..])
      and not is_subset(ranks, set, items[1..])
  } else {
    is_subset(ranks, set, items) == is_subset(ranks, set, items[1..])
  }
}
