part of rebuild

// Why each change's rules meet its goal.

spec fn rule_of<Rank: Exact + Ordered>(
  ranks: [Rank],
  change: Change,
  landmarks: [ItemId],
  item: ItemId,
) -> Rule {
  opaque

  claim if result.is_boundary { result == boundary }
  claim if result.keeps_low and result.due != no_item { not goes_before(ranks, result.due, item) }

  before = number_before(ranks, landmarks, item)
  change.rule(item, landmarks.get(before), landmarks.get(before + 1))
}

spec fn follows_of<Rank: Exact + Ordered>(
  ranks: [Rank],
  rule: Rule,
  list: [Node],
  node: Node,
) -> Follows {
  Follows {
    low: rule.keeps_low and not goes_before(ranks, rule.due, list.get(node.low)?.item else no_item),
    high: rule.keeps_high
      and not goes_before(ranks, rule.due, list.get(node.high)?.item else no_item),
    is_edge: rule.is_boundary,
  }
}

spec fn plan_for<Rank: Exact + Ordered>(
  ranks: [Rank],
  change: Change,
  landmarks: [ItemId],
  list: [Node],
) -> Plan {
  Plan { list, steps: steps_for(ranks, change, landmarks, list) }
}

spec fn steps_for<Rank: Exact + Ordered>(
  ranks: [Rank],
  change: Change,
  landmarks: [ItemId],
  list: [Node],
) -> [Follows] {
  opaque

  claim result.size == list.size and every id in 0..list.size {
    result[id]
      == follows_of(ranks, rule_of(ranks, change, landmarks, list[id].item), list, list[id])
  }

  list.map(node => follows_of(ranks, rule_of(ranks, change, landmarks, node.item), list, node))
}

spec fn first_of(tree: Tree) -> ItemId {
  if tree is :fork(item, _, _) { item } else { no_item }
}

proof fn has_no_earlier_item<Rank: Exact + Ordered>(ranks: [Rank], tree: Tree, set: [ItemId]) {
  require is_reduced(ranks, tree), has(tree, set), ranks.size <= no_item
  claim every item in set {
    item < ranks.size and not goes_before(ranks, item, first_of(tree))
  }
}

spec fn Goal.rule(self, item: ItemId) -> Rule { rule_of(@ranks, @change, @landmarks, item) }

// The set has each landmark that doesn't come before the item.
spec fn Goal.has_the_rest(self, item: ItemId, set: [ItemId]) -> Bool {
  every landmark in @landmarks { goes_before(@ranks, landmark, item) or set.has(landmark) }
}

// The landmarks before the tree's first item have been seen to by the nodes above it.
spec fn Goal.is_demanded(self, tree: Tree, image: Tree) -> Bool {
  opaque

  every set: Items {
    has(image, set.ids) == (has(tree, set.ids) and @has_the_rest(first_of(tree), set.ids))
  }
}

proof fn Goal.demands_all(self, tree: Tree) {
  spec is_too_late = @landmarks.size > 0 and goes_before(@ranks, @landmarks[0], first_of(tree))

  require @is_valid(), is_reduced(@ranks, tree)

  claim if @landmarks.size == 0 { keeps_sets_with(tree, @landmarks, tree) }
  claim if is_too_late { keeps_sets_with(tree, @landmarks, :no_sets) } by {
    prove every set: Items {
      if has(tree, set.ids) { not set.ids.has(@landmarks[0]) }
    } by {
      has_no_earlier_item(@ranks, tree, set.ids)
    }
  }

  claim every image: Tree {
    if not is_too_late and @is_demanded(tree, image) { keeps_sets_with(tree, @landmarks, image) }
  }
}

// A filter leaves a tree that starts after all the landmarks as it is.
proof fn Goal.leaves_alone(self, tree: Tree) {
  require @is_valid(), is_reduced(@ranks, tree), @change is :demand | :forbid
  require every landmark in @landmarks { goes_before(@ranks, landmark, first_of(tree)) }
  claim @is_met(tree, tree)
}

proof fn Top.keeps_edge<Rank: Key + Ordered + Owned>(self, forest: Forest<Rank>, goal: Goal<Rank>) {
  require forest.is_valid(), goal.is_valid(), identical(goal.ranks, forest.order.ranks)
  require @is_top_of(forest, goal.change, goal.landmarks), goal.change is :demand | :forbid
  claim every id in @edge { goal.is_met_in(forest, id, id) } by {
    forest.reduces(id)
    goal.leaves_alone(forest.tree(id))
  }
}

// A set that doesn't begin with one of the first few free items goes straight past them.
proof fn passes_free_items(tree: Tree, items: [ItemId], count: Int, set: [ItemId]) {
  require starts_with_free(tree, items), 0 <= count <= items.size
  require every n in 0..count { not begins_with(set, items[n]) }
  claim has(tree, set) == has(tail(tree, count), set)
  decreases count

  if count > 0 { passes_free_items(tree, items, count - 1, set) }
}

pub proof fn Goal.needs_only_a_tail(self, tree: Tree, image: Tree) {
  spec count = number_before(@ranks, @landmarks, first_of(tree))

  require @is_valid(), @change is :pass_through, is_reduced(@ranks, tree)
  require combines(@operation, tree, tail(@other, count), image)

  claim @is_met(tree, image)

  prove every set: Items { operations.agrees(@operation, tree, @other, image, set.ids) } by {
    if has(tree, set.ids) {
      has_no_earlier_item(@ranks, tree, set.ids)
      passes_free_items(@other, @landmarks, count, set.ids)
    }
  }
}

proof fn Goal.ignores_free_item(self, set: [ItemId]) {
  require @is_valid(), @change is :pass_through, set.size > 0, @landmarks.has(set[0])
  require every item in set[1..] { precedes(@ranks, set[0], item) }
  claim has(@other, set) == has(@other, set[1..])

  if @landmarks.find(set[0]) is some(at) {
    passes_free_items(@other, @landmarks, at, set)
    passes_free_items(@other, @landmarks, at + 1, set[1..])
  }
}

// Says whether a filter keeps a set that's in the tree.
spec fn Goal.keeps(self, tree: Tree, set: [ItemId]) -> Bool {
  match @change {
    :demand => @has_the_rest(first_of(tree), set)
    :forbid => every landmark in @landmarks { not set.has(landmark) }
    else => has(@other, set) == (@operation is :intersection)
  }
}

spec fn Goal.filters(self, tree: Tree, image: Tree, set: [ItemId]) -> Bool {
  has(image, set) == (has(tree, set) and @keeps(tree, set))
}

proof fn Goal.keeps_order(self, item: ItemId, tree: Tree, image: Tree) {
  require @is_valid(), @is_met(tree, image), is_reduced(@ranks, tree), is_reduced(@ranks, image)
  require starts_after(@ranks, item, tree),
    @change is not :stop_at or starts_after(@ranks, item, @other)
  claim starts_after(@ranks, item, image)

  if @change is :stop_at {
    join.keeps_order(@ranks, item, tree, @other, image)
  } else {
    set = meaning.example(image)
    meaning.has_example(@ranks, image)
    meaning.items_come_after(@ranks, item, tree, set)
  }
}

spec fn Goal.follows(self, item: ItemId, is_high: Bool, child: Tree) -> Bool {
  rule = @rule(item)
  (if is_high { rule.keeps_high } else { rule.keeps_low })
    and not goes_before(@ranks, rule.due, first_of(child))
}

// A filter keeps a node's set just if it goes on to the child that has it, and keeps it there.
proof fn Goal.keeps_below(self, item: ItemId, low: Tree, high: Tree, set: [ItemId]) {
  spec tree = Tree.fork(item, low, high)
  spec is_high = begins_with(set, item)
  spec child = if is_high { high } else { low }
  spec rest = if is_high { set[1..] } else { set }

  require @is_valid(), @change is not :stop_at, is_reduced(@ranks, tree), has(tree, set)
  require not @rule(item).is_boundary

  claim @keeps(tree, set) == (@follows(item, is_high, child) and @keeps(child, rest))

  has_no_earlier_item(@ranks, child, rest)

  if @change is :pass_through and is_high { @ignores_free_item(set) }
}

spec fn Goal.is_met_below(self, item: ItemId, is_high: Bool, child: Tree, image: Tree) -> Bool {
  is_reduced(@ranks, image)
    and if @follows(item, is_high, child) { @is_met(child, image) } else { image is :no_sets }
}

proof fn Goal.is_met_above(
  self,
  item: ItemId,
  low: Tree,
  high: Tree,
  new_low: Tree,
  new_high: Tree,
) {
  spec (tree, image) = (Tree.fork(item, low, high), branched(item, new_low, new_high))

  require @is_valid(), is_reduced(@ranks, tree), not @rule(item).is_boundary
  require @is_met_below(item, false, low, new_low), @is_met_below(item, true, high, new_high)

  claim is_reduced(@ranks, image) and @is_met(tree, image)

  if @follows(item, false, low) { @keeps_order(item, low, new_low) }
  if @follows(item, true, high) { @keeps_order(item, high, new_high) }
  if @change is :stop_at {
    join.passes_earlier_item(@ranks, item, low, high, @other, new_low, new_high)
  } else {
    prove every set: Items { @filters(tree, image, set.ids) } by {
      if has(tree, set.ids) { @keeps_below(item, low, high, set.ids) }
    }
  }
}
