part of join

spec fn is_answer<Rank: Key + Ordered + Owned>(
  forest: Forest<Rank>,
  pair: Pair,
  answer: NodeId,
) -> Bool {
  pair.is_in(forest)
    and answer < forest.size()
    and joins(forest.tree(pair.left), forest.tree(pair.right), forest.tree(answer))
}

spec fn are_sound<Rank: Key + Ordered + Owned>(
  forest: Forest<Rank>,
  answers: Map<Pair, NodeId>,
) -> Bool {
  every pair, answer in answers { is_answer(forest, pair, answer) }
}

spec fn is_ready<Rank: Key + Ordered + Owned>(
  forest: Forest<Rank>,
  answers: Map<Pair, NodeId>,
  unions: Unions,
) -> Bool {
  are_sound(forest, answers) and unions.is_ready(forest)
}

proof fn knows<Rank: Key + Ordered + Owned>(
  forest: Forest<Rank>,
  answers: Map<Pair, NodeId>,
  pair: Pair,
) {
  require are_sound(forest, answers), pair.is_in(forest)
  claim if known(answers, pair) is some(answer) { is_answer(forest, pair, answer) }

  obvious_joins(forest.tree(pair.left))
  obvious_joins(forest.tree(pair.right))
}

pub proof fn obvious_joins(tree: Tree) {
  claim joins(:no_sets, tree, :no_sets) and joins(tree, :no_sets, :no_sets)
  claim joins(:empty_set, tree, tree) and joins(tree, :empty_set, tree)

  prove every set: Items {
    if has(tree, set.ids) {
      is_union_from(:empty_set, tree, set.ids) and is_union_from(tree, :empty_set, set.ids)
    }
  }
}

// A family, divided by whether its sets have an item.
spec data Halves { item: ItemId, low: Tree, high: Tree }

spec fn Halves.whole(self) -> Tree { branched(@item, @low, @high) }

spec fn Halves.half(self, has_item: Bool) -> Tree {
  if has_item { @high } else { @low }
}

spec fn Halves.is_valid<Rank: Exact + Ordered>(self, ranks: [Rank]) -> Bool {
  is_reduced(ranks, @low) and starts_after(ranks, @item, @low)
}

spec fn with_item(has_item: Bool, item: ItemId, set: [ItemId]) -> [ItemId] {
  if has_item { [item] + set } else { set }
}

spec fn without_item(item: ItemId, set: [ItemId]) -> [ItemId] {
  claim set == with_item(begins_with(set, item), item, result)

  if begins_with(set, item) { set[1..] } else { set }
}

proof fn Halves.lifts<Rank: Exact + Ordered>(self, ranks: [Rank], has_item: Bool, set: [ItemId]) {
  require @is_valid(ranks), has(@half(has_item), set)
  claim has(@whole(), with_item(has_item, @item, set))

  meaning.items_come_after(ranks, @item, @low, set)
}

proof fn union_lifts(
  item: ItemId,
  in_x: Bool,
  in_y: Bool,
  set: [ItemId],
  x: [ItemId],
  y: [ItemId],
) {
  require unites(set, x, y)
  claim unites(
    with_item(in_x or in_y, item, set),
    with_item(in_x, item, x),
    with_item(in_y, item, y),
  )
}

// A set from the join of two halves is a union from the wholes, once it has the item back.
proof fn quarter_is_sound<Rank: Exact + Ordered>(
  ranks: [Rank],
  a: Halves,
  b: Halves,
  in_a: Bool,
  in_b: Bool,
  quarter: Tree,
  set: [ItemId],
) {
  require a.is_valid(ranks), b.is_valid(ranks), a.item == b.item
  require joins(a.half(in_a), b.half(in_b), quarter)
  claim if has(quarter, set) {
    is_union_from(a.whole(), b.whole(), with_item(in_a or in_b, a.item, set))
  }

  united = with_item(in_a or in_b, a.item, set)
  prove every x: Items, y: Items {
    if has(a.half(in_a), x.ids) and has(b.half(in_b), y.ids) and unites(set, x.ids, y.ids) {
      is_union_from(a.whole(), b.whole(), united)
    }
  } by {
    a.lifts(ranks, in_a, x.ids)
    union_lifts(a.item, in_a, in_b, set, x.ids, y.ids)
  }
}

// The joins of each half of one family with each half of another, and the answer that's made of
// them.
spec data Quarters { neither: Tree, left: Tree, right: Tree, both: Tree, one: Tree, answer: Halves }

spec fn Quarters.quarter(self, in_a: Bool, in_b: Bool) -> Tree {
  if in_a {
    if in_b { @both } else { @left }
  } else if in_b {
    @right
  } else {
    @neither
  }
}

spec fn Quarters.are_of<Rank: Exact + Ordered>(self, ranks: [Rank], a: Halves, b: Halves) -> Bool {
  a.is_valid(ranks)
    and b.is_valid(ranks)
    and @answer.is_valid(ranks)
    and a.item == @answer.item
    and b.item == @answer.item
    and joins(a.low, b.low, @neither)
    and joins(a.high, b.low, @left)
    and joins(a.low, b.high, @right)
    and joins(a.high, b.high, @both)
    and @answer.low == @neither
    and combines(:union, @left, @right, @one)
    and combines(:union, @one, @both, @answer.high)
}

proof fn Quarters.are_sound<Rank: Exact + Ordered>(
  self,
  ranks: [Rank],
  a: Halves,
  b: Halves,
  set: [ItemId],
) {
  require @are_of(ranks, a, b), has(@answer.whole(), set)
  claim is_union_from(a.whole(), b.whole(), set)

  rest = without_item(a.item, set)
  if begins_with(set, a.item) {
    quarter_is_sound(ranks, a, b, true, false, @left, rest)
    quarter_is_sound(ranks, a, b, false, true, @right, rest)
    quarter_is_sound(ranks, a, b, true, true, @both, rest)
  } else {
    // A set without the item can only come from the two low halves.
    quarter_is_sound(ranks, a, b, false, false, @neither, rest)
  }
}

proof fn Quarters.are_complete<Rank: Exact + Ordered>(
  self,
  ranks: [Rank],
  a: Halves,
  b: Halves,
  x: [ItemId],
  y: [ItemId],
) {
  require @are_of(ranks, a, b), has(a.whole(), x), has(b.whole(), y)
  claim has_union(@answer.whole(), x, y)

  in_a = begins_with(x, a.item)
  in_b = begins_with(y, a.item)
  x_rest = without_item(a.item, x)
  y_rest = without_item(a.item, y)
  meaning.branched_has(ranks, a.item, b.low, b.high, y)
  prove every set: Items {
    if has(@quarter(in_a, in_b), set.ids) and unites(set.ids, x_rest, y_rest) {
      has_union(@answer.whole(), x, y)
    }
  } by {
    @answer.lifts(ranks, in_a or in_b, set.ids)

    // It's still their union once the item is put back.
    union_lifts(a.item, in_a, in_b, set.ids, x_rest, y_rest)
  }
}

proof fn Quarters.make_the_join<Rank: Exact + Ordered>(self, ranks: [Rank], a: Halves, b: Halves) {
  require @are_of(ranks, a, b)
  claim joins(a.whole(), b.whole(), @answer.whole())

  prove every set: Items {
    if has(@answer.whole(), set.ids) { is_union_from(a.whole(), b.whole(), set.ids) }
  } by {
    @are_sound(ranks, a, b, set.ids)
  }

  prove every x: Items, y: Items {
    if has(a.whole(), x.ids) and has(b.whole(), y.ids) { has_union(@answer.whole(), x.ids, y.ids) }
  } by {
    @are_complete(ranks, a, b, x.ids, y.ids)
  }
}

proof fn join_branches<Rank: Key + Ordered + Owned>(
  forest: Forest<Rank>,
  pair: Pair,
  parts: Split,
  joined: [NodeId; 4],
  in_one: NodeId,
  high: NodeId,
) {
  spec a = Halves {
    item: parts.item,
    low: forest.tree(parts.low.left),
    high: forest.tree(parts.high.left),
  }

  spec b = Halves {
    item: parts.item,
    low: forest.tree(parts.low.right),
    high: forest.tree(parts.high.right),
  }

  spec answer = Halves { item: parts.item, low: forest.tree(joined[0]), high: forest.tree(high) }

  require forest.is_valid(), parts.low.is_in(forest), joined[0] < forest.size()
  require divides(forest, parts.item, pair.left, parts.low.left, parts.high.left)
  require divides(forest, parts.item, pair.right, parts.low.right, parts.high.right)
  require starts_after(forest.order.ranks, parts.item, answer.low)
  require joins(a.low, b.low, answer.low), joins(a.high, b.low, forest.tree(joined[1]))
  require joins(a.low, b.high, forest.tree(joined[2])),
    joins(a.high, b.high, forest.tree(joined[3]))
  require combines(:union, forest.tree(joined[1]), forest.tree(joined[2]), forest.tree(in_one))
  require combines(:union, forest.tree(in_one), forest.tree(joined[3]), answer.high)

  claim joins(forest.tree(pair.left), forest.tree(pair.right), answer.whole())

  forest.reduces(parts.low.left)
  quarters = Quarters {
    neither: answer.low,
    left: forest.tree(joined[1]),
    right: forest.tree(joined[2]),
    both: forest.tree(joined[3]),
    one: forest.tree(in_one),
    answer,
  }

  quarters.make_the_join(forest.order.ranks, a, b)
}

// A join has no item that its operands lack.
pub proof fn keeps_order<Rank: Exact + Ordered>(
  ranks: [Rank],
  item: ItemId,
  a: Tree,
  b: Tree,
  answer: Tree,
) {
  require is_reduced(ranks, a), is_reduced(ranks, b), is_reduced(ranks, answer), joins(a, b, answer)
  require starts_after(ranks, item, a), starts_after(ranks, item, b)
  claim starts_after(ranks, item, answer)

  if answer is :fork(first, _, _) {
    set = meaning.example(answer)
    meaning.has_example(ranks, answer)
    prove set[0] == first and set.has(first)
    prove every x: Items, y: Items {
      if has(a, x.ids) and has(b, y.ids) and unites(set, x.ids, y.ids) {
        meaning.precedes(ranks, item, first)
      }
    } by {
      meaning.items_come_after(ranks, item, a, x.ids)
    }
  }
}

proof fn stays_after<Rank: Key + Ordered + Owned>(
  forest: Forest<Rank>,
  item: ItemId,
  pair: Pair,
  answer: NodeId,
) {
  spec a = forest.tree(pair.left)
  spec b = forest.tree(pair.right)

  require forest.is_valid(), is_answer(forest, pair, answer)
  require starts_after(forest.order.ranks, item, a), starts_after(forest.order.ranks, item, b)

  claim starts_after(forest.order.ranks, item, forest.tree(answer))

  forest.reduces(pair.left)
  keeps_order(forest.order.ranks, item, a, b, forest.tree(answer))
}

// An item that comes before all of the other family's keeps its node.
pub proof fn passes_earlier_item<Rank: Exact + Ordered>(
  ranks: [Rank],
  item: ItemId,
  low: Tree,
  high: Tree,
  other: Tree,
  new_low: Tree,
  new_high: Tree,
) {
  require is_reduced(ranks, :fork(item, low, high)),
    is_reduced(ranks, other),
    is_reduced(ranks, new_low)
  require starts_after(ranks, item, other), starts_after(ranks, item, new_low)
  require joins(low, other, new_low), joins(high, other, new_high)
  claim joins(:fork(item, low, high), other, branched(item, new_low, new_high))

  quarters = Quarters {
    neither: new_low,
    left: new_high,
    right: :no_sets,
    both: :no_sets,
    one: new_high,
    answer: Halves { item, low: new_low, high: new_high },
  }

  quarters.make_the_join(
    ranks,
    Halves { item, low, high },
    Halves { item, low: other, high: :no_sets },
  )
}

pub proof fn commutes(a: Tree, b: Tree, answer: Tree) {
  require joins(a, b, answer)
  claim joins(b, a, answer)
}
