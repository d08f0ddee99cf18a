// Union, intersection and difference, a pair of nodes at a time. Levels is quicker, but a join
// needs a cache that lasts from one union to the next.
//
// A diagram can be as deep as there are items, so this keeps its own stack and doesn't recurse.

import ./forest { Forest }
import ./meaning { Items, Tree, branched, has, is_reduced, starts_after }
import ./nodes { ItemId, NodeId, is_terminal, no_sets }

part proofs/combine

pub type Operation = union | intersection | difference

pub data Pair { left: NodeId, right: NodeId }

// A pair of families, divided at the first item that either has. `low` has their sets that lack the
// item, and `high` has the others, with the item taken out.
pub data Split { item: ItemId, low: Pair, high: Pair }

pub fn split<Rank: Key + Ordered + Owned>(forest: Forest<Rank>, pair: Pair) -> Split {
  require not (is_terminal(pair.left) and is_terminal(pair.right))
  claim if forest.is_valid() {
    pair.is_in(forest)
      and result.low.is_in(forest)
      and result.high.is_in(forest)
      and divides(forest, result.item, pair.left, result.low.left, result.high.left)
      and divides(forest, result.item, pair.right, result.low.right, result.high.right)
  }

  Pair { left, right } = pair
  a = forest.node(left)
  b = forest.node(right)
  if not is_terminal(left) and not is_terminal(right) and a.item == b.item {
    Split {
      item: a.item,
      low: Pair { left: a.low, right: b.low },
      high: Pair { left: a.high, right: b.high },
    }
  } else if is_terminal(right) or (not is_terminal(left) and forest.is_before(a.item, b.item)) {
    Split {
      item: a.item,
      low: Pair { left: a.low, right },
      high: Pair { left: a.high, right: no_sets },
    }
  } else {
    Split {
      item: b.item,
      low: Pair { left, right: b.low },
      high: Pair { left: no_sets, right: b.high },
    }
  }
}

// Applies one operation, and remembers each answer, so that no pair of nodes is worked out twice.
pub type Combiner {
  pub readonly operation: Operation,
  answers: Map<Pair, NodeId>,
  waiting: List<Pair>,
}

pub fn Combiner.new(operation: Operation) -> Combiner {
  claim result.operation == operation and result.answers.size == 0 and result.waiting.size == 0

  Combiner { operation, answers: Map(), waiting: [] }
}

// Every call on one Combiner has to be given the same forest.
pub fn Combiner.apply<Rank: Key + Ordered + Owned>(
  edit self,
  edit forest: Forest<Rank>,
  left: NodeId,
  right: NodeId,
) -> NodeId {
  spec was_ready = old (@is_ready(forest))

  require left < forest.size(), right < forest.size()
  claim if was_ready { forest.extends(old forest) and @operation == old @operation }
  claim if was_ready { @is_ready(forest) and result < forest.size() }
  claim if was_ready {
    combines(@operation, (old forest).tree(left), (old forest).tree(right), forest.tree(result))
  }

  var pair = Pair { left, right }
  proof if was_ready { @knows(forest, pair) }
  if @known(pair) is some(answer) { return answer }
  loop {
    invariant if was_ready { forest.extends(old forest) and @operation == old @operation }
    invariant if was_ready {
      @is_sound(forest) and (@waiting.first() else pair) == Pair { left, right }
    }

    parts = split(forest, pair)
    low = @known(parts.low) else {
      @waiting.push(replace(edit pair, parts.low))
      continue
    }

    high = @known(parts.high) else {
      @waiting.push(replace(edit pair, parts.high))
      continue
    }

    proof if was_ready {
      @knows(forest, parts.low)
      @knows(forest, parts.high)
      combine_branches(forest, @operation, pair, parts, low, high)
    }

    answer = forest.branch(parts.item, low, high)
    @answers[pair] = answer
    pair = @waiting.pop() else return answer
  }
}

// Returns the answer for a pair if it's obvious, or has been worked out already.
fn Combiner.known(self, pair: Pair) -> NodeId? {
  Pair { left, right } = pair
  if left != right and left != no_sets and right != no_sets { return @answers.get(pair) }
  match @operation {
    :union => if left == no_sets { right } else { left }
    :intersection => if left == right { left } else { no_sets }
    :difference => if left == right { no_sets } else { left }
  }
}

// The claims above are written in these terms.

pub spec fn combines(operation: Operation, a: Tree, b: Tree, answer: Tree) -> Bool {
  opaque

  every set: Items { agrees(operation, a, b, answer, set.ids) }
}

pub spec fn agrees(operation: Operation, a: Tree, b: Tree, answer: Tree, set: [ItemId]) -> Bool {
  has(answer, set) == match operation {
    :union => has(a, set) or has(b, set)
    :intersection => has(a, set) and has(b, set)
    :difference => has(a, set) and not has(b, set)
  }
}

pub spec fn divides<Rank: Key + Ordered + Owned>(
  forest: Forest<Rank>,
  item: ItemId,
  whole: NodeId,
  low: NodeId,
  high: NodeId,
) -> Bool {
  forest.tree(whole) == branched(item, forest.tree(low), forest.tree(high))
    and starts_after(forest.order.ranks, item, forest.tree(low))
    and starts_after(forest.order.ranks, item, forest.tree(high))
}

pub spec fn Pair.is_in<Rank: Key + Ordered + Owned>(self, forest: Forest<Rank>) -> Bool {
  @left < forest.size() and @right < forest.size()
}

pub spec fn Combiner.is_ready<Rank: Key + Ordered + Owned>(self, forest: Forest<Rank>) -> Bool {
  forest.is_valid() and @waiting.size == 0 and @is_sound(forest)
}

spec fn Combiner.is_sound<Rank: Key + Ordered + Owned>(self, forest: Forest<Rank>) -> Bool {
  every pair, answer in @answers { is_answer(forest, @operation, pair, answer) }
}

pub spec fn is_answer<Rank: Key + Ordered + Owned>(
  forest: Forest<Rank>,
  operation: Operation,
  pair: Pair,
  answer: NodeId,
) -> Bool {
  pair.is_in(forest)
    and answer < forest.size()
    and combines(operation, forest.tree(pair.left), forest.tree(pair.right), forest.tree(answer))
}
