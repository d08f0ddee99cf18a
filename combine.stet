// Union, intersection and difference.
//
// A diagram can be as deep as there are items, so this keeps its own stack and doesn't recurse.

import ./forest { Forest, ItemId, NodeId, is_terminal, no_sets }

pub type Operation = union | intersection | difference

pub data Pair { left: NodeId, right: NodeId }

// A pair of families, divided at the first item that either has. `low` has their sets that lack the
// item, and `high` has the others, with the item taken out.
pub data Split { item: ItemId, low: Pair, high: Pair }

// At least one of the pair has to be a real node.
pub fn split<Rank: Key + Ordered + Owned>(forest: Forest<Rank>, pair: Pair) -> Split {
  Pair { left, right } = pair
  a = forest.node(left)
  b = forest.node(right)
  if not is_terminal(left) and not is_terminal(right) and a.item == b.item {
    Split {
      item: a.item,
      low: Pair { left: a.low, right: b.low },
      high: Pair { left: a.high, right: b.high },
    }
  } else if is_terminal(right) or (not is_terminal(left) and forest.is_before(a.item, b.item)) {
    Split {
      item: a.item,
      low: Pair { left: a.low, right },
      high: Pair { left: a.high, right: no_sets },
    }
  } else {
    Split {
      item: b.item,
      low: Pair { left, right: b.low },
      high: Pair { left: no_sets, right: b.high },
    }
  }
}

// Applies one operation, and remembers each answer, so that no pair of nodes is worked out twice.
pub type Combiner { operation: Operation, answers: Map<Pair, NodeId>, waiting: List<Pair> }

pub fn Combiner.new(operation: Operation) -> Combiner {
  Combiner { operation, answers: Map(), waiting: [] }
}

// Every call on one Combiner has to be given the same forest.
pub fn Combiner.apply<Rank: Key + Ordered + Owned>(
  edit self,
  edit forest: Forest<Rank>,
  left: NodeId,
  right: NodeId,
) -> NodeId {
  var pair = Pair { left, right }
  if @known(pair) is some(answer) { return answer }
  loop {
    parts = split(forest, pair)
    low = @known(parts.low) else {
      @waiting.push(replace(edit pair, parts.low))
      continue
    }

    high = @known(parts.high) else {
      @waiting.push(replace(edit pair, parts.high))
      continue
    }

    answer = forest.branch(parts.item, low, high)
    @answers[pair] = answer
    pair = @waiting.pop() else return answer
  }
}

// Returns the answer for a pair if it's obvious, or has been worked out already.
fn Combiner.known(self, pair: Pair) -> NodeId? {
  Pair { left, right } = pair
  if left != right and left != no_sets and right != no_sets { return @answers.get(pair) }
  match @operation {
    :union => if left == no_sets { right } else { left }
    :intersection => if left == right { left } else { no_sets }
    :difference => if left == right { no_sets } else { left }
  }
}
