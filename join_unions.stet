// The unions that a join needs, a pair of nodes at a time. levels.stet is quicker, but a join needs
// a cache that lasts from one union to the next.
//
// A diagram can be as deep as there are items, so this keeps its own stack and doesn't recurse.

import ./forest { Forest }
import ./nodes { NodeId, no_sets }
import ./operations { Pair, combine_branches, combines, is_answer, split }

// Remembers each answer, so that no pair of nodes is worked out twice.
pub type Unions { answers: Map<Pair, NodeId>, waiting: List<Pair> }

pub fn Unions.new() -> Unions {
  claim result.answers.size == 0 and result.waiting.size == 0

  Unions { answers: Map(), waiting: [] }
}

// Every call on one of these has to be given the same forest.
pub fn Unions.unite<Rank: Key + Ordered + Owned>(
  edit self,
  edit forest: Forest<Rank>,
  left: NodeId,
  right: NodeId,
) -> NodeId {
  spec was_ready = old (@is_ready(forest))

  require left < forest.size(), right < forest.size()
  claim if was_ready { forest.extends(old forest) }
  claim if was_ready { @is_ready(forest) and result < forest.size() }
  claim if was_ready {
    combines(:union, (old forest).tree(left), (old forest).tree(right), forest.tree(result))
  }

  var pair = Pair { left, right }
  proof if was_ready { @knows(forest, pair) }
  if @known(pair) is some(answer) { return answer }
  loop {
    invariant if was_ready { forest.extends(old forest) }
    invariant if was_ready {
      @is_sound(forest) and (@waiting.first() else pair) == Pair { left, right }
    }

    parts = split(forest, pair)
    low = @known(parts.low) else {
      @waiting.push(replace(edit pair, parts.low))
      continue
    }

    high = @known(parts.high) else {
      @waiting.push(replace(edit pair, parts.high))
      continue
    }

    proof if was_ready { combine_branches(forest, :union, pair, parts, low, high) }

    answer = forest.branch(parts.item, low, high)
    @answers[pair] = answer
    pair = @waiting.pop() else return answer
  }
}

// Returns the union of a pair if it's obvious, or has been worked out already.
fn Unions.known(self, pair: Pair) -> NodeId? {
  Pair { left, right } = pair
  if left == no_sets { return right }
  if right == no_sets or right == left { return left }
  @answers.get(pair)
}

// The claims above are written in these terms.

pub spec fn Unions.is_ready<Rank: Key + Ordered + Owned>(self, forest: Forest<Rank>) -> Bool {
  forest.is_valid() and @waiting.size == 0 and @is_sound(forest)
}

spec fn Unions.is_sound<Rank: Key + Ordered + Owned>(self, forest: Forest<Rank>) -> Bool {
  every pair, answer in @answers { is_answer(forest, :union, pair, answer) }
}

proof fn Unions.knows<Rank: Key + Ordered + Owned>(self, forest: Forest<Rank>, pair: Pair) {
  require @is_sound(forest), pair.is_in(forest)
  claim if @known(pair) is some(answer) { is_answer(forest, :union, pair, answer) }
}
