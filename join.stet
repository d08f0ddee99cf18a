// Unites every set of one family with every set of another.

import ./combine { Combiner, Pair, split }
import ./forest { Forest, NodeId, empty_set, no_sets }

// This keeps its own stack, as a Combiner does.
pub fn join<Rank: Key + Ordered + Owned>(
  edit forest: Forest<Rank>,
  left: NodeId,
  right: NodeId,
) -> NodeId {
  var answers = Map<Pair, NodeId>(), waiting = List<Pair>(), unions = Combiner(:union)
  var pair = Pair { left, right }
  if known(answers, pair) is some(answer) { return answer }
  loop {
    parts = split(forest, pair)

    // A united set lacks the item if both of its halves do, and has it in the other three cases.
    needed = [
      parts.low,
      Pair { left: parts.high.left, right: parts.low.right },
      Pair { left: parts.low.left, right: parts.high.right },
      parts.high,
    ]

    var joined = [no_sets; 4], found = 0
    while found < 4 and known(answers, needed[found]) is some(answer) {
      joined[found] = answer
      found += 1
    }

    if found < 4 {
      waiting.push(replace(edit pair, needed[found]))
      continue
    }

    [in_neither, in_left, in_right, in_both] = joined
    in_one = unions.apply(edit forest, in_left, in_right)
    high = unions.apply(edit forest, in_one, in_both)
    answer = forest.branch(parts.item, in_neither, high)
    answers[pair] = answer
    pair = waiting.pop() else return answer
  }
}

// Returns the join of a pair if it's obvious, or has been worked out already.
fn known(answers: Map<Pair, NodeId>, pair: Pair) -> NodeId? {
  Pair { left, right } = pair
  if left == no_sets or right == no_sets { return no_sets }
  if left == empty_set { return right }
  if right == empty_set { return left }
  answers.get(pair)
}
