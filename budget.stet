// Keeps the sets whose totals are within a budget.
//
// A node is met with a different amount left on nearly every path to it, so answers can't be cached
// by amount. Each comes with the whole span of budgets that would leave the same sets instead, and
// so no node's answer is worked out twice. That's the interval-memoized backtracking of Minato,
// Banbara, Horiyama, Kawahara, Takigawa and Yamaguchi.

import sorted { SortedMap }
import ./forest { Forest }
import ./nodes { NodeId, no_sets }
import ./priced { Priced }

// Which sets of a node of the priced diagram cost at most the budget?
data Question { id: NodeId, budget: i128 }

// Every budget from `from` to `to`, both included, leaves the sets of this node of the forest.
data Answer { from: i128, to: i128, root: NodeId }

// This ends a span that has no end. A set has under 2^32 items, so no total gets past 2^95.
const unlimited: i128 = 1 << 100

type Answers {
  // For each node but `no_sets`, the greatest total of its sets.
  most: List<i128>,
  // For each node, its answers by their `to`.
  found: List<SortedMap<i128, Answer>>,
}

// Returns the family of the sets that cost at most the budget. This keeps its own stack, since a
// diagram can be as deep as there are items.
pub fn up_to<Rank: Key + Ordered + Owned>(
  edit forest: Forest<Rank>,
  priced: Priced,
  budget: i128,
) -> NodeId {
  var answers = Answers {
    most: greatest_totals(priced),
    found: List.filled_by(priced.size(), _ => SortedMap<i128, Answer>.new()),
  }

  var waiting = List<Question>(), question = Question { id: priced.diagram.root, budget }
  if answers.known(priced, question) is some(answer) { return answer.root }
  first_new = forest.size()
  loop {
    (node, cost) = (priced.node(question.id), priced.cost(question.id))
    without = Question { id: node.low, budget: question.budget }
    low = answers.known(priced, without) else {
      waiting.push(replace(edit question, without))
      continue
    }

    with_item = Question { id: node.high, budget: question.budget - cost }
    high = answers.known(priced, with_item) else {
      waiting.push(replace(edit question, with_item))
      continue
    }

    root = forest.branch(node.item, low.root, high.root)
    answer = Answer { from: max(low.from, high.from + cost), to: min(low.to, high.to + cost), root }
    _ = answers.found[question.id].put(answer.to, answer)
    question = waiting.pop() else {
      forest.note_whole(first_new)
      return root
    }
  }
}

// Returns the answer if it's obvious, or has been worked out already.
fn Answers.known(self, priced: Priced, question: Question) -> Answer? {
  Question { id, budget } = question
  if id == no_sets {
    return Answer { from: -unlimited, to: unlimited, root: no_sets }
  }

  if budget < priced.least[id] {
    return Answer { from: -unlimited, to: priced.least[id] - 1, root: no_sets }
  }

  if budget >= @most[id] {
    return Answer { from: @most[id], to: unlimited, root: priced.diagram.forest_ids[id] }
  }

  var later = @found[id].iter().at_least(budget)
  entry = try later.next()
  if entry.value.from <= budget { entry.value } else { none }
}

fn greatest_totals(priced: Priced) -> List<i128> {
  var most = List.filled(priced.size(), i128(0))
  for id in 2..priced.size() {
    node = priced.node(id)
    with_item = most[node.high] + priced.cost(id)
    most[id] = if node.low == no_sets { with_item } else { max(most[node.low], with_item) }
  }

  most
}
