// Keeps the sets whose totals are within a budget.
//
// A node is met with a different amount left on nearly every path to it, so answers can't be cached
// by amount. Each comes with the whole span of budgets that would leave the same sets instead, and
// so no node's answer is worked out twice. That's the interval-memoized backtracking of Minato,
// Banbara, Horiyama, Kawahara, Takigawa and Yamaguchi.
//
// That search would still go past each item that's too dear for any set within the budget, once for
// every span, and make no node. So those items are found first, and left out of the diagram that's
// searched. That's a copy, so leaving them out adds nothing to the forest.

import sorted { SortedMap }
import ./cheapest { least_total, prices_all, total }
import ./diagram
import ./forest { Forest }
import ./levels { Levels }
import ./meaning { Items, Tree, begins_with, branched, has, is_unambiguous }
import ./nodes { ItemId, NodeId, no_sets }
import ./operations
import ./priced { Priced, no_total }
import ./shortcuts

part proofs/budget

// Which sets of a node of the priced diagram cost at most the budget?
data Question { id: NodeId, budget: i128 }

// Every budget from `from` to `to`, both included, leaves the sets of this node of the forest.
data Answer { from: i128, to: i128, root: NodeId }

// A span with no end stops here. A set has under 2^32 items, so no total gets past 2^95.
const past_any_total: i128 = 1 << 100

type Answers {
  // For each node, the id that the forest has for all of its sets, if that's known.
  forest_ids: List<NodeId?>,
  // For each node but `no_sets`, the greatest total of its sets.
  most: List<i128>,
  // For each node, its answers by their `to`.
  found: List<SortedMap<i128, Answer>> = [],
  // The last answer to be found is the next that's wanted, so it's kept at hand.
  newest: (Question, Answer)? = none,
}

// Returns the family of the sets whose totals are between the bounds, both included. `forest_ids`
// has the forest's id for each of the diagram's nodes.
pub fn between<Rank: Key + Ordered + Owned>(
  edit forest: Forest<Rank>,
  edit levels: Levels,
  priced: Priced,
  forest_ids: [NodeId],
  at_least: i128?,
  at_most: i128?,
) -> NodeId {
  spec was_ready = can_search(old forest, old levels, priced, forest_ids)

  claim if was_ready { forest.extends(old forest) and levels.is_idle() }
  claim if was_ready { is_range_of(priced, at_least, at_most, forest, result) }

  checked_between(edit forest, edit levels, priced, forest_ids, at_least, at_most, _ => {})
}

data TooManyNodes {}

// Does the same, but gives up if that would add more than `max_new_nodes` to the forest. It then
// returns none, and leaves the forest with just the nodes that it had.
pub fn limited_between<Rank: Key + Ordered + Owned>(
  edit forest: Forest<Rank>,
  edit levels: Levels,
  priced: Priced,
  forest_ids: [NodeId],
  at_least: i128?,
  at_most: i128?,
  max_new_nodes: Int,
) -> NodeId? {
  spec was_ready = can_search(old forest, old levels, priced, forest_ids)

  require max_new_nodes >= 0
  claim if was_ready { forest.extends(old forest) and levels.is_idle() }
  claim if was_ready and result is some(root) {
    is_range_of(priced, at_least, at_most, forest, root)
  }

  claim if was_ready {
    forest.size() <= old forest.size() + if result is none { 0 } else { max_new_nodes }
  }

  first_new = forest.size()
  checked_between(edit forest, edit levels, priced, forest_ids, at_least, at_most, size => {
    if size - first_new > max_new_nodes { fail TooManyNodes {} }
  }) catch _ {
    // No family has been given any of these nodes' names, so later nodes can have them.
    forest.truncate(first_new)
    return none
  }
}

// Does the work of both. `check_size` is told the forest's size as that grows, and can stop the
// work by failing, which leaves the nodes that were made for the caller to drop.
fn checked_between<Rank: Key + Ordered + Owned, E>(
  edit forest: Forest<Rank>,
  edit levels: Levels,
  priced: Priced,
  forest_ids: [NodeId],
  at_least: i128?,
  at_most: i128?,
  check_size: fn(Size) fails E,
) -> NodeId fails E {
  spec tree = priced.diagram.tree()
  spec costs = priced.costs
  spec was_ready = can_search(old forest, old levels, priced, forest_ids)

  claim if was_ready { forest.extends(old forest) and levels.is_idle() }
  claim if allows(check_size, old forest.size()) { succeeds == allows(check_size, forest.size()) }
  claim if was_ready and succeeds { is_range_of(priced, at_least, at_most, forest, result) }

  // Either bound alone might take a huge diagram.
  if at_least is some(least) and at_most is some(most) and least > most { return no_sets }

  cheap_enough = if at_most is some(most) {
    up_to(edit forest, priced, forest_ids, most, check_size)
  } else {
    forest_ids[priced.diagram.root]
  }

  too_cheap = if at_least is some(least) and least > i128.min_value() {
    up_to(edit forest, priced, forest_ids, least - 1, check_size)
  } else {
    no_sets
  }

  kept = if too_cheap == no_sets {
    cheap_enough
  } else {
    shortcuts.combined(edit forest, edit levels, :difference, cheap_enough, too_cheap)
  }

  check_size(forest.size())
  prove every set: Items {
    if was_ready {
      has(forest.tree(kept), set.ids)
        == (has(tree, set.ids) and is_between(total(set.ids, costs), at_least, at_most))
    }
  } by {
    operations.combines_at(
      :difference,
      forest.tree(cheap_enough),
      forest.tree(too_cheap),
      forest.tree(kept),
      set.ids,
    )
    if at_most is some(most) { affordable_has(tree, costs, most, set.ids) }
    if at_least is some(least) { affordable_has(tree, costs, least - 1, set.ids) }
    if has(tree, set.ids) {
      priced.has_node(priced.diagram.root)
      cheapest.none_costs_less(tree, costs, set.ids)
    }
  }

  kept
}

// Returns the family of the sets that cost at most the budget, and checks the size at each node.
// Every node that it makes is in that family's diagram, so none counts toward a limit needlessly.
fn up_to<Rank: Key + Ordered + Owned, E>(
  edit forest: Forest<Rank>,
  priced: Priced,
  forest_ids: [NodeId],
  budget: i128,
  check_size: fn(Size) fails E,
) -> NodeId fails E {
  spec was_ready = old (forest.is_valid()
    and priced.is_valid()
    and priced.diagram.is_from(forest.nodes.list, forest_ids))

  claim if was_ready { forest.extends(old forest) }
  claim if allows(check_size, old forest.size()) { succeeds == allows(check_size, forest.size()) }
  claim if was_ready and succeeds {
    result < forest.size()
      and forest.tree(result) == affordable(priced.diagram.tree(), priced.costs, budget)
  }

  dear = too_dear(priced, budget)
  if dear.is_empty() {
    return backtrack(edit forest, priced, forest_ids.map(id => some(id)), budget, check_size)
  }

  (lacking, lacking_ids) = priced.diagram.lacking(dear, forest_ids, proof_only(forest.nodes.list))
  rest = Priced(lacking, item => priced.costs[item])
  proof if was_ready {
    has_same_prices(rest, priced.costs, rest.diagram.root, budget)
  }

  backtrack(edit forest, rest, lacking_ids, budget, check_size)
}

// Returns the items that no set within the budget has.
fn too_dear(priced: Priced, budget: i128) -> Set<ItemId> {
  spec tree = priced.diagram.tree()
  spec costs = priced.costs

  claim if priced.is_valid() {
    affordable(diagram.without(tree, result), costs, budget) == affordable(tree, costs, budget)
  }

  // For each node, the least that the items on a path to it cost.
  var spent = List.filled(priced.size(), no_total), fits = List.filled(priced.costs.size, false)
  spent[priced.diagram.root] = 0
  for id in reverse 2..priced.size() {
    invariant if priced.is_valid() { Spending { priced, budget, spent, fits }.is_done_from(id) }

    node = priced.node(id)
    with_item = spent[id] + priced.cost(id)
    if with_item + priced.least[node.high] <= budget { fits[priced.positions[id]] = true }
    spent[node.low] = min(spent[node.low], spent[id])
    spent[node.high] = min(spent[node.high], with_item)
  }

  var dear = Set<ItemId>()
  for position, does_fit in fits {
    if not does_fit { dear.add(priced.costs.key_at(position)) }
  }

  proof if priced.is_valid() {
    Spending { priced, budget, spent, fits }.loses_nothing(dear, priced.diagram.root, budget)
  }

  dear
}

// Does the work of `up_to`. This keeps its own stack, since a diagram can be as deep as there are
// items.
fn backtrack<Rank: Key + Ordered + Owned, E>(
  edit forest: Forest<Rank>,
  priced: Priced,
  take forest_ids: List<NodeId?>,
  budget: i128,
  check_size: fn(Size) fails E,
) -> NodeId fails E {
  spec was_ready = old (forest.is_valid()
    and priced.is_valid()
    and priced.diagram.is_partly_from(forest.nodes.list, forest_ids))

  claim if was_ready { forest.extends(old forest) }
  claim if allows(check_size, old forest.size()) { succeeds == allows(check_size, forest.size()) }
  claim if was_ready and succeeds {
    result < forest.size()
      and forest.tree(result) == affordable(priced.diagram.tree(), priced.costs, budget)
  }

  var answers = Answers { forest_ids, most: greatest_totals(priced) }
  var waiting = List<Question>(), question = Question { id: priced.diagram.root, budget }
  proof if was_ready { answers.knows(forest, priced, question) }
  if answers.obvious(priced, question) is some(answer) { return answer.root }

  answers.found = List.filled_by(priced.size(), _ => SortedMap<i128, Answer>.new())
  first_new = forest.size()
  loop {
    invariant if was_ready { forest.extends(old forest) }
    invariant if was_ready { answers.are_sound(forest, priced) }
    invariant if was_ready {
      (waiting.first() else question) == Question { id: priced.diagram.root, budget }
    }

    invariant if was_ready {
      question.id >= 2 and every other in waiting { other.id >= 2 }
    }

    (node, cost) = (priced.node(question.id), priced.cost(question.id))
    proof if was_ready { priced.has_node(question.id) }
    without = Question { id: node.low, budget: question.budget }
    low = answers.known(priced, without) else {
      waiting.push(replace(edit question, without))
      continue
    }

    with_item = Question { id: node.high, budget: question.budget - cost }
    high = answers.known(priced, with_item) else {
      waiting.push(replace(edit question, with_item))
      continue
    }

    proof if was_ready {
      answers.knows(forest, priced, without)
      answers.knows(forest, priced, with_item)
    }

    spec (earlier, before) = (forest, answers)
    root = forest.branch(node.item, low.root, high.root)
    check_size(forest.size())
    answer = Answer { from: max(low.from, high.from + cost), to: min(low.to, high.to + cost), root }
    _ = answers.found[question.id].put(answer.to, answer)
    answers.newest = (question, answer)
    proof if was_ready {
      joins_answers(
        priced.tree(question.id),
        priced.costs,
        low,
        earlier.tree(low.root),
        high,
        earlier.tree(high.root),
        answer,
      )
      before.stay_sound(earlier, forest, priced)
    }

    question = waiting.pop() else {
      forest.note_whole(first_new)
      return root
    }
  }
}

// Returns the answer if it's obvious, or has been worked out already.
inline fn Answers.known(self, priced: Priced, question: Question) -> Answer? {
  if @newest is some((asked, answer)) and asked == question { return answer }
  @obvious(priced, question) else look_up(@found[question.id], question.budget)
}

// Returns the answer if the budget affords none of the sets, or all of them.
inline fn Answers.obvious(self, priced: Priced, question: Question) -> Answer? {
  Question { id, budget } = question
  if id == no_sets {
    return Answer { from: -past_any_total, to: past_any_total, root: no_sets }
  }

  if budget < priced.least[id] {
    return Answer { from: -past_any_total, to: priced.least[id] - 1, root: no_sets }
  }

  // Every set is affordable. But if dear items were left out below this node, the forest may not
  // have what's left, and the search has to make it.
  if budget >= @most[id] and @forest_ids[id] is some(root) {
    return Answer { from: @most[id], to: past_any_total, root }
  }

  none
}

inline fn look_up(found: SortedMap<i128, Answer>, budget: i128) -> Answer? {
  claim if found.is_valid() and result is some(answer) {
    answer.from <= budget
      and any entry in found.entries() { entry.value == answer and budget <= entry.key }
  }

  var later = found.iter().at_least(budget)
  entry = try later.next()
  if entry.value.from <= budget { entry.value } else { none }
}

fn greatest_totals(priced: Priced) -> List<i128> {
  claim if priced.is_valid() { are_greatest(priced, result, priced.size()) }

  var most = List.filled(priced.size(), i128(0))
  for id in 2..priced.size() {
    // A node's children come before it, so theirs are known by now.
    invariant if priced.is_valid() { are_greatest(priced, most, id) }

    node = priced.node(id)
    with_item = most[node.high] + priced.cost(id)
    most[id] = if node.low == no_sets { with_item } else { max(most[node.low], with_item) }
  }

  most
}

// The claims above are written in these terms.

pub spec fn can_search<Rank: Key + Ordered + Owned>(
  forest: Forest<Rank>,
  levels: Levels,
  priced: Priced,
  forest_ids: [NodeId],
) -> Bool {
  forest.is_valid()
    and levels.is_idle()
    and priced.is_valid()
    and priced.diagram.is_from(forest.nodes.list, forest_ids)
    and prices_all(priced.diagram.tree(), priced.costs)
}

spec fn allows<E>(check_size: fn(Size) fails E, size: Size) -> Bool { check_size(size) returns _ }

pub spec fn is_range_of<Rank: Key + Ordered + Owned>(
  priced: Priced,
  at_least: i128?,
  at_most: i128?,
  forest: Forest<Rank>,
  root: NodeId,
) -> Bool {
  root < forest.size()
    and is_price_range(priced.diagram.tree(), priced.costs, at_least, at_most, forest.tree(root))
}

// Every item of every member has a cost, and `kept` has just the members whose totals are in range.
pub spec fn is_price_range(
  tree: Tree,
  costs: Map<ItemId, Int>,
  at_least: i128?,
  at_most: i128?,
  kept: Tree,
) -> Bool {
  opaque

  prices_all(tree, costs) and every set: Items {
    has(kept, set.ids)
      == (has(tree, set.ids) and is_between(total(set.ids, costs), at_least, at_most))
  }
}

spec fn is_between(amount: Int, at_least: i128?, at_most: i128?) -> Bool {
  (if at_least is some(least) { least <= amount }) and if at_most is some(most) { amount <= most }
}
