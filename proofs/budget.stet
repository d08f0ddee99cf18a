part of budget

spec fn affordable(tree: Tree, costs: Map<ItemId, Int>, budget: Int) -> Tree {
  match tree {
    :no_sets => :no_sets
    :empty_set => if budget >= 0 { :empty_set } else { :no_sets }
    :fork(item, low, high) => branched(
      item,
      affordable(low, costs, budget),
      affordable(high, costs, budget - (costs.get(item) else 0)),
    )
  }
}

proof fn affordable_has(tree: Tree, costs: Map<ItemId, Int>, budget: Int, set: [ItemId]) {
  require is_unambiguous(tree)
  claim has(affordable(tree, costs, budget), set)
    == (has(tree, set) and total(set, costs) <= budget)

  if tree is :fork(item, low, high) {
    affordable_has(low, costs, budget, set)
    meaning.low_sets_are_members(tree, set)
    if begins_with(set, item) {
      affordable_has(high, costs, budget - (costs.get(item) else 0), set[1..])
    }
  }
}

spec fn greatest_total(tree: Tree, costs: Map<ItemId, Int>) -> Int {
  :fork(item, low, high) = tree else return 0
  with_item = greatest_total(high, costs) + (costs.get(item) else 0)
  if low is :no_sets { with_item } else { max(greatest_total(low, costs), with_item) }
}

spec fn are_greatest(priced: Priced, most: [i128], end: Int) -> Bool {
  most.size == priced.size()
    and end <= most.size
    and every id in 1..end { most[id] == greatest_total(priced.tree(id), priced.costs) }
}

proof fn affords_none(tree: Tree, costs: Map<ItemId, Int>, budget: Int) {
  require budget < least_total(tree, costs)
  claim affordable(tree, costs, budget) is :no_sets

  if tree is :fork(item, low, high) {
    if low is not :no_sets { affords_none(low, costs, budget) }
    affords_none(high, costs, budget - (costs.get(item) else 0))
  }
}

proof fn affords_all(tree: Tree, costs: Map<ItemId, Int>, budget: Int) {
  require is_unambiguous(tree), budget >= greatest_total(tree, costs)
  claim affordable(tree, costs, budget) == tree

  if tree is :fork(item, low, high) {
    if low is not :no_sets { affords_all(low, costs, budget) }
    affords_all(high, costs, budget - (costs.get(item) else 0))
  }
}

// The sweep that finds the items that are too dear.
spec data Spending { priced: Priced, budget: Int, spent: List<i128>, fits: List<Bool> }

spec fn Spending.is_right_at(self, id: Int) -> Bool {
  node = @priced.diagram.nodes.get(id) else return false
  spent = @spent.get(id) else return false
  with_item = spent + (@priced.costs.get(node.item) else 0)
  (@spent.get(node.low) else 0) <= spent
    and (@spent.get(node.high) else 0) <= with_item
    and (@fits.get(@priced.positions.get(id) else 0) == true
      or with_item + (@priced.least.get(node.high) else 0) > @budget)
}

spec fn Spending.is_done_from(self, from: Int) -> Bool {
  @spent.size == @priced.size()
    and @fits.size == @priced.costs.size
    and (@spent.get(@priced.diagram.root) else 0) <= 0
    and every id in max(from, 2)..@spent.size { @is_right_at(id) }
}

// No path to a node leaves enough for a set with one of the dear items.
proof fn Spending.loses_nothing(self, dear: Set<ItemId>, id: Int, left: Int) {
  spec (tree, costs) = (@priced.tree(id), @priced.costs)

  require @priced.is_valid(), @is_done_from(2), 0 <= id < @spent.size
  require left <= @budget - @spent[id]
  require every position in 0..@fits.size {
    if dear.has(costs.key_at(position)) { not @fits[position] }
  }

  claim affordable(diagram.without(tree, dear), costs, left) == affordable(tree, costs, left)

  decreases id

  if id >= 2 {
    node = @priced.diagram.nodes[id]
    after_item = left - (costs.get(node.item) else 0)
    @loses_nothing(dear, node.low, left)
    @loses_nothing(dear, node.high, after_item)

    // What's left after a dear item is less than any set of its high child costs.
    if dear.has(node.item) {
      @priced.has_node(node.high)
      affords_none(@priced.tree(node.high), costs, after_item)
    }
  }
}

proof fn has_same_prices(priced: Priced, costs: Map<ItemId, Int>, id: Int, budget: Int) {
  require priced.is_valid(), 0 <= id < priced.size()
  require every item, cost in priced.costs { costs.get(item) == cost }
  claim affordable(priced.tree(id), priced.costs, budget)
    == affordable(priced.tree(id), costs, budget)
  decreases id

  if id >= 2 {
    node = priced.diagram.nodes[id]
    has_same_prices(priced, costs, node.low, budget)
    has_same_prices(priced, costs, node.high, budget - (costs.get(node.item) else 0))
  }
}

// Each budget of the answer's span leaves just `kept` of the tree.
spec fn Answer.leaves(self, tree: Tree, costs: Map<ItemId, Int>, kept: Tree) -> Bool {
  opaque

  every budget in @from..@to + 1 { affordable(tree, costs, budget) == kept }
}

proof fn joins_answers(
  tree: Tree,
  costs: Map<ItemId, Int>,
  low: Answer,
  low_kept: Tree,
  high: Answer,
  high_kept: Tree,
  answer: Answer,
) {
  require tree is :fork(item, without, with_item)
    and low.leaves(without, costs, low_kept)
    and high.leaves(with_item, costs, high_kept)
    and costs.get(item) is some(cost)
    and answer.from == max(low.from, high.from + cost)
    and answer.to == min(low.to, high.to + cost)
  claim tree is :fork(item, _, _)
    and answer.leaves(tree, costs, branched(item, low_kept, high_kept))
}

spec fn Answer.is_for<Rank: Key + Ordered + Owned>(
  self,
  forest: Forest<Rank>,
  priced: Priced,
  id: Int,
) -> Bool {
  @root < forest.size() and @leaves(priced.tree(id), priced.costs, forest.tree(@root))
}

spec fn Answers.are_sound<Rank: Key + Ordered + Owned>(
  self,
  forest: Forest<Rank>,
  priced: Priced,
) -> Bool {
  priced.diagram.is_partly_from(forest.nodes.list, @forest_ids)
    and are_greatest(priced, @most, priced.size())
    and (if @newest is some((asked, answer)) {
      answer.is_for(forest, priced, asked.id)
        and forest.tree(answer.root)
          == affordable(priced.tree(asked.id), priced.costs, asked.budget)
    })
    and every id, found in @found {
      found.is_valid() and every entry in found.entries() {
        entry.key == entry.value.to and entry.value.is_for(forest, priced, id)
      }
    }
}

proof fn Answers.stay_sound<Rank: Key + Ordered + Owned>(
  self,
  earlier: Forest<Rank>,
  forest: Forest<Rank>,
  priced: Priced,
) {
  require @are_sound(earlier, priced), forest.extends(earlier)
  claim @are_sound(forest, priced)
}

proof fn Answers.knows<Rank: Key + Ordered + Owned>(
  self,
  forest: Forest<Rank>,
  priced: Priced,
  question: Question,
) {
  spec (id, costs) = (question.id, priced.costs)
  spec tree = priced.tree(id)

  require forest.is_valid(), priced.is_valid(), @are_sound(forest, priced), id < priced.size()

  claim if @known(priced, question) is some(answer) {
    answer.is_for(forest, priced, id)
      and forest.tree(answer.root) == affordable(tree, costs, question.budget)
  }

  if @known(priced, question) is some(answer) {
    if id == no_sets {
      // No budget leaves anything of a family with no sets.
      prove answer.leaves(tree, costs, :no_sets)
    } else if question.budget < priced.least[id] {
      priced.has_node(id)
      affords_none(tree, costs, question.budget)
    } else if question.budget >= @most[id] {
      affords_all(tree, costs, question.budget)
    }
  }
}
