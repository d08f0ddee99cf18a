part of traversal

// The tree's sets in order, each with the prefix in front.
spec fn listing(prefix: [ItemId], tree: Tree) -> [Items] {
  claim result.size == counting.size_of(tree)

  match tree {
    :no_sets => []
    :empty_set => [Items { ids: prefix }]
    :fork(item, low, high) => listing(prefix, low) + listing(prefix + [item], high)
  }
}

proof fn lists_in_order(prefix: [ItemId], tree: Tree) {
  claim every index, set in listing(prefix, tree) {
    set.ids == prefix + counting.set_at(tree, index)
  }

  if tree is :fork(item, low, high) {
    lists_in_order(prefix, low)
    lists_in_order(prefix + [item], high)
  }
}

spec fn sets_at<Rank: Key + Ordered + Owned>(forest: Forest<Rank>, branches: [Branch]) -> [Items] {
  branch = branches.last() else return []
  listing(branch.prefix, forest.tree(branch.id)) + sets_at(forest, branches[..branches.size - 1])
}

spec fn are_on_path<Rank: Key + Ordered + Owned>(
  forest: Forest<Rank>,
  path: [ItemId],
  branches: [Branch],
) -> Bool {
  every at, branch in branches {
    no_sets < branch.id < forest.size()
      and branch.depth <= path.size
      and branch.prefix
        == path[..branch.depth] + (if branch.item is some(item) { [item] } else { [] })
      and every earlier in 0..at { branches[earlier].depth <= branch.depth }
  }
}
