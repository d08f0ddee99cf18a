// Goes through a diagram's sets one at a time. At each node, those that lack its item come first.

import ./counting { set_at, size_of }
import ./forest { Forest }
import ./meaning { Items, Tree }
import ./nodes { ItemId, NodeId, is_terminal, no_sets }

part proofs/traversal

// `path` has the items of the latest set. Every call on one has to be given the same forest.
pub type Traversal { pub readonly path: List<ItemId>, branches: List<Branch> }

// The sets below `id` are still to come. They begin with `depth` items of the path, and then
// `item`, which together are the prefix.
type Branch { id: NodeId, depth: Size = 0, item: ItemId? = none, prefix: ProofOnly<List<ItemId>> }

pub fn Traversal.new<Rank: Key + Ordered + Owned>(forest: Forest<Rank>, root: NodeId) -> Traversal {
  spec was_ready = forest.is_valid() and root < forest.size()

  claim if was_ready {
    result.is_in(forest) and result.to_come(forest).size == size_of(forest.tree(root))
  }

  claim if was_ready {
    every index, set in result.to_come(forest) { set.ids == set_at(forest.tree(root), index) }
  }

  whole = Branch { id: root, prefix: proof_only([]) }
  proof if was_ready { lists_in_order([], forest.tree(root)) }
  Traversal { path: [], branches: if root == no_sets { [] } else { [whole] } }
}

// Puts the next set in `path`, or returns false if there are no more.
pub inline fn Traversal.advance<Rank: Key + Ordered + Owned>(
  edit self,
  forest: Forest<Rank>,
) -> Bool {
  spec was_ready = forest.is_valid() and (old self).is_in(forest)
  spec to_come = (old self).to_come(forest)

  claim if was_ready { @is_in(forest) and result == (to_come.size > 0) }
  claim if was_ready and result {
    to_come.first() is some(set) and @path == set.ids and @to_come(forest) == to_come[1..]
  }

  branch = @branches.pop() else return false
  @path.truncate(branch.depth)
  if branch.item is some(item) { @path.push(item) }
  var id = branch.id
  while not is_terminal(id) {
    invariant if was_ready { @is_in(forest) and no_sets < id < forest.size() }
    invariant if was_ready {
      listing(@path, forest.tree(id)) + @to_come(forest) == to_come
    }

    node = forest.node(id)
    if node.low == no_sets {
      @path.push(node.item)
      id = node.high
    } else {
      prefix: ProofOnly<List<ItemId>> = proof_only(@path + [node.item])
      @branches.push(Branch { id: node.high, depth: @path.size, item: node.item, prefix })
      id = node.low
    }
  }

  true
}

// The claims above are written in these terms.

pub spec fn Traversal.is_in<Rank: Key + Ordered + Owned>(self, forest: Forest<Rank>) -> Bool {
  are_on_path(forest, @path, @branches)
}

pub spec fn Traversal.to_come<Rank: Key + Ordered + Owned>(self, forest: Forest<Rank>) -> [Items] {
  sets_at(forest, @branches)
}
