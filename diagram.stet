// One family's nodes, copied out of the forest. That's for the queries that go through them several
// times, and for the counts and totals that are too large for the quick ones.

import ./forest { Forest, renumbering_keeps_trees, tree_of, trees_stay }
import ./meaning { Tree, branched, is_unambiguous, may_begin, mentions, repeats_first }
import ./nodes {
  ItemId, Node, NodeId, Nodes, empty_set, is_well_linked, no_sets, renumbering_is_sound,
}

part proofs/diagram

// A node's id is its position in the list. The terminals come first, and children come before their
// parents.
pub type Diagram {
  pub readonly nodes: List<Node>,
  pub readonly root: NodeId,
  // A node that `lacking` changed has `no_sets` here, since the forest may not have it.
  pub readonly forest_ids: List<NodeId>,
}

pub spec fn Diagram.tree(self) -> Tree { tree_of(@nodes, @root) }

pub spec fn Diagram.is_valid(self) -> Bool {
  is_well_linked(@nodes)
    and @root < @nodes.size
    and every id in 0..@nodes.size { is_well_formed(tree_of(@nodes, id)) }
}

spec fn is_well_formed(tree: Tree) -> Bool { is_unambiguous(tree) and not repeats_first(tree) }

// The list has each of its nodes, by the id in `forest_ids`.
pub spec fn Diagram.is_from(self, list: [Node]) -> Bool {
  @forest_ids.size == @nodes.size and every id, original in @forest_ids {
    original < list.size and tree_of(list, original) == tree_of(@nodes, id)
  }
}

pub spec fn Diagram.is_partly_from(self, list: [Node]) -> Bool {
  @forest_ids.size == @nodes.size and every id, original in @forest_ids {
    (id >= 2 and original == no_sets)
      or (original < list.size and tree_of(list, original) == tree_of(@nodes, id))
  }
}

pub simd fn Diagram.new<Rank: Key + Ordered + Owned>(
  forest: Forest<Rank>,
  root: NodeId,
) -> Diagram {
  spec was_ready = forest.is_valid() and root < forest.size()

  claim if was_ready { result.is_valid() and result.tree() == forest.tree(root) }
  claim if was_ready { result.is_from(forest.nodes.list) }

  list = forest.nodes.list[..]
  reach = forest.reach(root)
  ids = reach.ids()
  var nodes = ids.map(id => list[id])
  reach.renumber(edit nodes, ids, proof_only(list))
  position = ids.partition_point(id => id < root)
  proof if was_ready {
    renumbering_keeps_trees(list, nodes, ids)
    prove every id in 0..nodes.size { is_well_formed(tree_of(nodes, id)) } by {
      forest.is_fit_for_queries(ids[id])
      forest.reduces(ids[id])
      meaning.cannot_repeat(forest.order.ranks, tree_of(nodes, id))
    }
  }

  Diagram { nodes, root: NodeId(position), forest_ids: ids }
}

// Returns the diagram of the sets that have none of these items, and adds nothing to the forest.
// Nodes that differed only by those items become one. Some may be left that the root doesn't lead
// to.
pub fn Diagram.lacking(self, items: Set<ItemId>, list: ProofOnly<List<Node>>) -> Diagram {
  spec was_ready = @is_valid() and @is_from(list)

  claim if was_ready { result.is_valid() and result.is_partly_from(list) }
  claim if was_ready { result.tree() == without(@tree(), items) }

  var kept = Nodes(), images: List<NodeId> = [no_sets, empty_set]
  var forest_ids: List<NodeId> = [no_sets, empty_set]
  for id in 2..@nodes.size {
    spec so_far = Diagram { nodes: kept.list, root: no_sets, forest_ids }

    invariant if was_ready {
      kept.is_sound() and so_far.is_valid() and so_far.is_partly_from(list)
    }

    invariant if was_ready {
      images.size == id and every done, image in images {
        image < kept.list.size
          and tree_of(kept.list, image) == without(tree_of(@nodes, done), items)
      }
    }

    Node { item, low, high } = @nodes[id]
    if items.has(item) {
      images.push(images[low])
      continue
    }

    spec earlier = kept.list
    image = kept.branch(item, images[low], images[high])
    proof if was_ready {
      trees_stay(earlier, kept.list)
      stays_well_formed(tree_of(@nodes, id), items)
      prove tree_of(kept.list, image) == without(tree_of(@nodes, id), items)
    }

    images.push(image)
    forest_ids.grow_to(kept.list.size, no_sets)

    // A node whose children are unchanged is still the forest's.
    if forest_ids[images[low]] == @forest_ids[low]
        and forest_ids[images[high]] == @forest_ids[high] {
      forest_ids[image] = @forest_ids[id]
    }
  }

  Diagram { nodes: kept.list, root: images[@root], forest_ids }
}

pub spec fn without(tree: Tree, items: Set<ItemId>) -> Tree {
  :fork(item, low, high) = tree else return tree
  if items.has(item) {
    without(low, items)
  } else {
    branched(item, without(low, items), without(high, items))
  }
}
