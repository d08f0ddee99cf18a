// One family's nodes, copied out of the forest. That's for the queries that go through them several
// times, and for the counts and totals that are too large for the quick ones.

import ./forest { Forest, renumbering_keeps_trees, tree_of, trees_stay }
import ./meaning { Tree, branched, is_unambiguous, may_begin, mentions, repeats_first }
import ./nodes { ItemId, Node, NodeId, Nodes, empty_set, is_well_linked, no_sets }

part proofs/diagram

// A node's id is its position in the list. The terminals come first, children come before their
// parents, and the root leads to every node but the terminals.
pub type Diagram { pub readonly nodes: List<Node>, pub readonly root: NodeId }

pub spec fn Diagram.tree(self) -> Tree { tree_of(@nodes, @root) }

pub spec fn Diagram.is_valid(self) -> Bool {
  is_well_linked(@nodes)
    and @root < @nodes.size
    and every id in 0..@nodes.size { is_well_formed(tree_of(@nodes, id)) }
}

spec fn is_well_formed(tree: Tree) -> Bool { is_unambiguous(tree) and not repeats_first(tree) }

// The list has each of the diagram's nodes, by these ids.
pub spec fn Diagram.is_from(self, list: [Node], ids: [NodeId]) -> Bool {
  ids.size == @nodes.size and every id, original in ids {
    original < list.size and tree_of(list, original) == tree_of(@nodes, id)
  }
}

// The list has each node for which there's an id, and the terminals have theirs.
pub spec fn Diagram.is_partly_from(self, list: [Node], ids: [NodeId?]) -> Bool {
  ids.size == @nodes.size and every id, known in ids {
    if known is some(original) {
      original < list.size and tree_of(list, original) == tree_of(@nodes, id)
    } else {
      id >= 2
    }
  }
}

pub fn Diagram.new<Rank: Key + Ordered + Owned>(forest: Forest<Rank>, root: NodeId) -> Diagram {
  claim if forest.is_valid() and root < forest.size() {
    result.is_valid() and result.tree() == forest.tree(root)
  }

  (diagram, _) = copy_with_ids(forest, root)
  diagram
}

// Returns a family's diagram, and the id that the forest has for each of its nodes.
pub simd fn copy_with_ids<Rank: Key + Ordered + Owned>(
  forest: Forest<Rank>,
  root: NodeId,
) -> (Diagram, List<NodeId>) {
  spec was_ready = forest.is_valid() and root < forest.size()

  claim if was_ready { result.0.is_valid() and result.0.tree() == forest.tree(root) }
  claim if was_ready { result.0.is_from(forest.nodes.list, result.1) }

  list = forest.nodes.list[..]
  reach = forest.reach(root)
  ids = reach.ids()
  var nodes = ids.map(id => list[id])
  reach.renumber(edit nodes, ids, proof_only(list))
  position = ids.partition_point(id => id < root)
  proof if was_ready {
    renumbering_keeps_trees(list, nodes, ids)
    prove every id in 0..nodes.size { is_well_formed(tree_of(nodes, id)) } by {
      forest.is_fit_for_queries(ids[id])
      forest.reduces(ids[id])
      meaning.cannot_repeat(forest.order.ranks, tree_of(nodes, id))
    }
  }

  (Diagram { nodes, root: NodeId(position) }, ids)
}

// What becomes of a node when some items are left out. It's `cut_off` if every path to it has one
// of those, and `bypassed` if its own item is one.
type Fate = cut_off | bypassed | kept

// Returns the diagram of the sets that have none of these items, and adds nothing to the forest.
// Nodes that differed only by those items become one. This also returns the forest's id for each
// node that's unchanged, and none for the others, which the forest may not have.
pub fn Diagram.lacking(
  self,
  items: Set<ItemId>,
  forest_ids: [NodeId],
  list: ProofOnly<List<Node>>,
) -> (Diagram, List<NodeId?>) {
  spec was_ready = @is_valid() and @is_from(list, forest_ids)

  claim if was_ready {
    result.0.is_valid() and result.0.is_partly_from(list, result.1)
  }

  claim if was_ready { result.0.tree() == without(@tree(), items) }

  fates = @fates(items)
  var kept = Nodes(), kept_ids: List<NodeId?> = [no_sets, empty_set]
  var images = List.filled(@nodes.size, no_sets)
  images[empty_set] = empty_set
  for id in 2..@nodes.size {
    spec so_far = Diagram { nodes: kept.list, root: no_sets }

    invariant if was_ready {
      kept.is_sound() and so_far.is_valid() and so_far.is_partly_from(list, kept_ids)
    }

    invariant if was_ready {
      every done in 0..id {
        if done < 2 or fates[done] is not :cut_off {
          images[done] < kept.list.size
            and tree_of(kept.list, images[done]) == without(tree_of(@nodes, done), items)
        }
      }
    }

    if fates[id] is :cut_off { continue }

    Node { item, low, high } = @nodes[id]
    if fates[id] is :bypassed {
      images[id] = images[low]
      continue
    }

    spec earlier = kept.list
    image = kept.branch(item, images[low], images[high])
    proof if was_ready {
      trees_stay(earlier, kept.list)
      stays_well_formed(tree_of(@nodes, id), items)
      prove tree_of(kept.list, image) == without(tree_of(@nodes, id), items)
    }

    images[id] = image
    if image == kept_ids.size { kept_ids.push(none) }

    // A node whose children are unchanged is still the forest's.
    if kept_ids[images[low]] == forest_ids[low] and kept_ids[images[high]] == forest_ids[high] {
      kept_ids[image] = forest_ids[id]
    }
  }

  (Diagram { nodes: kept.list, root: images[@root] }, kept_ids)
}

fn Diagram.fates(self, items: Set<ItemId>) -> List<Fate> {
  claim if @is_valid() { @has_fates_from(2, items, result) }

  var fates = List.filled(@nodes.size, Fate.cut_off)
  fates[@root] = :kept
  for id in reverse 2..@nodes.size {
    if fates[id] is :cut_off { continue }

    node = @nodes[id]
    fates[node.low] = :kept
    if items.has(node.item) { fates[id] = :bypassed } else { fates[node.high] = :kept }
  }

  fates
}

pub spec fn without(tree: Tree, items: Set<ItemId>) -> Tree {
  :fork(item, low, high) = tree else return tree
  if items.has(item) {
    without(low, items)
  } else {
    branched(item, without(low, items), without(high, items))
  }
}
