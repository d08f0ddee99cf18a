// Unites many families. Merging them in pairs keeps the work near n log n, where adding one at a
// time could take n^2.

import ./forest { Forest }
import ./levels { Levels }
import ./meaning { Items, Tree, has }
import ./nodes { ItemId, NodeId, no_sets }
import ./operations { combines }
import ./shortcuts

pub fn unite<Rank: Key + Ordered + Owned>(
  edit forest: Forest<Rank>,
  edit levels: Levels,
  roots: [NodeId],
) -> NodeId {
  spec was_ready = can_unite(old forest, old levels, roots)

  claim if was_ready {
    forest.extends(old forest) and levels.is_idle() and result < forest.size()
  }

  claim if was_ready {
    every set: Items {
      has(forest.tree(result), set.ids) == is_in_any(old forest, roots, set.ids)
    }
  }

  var left = copy roots
  while left.size > 1 {
    invariant if was_ready {
      forest.extends(old forest) and can_unite(forest, levels, left)
    }

    invariant if was_ready {
      every set: Items {
        is_in_any(forest, left, set.ids) == is_in_any(old forest, roots, set.ids)
      }
    }

    left = unite_pairs(edit forest, edit levels, left)
  }

  left.first() else no_sets
}

fn unite_pairs<Rank: Key + Ordered + Owned>(
  edit forest: Forest<Rank>,
  edit levels: Levels,
  roots: [NodeId],
) -> List<NodeId> {
  spec was_ready = can_unite(old forest, old levels, roots)

  claim if was_ready {
    forest.extends(old forest) and can_unite(forest, levels, result)
  }

  claim every set: Items {
    if was_ready {
      is_in_any(forest, result, set.ids) == is_in_any(old forest, roots, set.ids)
    }
  } by {
    pairs_have_all(old forest, roots, forest, result, set.ids)
  }

  var merged = List<NodeId>()
  for at in 0..roots.size.ceil_div(2) {
    invariant if was_ready {
      forest.extends(old forest) and can_unite(forest, levels, merged) and merged.size == at
    }

    invariant if was_ready {
      every done, root in merged { unites_pair(old forest, roots, done, forest.tree(root)) }
    }

    (a, b) = (roots[2 * at], roots.get(2 * at + 1) else no_sets)
    merged.push(shortcuts.combined(edit forest, edit levels, :union, a, b))
  }

  merged
}

// The claims above are written in these terms.

pub spec fn can_unite<Rank: Key + Ordered + Owned>(
  forest: Forest<Rank>,
  levels: Levels,
  roots: [NodeId],
) -> Bool {
  forest.is_valid() and levels.is_idle() and every root in roots { root < forest.size() }
}

pub spec fn is_in_any<Rank: Key + Ordered + Owned>(
  forest: Forest<Rank>,
  roots: [NodeId],
  set: [ItemId],
) -> Bool {
  any root in roots { has(forest.tree(root), set) }
}

spec fn unites_pair<Rank: Key + Ordered + Owned>(
  forest: Forest<Rank>,
  roots: [NodeId],
  at: Int,
  union: Tree,
) -> Bool {
  (a, b) = (roots.get(2 * at) else no_sets, roots.get(2 * at + 1) else no_sets)
  combines(:union, forest.tree(a), forest.tree(b), union)
}

proof fn pairs_have_all<Rank: Key + Ordered + Owned>(
  earlier: Forest<Rank>,
  roots: [NodeId],
  forest: Forest<Rank>,
  merged: [NodeId],
  set: [ItemId],
) {
  require merged.size == (roots.size + 1) / 2
  require every at, root in merged { unites_pair(earlier, roots, at, forest.tree(root)) }
  claim is_in_any(forest, merged, set) == is_in_any(earlier, roots, set)
}
