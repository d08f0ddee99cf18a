// Unites every set of one family with every set of another.

import ./forest { Forest }
import ./join_unions { Unions }
import ./meaning { Items, Tree, begins_with, branched, has, is_reduced, starts_after }
import ./nodes { ItemId, NodeId, empty_set, no_sets }
import ./operations { Pair, Split, combines, divides, split }

part proofs/join

// Replaces each of `lefts` with its join with `right`. They share their caches.
pub fn join_each<Rank: Key + Ordered + Owned>(
  edit forest: Forest<Rank>,
  edit lefts: [NodeId],
  right: NodeId,
) {
  spec was_ready = old (forest.is_valid()
    and right < forest.size()
    and every left in lefts { left < forest.size() })

  claim if was_ready { forest.extends(old forest) }
  claim if was_ready {
    every at, left in old lefts {
      lefts[at] < forest.size()
        and joins(forest.tree(left), forest.tree(right), forest.tree(lefts[at]))
    }
  }

  var answers = Map<Pair, NodeId>(), unions = Unions()
  for at in 0..lefts.size {
    lefts[at] = join(edit forest, edit answers, edit unions, lefts[at], right)
  }
}

// This keeps its own stack, as Unions does.
fn join<Rank: Key + Ordered + Owned>(
  edit forest: Forest<Rank>,
  edit answers: Map<Pair, NodeId>,
  edit unions: Unions,
  left: NodeId,
  right: NodeId,
) -> NodeId {
  spec was_ready = old (is_ready(forest, answers, unions))

  require left < forest.size() and right < forest.size()
  claim if was_ready { forest.extends(old forest) }
  claim if was_ready { is_ready(forest, answers, unions) and result < forest.size() }
  claim if was_ready {
    joins((old forest).tree(left), (old forest).tree(right), forest.tree(result))
  }

  var waiting = List<Pair>(), pair = Pair { left, right }
  proof if was_ready { knows(forest, answers, pair) }
  if known(answers, pair) is some(answer) { return answer }
  loop {
    invariant if was_ready { forest.extends(old forest) }
    invariant if was_ready { is_ready(forest, answers, unions) }
    invariant if was_ready { (waiting.first() else pair) == Pair { left, right } }

    parts = split(forest, pair)

    // A united set lacks the item if both of its halves do, and has it in the other three cases.
    needed = [
      parts.low,
      Pair { left: parts.high.left, right: parts.low.right },
      Pair { left: parts.low.left, right: parts.high.right },
      parts.high,
    ]

    var joined = [no_sets; 4], found = 0
    while found < 4 and known(answers, needed[found]) is some(answer) {
      invariant if was_ready { 0 <= found <= 4 }

      joined[found] = answer
      found += 1
    }

    if found < 4 {
      waiting.push(replace(edit pair, needed[found]))
      continue
    }

    [in_neither, in_left, in_right, in_both] = joined
    proof if was_ready {
      stays_after(forest, parts.item, needed[0], in_neither)
      stays_after(forest, parts.item, needed[1], in_left)
      stays_after(forest, parts.item, needed[2], in_right)
      stays_after(forest, parts.item, needed[3], in_both)
    }

    in_one = unions.unite(edit forest, in_left, in_right)
    proof if was_ready {
      operations.stays_after(
        forest,
        :union,
        parts.item,
        Pair { left: in_left, right: in_right },
        in_one,
      )
    }

    high = unions.unite(edit forest, in_one, in_both)
    proof if was_ready {
      operations.stays_after(
        forest,
        :union,
        parts.item,
        Pair { left: in_one, right: in_both },
        high,
      )
    }

    proof if was_ready { join_branches(forest, pair, parts, joined, in_one, high) }
    answer = forest.branch(parts.item, in_neither, high)
    answers[pair] = answer
    pair = waiting.pop() else return answer
  }
}

// Returns the join of a pair if it's obvious, or has been worked out already.
fn known(answers: Map<Pair, NodeId>, pair: Pair) -> NodeId? {
  Pair { left, right } = pair
  if left == no_sets or right == no_sets { return no_sets }
  if left == empty_set { return right }
  if right == empty_set { return left }
  answers.get(pair)
}

// The claims above are written in these terms.

// Every set of the answer unites a set of `a` with a set of `b`, and no such union is missing.
pub spec fn joins(a: Tree, b: Tree, answer: Tree) -> Bool {
  opaque

  (every set: Items {
    if has(answer, set.ids) { is_union_from(a, b, set.ids) }
  })
    and every x: Items, y: Items {
      if has(a, x.ids) and has(b, y.ids) { has_union(answer, x.ids, y.ids) }
    }
}

pub spec fn is_union_from(a: Tree, b: Tree, set: [ItemId]) -> Bool {
  any x: Items, y: Items {
    has(a, x.ids) and has(b, y.ids) and unites(set, x.ids, y.ids)
  }
}

pub spec fn has_union(tree: Tree, x: [ItemId], y: [ItemId]) -> Bool {
  any set: Items { has(tree, set.ids) and unites(set.ids, x, y) }
}

pub spec fn unites(set: [ItemId], x: [ItemId], y: [ItemId]) -> Bool {
  opaque

  every item: ItemId { set.has(item) == (x.has(item) or y.has(item)) }
}
