// Rebuilds the top of one diagram by a rule for each item, in two sweeps and with no cache.

import ./forest { Forest }
import ./nodes { ItemId, Node, NodeId, empty_set, no_item, no_sets }
import ./reach { Children, Reach }

// What becomes of an item's nodes.
pub data Rule {
  keeps_low: Bool = true,
  keeps_high: Bool = true,
  // Sets that go past this item without having it are dropped.
  due: ItemId = no_item,
  // These nodes aren't rebuilt, but are swapped for what the caller says.
  is_boundary: Bool = false,
}

pub const boundary = Rule { keeps_low: false, keeps_high: false, is_boundary: true }

// Returns the family's sets that have all of these items, which have to be in order.
pub fn containing<Rank: Key + Ordered + Owned>(
  edit forest: Forest<Rank>,
  root: NodeId,
  items: [ItemId],
) -> NodeId {
  first = items.first() else return root
  if forest.order.is_before(first, forest.nodes.list[root].item) { return no_sets }

  rebuild(edit forest, root, items, unchanged, (item, before) => {
    next = items.get(before) else return boundary
    if next == item {
      Rule { keeps_low: false, due: items.get(before + 1) else no_item }
    } else {
      Rule { due: next }
    }
  })
}

// Returns the family's sets that have none of these items, which have to be in order.
pub fn lacking<Rank: Key + Ordered + Owned>(
  edit forest: Forest<Rank>,
  root: NodeId,
  items: [ItemId],
) -> NodeId {
  rebuild(edit forest, root, items, unchanged, (item, before) => {
    if items.get(before) is some(next) { Rule { keeps_high: next != item } } else { boundary }
  })
}

fn unchanged<Rank: Key + Ordered + Owned>(edit _forest: Forest<Rank>, edit _ids: [NodeId]) {}

// `rule_for` is given an item, and how many of the `landmarks`, which have to be in order, come
// before it. `swap` is given the boundary's nodes and `empty_set`, and replaces each of them.
pub simd fn rebuild<Rank: Key + Ordered + Owned>(
  edit forest: Forest<Rank>,
  root: NodeId,
  landmarks: [ItemId],
  swap: fn(edit Forest<Rank>, edit [NodeId]),
  rule_for: fn(ItemId, Size) -> Rule,
) -> NodeId {
  // Nodes of one item are mostly side by side, so its rule is kept until the item changes.
  var item = no_item, rule = boundary, edge: List<NodeId> = [empty_set]
  reach = Reach(forest.nodes.list, [root], (id, node) => {
    if node.item != item {
      item = node.item
      rule = rule_for(item, forest.order.count_before(landmarks, item))
    }

    if rule.is_boundary { edge.push(id) }
    kept_children(forest, node, rule)
  })

  var swapped = copy edge, answers = List.filled(reach.size, no_sets)
  swap(edit forest, edit swapped)
  for at, id in edge { answers[reach.position(id)] = swapped[at] }

  reach.each((id, position) => {
    node = forest.nodes.list[id]
    if node.item != item {
      item = node.item
      rule = rule_for(item, forest.order.count_before(landmarks, item))
    }

    if not rule.is_boundary {
      kept = kept_children(forest, node, rule)
      low = answers[reach.position(kept.low)]
      high = answers[reach.position(kept.high)]
      answers[position] = if (low == node.low) & (high == node.high) {
        id
      } else {
        forest.nodes.branch(item, low, high)
      }
    }
  })

  answers[reach.position(root)]
}

inline fn kept_children<Rank: Key + Ordered + Owned>(
  forest: Forest<Rank>,
  node: Node,
  rule: Rule,
) -> Children {
  var keeps_low = rule.keeps_low, keeps_high = rule.keeps_high
  if rule.due != no_item {
    list = forest.nodes.list[..]
    keeps_low = keeps_low & (not forest.is_before(rule.due, list[node.low].item))
    keeps_high = keeps_high & (not forest.is_before(rule.due, list[node.high].item))
  }

  // Multiplying takes no branch, and `no_sets` is 0.
  Children { low: node.low * u32(keeps_low), high: node.high * u32(keeps_high) }
}
