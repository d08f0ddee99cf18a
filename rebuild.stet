// Rebuilds the top of one diagram by a rule for each item, in two sweeps and with no cache.

import ./forest { Forest }
import ./nodes { ItemId, Node, NodeId, Nodes, empty_set, no_item, no_sets }
import ./reach { Follows, Group, Reach, Stretch }

// What becomes of an item's nodes.
pub data Rule {
  keeps_low: Bool = true,
  keeps_high: Bool = true,
  // Sets that go past this item without having it are dropped.
  due: ItemId = no_item,
  // These nodes aren't rebuilt, but are swapped for what the caller says.
  is_boundary: Bool = false,
}

pub const boundary = Rule { keeps_low: false, keeps_high: false, is_boundary: true }

// Returns the family's sets that have all of these items, which have to be in order.
pub fn containing<Rank: Key + Ordered + Owned>(
  edit forest: Forest<Rank>,
  root: NodeId,
  items: [ItemId],
) -> NodeId {
  first = items.first() else return root
  if forest.order.is_before(first, forest.nodes.list[root].item) { return no_sets }

  rebuild(edit forest, root, items, unchanged, (item, before) => {
    next = items.get(before) else return boundary
    if next == item {
      Rule { keeps_low: false, due: items.get(before + 1) else no_item }
    } else {
      Rule { due: next }
    }
  })
}

// Returns the family's sets that have none of these items, which have to be in order.
pub fn lacking<Rank: Key + Ordered + Owned>(
  edit forest: Forest<Rank>,
  root: NodeId,
  items: [ItemId],
) -> NodeId {
  rebuild(edit forest, root, items, unchanged, (item, before) => {
    if items.get(before) is some(next) { Rule { keeps_high: next != item } } else { boundary }
  })
}

fn unchanged<Rank: Key + Ordered + Owned>(edit _forest: Forest<Rank>, edit _ids: [NodeId]) {}

// `rule_for` is given an item, and how many of the `landmarks`, which have to be in order, come
// before it. `swap` is given the boundary's nodes and `empty_set`, and replaces each of them.
pub fn rebuild<Rank: Key + Ordered + Owned>(
  edit forest: Forest<Rank>,
  root: NodeId,
  landmarks: [ItemId],
  swap: fn(edit Forest<Rank>, edit [NodeId]),
  rule_for: readonly fn(ItemId, Size) -> Rule,
) -> NodeId {
  var edge: List<NodeId> = [empty_set]
  reach = find_nodes(forest, root, edit edge, item => {
    rule_for(item, forest.order.count_before(landmarks, item))
  })

  var swapped = copy edge, answers = List.filled(reach.slot_count, no_sets)
  swap(edit forest, edit swapped)
  for at, id in edge { answers[reach.slot(id)] = swapped[at] }
  first_new = forest.size()
  make_nodes(edit forest.nodes, reach, edit answers)
  forest.note_whole(first_new)
  answers[reach.slot(root)]
}

// Finds the nodes that the rules lead to, and adds those of the boundary to `edge`.
simd fn find_nodes<Rank: Key + Ordered + Owned>(
  forest: Forest<Rank>,
  root: NodeId,
  edit edge: List<NodeId>,
  rule_for: readonly fn(ItemId) -> Rule,
) -> Reach {
  // Nodes of one item are mostly side by side, so its rule is kept until the item changes.
  var item = no_item, rule = boundary, due = forest.order.mark(no_item)
  list = forest.nodes.list[..]
  Reach(
    list,
    [root],
    forest.whole_from(root),
    (limit, end) => plain_stretch(list[..end], limit, rule_for),
    (id, node) => {
      if node.item != item {
        item = node.item
        rule = rule_for(item)
        due = forest.order.mark(rule.due)
      }

      if rule.due != no_item {
        Follows {
          low: rule.keeps_low and not forest.order.is_past(list[node.low].item, due),
          high: rule.keeps_high and not forest.order.is_past(list[node.high].item, due),
        }
      } else {
        if rule.is_boundary { edge.push(id) }
        Follows { low: rule.keeps_low, high: rule.keeps_high }
      }
    },
  )
}

// Returns the last nodes of the list, back to `limit` at most, that keep both children and have the
// same item due. None of them can be past that item, so edges between them are followed.
simd fn plain_stretch(
  list: [Node],
  limit: NodeId,
  rule_for: readonly fn(ItemId) -> Rule,
) -> Stretch {
  var from = list.size, plain: Rule? = none
  while from > limit {
    item = list[from - 1].item
    rule = rule_for(item)
    if not (rule.keeps_low and rule.keeps_high) or rule != (plain else rule) { break }
    plain = rule
    while from >= limit + 8 and have_item(list[from - 8..from], item) { from -= 8 }
    while from > limit and list[from - 1].item == item { from -= 1 }
  }

  Stretch { from: NodeId(from), lowest_child: if plain?.due == no_item { 0 } else { NodeId(from) } }
}

inline fn have_item(nodes: [Node], item: ItemId) -> Bool {
  var differences: u32 = 0
  for node in nodes { differences |= node.item ^ item }
  differences == 0
}

// Fills in an answer for each slot. The boundary's are there already, and the rest are `no_sets`.
//
// Well above the last item that changed, the new nodes are just the old ones with their ids
// shifted. Those from `shifted_from` on have each become a new node, in order and with the same
// shape. A node with only those for children will too, since no other could have come to have the
// same children.
simd fn make_nodes(edit nodes: Nodes, reach: Reach, edit answers: [NodeId]) {
  groups = reach.groups[..]
  var left = groups.size, shifted_from: NodeId = 0, shifted_to: Size = 0, full_to: Size = 0
  while left > 0 {
    group = groups[left - 1]
    first_new = nodes.list.size
    if group.start == shifted_to and group.is_full() {
      if full_to <= group.start { full_to = end_of_full(groups[..left]) }
      shifted_to = nodes.copy_shifted(group.start, full_to, shifted_from)
      copied = shifted_to - group.start
      for n, edit answer in answers[group.slot..group.slot + copied] {
        answer = NodeId(first_new + n)
      }

      left -= copied / 64
      if copied > 0 { continue }
    }

    make_group(edit nodes, reach, group, edit answers)
    left -= 1
    if group.is_full()
        and have_same_shape(nodes.list[group.start..][..64], nodes.list[first_new..]) {
      if group.start != shifted_to { shifted_from = group.start }
      shifted_to = group.start + 64
    }
  }
}

// Returns the id at which the last group's run of full ones ends.
fn end_of_full(groups: [Group]) -> Size {
  var end: Size = groups[groups.size - 1].start
  for group in reverse groups {
    if group.start != end or not group.is_full() { break }
    end += 64
  }

  end
}

// Says whether there's a new node for each old one, and no low child has lost all its sets.
inline fn have_same_shape(before: [Node], after: [Node]) -> Bool {
  if before.size != after.size { return false }

  var is_same = true
  for n in 0..before.size {
    is_same = is_same & ((before[n].low == no_sets) == (after[n].low == no_sets))
  }

  is_same
}

simd fn make_group(edit nodes: Nodes, reach: Reach, group: Group, edit answers: [NodeId]) {
  group.each((id, slot) => {
    node = nodes.list[id]
    kept = group.cut(id, node)
    low = answers[reach.slot(kept.low)]
    high = answers[reach.slot(kept.high)]
    if high == no_sets {
      answers[slot] |= low
    } else if high == node.high and low == node.low {
      answers[slot] = id
    } else {
      answers[slot] = nodes.branch(node.item, low, high)
    }
  })
}
