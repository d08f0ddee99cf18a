// Rebuilds the top of one diagram by a rule for each item, in two sweeps and with no cache.

import ./forest { Forest }
import ./meaning { is_sorted }
import ./nodes { ItemId, Node, NodeId, Nodes, empty_set, is_well_linked, no_item, no_sets }
import ./order { Mark, Order, goes_before, number_before }
import ./reach { Group, Reach }
import ./search { Follows, Guide, Plan, Stretch }

// What to do about some items, which are called the *landmarks*.
pub type Change =
  // Keep the sets that have all of them.
  | demand
  // Keep the sets that have none of them.
  | forbid
  // Keep their nodes, and stop at any other item.
  | pass_through
  // There's only one. Stop at it, or at any later item.
  | stop_at

// What becomes of an item's nodes.
data Rule {
  keeps_low: Bool = true,
  keeps_high: Bool = true,
  // Sets that go past this item without having it are dropped.
  due: ItemId = no_item,
  // These nodes aren't rebuilt, but are swapped for what the caller says.
  is_boundary: Bool = false,
}

const boundary = Rule { keeps_low: false, keeps_high: false, is_boundary: true }

// `landmark` is the first that doesn't come before the item, and `later` is the one after that.
fn Change.rule(self, item: ItemId, landmark: ItemId?, later: ItemId?) -> Rule {
  next = landmark else return boundary
  match self {
    :demand if next == item => Rule { keeps_low: false, due: later else no_item }
    :demand => Rule { due: next }
    :forbid => Rule { keeps_high: next != item }
    :pass_through => if next == item { Rule {} } else { boundary }
    :stop_at => if next != item { Rule {} } else { boundary }
  }
}

// Returns the family's sets that have all of these items, which have to be in order.
internal fn containing<Rank: Key + Ordered + Owned>(
  edit forest: Forest<Rank>,
  root: NodeId,
  items: [ItemId],
) -> NodeId {
  first = items.first() else return root
  if forest.order.is_before(first, forest.nodes.list[root].item) { return no_sets }

  top = Top(forest, root, :demand, items)
  top.rebuild(edit forest, top.edge)
}

// Returns the family's sets that have none of these items, which have to be in order.
internal fn lacking<Rank: Key + Ordered + Owned>(
  edit forest: Forest<Rank>,
  root: NodeId,
  items: [ItemId],
) -> NodeId {
  top = Top(forest, root, :forbid, items)
  top.rebuild(edit forest, top.edge)
}

// The nodes of a diagram that a change leads to. `edge` has the boundary's, and `empty_set`.
pub data Top { root: NodeId, reach: Reach, edge: List<NodeId> }

// The landmarks have to be in order.
internal simd fn Top.new<Rank: Key + Ordered + Owned>(
  forest: Forest<Rank>,
  root: NodeId,
  change: Change,
  landmarks: [ItemId],
) -> Top {
  proved require forest.is_valid() and root < forest.size() and forest.is_sorted(landmarks)

  due = forest.order.mark(no_item)
  var rules = Rules { order: forest.order, change, landmarks, item: no_item, rule: boundary, due }
  var found = search.find(forest.nodes.list, [root], forest.whole_from(root), edit rules)
  found.edge.push(empty_set)
  Top { root, reach: found.reach, edge: found.edge }
}

// Returns the new root. `swapped` has what takes the place of each node of the edge.
internal fn Top.rebuild<Rank: Key + Ordered + Owned>(
  self,
  edit forest: Forest<Rank>,
  swapped: [NodeId],
) -> NodeId {
  var answers = List.filled(@reach.slot_count, no_sets)
  for at, id in @edge { answers[@reach.slot(id)] = swapped[at] }
  first_new = forest.size()
  make_nodes(edit forest.nodes, @reach, edit answers)
  forest.note_whole(first_new)
  answers[@reach.slot(@root)]
}

// Steers a search by a change's rules. Nodes of one item are mostly side by side, so its rule is
// kept until the item changes.
type Rules<Rank: Key + Ordered + Owned> {
  order: read Order<Rank>,
  change: Change,
  landmarks: [ItemId],
  item: ItemId,
  rule: Rule,
  due: Mark,
}
  claim is_sorted(@order.ranks, @landmarks)
  claim @rule == rule_of(@order.ranks, @change, @landmarks, @item)
    and @order.is_mark(@due, @rule.due)

fn Rules.rule_for(self, item: ItemId) -> Rule {
  claim result == rule_of(@order.ranks, @change, @landmarks, item)

  before = @order.count_before(@landmarks, item)
  @change.rule(item, @landmarks.get(before), @landmarks.get(before + 1))
}

Rules<Rank> is Guide {
  spec fn plan(self, list: [Node]) -> Plan { plan_for(@order.ranks, @change, @landmarks, list) }

  inline fn follows(edit self, list: [Node], id: NodeId) -> Follows {
    claim identical(@plan(list), (old self).plan(list)) and result == @plan(list).at(id)

    node = list[id]
    if node.item != @item {
      rule = @rule_for(node.item)
      @due = @order.mark(rule.due)
      (@item, @rule) = (node.item, rule)
    }

    if @rule.due != no_item {
      Follows {
        low: @rule.keeps_low and not @order.is_past(list[node.low].item, @due),
        high: @rule.keeps_high and not @order.is_past(list[node.high].item, @due),
      }
    } else {
      Follows { low: @rule.keeps_low, high: @rule.keeps_high, is_edge: @rule.is_boundary }
    }
  }

  // These nodes keep both children, and have the same item due. None of them can be past that item,
  // so edges between them are followed.
  inline fn stretch_in(self, list: [Node], limit: NodeId, end: Size) -> Stretch {
    claim result.lowest_child <= result.from
    claim if is_well_linked(list) { @plan(list).is_plain(result.from, end, result.lowest_child) }

    var from = end, plain: Rule? = none
    while from > limit {
      invariant 0 <= from <= end and (from == end or end <= list.size)
      invariant if plain is some(rule) { rule.keeps_low and rule.keeps_high }
      invariant every id in from..end {
        plain == rule_of(@order.ranks, @change, @landmarks, list[id].item)
      }

      rule = @rule_for(list[from - 1].item)
      if not (rule.keeps_low and rule.keeps_high) or rule != (plain else rule) { break }
      plain = rule
      from = start_of_item(list, limit, from)
    }

    floor = if plain?.due == no_item { 0 } else { NodeId(from) }
    proof if is_well_linked(list) and plain is some(rule) and from < end {
      stretch_is_plain(@order.ranks, @change, @landmarks, list, from, end, rule)
    }

    Stretch { from: NodeId(from), lowest_child: floor }
  }
}

// Returns where the run of one item's nodes that ends at `end` starts, or else the limit.
simd fn start_of_item(list: [Node], limit: NodeId, end: Size) -> Size {
  claim result <= end <= list.size
    and every id in result..end { list[id].item == list[end - 1].item }

  item = list[end - 1].item
  var from = end
  while from >= limit + 8 and have_item(list[from - 8..from], item) {
    invariant 0 <= from <= end and every id in from..end { list[id].item == item }

    from -= 8
  }

  while from > limit and list[from - 1].item == item {
    invariant 0 <= from <= end and every id in from..end { list[id].item == item }

    from -= 1
  }

  from
}

inline fn have_item(nodes: [Node], item: ItemId) -> Bool {
  claim if result {
    every node in nodes { node.item == item }
  }

  var differences: u32 = 0
  for at, node in nodes {
    invariant if differences == 0 {
      every done in 0..at { nodes[done].item == item }
    }

    differences |= node.item ^ item
  }

  differences == 0
}

// Fills in an answer for each slot. The boundary's are there already, and the rest are `no_sets`.
//
// Well above the last item that changed, the new nodes are just the old ones with their ids
// shifted. Those from `shifted_from` on have each become a new node, in order and with the same
// shape. A node with only those for children will too, since no other could have come to have the
// same children.
simd fn make_nodes(edit nodes: Nodes, reach: Reach, edit answers: [NodeId]) {
  groups = reach.groups[..]
  var left = groups.size, shifted_from: NodeId = 0, shifted_to: Size = 0, full_to: Size = 0
  while left > 0 {
    group = groups[left - 1]
    first_new = nodes.list.size
    if group.start == shifted_to and group.is_full() {
      if full_to <= group.start { full_to = end_of_full(groups[..left]) }
      shifted_to = nodes.copy_shifted(group.start, full_to, shifted_from)
      copied = shifted_to - group.start
      for n, edit answer in answers[group.slot..group.slot + copied] {
        answer = NodeId(first_new + n)
      }

      left -= copied / 64
      if copied > 0 { continue }
    }

    make_group(edit nodes, reach, group, edit answers)
    left -= 1
    if group.is_full()
        and have_same_shape(nodes.list[group.start..][..64], nodes.list[first_new..]) {
      if group.start != shifted_to { shifted_from = group.start }
      shifted_to = group.start + 64
    }
  }
}

// Returns the id at which the last group's run of full ones ends.
fn end_of_full(groups: [Group]) -> Size {
  var end: Size = groups[groups.size - 1].start
  for group in reverse groups {
    if group.start != end or not group.is_full() { break }
    end += 64
  }

  end
}

// Says whether there's a new node for each old one, and no low child has lost all its sets.
inline fn have_same_shape(before: [Node], after: [Node]) -> Bool {
  if before.size != after.size { return false }

  var is_same = true
  for n in 0..before.size {
    is_same = is_same & ((before[n].low == no_sets) == (after[n].low == no_sets))
  }

  is_same
}

simd fn make_group(edit nodes: Nodes, reach: Reach, group: Group, edit answers: [NodeId]) {
  var rest = group
  while rest.bits != 0 {
    (id, slot) = rest.take_lowest()
    node = nodes.list[id]
    kept = group.cut(id, node)
    low = answers[reach.slot(kept.low)]
    high = answers[reach.slot(kept.high)]
    if high == no_sets {
      answers[slot] |= low
    } else if high == node.high and low == node.low {
      answers[slot] = id
    } else {
      answers[slot] = nodes.branch(node.item, low, high)
    }
  }
}

// The claims above are written in these terms.

spec fn rule_of<Rank: Exact + Ordered>(
  ranks: [Rank],
  change: Change,
  landmarks: [ItemId],
  item: ItemId,
) -> Rule {
  opaque

  claim if result.is_boundary { result == boundary }
  claim if result.keeps_low and result.due != no_item { not goes_before(ranks, result.due, item) }

  before = number_before(ranks, landmarks, item)
  change.rule(item, landmarks.get(before), landmarks.get(before + 1))
}

spec fn follows_of<Rank: Exact + Ordered>(
  ranks: [Rank],
  rule: Rule,
  list: [Node],
  node: Node,
) -> Follows {
  Follows {
    low: rule.keeps_low and not goes_before(ranks, rule.due, list.get(node.low)?.item else no_item),
    high: rule.keeps_high
      and not goes_before(ranks, rule.due, list.get(node.high)?.item else no_item),
    is_edge: rule.is_boundary,
  }
}

spec fn plan_for<Rank: Exact + Ordered>(
  ranks: [Rank],
  change: Change,
  landmarks: [ItemId],
  list: [Node],
) -> Plan {
  Plan { list, steps: steps_for(ranks, change, landmarks, list) }
}

spec fn steps_for<Rank: Exact + Ordered>(
  ranks: [Rank],
  change: Change,
  landmarks: [ItemId],
  list: [Node],
) -> [Follows] {
  opaque

  claim result.size == list.size and every id in 0..list.size {
    result[id]
      == follows_of(ranks, rule_of(ranks, change, landmarks, list[id].item), list, list[id])
  }

  list.map(node => follows_of(ranks, rule_of(ranks, change, landmarks, node.item), list, node))
}

proof fn stretch_is_plain<Rank: Exact + Ordered>(
  ranks: [Rank],
  change: Change,
  landmarks: [ItemId],
  list: [Node],
  from: Int,
  end: Int,
  rule: Rule,
) {
  require is_well_linked(list), 0 <= from <= end <= list.size, rule.keeps_low, rule.keeps_high
  require every id in from..end { rule == rule_of(ranks, change, landmarks, list[id].item) }
  claim plan_for(ranks, change, landmarks, list)
    .is_plain(from, end, if rule.due == no_item { 0 } else { from })
}
