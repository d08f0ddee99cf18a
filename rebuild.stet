// Rebuilds the top of one diagram by a rule for each item, in two sweeps and with no cache.

import ./forest { Forest, tree_of, trees_stay }
import ./join { joins }
import ./meaning {
  Items, Tree, begins_with, branched, has, is_reduced, is_sorted, precedes, starts_after,
}
import ./nodes {
  ItemId, Node, NodeId, Nodes, empty_set, has_copies, is_like, is_shifted, is_well_linked, no_item,
  no_sets,
}
import ./operations { Operation, combines }
import ./order { Mark, Order, goes_before, number_before }
import ./reach { Group, Reach, group_of }
import ./search { Follows, Guide, Plan, Stretch }

part proofs/goals, proofs/rebuild

// What to do about some items, which are called the *landmarks*.
pub type Change =
  // Keep the sets that have all of them.
  | demand
  // Keep the sets that have none of them.
  | forbid
  // Keep their nodes, and stop at any other item.
  | pass_through
  // There's only one. Stop at it, or at any later item.
  | stop_at

// What becomes of an item's nodes.
data Rule {
  keeps_low: Bool = true,
  keeps_high: Bool = true,
  // Sets that go past this item without having it are dropped.
  due: ItemId = no_item,
  // These nodes aren't rebuilt, but are swapped for what the caller says.
  is_boundary: Bool = false,
}

const boundary = Rule { keeps_low: false, keeps_high: false, is_boundary: true }

// `landmark` is the first that doesn't come before the item, and `later` is the one after that.
fn Change.rule(self, item: ItemId, landmark: ItemId?, later: ItemId?) -> Rule {
  next = landmark else return boundary
  match self {
    :demand if next == item => Rule { keeps_low: false, due: later else no_item }
    :demand => Rule { due: next }
    :forbid => Rule { keeps_high: next != item }
    :pass_through => if next == item { Rule {} } else { boundary }
    :stop_at => if next != item { Rule {} } else { boundary }
  }
}

// Returns the family's sets that have all of these items, which have to be in order.
pub fn containing<Rank: Key + Ordered + Owned>(
  edit forest: Forest<Rank>,
  root: NodeId,
  items: [ItemId],
) -> NodeId {
  spec was_ready = old (forest.is_valid() and root < forest.size() and forest.is_sorted(items))

  claim if was_ready { forest.extends(old forest) and result < forest.size() }
  claim if was_ready {
    keeps_sets_with((old forest).tree(root), items, forest.tree(result))
  }

  spec goal = Goal { ranks: forest.order.ranks, change: :demand, landmarks: items }
  proof if was_ready {
    forest.reduces(root)
    goal.demands_all(forest.tree(root))
  }

  first = items.first() else return root
  if forest.order.is_before(first, forest.nodes.list[root].item) { return no_sets }

  top = Top(forest, root, :demand, items)
  proof if was_ready { top.keeps_edge(forest, goal) }
  top.rebuild(edit forest, top.edge, proof_only(goal))
}

// Returns the family's sets that have none of these items, which have to be in order.
pub fn lacking<Rank: Key + Ordered + Owned>(
  edit forest: Forest<Rank>,
  root: NodeId,
  items: [ItemId],
) -> NodeId {
  spec was_ready = old (forest.is_valid() and root < forest.size() and forest.is_sorted(items))

  claim if was_ready { forest.extends(old forest) and result < forest.size() }
  claim if was_ready {
    keeps_sets_without((old forest).tree(root), items, forest.tree(result))
  }

  spec goal = Goal { ranks: forest.order.ranks, change: :forbid, landmarks: items }
  top = Top(forest, root, :forbid, items)
  proof if was_ready { top.keeps_edge(forest, goal) }
  top.rebuild(edit forest, top.edge, proof_only(goal))
}

// The nodes of a diagram that a change leads to. `edge` has the boundary's, and `empty_set`.
pub data Top { root: NodeId, reach: Reach, edge: List<NodeId>, plan: ProofOnly<Plan> }

// The landmarks have to be in order.
pub simd fn Top.new<Rank: Key + Ordered + Owned>(
  forest: Forest<Rank>,
  root: NodeId,
  change: Change,
  landmarks: [ItemId],
) -> Top {
  spec was_ready = forest.is_valid() and root < forest.size() and forest.is_sorted(landmarks)

  claim if was_ready {
    result.root == root and result.is_top_of(forest, change, landmarks)
  }

  due = forest.order.mark(no_item)
  var rules = Rules { order: forest.order, change, landmarks, item: no_item, rule: boundary, due }
  var found = search.find(forest.nodes.list, [root], forest.whole_from(root), edit rules)
  spec plan = plan_for(forest.order.ranks, change, landmarks, forest.nodes.list)
  prove if was_ready { found.obeys(plan) }
  found.edge.push(empty_set)
  Top { root, reach: found.reach, edge: found.edge, plan: proof_only(plan) }
}

// It's apart from `rebuild`, and has no Rank, so that an importer needn't prove that again.
inline fn Top.job(self, list: [Node], swaps: [NodeId]) -> ProofOnly<Job> {
  claim identical(result, Job { plan: @plan, reach: @reach, list, swaps })

  proof_only(Job { plan: @plan, reach: @reach, list, swaps })
}

// Returns the new root. `swapped` has what takes the place of each node of the edge.
pub fn Top.rebuild<Rank: Key + Ordered + Owned>(
  self,
  edit forest: Forest<Rank>,
  swapped: [NodeId],
  goal: ProofOnly<Goal<Rank>>,
) -> NodeId {
  spec was_ready = old (forest.is_valid()
    and goal.is_valid()
    and identical(goal.ranks, forest.order.ranks)
    and @is_top_of(forest, goal.change, goal.landmarks)
    and swapped.size == @edge.size
    and every at, id in @edge { goal.is_met_in(forest, id, swapped[at]) })

  claim if was_ready {
    forest.extends(old forest) and goal.is_met_in(forest, @root, result)
  }

  var answers = List.filled(@reach.slot_count, no_sets)
  for at, id in @edge {
    invariant if was_ready {
      every done in 0..at {
        goal.is_met_in(forest, @edge[done], answers[@reach.slot_of(@edge[done])])
      }
    }

    answers[@reach.slot(id)] = swapped[at]
  }

  job = @job(forest.nodes.list, answers)
  first_new = forest.size()
  make_nodes(edit forest.nodes, @reach, edit answers, job)
  proof if was_ready { job.is_right(old forest, forest, goal, answers, @root) }
  forest.note_whole(first_new)
  answers[@reach.slot(@root)]
}

// Steers a search by a change's rules. Nodes of one item are mostly side by side, so its rule is
// kept until the item changes.
type Rules<Rank: Key + Ordered + Owned> {
  order: read Order<Rank>,
  change: Change,
  landmarks: [ItemId],
  item: ItemId,
  rule: Rule,
  due: Mark,
}

spec fn Rules.is_valid(self) -> Bool {
  @order.is_valid()
    and is_sorted(@order.ranks, @landmarks)
    and @rule == rule_of(@order.ranks, @change, @landmarks, @item)
    and @order.is_mark(@due, @rule.due)
}

fn Rules.rule_for(self, item: ItemId) -> Rule {
  claim if @is_valid() { result == rule_of(@order.ranks, @change, @landmarks, item) }

  before = @order.count_before(@landmarks, item)
  @change.rule(item, @landmarks.get(before), @landmarks.get(before + 1))
}

Rules<Rank> is Guide {
  spec fn plan(self, list: [Node]) -> Plan {
    Plan { ..plan_for(@order.ranks, @change, @landmarks, list), is_sure: @is_valid() }
  }

  inline fn follows(edit self, list: [Node], id: NodeId) -> Follows {
    claim if (old self).is_valid() {
      identical(@plan(list), (old self).plan(list)) and result == @plan(list).at(id)
    }

    node = list[id]
    if node.item != @item {
      rule = @rule_for(node.item)
      @due = @order.mark(rule.due)
      (@item, @rule) = (node.item, rule)
    }

    if @rule.due != no_item {
      Follows {
        low: @rule.keeps_low and not @order.is_past(list[node.low].item, @due),
        high: @rule.keeps_high and not @order.is_past(list[node.high].item, @due),
      }
    } else {
      Follows { low: @rule.keeps_low, high: @rule.keeps_high, is_edge: @rule.is_boundary }
    }
  }

  // These nodes keep both children, and have the same item due. None of them can be past that item,
  // so edges between them are followed.
  inline fn stretch_in(self, list: [Node], limit: NodeId, end: Size) -> Stretch {
    claim result.lowest_child <= result.from
    claim if @is_valid() and is_well_linked(list) {
      @plan(list).is_plain(result.from, end, result.lowest_child)
    }

    var from = end, plain: Rule? = none
    while from > limit {
      invariant every id in from..end {
        if @is_valid() {
          plain == rule_of(@order.ranks, @change, @landmarks, list[id].item)
        }
      }

      rule = @rule_for(list[from - 1].item)
      if not (rule.keeps_low and rule.keeps_high) or rule != (plain else rule) { break }
      plain = rule
      from = start_of_item(list, limit, from)
    }

    floor = if plain?.due == no_item { 0 } else { NodeId(from) }

    Stretch { from: NodeId(from), lowest_child: floor }
  }
}

// Returns where the run of one item's nodes that ends at `end` starts, or else the limit.
simd fn start_of_item(list: [Node], limit: NodeId, end: Size) -> Size {
  claim result <= end <= list.size
    and every id in result..end { list[id].item == list[end - 1].item }

  item = list[end - 1].item
  var from = end
  while from >= limit + 8 and have_item(list[from - 8..from], item) { from -= 8 }

  while from > limit and list[from - 1].item == item { from -= 1 }

  from
}

inline fn have_item(nodes: [Node], item: ItemId) -> Bool {
  claim if result {
    every node in nodes { node.item == item }
  }

  var differences: u32 = 0
  for node in nodes { differences |= node.item ^ item }

  differences == 0
}

// Fills in an answer for each slot. The boundary's are there already, and the rest are `no_sets`.
//
// Well above the last item that changed, the new nodes are just the old ones with their ids
// shifted. Those from `shifted_from` on have each become a new node, in order and with the same
// shape. A node with only those for children will too, since no other could have come to have the
// same children.
simd fn make_nodes(edit nodes: Nodes, reach: Reach, edit answers: [NodeId], job: ProofOnly<Job>) {
  spec was_ready = old (job.is_ready()
    and identical(job.reach, reach)
    and job.swaps == answers
    and nodes.is_sound()
    and job.list == nodes.list)

  claim if was_ready {
    nodes.is_sound() and job.is_done_to(nodes.list, answers, 1 << 32)
  }

  groups = reach.groups[..]
  var left = groups.size, shifted_from: NodeId = 0, shifted_to: Size = 0, full_to: Size = 0
  while left > 0 {
    invariant if was_ready { job.is_done_to(nodes.list, answers, reach.start_of(left)) }
    invariant if was_ready {
      shifted_to <= reach.start_of(left) and reach.is_full_to(left, full_to)
    }

    invariant if was_ready {
      if shifted_to == reach.start_of(left) and shifted_to > 0 {
        job.is_shifted(nodes.list, answers, shifted_from, shifted_to)
      }
    }

    group = groups[left - 1]
    proof if was_ready { reach.spans(left - 1) }
    if group.start == shifted_to and group.is_full() {
      if full_to <= group.start { full_to = end_of_full(reach, left) }
      copied = copy_groups(edit nodes, reach, left, full_to, shifted_from, edit answers, job)
      proof if was_ready { reach.stays_full(left, full_to, copied) }
      shifted_to += 64 * copied
      left -= copied
      if copied > 0 { continue }
    }

    first_new = nodes.list.size
    spec (list, before) = (nodes.list, answers)
    make_group(edit nodes, reach, left - 1, edit answers, job)
    left -= 1
    if group.is_full()
        and have_same_shape(nodes.list[group.start..][..64], nodes.list[first_new..]) {
      if group.start != shifted_to { shifted_from = group.start }
      shifted_to = group.start + 64
      proof if was_ready {
        job.shifts_group(list, before, nodes.list, answers, left, shifted_from)
      }
    }
  }
}

// Copies as many of the first `left` groups as it can, from the last, and returns how many.
inline fn copy_groups(
  edit nodes: Nodes,
  reach: Reach,
  left: Size,
  full_to: Size,
  shifted_from: NodeId,
  edit answers: [NodeId],
  job: ProofOnly<Job>,
) -> Size {
  spec start = reach.start_of(left)
  spec was_ready = old (job.is_ready()
    and identical(job.reach, reach)
    and nodes.is_sound()
    and 0 < left <= reach.groups.size
    and reach.is_full_to(left, full_to)
    and full_to > start
    and job.is_done_to(nodes.list, answers, start)
    and job.is_shifted(nodes.list, answers, shifted_from, start))

  claim if was_ready {
    nodes.is_sound() and result <= left and start + 64 * result <= full_to
  }

  claim if was_ready {
    job.is_done_to(nodes.list, answers, reach.start_of(left - result))
  }

  claim if was_ready {
    job.is_shifted(nodes.list, answers, shifted_from, start + 64 * result)
  }

  Group { start: first, slot, .. } = reach.groups[left - 1]
  first_new = nodes.list.size
  proof if was_ready {
    reach.has_full_run(left, full_to)
    job.has_node(NodeId(full_to - 1))
  }

  copied = nodes.copy_shifted(first, full_to, shifted_from) - first
  number_from(edit answers[slot..slot + copied], first_new)
  proof if was_ready {
    job.copies(
      old nodes.list,
      old answers,
      nodes.list,
      answers,
      shifted_from,
      first,
      first + copied,
    )
    reach.stays_full(left, full_to, copied / 64)
  }

  copied / 64
}

inline fn number_from(edit ids: [NodeId], first: Size) {
  claim every n, id in ids { id == first + n }

  for n, edit id in ids { id = NodeId(first + n) }
}

// Returns the id at which the run of full groups ends that begins with the last of the first
// `left`.
fn end_of_full(reach: Reach, left: Size) -> Size {
  claim 0 < left <= reach.groups.size and reach.is_full_to(left, result)
  claim if reach.groups[left - 1].is_full() { result > reach.start_of(left) }

  groups = reach.groups[..left]
  var end: Size = groups[left - 1].start
  for group in reverse groups {
    if group.start != end or not group.is_full() { break }
    end += 64
  }

  end
}

// Says whether there's a new node for each old one, and no low child has lost all its sets.
inline fn have_same_shape(before: [Node], after: [Node]) -> Bool {
  claim if result { are_same_shape(before, after) }

  if before.size != after.size { return false }

  var is_same = true
  for n in 0..before.size {
    is_same = is_same & ((before[n].low == no_sets) == (after[n].low == no_sets))
  }

  is_same
}

simd fn make_group(
  edit nodes: Nodes,
  reach: Reach,
  at: Size,
  edit answers: [NodeId],
  job: ProofOnly<Job>,
) {
  spec start = reach.start_of(at + 1)
  spec was_ready = old (job.is_ready()
    and identical(job.reach, reach)
    and nodes.is_sound()
    and at < reach.groups.size
    and job.is_done_to(nodes.list, answers, start))

  claim if was_ready {
    nodes.is_sound() and job.is_done_to(nodes.list, answers, reach.start_of(at))
  }

  claim if was_ready {
    job.has_grown(old nodes.list, old answers, nodes.list, answers, start, start + 64)
  }

  group = reach.groups[at]
  var rest = group
  spec var from = start
  while rest.bits != 0 {
    invariant if was_ready {
      nodes.is_sound() and job.is_done_to(nodes.list, answers, from)
    }

    invariant if was_ready { start <= from <= min(start + 64, reach.start_of(at)) }
    invariant if was_ready {
      every id: NodeId { rest.has(id) == (group.has(id) and id >= from) }
    }

    invariant if was_ready {
      job.has_grown(old nodes.list, old answers, nodes.list, answers, start, from)
    }

    spec (list, before) = (nodes.list, answers)
    (id, slot) = rest.take_lowest()
    proof if was_ready {
      reach.places(at, id)
      job.comes_to(list, before, id)
    }

    node = nodes.list[id]
    kept = group.cut(id, node)
    low = answers[reach.slot(kept.low)]
    high = answers[reach.slot(kept.high)]
    if high == no_sets {
      answers[slot] |= low
    } else if high == node.high and low == node.low {
      answers[slot] = id
    } else {
      answers[slot] = nodes.branch(node.item, low, high)
    }

    proof if was_ready { job.builds(list, before, nodes.list, answers, id) }
    spec from = id + 1
  }

  proof if was_ready { job.skips(nodes.list, answers, from, reach.start_of(at)) }
}

// The claims above are written in these terms.

pub spec fn keeps_sets_with(tree: Tree, items: [ItemId], image: Tree) -> Bool {
  opaque

  every set: Items {
    has(image, set.ids) == (has(tree, set.ids) and every item in items { set.ids.has(item) })
  }
}

pub spec fn keeps_sets_without(tree: Tree, items: [ItemId], image: Tree) -> Bool {
  opaque

  every set: Items {
    has(image, set.ids) == (has(tree, set.ids) and every item in items { not set.ids.has(item) })
  }
}

// What a change is for. `:pass_through` applies the operation to each tree and the other one, and
// `:stop_at` joins them.
pub spec data Goal<Rank: Exact + Ordered> {
  ranks: List<Rank>,
  change: Change,
  landmarks: List<ItemId>,
  operation: Operation = :intersection,
  other: Tree = :no_sets,
}

pub spec fn Goal.is_valid(self) -> Bool {
  is_sorted(@ranks, @landmarks)
    and @ranks.size <= no_item
    and is_reduced(@ranks, @other)
    and match @change {
      :demand | :forbid => true
      :pass_through => @operation is not :union and starts_with_free(@other, @landmarks)
      :stop_at => @other is :fork(first, _, _) and @landmarks == [first]
    }
}

// The image is what the tree should become.
pub spec fn Goal.is_met(self, tree: Tree, image: Tree) -> Bool {
  match @change {
    :demand => @is_demanded(tree, image)
    :forbid => keeps_sets_without(tree, @landmarks, image)
    :pass_through => combines(@operation, tree, @other, image)
    :stop_at => joins(tree, @other, image)
  }
}

pub spec fn Goal.is_met_in<Rank: Key + Ordered + Owned>(
  self,
  forest: Forest<Rank>,
  id: NodeId,
  image: NodeId,
) -> Bool {
  id < forest.size() and image < forest.size() and @is_met(forest.tree(id), forest.tree(image))
}

// The tree has a node for each of these items, with equal children, before it has any other.
pub spec fn starts_with_free(tree: Tree, items: [ItemId]) -> Bool {
  every n in 0..items.size {
    tail(tree, n) == :fork(items[n], tail(tree, n + 1), tail(tree, n + 1))
  }
}

pub spec fn tail(tree: Tree, steps: Int) -> Tree {
  opaque

  decreases max(steps, 0)

  if steps <= 0 { return tree }
  if tail(tree, steps - 1) is :fork(_, low, _) { low } else { :no_sets }
}

pub spec fn Top.is_top_of<Rank: Key + Ordered + Owned>(
  self,
  forest: Forest<Rank>,
  change: Change,
  landmarks: [ItemId],
) -> Bool {
  @plan == plan_for(forest.order.ranks, change, landmarks, @plan.list)
    and @plan.list.is_prefix_of(forest.nodes.list)
    and is_well_linked(@plan.list)
    and @reach.has(@root)
    and is_cut_by(@reach, @plan)
    and (every id in @edge { id < @plan.list.size })
    and every id: NodeId {
      @edge.has(id) == (id == empty_set or (@reach.has_node(id) and @plan.at(id).is_edge))
    }
}
