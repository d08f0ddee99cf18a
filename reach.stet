// The nodes that some roots lead to, which search.stet finds. Each has a slot, so that a list can
// hold a value for each of them. A walk up the ids meets children before their parents.

import ./nodes { Node, NodeId, empty_set, is_terminal, is_well_linked, no_sets }

part proofs/reach

// Bit n stands for the id `start + n`, whose slot is `slot + n`. `cut_lows` and `cut_highs` say
// which of their children weren't followed.
pub data Group { start: NodeId, slot: u32 = 0, bits: u64, cut_lows: u64, cut_highs: u64 }

// Says whether it has 64 nodes, and all their children were followed.
pub fn Group.is_full(self) -> Bool { @bits == u64.max_value() and @cut_lows | @cut_highs == 0 }

// Removes the lowest node, and returns its id and slot.
pub inline fn Group.take_lowest(edit self) -> (NodeId, Size) {
  spec was_ready = old (@bits != 0 and @is_aligned())

  claim if was_ready { self == Group { ..old self, bits: @bits } and @is_aligned() }
  claim if was_ready {
    (old self).has(result.0) and result.1 == @slot + result.0 - @start
  }

  claim if was_ready {
    every id: NodeId { @has(id) == ((old self).has(id) and id != result.0) }
  }

  claim if was_ready {
    every id: NodeId {
      if (old self).has(id) { id >= result.0 }
    }
  }

  n = @bits.trailing_zeros()
  @bits &= @bits - 1
  (@start | NodeId(n), Int(@slot) + n)
}

// Returns the node with `no_sets` in place of each child that wasn't followed.
pub inline fn Group.cut(self, id: NodeId, take node: Node) -> Node {
  claim result == @kept(id, node)

  if @cut_lows | @cut_highs != 0 {
    bit = u64(1) << (id - @start)
    if @cut_lows & bit != 0 { node.low = no_sets }
    if @cut_highs & bit != 0 { node.high = no_sets }
  }

  node
}

// Slots rise with ids, and a terminal's slot is its id. A sweep gives out slots for 64 ids at a
// time, so some go unused, but finding one takes just a subtraction.
pub type Reach {
  pub readonly slot_count: Size,
  // The nodes other than the terminals, from the highest id down.
  pub readonly groups: List<Group>,
  // For each 64 ids, how much lower their slots are. If few nodes were found, this is empty and
  // each group has just one node.
  gaps: List<u32>,
}
  claim @slot_count >= 2 and is_laid_out(@groups, @gaps, @slot_count)

// Takes groups of one node each, from the highest id down.
pub fn Reach.of_nodes(take groups: List<Group>) -> Reach {
  require every group in groups { group.bits == 1 and group.start >= 2 }
  require every at in 1..groups.size { groups[at].start < groups[at - 1].start }
  claim are_alike(result.groups, groups)

  slot_count = groups.size + 2
  for at, edit group in groups { group.slot = u32(slot_count - 1 - at) }

  Reach { slot_count, groups, gaps: [] }
}

// Takes groups of 64 ids each, from the one that has `highest` down to the terminals'.
pub fn Reach.of_words(take groups: List<Group>, highest: NodeId) -> Reach {
  require every group in groups { group.start % 64 == 0 }
  require every at in 1..groups.size { groups[at].start < groups[at - 1].start }
  require groups.last() is some(lowest) and lowest.start == 0 and lowest.bits & 0b11 == 0
  require groups[0].start == highest / 64 * 64 and groups[0].bits >> (highest % 64) <= 1
  claim are_alike(result.groups, groups)

  prove are_apart(groups, 64) and every group in groups { group.is_word() }
  prove every n in 0..64 {
    if is_set(groups[0].bits, n) { n <= highest % 64 }
  }

  var gaps = List.filled(highest / 64 + 1, u32(0))
  last = groups.size - 1
  for at, edit group in groups {
    invariant every done in 0..at {
      groups[done].slot == 64 * (last - done) and groups[done].has_gap(gaps)
    }

    group.slot = u32(64 * (last - at))
    gaps[group.start / 64] = group.start - group.slot
  }

  Reach { slot_count: 64 * last + highest % 64 + 2, groups, gaps }
}

// Returns the number of nodes, without the terminals.
pub fn Reach.node_count(self) -> Size { @groups.sum(group => group.bits.count_ones()) }

// The node has to be a terminal, or one that was found.
pub inline fn Reach.slot(self, id: NodeId) -> Int {
  claim if @has(id) { result == @slot_of(id) }

  if id / 64 >= @gaps.size { return @search(id) }

  Int(id) - @gaps[id / 64]
}

fn Reach.search(self, id: NodeId) -> Int {
  claim if @has(id) and @gaps.size == 0 { result == @slot_of(id) }

  if is_terminal(id) { return id }

  // A small family's nodes were often made together.
  if @groups.get(@groups[0].start - id) is some(group) and group.start == id { return group.slot }
  @groups[@groups.partition_point(other => other.start > id)].slot
}

// Goes through the id and slot of each node but the terminals, lowest first.
pub inline fn Reach.walk(self) -> Walk {
  claim identical(result.reach, self) and result.from == 0

  Walk { reach: self, left: @groups.size, from: proof_only(0) }
}

// Does the same from `first_slot` on, or from a little before it.
pub inline fn Reach.walk_from(self, first_slot: Size) -> Walk {
  claim identical(result.reach, self)
  claim every id: NodeId {
    if @has_node(id) and id < result.from { @slot_of(id) < first_slot }
  }

  left = @groups.partition_point(group => group.slot + 64 > first_slot)
  prove every at in left..@groups.size { @groups[at].slot + 64 <= first_slot }

  spec from = if left > 0 { Int(@groups[left - 1].start) } else { 1 << 32 }

  Walk { reach: self, left, from: proof_only(from) }
}

// The nodes from the id `from` on are still to come. They're those of `group`, and then those of
// the first `left` groups.
pub type Walk {
  pub readonly reach: read Reach,
  left: Size,
  group: Group = Group { start: 0, bits: 0, cut_lows: 0, cut_highs: 0 },
  pub readonly from: ProofOnly<Int>,
}
  claim is_rest(@reach, @left, @group, @from)

pub inline fn Walk.next(edit self) -> (NodeId, Size)? {
  claim identical(@reach, old @reach)
  claim if result is some((id, slot)) {
    @reach.has_node(id) and slot == @reach.slot_of(id) and old @from <= id and @from == id + 1
  }

  // No node is skipped.
  claim every other: NodeId {
    if @reach.has_node(other) and other >= old @from { result is some((id, _)) and id <= other }
  }

  while @group.bits == 0 {
    if @left == 0 { return none }
    @left -= 1
    @group = @reach.groups[@left]
  }

  spec before = @group
  (id, slot) = @group.take_lowest()
  proof moves_to_next_node(@reach, @left, before, @from, id, @group)
  @from = proof_only(id + 1)
  (id, slot)
}

// Returns the ids of the terminals and the nodes that were found, lowest first.
pub fn Reach.ids(self) -> List<NodeId> {
  claim @is_listed(result)

  var ids: List<NodeId> = [no_sets, empty_set], walk = @walk()
  ids.reserve_exact(@node_count())
  while walk.next() is some((id, _)) {
    invariant ids.size >= 2 and ids[0] == no_sets and ids[1] == empty_set and are_rising(ids)
    invariant every at, done in ids { @has(done) and at <= done < max(walk.from, 2) }
    invariant every done: NodeId {
      if @has_node(done) and done < walk.from { ids.has(done) }
    }

    ids.push(id)
  }

  ids
}

// `nodes` has the ones of `list` with these ids. This gives each child its position there.
pub simd fn Reach.renumber(self, edit nodes: [Node], ids: [NodeId], list: ProofOnly<List<Node>>) {
  spec was_ready = old (@is_listed(ids)
    and @is_closed(list)
    and is_well_linked(list)
    and nodes.size == ids.size
    and every at, id in ids { list.get(id) == nodes[at] })

  claim if was_ready { is_renumbering(list, nodes, ids) }

  var new_ids = List.filled(@slot_count, no_sets)
  new_ids[empty_set] = empty_set
  for at in 2..ids.size {
    invariant if was_ready {
      every done in 0..at { new_ids[@slot_of(ids[done])] == done }
    }

    Node { item, low, high } = nodes[at]
    nodes[at] = Node { item, low: new_ids[@slot(low)], high: new_ids[@slot(high)] }
    new_ids[@slot(ids[at])] = NodeId(at)
  }
}

// The claims above are written in these terms.

pub spec fn Group.has(self, id: Int) -> Bool { is_set(@bits, id - @start) }

pub spec fn is_set(bits: u64, n: Int) -> Bool {
  opaque

  claim if result { 0 <= n < 64 and bits != 0 }

  has_bit(bits, n)
}

pub spec fn Group.kept(self, id: Int, node: Node) -> Node {
  Node {
    item: node.item,
    low: if is_set(@cut_lows, id - @start) { no_sets } else { node.low },
    high: if is_set(@cut_highs, id - @start) { no_sets } else { node.high },
  }
}

// The position of a group that has this id, or -1.
pub spec fn group_of(groups: [Group], id: NodeId) -> Int {
  opaque

  claim -1 <= result < groups.size
  claim if result >= 0 {
    groups[result].has(id)
  } else {
    every group in groups { not group.has(id) }
  }

  groups.find_where(group => group.has(id)) else -1
}

// It was found, and isn't a terminal.
pub spec fn Reach.has_node(self, id: NodeId) -> Bool { id >= 2 and group_of(@groups, id) >= 0 }

pub spec fn Reach.has(self, id: NodeId) -> Bool { id < 2 or @has_node(id) }

pub spec fn Reach.slot_of(self, id: NodeId) -> Int {
  opaque

  claim 0 <= result < @slot_count
  claim if id < 2 { result == id } else if @has_node(id) { result >= 2 }

  if not @has_node(id) { return min(id, 1) }
  group = @groups[group_of(@groups, id)]
  group.slot + id - group.start
}

// Both children of each node were found too.
pub spec fn Reach.is_closed(self, list: [Node]) -> Bool {
  every id: NodeId {
    if @has_node(id) {
      id < list.size and @has(list[id].low) and @has(list[id].high)
    }
  }
}

// Where the last of the first `left` groups starts, or else the end of all ids.
pub spec fn Reach.start_of(self, left: Int) -> Int {
  if 0 < left <= @groups.size { @groups[left - 1].start } else { 1 << 32 }
}

pub spec fn Reach.is_uncut(self, id: NodeId) -> Bool {
  @has_node(id) and @groups[group_of(@groups, id)].is_full()
}

// Every id from `start` up to `end` is in a full group, and their slots are side by side.
pub spec fn Reach.has_run(self, start: NodeId, end: Int) -> Bool {
  every id: NodeId {
    if start <= id < end {
      @is_uncut(id) and @slot_of(id) == @slot_of(start) + id - start
    }
  }
}

// From the last of the first `left` groups up to `end`, they're full and side by side.
pub spec fn Reach.is_full_to(self, left: Int, end: Int) -> Bool {
  start = @start_of(left)
  count = (end - start) / 64
  end <= start
    or ((end - start) % 64 == 0
      and count <= left <= @groups.size
      and every at in left - count..left {
        @groups[at].is_full() and @groups[at].start == start + 64 * (left - 1 - at)
      })
}

pub spec fn Reach.is_listed(self, ids: [NodeId]) -> Bool {
  ids.size >= 2
    and ids[0] == no_sets
    and ids[1] == empty_set
    and are_rising(ids)
    and (every at, id in ids { @has(id) and at <= id })
    and every id: NodeId {
      if @has(id) { ids.has(id) }
    }
}

pub spec fn are_rising(ids: [NodeId]) -> Bool {
  every j in 0..ids.size {
    every i in 0..j { ids[i] < ids[j] }
  }
}

// `ids` has the old id for each new one.
pub spec fn is_copy(node: Node, original: Node, ids: [NodeId]) -> Bool {
  node.item == original.item
    and ids.get(node.low) == original.low
    and ids.get(node.high) == original.high
}

pub spec fn is_renumbering(list: [Node], nodes: [Node], ids: [NodeId]) -> Bool {
  ids.size == nodes.size
    and 2 <= ids.size <= list.size
    and ids[0] == no_sets
    and ids[1] == empty_set
    and are_rising(ids)
    and every at, id in ids { id < list.size and is_copy(nodes[at], list[id], ids) }
}

pub spec fn Group.is_node(self) -> Bool { @bits == 1 and @start >= 2 }

pub spec fn Group.is_word(self) -> Bool { @start % 64 == 0 and not @has(0) and not @has(1) }

pub spec fn are_apart(groups: [Group], width: Int) -> Bool {
  every j in 0..groups.size {
    every i in 0..j { groups[j].start + width <= groups[i].start }
  }
}

// They differ only in their slots.
pub spec fn are_alike(a: [Group], b: [Group]) -> Bool {
  a.size == b.size and every at in 0..a.size { a[at] == Group { ..b[at], slot: a[at].slot } }
}
