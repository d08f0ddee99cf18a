// Finds the nodes that some roots lead to, and gives each a slot, so that a list can hold a value
// for each of them.
//
// Children have smaller ids than their parents, so one sweep down the ids finds them all, and one
// sweep up meets children first. Neither needs a stack or a hash table, and both read the nodes in
// the order that they're stored.

import ./nodes { Node, NodeId, empty_set, is_terminal, lowest_child, no_sets }

// Which of a node's children a sweep goes on to.
pub data Follows { low: Bool, high: Bool }

fn both_children(_id: NodeId, _node: Node) -> Follows { Follows { low: true, high: true } }

// The nodes from `from` up to some id, which follow each child that's `no_sets` or isn't below
// `lowest_child`.
pub data Stretch { from: NodeId, lowest_child: NodeId }

// Bit n stands for the id `start + n`, whose slot is `slot + n`. `cut_lows` and `cut_highs` say
// which of their children weren't followed.
pub data Group { start: NodeId, slot: u32 = 0, bits: u64, cut_lows: u64, cut_highs: u64 }

// Says whether it has 64 nodes, and all their children were followed.
pub fn Group.is_full(self) -> Bool { @bits == u64.max_value() and @cut_lows | @cut_highs == 0 }

// Calls `visit` with the id and slot of each node, lowest first.
pub inline fn Group.each<E>(self, visit: fn(NodeId, Size) fails E) fails E {
  var bits = @bits
  while bits != 0 {
    n = bits.trailing_zeros()
    visit(@start | NodeId(n), Int(@slot) + n)
    bits &= bits - 1
  }
}

// Returns the node with `no_sets` in place of each child that wasn't followed.
pub inline fn Group.cut(self, id: NodeId, take node: Node) -> Node {
  if @cut_lows | @cut_highs != 0 {
    bit = u64(1) << (id - @start)
    if @cut_lows & bit != 0 { node.low = no_sets }
    if @cut_highs & bit != 0 { node.high = no_sets }
  }

  node
}

// Slots rise with ids, and a terminal's slot is its id. A sweep gives out slots for 64 ids at a
// time, so some go unused, but finding one takes just a subtraction.
pub type Reach {
  pub readonly slot_count: Size,
  // The nodes other than the terminals, from the highest id down.
  pub readonly groups: List<Group>,
  // For each 64 ids, how much lower their slots are. If few nodes were found, this is empty and
  // each group has just one node.
  gaps: List<u32>,
}

// Clearing and scanning a bit for each of this many ids takes about as long as putting one node
// through a heap. So a small family in a large store uses a heap, and takes time by its own size.
const ids_per_heap_step = 4096

// `whole_from` may say that the highest root leads to every node from that id up to its own.
pub simd fn Reach.of_all(list: [Node], roots: [NodeId], whole_from: NodeId?) -> Reach {
  Reach(list, roots, whole_from, (_, _) => Stretch { from: 0, lowest_child: 0 }, both_children)
}

// `follows` may be called more than once for a node. It isn't needed within a stretch, and
// `stretch_in` returns one that ends at its second id, and goes back no further than the first.
pub inline fn Reach.new(
  list: [Node],
  roots: [NodeId],
  whole_from: NodeId?,
  stretch_in: fn(NodeId, Size) -> Stretch,
  follows: fn(NodeId, Node) -> Follows,
) -> Reach {
  highest = max(roots.max() else empty_set, empty_set)
  var limit = highest / ids_per_heap_step
  if whole_from is some(from) and highest - from >= limit { limit = 0 }
  by_heap(list, roots, limit, follows)
    else by_sweep(list[..Int(highest) + 1], roots, whole_from, stretch_in, follows)
}

// Returns none if there are more than `limit` nodes.
inline fn by_heap(
  list: [Node],
  roots: [NodeId],
  limit: Size,
  follows: fn(NodeId, Node) -> Follows,
) -> Reach? {
  if limit < roots.size { return none }

  var waiting = Heap.of(roots.list(), is_higher), groups = List<Group>()
  while waiting.pop(is_higher) is some(id) and not is_terminal(id) {
    if groups.last()?.start == id { continue }
    if groups.size == limit { return none }
    followed = follows(id, list[id])
    (cut_lows, cut_highs) = (u64(not followed.low), u64(not followed.high))
    groups.push(Group { start: id, bits: 1, cut_lows, cut_highs })
    Node { low, high, .. } = list[id]
    if followed.low and not is_terminal(low) { waiting.push(low, is_higher) }
    if followed.high and not is_terminal(high) { waiting.push(high, is_higher) }
  }

  slot_count = groups.size + 2
  for at, edit group in groups { group.slot = u32(slot_count - 1 - at) }
  Reach { slot_count, groups, gaps: [] }
}

fn is_higher(a: NodeId, b: NodeId) -> Bool { a > b }

// The list ends at the highest root.
inline fn by_sweep(
  list: [Node],
  roots: [NodeId],
  whole_from: NodeId?,
  stretch_in: fn(NodeId, Size) -> Stretch,
  follows: fn(NodeId, Node) -> Follows,
) -> Reach {
  var words = List.filled(list.size.ceil_div(64), u64(0)), groups = List<Group>()
  for root in roots { mark(edit words, root) }
  words[0] |= terminal_bits

  // The nodes from `known_from` on are sure to be found, since no edge on the way to them is cut.
  var stretch = Stretch { from: NodeId.max_value(), lowest_child: 0 }, known_from = list.size
  if whole_from is some(from) {
    stretch = stretch_in(from, list.size)
    known_from = max(stretch.from, from)
    mark_all(edit words, known_from, list.size)
  }

  var words_in_a_row = 0
  for at in reverse 0..words.size {
    if words[at] == 0 {
      words_in_a_row = 0
      continue
    }

    words_in_a_row += 1
    start = NodeId(at * 64)
    nodes = list[start..].first_items(64)
    for n in 0..64 by 5 { list.prefetch(Int(start) - prefetch_distance + n) }

    // How far this looks ahead goes by the work that's been done, since it may be looking at
    // garbage.
    if start < stretch.from {
      stretch = stretch_in(NodeId(max(start - 256 * words_in_a_row, 0)), start + nodes.size)
    }

    groups.push(
      if start >= known_from and lowest_child(nodes) >= known_from {
        Group { start, bits: words[at], cut_lows: 0, cut_highs: 0 }
      } else if start >= stretch.from
          and (stretch.lowest_child == 0 or lowest_child(nodes) >= stretch.lowest_child) {
        visit(edit words, nodes, start, both_children)
      } else {
        visit(edit words, nodes, start, follows)
      }
    )
  }

  var gaps = List.filled(words.size, u32(0)), slot: Size = 0
  for edit group in reverse groups {
    group.slot = u32(slot)
    gaps[group.start / 64] = group.start - group.slot
    slot += 64
  }

  Reach { slot_count: slot - 63 + (list.size - 1) % 64, groups, gaps }
}

const terminal_bits: u64 = 0b11

// The processor doesn't foresee reads that go down by words, and up within each.
const prefetch_distance = 2048

// Marks the children of the marked nodes in one word, which has the ids from `start` on.
inline fn visit(
  edit words: [u64],
  nodes: [Node],
  start: NodeId,
  follows: fn(NodeId, Node) -> Follows,
) -> Group {
  skipped = if start == 0 { terminal_bits } else { 0 }
  var done = skipped, cut_lows: u64 = 0, cut_highs: u64 = 0

  // A node's children may be in its own word, so this goes on until that word gains no more.
  while words[start / 64] != done {
    var bits = words[start / 64] & ~done
    done |= bits
    while bits != 0 {
      n = bits.trailing_zeros()
      node = nodes[n]
      followed = follows(start | NodeId(n), node)
      if followed.low { mark(edit words, node.low) } else { cut_lows |= u64(1) << n }
      if followed.high { mark(edit words, node.high) } else { cut_highs |= u64(1) << n }
      bits &= bits - 1
    }
  }

  Group { start, bits: done & ~skipped, cut_lows, cut_highs }
}

inline fn mark(edit words: [u64], id: NodeId) { words[id / 64] |= u64(1) << (id % 64) }

fn mark_all(edit words: [u64], from: Size, end: Size) {
  for at in from / 64..end.ceil_div(64) {
    below_end = u64.max_value() >> max(at * 64 + 64 - end, 0)
    words[at] |= below_end & (u64.max_value() <<% max(from - at * 64, 0))
  }
}

// Returns the number of nodes, without the terminals.
pub fn Reach.node_count(self) -> Size { @groups.sum(group => group.bits.count_ones()) }

// The node has to be a terminal, or one that was found.
pub inline fn Reach.slot(self, id: NodeId) -> Int {
  if id / 64 >= @gaps.size { return @search(id) }

  Int(id) - @gaps[id / 64]
}

fn Reach.search(self, id: NodeId) -> Int {
  if is_terminal(id) { return id }

  // A small family's nodes were often made together.
  if @groups.get(@groups[0].start - id) is some(group) and group.start == id { return group.slot }
  @groups[@groups.partition_point(other => other.start > id)].slot
}

// Calls `visit` with the id and slot of each node but the terminals, lowest first.
pub inline fn Reach.each<E>(self, visit: fn(NodeId, Size) fails E) fails E {
  for group in reverse @groups { group.each(visit) }
}

// Does the same from `first_slot` on, or from a little before it.
pub inline fn Reach.each_from(self, first_slot: Size, visit: fn(NodeId, Size)) {
  end = @groups.partition_point(group => group.slot + 64 > first_slot)
  for group in reverse @groups[..end] { group.each(visit) }
}

// Returns the node's new id for each slot, if the nodes that were found are moved together.
pub fn Reach.new_ids(self) -> List<NodeId> {
  var new_ids = List.filled(@slot_count, no_sets), last = empty_set
  new_ids[empty_set] = empty_set
  @each((_, slot) => {
    last += 1
    new_ids[slot] = last
  })

  new_ids
}

pub inline fn Reach.renumbered(self, node: Node, new_ids: [NodeId]) -> Node {
  Node { item: node.item, low: new_ids[@slot(node.low)], high: new_ids[@slot(node.high)] }
}
