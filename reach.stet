// Finds the nodes that some roots lead to, and gives each a slot, so that a list can hold a value
// for each of them.
//
// Children have smaller ids than their parents, so one sweep down the ids finds them all, and one
// sweep up meets children first. Neither needs a stack or a hash table, and both read the nodes in
// the order that they're stored.

import hint
import ./nodes { Node, NodeId, empty_set, is_terminal, no_sets }

// Which of a node's children a sweep goes on to.
pub data Follows { low: Bool, high: Bool }

pub fn both_children(_id: NodeId, _node: Node) -> Follows { Follows { low: true, high: true } }

// Returns the node with `no_sets` in place of each child that isn't followed.
pub inline fn Follows.cut(self, node: Node) -> Node {
  low = node.low & (0 -% u32(@low))
  high = node.high & (0 -% u32(@high))
  Node { item: node.item, low, high }
}

// Bit n stands for the id `start + n`, whose slot is `slot + n`. `lows` and `highs` say which of
// their children were followed.
data Group { start: NodeId, slot: u32 = 0, bits: u64, lows: u64, highs: u64 }

// Slots rise with ids, and a terminal's slot is its id. A sweep gives out slots for 64 ids at a
// time, so some go unused, but finding one takes just a subtraction.
pub type Reach {
  pub readonly slot_count: Size,
  // The nodes other than the terminals, from the highest id down.
  groups: List<Group>,
  // For each 64 ids, how much lower their slots are. If few nodes were found, this is empty and
  // each group has just one node.
  gaps: List<u32>,
}

// Clearing and scanning a bit for each of this many ids takes about as long as putting one node
// through a heap. So a small family in a large store uses a heap, and takes time by its own size.
const ids_per_heap_step = 4096

// `follows` may be called more than once for a node.
pub inline fn Reach.new(
  list: [Node],
  roots: [NodeId],
  follows: fn(NodeId, Node) -> Follows,
) -> Reach {
  highest = max(roots.max() else empty_set, empty_set)
  by_heap(list, roots, highest / ids_per_heap_step, follows)
    else by_sweep(list, roots, highest, follows)
}

// Returns none if there are more than `limit` nodes.
inline fn by_heap(
  list: [Node],
  roots: [NodeId],
  limit: Size,
  follows: fn(NodeId, Node) -> Follows,
) -> Reach? {
  if limit < roots.size { return none }

  var waiting = Heap.of(roots.list(), is_higher), groups = List<Group>()
  while waiting.pop(is_higher) is some(id) and not is_terminal(id) {
    if groups.last()?.start == id { continue }
    if groups.size == limit { return none }
    followed = follows(id, list[id])
    groups.push(Group { start: id, bits: 1, lows: u64(followed.low), highs: u64(followed.high) })
    Node { low, high, .. } = followed.cut(list[id])
    if not is_terminal(low) { waiting.push(low, is_higher) }
    if not is_terminal(high) { waiting.push(high, is_higher) }
  }

  slot_count = groups.size + 2
  for at, edit group in groups { group.slot = u32(slot_count - 1 - at) }
  Reach { slot_count, groups, gaps: [] }
}

fn is_higher(a: NodeId, b: NodeId) -> Bool { a > b }

inline fn by_sweep(
  list: [Node],
  roots: [NodeId],
  highest: NodeId,
  follows: fn(NodeId, Node) -> Follows,
) -> Reach {
  var words = List.filled(highest / 64 + 1, u64(0)), groups = List<Group>()
  for root in roots { mark(edit words, root) }
  words[0] |= terminal_bits
  for at in reverse 0..words.size {
    if words[at] == 0 { continue }

    // A node's children may be in its own word, so this goes on until that word gains no more.
    start = NodeId(at * 64)
    nodes = list[start..]
    skipped = if at == 0 { terminal_bits } else { 0 }
    var done = skipped, lows: u64 = 0, highs: u64 = 0
    while words[at] != done {
      var bits = words[at] & ~done
      done |= bits
      while bits != 0 {
        n = bits.trailing_zeros()
        followed = follows(start | NodeId(n), nodes[n])
        lows |= u64(followed.low) << n
        highs |= u64(followed.high) << n
        Node { low, high, .. } = followed.cut(nodes[n])
        mark(edit words, low)
        mark(edit words, high)
        bits &= bits - 1
      }
    }

    groups.push(Group { start, bits: done & ~skipped, lows, highs })
  }

  var gaps = List.filled(words.size, u32(0)), slot: Size = 0
  for edit group in reverse groups {
    group.slot = u32(slot)
    gaps[group.start / 64] = group.start - group.slot
    slot += 64
  }

  Reach { slot_count: slot - 63 + highest % 64, groups, gaps }
}

const terminal_bits: u64 = 0b11

inline fn mark(edit words: [u64], id: NodeId) { words[id / 64] |= u64(1) << (id % 64) }

// Returns the number of nodes, without the terminals.
pub fn Reach.node_count(self) -> Size { @groups.sum(group => group.bits.count_ones()) }

// The node has to be a terminal, or one that was found.
pub inline fn Reach.slot(self, id: NodeId) -> Int {
  if id / 64 >= @gaps.size {
    hint.cold_path()
    return @search(id)
  }

  Int(id) - @gaps[id / 64]
}

fn Reach.search(self, id: NodeId) -> Int {
  hint.no_inline()

  if is_terminal(id) { id } else { @groups[@groups.partition_point(g => g.start > id)].slot }
}

// Calls `visit` with the id, the slot and the followed children of each node but the terminals,
// lowest first. It may start a little before `first_slot`.
pub inline fn Reach.each_from<E>(self, first_slot: Size, visit: fn(NodeId, Size, Follows) fails E)
    fails E {
  end = @groups.partition_point(group => group.slot + 64 > first_slot)
  for group in reverse @groups[..end] {
    Group { start, slot, lows, highs, .. } = group
    var bits = group.bits
    while bits != 0 {
      n = bits.trailing_zeros()
      followed = Follows { low: (lows >> n) & 1 != 0, high: (highs >> n) & 1 != 0 }
      visit(start + NodeId(n), Int(slot) + n, followed)
      bits &= bits - 1
    }
  }
}

pub inline fn Reach.each<E>(self, visit: fn(NodeId, Size) fails E) fails E {
  @each_from(0, (id, slot, _) => visit(id, slot))
}

// Returns the node's new id for each slot, if the nodes that were found are moved together.
pub fn Reach.new_ids(self) -> List<NodeId> {
  var new_ids = List.filled(@slot_count, no_sets), last = empty_set
  new_ids[empty_set] = empty_set
  @each((_, slot) => {
    last += 1
    new_ids[slot] = last
  })

  new_ids
}

pub inline fn Reach.renumbered(self, node: Node, new_ids: [NodeId]) -> Node {
  Node { item: node.item, low: new_ids[@slot(node.low)], high: new_ids[@slot(node.high)] }
}
