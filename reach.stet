// Finds the nodes that some roots lead to, and numbers them in order of id.
//
// Children have smaller ids than their parents, so one sweep down the ids finds them all, and one
// sweep up meets children first. Neither needs a stack or a hash table, and both read the nodes in
// the order that they're stored.

import hint
import ./nodes { Node, NodeId, empty_set, is_terminal }

// The children that a sweep goes on to. A terminal stands for one that it leaves out.
pub data Children { low: NodeId, high: NodeId }

pub fn all_children(_id: NodeId, node: Node) -> Children {
  Children { low: node.low, high: node.high }
}

// The ids `start + n`, for each bit n that's set.
data Group { start: NodeId, bits: u64 }

// The terminals always have the positions 0 and 1.
pub type Reach {
  // The number of nodes, including the terminals.
  pub readonly size: Size,
  // The nodes other than the terminals, from the highest id down.
  groups: List<Group>,
  // A bit for each id up to the highest root, and for each word of those, the number of bits that
  // are set before it. If few nodes were found, both are empty and each group has just one node.
  words: List<u64>,
  before: List<NodeId>,
} where before.size == words.size

// Clearing and scanning a bit for each of this many ids takes about as long as putting one node
// through a heap. So a small family in a large store uses a heap, and takes time by its own size.
const ids_per_heap_step = 4096

pub inline fn Reach.new(
  list: [Node],
  roots: [NodeId],
  children_of: fn(NodeId, Node) -> Children,
) -> Reach {
  highest = max(roots.max() else empty_set, empty_set)
  by_heap(list, roots, highest / ids_per_heap_step, children_of)
    else by_sweep(list, roots, highest, children_of)
}

// Returns none if there are more than `limit` nodes.
inline fn by_heap(
  list: [Node],
  roots: [NodeId],
  limit: Size,
  children_of: fn(NodeId, Node) -> Children,
) -> Reach? {
  if limit < roots.size { return none }

  var waiting = Heap.of(roots.list(), is_higher), groups = List<Group>()
  while waiting.pop(is_higher) is some(id) and not is_terminal(id) {
    if groups.last()?.start == id { continue }
    if groups.size == limit { return none }
    groups.push(Group { start: id, bits: 1 })
    Children { low, high } = children_of(id, list[id])
    if not is_terminal(low) { waiting.push(low, is_higher) }
    if not is_terminal(high) { waiting.push(high, is_higher) }
  }

  Reach { size: groups.size + 2, groups, words: [], before: [] }
}

fn is_higher(a: NodeId, b: NodeId) -> Bool { a > b }

inline fn by_sweep(
  list: [Node],
  roots: [NodeId],
  highest: NodeId,
  children_of: fn(NodeId, Node) -> Children,
) -> Reach {
  var words = List.filled(highest / 64 + 1, u64(0)), groups = List<Group>(), size = 2
  for root in roots { mark(edit words, root) }
  words[0] |= terminal_bits
  for at in reverse 0..words.size {
    if words[at] == 0 { continue }

    // A node's children may be in its own word, so this goes on until that word gains no more.
    skipped = if at == 0 { terminal_bits } else { 0 }
    var done = skipped
    while words[at] != done {
      var bits = words[at] & ~done
      done |= bits
      while bits != 0 {
        id = NodeId(at * 64 + bits.trailing_zeros())
        Children { low, high } = children_of(id, list[id])
        mark(edit words, low)
        mark(edit words, high)
        bits &= bits - 1
      }
    }

    groups.push(Group { start: NodeId(at * 64), bits: done & ~skipped })
    size += (done & ~skipped).count_ones()
  }

  var before = List.filled(words.size, NodeId(0)), count = 0
  for group in reverse groups {
    before[group.start / 64] = NodeId(count)
    count += words[group.start / 64].count_ones()
  }

  Reach { size, groups, words, before }
}

const terminal_bits: u64 = 0b11

inline fn mark(edit words: [u64], id: NodeId) { words[id / 64] |= u64(1) << (id % 64) }

// Returns the number of nodes that come before this one, which has to be among them.
pub inline fn Reach.position(self, id: NodeId) -> NodeId {
  at = id / 64
  if at >= @words.size { return @search(id) }
  @before[at] + NodeId((@words[at] & ((u64(1) << (id % 64)) - 1)).count_ones())
}

fn Reach.search(self, id: NodeId) -> NodeId {
  hint.no_inline()

  if is_terminal(id) {
    id
  } else {
    NodeId(@size - 1 - @groups.partition_point(g => g.start > id))
  }
}

// Calls `visit` with the id and position of each node but the terminals, lowest first.
pub inline fn Reach.each(self, visit: fn(NodeId, Size)) {
  var position = 2
  for group in reverse @groups {
    var bits = group.bits
    while bits != 0 {
      visit(group.start + NodeId(bits.trailing_zeros()), position)
      position += 1
      bits &= bits - 1
    }
  }
}

// Returns the node with its children's positions in place of their ids.
pub inline fn Reach.renumbered(self, node: Node) -> Node {
  Node { item: node.item, low: @position(node.low), high: @position(node.high) }
}
