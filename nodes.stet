// Holds nodes, and finds the one with a given item and children, so that none is stored twice.
//
// One hash table for all of them would miss the cache on every node that's made. This goes by a
// node's *youngest* child instead, which is the one with the larger id. Operations make nodes an
// item at a time, so that child is nearly always *near*: among the last few thousand nodes. Its
// parents are newer still, so a small table of recent nodes is enough to find them. The parents of
// a *far* child are in a table for its block of ids, which isn't filled in until it's needed.

import ./reach { Reach }

pub type ItemId = u32
pub type NodeId = u32

// A node stands for the sets of `low`, and those of `high` with `item` added to each. The item
// comes before every item of those sets.
pub data Node { item: ItemId, low: NodeId, high: NodeId }

// Every diagram ends at these two, which are the family with no sets, and the one with just the
// empty set.
pub const no_sets: NodeId = 0
pub const empty_set: NodeId = 1

// The terminals have this in place of an item. It comes after all of them.
pub const no_item: ItemId = u32.max_value()

pub fn is_terminal(id: NodeId) -> Bool { id <= empty_set }

pub fn terminal(id: NodeId) -> Node { Node { item: no_item, low: id, high: no_sets } }

fn Node.youngest(self) -> NodeId { max(@low, @high) }

// Returns the lowest child of these nodes other than `no_sets`.
pub inline fn lowest_child(nodes: [Node]) -> Int {
  claim every node in nodes { node.is_above(result) }

  // Taking 1 from each makes `no_sets` the highest.
  var lowest = NodeId.max_value()
  for node in nodes { lowest = min(lowest, min(node.low -% 1, node.high -% 1)) }
  Int(lowest) + 1
}

fn Node.hash(self) -> Size {
  mixed = (u64(@low) | u64(@high) << 32) +% u64(@item) *% 0x9e37_79b9_7f4a_7c15
  Size((mixed *% 0xd6e8_feb8_6659_fd93).rotate_left(24) >> 8)
}

const first_window = 32
const block_bits = 10

// At these sizes, the tables of recent nodes leave most of a processor's second cache for other
// work.
const usual_widest_window = 1 << 15

fn hash_count(window: Size) -> Size { min(2 * window, 1 << 14) }

// A node's id is its position in `list`. Its children have smaller ids.
pub type Nodes {
  pub readonly list: List<Node>,
  // The newest node for each hash.
  newest: List<NodeId>,
  // A ring with, for each recent node, the one before it with the same hash. Its size is the
  // *window*, which is how far back a child can be and still count as near.
  previous: List<NodeId>,
  widest_window: Size,
  // For each block, the last node that was made while its youngest child there was near.
  last_parents: List<NodeId>,
  blocks: List<Block>,
  // The size of `list` before the last rewrite, and the most since its spare room was given back.
  last_size: Size = 0,
  peak_size: Size = 0,
}

// A hash table of the nodes whose youngest child is in one block of ids. It has those that were
// made when that child was far, and the others up to `filled_to`. A free slot has `no_sets`.
type Block { slots: List<NodeId> = [], size: Size = 0, filled_to: NodeId = 0 }

pub fn Nodes.new(widest_window: Size = usual_widest_window) -> Nodes {
  require widest_window.is_power_of_two()

  window = min(first_window, widest_window)
  Nodes {
    list: [terminal(no_sets), terminal(empty_set)],
    newest: List.filled(hash_count(window), no_sets),
    previous: List.filled(window, no_sets),
    widest_window,
    last_parents: [],
    blocks: [],
  }
}

// Returns the one id for the sets of `low`, and those of `high` with `item` added.
pub inline fn Nodes.branch(edit self, item: ItemId, low: NodeId, high: NodeId) -> NodeId {
  claim if high == no_sets {
    result == low and identical(self, old self)
  } else {
    has_or_adds(old @list, @list, Node { item, low, high }, result)
  }

  if high == no_sets { return low }
  node = Node { item, low, high }
  if @is_near(node, NodeId(@list.size)) { return @branch_near(node) }
  @branch_far(node)
}

inline fn Nodes.branch_near(edit self, node: Node) -> NodeId {
  claim has_or_adds(old @list, @list, node, result)

  id = NodeId(@list.size)
  var other = @newest[node.hash() & (@newest.size - 1)]
  while other > node.youngest() {
    if @list[other] == node { return other }
    other = @previous[other & (@previous.size - 1)]
  }

  @note_near(node, id)
  @list.push(node)
  id
}

inline fn Nodes.is_near(self, node: Node, id: NodeId) -> Bool {
  Int(id) - node.youngest() <= @previous.size
}

inline fn Nodes.note_near(edit self, node: Node, id: NodeId) {
  @link(node, id)
  block = node.youngest() >> block_bits
  if block >= @last_parents.size { @last_parents.grow_to(block + 1, no_sets) }
  @last_parents[block] = id
}

fn Nodes.note_far(edit self, id: NodeId) {
  number = @list[id].youngest() >> block_bits
  @add_blocks(number)
  @blocks[number].make_room(@list, 1)
  @blocks[number].add(@list, id)
}

inline fn Nodes.link(edit self, node: Node, id: NodeId) {
  @previous[id & (@previous.size - 1)] = replace(edit @newest[node.hash() & (@newest.size - 1)], id)
}

fn Nodes.branch_far(edit self, node: Node) -> NodeId {
  claim has_or_adds(old @list, @list, node, result)

  while @previous.size < @widest_window {
    @widen()
    if @is_near(node, NodeId(@list.size)) { return @branch_near(node) }
  }

  number = node.youngest() >> block_bits
  @add_blocks(number)
  if @last_parents[number] > @blocks[number].filled_to { @fill(number) }

  edit block = @blocks[number]
  slot = block.slot_for(@list, node)
  if block.slots[slot] != no_sets { return block.slots[slot] }
  id = NodeId(@list.size)
  block.slots[slot] = id
  block.size += 1
  @list.push(node)
  id
}

// A small store has a small window. No child is treated as far until it can't get any wider.
fn Nodes.widen(edit self) {
  window = min(@previous.size * 4, @widest_window)
  @newest = List.filled(hash_count(window), no_sets)
  @previous = List.filled(window, no_sets)
  @link_from(2)
}

// Nodes that are outside the window needn't be linked, since their children are too.
fn Nodes.link_from(edit self, first: Size) {
  for id in max(@list.size - @previous.size, first)..@list.size { @link(@list[id], NodeId(id)) }
}

inline fn Nodes.add_blocks(edit self, last: Size) {
  if last >= @blocks.size {
    @blocks.grow_to(last + 1, Block {})
    @last_parents.grow_to(last + 1, no_sets)
  }
}

// Brings a block's table up to date with the nodes that were made while their child was near.
fn Nodes.fill(edit self, number: Size) {
  first = max(max(number << block_bits, @blocks[number].filled_to), empty_set) + 1
  var missing = List.filled(@last_parents[number] + 1 - first, no_sets), count = 0
  for id in first..@last_parents[number] + 1 {
    node = @list[id]
    missing[count] = NodeId(id)
    count += Int((node.youngest() >> block_bits == number) & @is_near(node, NodeId(id)))
  }

  edit block = @blocks[number]
  block.make_room(@list, count)
  for id in missing[..count] { block.add(@list, id) }
  block.filled_to = @last_parents[number]
}

// Returns the slot that has this node, or else the free one where it would go.
inline fn Block.slot_for(edit self, list: [Node], node: Node) -> Size {
  @make_room(list, 1)
  var slot = node.hash() & (@slots.size - 1)
  while @slots[slot] != no_sets and list[@slots[slot]] != node {
    slot = (slot + 1) & (@slots.size - 1)
  }

  slot
}

// Adds a node that the table has room for, and doesn't have yet.
inline fn Block.add(edit self, list: [Node], id: NodeId) {
  var slot = list[id].hash() & (@slots.size - 1)
  while @slots[slot] != no_sets { slot = (slot + 1) & (@slots.size - 1) }
  @slots[slot] = id
  @size += 1
}

inline fn Block.make_room(edit self, list: [Node], more: Size) {
  if 2 * (@size + more) > @slots.size { @grow(list, more) }
}

fn Block.grow(edit self, list: [Node], more: Size) {
  capacity = 1 << (3 * (@size + more) + 8).bit_width()
  crowded = replace(edit @slots, List.filled(capacity, no_sets))
  @size = 0
  for id in crowded {
    if id != no_sets { @add(list, id) }
  }
}

// Adds copies of the nodes from `from` on, 64 at a time, and returns where it stopped. That's at
// `end`, or at the first to have a child other than `no_sets` that's below `floor`. A copy's
// children are as far back from it as the original's are, and the caller has to know that each copy
// is new.
pub simd fn Nodes.copy_shifted(edit self, from: NodeId, end: Size, floor: NodeId) -> Size {
  first_copy = @list.size
  shift = NodeId(first_copy - from)
  var at: Size = from, farthest: u32 = 0, copies = [terminal(no_sets); 64]
  while at + 64 <= end and lowest_child(@list[at..at + 64]) >= floor {
    // The list's spare room isn't in the cache either.
    for n in 0..64 by 5 {
      @list.prefetch(at + 256 + n)
      @list.prefetch(@list.size + 256 + n)
    }

    originals = @list[at..at + 64]

    // This tests that the ids fit, so nothing below wraps, and the loop can use vectors.
    first = NodeId(@list.size + 64) - 64
    var farthest_here: u32 = 0
    for n in 0..64 {
      Node { item, low, high } = originals[n]
      node = Node {
        item,
        low: if low == no_sets { low } else { low +% shift },
        high: high +% shift,
      }

      copies[n] = node
      farthest_here = max(farthest_here, first +% u32(n) -% node.youngest())
    }

    @list.extend(copies)
    if farthest_here > @previous.size {
      for id in @list.size - 64..@list.size {
        if not @is_near(@list[id], NodeId(id)) { @note_far(NodeId(id)) }
      }
    }

    farthest = max(farthest, farthest_here)
    at += 64
  }

  if at > from { @note_copies(first_copy, min(farthest, @previous.size)) }
  at
}

// Does at once what `note_near` would for each node from `first` on. No near child is further back
// than `farthest`.
fn Nodes.note_copies(edit self, first: Size, farthest: Size) {
  last = @list.size - 1
  @last_parents.grow_to((last >> block_bits) + 1, no_sets)
  for block in max(first - farthest, 0) >> block_bits..=last >> block_bits {
    @last_parents[block] =
      max(@last_parents[block], NodeId(min(((block + 1) << block_bits) + farthest, last)))
  }

  @link_from(first)
}

// Drops the nodes that weren't reached, and moves the rest together. `kept` has their ids.
internal fn Nodes.keep_only(edit self, reach: Reach, kept: [NodeId]) {
  @blocks.clear()
  @last_parents.clear()
  @newest.fill(no_sets)
  size = @list.size
  for at, id in kept { @list[at] = @list[id] }
  @list.truncate(kept.size)
  reach.renumber(edit @list, kept, proof_only(old @list))

  // A caller that fills the same room again and again is quicker, and peaks lower, if it's kept.
  @peak_size = max(@peak_size, size)
  if @peak_size > 4 * min(size, replace(edit @last_size, size)) {
    @list.shrink_to_fit()
    @peak_size = 0
  }

  for at in 2..@list.size {
    (node, id) = (@list[at], NodeId(at))
    if @is_near(node, id) { @note_near(node, id) } else { @note_far(id) }
  }
}

// Claims are written in these terms.

// No child other than `no_sets` is below the floor.
pub spec fn Node.is_above(self, floor: Int) -> Bool {
  (@low == no_sets or @low >= floor) and (@high == no_sets or @high >= floor)
}

pub spec fn is_well_linked(list: [Node]) -> Bool {
  list.size >= 2
    and list[0] == terminal(no_sets)
    and list[1] == terminal(empty_set)
    and every id in 2..list.size { list[id].low < id and no_sets < list[id].high < id }
}

spec fn has_or_adds(before: [Node], after: [Node], node: Node, id: NodeId) -> Bool {
  after.get(id) == node and (after == before or after == before + [node])
}

// No node is there twice, and `branch` would find each of them.
pub spec fn Nodes.is_sound(self) -> Bool {
  is_well_linked(@list)
    and Set.of(@list).size == @list.size
    and @widest_window.is_power_of_two()
    and @previous.size.is_power_of_two()
    and min(first_window, @widest_window) <= @previous.size <= @widest_window
    and @newest.size == hash_count(@previous.size)
    and @blocks.size <= @last_parents.size
    and (every id in @newest + @last_parents { id < @list.size })
    and (every block in @blocks { block.is_sound(@list) })
    and every id in 2..@list.size { @can_find(@list[id], NodeId(id)) }
}

spec fn Block.is_sound(self, list: [Node]) -> Bool {
  (@slots.is_empty() or @slots.size.is_power_of_two())
    and @size == @slots.count(id => id != no_sets)
    and @filled_to < list.size
    and every id in @slots { id < list.size }
}

spec fn Nodes.can_find(self, node: Node, id: NodeId) -> Bool {
  number = node.youngest() >> block_bits
  block = @blocks.get(number) else Block {}
  will_be_filled = @is_near(node, id) and block.filled_to < id <= (@last_parents.get(number) else 0)
  is_still_near = @list.size - node.youngest() <= @previous.size
  (will_be_filled or block.slots.has(id))
    and if is_still_near { @leads_to(@newest[node.hash() & (@newest.size - 1)], id) }
}

spec fn Nodes.leads_to(self, from: NodeId, id: NodeId) -> Bool {
  decreases from

  next = @previous.get(from & (@previous.size - 1)) else from
  from == id or (id <= next < from and @leads_to(next, id))
}
