// Holds nodes, and finds the one with a given item and children, so that none is stored twice.
//
// One hash table for all of them would miss the cache on every node that's made. This goes by a
// node's *youngest* child instead, which is the one with the larger id. Operations make nodes an
// item at a time, so that child is nearly always *near*: among the last few thousand nodes. Its
// parents are newer still, so a small table of recent nodes is enough to find them. The parents of
// a *far* child are in a table for its block of ids, which isn't filled in until it's needed.

import ./hashing { scramble }
import ./reach { Reach, is_renumbering }

part proofs/nodes

pub type ItemId = u32
pub type NodeId = u32

// A node stands for the sets of `low`, and those of `high` with `item` added to each. The item
// comes before every item of those sets.
pub data Node { item: ItemId, low: NodeId, high: NodeId }

// Every diagram ends at these two, which are the family with no sets, and the one with just the
// empty set.
pub const no_sets: NodeId = 0
pub const empty_set: NodeId = 1

// The terminals have this in place of an item. It comes after all of them.
pub const no_item: ItemId = u32.max_value()

pub fn is_terminal(id: NodeId) -> Bool { id <= empty_set }

pub fn terminal(id: NodeId) -> Node { Node { item: no_item, low: id, high: no_sets } }

fn Node.youngest(self) -> NodeId { max(@low, @high) }

// Returns the lowest child of these nodes other than `no_sets`.
pub inline fn lowest_child(nodes: [Node]) -> Int {
  claim every node in nodes { node.is_above(result) }

  // Taking 1 from each makes `no_sets` the highest.
  var lowest = NodeId.max_value()
  for node in nodes { lowest = min(lowest, min(node.low -% 1, node.high -% 1)) }
  Int(lowest) + 1
}

fn Node.hash(self) -> Size {
  scramble((u64(@low) | u64(@high) << 32) +% u64(@item) *% 0x9e37_79b9_7f4a_7c15)
}

// Returns where a hash table of this size has the node, or starts to look for it.
inline fn Node.home(self, size: Size) -> Int {
  claim result == home_of(self, size)

  @hash() & (size - 1)
}

inline fn wrap(position: Int, size: Size) -> Int {
  claim result == wrapped(position, size)

  position & (size - 1)
}

const first_window = 32
const block_bits = 10

// At these sizes, the tables of recent nodes leave most of a processor's second cache for other
// work.
const usual_widest_window = 1 << 15

fn hash_count(window: Size) -> Size { min(2 * window, 1 << 14) }

// A node's id is its position in `list`. Its children have smaller ids.
pub type Nodes {
  pub readonly list: List<Node>,
  // The newest node for each hash.
  newest: List<NodeId>,
  // A ring with, for each recent node, the one before it with the same hash. Its size is the
  // *window*, which is how far back a child can be and still count as near.
  previous: List<NodeId>,
  widest_window: Size,
  // For each block, the last node that was made while its youngest child there was near.
  last_parents: List<NodeId>,
  blocks: List<Block>,
  // The size of `list` before the last rewrite, and the most since its spare room was given back.
  last_size: Size = 0,
  peak_size: Size = 0,
}

// A hash table of the nodes whose youngest child is in one block of ids. It has those that were
// made when that child was far, and the others up to `filled_to`. A free slot has `no_sets`, and
// none has an id above `highest`.
type Block { slots: List<NodeId> = [], size: Size = 0, filled_to: NodeId = 0, highest: NodeId = 0 }

pub fn Nodes.new(widest_window: Size = usual_widest_window) -> Nodes {
  require widest_window.is_power_of_two()
  claim result.is_sound() and result.list.size == 2

  window = min(first_window, widest_window)
  Nodes {
    list: [terminal(no_sets), terminal(empty_set)],
    newest: List.filled(hash_count(window), no_sets),
    previous: List.filled(window, no_sets),
    widest_window,
    last_parents: [],
    blocks: [],
  }
}

// Returns the one id for the sets of `low`, and those of `high` with `item` added.
pub inline fn Nodes.branch(edit self, item: ItemId, low: NodeId, high: NodeId) -> NodeId {
  spec was_ready = old (@is_sound() and low < @list.size and high < @list.size)

  claim if was_ready { @is_sound() }
  claim if was_ready {
    if high == no_sets {
      result == low and identical(self, old self)
    } else {
      has_or_adds(old @list, @list, Node { item, low, high }, result)
    }
  }

  if high == no_sets { return low }
  node = Node { item, low, high }
  if @is_near(node, NodeId(@list.size)) { return @branch_near(node) }
  @branch_far(node)
}

inline fn Nodes.branch_near(edit self, node: Node) -> NodeId {
  spec was_ready = old (@is_sound()
    and node.can_be_at(@list.size)
    and @list.size - node.youngest() <= @previous.size)

  claim if was_ready { @is_sound() and has_or_adds(old @list, @list, node, result) }

  id = NodeId(@list.size)
  var other = @newest[node.home(@newest.size)]
  proof if was_ready { @starts_search(node) }
  while other > node.youngest() {
    // The chain skips no node with this hash.
    invariant if was_ready { @is_searched_to(node, other) }

    if @list[other] == node { return other }
    proof if was_ready { @searches_on(node, other) }
    other = @previous[wrap(other, @previous.size)]
  }

  @push(node)
  @note_near(node, id)
  id
}

// The caller has to put it in the index.
inline fn Nodes.push(edit self, node: Node) {
  spec was_ready = old (@is_sound()
    and node.can_be_at(@list.size)
    and not @list.has(node)
    and @list.size <= NodeId.max_value())

  claim if was_ready {
    @list == old @list + [node] and are_sound(@list) and @is_indexed_to(old @list.size)
  }

  spec before = self
  @list.push(node)
  proof if was_ready { before.stays_indexed(self) }
}

inline fn Nodes.is_near(self, node: Node, id: NodeId) -> Bool {
  Int(id) - node.youngest() <= @previous.size
}

inline fn Nodes.note_near(edit self, node: Node, id: NodeId) {
  spec was_ready = old (@is_indexed_to(id) and @list.get(id) == node and @is_near(node, id))

  claim if was_ready { @is_indexed_to(id + 1) }

  spec (floor, before) = (@floor(id), @tables())
  @link(node, id, proof_only(floor))
  proof if was_ready { @chains().move_on(floor, id + 1, @floor(id + 1), id + 1) }
  block = node.youngest() >> block_bits
  if block >= @last_parents.size { @last_parents.grow_to(block + 1, no_sets) }
  @last_parents[block] = id
  proof if was_ready { before.note_parents(@tables(), id, id, id + 1) }
}

// The near nodes are in the tables' care up to `near_end`.
fn Nodes.note_far(edit self, id: NodeId, near_end: ProofOnly<Int>) {
  spec was_ready = old (@tables().hold(near_end, id) and id < @list.size)

  claim if was_ready { @tables().hold(near_end, id + 1) }

  number = @list[id].youngest() >> block_bits
  @add_blocks(number)
  @blocks[number].make_room(@list, 1)
  @blocks[number].add(@list, id)
}

inline fn Nodes.link(edit self, node: Node, id: NodeId, floor: ProofOnly<Int>) {
  spec was_ready = old (@chains().hold(floor, id)
    and id - floor < @previous.size
    and @list.get(id) == node
    and @is_near(node, id))

  claim if was_ready { @chains().hold(floor, id + 1) }

  spec before = @chains()
  @previous[wrap(id, @previous.size)] = replace(edit @newest[node.home(@newest.size)], id)
  proof if was_ready { before.link(@chains(), floor, id) }
}

fn Nodes.branch_far(edit self, node: Node) -> NodeId {
  spec was_ready = old (@is_sound()
    and node.can_be_at(@list.size)
    and @list.size - node.youngest() > @previous.size)

  claim if was_ready { @is_sound() and has_or_adds(old @list, @list, node, result) }

  while @previous.size < @widest_window {
    invariant if was_ready {
      @is_sound() and @list == old @list and @list.size - node.youngest() > @previous.size
    }

    @widen()
    if @is_near(node, NodeId(@list.size)) { return @branch_near(node) }
  }

  spec size = @list.size
  number = node.youngest() >> block_bits
  @add_blocks(number)
  if @last_parents[number] > @blocks[number].filled_to { @fill(number) }

  spec filled = @tables()
  proof if was_ready { filled.have_table(size, size, number) }
  slot = @blocks[number].slot_for(@list, node)
  proof if was_ready { filled.change_block(@tables(), number, size, size, size) }
  if @blocks[number].slots[slot] != no_sets { return @blocks[number].slots[slot] }

  id = NodeId(@list.size)
  spec searched = @tables()
  proof if was_ready { searched.lack(node) }
  @push(node)
  spec pushed = @tables()
  @blocks[number].put(slot, id)
  proof if was_ready {
    takes_slot(@list, searched.block(number).slots, @blocks[number].slots, slot, id)
    pushed.change_block(@tables(), number, id, id, id + 1)
    @passes_far(id)
  }

  id
}

// A small store has a small window. No child is treated as far until it can't get any wider.
fn Nodes.widen(edit self) {
  spec was_ready = old (@is_sound() and @previous.size < @widest_window)

  claim if was_ready { @is_sound() }

  spec before = self
  window = min(@previous.size * 4, @widest_window)
  @newest = List.filled(hash_count(window), no_sets)
  @previous = List.filled(window, no_sets)
  proof if was_ready { before.widens(self) }
  @link_from(2, are_all_near: false)
}

// Nodes that are outside the window needn't be linked, since their children are too.
inline fn Nodes.link_from(edit self, first: Size, are_all_near: Bool) {
  spec was_ready = old ((if are_all_near { are_within(@list, first, @previous.size) })
    and @chains().hold(@floor(first), first))

  claim if was_ready { @chains().hold(@floor(@list.size), @list.size) }

  spec floor = @floor(@list.size)
  start = max(@list.size - @previous.size, first)
  for at in start..@list.size {
    (node, id) = (@list[at], NodeId(at))
    if are_all_near or @is_near(node, id) { @link(node, id, proof_only(floor)) }
  }
}

inline fn Nodes.add_blocks(edit self, last: Size) {
  claim every near_end: Int, far_end: Int {
    if (old self).tables().hold(near_end, far_end) { @tables().hold(near_end, far_end) }
  }

  if last >= @blocks.size {
    @blocks.grow_to(last + 1, Block {})
    @last_parents.grow_to(last + 1, no_sets)
  }
}

// Brings a block's table up to date with the nodes that were made while their child was near.
fn Nodes.fill(edit self, number: Size) {
  spec was_ready = old (@tables().hold(@list.size, @list.size) and is_well_linked(@list))

  claim if was_ready { @tables().hold(@list.size, @list.size) }
  claim if was_ready {
    number < @blocks.size and @last_parents.get(number) == @blocks[number].filled_to
  }

  missing = @near_parents(number, @blocks[number].filled_to, @last_parents[number])
  @blocks[number].add_all(@list, missing)
  @blocks[number].filled_to = @last_parents[number]
}

// Returns the nodes after one id, and up to another, whose youngest child is near and in a block.
inline fn Nodes.near_parents(self, number: Size, after: NodeId, last: NodeId) -> List<NodeId> {
  spec was_ready = is_well_linked(@list)

  claim if was_ready {
    every id in result { 2 <= id < @list.size }
  }

  claim if was_ready {
    every id: NodeId {
      if max(after, empty_set) < id <= last and @tables().is_near_parent(id, number) {
        result.has(id)
      }
    }
  }

  first = max(max(number << block_bits, after), empty_set) + 1
  var parents = List.filled(last + 1 - first, no_sets), count = 0
  for id in first..last + 1 {
    node = @list[id]
    parents[count] = NodeId(id)
    count += Int((node.youngest() >> block_bits == number) & @is_near(node, NodeId(id)))
  }

  parents.truncate(count)
  parents
}

// Returns the slot that has this node, or else the free one where it would go.
inline fn Block.slot_for(edit self, list: [Node], node: Node) -> Size {
  spec was_ready = old (@is_sound(list))

  claim if was_ready {
    @is_sound(list) and has_all_of(@slots, old @slots) and result < @slots.size
  }

  claim if was_ready {
    if @slots[result] != no_sets {
      list.get(@slots[result]) == node
    } else {
      is_taken_up_to(@slots, home_of(node, @slots.size), result)
        and every id in @slots { id == no_sets or list.get(id) != node }
    }
  }

  @make_room(list, 1)
  var slot = node.home(@slots.size)
  while @slots[slot] != no_sets and list[@slots[slot]] != node {
    // Each slot since the node's home has some other node.
    invariant if was_ready { is_probed(list, @slots, node, slot) }

    proof if was_ready { probes_on(list, @slots, node, slot) }
    slot = wrap(slot + 1, @slots.size)
  }

  slot
}

// Adds a node that the table has room for, and doesn't have yet.
inline fn Block.add(edit self, list: [Node], id: NodeId) {
  spec was_ready = old (@is_sound(list))

  claim if was_ready {
    @is_sound(list) and has_all_of(@slots, old @slots) and @slots.has(id)
  }

  var slot = list[id].home(@slots.size)
  while @slots[slot] != no_sets {
    invariant if was_ready {
      slot >= 0 and is_taken_up_to(@slots, home_of(list[id], @slots.size), slot)
    }

    slot = wrap(slot + 1, @slots.size)
  }

  @put(slot, id)
}

inline fn Block.put(edit self, slot: Int, id: NodeId) {
  @slots[slot] = id
  @size += 1
  @highest = max(@highest, id)
}

inline fn Block.add_all(edit self, list: [Node], ids: [NodeId]) {
  spec was_ready = old (@is_sound(list))

  claim if was_ready {
    @is_sound(list) and has_all_of(@slots, old @slots) and has_all_of(@slots, ids)
  }

  @make_room(list, ids.size)
  for id in ids { @add(list, id) }
}

inline fn Block.make_room(edit self, list: [Node], more: Size) {
  spec was_ready = old (@is_sound(list))

  claim if was_ready { @is_sound(list) and has_all_of(@slots, old @slots) }

  if 2 * (@size + more) > @slots.size { @grow(list, more) }
}

fn Block.grow(edit self, list: [Node], more: Size) {
  claim @is_sound(list) and has_all_of(@slots, old @slots)

  capacity = 1 << (3 * (@size + more) + 8).bit_width()
  crowded = replace(edit @slots, List.filled(capacity, no_sets))
  @size = 0
  for id in crowded {
    if id != no_sets { @add(list, id) }
  }
}

// Adds copies of the nodes from `from` on, 64 at a time, and returns where it stopped. That's at
// `end`, or at the first to have a child other than `no_sets` that's below `floor`. A copy's
// children are as far back from it as the original's are. The newest nodes have to be like those
// from `floor` up to `from`, which makes each copy new.
pub simd fn Nodes.copy_shifted(edit self, from: NodeId, end: Size, floor: NodeId) -> Size {
  spec was_ready = old (@is_sound() and is_shifted(@list, floor, from) and end <= @list.size)

  claim if was_ready {
    @is_sound() and is_shifted(@list, floor, result) and from <= result <= max(from, end)
  }

  claim if was_ready {
    (result - from) % 64 == 0 and has_copies(old @list, @list, floor, from, result)
  }

  first_copy = @list.size
  shift = NodeId(first_copy - from)
  var at: Size = from, farthest: u32 = 0, copies = [terminal(no_sets); 64]
  while at + 64 <= end and lowest_child(@list[at..at + 64]) >= floor {
    invariant if was_ready {
      @chains().hold(@floor(first_copy), first_copy) and are_within(@list, first_copy, farthest)
    }

    // The far copies are in the tables, and the near ones wait for `note_copies`.
    invariant if was_ready {
      has_copies(old @list, @list, floor, from, at) and @tables().hold(first_copy, @list.size)
    }

    // The list's spare room isn't in the cache either.
    for n in 0..64 by 5 {
      @list.prefetch(at + 256 + n)
      @list.prefetch(@list.size + 256 + n)
    }

    // This tests that the ids fit, so nothing below wraps, and the loop can use vectors.
    first = NodeId(@list.size + 64) - 64
    farthest_here = shift_nodes(@list[at..at + 64], shift, first, edit copies)
    spec before = self
    @list.extend(copies)
    proof if was_ready {
      before.chains().stay(@chains(), @floor(first_copy), first_copy)
      before.tables().stay(@tables(), first_copy, first)
    }

    @note_far_from(first, farthest_here, proof_only(first_copy))
    farthest = max(farthest, farthest_here)
    at += 64
  }

  // No copy was looked up, so this is why no node is now stored twice.
  proof if was_ready { copies_are_new(old @list, @list, floor, from, at) }
  if at > from { @note_copies(first_copy, min(farthest, @previous.size)) }
  at
}

// The copies will have the ids from `first` on. This returns how far back their children are.
inline fn shift_nodes(
  originals: [Node],
  shift: NodeId,
  first: NodeId,
  edit copies: [Node; 64],
) -> u32 {
  spec was_ready = originals.size == 64
    and first + 64 <= NodeId.max_value()
    and every n in 0..64 { originals[n].can_be_at(first - shift + n) }

  claim if was_ready {
    every n in 0..64 {
      is_shift(originals[n], copies[n], shift) and first + n - copies[n].youngest() <= result
    }
  }

  var farthest: u32 = 0
  for n in 0..64 {
    Node { item, low, high } = originals[n]
    node = Node { item, low: if low == no_sets { low } else { low +% shift }, high: high +% shift }

    copies[n] = node
    farthest = max(farthest, first +% u32(n) -% node.youngest())
  }

  farthest
}

// Notes each far node from `first` on. None has its child further back than `farthest`.
inline fn Nodes.note_far_from(edit self, first: NodeId, farthest: u32, near_end: ProofOnly<Int>) {
  spec was_ready = old (@tables().hold(near_end, first)
    and are_within(@list, first, farthest)
    and first <= @list.size)

  claim if was_ready { @tables().hold(near_end, @list.size) }

  if farthest <= @previous.size { return }

  for at in first..@list.size {
    id = NodeId(at)
    if not @is_near(@list[id], id) { @note_far(id, near_end) }
  }
}

// Does at once what `note_near` would for each node from `first` on. No near child is further back
// than `farthest`.
fn Nodes.note_copies(edit self, first: Size, farthest: Size) {
  spec was_ready = old (are_sound(@list)
    and 2 <= first < @list.size
    and @chains().hold(@floor(first), first)
    and @tables().hold(first, @list.size)
    and (farthest == @previous.size or are_within(@list, first, farthest)))

  claim if was_ready {
    @chains().hold(@floor(@list.size), @list.size) and @tables().hold(@list.size, @list.size)
  }

  spec before = @tables()
  last = @list.size - 1
  (lowest, highest) = (max(first - farthest, 0) >> block_bits, last >> block_bits)
  @last_parents.grow_to(highest + 1, no_sets)
  for block in lowest..highest + 1 {
    @last_parents[block] =
      max(@last_parents[block], NodeId(min(((block + 1) << block_bits) + farthest, last)))
  }

  proof if was_ready {
    before.note_parents(@tables(), first, @list.size, @list.size)
  }

  @link_from(first, are_all_near: farthest < @previous.size)
}

// Drops the nodes that weren't reached, and moves the rest together. `kept` has their ids.
pub fn Nodes.keep_only(edit self, reach: Reach, kept: [NodeId]) {
  spec was_ready = old (@is_sound() and reach.is_listed(kept) and reach.is_closed(@list))

  claim if was_ready { @is_sound() and is_renumbering(old @list, @list, kept) }

  size = @list.size
  move_together(edit @list, reach, kept)

  // A caller that fills the same room again and again is quicker, and peaks lower, if it's kept.
  @peak_size = max(@peak_size, size)
  if @peak_size > 4 * min(size, replace(edit @last_size, size)) {
    @list.shrink_to_fit()
    @peak_size = 0
  }

  @index_again()
}

inline fn move_together(edit list: List<Node>, reach: Reach, kept: [NodeId]) {
  spec was_ready = old (are_sound(list) and reach.is_listed(kept) and reach.is_closed(list))

  claim if was_ready { are_sound(list) and is_renumbering(old list, list, kept) }

  for at, id in kept { list[at] = list[id] }

  list.truncate(kept.size)
  reach.renumber(edit list, kept, proof_only(old list))
}

inline fn Nodes.index_again(edit self) {
  spec was_ready =
    old (are_sound(@list) and is_ring_size(@previous.size) and is_ring_size(@widest_window))

  claim if was_ready { @is_sound() and @list == old @list }

  @blocks.clear()
  @last_parents.clear()
  @newest.fill(no_sets)
  for at in 2..@list.size {
    (node, id) = (@list[at], NodeId(at))
    if @is_near(node, id) {
      @note_near(node, id)
    } else {
      @note_far(id, proof_only(at))
      proof if was_ready { @passes_far(id) }
    }
  }
}

// Drops the nodes from `end` on. Unlike `keep_only`, this doesn't go through all of the others.
pub fn Nodes.truncate(edit self, end: Size) {
  spec was_ready = old (@is_sound())

  require 2 <= end <= @list.size
  claim if was_ready { @is_sound() and @list == (old @list)[..end] }

  spec before = @tables()

  // Growing leaves room for up to twice the nodes anyway, so only more than that is given back.
  has_doubled = @list.size > 2 * end
  @list.truncate(end)
  if has_doubled { @list.shrink_to_fit() }

  last = NodeId(end - 1)
  block_count = (last >> block_bits) + 1
  @blocks.truncate(block_count)
  @last_parents.truncate(block_count)
  for number, edit block in @blocks {
    invariant if was_ready {
      every done in 0..number { @blocks[done].is_cut_from(before.blocks[done], @list) }
    }

    block.drop_after(@list, last, proof_only(before.list))
  }

  for edit parent in @last_parents { parent = min(parent, last) }
  proof if was_ready { before.truncate(@tables()) }

  // The dropped nodes took the older ones' places in the ring.
  @newest.fill(no_sets)
  @link_from(2, are_all_near: false)
}

// `list` is what's left of `earlier`, and ends at `last`.
inline fn Block.drop_after(edit self, list: [Node], last: NodeId, earlier: ProofOnly<List<Node>>) {
  spec was_ready = old (@is_sound(earlier) and list.is_prefix_of(earlier) and list.size == last + 1)

  claim if was_ready { @is_cut_from(old self, list) }

  @filled_to = min(@filled_to, last)
  if @highest <= last { return }

  // Just freeing their slots would cut short the searches that go past them.
  kept = @slots.filter(id => no_sets < id <= last)
  self = Block { filled_to: @filled_to }
  @add_all(list, kept)
}

// Claims are written in these terms.

// No child other than `no_sets` is below the floor.
pub spec fn Node.is_above(self, floor: Int) -> Bool {
  (@low == no_sets or @low >= floor) and (@high == no_sets or @high >= floor)
}

pub spec fn is_well_linked(list: [Node]) -> Bool {
  list.size >= 2
    and list[0] == terminal(no_sets)
    and list[1] == terminal(empty_set)
    and every id in 2..list.size { list[id].low < id and no_sets < list[id].high < id }
}

pub spec fn has_or_adds(before: [Node], after: [Node], node: Node, id: NodeId) -> Bool {
  after.get(id) == node and (after == before or (id == before.size and after == before + [node]))
}

// `branch` would find each of the nodes.
pub spec fn Nodes.is_sound(self) -> Bool {
  opaque

  claim if result { are_sound(@list) }

  are_sound(@list) and @is_indexed_to(@list.size)
}

pub spec fn are_sound(list: [Node]) -> Bool {
  is_well_linked(list) and list.size <= 1 << 32 and has_no_repeats(list)
}

pub spec fn has_no_repeats(list: [Node]) -> Bool {
  opaque

  every j in 0..list.size {
    every i in 0..j { list[i] != list[j] }
  }
}

pub spec fn Node.can_be_at(self, id: Int) -> Bool { @low < id and no_sets < @high < id }

pub spec fn is_shift(node: Node, image: Node, shift: Int) -> Bool {
  image.item == node.item
    and image.low == (if node.low == no_sets { 0 } else { node.low + shift })
    and image.high == node.high + shift
}

// `list` has gained a copy of each node from `from` up to `to`.
pub spec fn has_copies(earlier: [Node], list: [Node], floor: Int, from: Int, to: Int) -> Bool {
  opaque

  claim if result {
    earlier.is_prefix_of(list) and list.size == earlier.size + to - from
  }

  0 <= from <= to <= earlier.size
    and earlier.is_prefix_of(list)
    and list.size == earlier.size + to - from
    and every id in from..to {
      earlier[id].is_above(floor)
        and is_shift(earlier[id], list[id + earlier.size - from], earlier.size - from)
    }
}

// The newest nodes are like those from `floor` up to `to`, one for one.
pub spec fn is_shifted(list: [Node], floor: Int, to: Int) -> Bool {
  opaque

  claim if result { 2 <= floor <= to <= list.size }

  shift = list.size - to
  2 <= floor <= to <= list.size
    and every id in floor..to { is_like(list[id], list[id + shift], floor, shift) }
}

pub spec fn is_like(node: Node, image: Node, floor: Int, shift: Int) -> Bool {
  image.item == node.item
    and (image.low == no_sets) == (node.low == no_sets)
    and (if node.low >= floor { image.low == node.low + shift } else { image.low < floor + shift })
    and if node.high >= floor {
      image.high == node.high + shift
    } else {
      image.high < floor + shift
    }
}

// Every table has a free slot, which ends a search, and none is larger than it should be.
pub spec fn Nodes.has_right_sizes(self) -> Bool {
  min(first_window, @widest_window) <= @previous.size <= @widest_window
    and @newest.size == hash_count(@previous.size)
    and @blocks.size <= @last_parents.size
    and every block in @blocks {
      block.size == block.slots.count(id => id != no_sets) and 2 * block.size <= block.slots.size
    }
}
