part of nodes

spec fn is_ring_size(size: Int) -> Bool {
  opaque

  claim if result { 0 < size <= Int.max_value() }

  0 < size <= Int.max_value() and size.is_power_of_two()
}

spec fn wrapped(position: Int, size: Int) -> Int {
  opaque

  claim if position >= 0 and is_ring_size(size) { 0 <= result < size }

  position & (size - 1)
}

spec fn home_of(node: Node, size: Int) -> Int {
  opaque

  claim result >= 0 and if is_ring_size(size) { result < size }

  node.hash() & (size - 1)
}

// The index has the nodes below `end`.
spec fn Nodes.is_indexed_to(self, end: Int) -> Bool {
  is_ring_size(@widest_window) and @chains().hold(@floor(end), end) and @tables().hold(end, end)
}

// No node below this has a child that's still near.
spec fn Nodes.floor(self, end: Int) -> Int { max(end + 1 - @previous.size, 2) }

// The near part of the index.
spec data Chains { list: List<Node>, newest: List<NodeId>, previous: List<NodeId> }

spec fn Nodes.chains(self) -> Chains {
  Chains { list: @list, newest: @newest, previous: @previous }
}

// Which chain a node is on, or -1.
spec fn chain_of(list: [Node], window: Int, chain_count: Int, id: Int) -> Int {
  if list.get(id) is some(node) and id - node.youngest() <= window {
    home_of(node, chain_count)
  } else {
    -1
  }
}

spec fn Chains.key(self, id: Int) -> Int { chain_of(@list, @previous.size, @newest.size, id) }

// The link is to the chain's last node below `end`, unless that's below the floor.
spec fn Chains.is_last(self, link: Int, key: Int, floor: Int, end: Int) -> Bool {
  link < end
    and (link < floor or @key(link) == key)
    and every id in max(link + 1, floor)..end { @key(id) != key }
}

spec fn Chains.hold(self, floor: Int, end: Int) -> Bool {
  opaque

  is_ring_size(@previous.size)
    and 2 <= floor
    and 2 <= end <= @list.size
    and (every key in 0..@newest.size { @is_last(@newest[key], key, floor, end) })
    and every id in floor..end {
      if @key(id) >= 0 {
        @is_last(@previous[wrapped(id, @previous.size)], @key(id), floor, id)
      }
    }
}

proof fn Chains.move_on(self, floor: Int, end: Int, next_floor: Int, next_end: Int) {
  require @hold(floor, end), floor <= next_floor, end <= next_end <= @list.size
  require every id in max(end, next_floor)..next_end { @key(id) < 0 }
  claim @hold(next_floor, next_end)
}

proof fn Chains.stay(self, later: Chains, floor: Int, end: Int) {
  require @hold(floor, end), @list.is_prefix_of(later.list)
  require later.newest == @newest, later.previous == @previous
  claim later.hold(floor, end)

  prove every id in 0..end { later.key(id) == @key(id) }
}

proof fn Chains.link(self, next: Chains, floor: Int, id: NodeId) {
  spec key = @key(id)

  require @hold(floor, id), id - floor < @previous.size, id < @list.size, 0 <= key < @newest.size
  require next.list == @list, next.newest == @newest.with_item_at(key, id)
  require 0 <= wrapped(id, @previous.size) < @previous.size
  require next.previous == @previous.with_item_at(wrapped(id, @previous.size), @newest[key])

  claim next.hold(floor, id + 1)

  window = @previous.size
  unfold @hold(floor, id)
  prove every other in floor..id {
    next.previous[wrapped(other, window)] == @previous[wrapped(other, window)]
  }

  prove every other in 0..@newest.size { next.is_last(next.newest[other], other, floor, id + 1) }
  prove next.is_last(next.previous[wrapped(id, window)], key, floor, id)
  unfold next.hold(floor, id + 1)
}

// No node above the link is this one, and the link is on its chain if it could be.
spec fn Nodes.is_searched_to(self, node: Node, link: NodeId) -> Bool {
  opaque

  link < @list.size
    and (link <= node.youngest() or @chains().key(link) == home_of(node, @newest.size))
    and every id in max(link, node.youngest()) + 1..@list.size { @list[id] != node }
}

proof fn Nodes.starts_search(self, node: Node) {
  require @is_sound(), node.can_be_at(@list.size), @list.size - node.youngest() <= @previous.size
  require home_of(node, @newest.size) < @newest.size
  claim @is_searched_to(node, @newest[home_of(node, @newest.size)])
}

proof fn Nodes.searches_on(self, node: Node, link: NodeId) {
  spec slot = wrapped(link, @previous.size)

  require @is_sound(), node.can_be_at(@list.size), @list.size - node.youngest() <= @previous.size
  require @is_searched_to(node, link), link > node.youngest(), @list.get(link) != node

  claim 0 <= slot < @previous.size and @is_searched_to(node, @previous[slot])

  unfold @chains().hold(@floor(@list.size), @list.size)
}

// One block's hash table.

// A probe that starts at `home` comes to `slot` before `end`.
spec fn is_between(home: Int, slot: Int, end: Int) -> Bool {
  if home <= end { home <= slot < end } else { slot >= home or slot < end }
}

spec fn is_taken_up_to(slots: [NodeId], home: Int, end: Int) -> Bool {
  every slot in 0..slots.size {
    if is_between(home, slot, end) { slots[slot] != no_sets }
  }
}

spec fn is_table(list: [Node], slots: [NodeId]) -> Bool {
  opaque

  (slots.size == 0 or is_ring_size(slots.size)) and every slot, id in slots {
    id == no_sets or (id < list.size and is_taken_up_to(slots, home_of(list[id], slots.size), slot))
  }
}

spec fn Block.is_sound(self, list: [Node]) -> Bool {
  is_table(list, @slots) and are_at_most(@slots, @highest)
}

spec fn are_at_most(slots: [NodeId], highest: NodeId) -> Bool {
  opaque

  every id in slots { id <= highest }
}

spec fn has_all_of(slots: [NodeId], ids: [NodeId]) -> Bool {
  every id: NodeId {
    if id != no_sets and ids.has(id) { slots.has(id) }
  }
}

spec fn is_probed(list: [Node], slots: [NodeId], node: Node, end: Int) -> Bool {
  end >= 0 and every slot, id in slots {
    if is_between(home_of(node, slots.size), slot, end) { id != no_sets and list.get(id) != node }
  }
}

proof fn probes_on(list: [Node], slots: [NodeId], node: Node, slot: Int) {
  require is_table(list, slots), is_probed(list, slots, node, slot), slot < slots.size
  require slots[slot] != no_sets, list.get(slots[slot]) != node
  claim is_probed(list, slots, node, wrapped(slot + 1, slots.size))
}

proof fn takes_slot(list: [Node], slots: [NodeId], next: [NodeId], slot: Int, id: NodeId) {
  require is_table(list, slots), 0 <= slot < slots.size, slots[slot] == no_sets, id < list.size
  require is_taken_up_to(slots, home_of(list[id], slots.size), slot)
  require next == slots.with_item_at(slot, id)
  claim is_table(list, next) and has_all_of(next, slots) and next.has(id)
}

// The far part of the index.
spec data Tables { list: List<Node>, window: Int, last_parents: List<NodeId>, blocks: List<Block> }

spec fn Nodes.tables(self) -> Tables {
  Tables { list: @list, window: @previous.size, last_parents: @last_parents, blocks: @blocks }
}

spec fn Tables.block(self, number: Int) -> Block { @blocks.get(number) else Block {} }

spec fn Tables.last_parent(self, number: Int) -> NodeId { @last_parents.get(number) else no_sets }

spec fn Tables.youngest(self, id: Int) -> Int {
  if @list.get(id) is some(node) { node.youngest() } else { 0 }
}

spec fn Tables.number(self, id: Int) -> Int { @youngest(id) >> block_bits }

spec fn Tables.is_near(self, id: Int) -> Bool { id - @youngest(id) <= @window }

spec fn Tables.is_near_parent(self, id: Int, number: Int) -> Bool {
  id < @list.size and @is_near(id) and @number(id) == number
}

// It's in its block's table, or will be once that's filled.
spec fn Tables.has(self, id: NodeId) -> Bool {
  block = @block(@number(id))
  block.slots.has(id) or (@is_near(id) and block.filled_to < id <= @last_parent(@number(id)))
}

// They have the near nodes below one id, and the far ones below another.
spec fn Tables.hold(self, near_end: Int, far_end: Int) -> Bool {
  opaque

  2 <= near_end <= far_end <= @list.size
    and (every block in @blocks { block.is_sound(@list) and block.filled_to < near_end })
    and (every id in @last_parents { id < near_end })
    and every id: NodeId {
      if 2 <= id < (if @is_near(id) { near_end } else { far_end }) { @has(id) }
    }
}

proof fn Tables.have_table(self, near_end: Int, far_end: Int, number: Int) {
  require @hold(near_end, far_end)
  claim @block(number).is_sound(@list)
  claim @block(number).filled_to < near_end and @last_parent(number) < near_end
}

proof fn Tables.stay(self, later: Tables, near_end: Int, far_end: Int) {
  require @hold(near_end, far_end), @list.is_prefix_of(later.list), later.window == @window
  require later.last_parents == @last_parents, later.blocks == @blocks
  claim later.hold(near_end, far_end)
}

proof fn Tables.note_parents(self, next: Tables, near_end: Int, far_end: Int, end: Int) {
  require @hold(near_end, far_end), far_end <= end <= @list.size
  require next.list == @list, next.window == @window, next.blocks == @blocks
  require every number: Size {
    next.last_parent(number) == @last_parent(number)
      or (next.last_parent(number) < end
        and next.last_parent(number) >= min(@last_parent(number), near_end))
  }

  require next.last_parents.size <= 1 << 56
  require every id in far_end..end { @is_near(id) }
  require every id in near_end..end {
    if @is_near(id) { id <= next.last_parent(@number(id)) }
  }

  claim next.hold(end, end)
}

// One block's table has gained nodes, which may let `filled_to` or the end move on.
proof fn Tables.change_block(
  self,
  next: Tables,
  number: Int,
  near_end: Int,
  far_end: Int,
  next_far: Int,
) {
  spec block = next.block(number)

  require @hold(near_end, far_end), far_end <= next_far <= @list.size, 0 <= number < @blocks.size
  require next.list == @list, next.window == @window, next.last_parents == @last_parents
  require next.blocks == @blocks.with_item_at(number, block)
  require block.is_sound(@list), has_all_of(block.slots, @block(number).slots)
  require block.filled_to < near_end
  require every id: NodeId {
    if max(@block(number).filled_to, empty_set) < id <= block.filled_to
        and @is_near_parent(id, number) {
      block.slots.has(id)
    }
  }

  require every id: NodeId {
    if far_end <= id < next_far { @number(id) == number and block.slots.has(id) }
  }

  claim next.hold(near_end, next_far)
}

proof fn Tables.lack(self, node: Node) {
  spec number = node.youngest() >> block_bits

  require @hold(@list.size, @list.size), are_sound(@list), node.high != no_sets
  require @last_parent(number) <= @block(number).filled_to
  require every id in @block(number).slots { id == no_sets or @list.get(id) != node }

  claim not @list.has(node)
}

// The whole index.

proof fn Nodes.stays_indexed(self, later: Nodes) {
  require @is_sound(), @list.is_prefix_of(later.list)
  require identical(later, Nodes { ..self, list: later.list })
  claim later.is_indexed_to(@list.size)

  @chains().stay(later.chains(), @floor(@list.size), @list.size)
  @tables().stay(later.tables(), @list.size, @list.size)
}

proof fn Nodes.passes_far(self, id: NodeId) {
  require is_ring_size(@widest_window), @chains().hold(@floor(id), id), @tables().hold(id, id + 1)
  require id < @list.size, not @is_near(@list[id], id)
  claim @is_indexed_to(id + 1)
}

proof fn Nodes.widens(self, next: Nodes) {
  require @is_sound(), @previous.size < @widest_window
  require identical(next, Nodes { ..self, newest: next.newest, previous: next.previous })
  require next.previous.size == min(@previous.size * 4, @widest_window)
  require every id in next.newest { id == no_sets }
  claim is_ring_size(next.widest_window) and next.chains().hold(next.floor(2), 2)
  claim next.tables().hold(@list.size, @list.size)

  quadruples(@previous.size)
}

proof fn quadruples(size: Size) {
  require is_ring_size(size)
  claim is_ring_size(size * 4)
}

// Truncating.

// It has all that the earlier block had of the nodes that are left in `list`.
spec fn Block.is_cut_from(self, earlier: Block, list: [Node]) -> Bool {
  @is_sound(list) and @filled_to == min(earlier.filled_to, list.size - 1) and every id: NodeId {
    if no_sets < id < list.size and earlier.slots.has(id) { @slots.has(id) }
  }
}

proof fn Tables.truncate(self, next: Tables) {
  spec last = next.list.size - 1
  spec block_count = (last >> block_bits) + 1

  require @hold(@list.size, @list.size), is_well_linked(@list), next.window == @window
  require next.list.is_prefix_of(@list), last >= 1
  require next.blocks.size == min(@blocks.size, block_count)
  require every number, block in next.blocks { block.is_cut_from(@blocks[number], next.list) }
  require next.last_parents.size == min(@last_parents.size, block_count)
  require every number, parent in next.last_parents { parent == min(@last_parents[number], last) }

  claim next.hold(last + 1, last + 1)
}

// Copying.

// No node from `first` on has its youngest child further back than this.
spec fn are_within(list: [Node], first: Int, farthest: Int) -> Bool {
  every id in max(first, 0)..list.size { id - list[id].youngest() <= farthest }
}

// A node that equalled a copy would be above its high child, and so be like some other original.
proof fn copies_are_new(earlier: [Node], list: [Node], floor: Int, from: Int, to: Int) {
  require are_sound(earlier), is_shifted(earlier, floor, from), list.size <= 1 << 32
  require has_copies(earlier, list, floor, from, to)
  claim are_sound(list) and is_shifted(list, floor, to)
}

pub proof fn differ(list: [Node], i: Int, j: Int) {
  require has_no_repeats(list), 0 <= i < list.size, 0 <= j < list.size
  claim i == j or list[i] != list[j]
}

pub proof fn renumbering_is_sound(earlier: [Node], list: [Node], ids: [NodeId]) {
  require are_sound(earlier), is_renumbering(earlier, list, ids)
  claim are_sound(list)
}
