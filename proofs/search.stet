part of search

spec fn is_marked(words: [u64], id: NodeId) -> Bool {
  opaque

  id / 64 < words.size and is_set(words[id / 64], id % 64)
}

spec fn is_found(groups: [Group], id: NodeId) -> Bool { id < 2 or group_of(groups, id) >= 0 }

proof fn sets_bits(bits: u64, below: Int, above: Int) {
  require 0 <= below < 64, 0 <= above < 64
  claim every k in 0..64 {
    is_set(bits | (u64.max_value() >> above) & (u64.max_value() <<% below), k)
      == (is_set(bits, k) or below <= k < 64 - above)
  }
}

spec fn Plan.cuts(self, group: Group) -> Bool {
  every id: NodeId {
    if group.has(id) {
      2 <= id < @list.size and group.kept(id, @list[id]) == @kept(id)
    }
  }
}

// The groups have the plan's cuts, and the edge has just those of their nodes that it should.
spec fn Plan.is_recorded(self, groups: [Group], edge: [NodeId]) -> Bool {
  opaque

  (every group in groups { @cuts(group) }) and every id: NodeId {
    edge.has(id) == (group_of(groups, id) >= 0 and @at(id).is_edge)
  }
}

spec fn Plan.is_closed(self, groups: [Group]) -> Bool {
  every id: NodeId {
    if group_of(groups, id) >= 0 {
      is_found(groups, @kept(id).low) and is_found(groups, @kept(id).high)
    }
  }
}

proof fn Plan.is_obeyed(self, groups: [Group], found: Found) {
  require @is_recorded(groups, found.edge),
    @is_closed(groups),
    are_alike(found.reach.groups, groups)
  claim found.obeys(self)
  claim every id: NodeId {
    if is_found(groups, id) { found.reach.has(id) }
  }

  placed = found.reach.groups
  prove every id: NodeId { (group_of(placed, id) >= 0) == (group_of(groups, id) >= 0) }
}

// What a visit changes.
spec data Marks { words: List<u64>, edge: List<NodeId> }

spec fn are_marked(words: [u64], start: NodeId, bits: u64) -> Bool {
  opaque

  every id: NodeId {
    if is_set(bits, id - start) { is_marked(words, id) }
  }
}

spec fn has_all_marked(group: Group, words: [u64]) -> Bool {
  opaque

  every id: NodeId {
    if max(group.start, 2) <= id < group.start + 64 and is_marked(words, id) { group.has(id) }
  }
}

spec fn Plan.has_marked_children(self, words: [u64], id: NodeId) -> Bool {
  kept = @kept(id)
  (kept.low < 2 or is_marked(words, kept.low)) and (kept.high < 2 or is_marked(words, kept.high))
}

// The group's nodes have been visited, and nothing else has been done.
spec fn Plan.is_visit(self, before: Marks, after: Marks, group: Group) -> Bool {
  opaque

  @cuts(group)
    and (every n in 0..64 {
      if is_set(group.cut_lows, n) or is_set(group.cut_highs, n) { is_set(group.bits, n) }
    })
    and (every id: NodeId {
      if group.has(id) {
        is_marked(after.words, id) and @has_marked_children(after.words, id)
      }
    })
    and (every id: NodeId {
      if is_marked(before.words, id) { is_marked(after.words, id) }
    })
    and (every id: NodeId {
      if is_marked(after.words, id) {
        is_marked(before.words, id) or id < min(group.start + 64, mark_limit(before.words))
      }
    })
    and every id: NodeId {
      after.edge.has(id) == (before.edge.has(id) or (group.has(id) and @at(id).is_edge))
    }
}

// The highest id that's marked, or -1.
spec fn mark_limit(words: [u64]) -> Int {
  opaque

  claim -1 <= result <= NodeId.max_value() and (result < 0 or is_marked(words, NodeId(result)))
  claim every id: NodeId {
    if is_marked(words, id) { id <= result }
  }

  last_mark(words, NodeId.max_value())
}

spec fn last_mark(words: [u64], limit: NodeId) -> Int {
  opaque

  claim -1 <= result <= limit and (result < 0 or is_marked(words, NodeId(result)))
  claim every id: NodeId {
    if id <= limit and is_marked(words, id) { id <= result }
  }

  decreases limit

  if is_marked(words, limit) {
    limit
  } else if limit == 0 {
    -1
  } else {
    last_mark(words, limit - 1)
  }
}

spec fn skipped_in(start: NodeId) -> u64 {
  if start == 0 { terminal_bits } else { 0 }
}

proof fn begins_pass(words: [u64], start: NodeId, done: u64, skipped: u64) {
  spec bits = words[start / 64] & ~done

  require start % 64 == 0, start / 64 < words.size, done & skipped == skipped

  claim are_marked(words, start, bits)

  claim (done | bits) & ~skipped & ~bits == done & ~skipped
  claim bits & (done | bits) & ~skipped == bits and (done | bits) & skipped == skipped
}

proof fn moves_bit(start: NodeId, done: u64, skipped: u64, bits: u64) {
  spec n = bits.trailing_zeros()
  spec rest = bits & (bits - 1)

  require start % 64 == 0, skipped == skipped_in(start), bits != 0, bits & done & ~skipped == bits

  claim n < 64 and start | NodeId(n) == start + n and start + n >= 2
  claim not has_bit(done & ~skipped & ~bits, n)
  claim rest & done & ~skipped == rest
  claim done & ~skipped & ~rest == (done & ~skipped & ~bits) | u64(1) << n
}

proof fn takes_bit(words: [u64], start: NodeId, done: u64, skipped: u64, bits: u64) {
  spec n = bits.trailing_zeros()
  spec rest = bits & (bits - 1)

  require start % 64 == 0, skipped == skipped_in(start), bits != 0, bits & done & ~skipped == bits
  require are_marked(words, start, bits)

  claim n < 64 and start | NodeId(n) == start + n and start + n >= 2
  claim not is_set(done & ~skipped & ~bits, n)
  claim rest & done & ~skipped == rest
  claim done & ~skipped & ~rest == (done & ~skipped & ~bits) | u64(1) << n
  claim is_marked(words, start | NodeId(n)) and are_marked(words, start, rest)

  moves_bit(start, done, skipped, bits)
  reach.lowest_bit(bits)
}

proof fn Plan.visits_node(
  self,
  first: Marks,
  before: Marks,
  after: Marks,
  group: Group,
  next: Group,
  id: NodeId,
  n: Int,
  rest: u64,
) {
  spec step = @at(id)

  require is_well_linked(@list),
    @is_visit(first, before, group),
    are_marked(before.words, group.start, rest)
  require 0 <= n < 64, id == group.start + n, 2 <= id < @list.size
  require is_marked(before.words, id), not is_set(group.bits, n)
  require next.start == group.start, next.bits == group.bits | u64(1) << n
  require next.cut_lows == if step.low { group.cut_lows } else { group.cut_lows | u64(1) << n }
  require next.cut_highs == if step.high { group.cut_highs } else { group.cut_highs | u64(1) << n }
  require after.edge == if step.is_edge { before.edge + [id] } else { before.edge }
  require every other: NodeId {
    is_marked(after.words, other)
      == (is_marked(before.words, other)
        or (step.low and other == @list[id].low)
        or (step.high and other == @list[id].high))
  }

  claim @is_visit(first, after, next)
  claim are_marked(after.words, group.start, rest)

  prove every k in 0..64 { is_set(next.bits, k) == (is_set(group.bits, k) or k == n) }

  prove every other: NodeId { next.has(other) == (group.has(other) or other == id) }
}

proof fn ends_visit(words: [u64], group: Group) {
  require group.start % 64 == 0, group.start / 64 < words.size
  require group.bits == words[group.start / 64] & ~skipped_in(group.start)
  claim has_all_marked(group, words)
}

spec fn Plan.is_word_above(self, start: NodeId, nodes: [Node], end: Int, floor: Int) -> Bool {
  start <= end <= @list.size
    and nodes == @list[start..min(start + 64, end)]
    and every node in nodes { node.is_above(floor) }
}

// Nodes whose children are all marked already can be taken as they are.
proof fn Plan.needs_no_visit(self, marks: Marks, group: Group, nodes: [Node], from: Int, end: Int) {
  require group.start % 64 == 0, marks.words.get(group.start / 64) == group.bits
  require is_well_linked(@list)
  require group.cut_lows == 0, group.cut_highs == 0, 2 <= from <= group.start
  require @is_plain(from, end, from), @is_word_above(group.start, nodes, end, from)
  require every id: NodeId {
    if id >= from { is_marked(marks.words, id) == (id < end) }
  }

  claim @is_visit(marks, marks, group) and has_all_marked(group, marks.words)
}

// Within a stretch, following every child is just what the plan says.
proof fn Plan.needs_no_guide(
  self,
  before: Marks,
  after: Marks,
  group: Group,
  nodes: [Node],
  stretch: Stretch,
  end: Int,
) {
  spec all = Plan { list: @list, steps: [] }

  require all.is_visit(before, after, group), stretch.from <= group.start
  require @is_plain(stretch.from, min(group.start + 64, end), stretch.lowest_child)
  require @is_word_above(group.start, nodes, end, stretch.lowest_child)
  require every id: NodeId {
    if is_marked(before.words, id) { id < end }
  }

  claim @is_visit(before, after, group)
}

// The groups have just the marked nodes from `from` on, and those have been visited.
spec fn Plan.is_swept(self, words: [u64], groups: [Group], edge: [NodeId], from: Int) -> Bool {
  opaque

  @is_recorded(groups, edge)
    and are_apart(groups, 64)
    and (every group in groups {
      group.is_word() and group.start >= from and group.start / 64 < words.size
    })
    and (from > 0 or groups.last()?.start == 0)
    and (every id: NodeId {
      if id >= from and is_marked(words, id) { is_found(groups, id) }
    })
    and every id: NodeId {
      if group_of(groups, id) >= 0 { is_marked(words, id) and @has_marked_children(words, id) }
    }
}

proof fn Plan.skips_word(self, words: [u64], groups: [Group], edge: [NodeId], at: Int) {
  require 0 <= at < words.size, words[at] == 0, is_marked(words, no_sets)
  require @is_swept(words, groups, edge, at * 64 + 64)
  claim @is_swept(words, groups, edge, at * 64)
}
