part of reach

// A node's id is `start | n`.
pub spec fn Group.is_aligned(self) -> Bool { @start % 64 == 0 or @bits <= 1 }

spec fn Group.has_gap(self, gaps: [u32]) -> Bool {
  @start / 64 < gaps.size and gaps[@start / 64] == @start - @slot
}

spec fn is_laid_out(groups: [Group], gaps: [u32], slot_count: Int) -> Bool {
  opaque

  if gaps.size == 0 {
    are_apart(groups, 1)
      and slot_count == groups.size + 2
      and every at, group in groups { group.is_node() and group.slot == slot_count - 1 - at }
  } else {
    are_apart(groups, 64)
      and groups.size > 0
      and groups[groups.size - 1].start == 0
      and slot_count > groups[0].slot
      and (every id: NodeId {
        if groups[0].has(id) { groups[0].slot + id - groups[0].start < slot_count }
      })
      and every at, group in groups {
        group.is_word() and group.slot == 64 * (groups.size - 1 - at) and group.has_gap(gaps)
      }
  }
}

pub proof fn only_bit(bits: u64, n: Int) {
  about is_set(bits, n)
  claim if bits == 1 { is_set(bits, n) == (n == 0) }
}

pub proof fn lowest_bit(bits: u64) {
  require bits != 0
  claim is_set(bits, bits.trailing_zeros())
  claim every n in 0..64 {
    if is_set(bits, n) { n >= bits.trailing_zeros() }
  }

  claim every n in 0..64 {
    is_set(bits & (bits - 1), n) == (is_set(bits, n) and n != bits.trailing_zeros())
  }
}

// A later group's nodes have lower ids and slots than an earlier one starts at.
pub proof fn Reach.places(self, at: Int, id: NodeId) {
  require 0 <= at < @groups.size
  claim @groups[at].is_aligned()
  claim if @groups[at].has(id) {
    @has_node(id)
      and group_of(@groups, id) == at
      and @slot_of(id) == @groups[at].slot + id - @groups[at].start
  }

  claim every i in 0..at { @groups[at].start < @groups[i].start }
  claim if @groups[at].has(id) {
    every i in 0..at { id < @groups[i].start and @slot_of(id) < @groups[i].slot }
  }
}

pub proof fn Reach.slots_rise(self, a: NodeId, b: NodeId) {
  about @slot_of(a), @slot_of(b)
  claim if @has(a) and @has(b) and a < b { @slot_of(a) < @slot_of(b) }
}

proof fn has_every_bit(bits: u64) {
  require bits == u64.max_value()
  claim every n in 0..64 { is_set(bits, n) }
}

// A group has just the nodes from its start up to that of the next higher one.
pub proof fn Reach.spans(self, at: Int) {
  spec group = @groups[at]

  require 0 <= at < @groups.size

  claim group.is_aligned() and group.start < @start_of(at)
  claim every id: NodeId {
    group.has(id) == (@has_node(id) and group.start <= id < @start_of(at))
  }

  claim if group.is_full() {
    group.start >= 2 and group.start + 64 <= @start_of(at) and every id: NodeId {
      if group.start <= id < group.start + 64 { group.has(id) and @is_uncut(id) }
    }
  } by {
    has_every_bit(group.bits)
  }
}

pub proof fn Reach.starts_at_lowest(self) {
  claim every id: NodeId {
    if @has_node(id) { id >= @start_of(@groups.size) }
  }
}

pub proof fn Reach.has_full_run(self, left: Int, end: Int) {
  spec group = @groups[left - 1]

  require 0 < left <= @groups.size, @is_full_to(left, end), end > group.start

  claim end <= 1 << 32 and @has_run(group.start, end) and @slot_of(group.start) == group.slot

  prove every id: NodeId {
    if group.start <= id < end {
      @is_uncut(id) and @slot_of(id) == group.slot + id - group.start
    }
  } by {
    at = left - 1 - (id - group.start) / 64
    prove @groups[at].is_full() and @groups[at].start == group.start + 64 * (left - 1 - at)
  }
}

// Some groups are passed, which are all in the run if there's more than one.
pub proof fn Reach.stays_full(self, left: Int, end: Int, count: Int) {
  spec start = @start_of(left)
  spec is_in_run = start + 64 * count <= end

  require 0 < left <= @groups.size, @is_full_to(left, end), count >= 0, count == 1 or is_in_run

  claim count <= left and @is_full_to(left - count, end)
  claim if is_in_run {
    start + 64 * count <= @start_of(left - count) and every id: NodeId {
      not (start + 64 * count <= id < @start_of(left - count) and @has_node(id))
    }
  }
}

// The nodes from `from` on are those of `group`, and then those of the first `left` groups.
spec fn is_rest(reach: Reach, left: Int, group: Group, from: Int) -> Bool {
  opaque

  0 <= left <= reach.groups.size
    and group.is_aligned()
    and (every i in 0..left { from <= reach.groups[i].start })
    and (every id: NodeId {
      if group.has(id) {
        group_of(reach.groups, id) >= left
          and id >= max(from, 2)
          and reach.slot_of(id) == group.slot + id - group.start
      }
    })
    and every id: NodeId {
      if id >= from and group_of(reach.groups, id) >= left { group.has(id) }
    }
}

proof fn moves_to_next_node(
  reach: Reach,
  left: Int,
  group: Group,
  from: Int,
  lowest: NodeId,
  rest: Group,
) {
  require is_rest(reach, left, group, from), group.has(lowest)
  require rest.start == group.start, rest.slot == group.slot, rest.is_aligned()
  require every id: NodeId { rest.has(id) == (group.has(id) and id != lowest) }
  require every id: NodeId {
    if group.has(id) { id >= lowest }
  }

  claim reach.has_node(lowest) and from <= lowest
  claim reach.slot_of(lowest) == group.slot + lowest - group.start
  claim every id: NodeId {
    if reach.has_node(id) and id >= from { id >= lowest }
  }

  claim is_rest(reach, left, rest, lowest + 1)
}
