part of counting

spec data Total { value: Int }

// What's left of a number without its lowest few digits.
spec fn above(number: Int, places: Int) -> Int {
  claim if number >= 0 { result >= 0 }
  decreases max(places, 0)

  if places <= 0 { number } else { above(number, places - 1) / (1 << digit_bits) }
}

spec fn are_digits(digits: [u64], number: Int) -> Bool {
  every place, digit in digits { digit == above(number, place) % (1 << digit_bits) }
}

spec fn shifted(number: Int, bits: Int) -> Int {
  opaque

  claim if bits == 0 or number == 0 { result == number }

  if 0 <= bits < 64 { number / (1 << bits) } else { number }
}

proof fn joins_digits(digit: u64, next: u64, at: Int) {
  require 0 <= at < most_digits, digit <= digit_mask
  claim digit >> at | next <<% (digit_bits - at) == (digit >> at) + (next <<% (digit_bits - at))
}

proof fn makes_limb(total: Total, digit: u64, next: u64, at: Int) {
  spec base = 1 << digit_bits
  spec rest = above(total.value, at)

  require 0 <= at < most_digits, rest >= 0, digit == rest % base, next == rest / base % base

  claim shifted(rest, at)
    == (digit >> at | next <<% (digit_bits - at)) + (1 << 64) * shifted(rest / base, at + 1)

  joins_digits(digit, next, at)
  higher = rest / base
  scale = 1 << (digit_bits - at)
  prove shifted(rest, at) == (digit >> at) + higher * scale by { cases at }

  // The limb has room for just the lowest bits of the next digit.
  prove next <<% (digit_bits - at) == next % (2 << at) * scale

  // Those are also the lowest bits of all that's above this digit.
  prove next % (2 << at) == higher % (2 << at)

  // The rest of that belongs to the later limbs.
  prove higher * scale == higher % (2 << at) * scale + (1 << 64) * shifted(higher, at + 1)
}

// The sweep that works out the digit at one place.
spec data Round { list: List<Node>, reach: Reach, place: Int }

// What's left of a node's count, from this round's digit up.
spec fn Round.rest(self, id: NodeId) -> Int {
  opaque

  claim result >= 0

  above(size_of(tree_of(@list, id)), @place)
}

spec fn Round.next(self) -> Round { Round { ..self, place: @place + 1 } }

spec fn Round.children(self, id: NodeId) -> Node { @list.get(id) else nodes.terminal(0) }

// What a node's sum is before its turn, and after it.
spec fn Round.has_carry(self, sum: u64, id: NodeId) -> Bool {
  @rest(id) == @rest(@children(id).low) + @rest(@children(id).high) + sum / (1 << digit_bits)
}

spec fn Round.has_digit(self, sum: u64, id: NodeId) -> Bool {
  sum % (1 << digit_bits) == @rest(id) % (1 << digit_bits)
    and if id < 2 { @rest(id) <= 1 and sum <= 1 } else { @next().has_carry(sum, id) }
}

spec fn Round.is_right_at(self, sums: [u64], first: Int, end: Int, id: NodeId) -> Bool {
  slot = @reach.slot_of(id)
  sum = sums.get(slot) else 0
  (if slot < first { sum == 0 and @rest(id) == 0 })
    and if id < max(end, 2) { @has_digit(sum, id) } else { @has_carry(sum, id) }
}

// The ids below `end` have had their turn, and the slots before `first` have no more digits.
spec fn Round.is_done_to(self, sums: [u64], first: Int, end: Int) -> Bool {
  opaque

  claim if result {
    sums.size == @reach.slot_count and 0 <= first <= sums.size and @reach.is_closed(@list)
  }

  is_well_linked(@list)
    and @reach.is_closed(@list)
    and @place >= 0
    and sums.size == @reach.slot_count
    and 0 <= first <= sums.size
    and every id: NodeId {
      if @reach.has(id) { @is_right_at(sums, first, end, id) }
    }
}

proof fn Round.drops_digit(self, id: NodeId) {
  require @place >= 0
  claim @next().rest(id) == @rest(id) / (1 << digit_bits)
}

proof fn Round.adds(self, sums: [u64], after: [u64], first: Int, id: NodeId) {
  spec node = @children(id)
  spec slot = @reach.slot_of(id)

  require @is_done_to(sums, first, id), @reach.has_node(id), after.size == sums.size
  require after == sums.with_item_at(slot, after[slot])
  require after[slot]
    == (sums[@reach.slot_of(node.low)] & digit_mask)
      + (sums[@reach.slot_of(node.high)] & digit_mask)
      + (sums[slot] >> digit_bits)

  claim @is_done_to(after, first, id + 1)

  unfold @is_done_to(sums, first, id)
  prove @is_right_at(after, first, id + 1, id) by {
    prove @has_digit(sums[@reach.slot_of(node.low)], node.low)
    prove @has_digit(sums[@reach.slot_of(node.high)], node.high)
    @drops_digit(id)
    @drops_digit(node.low)
    @drops_digit(node.high)
  }
}

// A node has no more digits if no node up to it has a carry.
proof fn Round.has_no_more(self, sums: [u64], first: Int, end: Int, id: NodeId) {
  require @is_done_to(sums, first, 1 << 32), @reach.has(id), @reach.slot_of(id) < end <= sums.size
  require every at in first..end { sums[at] <= digit_mask }
  claim @next().rest(id) == 0 and above(size_of(tree_of(@list, id)), @place + 1) == 0
  decreases id

  prove @is_right_at(sums, first, 1 << 32, id) and is_well_linked(@list) and @place >= 0

  if id >= 2 {
    @has_no_more(sums, first, end, @list[id].low)
    @has_no_more(sums, first, end, @list[id].high)
  }
}

proof fn Round.carries(self, sums: [u64], after: [u64], first: Int, end: Int) {
  require @is_done_to(sums, first, 1 << 32), first <= end < sums.size, after.size == sums.size
  require sums[end] > digit_mask, every at in first..end { sums[at] <= digit_mask }
  require every at, sum in after {
    sum == if first <= at < end { 0 } else { sums[at] }
  }

  claim @next().is_done_to(after, end, 0)

  prove every id: NodeId {
    if @reach.has(id) { @next().is_right_at(after, end, 0, id) }
  } by {
    if @reach.slot_of(id) < end { @has_no_more(sums, first, end, id) }
  }
}
