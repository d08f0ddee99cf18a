// Counts of any size that share one list of limbs, so that every node can have one without an
// allocation for each.

import ./natural { Natural, lowest, value_of, weight }

part proofs/packed

// A count that's below `large` is just that. Any other is `large` plus a position in `limbs`, which
// has the number of its limbs and then the limbs.
pub type Count = u64

pub const large: Count = 1 << 63

pub fn to_natural(limbs: [u64], count: Count) -> Natural {
  spec was_ready = is_count(limbs, count)

  claim if was_ready { result.value() == count_value(limbs, count) }

  own = List.filled_by(limb_count(limbs, count), at => limb(limbs, count, at))
  Natural.from_limbs(own)
}

pub inline fn limb_count(limbs: [u64], count: Count) -> Size {
  spec was_ready = is_count(limbs, count)

  claim if was_ready { result == limbs_of(limbs, count).size }

  if count < large { Int(count != 0) } else { Size(limbs[Size(count - large)]) }
}

// Returns 0 past the highest limb.
pub inline fn limb(limbs: [u64], count: Count, at: Size) -> u64 {
  spec was_ready = is_count(limbs, count)

  claim if was_ready { result == (limbs_of(limbs, count).get(at) else 0) }

  if at >= limb_count(limbs, count) { return 0 }
  if count < large { count } else { limbs[Size(count - large) + 1 + at] }
}

// Most sums need no call. The first count is often 0, and then the second's limbs aren't copied.
pub inline fn add(edit limbs: List<u64>, a: Count, b: Count) -> Count {
  spec was_ready = old (is_count(limbs, a) and is_count(limbs, b))

  claim if was_ready { (old limbs).is_prefix_of(limbs) and is_count(limbs, result) }
  claim if was_ready {
    count_value(limbs, result) == old (count_value(limbs, a) + count_value(limbs, b))
  }

  if max(a, b) < large and a + b < large { return a + b }
  if a == 0 { b } else { add_large(edit limbs, a, b) }
}

// The sum has to be too large for a Count that has no limbs.
fn add_large(edit limbs: List<u64>, a: Count, b: Count) -> Count {
  spec a_limbs = limbs_of(old limbs, a)
  spec b_limbs = limbs_of(old limbs, b)
  spec was_ready = old (is_count(limbs, a) and is_count(limbs, b) and a + b >= large)

  claim if was_ready { (old limbs).is_prefix_of(limbs) and is_count(limbs, result) }
  claim if was_ready {
    count_value(limbs, result) == value_of(a_limbs) + value_of(b_limbs)
  }

  start = limbs.size
  size = max(limb_count(limbs, a), limb_count(limbs, b))
  limbs.push(u64(size))
  var carry: u64 = 0
  spec var total: List<u64> = []
  for at in 0..size {
    invariant if was_ready {
      limbs == old limbs + [u64(size)] + total and total.size == at and carry <= 1
    }

    invariant if was_ready {
      value_of(total) + carry * weight(at) == lowest(a_limbs, at) + lowest(b_limbs, at)
    }

    // Pushing the sum's limbs leaves those of both counts where they were.
    proof if was_ready {
      count_stays(old limbs, limbs, a)
      count_stays(old limbs, limbs, b)
    }

    sum = i128(limb(limbs, a, at)) + limb(limbs, b, at) + carry
    proof if was_ready {
      natural.next_limb(a_limbs, at)
      natural.next_limb(b_limbs, at)
      natural.pushed(total, u64.wrap(sum))
    }

    limbs.push(u64.wrap(sum))
    spec total = total + [u64.wrap(sum)]
    carry = u64(sum >> 64)
  }

  if carry != 0 {
    limbs.push(carry)
    limbs[start] += 1
    spec total = total + [carry]
  }

  proof if was_ready { is_large_sum(old limbs, limbs, a_limbs, b_limbs, total) }
  large + u64(start)
}

// Takes the count from a number that has limbs of its own, or returns false if the count is the
// larger. Neither has a highest limb of 0.
pub fn try_subtract(edit number: List<u64>, limbs: [u64], count: Count) -> Bool {
  spec was_ready = old (is_count(limbs, count) and is_trimmed(number))

  claim if was_ready {
    is_trimmed(number) and result == (value_of(old number) >= count_value(limbs, count))
  }

  claim if was_ready {
    value_of(number) == value_of(old number) - if result { count_value(limbs, count) } else { 0 }
  }

  spec other = limbs_of(limbs, count)
  proof if was_ready { natural.shorter_is_less(number, other) }
  if number.size < limb_count(limbs, count) { return false }

  var top = number.size - 1
  while top > 0 and number[top] == limb(limbs, count, top) {
    invariant if was_ready {
      value_of(number) - lowest(number, top + 1) == value_of(other) - lowest(other, top + 1)
    }

    top -= 1
  }

  proof if was_ready and top >= 0 { limb_decides(number, other, top) }
  if number[top] < limb(limbs, count, top) { return false }

  var borrow = 0
  for at in 0..number.size {
    invariant if was_ready { number.size == old number.size and 0 <= borrow <= 1 }
    invariant if was_ready {
      every later in at..number.size { number[later] == (old number)[later] }
    }

    invariant if was_ready {
      value_of(number[..at]) - borrow * weight(at) == lowest(old number, at) - lowest(other, at)
    }

    difference = i128(number[at]) - limb(limbs, count, at) - borrow
    spec done = number[..at]
    proof if was_ready {
      natural.next_limb(old number, at)
      natural.next_limb(other, at)
      natural.pushed(done, u64.wrap(difference))
    }

    number[at] = u64.wrap(difference)
    prove if was_ready { number[..at + 1] == done + [u64.wrap(difference)] }
    borrow = Int(difference < 0)
  }

  proof if was_ready { natural.bounds(number) }
  while number.last() == 0 { _ = number.pop() }

  true
}

// A sum of products of counts. Unlike a Natural, it may have zeros for its highest limbs.
pub type Accumulator { limbs: List<u64> }

pub spec fn Accumulator.value(self) -> Int { value_of(@limbs) }

pub fn Accumulator.new() -> Accumulator {
  claim result.value() == 0

  Accumulator { limbs: [] }
}

pub fn Accumulator.total(self) -> Natural {
  claim result.value() == @value()

  Natural.from_limbs(@limbs)
}

pub inline fn Accumulator.add_product(edit self, limbs: [u64], a: Count, b: Count) {
  spec was_ready = is_count(limbs, a) and is_count(limbs, b)

  claim if was_ready {
    @value() == (old self).value() + count_value(limbs, a) * count_value(limbs, b)
  }

  proof if was_ready { has_value(limbs, a) }
  if a < large { return @add_multiple(limbs, b, a, 0) }
  for place, factor in large_limbs(limbs, a) {
    invariant if was_ready {
      @value() == (old self).value() + lowest(limbs_of(limbs, a), place) * count_value(limbs, b)
    }

    // Each free item doubles a count, so the longest ones are mostly zeros.
    if factor != 0 { @add_multiple(limbs, b, factor, place) }
  }
}

// Here and below, what's added is first moved up by `place` limbs.
inline fn Accumulator.add_multiple(
  edit self,
  limbs: [u64],
  count: Count,
  factor: u64,
  place: Size,
) {
  spec was_ready = is_count(limbs, count)

  claim if was_ready {
    @value() == (old self).value() + count_value(limbs, count) * factor * weight(place)
  }

  proof if was_ready { has_value(limbs, count) }
  if count < large {
    return @add_carry(@add_limb(count, factor, 0, place), place + 1)
  }

  own = large_limbs(limbs, count)
  var carry: u64 = 0
  for at, other in own {
    invariant @value() + carry * weight(place + at)
      == (old self).value() + lowest(own, at) * factor * weight(place)

    proof natural.next_limb(own, at)
    proof weights_multiply(place, at)
    carry = @add_limb(other, factor, carry, place + at)
  }

  @add_carry(carry, place + own.size)
}

// Adds `x * y + carry` to one limb, and returns what's left for the next.
inline fn Accumulator.add_limb(edit self, x: u64, y: u64, carry: u64, place: Size) -> u64 {
  claim @value() + result * weight(place + 1)
    == (old self).value() + (x * y + carry) * weight(place)

  while @limbs.size <= place {
    invariant @value() == (old self).value()

    @limbs.push(0)
  }

  sum = i128(x *% y) + carry + @limbs[place]
  proof changes_limb(@limbs, place, u64.wrap(sum))
  @limbs[place] = u64.wrap(sum)
  x.mul_high(y) + u64(sum >> 64)
}

inline fn Accumulator.add_carry(edit self, take carry: u64, take place: Size) {
  claim @value() == old (@value() + carry * weight(place))

  while carry != 0 {
    // Whatever a limb can't hold is still in the carry.
    invariant @value() + carry * weight(place) == old (@value() + carry * weight(place))

    carry = @add_limb(0, 0, carry, place)
    place += 1
  }
}

inline fn large_limbs(limbs: [u64], count: Count) -> [u64] {
  claim if is_count(limbs, count) { result == limbs_of(limbs, count) }

  start = Size(count - large)
  limbs[start + 1..start + 1 + Size(limbs[start])]
}
