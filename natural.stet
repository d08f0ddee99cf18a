// Whole numbers of any size, with the arithmetic that counting and sampling need.

part proofs/natural

// The limbs are digits in base 2^64, lowest first. The highest is never 0, so that each number has
// one form and `==` compares values.
pub type Natural { limbs: List<u64> } where limbs.size == 0 or limbs[limbs.size - 1] != 0

Natural is Equal

Natural is Shown {
  fn text(self) -> Text { decimal(@limbs) }
}

// The number that claims reason about.
pub spec fn Natural.value(self) -> Int {
  claim result >= 0

  value_of(@limbs)
}

pub spec fn value_of(limbs: [u64]) -> Int {
  claim result >= 0

  top = limbs.last() else return 0
  value_of(limbs[..limbs.size - 1]) + top * weight(limbs.size - 1)
}

pub spec fn weight(position: Int) -> Int {
  claim result >= 1

  if position <= 0 { 1 } else { weight(position - 1) * (1 << 64) }
}

pub fn Natural.new(number: u64) -> Natural {
  claim result.value() == number

  Natural { limbs: if number == 0 { [] } else { [number] } }
}

// Returns the number that has these digits in base 2^64, lowest first.
pub fn Natural.from_limbs(take limbs: List<u64>) -> Natural {
  claim result.value() == value_of(old limbs) and result.limbs.size <= old limbs.size

  while limbs.last() == 0 { _ = limbs.pop() }

  Natural { limbs }
}

// Returns the number's digits in base 2^64, lowest first. Zero has none.
pub fn Natural.to_limbs(self) -> [u64] {
  claim value_of(result) == @value() and result.last() != 0

  @limbs
}

// Returns none if the number is too large for an Int.
pub fn Natural.to_int(self) -> Int? {
  claim if result is some(number) { number == @value() } else { @value() > Int.max_value() }

  match @limbs {
    [] => 0
    [limb] => Int.of(limb)
    else => none
  }
}

pub fn Natural.is_zero(self) -> Bool {
  claim result == (@value() == 0)

  @limbs.is_empty()
}

pub fn Natural.is_less_than(self, other: Natural) -> Bool {
  claim result == (@value() < other.value())

  proof shorter_is_less(@limbs, other.limbs)
  proof shorter_is_less(other.limbs, @limbs)
  if @limbs.size != other.limbs.size { return @limbs.size < other.limbs.size }
  for at, limb in reverse @limbs {
    invariant @value() - value_of(@limbs[..at]) == other.value() - value_of(other.limbs[..at])

    proof top_limb_decides(@limbs[..at + 1], other.limbs[..at + 1])
    proof top_limb_decides(other.limbs[..at + 1], @limbs[..at + 1])
    if limb != other.limbs[at] { return limb < other.limbs[at] }
  }

  false
}

pub fn Natural.plus(self, other: Natural) -> Natural {
  claim result.value() == @value() + other.value()

  var (limbs, carries) = add(@limbs, other.limbs, false)
  if carries { limbs.push(1) }
  Natural.from_limbs(limbs)
}

// Adds two numbers that fit in `width` limbs, and 1 if there's a carry. Returns as much of the sum
// as fits there, and whether it carries past them.
internal fn Natural.plus_within(self, other: Natural, carry: Bool, width: Size) -> (Natural, Bool) {
  require @limbs.size <= width, other.limbs.size <= width
  claim result.0.limbs.size <= width
  claim result.0.value() + Int(result.1) * weight(width) == @value() + other.value() + Int(carry)

  var (limbs, carries) = add(@limbs, other.limbs, carry)
  if carries and limbs.size < width {
    limbs.push(1)
    carries = false
  }

  (Natural.from_limbs(limbs), carries)
}

// Returns as many limbs of the sum as the longer number has, and whether it carries past them.
fn add(a: [u64], b: [u64], has_carry: Bool) -> (List<u64>, Bool) {
  claim result.0.size == max(a.size, b.size)
  claim value_of(result.0) + Int(result.1) * weight(result.0.size)
    == value_of(a) + value_of(b) + Int(has_carry)

  (long, short) = if a.size < b.size { (b, a) } else { (a, b) }
  if short.is_empty() and not has_carry { return (copy long, false) }

  var limbs = List<u64>(), carry = u64(has_carry)
  limbs.reserve(long.size + 1)
  for at, limb in long {
    invariant limbs.size == at and carry <= 1
    invariant value_of(limbs) + carry * weight(at)
      == lowest(long, at) + lowest(short, at) + Int(has_carry)

    sum = i128(limb) + (short.get(at) else 0) + carry
    proof next_limb(long, at)
    proof next_limb(short, at)
    proof pushed(limbs, u64.wrap(sum))
    limbs.push(u64.wrap(sum))
    carry = u64(sum >> 64)
  }

  (limbs, carry != 0)
}

// Returns none if the other number is the larger.
pub fn Natural.minus(self, other: Natural) -> Natural? {
  claim (result is none) == (@value() < other.value())
  claim if result is some(rest) { rest.value() == @value() - other.value() }

  if @is_less_than(other) { return none }

  var limbs = List<u64>(), borrow = 0
  limbs.reserve(@limbs.size)
  for at, limb in @limbs {
    invariant limbs.size == at and 0 <= borrow <= 1
    invariant value_of(limbs) - borrow * weight(at) == lowest(@limbs, at) - lowest(other.limbs, at)

    difference = i128(limb) - (other.limbs.get(at) else 0) - borrow
    proof next_limb(@limbs, at)
    proof next_limb(other.limbs, at)
    proof pushed(limbs, u64.wrap(difference))
    limbs.push(u64.wrap(difference))
    borrow = Int(difference < 0)
  }

  proof bounds(limbs)
  Natural.from_limbs(limbs)
}

// Returns a number below this one, or none if this is 0. Each is equally likely if every call of
// `random_bits` returns 64 fair bits.
pub fn Natural.random_below<E>(self, random_bits: fn() -> u64 fails E) -> Natural? fails E {
  claim if succeeds {
    if result is some(drawn) { drawn.value() < @value() } else { @value() == 0 }
  }

  largest = try @minus(Natural(1))
  top = largest.limbs.last() else return largest

  // Taking a remainder would favor the small numbers, so a draw that's too large is thrown away.
  // It has no more bits than `largest` does, so that happens less than half the time.
  loop {
    var limbs = List.filled_by(largest.limbs.size, _ => random_bits())
    limbs[limbs.size - 1] &= u64.max_value() >> top.leading_zeros()
    drawn = Natural.from_limbs(limbs)
    if drawn.is_less_than(self) { return drawn }
  }
}

// 10^19 is the largest power of ten that fits in a limb.
const group_digits = 19
const group_base: u64 = 10_000_000_000_000_000_000

fn decimal(limbs: [u64]) -> Text {
  var rest = copy limbs, groups = List<u64>()
  while not rest.is_empty() {
    var remainder: u64 = 0
    for at in reverse 0..rest.size {
      (rest[at], remainder) = remainder.div_wide(rest[at], group_base)
    }

    groups.push(remainder)
    if rest.last() == 0 { _ = rest.pop() }
  }

  var text = "{groups.pop() else 0}"
  for group in reverse groups { text.add(group.zero_pad(group_digits)) }
  text
}
