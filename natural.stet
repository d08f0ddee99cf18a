// Whole numbers of any size, with the arithmetic that counting and sampling need.

// The limbs are digits in base 2^64, lowest first. The highest is never 0, so that each number has
// one form and `==` compares values.
pub type Natural { limbs: List<u64> } where limbs.size == 0 or limbs[limbs.size - 1] != 0

Natural is Equal

Natural is Shown {
  fn text(self) -> Text { decimal(@limbs) }
}

pub fn Natural.new(number: u64) -> Natural {
  Natural { limbs: if number == 0 { [] } else { [number] } }
}

// Returns the number that has these digits in base 2^64, lowest first.
pub fn Natural.from_limbs(take limbs: List<u64>) -> Natural {
  while limbs.last() == 0 { _ = limbs.pop() }
  Natural { limbs }
}

// Returns the number's digits in base 2^64, lowest first. Zero has none.
pub fn Natural.to_limbs(self) -> [u64] { @limbs }

// Returns none if the number is too large for an Int.
pub fn Natural.to_int(self) -> Int? {
  match @limbs {
    [] => 0
    [limb] => Int.of(limb)
    else => none
  }
}

pub fn Natural.is_zero(self) -> Bool { @limbs.is_empty() }

pub fn Natural.is_less_than(self, other: Natural) -> Bool {
  if @limbs.size != other.limbs.size { return @limbs.size < other.limbs.size }
  for at, limb in reverse @limbs {
    if limb != other.limbs[at] { return limb < other.limbs[at] }
  }

  false
}

pub fn Natural.plus(self, other: Natural) -> Natural {
  if @limbs.size < other.limbs.size { return other.plus(self) }

  var limbs = List<u64>(), carry: u64 = 0
  limbs.reserve(@limbs.size + 1)
  for at, limb in @limbs {
    sum = i128(limb) + (other.limbs.get(at) else 0) + carry
    limbs.push(u64.wrap(sum))
    carry = u64(sum >> 64)
  }

  if carry != 0 { limbs.push(carry) }
  Natural { limbs }
}

// Returns none if the other number is the larger.
pub fn Natural.minus(self, other: Natural) -> Natural? {
  if @is_less_than(other) { return none }

  var limbs = List<u64>(), borrow = 0
  limbs.reserve(@limbs.size)
  for at, limb in @limbs {
    difference = i128(limb) - (other.limbs.get(at) else 0) - borrow
    limbs.push(u64.wrap(difference))
    borrow = Int(difference < 0)
  }

  Natural.from_limbs(limbs)
}

// Returns a number below this one, or none if this is 0. Each is equally likely if every call of
// `random_bits` returns 64 fair bits.
pub fn Natural.random_below<E>(self, random_bits: fn() -> u64 fails E) -> Natural? fails E {
  largest = try @minus(Natural(1))
  top = largest.limbs.last() else return largest

  // Taking a remainder would favor the small numbers, so a draw that's too large is thrown away.
  // It has no more bits than `largest` does, so that happens less than half the time.
  loop {
    var limbs = List.filled_by(largest.limbs.size, _ => random_bits())
    limbs[limbs.size - 1] &= u64.max_value() >> top.leading_zeros()
    drawn = Natural.from_limbs(limbs)
    if drawn.is_less_than(self) { return drawn }
  }
}

// 10^19 is the largest power of ten that fits in a limb.
const group_digits = 19
const group_base: u64 = 10_000_000_000_000_000_000

fn decimal(limbs: [u64]) -> Text {
  var rest = copy limbs, groups = List<u64>()
  while not rest.is_empty() {
    var remainder: u64 = 0
    for at in reverse 0..rest.size {
      (rest[at], remainder) = remainder.div_wide(rest[at], group_base)
    }

    groups.push(remainder)
    if rest.last() == 0 { _ = rest.pop() }
  }

  var text = "{groups.pop() else 0}"
  for group in reverse groups { text.add(group.zero_pad(group_digits)) }
  text
}
