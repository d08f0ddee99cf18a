part of packed

pub spec fn is_trimmed(limbs: [u64]) -> Bool { limbs.size == 0 or limbs[limbs.size - 1] != 0 }

pub spec fn limbs_of(limbs: [u64], count: Count) -> [u64] {
  opaque

  if count < large {
    return if count == 0 { [] } else { [count] }
  }

  start = count - large
  if start < limbs.size and start + limbs[start] < limbs.size {
    limbs[start + 1..start + 1 + limbs[start]]
  } else {
    []
  }
}

pub spec fn count_value(limbs: [u64], count: Count) -> Int { value_of(limbs_of(limbs, count)) }

pub spec fn is_count(limbs: [u64], count: Count) -> Bool {
  opaque

  start = count - large
  count < large
    or (start < limbs.size
      and start + limbs[start] < limbs.size
      and is_trimmed(limbs_of(limbs, count))
      and count_value(limbs, count) >= large)
}

pub proof fn has_value(limbs: [u64], count: Count) {
  require count < large or is_count(limbs, count)
  claim is_count(limbs, count) and is_trimmed(limbs_of(limbs, count))
  claim if count < large {
    count_value(limbs, count) == count
  } else {
    count_value(limbs, count) >= large
  }
}

pub proof fn count_stays(limbs: [u64], longer: [u64], count: Count) {
  require is_count(limbs, count), limbs.is_prefix_of(longer)
  claim is_count(longer, count) and limbs_of(longer, count) == limbs_of(limbs, count)
}

proof fn is_large_sum(earlier: [u64], limbs: [u64], a: [u64], b: [u64], total: [u64]) {
  spec count = u64(large + earlier.size)

  require earlier.size <= 1 << 56,
    total.size <= 1 << 57,
    limbs == earlier + [u64(total.size)] + total
  require is_trimmed(a),
    is_trimmed(b),
    value_of(total) == value_of(a) + value_of(b),
    value_of(total) >= large
  require total.size == max(a.size, b.size) or is_trimmed(total)

  claim is_count(limbs, count) and limbs_of(limbs, count) == total

  natural.bounds(total[..total.size - 1])
}

proof fn limb_decides(a: [u64], b: [u64], at: Int) {
  spec (x, y) = (a.get(at) else 0, b.get(at) else 0)

  require at >= 0

  claim if x != y or at == 0 { (lowest(a, at + 1) < lowest(b, at + 1)) == (x < y) }

  natural.next_limb(a, at)
  natural.next_limb(b, at)
  natural.bounds(a[..min(at, a.size)])
  natural.bounds(b[..min(at, b.size)])
  natural.weight_grows(min(at, a.size), at)
  natural.weight_grows(min(at, b.size), at)
}

proof fn weights_multiply(a: Int, b: Int) {
  require a >= 0, b >= 0
  claim weight(a + b) == weight(a) * weight(b)
  decreases b

  if b > 0 { weights_multiply(a, b - 1) }
}

proof fn changes_limb(limbs: [u64], at: Int, next: u64) {
  require 0 <= at < limbs.size
  claim value_of(limbs.with_item_at(at, next)) == value_of(limbs) + (next - limbs[at]) * weight(at)

  if at < limbs.size - 1 { changes_limb(limbs[..limbs.size - 1], at, next) }
}
