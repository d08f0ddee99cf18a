part of natural

// The value of the lowest `count` limbs, or of all of them if there are fewer.
pub spec fn lowest(limbs: [u64], count: Int) -> Int {
  require count >= 0

  value_of(limbs[..min(count, limbs.size)])
}

pub proof fn next_limb(limbs: [u64], at: Int) {
  require at >= 0
  claim lowest(limbs, at + 1) == lowest(limbs, at) + (limbs.get(at) else 0) * weight(at)
}

pub proof fn pushed(limbs: [u64], limb: u64) {
  claim value_of(limbs + [limb]) == value_of(limbs) + limb * weight(limbs.size)
}

pub proof fn bounds(limbs: [u64]) {
  claim value_of(limbs) < weight(limbs.size)
  claim if limbs.last() is some(top) and top != 0 { value_of(limbs) >= weight(limbs.size - 1) }

  if limbs.size > 0 { bounds(limbs[..limbs.size - 1]) }
}

pub proof fn weight_grows(low: Int, high: Int) {
  require low <= high
  claim weight(low) <= weight(high)
}

pub proof fn shorter_is_less(a: [u64], b: [u64]) {
  claim if a.size < b.size and b[b.size - 1] != 0 { value_of(a) < value_of(b) }

  bounds(a)
  if a.size < b.size { weight_grows(a.size, b.size - 1) }
}

pub proof fn top_limb_decides(a: [u64], b: [u64]) {
  require a.size == b.size, a.size > 0
  claim if a[a.size - 1] < b[b.size - 1] { value_of(a) < value_of(b) }

  bounds(a[..a.size - 1])
}
