// The standard library's big integers are an independent reference.
import big { Nat }
import ./tests/helpers { Limb, words_of }

fn pack(edit limbs: List<u64>, number: Nat) -> Count {
  lowest_limb = number.limbs.first() else 0
  if number.limbs.size <= 1 and lowest_limb < large { return lowest_limb }
  count = large + u64(limbs.size)
  limbs.push(u64(number.limbs.size))
  limbs.extend(number.limbs)
  count
}

test "a sum of products agrees with the reference" (pairs: List<(List<Limb>, List<Limb>)>) {
  var limbs = List<u64>(), sum = Accumulator(), expected = Nat.from_u64(0)
  for (left, right) in pairs {
    (x, y) = (Nat.from_limbs(words_of(left)), Nat.from_limbs(words_of(right)))
    (a, b) = (pack(edit limbs, x), pack(edit limbs, y))
    sum.add_product(limbs, a, b)
    expected = expected.add(x.mul(y))
  }

  expect sum.total() == Natural.from_limbs(expected.limbs)
}
