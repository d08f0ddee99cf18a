// The standard library's big integers are an independent reference.
import big { Nat }
import ./tests/helpers { Limb, OutOfBits, words_of }

test "arithmetic agrees with the reference" (a: List<Limb>, b: List<Limb>) {
  x = Natural.from_limbs(words_of(a))
  y = Natural.from_limbs(words_of(b))
  big_x = Nat.from_limbs(words_of(a))
  big_y = Nat.from_limbs(words_of(b))

  expect x.plus(y).limbs == big_x.add(big_y).limbs
  expect x.minus(y).map(n => copy n.limbs) == big_x.checked_sub(big_y).map(n => copy n.limbs)
  expect x.plus(y).minus(y) == x
  expect x.is_less_than(y) == (big_x.compare(big_y) < 0)
  expect not x.is_less_than(x)
  expect x.is_zero() == big_x.is_zero()
  expect "{x}" == big_x.decimal()
}

test "a carry adds a limb, and a borrow removes it" {
  ones = Natural.from_limbs([u64.max_value(), u64.max_value()])
  expect ones.plus(Natural(1)).to_limbs() == [0, 0, 1]
  expect Natural.from_limbs([0, 0, 1]).minus(Natural(1)) == ones
}

expect "{Natural(0)}" == "0"
expect "{Natural(10_000_000_000_000_000_000)}" == "10000000000000000000"
expect "{Natural.from_limbs([0, 0, 1])}" == "340282366920938463463374607431768211456"

expect Natural(0).to_int() == 0
expect Natural(u64(Int.max_value())).to_int() == Int.max_value()
expect Natural(u64(Int.max_value()) + 1).to_int() is none
expect Natural.from_limbs([5, 1]).to_int() is none

fn draw(bound: [u64], take words: List<u64>) -> List<u64> {
  words.reverse()
  drawn = Natural.from_limbs(bound).random_below(() => words.pop() else fail OutOfBits {})
  expect words.is_empty()
  (drawn else panic("the bound isn't 0")).limbs
}

test "a draw of several limbs keeps its low bits, and starts over if it's too large" {
  // The bound is 2 * 2^64 + 5, so the top limb keeps two bits.
  expect draw([5, 2], [4, 0xfe]) == [4, 2]
  expect draw([5, 2], [u64.max_value(), 1]) == [u64.max_value(), 1]
  expect draw([5, 2], [5, 2, 0, 3, 9, 4]) == [9]
}

test "a bound that's a power of two rejects nothing, and 1 needs no bits" {
  expect draw([0, 1], [u64.max_value()]) == [u64.max_value()]
  expect draw([8], [u64.max_value()]) == [7]
  expect draw([1], []).is_empty()
}
