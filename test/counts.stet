// Checks that a very long count takes memory by the number of nodes, and not by its square.

import zdd { Natural, Store, itself }
import ./large { confirm, numbers }
import ./usage { cheaply }

fn power_of_two(exponent: Size) -> Natural {
  Natural.from_limbs(List.filled(exponent / 64, u64(0)) + [u64(1) << (exponent % 64)])
}

fn count_at_least_one() {
  var store = Store<Int>.new(itself)
  all = store.subsets(numbers(400_000))
  not_empty = store.difference(all, store.single([]))
  confirm(store.count(not_empty) == power_of_two(400_000).minus(Natural(1)), "at least one")
}

fn count_one_of_the_first_half() {
  var store = Store<Int>.new(itself)
  all = store.subsets(numbers(200_000))
  family = store.difference(all, store.lacking(all, numbers(100_000)))
  confirm(store.count(family) == power_of_two(200_000).minus(power_of_two(100_000)), "one of half")
}

fn main() {
  cheaply("at least one item", count_at_least_one)
  cheaply("at least one of the first half", count_one_of_the_first_half)
}
