part of long_count

spec fn value_at(list: [Sum], at: Int) -> Int {
  claim result >= 0
  decreases max(at, 0)

  if list.get(at) is some(sum) and sum.left < at and sum.right < at {
    value_at(list, sum.left) + value_at(list, sum.right) + Int(sum.carry)
  } else {
    0
  }
}

spec fn Sums.value(self) -> Int { value_at(@list, @root) }

spec fn are_linked(list: [Sum]) -> Bool {
  list.size >= 1 and every at in 1..list.size { list[at].left < at and list[at].right < at }
}

spec fn Sums.is_valid(self) -> Bool { are_linked(@list) and @root < @list.size }

spec fn Sums.are_last_uses(self, last_uses: [u32]) -> Bool {
  last_uses.size == @list.size and last_uses.get(@root) == @list.size and every at, sum in @list {
    (last_uses.get(sum.left) else 0) >= at and (last_uses.get(sum.right) else 0) >= at
  }
}

proof fn values_stay(earlier: [Sum], list: [Sum]) {
  require earlier.is_prefix_of(list)
  claim every at in 0..earlier.size { value_at(list, at) == value_at(earlier, at) }
}
