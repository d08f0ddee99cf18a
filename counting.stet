// Counts a diagram's sets.

import ./diagram { Diagram }
import ./forest { Forest, tree_of }
import ./meaning { Tree, begins_with, has, is_unambiguous }
import ./natural { Natural, value_of, weight }
import ./nodes { ItemId, Node, NodeId, empty_set, is_well_linked }
import ./reach { Reach }
import ./long_count

part proofs/counting

pub fn count<Rank: Key + Ordered + Owned>(forest: Forest<Rank>, root: NodeId) -> Natural {
  spec was_ready = forest.is_valid() and root < forest.size()

  claim if was_ready { result.value() == size_of(forest.tree(root)) }

  count_by_digits(forest.nodes.list, forest.reach(root), root)
    else long_count.count(Diagram(forest, root))
}

// A digit leaves its top bit free for a carry.
const digit_bits = 63
const digit_mask: u64 = (1 << digit_bits) - 1

// A longer count is quicker to add up many limbs at a time.
const most_digits = 32

// Works out the lowest digit of every node's count, and then the next of those that have one, and
// so on. Returns none if there are too many digits.
simd fn count_by_digits(list: [Node], reach: Reach, root: NodeId) -> Natural? {
  spec total = size_of(tree_of(list, root))
  spec was_ready = is_well_linked(list) and reach.is_closed(list) and reach.has(root)

  claim if was_ready {
    if result is some(number) { number.value() == total }
  }

  // Each sum is a node's digit, with the carry into its next one in the top bit.
  var sums = List.filled(reach.slot_count, u64(0)), digits = List<u64>(), first: Size = 0
  sums[empty_set] = 1
  loop {
    // The digits so far are the total's, and each sum has the carry into the next.
    invariant if was_ready {
      are_digits(digits, total)
        and Round { list, reach, place: digits.size }.is_done_to(sums, first, 0)
    }

    spec round = Round { list, reach, place: digits.size }
    add_digits(list, reach, edit sums, first, proof_only(round))
    digits.push(sums[reach.slot(root)] & digit_mask)
    spec added = sums
    skipped = sums[first..].find_where(sum => sum > digit_mask) else {
      proof if was_ready { round.has_no_more(sums, first, sums.size, root) }
      return from_digits(digits, proof_only(Total { value: total }))
    }

    if digits.size == most_digits { return none }

    // Nodes before the first carry have no more digits.
    sums[first..first + skipped].fill(0)
    proof if was_ready { round.carries(added, sums, first, first + skipped) }
    first += skipped
  }
}

// Works out one digit for each node from a slot on.
inline fn add_digits(
  list: [Node],
  reach: Reach,
  edit sums: [u64],
  first: Size,
  round: ProofOnly<Round>,
) {
  spec was_ready =
    old (round.list == list and identical(round.reach, reach) and round.is_done_to(sums, first, 0))

  claim if was_ready { round.is_done_to(sums, first, 1 << 32) }

  var walk = reach.walk_from(first)
  spec var from = walk.from
  while walk.next() is some((id, slot)) {
    invariant if was_ready {
      identical(walk.reach, reach) and from == walk.from and round.is_done_to(sums, first, from)
    }

    spec before = sums
    low = sums[reach.slot(list[id].low)] & digit_mask
    high = sums[reach.slot(list[id].high)] & digit_mask
    sums[slot] = low + high + (sums[slot] >> digit_bits)
    proof if was_ready { round.adds(before, sums, first, id) }
    spec from = walk.from
  }
}

// Each limb has the rest of one digit, and the start of the next.
fn from_digits(digits: [u64], total: ProofOnly<Total>) -> Natural {
  spec was_ready =
    total.value >= 0 and are_digits(digits, total.value) and above(total.value, digits.size) == 0

  require digits.size <= most_digits
  claim if was_ready { result.value() == total.value }

  var limbs = List<u64>()
  limbs.reserve_exact(digits.size)
  for at, digit in digits {
    invariant if was_ready {
      value_of(limbs) + weight(at) * shifted(above(total.value, at), at) == total.value
    }

    next = digits.get(at + 1) else 0
    limb = digit >> at | next <<% (digit_bits - at)
    proof if was_ready { makes_limb(total, digit, next, at) }
    limbs.push(limb)
  }

  Natural.from_limbs(limbs)
}

// The claims above are written in these terms.

pub spec fn size_of(tree: Tree) -> Int {
  claim result >= 0

  match tree {
    :no_sets => 0
    :empty_set => 1
    :fork(_, low, high) => size_of(low) + size_of(high)
  }
}

pub spec fn set_at(tree: Tree, index: Int) -> [ItemId] {
  :fork(item, low, high) = tree else return []
  if index < size_of(low) {
    set_at(low, index)
  } else {
    [item] + set_at(high, index - size_of(low))
  }
}

pub spec fn index_of(tree: Tree, set: [ItemId]) -> Int {
  :fork(item, low, high) = tree else return 0
  if begins_with(set, item) { size_of(low) + index_of(high, set[1..]) } else { index_of(low, set) }
}

// These two laws pair off the members with the numbers below `size_of`. So that's how many there
// are, and a uniform number picks a uniform member.

pub proof fn each_number_has_its_own_member(tree: Tree, index: Int) {
  require is_unambiguous(tree), 0 <= index < size_of(tree)
  claim has(tree, set_at(tree, index)) and index_of(tree, set_at(tree, index)) == index

  if tree is :fork(_, low, high) {
    if index < size_of(low) {
      each_number_has_its_own_member(low, index)
      meaning.low_sets_are_members(tree, set_at(low, index))
    } else {
      each_number_has_its_own_member(high, index - size_of(low))
    }
  }
}

pub proof fn each_member_has_a_number(tree: Tree, set: [ItemId]) {
  require has(tree, set)
  claim 0 <= index_of(tree, set) < size_of(tree) and set_at(tree, index_of(tree, set)) == set

  if tree is :fork(item, low, high) {
    if begins_with(set, item) {
      each_member_has_a_number(high, set[1..])
    } else {
      each_member_has_a_number(low, set)
    }
  }
}

pub proof fn has_a_set(tree: Tree) {
  require is_unambiguous(tree)
  claim (size_of(tree) == 0) == (tree is :no_sets)
}
