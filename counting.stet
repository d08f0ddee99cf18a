// Counts a diagram's sets.

import ./diagram { Diagram }
import ./forest { Forest, tree_of }
import ./meaning { Tree, begins_with, has, is_unambiguous }
import ./natural { Natural }
import ./nodes { ItemId, Node, NodeId, empty_set }
import ./reach { Reach }

internal fn count<Rank: Key + Ordered + Owned>(forest: Forest<Rank>, root: NodeId) -> Natural {
  proved require forest.is_valid() and root < forest.size()

  count_by_digits(forest.nodes.list, forest.reach(root), root)
    else count_of_any_size(Diagram(forest, root))
}

// A digit leaves its top bit free for a carry.
const digit_bits = 63
const digit_mask: u64 = (1 << digit_bits) - 1

// A longer count is quicker to add up a node at a time.
const most_digits = 32

// Works out the lowest digit of every node's count, and then the next of those that have one, and
// so on. Returns none if there are too many digits.
simd fn count_by_digits(list: [Node], reach: Reach, root: NodeId) -> Natural? {
  // Each sum is a node's digit, with the carry into its next one in the top bit.
  var sums = List.filled(reach.slot_count, u64(0)), digits = List<u64>(), first: Size = 0
  sums[empty_set] = 1
  loop {
    var walk = reach.walk_from(first)
    while walk.next() is some((id, slot)) {
      low = sums[reach.slot(list[id].low)] & digit_mask
      high = sums[reach.slot(list[id].high)] & digit_mask
      sums[slot] = low + high + (sums[slot] >> digit_bits)
    }

    digits.push(sums[reach.slot(root)] & digit_mask)
    skipped = sums[first..].find_where(sum => sum > digit_mask) else break
    if digits.size == most_digits { return none }

    // Nodes before the first carry have no more digits.
    sums[first..first + skipped].fill(0)
    first += skipped
  }

  from_digits(digits)
}

// Each limb has the rest of one digit, and the start of the next.
fn from_digits(digits: [u64]) -> Natural {
  require digits.size <= most_digits

  Natural.from_limbs(List.filled_by(digits.size, at => {
    digits[at] >> at | (digits.get(at + 1) else 0) <<% (digit_bits - at)
  }))
}

fn count_of_any_size(diagram: Diagram) -> Natural {
  proved require diagram.is_valid()
  claim result.value() == size_of(diagram.tree())

  // A count can have a bit for each item, so each is dropped once its last parent has used it.
  var last_parents = List.filled(diagram.nodes.size, 0)
  for id in 2..diagram.nodes.size {
    invariant every parent in 2..id {
      last_parents[diagram.nodes[parent].low] >= parent
        and last_parents[diagram.nodes[parent].high] >= parent
    }

    node = diagram.nodes[id]
    last_parents[node.low] = id
    last_parents[node.high] = id
  }

  last_parents[diagram.root] = diagram.nodes.size

  var counts: List<Natural> = [Natural(0), Natural(1)]
  for id in 2..diagram.nodes.size {
    invariant counts.size == id
    invariant every done in 0..id {
      if last_parents[done] >= id {
        counts[done].value() == size_of(tree_of(diagram.nodes, done))
      }
    }

    node = diagram.nodes[id]
    counts.push(counts[node.low].plus(counts[node.high]))
    if last_parents[node.low] == id { counts[node.low] = Natural(0) }
    if last_parents[node.high] == id { counts[node.high] = Natural(0) }
  }

  counts[diagram.root]
}

// The claims above are written in these terms.

pub spec fn size_of(tree: Tree) -> Int {
  claim result >= 0

  match tree {
    :no_sets => 0
    :empty_set => 1
    :fork(_, low, high) => size_of(low) + size_of(high)
  }
}

pub spec fn set_at(tree: Tree, index: Int) -> [ItemId] {
  :fork(item, low, high) = tree else return []
  if index < size_of(low) {
    set_at(low, index)
  } else {
    [item] + set_at(high, index - size_of(low))
  }
}

pub spec fn index_of(tree: Tree, set: [ItemId]) -> Int {
  :fork(item, low, high) = tree else return 0
  if begins_with(set, item) { size_of(low) + index_of(high, set[1..]) } else { index_of(low, set) }
}

// These two laws pair off the members with the numbers below `size_of`. So that's how many there
// are, and a uniform number picks a uniform member.

pub proof fn each_number_has_its_own_member(tree: Tree, index: Int) {
  require is_unambiguous(tree), 0 <= index < size_of(tree)
  claim has(tree, set_at(tree, index)) and index_of(tree, set_at(tree, index)) == index

  if tree is :fork(_, low, high) {
    if index < size_of(low) {
      each_number_has_its_own_member(low, index)
      meaning.low_sets_are_members(tree, set_at(low, index))
    } else {
      each_number_has_its_own_member(high, index - size_of(low))
    }
  }
}

pub proof fn each_member_has_a_number(tree: Tree, set: [ItemId]) {
  require has(tree, set)
  claim 0 <= index_of(tree, set) < size_of(tree) and set_at(tree, index_of(tree, set)) == set

  if tree is :fork(item, low, high) {
    if begins_with(set, item) {
      each_member_has_a_number(high, set[1..])
    } else {
      each_member_has_a_number(low, set)
    }
  }
}
