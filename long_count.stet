// Works out a very long count, in memory that goes by the number of nodes.
//
// A node's count can have a bit for each item, and has to be kept until its last parent has used
// it. There may be no order of the nodes that keeps only a few at once. So each sweep works out
// just one *block* of every count's limbs, and the more counts it keeps at once, the shorter that
// block is. The carries out of those blocks are a smaller problem of the same kind, for the next
// sweep.

import ./counting { size_of }
import ./diagram { Diagram }
import ./forest { tree_of }
import ./natural { Natural, lowest, value_of, weight }
import ./nodes { NodeId, empty_set, no_sets }

part proofs/long_count

// A number that adds up two earlier ones of a list, and 1 if there's a carry.
data Sum { left: u32, right: u32, carry: Bool }

const zero = Sum { left: 0, right: 0, carry: false }

// The first of the list is zero, and no other is. The one that's wanted is at `root`.
data Sums { list: List<Sum>, root: u32 }

pub fn count(take diagram: Diagram) -> Natural {
  spec was_ready = old (diagram.is_valid())
  spec total = old (size_of(diagram.tree()))

  claim if was_ready { result.value() == total }

  var sums = sums_for(take diagram), limbs = List<u64>()
  while sums.root != 0 {
    invariant if was_ready {
      sums.is_valid() and value_of(limbs) + weight(limbs.size) * sums.value() == total
    }

    last_uses = sums.last_uses()
    width = block_width(last_uses)
    (block, rest) = sums.sweep(last_uses, width)
    append(edit limbs, block.to_limbs(), width)
    sums = rest
  }

  Natural.from_limbs(limbs)
}

// Returns a sum for each node's count.
fn sums_for(take diagram: Diagram) -> Sums {
  spec was_ready = old (diagram.is_valid())

  claim if was_ready {
    result.is_valid() and result.value() == old (size_of(diagram.tree()))
  }

  var list: List<Sum> = [zero], positions = List<u32?>.filled(diagram.nodes.size, none)
  positions[no_sets] = 0
  for id in deepest_first(diagram) {
    invariant if was_ready {
      are_linked(list) and every done, position in positions {
        if position is some(at) {
          at < list.size and value_at(list, at) == size_of(tree_of(diagram.nodes, done))
        }
      }
    }

    spec earlier = list
    node = diagram.nodes[id]
    sum = if id == empty_set {
      Sum { ..zero, carry: true }
    } else {
      Sum { left: placed(positions[node.low]), right: placed(positions[node.high]), carry: false }
    }

    positions[id] = u32(list.size)
    list.push(sum)
    proof values_stay(earlier, list)
  }

  Sums { list, root: placed(positions[diagram.root]) }
}

fn placed(position: u32?) -> u32 {
  position else panic("a node's children are deeper than it is")
}

// Returns the ids other than `no_sets`. Going by the longest path to each node puts it just before
// one of its parents. That usually keeps few counts at once, whatever calls built the family.
fn deepest_first(diagram: Diagram) -> List<NodeId> {
  var depths = List.filled(diagram.nodes.size, u32(0))
  for id in reverse 2..diagram.nodes.size {
    node = diagram.nodes[id]
    for child in [node.low, node.high] { depths[child] = max(depths[child], depths[id] + 1) }
  }

  var ids = List.filled_by(diagram.nodes.size - 1, at => NodeId(at + 1))
  ids.sort_by_int(id => -Int(depths[id]))
  ids
}

// Returns the position of the last sum that uses each one. The root's is past the end.
fn Sums.last_uses(self) -> List<u32> {
  claim @are_last_uses(result)

  var last_uses = List.filled(@list.size, u32(0))
  for at, sum in @list {
    last_uses[sum.left] = u32(at)
    last_uses[sum.right] = u32(at)
  }

  last_uses[@root] = u32(@list.size)
  last_uses
}

// The blocks that are kept at once have about this many limbs for each sum of the list.
const limbs_per_sum = 8

// A few blocks of this many limbs fit in a processor's first cache.
const widest_block = 512

fn block_width(last_uses: [u32]) -> Size {
  var ending = List.filled(last_uses.size + 1, u32(0)), kept = 0, most_kept = 1
  for at, last_use in last_uses {
    ending[last_use] += 1
    kept += 1 - Int(ending[at])
    most_kept = max(most_kept, kept)
  }

  min(limbs_per_sum * last_uses.size / most_kept, widest_block)
}

// Returns the root's lowest `width` limbs, and the sums for the rest of it.
fn Sums.sweep(self, last_uses: [u32], width: Size) -> (Natural, Sums) {
  spec was_ready = @is_valid() and @are_last_uses(last_uses)

  claim if was_ready { result.1.is_valid() and result.0.to_limbs().size <= width }
  claim if was_ready {
    @value() == result.0.value() + weight(width) * result.1.value()
  }

  var blocks = List.filled(@list.size, Natural(0))
  var rest: List<Sum> = [zero], positions = List.filled(@list.size, u32(0))
  for at in 1..@list.size {
    invariant if was_ready {
      are_linked(rest) and every position in positions { position < rest.size }
    }

    // A sum that's still needed is its block, and then the rest of it.
    invariant if was_ready {
      every done in 0..at {
        if last_uses[done] >= at {
          value_at(@list, done)
            == blocks[done].value() + weight(width) * value_at(rest, positions[done])
        }
      }
    }

    spec earlier = rest
    Sum { left, right, carry } = @list[at]
    (block, carries) = blocks[left].plus_within(blocks[right], carry, width)
    blocks[at] = block
    if last_uses[left] == at { blocks[left] = Natural(0) }
    if last_uses[right] == at { blocks[right] = Natural(0) }

    higher = Sum { left: positions[left], right: positions[right], carry: carries }
    if higher != zero {
      positions[at] = u32(rest.size)
      rest.push(higher)
    }

    proof values_stay(earlier, rest)
    prove if was_ready {
      value_at(rest, positions[at])
        == value_at(earlier, higher.left) + value_at(earlier, higher.right) + Int(carries)
    }
  }

  (blocks[@root], Sums { list: rest, root: positions[@root] })
}

// Adds a block's limbs, and zeros for the rest of its width.
fn append(edit limbs: List<u64>, block: [u64], width: Size) {
  spec scale = weight(old limbs.size)

  require block.size <= width
  claim value_of(limbs) == value_of(old limbs) + scale * value_of(block)
  claim weight(limbs.size) == scale * weight(width)

  for at in 0..width {
    invariant value_of(limbs) == value_of(old limbs) + scale * lowest(block, at)
    invariant weight(limbs.size) == scale * weight(at)

    limbs.push(block.get(at) else 0)
  }
}
