// Counts a diagram's sets, and numbers them.

import ./diagram { Diagram }
import ./forest { tree_of }
import ./nodes { ItemId, Node, is_terminal }
import ./meaning { Tree, begins_with, has, is_unambiguous }
import ./natural { Natural }

pub fn count(diagram: Diagram) -> Natural {
  claim result.value() == size_of(diagram.tree())

  // A count can have a bit for each item, so each is dropped once its last parent has used it.
  var last_parents = List.filled(diagram.nodes.size, 0)
  for id in 2..diagram.nodes.size {
    invariant every parent in 2..id {
      last_parents[diagram.nodes[parent].low] >= parent
        and last_parents[diagram.nodes[parent].high] >= parent
    }

    node = diagram.nodes[id]
    last_parents[node.low] = id
    last_parents[node.high] = id
  }

  var counts: List<Natural> = [Natural(0), Natural(1)]
  for id in 2..diagram.nodes.size {
    invariant counts.size == id
    invariant every done in 0..id {
      if last_parents[done] >= id or done == diagram.root {
        counts[done].value() == size_of(tree_of(diagram.nodes, done))
      }
    }

    node = diagram.nodes[id]
    counts.push(counts[node.low].plus(counts[node.high]))
    if last_parents[node.low] == id { counts[node.low] = Natural(0) }
    if last_parents[node.high] == id { counts[node.high] = Natural(0) }
  }

  counts[diagram.root]
}

// Numbers a diagram's sets from 0. At each node, the sets that lack its item come first.
pub type Numbering { diagram: Diagram, counts: List<Natural> }
  claim are_counts(@diagram.nodes, @counts) and @counts.size == @diagram.nodes.size

pub fn Numbering.new(take diagram: Diagram) -> Numbering {
  claim result.tree() == (old diagram).tree()

  var counts: List<Natural> = [Natural(0), Natural(1)]
  for id in 2..diagram.nodes.size {
    invariant counts.size == id and are_counts(diagram.nodes, counts)

    node = diagram.nodes[id]
    counts.push(counts[node.low].plus(counts[node.high]))
  }

  Numbering { diagram, counts }
}

pub fn Numbering.count(self) -> Natural {
  claim result.value() == size_of(@tree())

  @counts[@diagram.root]
}

// Returns none unless the index is less than the count.
pub fn Numbering.member(self, take index: Natural) -> List<ItemId>? {
  claim (result is not none) == ((old index).value() < size_of(@tree()))
  claim if result is some(set) { set == set_at(@tree(), (old index).value()) }

  if not index.is_less_than(@counts[@diagram.root]) { return none }

  var items = List<ItemId>(), id = @diagram.root
  while not is_terminal(id) {
    invariant items + set_at(tree_of(@diagram.nodes, id), index.value())
      == set_at(@tree(), (old index).value())
    decreases id

    node = @diagram.nodes[id]
    if index.minus(@counts[node.low]) is some(rest) {
      items.push(node.item)
      index = rest
      id = node.high
    } else {
      id = node.low
    }
  }

  items
}

// The claims above are written in these terms.

pub spec fn Numbering.tree(self) -> Tree {
  claim is_unambiguous(result)

  @diagram.tree()
}

spec fn are_counts(nodes: [Node], counts: [Natural]) -> Bool {
  every id, counted in counts { counted.value() == size_of(tree_of(nodes, id)) }
}

pub spec fn size_of(tree: Tree) -> Int {
  claim result >= 0

  match tree {
    :no_sets => 0
    :empty_set => 1
    :fork(_, low, high) => size_of(low) + size_of(high)
  }
}

pub spec fn set_at(tree: Tree, index: Int) -> [ItemId] {
  :fork(item, low, high) = tree else return []
  if index < size_of(low) {
    set_at(low, index)
  } else {
    [item] + set_at(high, index - size_of(low))
  }
}

pub spec fn index_of(tree: Tree, set: [ItemId]) -> Int {
  :fork(item, low, high) = tree else return 0
  if begins_with(set, item) { size_of(low) + index_of(high, set[1..]) } else { index_of(low, set) }
}

// These two laws pair off the members with the numbers below `size_of`. So that's how many there
// are, and a uniform number picks a uniform member.

pub proof fn each_number_has_its_own_member(tree: Tree, index: Int) {
  require is_unambiguous(tree), 0 <= index < size_of(tree)
  claim has(tree, set_at(tree, index)) and index_of(tree, set_at(tree, index)) == index

  if tree is :fork(_, low, high) {
    if index < size_of(low) {
      each_number_has_its_own_member(low, index)
      meaning.low_sets_are_members(tree, set_at(low, index))
    } else {
      each_number_has_its_own_member(high, index - size_of(low))
    }
  }
}

pub proof fn each_member_has_a_number(tree: Tree, set: [ItemId]) {
  require has(tree, set)
  claim 0 <= index_of(tree, set) < size_of(tree) and set_at(tree, index_of(tree, set)) == set

  if tree is :fork(item, low, high) {
    if begins_with(set, item) {
      each_member_has_a_number(high, set[1..])
    } else {
      each_member_has_a_number(low, set)
    }
  }
}
