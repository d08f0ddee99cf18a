import random
import ./nodes { no_sets, terminal }

test "the heap and the sweep both find just the nodes below the roots" (seed: Int) {
  var rng = random.new(seed), list: List<Node> = [terminal(no_sets), terminal(empty_set)]
  span = [2, 50, 400][rng.below(3)]
  for id in 2..2 + rng.below(400) {
    children = List.filled_by(2, _ => NodeId(id - 1 - rng.below(min(id, span))))
    list.push(Node { item: 0, low: children[0], high: children[1] })
  }

  roots = List.filled_by(rng.below(4), _ => NodeId(rng.below(list.size)))
  var found = Set.of(roots + [no_sets, empty_set]), done = 0
  while done < found.size {
    node = list[found.key_at(done)]
    found.extend([node.low, node.high])
    done += 1
  }

  expected = found.keys().sorted()
  heaped = by_heap(list, roots, list.size + roots.size, both_children)
  for reach in [heaped else panic("it had room for every node"), Reach.of_all(list, roots, none)] {
    var visited: List<NodeId> = [no_sets, empty_set], last_slot = 1
    reach.each((id, slot) => {
      expect last_slot < slot < reach.slot_count and slot == reach.slot(id)
      last_slot = slot
      visited.push(id)
    })

    expect visited == expected and reach.node_count() == expected.size - 2
    new_ids = reach.new_ids()
    for position, id in expected { expect new_ids[reach.slot(id)] == position }
  }
}
