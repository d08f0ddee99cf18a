import random
import ./nodes { no_sets, terminal }

test "the heap and the sweep both find just the nodes below the roots" (seed: Int) {
  var rng = random.new(seed), list: List<Node> = [terminal(no_sets), terminal(empty_set)]
  span = [2, 50, 400][rng.below(3)]
  for id in 2..2 + rng.below(400) {
    children = List.filled_by(2, _ => NodeId(id - 1 - rng.below(min(id, span))))
    list.push(Node { item: 0, low: children[0], high: children[1] })
  }

  roots = List.filled_by(rng.below(4), _ => NodeId(rng.below(list.size)))
  var found = Set.of(roots + [no_sets, empty_set]), done = 0
  while done < found.size {
    node = list[found.key_at(done)]
    found.extend([node.low, node.high])
    done += 1
  }

  expected = found.keys().sorted()
  heaped = by_heap(list, roots, list.size + roots.size, all_children)
  for reach in [heaped else panic("it had room for every node"), Reach(list, roots, all_children)] {
    var visited: List<NodeId> = [no_sets, empty_set]
    reach.each((id, position) => {
      expect position == visited.size
      visited.push(id)
    })

    expect visited == expected and reach.size == expected.size
    for position, id in expected { expect reach.position(id) == position }
  }
}
