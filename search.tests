import random
import ./nodes { terminal }

// Does as it's told at each node.
data Listed { steps: List<Follows> }

Listed is Guide {
  spec fn plan(self, list: [Node]) -> Plan { Plan { list, steps: @steps } }

  fn follows(edit self, _list: [Node], id: NodeId) -> Follows { @steps[id] }

  fn stretch_in(self, _list: [Node], limit: NodeId, end: Size) -> Stretch {
    last_other = @steps[..end].find_last_where(step => step != both_children) else -1
    Stretch { from: NodeId(max(last_other + 1, limit)), lowest_child: 0 }
  }
}

test "the heap and the sweep both find just the nodes below the roots, and the cuts" (seed: Int) {
  var rng = random.new(seed), list: List<Node> = [terminal(no_sets), terminal(empty_set)]
  span = [2, 50, 400][rng.below(3)]
  for id in 2..2 + rng.below(400) {
    children = List.filled_by(2, _ => NodeId(id - 1 - rng.below(min(id, span))))
    list.push(Node { item: 0, low: children[0], high: max(children[1], empty_set) })
  }

  percent = [0, 1, 25][rng.below(3)]
  steps = list.map(_ => Follows {
    low: rng.below(100) >= percent,
    high: rng.below(100) >= percent,
    is_edge: rng.below(100) < percent,
  })

  kept = List.filled_by(list.size, id => Node {
    item: 0,
    low: if steps[id].low { list[id].low } else { no_sets },
    high: if steps[id].high { list[id].high } else { no_sets },
  })

  roots = List.filled_by(rng.below(4), _ => NodeId(rng.below(list.size)))
  var below = Set.of(roots + [no_sets, empty_set]), done = 0
  while done < below.size {
    node = kept[below.key_at(done)]
    below.extend([node.low, node.high])
    done += 1
  }

  expected = below.keys().sorted()
  var guide = Listed { steps }
  heaped = by_heap(list, roots, list.size + roots.size, edit guide)
  swept = find(list, roots, none, edit guide)
  for Found { reach, edge } in [heaped else panic("it had room for every node"), swept] {
    var visited: List<NodeId> = [no_sets, empty_set], last_slot = 1, walk = reach.walk()
    while walk.next() is some((id, slot)) {
      expect last_slot < slot < reach.slot_count and slot == reach.slot(id)
      expect reach.groups.first_where(group => group.start <= id)?.cut(id, list[id]) == kept[id]
      last_slot = slot
      visited.push(id)
    }

    expect visited == expected and reach.node_count() == expected.size - 2
    expect reach.ids() == expected
    expect edge.sorted() == expected[2..].filter(id => steps[id].is_edge)
  }
}

test "a tiny family among many nodes is found without a sweep" {
  var list: List<Node> = [terminal(no_sets), terminal(empty_set)]
  for id in 2..100_000 {
    list.push(Node { item: 0, low: no_sets, high: NodeId(max(id - 10_000, 1)) })
  }

  // A sweep would give out 64 slots for each of these nodes.
  reach = find_all(list, [99_999], none)
  expect reach.node_count() == 10 and reach.slot_count == 12
}
