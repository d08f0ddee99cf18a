import random
import ./levels { Levels }
import ./rebuild
import ./uniting

test "leaving out items leaves just the nodes that the forest would need" (seed: Int) {
  var rng = random.new(seed), forest = Forest<Int>.new(), levels = Levels()
  items = List.filled_by(8, rank => forest.order.add(rank))
  sets = List.filled_by(rng.below(20), _ => forest.single(items.filter(_ => rng.below(3) == 0)))
  root = uniting.unite(edit forest, edit levels, sets)
  left_out = items.filter(_ => rng.below(4) == 0)

  (whole, forest_ids) = copy_with_ids(forest, root)
  (rest, rest_ids) = whole.lacking(Set.of(left_out), forest_ids, proof_only(forest.nodes.list))
  expected = rebuild.lacking(edit forest, root, left_out)
  expect rest.nodes.size == Diagram(forest, expected).nodes.size

  // Putting its nodes in the forest gives the same family, and the ids that it knew.
  var ids: List<NodeId> = [no_sets, empty_set]
  for Node { item, low, high } in rest.nodes[2..] {
    ids.push(forest.branch(item, ids[low], ids[high]))
  }

  expect ids[rest.root] == expected
  for id, known in rest_ids { expect known is none or known == ids[id] }
}
