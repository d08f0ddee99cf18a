# zdd
Combines, counts, samples and optimises over families of sets that are far too large to list. A `Store` holds them as zero-suppressed decision diagrams, and a `Family` is a small handle into it. Add the package with `stet add DIR local/zdd`.

```stet
import local/zdd { Store, itself }
import random

fn main() {
  var store = Store<Int>.new(itself)  // The items are Ints, in their own order.
  players = List.filled_by(200, number => number)

  // Every team of 50 that doesn't have both 0 and 1.
  all = store.subsets_of_size(players, 50)
  teams = store.difference(all, store.containing(all, [0, 1]))
  Console.print("{store.count(teams)}")  // 425919859684252270876103917763578539677403265596

  best = store.cheapest(teams, player => 100 + player) else panic("there are teams")
  Console.print("{best.cost}")  // 6274

  var rng = random.new(1)
  drawn = store.sample(teams, () => rng.next()) else panic("there are teams")
  Console.print("{store.has(teams, drawn)}")  // true
}
```

demo/configurator.stet counts and prices a shop's bicycles, and demo/tilings.stet draws a random domino tiling.

| To | Call the store's |
|-|-|
| Build a family | `empty()`, `single(items)`, `from_sets(sets)`, `subsets(items)`, `subsets_of_size(items, size)` |
| Combine two | `union(a, b)`, `intersection(a, b)`, `difference(a, b)`, and `join(a, b)`, which unites each set of `a` with each set of `b` |
| Keep the sets with all, or none, of some items | `containing(family, items)`, `lacking(family, items)` |
| Look at members | `has(family, items)`, and `sets(family)`, an iterator that you can stop early |
| Count | `count(family)`, a `Natural` of any size that prints in decimal |
| Optimise | `cheapest(family, cost_of)`, where an item's cost is any Int |
| Sample | `sample(family, random_bits)`. To draw many, or to find a set by its number, make a `catalog(family)` |
| Watch and free memory | `node_count(family)`, `size()`, `keep_only(families)` |

Compare two families of one store with `==`, which takes constant time.

## Using it well
- **Choose the order.** `Store.new(rank_of)` takes a function from an item to its rank, which is an Int unless you say otherwise, as in `Store<Text, Text>`. Put items that depend on each other close together. Twenty pairs of items that go together take 40 nodes if each is next to its twin, and two million if they're apart. A join can grow exponentially too, and only memory limits it.
- **Use a family only with its own store.** A call panics on one that `keep_only` freed. It usually notices one from another store too, but may not if the two were built alike. `holds(family)` makes the same test without the panic.
- **Nodes are freed only by `keep_only`.** Each operation caches its own steps, and drops that cache when it returns.
- **Time goes by nodes, and not by sets.** In test/large.stet, diagrams of millions of nodes, up to a million items deep, take a few hundred nanoseconds a node. A very long count costs more, and sampling keeps a count for every node: about 170 MB for all subsets of 50,000 items, which grows with the square of that number.

## What's proved
The proofs are checked for stores whose items and ranks are Ints, and are about calls that return. They know each item by the number that the store gave it. Translating between items and those numbers is only tested.

- A union, an intersection, a difference or a join has exactly the sets that it should.
- Two families that a store holds are `==` exactly when they have the same sets.
- A count is exactly the number of members, including the big-integer arithmetic. Printing it is only tested.
- A catalog gives each member just one number, and each number below the count a member. That the number which a sample draws is uniform is only tested, by trying every pattern of bits for small families.
- The cheapest member is a member, its cost is its items' total, and no member costs less. Collecting the costs from `cost_of` is only tested.
- Building one family never changes another, and `keep_only` leaves the families that it's given as they were.

The rest is only tested, mostly against a model that lists every set: which sets the five builders, `containing` and `lacking` give, `has` and `sets`, that a freed family stays refused, and that calls end and take the time described above. Indexes, overflow and the order of each new node's items are checked on every call.
