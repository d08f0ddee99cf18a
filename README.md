# zdd
Combines, counts, samples and optimises over families of sets that are far too large to list. A `Store` holds them as zero-suppressed decision diagrams, and a `Family` is a small handle into it. Add the package with `stet add DIR local/zdd`.

```stet
import local/zdd { Store, itself }
import random

fn main() {
  var store = Store<Int>.new(itself)  // The items are Ints, in their own order.
  players = List.filled_by(200, number => number)

  // Every team of 50 that doesn't have both 0 and 1.
  all = store.subsets_of_size(players, 50)
  teams = store.difference(all, store.containing(all, [0, 1]))
  Console.print("{store.count(teams)}")  // 425919859684252270876103917763578539677403265596

  best = store.cheapest(teams, player => 100 + player) else panic("there are teams")
  Console.print("{best.cost}")  // 6274

  var rng = random.new(1)
  drawn = store.sample(teams, () => rng.next()) else panic("there are teams")
  Console.print("{store.has(teams, drawn)}")  // true
}
```

demo/configurator.stet counts and prices a shop's bicycles, and demo/tilings.stet draws a random domino tiling.

| To | Call the store's |
|-|-|
| Build a family | `empty()`, `single(items)`, `from_sets(sets)`, `subsets(items)`, `subsets_of_size(items, size)` |
| Combine two | `union(a, b)`, `intersection(a, b)`, `difference(a, b)`, and `join(a, b)`, which unites each set of `a` with each set of `b` |
| Keep the sets with all, or none, of some items | `containing(family, items)`, `lacking(family, items)` |
| Look at members | `has(family, items)`, and `sets(family)`, an iterator that you can stop early |
| Count | `count(family)`, a `Natural` of any size that prints in decimal |
| Optimise | `cheapest(family, cost_of)`, where an item's cost is any Int |
| Sample | `sample(family, random_bits)`. To draw many, or to find a set by its number, make a `catalog(family)` |
| Watch and free memory | `node_count(family)`, `size()`, `keep_only(families)` |

Compare two families of one store with `==`, which takes constant time.

## Using it well
- **Choose the order.** `Store.new(rank_of)` takes a function from an item to its rank, which is an Int unless you say otherwise, as in `Store<Text, Text>`. It can't be a float. Put items that depend on each other close together. Twenty pairs of items that go together take 40 nodes if each is next to its twin, and two million if they're apart. A join can grow exponentially too, and only memory limits it.
- **Use a family only with its own store.** A call panics on one that `keep_only` freed. `holds(family)` makes the same test without the panic. Don't rely on either to notice a family from another store, or one that was built in a copy of this store. If the two stores were built by similar calls, even with different items, it may be taken for one of this store's own, and the answers are then wrong with no warning.
- **Nodes are freed only by `keep_only`.** A node takes 12 bytes, and 8 more once `keep_only` has kept it. Some take about 12 more for an index. Each operation caches its own steps, and drops that cache when it returns. If you reclaim again and again at about the same size, the store keeps the freed room for its next nodes, and otherwise gives it back.
- **Time goes by nodes, and not by sets.** It's least when few items matter: `containing` and `lacking`, a join with a family of later items, and a rule that leaves the early items free each take about 10 ns for a node above the last such item. In test/large.stet, diagrams of millions of nodes, up to a million items deep, take up to a few hundred nanoseconds a node. Combining two families goes by pairs of their nodes, so at worst its time and memory go by the product of their sizes, even if the answer is small. A very long count costs more, and sampling keeps a count for nearly every node: about 160 MB for all subsets of 50,000 items, which grows with the square of that number.

## Speed
Build a program in bench/ with `stet build` to time it. These were on one core of a 2.3 GHz Xeon.

| Load | Time | Memory |
|-|-|-|
| bench/configurator.stet: 600 rules on 500 options, and then 1,000 customers | 1.8 s | 28 MB |
| bench/puzzles.stet: tilings of a 14 by 14 board, 12 queens, and 100,000 draws | 0.9 s | 92 MB |

bench/small.stet times tiny and unusual work. Each module's first comment says how it works, and nodes.stet is the place to start.

## What's proved
The proofs are about the code that callers really run, and about calls that return. zdd.stet states them as claims, and proofs/ has the reasons. The claims hold `if is_valid()`. It's proved that a new store is valid, and that every method leaves it so. They're checked for the item and rank types of the programs here, which include Ints. A program that imports the package doesn't have to prove them again, and test/importing.sh tries one that has a rank type of its own.

- A union, an intersection, a difference or a join has exactly the sets that it should.
- So does each family from `empty`, `single`, `from_sets`, `subsets`, `subsets_of_size`, `containing` or `lacking`, and `has` is true of just the members.
- Two families that a store holds are `==` exactly when they have the same sets. The store's nodes always stay properly linked, in order and all different, which is what that rests on.
- A count is exactly the number of members, at any size. `Natural`'s addition, subtraction and comparison are exact too. Printing a count is only tested.
- `cheapest` gives none only if there are no sets. Otherwise it gives a member and its total, and no member costs less. That's for a `cost_of` that has no effects and changes nothing. How often it's called, and which of several cheapest members is returned, are only tested.
- A catalog gives each member just one number, and each number below the count a member. `sets` goes through them once each, in that order.
- A sample is a member, and is none only if there are no sets. That every member is as likely as any other is only tested, by trying every pattern of bits for small families.
- Building one family never changes another. `keep_only` leaves the families that it's given as they were, and any other is either unchanged or refused from then on. That it frees the nodes which aren't needed is only tested.

## What's only tested
As well as what's named above:
- That calls end, don't panic on valid input, and take the time and memory described here. Indexes and overflow are checked on every call. test/scaling.stet checks that a tiny family's work takes no longer in a large store, test/large.stet runs diagrams of millions of nodes, and test/crowding.stet checks that a union's time doesn't depend on which family was built first.
- That the store's order is the one that `rank_of` asks for. The answers are proved right in whatever order it has.
- That a search finds no nodes but a family's own. So `node_count` is only tested, and so is the store's one `tested claim`, which is about its tables' sizes and its shortcuts for searches.
- That a family from another store is sometimes noticed.

The tests also cover what's proved. tests/model.tests compares the package with a model that lists every set, in small stores and beside 160,000 other nodes. tests/comparing.tests compares it with plain diagrams of up to 140 items, with and without tied ranks, and test/loads.stet with the untuned package's answers on the two loads.
