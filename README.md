# zdd
Combines, counts, samples and optimises over families of sets that are far too large to list. A `Store` holds them as zero-suppressed decision diagrams, and a `Family` is a small handle into it. Add the package with `stet add DIR local/zdd`.

```stet
import local/zdd { Store, itself }
import random

fn main() {
  var store = Store<Int>.new(itself)  // The items are Ints, in their own order.
  players = List.filled_by(200, number => number)

  // Every team of 50 that doesn't have both 0 and 1.
  all = store.subsets_of_size(players, 50)
  teams = store.difference(all, store.containing(all, [0, 1]))
  Console.print("{store.count(teams)}")  // 425919859684252270876103917763578539677403265596

  best = store.cheapest(teams, player => 100 + player) else panic("there are teams")
  Console.print("{best.cost}")  // 6274

  var rng = random.new(1)
  drawn = store.sample(teams, () => rng.next()) else panic("there are teams")
  Console.print("{store.has(teams, drawn)}")  // true
}
```

demo/configurator.stet counts a shop's bicycles and shops among them by price, and demo/tilings.stet draws a random domino tiling.

| To | Call the store's |
|-|-|
| Build a family | `empty()`, `single(items)`, `from_sets(sets)`, `subsets(items)`, `subsets_of_size(items, size)` |
| Combine two | `union(a, b)`, `intersection(a, b)`, `difference(a, b)`, and `join(a, b)`, which unites each set of `a` with each set of `b` |
| Keep the sets with all, or none, of some items | `containing(family, items)`, `lacking(family, items)` |
| Look at members | `has(family, items)`, and `sets(family)`, an iterator that you can stop early |
| Count | `count(family)`, a `Natural` of any size that prints in decimal |
| Optimise | `cheapest(family, cost_of)`, where an item's cost is any Int |
| Shop by price | `price_range(family, cost_of, at_least, at_most)`, `cheapest_first(family, cost_of)`, `option_table(family, cost_of)` |
| Give up on a price range that's too large | `limited_price_range(family, cost_of, at_least, at_most, max_new_nodes)` |
| Sample | `sample(family, random_bits)`. To draw many, or to find a set by its number, make a `catalog(family)` |
| Watch and free memory | `node_count(family)`, `size()`, `keep_only(families)` |

Compare two families of one store with `==`, which takes constant time.

## Shopping by price
A member's total is the sum of its items' costs, which may be zero or negative. Totals and bounds are i128s, and exact.

```stet
import local/zdd { Store, itself }

fn price(topping: Int) -> Int { 100 * topping }

fn main() {
  var store = Store<Int>.new(itself)
  pizzas = store.subsets_of_size([1, 2, 3, 4], 2)

  // Both bounds are included, and either can be left out. This is a family like any other.
  affordable = store.price_range(pizzas, price, at_least: 400, at_most: 600)

  // Equal totals come in the order of `sets`.
  for pizza in store.cheapest_first(affordable, price) {
    if pizza.cost > 500 { break }
    Console.print("{pizza.cost} {pizza.items}")  // 400 [1, 3], then 500 [2, 3] and 500 [1, 4]
  }

  // Each item that's in some member has a row, in the store's order.
  for row in store.option_table(affordable, price) {
    Console.print("{row.item} is in {row.count}, from {row.lowest_total}")  // 1 is in 2, from 400
  }
}
```

Like `cheapest`, each call starts by asking once for the cost of each item that's in some member. If `cost_of` fails, so does the call, and the store is unchanged. Only a price range adds nodes to the store.

- **A price range's diagram can grow exponentially,** and only memory limits it unless you give a limit, as below. In test/shop.stet, one bound turns 7,937 nodes into 703,452, in about a second. It doesn't list members or step through amounts. Its time and memory go by the different sets of members that the bound leaves below each of the family's nodes, which at worst is the product of the two diagrams' sizes.
- **Items that are too dear cost little more than asking their price.** Those are the items that no member within the upper bound has, counting any negative costs. A range leaves them out before it starts, with or without a limit or a lower bound. In test/budgets.stet, a budget that affords 391 of 100,000 products takes about 0.1 s and 60 MB.
- **Two bounds may cost as much as taking each alone and intersecting,** however narrow the range is. The nodes for each bound stay until `keep_only`.
- **Cheapest first** goes through the diagram a few times to start. Each member that you take then costs time and memory by its number of items, however many others tie with it. That memory is kept until you drop the iterator. It doesn't need the store, so you can build and reclaim while you use it.
- **An option table** takes about as long as 5 to 13 counts: 50 ms for those 703,452 nodes. It keeps counts for every node, as sampling does. Very long counts cost far more, since multiplying them goes by the square of their length. A table takes 2.9 GB for all subsets of 100,000 items, and about 400 counts' time for the sets of those items with no two neighbours.

## Giving up on a price range
`limited_price_range` also takes the most nodes that it may add to the store, zero or more. Nodes that the store already has don't count. It returns the very family that `price_range` would, or none if it gave up. A range with no members is still a family, and a failure of `cost_of` is still a failure.

```stet
import local/zdd { Store, itself }

fn price(item: Int) -> Int { item }

fn main() {
  var store = Store<Int>.new(itself)
  all = store.subsets([1, 2, 3])  // The store has 3 nodes.

  for limit in [2, 3] {
    cheap = store.limited_price_range(all, price, at_most: 3, max_new_nodes: limit) else {
      Console.print("too large, {store.size()} nodes")  // too large, 3 nodes
      continue
    }

    Console.print("{store.count(cheap)} members, {store.size()} nodes")  // 5 members, 6 nodes
  }
}
```

- **There's nothing to clean up.** Giving up frees just the nodes that the call added, so every family that you had still works, and you can try other bounds or a higher limit.
- **With only an upper bound,** it gives up exactly when the answer has more new nodes than the limit. It stops at the first node too many. In test/shop.stet, a budget that would run out of 4 GB gives up after 100,000 nodes, in about 0.12 s.
- **With a lower bound,** the nodes for each bound and for their difference all count, so it may give up even though the answer is small. Once it starts on that difference, it finishes it before it checks the limit. With no upper bound, no item is too dear, so that can be large: "at least 1000" among the 100,000 products of test/budgets.stet takes 1 GB to give up.
- **A limit bounds only new nodes,** and not time or working memory. The call always starts by going through the family's diagram and asking for its costs, and work that finds only existing nodes doesn't count.

## Using it well
- **Choose the order.** `Store.new(rank_of)` takes a function from an item to its rank, which is an Int unless you say otherwise, as in `Store<Text, Text>`. It can't be a float. Put items that depend on each other close together. Twenty pairs of items that go together take 40 nodes if each is next to its twin, and two million if they're apart. A join can grow exponentially too, and only memory limits it.
- **Use a family only with its own store.** A call panics on one that `keep_only` freed. `holds(family)` makes the same test without the panic. Don't rely on either to notice a family from another store, or one that was built in a copy of this store. If the two stores were built by similar calls, even with different items, it may be taken for one of this store's own, and the answers are then wrong with no warning.
- **Nodes are freed only by `keep_only`,** except that a price range that gives up frees its own. A node takes 12 bytes, and 8 more once `keep_only` has kept it. Some take about 12 more for an index. Each operation caches its own steps, and drops that cache when it returns. If you reclaim again and again at about the same size, the store keeps the freed room for its next nodes, and otherwise gives it back.
- **Time goes by nodes, and not by sets.** It's least when few items matter: `containing` and `lacking`, a join with a family of later items, and a rule that leaves the early items free each take as little as 10 ns for a node above the last such item. In test/large.stet, diagrams of millions of nodes, up to a million items deep, take up to a few hundred nanoseconds a node.
- **Applying a rule to a list of sets goes by about the sum of their diagrams' sizes,** in time and memory. That's for an intersection in either order, and for taking the rule's sets away from the list. The rule should have just a few nodes for each item, as "not both of these", "only what's in stock" and "exactly two" do. In test/rules.stet, each takes about 50 ms on 30,000 orders, in 20 MB. A million orders take about 6 s.
- **Combining two large families may still cost the product of their sizes** in general, even if the answer is small, since it goes by pairs of their nodes.
- **A very long count takes more time, but its memory still goes by nodes,** whatever calls built the family. In test/counts.stet, counting the non-empty subsets of 400,000 items takes under a second and about 90 MB. Sampling does keep a count for nearly every node: about 160 MB for all subsets of 50,000 items, and 2.4 GB for those of 200,000, since it grows with the square of that number.

## Speed
Build a program in bench/ with `stet build` to time it. These were on one core of a 2.3 GHz Xeon.

| Load | Time | Memory |
|-|-|-|
| bench/configurator.stet: 600 rules on 500 options, and then 1,000 customers | 1.8 s | 28 MB |
| bench/puzzles.stet: tilings of a 14 by 14 board, 12 queens, and 100,000 draws | 0.9 s | 92 MB |

bench/small.stet times tiny and unusual work. Each module's first comment says how it works, and nodes.stet is the place to start.

## What's proved
The proofs are about the code that callers really run. zdd.stet states them as claims, and proofs/ has the reasons. Those claims begin `if is_valid()`, and it's proved that a store always is.

They cover the answers of calls that return, for families that are used with their own store. They say nothing about time or memory. They're checked for the item and rank types of the programs here, which include Ints. With other types you run the same code, but the proofs aren't checked again when you import it.

**Building and comparing**
- A union, an intersection, a difference or a join has exactly the sets that it should.
- So does each family from `empty`, `single`, `from_sets`, `subsets`, `subsets_of_size`, `containing` or `lacking`, and `has` is true of just the members.
- Two families that a store holds are `==` exactly when they have the same sets.
- Building one family never changes another, and nor does giving up on a price range.
- `keep_only` leaves the families that it's given as they were. Any other is either unchanged or freed, and `holds` is false of a freed one from then on. That a call panics on a freed family, and that unneeded nodes really are freed, are only tested.

**Counting, listing and sampling**
- A count is exactly the number of members, at any size. `Natural`'s addition, subtraction and comparison are exact too. Printing a count is only tested.
- A catalog gives each member just one number, and each number below the count a member. `sets` goes through them once each, in that order.
- A sample is a member, and is none only if there are no sets. That every member is as likely as any other is only tested, by trying every pattern of bits for small families.

**Prices.** These are proved for a `cost_of` that has no effects and changes nothing. How often it's called, and what happens if it fails, are only tested.
- `cheapest` gives a member and its total, and no member costs less. It gives none only if there are no sets. Which of several cheapest members it gives is only tested.
- `cheapest_first` gives every member once, with its total, from the lowest total up. Equal totals come in the order of `sets`.
- An option table has a row for each item that's in some member, in the store's order. The row has exactly the number of members with that item, and their lowest total. That other items have no row is only tested.
- A price range has exactly the members whose totals are within its bounds. That's so with a limit too, unless it gives up, so you never get part of an answer.
- The limit is checked on every call. A price range that answers has added no more nodes than its limit, and one that gives up has added none. That it gives up only when it must, and how soon, are only tested.

## What's only tested
As well as what's named above:
- That calls end, don't panic on valid input, and take the time and memory described here. Indexes and overflow are checked on every call. test/scaling.stet checks that a tiny family's work takes no longer in a large store, and that giving up there is far quicker than `keep_only`. test/large.stet runs diagrams of millions of nodes, test/shop.stet times giving up and compares an option table's time with a count's, and test/crowding.stet checks that a union's time doesn't depend on which family was built first. test/budgets.stet, test/rules.stet and test/counts.stet measure the time and memory for dear items, rules on lists and very long counts, in fixed cases and in drawn ones.
- That the store's order is the one that `rank_of` asks for. The answers are proved right in whatever order it has.
- That `node_count` is right, and that the store's tables are no larger than they should be.
- That a family from another store is sometimes noticed.
- That a program which imports the package can prove its own claims without proving these again. test/importing.sh tries one that has a rank type of its own.

The tests also cover what's proved. tests/model.tests compares the package with a model that lists every set, in small stores and beside 160,000 other nodes. tests/comparing.tests compares it with plain diagrams of up to 140 items, with and without tied ranks, and test/loads.stet with the untuned package's answers on the two loads.
