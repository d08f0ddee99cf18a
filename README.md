# zdd
This package lets a Stet program combine, count, sample and optimise over collections of sets that are far too large to list. A shop can use it to count the bundles of options that break none of its rules, and to find the cheapest. A puzzle generator can use it to draw a random tiling of a board.

An *item* is any value that you choose, such as an option's number. A *family* is a collection of sets of items, and each of those sets is a *member* of the family. The package never lists the members unless you ask. It keeps a family as a *diagram* (a zero-suppressed decision diagram, or ZDD), which is made of *nodes*. Each node divides some sets into those that have one item and those that lack it, and parts that are alike share their nodes. So all 2^200 subsets of 200 items take just 200 nodes, and most work goes by the number of nodes, and not of members.

A `Store` holds the nodes of any number of families, and a `Family` is a small handle that you pass to its store's methods.

## Getting started
In your own project, run `stet add DIR local/zdd`, where DIR is this folder. A new project comes from `stet new . tool empty`. Put this in src/main.stet, and run it with `stet run src/main.stet`.

```stet
import local/zdd { Store, itself }
import random

fn main() {
  var store = Store<Int>.new(itself)  // The items are Ints, in their own order.
  players = List.filled_by(200, number => number)

  // Every team of 50 that doesn't have both 0 and 1.
  all = store.subsets_of_size(players, 50)
  teams = store.difference(all, store.containing(all, [0, 1]))
  Console.print("{store.count(teams)}")  // 425919859684252270876103917763578539677403265596

  best = store.cheapest(teams, player => 100 + player) else panic("there are teams")
  Console.print("{best.cost}")  // 6274

  var rng = random.new(1)
  drawn = store.sample(teams, () => rng.next()) else panic("there are teams")
  Console.print("{store.has(teams, drawn)}")  // true
}
```

`Store.new` takes a function that gives each item its *rank*, and the store keeps items in that order. A rank is an Int unless you say otherwise, as in `Store<Text, Text>`. You then build simple families, combine them into the one that you want, and ask about that.

| To | Call the store's |
|-|-|
| Build a family | `empty()`, `single(items)`, `from_sets(sets)`, `subsets(items)`, `subsets_of_size(items, size)` |
| Combine two | `union(a, b)`, `intersection(a, b)`, `difference(a, b)`, and `join(a, b)`, which unites each set of `a` with each set of `b` |
| Keep the sets with all, or none, of some items | `containing(family, items)`, `lacking(family, items)` |
| Look at members | `has(family, items)`, and `sets(family)`, an iterator that you can stop early |
| Count | `count(family)`, a `Natural` of any size that prints in decimal |
| Optimise | `cheapest(family, cost_of)`, where an item's cost is any Int |
| Shop by price | `price_range(family, cost_of, at_least, at_most)`, `cheapest_first(family, cost_of)`, `option_table(family, cost_of)` |
| Give up on a price range that's too large | `limited_price_range(family, cost_of, at_least, at_most, max_new_nodes)` |
| Sample | `sample(family, random_bits)`. To draw many, or to find a set by its number, make a `catalog(family)` |
| Watch and free memory | `node_count(family)`, `size()`, `keep_only(families)` |

You can compare two families of one store with `==`, which takes constant time. A family with no sets has no cheapest member and no sample, so those calls return none. `stet doc zdd.stet` describes each call. Read "Limits and costs" below before you build anything large.

There are two demos, which you can run from this folder. The first counts a shop's bicycles and shops among them by price, and the second draws a random domino tiling.

```sh
stet run demo/configurator.stet
stet run demo/tilings.stet
```

## Shopping by price
A member's *total* is the sum of its items' costs, which are Ints and may be zero or negative. Totals and bounds are i128s, and are exact. A *price range* is the family of the members whose totals are within some bounds. An *option table* says, for each item, how many members have it and what the cheapest of those costs.

```stet
import local/zdd { Store, itself }

fn price(topping: Int) -> Int { 100 * topping }

fn main() {
  var store = Store<Int>.new(itself)
  pizzas = store.subsets_of_size([1, 2, 3, 4], 2)

  // Both bounds are included, and either can be left out. This is a family like any other.
  affordable = store.price_range(pizzas, price, at_least: 400, at_most: 600)

  // Equal totals come in the order of `sets`.
  for pizza in store.cheapest_first(affordable, price) {
    if pizza.cost > 500 { break }
    Console.print("{pizza.cost} {pizza.items}")  // 400 [1, 3], then 500 [2, 3] and 500 [1, 4]
  }

  // Each item that's in some member has a row, in the store's order.
  for row in store.option_table(affordable, price) {
    Console.print("{row.item} is in {row.count}, from {row.lowest_total}")  // 1 is in 2, from 400
  }
}
```

Like `cheapest`, each of these calls starts by asking once for the cost of each item that's in some member, and of no other. If `cost_of` fails, so does the call, and the store is unchanged. Only a price range adds nodes to the store. The iterator from `cheapest_first` doesn't need the store, so you can build and free families while you use it.

### Giving up on a price range
A price range can be far larger than its family. So `limited_price_range` also takes the most nodes that it may add to the store, which is zero or more. Nodes that the store already has don't count. It returns the very family that `price_range` would, or none if it gave up. A range with no members is still a family, and a failure of `cost_of` is still a failure.

```stet
import local/zdd { Store, itself }

fn price(item: Int) -> Int { item }

fn main() {
  var store = Store<Int>.new(itself)
  all = store.subsets([1, 2, 3])  // The store has 3 nodes.

  for limit in [2, 3] {
    cheap = store.limited_price_range(all, price, at_most: 3, max_new_nodes: limit) else {
      Console.print("too large, {store.size()} nodes")  // too large, 3 nodes
      continue
    }

    Console.print("{store.count(cheap)} members, {store.size()} nodes")  // 5 members, 6 nodes
  }
}
```

With only an upper bound, it gives up exactly when the answer has more new nodes than the limit, and it stops at the first node too many. There's nothing to clean up. Giving up frees just the nodes that the call added, so every family that you had still works, and you can try other bounds or a higher limit.

## Limits and costs
**Stores**
- **Use a family only with its own store.** A call panics on one that `keep_only` freed, and `holds(family)` makes the same test without the panic. Don't rely on either to notice a family from another store, or one that was built in a copy of this store. If the two stores were built by similar calls, even with different items, it may be taken for one of this store's own, and the answers are then wrong with no warning.
- **The order of the items decides a diagram's size.** Put items that depend on each other close together. Twenty pairs of items that go together take 40 nodes if each is next to its twin, and two million if they're apart. A rank can't be a float.
- **Nodes are freed only by `keep_only`,** except that a price range that gives up frees its own. A node takes 12 bytes, and 8 more once `keep_only` has kept it. Some take about 12 more for an index. Each operation caches its own steps, and drops that cache when it returns. If you call `keep_only` again and again at about the same size, the store keeps the freed room for its next nodes, and otherwise gives it back.

**Combining**
- **Time goes by nodes, and not by sets.** It's least when few items matter, as for `containing` and `lacking`, a join with a family of later items, and a rule that leaves the early items free.
- **A join can grow exponentially,** and only memory limits it.
- **Combining two large families may cost the product of their sizes,** in time and memory, even if the answer is small. That's because it goes by pairs of their nodes.
- **Applying a rule to a list of sets costs only about the sum of their sizes.** That's for an intersection in either order, and for taking the rule's sets away from the list. The rule should have just a few nodes for each item, as "not both of these", "only what's in stock" and "exactly two" do.

**Counting and sampling**
- **A very long count takes more time, but its memory still goes by nodes,** whatever calls built the family.
- **Sampling keeps a count for nearly every node.** For all subsets of some items, that memory grows with the square of their number.
- **An option table keeps counts for every node too,** and takes about as long as 5 to 13 counts. Very long counts cost far more, since multiplying them goes by the square of their length.

**Prices**
- **A price range's diagram can grow exponentially,** and only memory limits it unless you give a limit. It doesn't list members or step through amounts. Its time and memory go by the different sets of members that the bound leaves below each of the family's nodes, which at worst is the product of the two diagrams' sizes.
- **Items that are too dear cost little more than asking their price.** Those are the items that no member within the upper bound has, counting any negative costs. A range leaves them out before it starts, with or without a limit or a lower bound. With no upper bound, no item is too dear.
- **Two bounds may cost as much as taking each alone and intersecting,** however narrow the range is. The nodes for each bound stay until `keep_only`.
- **With a lower bound, a range may give up even though its answer is small,** since the nodes for each bound and for their difference all count toward the limit. Once it starts on that difference, it finishes it before it checks the limit, and that can be large.
- **A limit bounds only new nodes,** and not time or working memory. The call always starts by going through the family's diagram and asking for its costs, and work that finds only existing nodes doesn't count.
- **Cheapest first goes through the diagram a few times to start.** Each member that you take then costs time and memory by its number of items, however many others tie with it. That memory is kept until you drop the iterator.

**Measurements.** The two loads in bench/ were timed on one core of a 2.3 GHz Xeon, and the other figures are rough. Where a row names a file, that file builds the families.

| Work | Cost |
|-|-|
| 600 rules on 500 options, and then 1,000 customers (bench/configurator.stet) | 1.8 s, 28 MB |
| Tilings of a 14 by 14 board, 12 queens, and 100,000 draws (bench/puzzles.stet) | 0.9 s, 92 MB |
| An operation in which few items matter | As little as 10 ns for each node above the last such item |
| An operation on millions of nodes, up to a million items deep (test/large.stet) | Up to a few hundred nanoseconds a node |
| A rule applied to 30,000 orders (test/rules.stet) | 50 ms, 20 MB |
| A rule applied to a million orders | 6 s |
| Counting the non-empty subsets of 400,000 items (test/counts.stet) | Under 1 s, 90 MB |
| Sampling all subsets of 50,000 items, or of 200,000 | 160 MB, or 2.4 GB |
| An option table for 703,452 nodes (test/shop.stet) | 50 ms |
| An option table for all subsets of 100,000 items | 2.9 GB |
| An option table for the sets of those items with no two neighbours | As long as 400 counts |
| One bound that turns 7,937 nodes into 703,452 (test/shop.stet) | 1 s |
| Giving up after 100,000 nodes, on a budget that would run out of 4 GB (test/shop.stet) | 0.12 s |
| A budget that affords 391 of 100,000 products (test/budgets.stet) | 0.1 s, 60 MB |
| Giving up on "at least 1000" among those products | 1 GB |

## What's proved
The proofs are about the code that callers really run. zdd.stet states them as claims, which begin `if is_valid()`, and it's proved that a store always is.

They cover the answers of calls that return, for families that are used with their own store. They say nothing about time or memory. They're checked for the item and rank types of the programs here, which include Ints. With other types you run the same code, but the proofs aren't checked again when you import it.

**Building and comparing**
- A union, an intersection, a difference or a join has exactly the sets that it should.
- So does each family from `empty`, `single`, `from_sets`, `subsets`, `subsets_of_size`, `containing` or `lacking`, and `has` is true of just the members.
- Two families that a store holds are `==` exactly when they have the same sets.
- Building one family never changes another, and nor does giving up on a price range.
- `keep_only` leaves the families that it's given as they were. Any other is either unchanged or freed, and `holds` is false of a freed one from then on.

**Counting, listing and sampling**
- A count is exactly the number of members, at any size. `Natural`'s addition, subtraction and comparison are exact too.
- A catalog gives each member just one number, and each number below the count a member. `sets` goes through them once each, in that order.
- A sample is a member, and is none only if there are no sets.

**Prices.** These are proved for a `cost_of` that has no effects and changes nothing.
- `cheapest` gives a member and its total, and no member costs less. It gives none only if there are no sets.
- `cheapest_first` gives every member once, with its total, from the lowest total up. Equal totals come in the order of `sets`.
- An option table has a row for each item that's in some member, in the store's order. The row has exactly the number of members with that item, and their lowest total.
- A price range has exactly the members whose totals are within its bounds. That's so with a limit too, unless it gives up, so you never get part of an answer.
- The limit is checked on every call. A price range that answers has added no more nodes than its limit, and one that gives up has added none.

## What's only tested
- Calls end, don't panic on valid input, and take the time and memory that are described here. Indexes and overflow are checked on every call.
- The store's order is the one that its ranks ask for. The answers are proved right in whatever order it has.
- Every member is as likely to be sampled as any other. The test tries every pattern of bits for small families.
- A count prints as the right decimal number.
- `cost_of` is called once for each item that's in some member, and its failure reaches the caller and leaves the store unchanged.
- Of several cheapest members, `cheapest` gives the first that `sets` would.
- An option table has no row for an item that's in no member.
- A price range gives up only when it must, and as soon as "Giving up on a price range" says.
- `keep_only` really frees the nodes that aren't needed, and a call panics on a freed family.
- A family from another store is sometimes noticed.
- `node_count` is right, and the store's tables are no larger than they should be.
- A program that imports the package can prove its own claims without proving these again, even with a rank type of its own.

The tests cover what's proved as well.

## Working on the package
Run these from this folder. A change has to pass the last two, and the first proof on a new machine takes about ten minutes.

```sh
stet test
stet prove --thorough
stet test --thorough --scripts
```

Each module's first comment says how it works. zdd.stet has the public calls, and nodes.stet is the place to start on the rest. SPEC.md is the owner's brief, and NOTES.md has the rules that must always hold.

| To find | Look in |
|-|-|
| The store's private methods, and the terms that its claims use | store/ |
| How nodes are stored, ordered and named | nodes.stet, forest.stet, order.stet, names.stet, hashing.stet |
| How one family's nodes are found, and copied out | search.stet, reach.stet, diagram.stet |
| Union, intersection and difference | shortcuts.stet, levels.stet, skipping.stet, uniting.stet |
| Joins, `containing` and `lacking` | join.stet, join_unions.stet, rebuild.stet |
| Counting, listing and sampling | counting.stet, long_count.stet, traversal.stet, numbering.stet |
| Prices | cheapest.stet, priced.stet, budget.stet, ranking.stet, chains.stet, options.stet |
| Large numbers | natural.stet, packed.stet |
| What a diagram and an operation mean | meaning.stet, operations.stet |
| Each module's lemmas | proofs/, where found/ has the slow proofs that `stet prove` saved |

There are three places for tests, and one for timing.
- **tests/** has the tests that `stet test` runs on the public calls. tests/model.tests compares the package with a model that lists every set, in small stores and beside 160,000 other nodes. tests/comparing.tests compares it with the textbook diagrams in tests/plain.tests, on up to 140 items, with and without tied ranks. Shared helpers are in tests/helpers.tests.
- **A .tests file beside a module or a demo** tests that file from the inside. `stet test` runs those too.
- **test/** has scripts, which only run with `--scripts`. Most are optimized programs that check answers, time and memory at full size, and each one's first comment says what it checks. Their shared helpers are in test/support.stet.
- **bench/** has programs to time, as in `stet build bench/puzzles.stet -o tmp/puzzles`. test/loads.stet checks the answers of the two large ones, and bench/small.stet times tiny and unusual work.
