# Reviews
The ticket "Four small answers that take gigabytes" had the bugs in these two reviews fixed, and settled their questions. README.md says what holds today.

## 2027-01-07, of c06a7e9
I found one bug, which is about time and memory. I saw no wrong answer, and no panic on valid input.

### Bug: a price range can take over a minute and 4 GB to give up, when most items cost more than the budget
A shop has 100,000 products at about $1 to $5,000, in cents. Which baskets cost at most $20? Only 391 products are that cheap.

```stet
import local/zdd { Store, itself }

fn price(item: Int) -> Int { 100 + 7919 * item * item % 500_009 }

fn main() {
  var store = Store<Int>.new(itself)
  all = store.subsets(List.filled_by(100_000, item => item))
  cheap = store.limited_price_range(all, price, at_most: 2000, max_new_nodes: 100_000)
  Console.print("{cheap is none}")
}
```

**It should** give up in a second or so. The ticket added the limit so that one budget can't run for a minute and use up 4 GB, and its case 6 gives up in 0.13 s with this same limit. The work isn't needed: dropping the products that cost more than the budget, by `lacking`, leaves the same range, and the two calls together then give up in 0.2 s.

**It did** give up, but after 70 s, with a peak of 4.2 GB. Smaller shops are slow too, and so are calls that answer. Each of these has the same prices and limit:

| Products | Budget | Outcome | As it is | With `lacking` first |
|-|-|-|-|-|
| 100,000 | 2000 | gives up | 70 s, 4.2 GB | 0.18 s, 24 MB |
| 100,000 | 1200 | 38,855 nodes | 47 s, 3.3 GB | 0.04 s, 14 MB |
| 20,000 | 5000 | gives up | 19 s, 1.4 GB | 0.11 s, 18 MB |
| 10,000 | 5000 | 34,911 nodes | 11 s, 630 MB | 0.06 s, 13 MB |

`price_range` with no limit takes 9 s and 630 MB for the last row. README.md does say that the limit isn't on time or working memory, and the ticket's two rules hold. I count it as a bug because it's the very harm that the limit was added to prevent, on an ordinary shop.

### For the owner to decide
README.md or NOTES.md names each of these gaps. I tried them, and each could hurt a user.
- **Should the limit also bound time or working memory?** Curing the case above may not cover every family, and today no limit makes a customer's budget safe to run.
- **An option table takes over four times the memory of sampling,** though README.md only likens the two. For all subsets of 100,000 items it takes 2.8 GB, where a sample takes 620 MB. Both grow with the square of that number. Is that acceptable?

The ticket "Shop by price" already accepted these, and they're still so:
- **A family from another store gives wrong answers with no warning.** A store with `subsets([10, 20, 30])` holds another's `subsets([1, 2, 3])`, and lists it as the subsets of 10, 20 and 30.
- **Combining can be costly for a tiny answer.** Intersecting two price ranges of about 70,000 nodes each, one containing the last item and one lacking it, took 6 s and 1.2 GB to give no sets. Only price ranges take a limit.
- **A narrow range costs as much as its two bounds.** One exact total among 40 items with costs near 2^40 took 15 s and left 2.3 million nodes, to give no sets.

### What I tried
All of it was from a separate program that imports the package.
- 626 random sessions of 150 steps, against plain diagrams of my own, with up to 400 items, four orders (two with ties) and stores of up to 2 million nodes. They mixed every builder, operation and query with reclaiming, and with 27,000 calls that gave up. They checked `==`, `holds`, node counts, which costs were asked for, and that a limit one too low gives up while the exact one answers.
- 30,000 small families of odd texts, against their listed sets, with costs at the ends of an Int, bounds at the ends of an i128, and a `cost_of` that fails.
- 106 printed counts of up to about 2,200 bits, against Python's, and how often each item is drawn from families of over 2^64 sets.
- Times for diagrams 100,000 to 500,000 items deep, with tied, rising and falling costs, and with items met in random order.
- A freed family in 14 calls, README.md's three examples, the ticket's cases 3 and 4, and test/shop.stet, which has cases 5 and 6.

## 2027-01-07, of 6c8fcd1 (a second review)
I found two more bugs, both about time and memory. I saw no wrong answer, and no panic on valid input. The code is the same as in the review above, so its bug and its questions still stand.

### Bug 1: a rule about two items takes 8 GB to apply to a list of 30,000 orders
A shop has 30,000 products, and about as many orders, of up to three products each. Which orders don't have both product 10 and product 20?

```stet
import local/zdd { Store, itself }

const n = 30_000

fn main() {
  var store = Store<Int>.new(itself)
  orders = store.from_sets(List.filled_by(n, i => [i, 7919 * i % n, 104_729 * i % n]))
  all = store.subsets(List.filled_by(n, item => item))
  rule = store.difference(all, store.containing(all, [10, 20]))  // Not both 10 and 20.
  Console.print("{store.intersection(orders, rule) == orders}")
}
```

**It should** print `true` at once, in a few MB. README.md says that time is "least when few items matter", and that "a rule that leaves the early items free" takes "about 10 ns for a node above the last such item". Here two items matter, and the diagrams have just 62,386 and 30,009 nodes. `difference(orders, containing(orders, [10, 20]))` is the same family, and takes 0.01 ms.

**It did** print `true`, but after 10 to 13 s, with a peak of 8.1 GB. Memory grows with the square of `n`.

| `n` | Rule | As it is | With `containing` on the orders |
|-|-|-|-|
| 30,000 | not both 10 and 20 | 10 to 13 s, 8.1 GB | 0.01 ms, 14 MB |
| 10,000 | not both 10 and 20 | 0.7 s, 900 MB | 0.01 ms, 13 MB |
| 10,000 | not both 5000 and 5001 | 0.3 s, 450 MB | |
| 30,000 | not both 29,990 and 29,995 | 12 ms, 15 MB | |
| 10,000 | not both `k` and `7919 * k % n`, for each `k` in `0..200` in turn | 119 s, 910 MB | under 0.1 s, 13 MB |

README.md also says that combining can go by the product of the two sizes, and the owner has accepted that. I count this as a bug because it's a case that README.md names as the quickest, and demo/tilings.stet teaches this way of applying a rule.

### Bug 2: counting a family of 800,000 nodes takes 9.6 GB, depending on how it was built
How many ways are there to pick at least one of 400,000 items?

```stet
import local/zdd { Store, itself }

fn main() {
  var store = Store<Int>.new(itself)
  all = store.subsets(List.filled_by(400_000, item => item))
  not_empty = store.difference(all, store.single([]))
  Console.print("{store.count(not_empty)}")
}
```

**It should** print 2^400000 - 1 in about 130 MB, which is what the very same family (by `==`) takes if it's first built an item at a time, from the last. Counting `all` takes 57 MB. README.md speaks of diagrams a million items deep. It says that a very long count "costs more" under time, but it and NOTES.md warn of memory that grows by the square only for sampling and option tables.

**It did** print the right number, with a peak of 9.6 GB. That's 620 MB for 100,000 items and 2.4 GB for 200,000, so a million would need about 60 GB, which I didn't try. "At least one of the first half" of 200,000 items takes 1.8 GB. It only matters for counts of tens of thousands of digits.

### For the owner to decide
README.md names both of these gaps.
- **Should keeping the sets that use only some items be quick?** Intersecting 30,000 random orders of three products with `subsets(in_stock)`, where 90% of 30,000 products are in stock, takes 8 s and 6 GB. `lacking` the other 10% gives the same family in 6 ms. Curing bug 1 may not cover this, and README.md doesn't steer a caller to `lacking`.
- **Is an option table of 400 counts' time acceptable for very long counts?** For the sets of 100,000 items with no two neighbours, a count takes 0.07 s, and the table takes 30 s and 2.4 GB. For 10,000 items it's about 30 counts.

### What I tried
All of it was from separate programs that import the package, apart from the demos and benchmarks.
- 22 choices of item and rank type, since the proofs aren't checked again for an importer's. They included u64s and i128s at their ends, Decimals, lists, tuples, records, variants, optionals, `Natural`s and `Family`s as items, and ranks that are Bools, `()` or looked up in a stored table. Each ran in a development build, a release and JavaScript.
- 360 rounds of filters, joins, limited ranges, counts, samples, tables and reclaiming, with up to 170 items. Native, development, JavaScript and Wasm builds all printed the same.
- An importer's own `stet test`, with the ticket's case 6, and its `stet release`. Also 32 tasks that read one store and one catalog.
- Wide, sparse families of up to 100,000 listed sets through the queries, joins of 100,000 items in both orders, 50,000 unions of one set each, 2 million members cheapest first, and giving up 200 times in a row, which didn't grow memory.
- A catalog's first, last and past-the-end numbers for 2^128 sets, bits that are all 0 or all 1, and a catalog and a copied cheapest-first iterator after their family was freed.
- Both demos, the two loads in README.md's "Speed", and its twenty pairs of twins.
