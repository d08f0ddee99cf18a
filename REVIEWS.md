# Reviews

## 2027-01-07, of c06a7e9
I found one bug, which is about time and memory. I saw no wrong answer, and no panic on valid input.

### Bug: a price range can take over a minute and 4 GB to give up, when most items cost more than the budget
A shop has 100,000 products at about $1 to $5,000, in cents. Which baskets cost at most $20? Only 391 products are that cheap.

```stet
import local/zdd { Store, itself }

fn price(item: Int) -> Int { 100 + 7919 * item * item % 500_009 }

fn main() {
  var store = Store<Int>.new(itself)
  all = store.subsets(List.filled_by(100_000, item => item))
  cheap = store.limited_price_range(all, price, at_most: 2000, max_new_nodes: 100_000)
  Console.print("{cheap is none}")
}
```

**It should** give up in a second or so. The ticket added the limit so that one budget can't run for a minute and use up 4 GB, and its case 6 gives up in 0.13 s with this same limit. The work isn't needed: dropping the products that cost more than the budget, by `lacking`, leaves the same range, and the two calls together then give up in 0.2 s.

**It did** give up, but after 70 s, with a peak of 4.2 GB. Smaller shops are slow too, and so are calls that answer. Each of these has the same prices and limit:

| Products | Budget | Outcome | As it is | With `lacking` first |
|-|-|-|-|-|
| 100,000 | 2000 | gives up | 70 s, 4.2 GB | 0.18 s, 24 MB |
| 100,000 | 1200 | 38,855 nodes | 47 s, 3.3 GB | 0.04 s, 14 MB |
| 20,000 | 5000 | gives up | 19 s, 1.4 GB | 0.11 s, 18 MB |
| 10,000 | 5000 | 34,911 nodes | 11 s, 630 MB | 0.06 s, 13 MB |

`price_range` with no limit takes 9 s and 630 MB for the last row. README.md does say that the limit isn't on time or working memory, and the ticket's two rules hold. I count it as a bug because it's the very harm that the limit was added to prevent, on an ordinary shop.

### For the owner to decide
README.md or NOTES.md names each of these gaps. I tried them, and each could hurt a user.
- **Should the limit also bound time or working memory?** Curing the case above may not cover every family, and today no limit makes a customer's budget safe to run.
- **An option table takes over four times the memory of sampling,** though README.md only likens the two. For all subsets of 100,000 items it takes 2.8 GB, where a sample takes 620 MB. Both grow with the square of that number. Is that acceptable?

The ticket "Shop by price" already accepted these, and they're still so:
- **A family from another store gives wrong answers with no warning.** A store with `subsets([10, 20, 30])` holds another's `subsets([1, 2, 3])`, and lists it as the subsets of 10, 20 and 30.
- **Combining can be costly for a tiny answer.** Intersecting two price ranges of about 70,000 nodes each, one containing the last item and one lacking it, took 6 s and 1.2 GB to give no sets. Only price ranges take a limit.
- **A narrow range costs as much as its two bounds.** One exact total among 40 items with costs near 2^40 took 15 s and left 2.3 million nodes, to give no sets.

### What I tried
All of it was from a separate program that imports the package.
- 626 random sessions of 150 steps, against plain diagrams of my own, with up to 400 items, four orders (two with ties) and stores of up to 2 million nodes. They mixed every builder, operation and query with reclaiming, and with 27,000 calls that gave up. They checked `==`, `holds`, node counts, which costs were asked for, and that a limit one too low gives up while the exact one answers.
- 30,000 small families of odd texts, against their listed sets, with costs at the ends of an Int, bounds at the ends of an i128, and a `cost_of` that fails.
- 106 printed counts of up to about 2,200 bits, against Python's, and how often each item is drawn from families of over 2^64 sets.
- Times for diagrams 100,000 to 500,000 items deep, with tied, rising and falling costs, and with items met in random order.
- A freed family in 14 calls, README.md's three examples, the ticket's cases 3 and 4, and test/shop.stet, which has cases 5 and 6.
