# Notes

## Open questions
None.

## Rules that must always hold
1. A union, an intersection, a difference or a join has exactly the sets that I'd get by working on the listed sets.
2. Two families of one store are `==` exactly when they have the same sets, however I built them.
3. A count is exact, however large it is.
4. Given fair bits, a sample is a member, and every member is as likely as any other.
5. The cheapest member is a member, and no member costs less.
6. A family that I hold never changes, whatever else I build or reclaim.
7. Counting and finding the cheapest member take time by the number of nodes, and never list the sets.
8. A price range has exactly the members whose totals are in the range, and equals any family of that store with the same sets.
9. Cheapest first never skips or repeats a member, or gives a dearer one before a cheaper one.
10. Every row of an option table is what I'd get from the listed sets, and no item of a member is missing.
11. With a limit on a price range, I get either the very family that I'd get without one, or word that it gave up. I never get part of an answer.
12. A price range that answers has added no more nodes than its limit, and one that gives up has added none.
13. With only an upper bound, a price range gives up exactly when its answer has more new nodes than the limit.
14. Items that no member within my budget has add time and memory to a price range only about in proportion to their number.
15. Applying a rule that has a few nodes for each item to a list of sets takes time and memory by about the sum of the two diagrams' sizes. That goes for an intersection in either order, and for taking the rule's sets away from the list.
16. A count takes memory by the number of nodes, however long it is and whatever calls built the family.

## Other rules
- The ordering is a function from an item to a rank, which is any value that has `<` and can be a Map's key, so not a float.
- A cost is an Int, which may be zero or negative. Totals are exact, and a total or a bound is an i128.
- Items of equal rank are still different items, and go in the order that the store first met them.
- In a list of items, order and repeats don't matter. A set that's returned has its items in the store's order.
- Sets are listed and numbered with those that lack an earlier item first. Of several cheapest members, the first in that order is returned, and cheapest first gives equal totals in that order.
- `cheapest`, `price_range`, `limited_price_range`, `cheapest_first` and `option_table` call `cost_of` once for each item that's in some member, and for no other. The order of those calls may depend on how the family was built. If one fails, so does the call, and the store is unchanged.
- A price range asks for the costs whatever its bounds and its limit are. `cheapest_first` asks for them all before it gives any member.
- A price range includes both bounds, and either may be left out. A lower bound above the upper gives the family with no sets.
- A price range's limit is the most nodes that it may add to the store, and is any Int from zero up. A negative one panics. Nodes that the store already has don't count, even if no family needs them.
- With a lower bound, the nodes for each bound and for their difference all count toward the one limit.
- A price range gives up at the first node past its limit, except that it finishes taking the difference for a lower bound. It then frees just the nodes that it added, so every family from before the call still works.
- An option table has a row for just the items that are in some member, in the store's order.
- Cheapest first and the option table add no nodes to the store.
- A family with no sets has no cheapest member and no sample, and those calls return none.
- Sampling throws away a draw that's too large, so bits that aren't random may keep it from ending.
- `containing` and `lacking` meet their items as a builder does, so a new one is ranked and kept. `has` doesn't.
- `keep_only` frees nodes, and not items. A family that it wasn't given goes on working if its nodes are part of one that was.
- To visit a node once is to work out its answer once for all the paths to it. A count does that 63 bits at a time, in one sweep for each. A count of over 2,016 bits starts again with more bits in each sweep, and costs whose total may not fit in an Int start again in a plain version.
- A family that's given to the wrong store is noticed only by its top node, so two stores that were built by similar calls can take each other's families, and give wrong answers.
- In general, the time and memory for combining two large families can go by the product of the two diagrams' sizes, even if the answer is small.
- Sampling keeps a count for nearly every node, which is 2.4 GB for all subsets of 200,000 items. An option table keeps counts for every node too, which is 2.9 GB for all subsets of 100,000 items.
