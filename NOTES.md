# Notes

## Open questions
None.

## Rules that must always hold
1. A union, an intersection, a difference or a join has exactly the sets that I'd get by working on the listed sets.
2. Two families of one store are `==` exactly when they have the same sets, however I built them.
3. A count is exact, however large it is.
4. Given fair bits, a sample is a member, and every member is as likely as any other.
5. The cheapest member is a member, and no member costs less. Cheapest first never skips or repeats a member, or gives a dearer one before a cheaper one.
6. A family that I hold never changes, whatever else I build or reclaim.
7. Counting and finding the cheapest member take time by the number of nodes, and never list the sets. A count takes memory by that number too, however long it is and whatever calls built the family.
8. A price range has exactly the members whose totals are in the range, and equals any family of that store with the same sets. With a limit, I get either that very family or word that it gave up, and never part of an answer.
9. A price range that answers has added no more nodes than its limit, and one that gives up has added none. With only an upper bound, it gives up exactly when its answer has more new nodes than the limit.
10. Items that no member within my budget has add time and memory to a price range only about in proportion to their number.
11. Every row of an option table is what I'd get from the listed sets, and no item of a member is missing.
12. Applying a rule that has a few nodes for each item to a list of sets takes time and memory by about the sum of the two diagrams' sizes. That goes for an intersection in either order, and for taking the rule's sets away from the list.

## Other rules
- A rank can be any value that has `<` and can be a Map's key. Items of equal rank are still different items, and go in the order that the store first met them.
- `containing` and `lacking` meet their items as a builder does, so a new one is ranked and kept. `has` doesn't.
- In a list of items, order and repeats don't matter. A set that's returned has its items in the store's order.
- Sets are listed and numbered with those that lack an earlier item first. Of several cheapest members, the first in that order is returned.
- The order of the calls to `cost_of` may depend on how the family was built. A price range makes them whatever its bounds and its limit are.
- A lower bound above the upper gives the family with no sets.
- A price range's limit can be as large as any Int, and a negative one panics. The nodes that the store already has don't count toward it, even if no family needs them.
- Sampling throws away a draw that's too large, so bits that aren't random may keep it from ending.
- `keep_only` frees nodes, and not items. A family that it wasn't given goes on working if its nodes are part of one that was.
- To visit a node once is to work out its answer once for all the paths to it. A count does that 63 bits at a time, in one sweep for each. A count of over 2,016 bits starts again with more bits in each sweep, and costs whose total may not fit in an Int start again in a plain version.
