# Notes

## Open questions
- The spec doesn't say how a user gives the ordering. Here it's a function from an item to a rank, which is any value that has `<` and can be a Map's key, so not a float. Unlike a comparison, that can't contradict itself, and it works for variants, which have no `<` of their own.
- The spec doesn't say what type a cost has. Here it's an Int, which may be negative, and totals are exact.
- The spec says that counting and cheapest-member queries visit each node once. Here that's taken to mean that a node's answer is worked out once for all the paths to it. A count does that 63 bits at a time, in one sweep for each. A count of over 2,016 bits, or costs whose total may not fit in an Int, start again in a plain version.
- The spec doesn't say what happens to a family that's given to the wrong store. Here it's noticed only by its top node, so two stores that were built by similar calls can take each other's families, and give wrong answers. Should it always be refused? That needs an id for each store, from the caller or from `Random`, and a store that can't be copied.
- The spec doesn't limit the time or memory for combining. Here, as in the textbook, both can go by the product of the two diagrams' sizes, even if the answer is small. Is that enough?
- The spec doesn't limit the memory for sampling. Here it keeps a count for nearly every node, which is 2.4 GB for all subsets of 200,000 items. Should a single `sample` work counts out again, to take less memory and more time?

## Rules that must always hold
1. A union, an intersection, a difference or a join has exactly the sets that I'd get by working on the listed sets.
2. Two families of one store are `==` exactly when they have the same sets, however I built them.
3. A count is exact, however large it is.
4. Given fair bits, a sample is a member, and every member is as likely as any other.
5. The cheapest member is a member, and no member costs less.
6. A family that I hold never changes, whatever else I build or reclaim.
7. Counting and finding the cheapest member take time by the number of nodes, and never list the sets.

## Other rules
- Items of equal rank are still different items, and go in the order that the store first met them.
- In a list of items, order and repeats don't matter. A set that's returned has its items in the store's order.
- Sets are listed and numbered with those that lack an earlier item first. Of several cheapest members, the first in that order is returned.
- `cheapest` calls `cost_of` once for each item that's in some member, and for no other. The order of those calls may depend on how the family was built.
- A family with no sets has no cheapest member and no sample, and those calls return none.
- Sampling throws away a draw that's too large, so bits that aren't random may keep it from ending.
- `containing` and `lacking` meet their items as a builder does, so a new one is ranked and kept. `has` doesn't.
- `keep_only` frees nodes, and not items. A family that it wasn't given goes on working if its nodes are part of one that was.
