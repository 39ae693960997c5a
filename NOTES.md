# Notes

## Open questions
None.

## Rules that must always hold
1. A solution solves the system that I passed, and comes back in my own order.
2. A factor stores exactly the number of entries that its plan predicted, which is the number that elimination in its plan's order creates.
3. Reordering never costs me more fill than my own numbering would, even in an order that I supply.
4. An entry outside the planned pattern is refused, and one inside it is never refused for its place.
5. If my matrix isn't positive definite I get no factor, and the failed pivot is named by my own index.
6. A plan can be used again and again. No factoring, even a failed one, changes the plan or an earlier factor.
7. With the default options, a forgotten ground or a redundant column gets me a failed pivot in the singular part, and no factor, however unequal my values are.
8. A sound matrix factors, even with a stiff link, a weak ground or very different units. The units that I measure each unknown in may decide whether two triangles agree, but never whether a pivot fails.
9. The number of cores, and what else is running on them, never changes my answer.
10. Each entry of the inverse is, within rounding, the number that a solve would give me, by my own indexes.
11. Every place that I planned has its entry of the inverse, and any other is refused, whatever order the plan chose.
12. Asking for a log determinant, an inverse or a trace never changes a plan, a factor or a later solution.
13. A log determinant, a trace and every entry of an inverse are finite, and every variance is positive. Where floats can't give an inverse or a trace that, the whole call is refused.
14. An order that I supply takes the place of minimum degree's. Unless rule 3 forbids it, the plan uses it just as I gave it, and lists it back.
15. A list that doesn't have each unknown exactly once gets a refusal, and never a plan or a crash.
16. If I supply the order that an earlier plan of the same pattern listed, I get that plan's predictions, and the same answers to the last bit.
17. An answer is as accurate in any units.
18. A chain's solution meets every one of its equations to 1e-14 of the sum of its terms' sizes, however long the chain is. The exception is where an unknown or that sum is below about 1e-300, and floats run out of digits.

## Other rules that a user would notice
The owner has settled these four:
- A supplied order with more fill than the caller's own numbering gives way to that numbering, and one that ties is used.
- Rounding in sums that the caller adds up can hide a redundant column, in spite of rule 7.
- A link that one triangle lacks passes if it's within the symmetry tolerance.
- Triangles that disagree are reported by the first such pair by column.

The rest:
- The entries may give either triangle, or both if they agree. Nonzeros on both sides of the diagonal that don't mirror each other are refused, since adding them up or picking a side could solve the wrong system unnoticed.
- Where both triangles are given, an entry's terms cancel, and its two unknowns' units are about a million apart, rounding alone may be refused as `not_symmetric`. A test that ignored units would let a huge diagonal entry hide a real mistake in its row.
- A pivot fails if it isn't positive, and also if the matrix is too close to singular, by the rule in README.md. That refuses some matrices that are barely definite, and a caller can turn it off.
- The prediction comes only with the whole plan, so learning that a factor is far too large can itself take a minute and many gigabytes.
- The ordering gives up little fill for time, so planning densely crossed effects can take 30 times as long as factoring them.
- If minimum degree's order ties with the original one in fill, the original is kept. With a supplied order that ties, the plan says that it's reordered unless that order is 0, 1, 2 and so on.
- A place that elimination fills in is still outside the pattern.
- If several pivots are no larger than what the rule takes off their own diagonal entries, the first in the elimination order is reported. That's where the trouble showed, and the entry that caused it may belong to an unknown that was eliminated earlier.
- If none is, but the matrix is too close to singular, the pivot that's most in doubt is reported. It's positive, and needn't look small beside its own row.
- A pivot that overflows is reported as minus infinity or a NaN.
- If several entries are bad in themselves, the first in the list is reported.
- Where both triangles are given and agree within the tolerance, the lower one's values are used.
- If putting crowded unknowns last ties in fill with ordering them like the rest, they go last.
- A tolerance that isn't from 0 up to, but not including, 1 is the caller's mistake, and panics.
- An inverse's error is judged against the geometric mean of an entry's two variances, so a covariance that's far smaller than that may have few digits right, and one below about 1e-130 of it may be 0.
- A factor's entry that's below about 1e-290 of the root of its row's diagonal entry may be stored as 0, unless it's a chain's link.
- A trace's two triangles are compared just as a factoring's are, so a diagonal entry that's 0 or negative excuses no difference between them.
