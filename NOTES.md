# Notes

## Open questions
None.

## Rules that must always hold
1. A solution solves the system that I passed, and comes back in my own order.
2. A factor stores exactly the number of entries that its plan predicted, which is the number that elimination creates.
3. Reordering never costs me more fill than my own order would.
4. An entry outside the planned pattern is refused, and one inside it is never refused for its place.
5. If my matrix isn't positive definite I get no factor, and the failed pivot is named by my own index.
6. A plan can be used again and again. No factoring, even a failed one, changes the plan or an earlier factor.
7. With the default options, a forgotten ground or a redundant column gets me a failed pivot in the singular part, and no factor, however unequal my values are.
8. A sound matrix factors, even with a stiff link, a weak ground or very different units. The units that I measure each unknown in may decide whether two triangles agree, but never whether a pivot fails.
9. The number of cores, and what else is running on them, never changes my answer.
10. Each entry of the inverse is, within rounding, the number that a solve would give me, by my own indexes.
11. Every place that I planned has its entry of the inverse, and any other is refused, whatever order the plan chose.
12. Asking for a log determinant, an inverse or a trace never changes a plan, a factor or a later solution.
13. A log determinant, a trace and every entry of an inverse are finite, and every variance is positive. Where floats can't give an inverse or a trace that, the whole call is refused.

## Other rules that a user would notice
- The entries may give either triangle, or both if they agree. Nonzeros on both sides of the diagonal that don't mirror each other are refused, since adding them up or picking a side could solve the wrong system unnoticed.
- Where both triangles are given, an entry's terms cancel, and its two unknowns' units are about a million apart, rounding alone may be refused as `not_symmetric`. A test that ignored units would let a huge diagonal entry hide a real mistake in its row.
- A pivot fails if it isn't positive, and also if the matrix is too close to singular, by the rule in README.md. That refuses some matrices that are barely definite, and a caller can turn it off.
- The prediction comes only with the whole plan, so learning that a factor is far too large can itself take a minute and many gigabytes.
- The ordering gives up no fill for time, so planning densely crossed effects can take 30 times as long as factoring them.
- A tie in fill keeps the original order.
- A place that elimination fills in is still outside the pattern.
- If several pivots are no larger than what the rule takes off their own diagonal entries, the first in the elimination order is reported. That's where the trouble showed, and the entry that caused it may belong to an unknown that was eliminated earlier.
- If none is, but the matrix is too close to singular, the pivot that's most in doubt is reported. It's positive, and needn't look small beside its own row.
- A pivot that overflows is reported as minus infinity or a NaN.
- If several entries are bad, the first in the list is reported.
- Where both triangles are given and agree within the tolerance, the lower one's values are used.
- An unknown with more neighbors than 10 times the square root of the size isn't ordered by minimum degree. It goes at the end.
- A tolerance that isn't from 0 up to, but not including, 1 is the caller's mistake, and panics.
- An inverse's error is judged against the geometric mean of an entry's two variances, so a covariance that's far smaller than that may have few digits right.
- A trace's two triangles are compared just as a factoring's are, so a diagonal entry that's 0 or negative excuses no difference between them.
