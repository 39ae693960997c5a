# Notes

## Open questions
None.

## Rules that must always hold
1. A solution solves the system that I passed, and comes back in my own order. A chain's meets each equation to 1e-14 of the sum of its terms' sizes, however long the chain is, unless an unknown or that sum is below about 1e-300.
2. A factor stores exactly the number of entries that its plan predicted, which is the number that elimination in its plan's order creates.
3. Reordering never costs me more fill than my own numbering would. So an order that I supply gives way to that numbering if it has more fill. Otherwise, even in a tie, the plan uses it just as I gave it, and lists it back.
4. A list that doesn't have each unknown exactly once gets a refusal, and never a plan or a crash.
5. If I supply the order that an earlier plan of the same pattern listed, I get that plan's predictions, and the same answers to the last bit.
6. I can give an entry at every place that I planned, and read the inverse there. Any other place is refused, even one that elimination fills in.
7. If my matrix isn't positive definite I get no factor, and the failed pivot is named by my own index. With the default options, a forgotten ground or a redundant column gets me one in the singular part, however unequal my values are. The exception is that rounding in sums that I add up myself can hide a redundant column.
8. A sound matrix factors, even with a stiff link or a weak ground. The units that I measure each unknown in may decide whether two triangles agree, but never whether a pivot fails or how accurate an answer is.
9. Plans and factors can be used again and again. No call, even a failed one, changes a plan, a factor or a later answer.
10. The number of cores, and what else is running on them, never changes my answer.
11. Each entry of the inverse is, within rounding, the number that a solve would give me, by my own indexes.
12. A log determinant, a trace and every entry of an inverse are finite, and every variance is positive. Where floats can't give an inverse or a trace that, the whole call is refused.

## Other rules that a user would notice
- Of several entries that are outside the pattern or aren't finite, the first in the list is reported. Only if there's none are triangles that disagree reported, by the first such pair by column.
- Where two triangles agree within the tolerance, the lower one's values are used, even for a link that one of them lacks. A diagonal entry that's 0 or negative, as a trace's may be, excuses no difference between them.
- If several pivots are no larger than what the rule for singular matrices takes off their own diagonal entries, the first in the elimination order is reported. That's where the trouble showed, and the entry that caused it may belong to an unknown that was eliminated earlier. If none is, but the matrix is too close to singular, the pivot that's most in doubt is reported. It's positive, and needn't look small beside its own row.
- A pivot that overflows is reported as minus infinity or a NaN.
- If putting crowded unknowns last ties in fill with ordering them like the rest, they go last.
