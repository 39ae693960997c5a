# cholesky
A Stet package that solves sparse symmetric positive definite systems by Cholesky factoring. It reorders the unknowns by approximate minimum degree, or in an order that you supply, and predicts the factor's size before any arithmetic. One plan then serves every matrix that has the same pattern. A factor also gives its matrix's log determinant, and the variances and covariances in its inverse.

Add it to your project with `stet add PATH_TO_THIS_FOLDER local/cholesky`.

```stet
import local/cholesky { Entry, Plan }

// The lower triangle of [[d, 1, 1], [1, 2, 0], [1, 0, 2]]. Indexes count from 0.
fn matrix(d: F64) -> List<Entry> {
  [(0, 0, d), (1, 0, 1.0), (1, 1, 2.0), (2, 0, 1.0), (2, 2, 2.0)]
    .map(((row, column, value)) => Entry { row, column, value })
}

fn main() {
  plan = Plan.new(3, matrix(3.0))
  Console.print("{plan.factor_entries} entries")  // 5 entries

  for d in [3.0, 5.0] {
    x = plan.factor(matrix(d)).solve([5.0, 3.0, 3.0])
    Console.print(x.map(value => value.to_fixed(2)).join(" "))  // 1.00 1.00 1.00, 0.50 1.25 1.25
  }
}
```
demo/main.stet goes on to handle a failed pivot. Run it with `stet run demo/main.stet`.

## Supplying the order
An order lists each of your unknowns once, with the first to be eliminated first. It may come from a mesh partitioner, or from an earlier plan. With the same import and `matrix`:
```stet
fn main() {
  plan = Plan.with_order(3, matrix(3.0), [2, 1, 0])
  saved = plan.elimination_order()
  Console.print("{saved}: {plan.factor_entries} entries")  // [2, 1, 0]: 5 entries

  // This has the same predictions, and gives the same answers to the last bit.
  again = Plan.with_order(3, matrix(3.0), saved)
  Console.print(again.factor(matrix(3.0)).solve([3.0, 1.0, 1.0])[0].to_fixed(2))  // 1.00
}
```
Entries, right-hand sides and answers stay in your own numbering. Minimum degree isn't tried, and your list isn't rearranged. **But if it would create more fill than your own numbering does, the plan keeps 0, 1, 2 and so on instead.** `plan.elimination_order()` shows which it used.

## Likelihoods and standard errors
With the same import and `matrix`:
```stet
import math { tau }

fn main() {
  // Three normal effects have means of 0, and the precision matrix above. These were observed.
  (precision, x) = (matrix(3.0), [0.5, -1.0, 0.25])
  factor = Plan.new(3, precision).factor(precision)
  square = precision.sum(entry => {
    entry.value * x[entry.row] * x[entry.column] * if entry.row == entry.column { 1.0 } else { 2.0 }
  })

  log_likelihood = (factor.log_determinant() - square - 3.0 * tau.ln()) / 2.0
  Console.print(log_likelihood.to_fixed(3))  // -2.780

  inverse = factor.inverse()
  errors = inverse.variances().map(variance => variance.sqrt().to_fixed(3))
  Console.print(errors.join(" "))  // 0.707 0.791 0.791
  Console.print(inverse.entry(0, 1).to_fixed(3))  // -0.250

  // The log likelihood's slope in d needs a trace with the matrix's own slope.
  slope = (inverse.trace([Entry { row: 0, column: 0, value: 1.0 }]) - x[0] * x[0]) / 2.0
  Console.print(slope.to_fixed(3))  // 0.125
}
```
`factor.inverse()` works out the true inverse at every planned place, all at once. To get a covariance that the matrix doesn't link, reserve its place by giving the plan an entry of 0 there.

The entries are about as accurate as solves would make them, for badly conditioned matrices too, and in any units. Judge an entry's error against the geometric mean of its two variances. Where solves are nearly exact, expect about 12 digits in a small matrix, and at least 10 in a very large one.

## Calls
| Call | What it gives |
|-|-|
| `Plan.new(size, entries)` | A plan for the entries' places, their mirror images and the diagonal. Values are ignored, so an entry of 0 reserves a place. |
| `Plan.with_order(size, entries, order)` | The same, with your order in place of minimum degree's. |
| `plan.factor_entries` | How many numbers each factor will store, at 8 bytes each. A plan allocates none of them. |
| `plan.fill()`, `plan.original_order_entries` | How many of those elimination creates, and how many a factor would store without reordering. |
| `plan.is_reordered()`, `plan.elimination_order()` | Whether the unknowns were reordered, and their order. |
| `plan.size()`, `plan.allows(row, column)` | The number of unknowns, and whether a place is in the pattern. |
| `plan.factor(entries)` | A factor. The plan doesn't change, so threads can share it. |
| `factor.solve(right_side)` | The solution, in your own order. |
| `factor.stored_entries()`, `factor.entries()` | How many numbers the factor stores, and the entries that they stand for, by your own indexes. |
| `factor.log_determinant()` | The natural logarithm of the determinant, which is always finite. |
| `factor.inverse()` | An `Inverse`, which stays usable after its factor and its plan are dropped. |
| `inverse.variances()` | The inverse's diagonal, in your own order. |
| `inverse.entry(row, column)` | Its entry at a planned place, on either side of the diagonal. |
| `inverse.trace(entries)` | The trace of the inverse times another symmetric matrix, which needn't be positive definite. |

Give `factor` or `trace` the lower triangle, the upper one or both, in any order. Entries at one place are added, as in finite element assembly, without their rounding piling up. A planned place that's left out is 0. If your entries stand for one triangle but fall on both sides of the diagonal, put the larger index in `row`.

## Failures
Each is a case of `Problem`, or of `OrderProblem` where that's shown. It prints as a sentence, and uses your own indexes.

| Call | Problem | When |
|-|-|-|
| `Plan.new` | `bad_size(size)` | The size is negative, or 2^31 or more. |
| | `out_of_range(row, column)` | An entry is outside the matrix. |
| `Plan.with_order` | `bad_size`, `out_of_range` | As for `Plan.new`. These are reported first. |
| | `OrderProblem.wrong_order_length(needed, given)` | The list's length isn't the size. |
| | `OrderProblem.unknown_out_of_range(position, number)`, `OrderProblem.unknown_repeated(position, number)` | That's the first number that's outside the matrix, or that repeats an earlier one. Positions count from 0. |
| `factor` | `outside_pattern(row, column)` | An entry is at a place that wasn't planned, even if it's 0. |
| | `entry_not_finite(row, column)` | An entry, or the sum at its place, is infinite or a NaN. |
| | `not_symmetric(row, column)` | Both triangles have nonzeros, and they disagree. |
| | `failed_pivot(index, pivot)` | The matrix isn't positive definite, or is too close to singular (see below). |
| `solve` | `wrong_length(expected, given)`, `right_side_not_finite(index)` | The right-hand side is unusable. |
| | `solution_overflow` | Solving went past the range of a float. |
| `inverse` | `inverse_overflow` | Floats can't make every entry finite and every variance positive. The factor is still usable. |
| `entry` | `outside_pattern(row, column)` | The place wasn't planned, even if elimination fills it in. |
| `trace` | `outside_pattern`, `entry_not_finite`, `not_symmetric` | As for `factor`. |
| | `trace_overflow` | The trace is past the range of a float. |

`plan.factor(entries, Options { … })` sets two tolerances, and `inverse.trace(entries, Options { … })` uses the first:
- `symmetry_tolerance` (1e-12) is how far an entry may be from its mirror image, as a fraction of its size or of the smaller of its diagonal entries. If your unknowns' units are very different, rounding alone can exceed that, so give just one triangle.
- `pivot_tolerance` (1e-15) is how close to singular a matrix may be, by the rule below. With 0, any positive pivot passes.

## Singular matrices
A network with no ground, or a regression with a redundant column, gets a failed pivot. Its index is in the singular part of the matrix. Rounding can't always tell such a matrix from a barely definite one, so one rule settles both:

**A matrix has to stay positive definite when each diagonal entry is lowered by `pivot_tolerance` of itself for each nonzero in its row.**

The units of the unknowns make no difference to that. Scale the matrix to a diagonal of ones, and the limit on its smallest eigenvalue is at most 1e-15 times the nonzeros in its fullest row. For example, the limit is a link about 2.5e14 times as stiff as the ground that holds its two nodes, or a ground of about 2e-9 on a 300 by 300 grid of unit conductances.

- The factor's own rounding moves the limit, usually by a fraction of itself.
- The rule is checked with random probes from a fixed seed, so a matrix always gets the same verdict. The chance that they miss a singular one is below about one in a million.
- A matrix near the limit factors, but its solutions may have only a digit or two right.
- The same check finds a badly conditioned matrix, whose factor and solutions are then added up with more care. Lowering the tolerance gives up that care too.
- If your entries already carry more error than the rule allows, as your own long sums of inexact numbers may, pass the terms as separate entries, or raise the tolerance.

## Fill
Minimum degree is a rule of thumb, and may be far from the best order. It gives a large solid mesh two or three times the entries that nested dissection does, and a model over time whose variables have only some of their links about twice those of the order by time. If you know a good order, supply it.

An unknown is *crowded* if it has more neighbors than 10 times the square root of the size. If there are any, `Plan.new` orders once with them put last and once with them treated like the rest, and keeps the smaller factor. A series of a million steps with 52 seasonal effects gets 8.6 million entries that way, where putting them last gives 54 million. The second ordering is given up if it takes more than about 80 steps for each link, as with densely crossed effects or a large random network. The crowded unknowns then go last, whatever that costs.

## Speed
Planning, factoring, solving and inverting all use the cores that are idle, and `STET_CORES` limits those. The answers are the same to the last bit on any number of cores, and with or without AVX-512.

These are from four cores of a shared Xeon with AVX-512, and vary by about a third from run to run. Each model is planned once, factored with 10 sets of values, and solved for 5 right-hand sides after each. The memory is the whole program's, with the caller's entries. To repeat one, run `stet build bench/models.stet -o tmp/models && tmp/models grid`.

| Model | Unknowns | Factor entries | Plan | A factor | A solve | Peak memory |
|-|-:|-:|-:|-:|-:|-:|
| `grid` | 490,000 | 18 million | 280 ms | 113 ms | 11 ms | 340 MB |
| `truss` | 24,000 | 24 million | 65 ms | 360 ms | 11 ms | 305 MB |
| `mixed` | 61,500 | 1.5 million | 95 ms | 33 ms | 1 ms | 85 MB |
| `cable` | 2,000,000 | 4 million | 11 ms | 20 ms | 3 ms | 260 MB |

On one core, a factor or a solve takes two to four times as long. Without AVX-512, a factor with large dense parts, such as the truss's, takes about three times as long. bench/main.stet times other shapes, as in `plate 1000`.

- Planning can take far longer than the table suggests. A series of a million steps with 365 seasonal effects takes about 2.5 s. Five million observations of two crossed effects, with 4,000 levels each, take about 50 s to plan and 1 s to factor. A random network of a million unknowns, whose factor would have 73 billion entries, takes about 50 s and 9 GB to plan.
- A supplied order can save much on a solid mesh. A cube of 63 points a side, each linked to 26 others, has 435 million entries by minimum degree, and factors in 10 s. In a nested dissection order, as support/mesh.stet makes, it has 164 million and takes 2.6 s.
- The time follows the arithmetic that a factor needs, however a mesh is numbered and however strong its diagonal. A bar of 20 by 20 by 150 points, numbered along its length, has 25 million entries, and takes 0.3 s to factor and 0.6 s to invert. For that, a band or a dissected mesh may be worked on in a padded copy, which takes a little over one more factor's memory during `factor` and `inverse`. A band's solve isn't shared among cores, and takes 70 ms for the bar.
- If the padded copy takes the unknowns in another order than the plan's, a failed pivot may have to be found again without it, which can take ten or more times as long as factoring would.
- Entries are added up fastest if they come in the order that they did for the plan, with neighbors near each other in the list.
- Factoring includes the check for a singular matrix, which takes about as long as one solve. A matrix that's badly conditioned or has a failed pivot is factored a second time, with more care, which takes two to three times as long in all. One right at the limit can add about twenty solves' worth.
- A chain of 64 or more unknowns, each linked to just the next by number, has a faster method of its own, unless you have it eliminated in another order, which takes about ten times as long. That method passes on a chain that may be near the limit or past it, or that has a diagonal entry outside 1e-45 to 1e45. Such a chain takes about 30 times as long to factor, and over 10 times as long to solve.
- That method checks its solution where the threads' parts meet. If an equation there is off, as it often is with unequal links or a rough solution, mending it makes the solve take nearly twice as long, and in rare cases four times.

These are the same models' inverses, each with that run's factoring beside it. To repeat one, run `tmp/models grid inverse`.

| Model | A factor | Its inverse | Its log determinant | A trace with its own entries | Peak memory |
|-|-:|-:|-:|-:|-:|
| `grid` | 114 ms | 285 ms | 2 ms | 9 ms | 535 MB |
| `truss` | 350 ms | 1,070 ms | under 1 ms | 16 ms | 520 MB |
| `mixed` | 32 ms | 59 ms | under 1 ms | 9 ms | 100 MB |
| `cable` | 21 ms | 12 ms | 4 ms | 19 ms | 275 MB |

- An inverse takes up to about four factorings' time, and about one more factor's memory while it's worked out. After that it keeps one number for each planned place.
- Large variances can cancel in small ones, as beside nearly collinear effects or along a long smooth trend. Random probes from a fixed seed find that, and the inverse is then worked out again with 32 digits. That takes up to about 20 factorings' time in all, and two factors' memory. If that overflows, it's tried once more in other units.
- A trace goes through the whole pattern, however few entries it's given. For just a few, `entry` is faster.

## What's proved, and what's tested
### Proved, for every call that returns
These rules are about places, counts and refusals. That the numbers in a factor, a solution, an inverse or a trace are right is only tested. So is getting one of those at all, apart from the one kind of matrix below that has to factor.

- **Places.** `Plan.new` fails just when the size is bad or an entry is outside the matrix. Every plan allows exactly the places that it was given, their mirror images and the diagonal. No factor or trace is returned if an entry is at any other place, and an allowed place is never reported as outside the pattern. Which entry a refusal names is only tested.
- **Supplied orders.** `Plan.with_order` reports a bad size or entry first. Otherwise it fails just when the list doesn't have each unknown exactly once, and names the first mistake. The plan lists your order back, unless that creates more fill than the original order, which is then kept.
- **Saved orders.** If you supply the order that an earlier plan of the same pattern listed, it's accepted and listed back, with the same `factor_entries` and `original_order_entries`. That the answers have the same bits is only tested.
- **Predictions.** `plan.factor_entries` is the number of entries that elimination in the plan's order creates, by the plain definition in src/fill.stet. `plan.original_order_entries` is that for your own numbering. The first is never more than the second, and `Plan.new` keeps the original order if they're equal. A plan says that it's reordered just when its order isn't the original one. `plan.fill()` is only tested.
- **Storage.** A factor stores exactly `plan.factor_entries` numbers. That isn't a limit on memory, since the plan and the working space are extra. For a wide band, planning alone can take about as much as the factor.
- **Good entries.** Suppose that you give one triangle, at allowed places, in up to 2^40 entries whose values are from -1e30 to 1e30. Then `factor` can only refuse them for a failed pivot, and `trace` only for an overflow. A failed pivot's index is always within the matrix.
- **One kind of matrix has to factor,** even with rounding, if `pivot_tolerance` is at most 1e-11. The proof starts from the sums of your entries, and adding those up is only tested. The matrix has to meet all of these:
  - It's a chain of 64 or more unknowns, each linked to just the next, and is planned in that order with no other places.
  - Its diagonal entries are from 1e-8 to 1e8.
  - Each link's size is at most 0.44 of the geometric mean of its two diagonal entries.
- **Solutions.** A right-hand side is refused for its length just when that isn't the plan's size, and a solution has that length.
- **Inverses.** An inverse has an entry at just the places that its plan allows, and refuses any other by the row and column that you gave. An entry and its mirror image are the same number, and the variances are its diagonal entries, in your order.

### Proved to end
These parts end and never panic, as long as memory lasts:
- Finding the pattern, and `plan.allows`.
- Checking a supplied order.
- Adding up entries.
- Building the graph and the elimination tree, and counting a factor's entries in a given order.
- A long chain's own factoring, solving and inverting.
- Reading an inverse's variances and entries.

In the rest, which is the ordering, the layout of panels, their padding and arithmetic, the check for a singular matrix, and the other work on log determinants, inverses and traces, each `while` loop and each recursion is proved to end. The other loops run over a range or a list. Nothing is proved of panics there, so no proof says that a whole call of `Plan.new`, `Plan.with_order`, `factor`, `solve`, `log_determinant`, `inverse` or `trace` returns.

### Checked on every call
- Minimum degree's order has each unknown once.
- The factor's rows, which the plan finds by a second method, are as many as were predicted. A long chain has no fill, and skips this.
- A long chain's equations hold where the threads' parts of its solution meet, or else it's mended.
- No more panels wait to update another than have been factored. One loop's ending rests on this.
- A solution, an inverse and a trace have only finite numbers, and every variance is positive. The checks themselves are proved.
- Indexes and integer sums are in range, wherever that isn't proved.

### Only tested
Most of these are compared with plain dense elimination, on generated matrices.
- The factor and the solutions are numerically right, and the solutions are in your order.
- A matrix that isn't positive definite gets no factor, and the failed pivot names the right unknown.
- Singular matrices are refused, and sound ones aren't, in any units. One whose diagonal outweighs the rest of each row has no failed pivot. On small matrices, the limit is the rule above to within half of the default tolerance, by elimination with 32 digits.
- On long loops with stiff links, where one unknown gets a great many small updates, the limit is the same. Their solutions are right to within a hundredth, except near the limit.
- A long chain gets the usual method's verdict, and an accurate solution. That's tried on links over 20 decades, grounds anywhere and a unit for each unknown, on both sides of each chain's limit.
- A chain's solution meets each equation to 1e-14 of the sum of its terms' sizes, by either method, unless an unknown or that sum is below about 1e-300.
- Padding changes no answer beyond rounding, nor which pivot is reported. What a factoring drops as negligible leaves a solution that dies away to 1e-270 of its peak as accurate as the rest.
- The log determinant is right and finite, in any units, and traces are right.
- Each entry of an inverse is what a solve gives, for nearly collinear regressions and long chains too, and with variances at both ends of a float's range. The probes could miss a cancellation, but one that costs two more digits than usual only a few times in a million.
- Asking for a log determinant or an inverse leaves the factor and its solutions as they were.
- Triangles that agree are accepted, and ones that disagree are refused. The fast assembly gives the plain one's sums and refusals.
- On the small matrices that are tried, the ordering's fill is within a tenth of exact minimum degree's. The fast ordering gives exactly the plain one's order.

The scripts in test/ try what needs a large matrix or a built program:

| Script | What it checks |
|-|-|
| large.stet | Systems of up to a million unknowns are solved. |
| ungrounded.stet | Large networks are refused without a ground, and solved with one. |
| long_chains.stet | Chains of up to a million unknowns get the usual method's verdicts and solutions, and meet their equations. |
| inverses.stet | A time series of 2 million unknowns, a 700 by 700 grid and a nearly collinear regression get the right inverses. |
| dissection.sh | A cube of 31 points a side has the known fill and log determinant in a nested dissection order, and the same bits when a plan's order is supplied again. |
| full_size.sh | A long bar, a dissected cube, a cube with a strong diagonal, seasonal series and a model over time have their known fill and answers. slow/full_size_times.sh checks their times too, and needs an idle machine. |
| speed.sh | On one core, drawn meshes take the time that their arithmetic needs, in several numberings, and with any diagonal and units. Seasonal series and crossed effects are quick to plan. |
| heavy_links.sh | Drawn seasonal series and models over time get at most twice the entries of a simple order. |
| threads.sh | Plans, factors, solutions, log determinants, inverses, traces, refusals, failed pivots and verdicts at the limit have the same bits on 1, 2 and 5 cores, and with several callers at once. |
| vectors.sh | They have the same bits with and without AVX-512. It's skipped on a processor that has none. |
