# cholesky
This Stet package solves large systems of linear equations, such as those of a structure, an electrical network or a statistical model. The system's matrix has to be symmetric and positive definite, and should be sparse, which means that most of its entries are 0. The package suits a program that solves the same pattern of equations again and again with new values. It also gives a matrix's log determinant, and the variances and covariances in its inverse.

## Solving a system
Solving takes three calls.
1. `Plan.new` looks at where the matrix's nonzero entries are, which is its *pattern*. One plan serves every matrix that has that pattern.
2. `plan.factor` takes one set of values, and works out their Cholesky *factor*. That's a triangular matrix which, times its transpose, gives yours.
3. `factor.solve` takes a right-hand side, and returns the solution. You can call it as often as you like.

In your project's folder, run `stet add PATH_TO_THIS_FOLDER local/cholesky`. Then save this program as src/main.stet, and run it with `stet run src/main.stet`.

```stet
import local/cholesky { Entry, Plan }

// The lower triangle of [[d, 1, 1], [1, 2, 0], [1, 0, 2]]. Indexes count from 0.
fn matrix(d: F64) -> List<Entry> {
  [(0, 0, d), (1, 0, 1.0), (1, 1, 2.0), (2, 0, 1.0), (2, 2, 2.0)]
    .map(((row, column, value)) => Entry { row, column, value })
}

fn main() {
  plan = Plan.new(3, matrix(3.0))
  Console.print("{plan.factor_entries} entries")

  for d in [3.0, 5.0] {
    x = plan.factor(matrix(d)).solve([5.0, 3.0, 3.0])
    Console.print(x.map(value => value.to_fixed(2)).join(" "))
  }
}
```
It prints how many numbers a factor will store, and then the two solutions.
```text
5 entries
1.00 1.00 1.00
0.50 1.25 1.25
```
To try the package without a project of your own, run `stet run demo/main.stet` in this folder. That program also shows how to handle a matrix that's refused.

You can give the lower triangle, the upper one or both, in any order. Entries at one place are added, as in finite element assembly, without their rounding piling up. A planned place that's left out is 0, and an entry at any other place is refused. If your entries stand for one triangle but fall on both sides of the diagonal, put the larger index in `row`.

## The words used here
- Factoring *eliminates* the unknowns one at a time, by using each one's equation to remove it from the equations that remain.
- A *pivot* is what's left of an unknown's diagonal entry when its turn comes. It *fails* if it isn't positive, or if the matrix is too close to singular, and then you get no factor.
- Two unknowns are *linked* if the pattern has an entry between them. In a *chain*, each is linked to just the next by number.
- *Fill* is the new nonzero entries that elimination creates, which cost memory and time. How much there is depends on the order of elimination.
- *Minimum degree* is how a plan chooses that order. At each step, it takes an unknown that has about the fewest links. Your entries and answers always stay in your own numbering.
- A *panel* is a group of a factor's adjacent columns that are worked on together, for speed.

## What you can rely on
Three main rules are proved, for every call that returns. A factor stores exactly the number of entries that its plan predicted. Reordering never creates more fill than your own numbering would. An entry outside the pattern never gets a factor.

The arithmetic is only tested. That includes whether a solution or an inverse is right, and whether a singular matrix is refused. No proof says that a whole call never panics. [The last section](#whats-proved-and-whats-tested) has the full lists.

## Supplying the order
An order lists each of your unknowns once, with the first to be eliminated first. It may come from a mesh partitioner, or from an earlier plan. To try this example, put it in place of the first one's `main`.
```stet
fn main() {
  plan = Plan.with_order(3, matrix(3.0), [2, 1, 0])
  saved = plan.elimination_order()
  Console.print("{saved}: {plan.factor_entries} entries")  // [2, 1, 0]: 5 entries

  // This has the same predictions, and gives the same answers to the last bit.
  again = Plan.with_order(3, matrix(3.0), saved)
  Console.print(again.factor(matrix(3.0)).solve([3.0, 1.0, 1.0])[0].to_fixed(2))  // 1.00
}
```
Entries, right-hand sides and answers stay in your own numbering. Minimum degree isn't tried, and your list isn't rearranged. **But if it would create more fill than your own numbering does, the plan keeps 0, 1, 2 and so on instead.** `plan.elimination_order()` shows which it used.

## Likelihoods and standard errors
A factor also gives what a statistical model needs. This example takes the place of the first one's `main` too, and its import goes at the top of the file.
```stet
import math { tau }

fn main() {
  // Three normal effects have means of 0, and the precision matrix above. These were observed.
  (precision, x) = (matrix(3.0), [0.5, -1.0, 0.25])
  factor = Plan.new(3, precision).factor(precision)
  square = precision.sum(entry => {
    entry.value * x[entry.row] * x[entry.column] * if entry.row == entry.column { 1.0 } else { 2.0 }
  })

  log_likelihood = (factor.log_determinant() - square - 3.0 * tau.ln()) / 2.0
  Console.print(log_likelihood.to_fixed(3))  // -2.780

  inverse = factor.inverse()
  errors = inverse.variances().map(variance => variance.sqrt().to_fixed(3))
  Console.print(errors.join(" "))  // 0.707 0.791 0.791
  Console.print(inverse.entry(0, 1).to_fixed(3))  // -0.250

  // The log likelihood's slope in d needs a trace with the matrix's own slope.
  slope = (inverse.trace([Entry { row: 0, column: 0, value: 1.0 }]) - x[0] * x[0]) / 2.0
  Console.print(slope.to_fixed(3))  // 0.125
}
```
`factor.inverse()` works out the true inverse at every planned place, all at once. To get a covariance that the matrix doesn't link, reserve its place by giving the plan an entry of 0 there.

## Calls
| Call | What it gives |
|-|-|
| `Plan.new(size, entries)` | A plan for the entries' places, their mirror images and the diagonal. Values are ignored, so an entry of 0 reserves a place. |
| `Plan.with_order(size, entries, order)` | The same, with your order in place of minimum degree's. |
| `plan.factor_entries` | How many numbers each factor will store, at 8 bytes each. A plan allocates none of them. |
| `plan.fill()`, `plan.original_order_entries` | How many of those elimination creates, and how many a factor would store without reordering. |
| `plan.is_reordered()`, `plan.elimination_order()` | Whether the unknowns were reordered, and their order. |
| `plan.size()`, `plan.allows(row, column)` | The number of unknowns, and whether a place is in the pattern. |
| `plan.factor(entries)` | A factor. The plan doesn't change, so threads can share it. |
| `factor.solve(right_side)` | The solution, in your own order. |
| `factor.stored_entries()`, `factor.entries()` | How many numbers the factor stores, and the entries that they stand for, by your own indexes. |
| `factor.log_determinant()` | The natural logarithm of the determinant, which is always finite. |
| `factor.inverse()` | An `Inverse`, which stays usable after its factor and its plan are dropped. |
| `inverse.variances()` | The inverse's diagonal, in your own order. |
| `inverse.entry(row, column)` | Its entry at a planned place, on either side of the diagonal. |
| `inverse.trace(entries)` | The trace of the inverse times another symmetric matrix, which is given as for `factor` but needn't be positive definite. |

## Failures
Each failure is a case of `Problem`, or of `OrderProblem` where that's shown. It prints as a sentence, and uses your own indexes.

| Call | Problem | When |
|-|-|-|
| `Plan.new` | `bad_size(size)` | The size is negative, or 2^31 or more. |
| | `out_of_range(row, column)` | An entry is outside the matrix. |
| `Plan.with_order` | `bad_size`, `out_of_range` | As for `Plan.new`. These are reported first. |
| | `OrderProblem.wrong_order_length(needed, given)` | The list's length isn't the size. |
| | `OrderProblem.unknown_out_of_range(position, number)`, `OrderProblem.unknown_repeated(position, number)` | That's the first number that's outside the matrix, or that repeats an earlier one. Positions count from 0. |
| `factor` | `outside_pattern(row, column)` | An entry is at a place that wasn't planned, even if it's 0. |
| | `entry_not_finite(row, column)` | An entry, or the sum at its place, is infinite or a NaN. |
| | `not_symmetric(row, column)` | Both triangles have nonzeros, and they disagree. |
| | `failed_pivot(index, pivot)` | The matrix isn't positive definite, or is too close to singular (see below). |
| `solve` | `wrong_length(expected, given)`, `right_side_not_finite(index)` | The right-hand side is unusable. |
| | `solution_overflow` | Solving went past the range of a float. |
| `inverse` | `inverse_overflow` | Floats can't make every entry finite and every variance positive. The factor is still usable. |
| `entry` | `outside_pattern(row, column)` | The place wasn't planned, even if elimination fills it in. |
| `trace` | `outside_pattern`, `entry_not_finite`, `not_symmetric` | As for `factor`. |
| | `trace_overflow` | The trace is past the range of a float. |

`plan.factor(entries, Options { … })` sets two tolerances, and `inverse.trace(entries, Options { … })` uses the first. Each has to be at least 0 and less than 1, or the program panics.
- `symmetry_tolerance` (1e-12) is how far an entry may be from its mirror image, as a fraction of its size or of the smaller of its diagonal entries. Rounding alone can exceed that if an entry's terms cancel and its unknowns' units are about a million apart. In that case, give just one triangle.
- `pivot_tolerance` (1e-15) is how close to singular a matrix may be, by the rule below. With 0, any positive pivot passes, so a singular matrix may get a factor.

## Singular matrices
A network with no ground, or a regression with a redundant column, gets a failed pivot. Its index is in the singular part of the matrix. Rounding can't always tell such a matrix from a barely definite one, so one rule settles both:

**A matrix has to stay positive definite when each diagonal entry is lowered by `pivot_tolerance` of itself for each nonzero in its row.**

The units of the unknowns make no difference to that. Scale the matrix to a diagonal of ones, and the limit on its smallest eigenvalue is at most 1e-15 times the nonzeros in its fullest row. For example, the limit is a link about 2.5e14 times as stiff as the ground that holds its two nodes, or a ground of about 2e-9 on a 300 by 300 grid of unit conductances.

- The rule is checked with random probes from a fixed seed, so a matrix always gets the same verdict. The chance that they miss a singular one is below about one in a million.
- The limit isn't exact. The factor's own rounding moves it, usually by a fraction of itself. Apart from that, a large matrix can break the rule by about a tenth of the tolerance, and still factor.
- A matrix near the limit factors, but its solutions may have only a digit or two right.
- The same check finds a badly conditioned matrix, whose factor and solutions are then added up with more care. Lowering the tolerance gives up that care too.
- Your own long sums may carry more error than the rule allows, which can hide a redundant column. Pass their terms as separate entries, or raise the tolerance.

## Limits on accuracy
An inverse's entries are about as accurate as solves would make them, for badly conditioned matrices too, and in any units. Where solves are nearly exact, expect about 12 digits in a small matrix, and at least 10 in a very large one. Those digits are counted from the geometric mean of an entry's two variances, so a covariance that's far smaller than that may have few of its own right.

Numbers that are negligible may be dropped. A covariance may be 0 if it's below about 1e-130 of that mean. A factor's entry may be 0 if it's below about 1e-290 of the root of its row's diagonal entry, unless it's a chain's link.

## Time and memory
Planning, factoring, solving and inverting all use the cores that are idle, and `STET_CORES` limits those. The answers are the same to the last bit on any number of cores, and with or without AVX-512.

These times are from four cores of a shared Xeon with AVX-512, and vary by about a third from run to run. The memory is the whole program's, with the caller's entries.

| | `grid` | `truss` | `mixed` | `cable` |
|-|-:|-:|-:|-:|
| Unknowns | 490,000 | 24,000 | 61,500 | 2,000,000 |
| Factor entries | 18 million | 24 million | 1.5 million | 4 million |
| The plan | 280 ms | 65 ms | 95 ms | 11 ms |
| A factor | 113 ms | 360 ms | 33 ms | 20 ms |
| A solve | 11 ms | 11 ms | 1 ms | 3 ms |
| An inverse | 285 ms | 1,070 ms | 59 ms | 12 ms |
| A log determinant | 2 ms | under 1 ms | under 1 ms | 4 ms |
| A trace | 9 ms | 16 ms | 9 ms | 19 ms |
| Peak memory | 340 MB | 305 MB | 85 MB | 260 MB |
| Peak memory with inverses | 535 MB | 520 MB | 100 MB | 275 MB |

On one core, a factor or a solve takes two to four times as long. Without AVX-512, a factor with large dense parts, such as the truss's, takes about three times as long. To time a model yourself, run `stet build bench/models.stet -o tmp/models && tmp/models grid inverse`. bench/main.stet times other shapes, as in `plate 1000`.

### The order matters most
Time and memory follow the fill, and minimum degree is only a rule of thumb. It gives a large solid mesh two or three times the entries that a mesh partitioner's nested dissection order does. For a cube of 63 points a side, each linked to 26 others, that's 435 million entries and 10 s to factor, against 164 million and 2.6 s. A model over time whose variables have only some of their links gets about twice the entries of the order by time. So if you know a good order, supply it.

An unknown is *crowded* if it has more links than 10 times the square root of the size. If there are any, `Plan.new` tries putting them last and treating them like the rest, and keeps the smaller factor. It gives up the second try if that takes more than about 80 steps for each link, as with densely crossed effects or a large random network. The crowded unknowns then go last, whatever that costs.

### Planning
A heavily linked model can take far longer to plan than to factor. A series of a million steps with 365 seasonal effects takes about 2.5 s. Five million observations of two crossed effects, with 4,000 levels each, take about 50 s to plan and 1 s to factor.

The prediction comes only with the whole plan, so learning that a factor is far too large can itself be costly. A random network of a million unknowns, whose factor would have 73 billion entries, takes about 50 s and 9 GB to plan. For a wide band, planning can take about as much memory as the factor.

### Factoring and solving
A factor takes the time that its arithmetic needs, however a mesh is numbered and however strong its diagonal. For that, a band or a dissected mesh may be factored and inverted in a *padded* copy, whose panels are widened with zeros. The copy takes a little over one more factor's memory while the call runs. A band's solve isn't shared among cores, and takes 70 ms for 25 million entries. Your entries are added up fastest if they come in the order that they did for the plan, with neighbors near each other in the list.

A doubtful matrix takes longer. The check for a singular one usually costs about one solve, and about twenty more right at the limit. A matrix that's badly conditioned or has a failed pivot is factored a second time, with more care, which takes two to three times as long in all. If a padded copy takes the unknowns in another order than the plan's, finding the first failed pivot can take ten or more times as long as factoring would.

### Long chains
A chain of 64 or more unknowns, such as the cable, has a faster method of its own. Having it eliminated in another order gives that up, and takes about ten times as long. The method also passes on a chain that may be near the limit for singular matrices or past it, or that has a diagonal entry outside 1e-45 to 1e45. Such a chain takes about 30 times as long to factor, and over 10 times as long to solve.

The method checks its solution where the threads' parts meet. With unequal links or a rough solution it often has to mend it, which makes the solve take nearly twice as long, and in rare cases four times.

### Inverses and traces
An inverse takes up to about four factorings' time, and about one more factor's memory while it's worked out. After that it keeps one number for each planned place. A trace goes through all of those, however few entries it's given, so for just a few, `entry` is faster.

Large variances can cancel in small ones, as beside nearly collinear effects or along a long smooth trend. Random probes from a fixed seed find that, and the inverse is then worked out again with 32 digits. That takes up to about 20 factorings' time in all, and two factors' memory. If it overflows, it's tried once more in other units.

## What's proved, and what's tested
`stet prove --thorough` checks the proofs, and `stet test --thorough --scripts` runs the tests.

### Proved, for every call that returns
These rules are about places, counts and refusals. That the numbers in a factor, a solution, an inverse or a trace are right is only tested. So is getting one of those at all, apart from the one kind of matrix below that has to factor.

- **Places.** `Plan.new` fails just when the size is bad or an entry is outside the matrix. Every plan allows exactly the places that it was given, their mirror images and the diagonal. No factor or trace is returned if an entry is at any other place, and an allowed place is never reported as outside the pattern. Which entry a refusal names is only tested.
- **Supplied orders.** `Plan.with_order` reports a bad size or entry first. Otherwise it fails just when the list doesn't have each unknown exactly once, and names the first mistake. The plan lists your order back, unless that creates more fill than the original order, which is then kept.
- **Saved orders.** If you supply the order that an earlier plan of the same pattern listed, it's accepted and listed back, with the same `factor_entries` and `original_order_entries`. That the answers have the same bits is only tested.
- **Predictions.** `plan.factor_entries` is the number of entries that elimination in the plan's order creates, by the plain definition in src/fill.stet. `plan.original_order_entries` is that for your own numbering. The first is never more than the second, and `Plan.new` keeps the original order if they're equal. A plan says that it's reordered just when its order isn't the original one. `plan.fill()` is only tested.
- **Storage.** A factor stores exactly `plan.factor_entries` numbers. That isn't a limit on memory, since the plan and the working space are extra. For a wide band, planning alone can take about as much as the factor.
- **Good entries.** Suppose that you give one triangle, at allowed places, in up to 2^40 entries whose values are from -1e30 to 1e30. Then `factor` can only refuse them for a failed pivot, and `trace` only for an overflow. A failed pivot's index is always within the matrix.
- **One kind of matrix has to factor,** even with rounding, if `pivot_tolerance` is at most 1e-11. The proof starts from the sums of your entries, and adding those up is only tested. The matrix has to meet all of these:
  - It's a chain of 64 or more unknowns, each linked to just the next, and is planned in that order with no other places.
  - Its diagonal entries are from 1e-8 to 1e8.
  - Each link's size is at most 0.44 of the geometric mean of its two diagonal entries.
- **Solutions.** A right-hand side is refused for its length just when that isn't the plan's size, and a solution has that length.
- **Inverses.** An inverse has an entry at just the places that its plan allows, and refuses any other by the row and column that you gave. An entry and its mirror image are the same number, and the variances are its diagonal entries, in your order.

### Proved to end
These parts end and never panic, as long as memory lasts:
- Finding the pattern, and `plan.allows`.
- Checking a supplied order.
- Adding up entries.
- Building the graph and the elimination tree, and counting a factor's entries in a given order.
- A long chain's own factoring, solving and inverting.
- Reading an inverse's variances and entries.

In the rest, which is the ordering, the layout of panels, their padding and arithmetic, the check for a singular matrix, and the other work on log determinants, inverses and traces, each `while` loop and each recursion is proved to end. The other loops run over a range or a list. Nothing is proved of panics there, so no proof says that a whole call of `Plan.new`, `Plan.with_order`, `factor`, `solve`, `log_determinant`, `inverse` or `trace` returns.

### Checked on every call
- Minimum degree's order has each unknown once.
- The factor's rows, which the plan finds by a second method, are as many as were predicted. A long chain has no fill, and skips this.
- A long chain's equations hold where the threads' parts of its solution meet, or else it's mended.
- No more panels wait to update another than have been factored. One loop's ending rests on this.
- A solution, an inverse and a trace have only finite numbers, and every variance is positive. The checks themselves are proved.
- Indexes and integer sums are in range, wherever that isn't proved.

### Only tested
Most of these are compared with plain dense elimination, on generated matrices.
- The factor and the solutions are numerically right, and the solutions are in your order.
- A matrix that isn't positive definite gets no factor, and the failed pivot names the right unknown.
- Singular matrices are refused, and sound ones aren't, in any units. One whose diagonal outweighs the rest of each row has no failed pivot. On small matrices, the limit is the rule above to within half of the default tolerance, by elimination with 32 digits.
- On long loops with stiff links, where one unknown gets a great many small updates, the limit is the same. Their solutions are right to within a hundredth, except near the limit.
- A long chain gets the usual method's verdict, and an accurate solution. That's tried on links over 20 decades, grounds anywhere and a unit for each unknown, on both sides of each chain's limit.
- A chain's solution meets each equation to 1e-14 of the sum of its terms' sizes, by either method, unless an unknown or that sum is below about 1e-300.
- Padding changes no answer beyond rounding, nor which pivot is reported. What a factoring drops as negligible leaves a solution that dies away to 1e-270 of its peak as accurate as the rest.
- The log determinant is right and finite, in any units, and traces are right.
- Each entry of an inverse is what a solve gives, for nearly collinear regressions and long chains too, and with variances at both ends of a float's range. The probes could miss a cancellation, but one that costs two more digits than usual only a few times in a million.
- Asking for a log determinant or an inverse leaves the factor and its solutions as they were.
- Triangles that agree are accepted, and ones that disagree are refused. The fast assembly gives the plain one's sums and refusals.
- On the small matrices that are tried, the ordering's fill is within a tenth of exact minimum degree's. The fast ordering gives exactly the plain one's order.

The scripts in test/ try what needs a large matrix or a built program:

| Script | What it checks |
|-|-|
| large.stet | Systems of up to a million unknowns are solved. |
| ungrounded.stet | Large networks are refused without a ground, and solved with one. |
| long_chains.stet | Chains of up to a million unknowns get the usual method's verdicts and solutions, and meet their equations. |
| inverses.stet | A time series of 2 million unknowns, a 700 by 700 grid and a nearly collinear regression get the right inverses. |
| dissection.sh | A cube of 31 points a side has the known fill and log determinant in a nested dissection order, and the same bits when a plan's order is supplied again. |
| full_size.sh | A long bar, a dissected cube, a cube with a strong diagonal, seasonal series and a model over time have their known fill and answers. slow/full_size_times.sh checks their times too, and needs an idle machine. |
| speed.sh | On one core, drawn meshes take the time that their arithmetic needs, in several numberings, and with any diagonal and units. Seasonal series and crossed effects are quick to plan. |
| heavy_links.sh | Drawn seasonal series and models over time get at most twice the entries of a simple order. |
| threads.sh | Plans, factors, solutions, log determinants, inverses, traces, refusals, failed pivots and verdicts at the limit have the same bits on 1, 2 and 5 cores, and with several callers at once. |
| vectors.sh | They have the same bits with and without AVX-512. It's skipped on a processor that has none. |
