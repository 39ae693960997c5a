# Reviews

## 2027-01-07, at c9b3861
I found two bugs. Everything was run through a built caller, on four cores with AVX-512 and with the default options unless it says otherwise.

### Bugs
**1. A long solid bar takes minutes to factor and invert, where seconds would do.**
- Input: a bar of 24 by 24 by 400 points, where point (x, y, z) is unknown x + 24y + 576z. It has 27 on the diagonal, and -1 between each point and the up to 26 around it. Call `Plan.new`, `factor` and `inverse`.
- Right answer: a few seconds. The same matrix takes that with its unknowns shuffled, though its factor is then larger. README.md warns of slow cases, but not of this one, and a bar is usually numbered like this.
- What it did: the plan kept the original order, and the work took almost 3 minutes. The answers agreed.

| The bar | Factor entries | Factor | Inverse |
|-|-:|-:|-:|
| As numbered above, by `Plan.new` | 138 million | 32 s | 140 s |
| With its unknowns shuffled, by `Plan.new` | 180 million | 1.8 s | 4.7 s |
| In a nested dissection order | 77 million | 0.3 s | 1.1 s |

Supplying 0, 1, 2 and so on for a mesh does the same. A bar of 30 by 30 by 200 then has 167 million entries, and took 73 s and 457 s, partly beside another job. By `Plan.new` it has 148 million, and took 2.8 s and 8.5 s.

**2. A solution for a chain of more than 4,096 unknowns misses some of its equations by far more than rounding, with no warning.**
- Input: 5,000 nodes in a line, with the entry (0,0,1) as a ground. Link i joins nodes i and i + 1, and has the conductance 10^((i + 6) mod 7). The right-hand side is the matrix times x, where x[i] is i mod 5. All of those numbers are exact.
- Right answer: each equation holds to about 1e-9, which is the rounding of its terms (rule 1 in NOTES.md). It does if the plan is also given the entry (2,0,0), or if the chain has 4,096 nodes.
- What it did: equation 4095 is off by 1.9, where its right-hand side is about -1.4e6. That's a billion times as much.
- Each unknown by itself is as accurate as it is with (2,0,0). The harm is to the differences between neighbors, such as currents and forces, and to a caller who checks the residual.
- A worse case has 5,000 nodes, links of 1, a ground of 1e-3 at node 0, and a link of 1e10 between nodes 4095 and 4096. Put 1 A in at node 4090, and take it out at node 4099. The stiff link has to carry 1 A, and the solution gives it 0.846 A. With (2,0,0) it gets 0.99999 A.
- It also shows on chains of 10,000 nodes with random links from 1e-3 to 1e3: up to 1.5e-4 in equation 8191 or 8192, against 4e-13.

### For the owner to decide
README.md or NOTES.md names each of these, and each could hurt a user.
- **A supplied order that has more fill than the original one is dropped, and the call succeeds.** This is the open question in NOTES.md. The ticket says that the plan lists the order back. For a star with its hub at 3, the order 1, 3, 0, 2 gives 0, 1, 2, 3. It can also hide a mistake, since partitioners return both an order and its inverse. On a 700 by 700 grid, a nested dissection order has 23 million entries. Its inverse gets the original order's 343 million, which took 327 s to factor (bug 1).
- **Learning that a factor is too large can take as much memory as the factor.** That last plan peaked at 2.9 GB before any factoring, against 0.6 GB for the right order. Its factor is 2.7 GB. A caller can't set a limit.
- **With a `pivot_tolerance` of 0, a network with no ground gets a factor.** A 30 by 30 grid with random conductances solved to 2.8e16 volts. The default refuses it.

### What I tried, and found right
- About 800 generated networks: grids, bands, trees, dense blocks, crossed effects and mixtures of them, with either triangle or both, and with units from 1e-100 to 1e100. Each was planned by minimum degree, in that order again, in that order with its subtrees interleaved, and with random swaps, on 1, 3 or 4 cores. Predictions, residuals, log determinants, inverses and traces were right for their conditioning, apart from one chain with bug 2's symptom. A listed order gave the same bits, also from a plan made of other entries.
- The same networks with one part ungrounded, or one diagonal entry negative. Each got a failed pivot in the right part, or at the right unknown.
- 2,500 small regressions with redundant or nearly collinear columns, with random supplied orders and units, against 70 digits. The verdicts followed README.md's rule to within 0.6 of the tolerance, and the inverses were within twice the error of solves.
- The star's three orders from the ticket, bad lists, numbers such as 2^32 and -2^63 in a list, 0 and 1 unknowns, and a diagonal entry of 1.7e308.

## 2027-01-08, at 29ab9c7
I found two more bugs, and both are about time. I looked where the last review didn't: at how the values change the time, at planning, at adding up entries, and at the options. Everything was run through a caller that added the package, on four cores with AVX-512, one job at a time when it was timed.

### Bugs
**1. A mesh with a strong diagonal takes minutes to factor and invert, where the same plan usually takes seconds.**
- Input: a cube of 64 points a side, where point (x, y, z) is unknown x + 64y + 4096z. It has d on the diagonal, and -1 between each point and the up to 6 beside it. Make one plan by `Plan.new`, which predicts 194 million entries, and call `factor` and `inverse` for each d.
- Right answer: about the same time for each d. The pattern and the plan are the same, and a larger d is better conditioned. README.md only warns of values that are badly conditioned or, in a chain, in extreme units.
- What it did: it took up to 14 times as long to factor, and 5 minutes in all. Each inverse's trace with its own matrix was right.

| d | Factor | Inverse |
|-:|-:|-:|
| 7 | 7 s | 22 s |
| 106 | 8 s | 26 s |
| 1,006 | 50 s | 122 s |
| 10,006 | 98 s | 196 s |

A user gets this by shortening a time step, which is what a plan is reused for. With 1 + 6r on the diagonal and links of -r, as in the heat equation, factoring took 7 s for r = 1 and 102 s for r = 1e-4. It also shows in a nested dissection order, with 26 neighbors, and mildly on a 1,000 by 1,000 grid.

**2. A time series with a seasonal effect takes minutes to plan, and twice the length takes four or five times as long.**
- Input: n unknowns in a line, and then 365 effects. Unknown i has a link of -1 to unknown i + 1, if that's below n, and one to unknown n + (i mod 365). Each diagonal entry is 1 more than its row's number of links. Call `Plan.new`.
- Right answer: a few seconds at most. For a million steps, there are only 3 million entries, and no row has more than 2,741. Supply the order that lists each half of the line and then its middle, in the same way within each half, with the effects last. That gets the same fill to 0.3%, and plans in 0.7 s.
- What it did: planning took 230 times as long as factoring. README.md and NOTES.md warn of densely crossed effects, at 30 times, and of a factor with billions of entries. This is neither.

| n | Factor entries | Plan | Factor |
|-:|-:|-:|-:|
| 250,000 | 2.9 million | 5 s | 0.1 s |
| 500,000 | 5.8 million | 26 s | 0.2 s |
| 1,000,000 | 11.5 million | 112 s | 0.5 s |

At a million steps, it took 97 s with the effects numbered first, 46 s with each step's effect drawn at random, and 30 s with 168 effects. A 700 by 700 grid whose points each have one of 100 effects took 14 s, and 0.7 s to factor.

### Another input for whoever fixes the last review's slow bar
The nested dissection order that README.md recommends is slower than no order, if each point has just 6 neighbors. Take the cube above with 63 points a side and d = 7, in the order of tests/dissection.stet.

| The plan | Factor entries | Factor | Inverse |
|-|-:|-:|-:|
| In that order | 148 million | 17 s | 45 s |
| The same, with places reserved for all 26 neighbors | 164 million | 3 s | 11 s |
| By `Plan.new` | 192 million | 7 s | 25 s |

### For the owner to decide
README.md or NOTES.md names each of the first three, and each could hurt a user.
- **A regression with a redundant column often gets a factor, if the caller adds up its own sums.** Take an intercept and three groups, with 300 rows that have a weight of 0.1, where row r is in group r mod 3. Add up each entry in a plain loop. It factors, with variances of 4.7e12. Passed as separate entries, it's refused. With 1,000 rows and other weights, 16 of 40 got a factor. Rule 7 in NOTES.md doesn't mention this exception.
- **A link that's missing from one triangle is dropped without warning, if both of its ends are stiff.** Join nodes 0 and 1 by 1e13, 2 and 3 by 1e13, and 1 and 2 by 1, and ground nodes 0 and 3 by 1. Give both triangles, but leave out (2,1). With 1 A into node 0, node 3 gets 0 V, where the upper triangle gives 0.333 V. The mistake is within `symmetry_tolerance` of the diagonal.
- **Putting crowded unknowns last can multiply the fill.** Bug 2's series with 52 effects gets 54 million entries, where the supplied order has 8.7 million. Or take 350 variables at 24 times, numbered 24v + t, with each linked to all of those at its own time and the next. That gets 30 million entries, where the order by time has 4.3 million and no fill.
- **A large matrix can break README.md's rule for singular matrices by a tenth, and still factor.** With a `pivot_tolerance` of 1e-3, the block [[1, 0.9982], [0.9982, 1]] is refused by itself. It's accepted when followed by 4,999 separate blocks that have 0.9977. README.md allows for rounding and for a rare miss, and this is neither. But I saw no miss of a fifth or more, so I don't count it as a bug.
- **`not_symmetric` may name an entry that's fine.** In a lower triangle of 400,000 entries, one near the end was put above the diagonal, and the refusal named (1, 0). It names the first pair by column, though NOTES.md says that the first bad entry in the list is reported.

### What I tried, and found right
- 1,000 generated matrices, with sizes on each side of the limits for chains and panels, and units from 2^-500 to 2^495. They had either triangle or both, repeated and canceling entries, and planned places that were left out. `factor.entries()` multiplied back to the matrix, and `plan.fill()`, solutions, log determinants, inverses and traces with indefinite matrices were right.
- Lists of about 400,000 entries that were reversed, shuffled or mirrored, or had one bad entry near the end, such as a NaN or an index past 2^32. Right-hand sides from 1e-300 to 1e308, and ones with a NaN.
- 900 plane trusses that were sound, free, held by one pin, hinged, or had a dangling bar. Each sound one factored, and the rest got a failed pivot at a joint that can move.
- 12,000 exactly singular regressions on year, birth year and age, beside badly conditioned columns. All were refused. Of the 10,000 that were otherwise sound, all but one named a redundant column, and that one was within ten times the limit without it.
- Stars, trees, rings, ladders and cut chains of a million unknowns, which took under a second for each call, and README.md's three examples.
