# Reviews

## 2027-01-07, at c9b3861
I found two bugs. Everything was run through a built caller, on four cores with AVX-512 and with the default options unless it says otherwise.

### Bugs
**1. A long solid bar takes minutes to factor and invert, where seconds would do.**
- Input: a bar of 24 by 24 by 400 points, where point (x, y, z) is unknown x + 24y + 576z. It has 27 on the diagonal, and -1 between each point and the up to 26 around it. Call `Plan.new`, `factor` and `inverse`.
- Right answer: a few seconds. The same matrix takes that with its unknowns shuffled, though its factor is then larger. README.md warns of slow cases, but not of this one, and a bar is usually numbered like this.
- What it did: the plan kept the original order, and the work took almost 3 minutes. The answers agreed.

| The bar | Factor entries | Factor | Inverse |
|-|-:|-:|-:|
| As numbered above, by `Plan.new` | 138 million | 32 s | 140 s |
| With its unknowns shuffled, by `Plan.new` | 180 million | 1.8 s | 4.7 s |
| In a nested dissection order | 77 million | 0.3 s | 1.1 s |

Supplying 0, 1, 2 and so on for a mesh does the same. A bar of 30 by 30 by 200 then has 167 million entries, and took 73 s and 457 s, partly beside another job. By `Plan.new` it has 148 million, and took 2.8 s and 8.5 s.

**2. A solution for a chain of more than 4,096 unknowns misses some of its equations by far more than rounding, with no warning.**
- Input: 5,000 nodes in a line, with the entry (0,0,1) as a ground. Link i joins nodes i and i + 1, and has the conductance 10^((i + 6) mod 7). The right-hand side is the matrix times x, where x[i] is i mod 5. All of those numbers are exact.
- Right answer: each equation holds to about 1e-9, which is the rounding of its terms (rule 1 in NOTES.md). It does if the plan is also given the entry (2,0,0), or if the chain has 4,096 nodes.
- What it did: equation 4095 is off by 1.9, where its right-hand side is about -1.4e6. That's a billion times as much.
- Each unknown by itself is as accurate as it is with (2,0,0). The harm is to the differences between neighbors, such as currents and forces, and to a caller who checks the residual.
- A worse case has 5,000 nodes, links of 1, a ground of 1e-3 at node 0, and a link of 1e10 between nodes 4095 and 4096. Put 1 A in at node 4090, and take it out at node 4099. The stiff link has to carry 1 A, and the solution gives it 0.846 A. With (2,0,0) it gets 0.99999 A.
- It also shows on chains of 10,000 nodes with random links from 1e-3 to 1e3: up to 1.5e-4 in equation 8191 or 8192, against 4e-13.

### For the owner to decide
README.md or NOTES.md names each of these, and each could hurt a user.
- **A supplied order that has more fill than the original one is dropped, and the call succeeds.** This is the open question in NOTES.md. The ticket says that the plan lists the order back. For a star with its hub at 3, the order 1, 3, 0, 2 gives 0, 1, 2, 3. It can also hide a mistake, since partitioners return both an order and its inverse. On a 700 by 700 grid, a nested dissection order has 23 million entries. Its inverse gets the original order's 343 million, which took 327 s to factor (bug 1).
- **Learning that a factor is too large can take as much memory as the factor.** That last plan peaked at 2.9 GB before any factoring, against 0.6 GB for the right order. Its factor is 2.7 GB. A caller can't set a limit.
- **With a `pivot_tolerance` of 0, a network with no ground gets a factor.** A 30 by 30 grid with random conductances solved to 2.8e16 volts. The default refuses it.

### What I tried, and found right
- About 800 generated networks: grids, bands, trees, dense blocks, crossed effects and mixtures of them, with either triangle or both, and with units from 1e-100 to 1e100. Each was planned by minimum degree, in that order again, in that order with its subtrees interleaved, and with random swaps, on 1, 3 or 4 cores. Predictions, residuals, log determinants, inverses and traces were right for their conditioning, apart from one chain with bug 2's symptom. A listed order gave the same bits, also from a plan made of other entries.
- The same networks with one part ungrounded, or one diagonal entry negative. Each got a failed pivot in the right part, or at the right unknown.
- 2,500 small regressions with redundant or nearly collinear columns, with random supplied orders and units, against 70 digits. The verdicts followed README.md's rule to within 0.6 of the tolerance, and the inverses were within twice the error of solves.
- The star's three orders from the ticket, bad lists, numbers such as 2^32 and -2^63 in a list, 0 and 1 unknowns, and a diagonal entry of 1.7e308.
