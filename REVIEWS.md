# Reviews

## 2027-01-07, at d2cb02c
I called the C build with about 170,000 planted roots, jumps, poles and edges on both spacings: alone, after a stop, and from a coarser grid, another range, the other spacing or twins. Each finished report was handed back too. I also tried formulas with rounding or noise, huge and tiny ranges, a million grid points, 30,000 pairs of nested ratio grids, and dense known samples. I found no wrong root, and two bugs in what a search costs. The tolerance is 1e-9 and the grid is even in both.

### Bugs
**1. A double root can take the whole budget.**
- **Input:** `x*x - 2*a*x + a*a` with a = 3.392, on [1, 7], with 100 grid points and a resolution of 1e-15 or 0. It was compiled without fused multiply-add.
- **Right answer:** one touch and nothing unfinished, in a few dozen calls beyond the grid. The formula's noise is 2e-15, far under the tolerance, and README.md only warns of thousands of calls near a pole, at x = 0 or with too small a tolerance. With a resolution of 1e-14, the same search ends after 125 calls.
- **What it did:** it had the root by call 102. Then it crept to the right, by 5.5e-14 for each two calls, until the budget was gone, and reported an `unfinished_gap` beside the root. That happened with budgets of 1,000, 30,000 and 100,000. The last two took 21 and 220 seconds of the library's own time, where README.md gives at most 10 microseconds a call.
- **A milder case, with round numbers:** a = 3.4 on [0, 10], with 11 grid points and a resolution of 1e-10, takes 1,135 calls, so a budget of 500 leaves it unfinished. With a = 3.41 it takes 43. A ratio grid does it too: a = 4.4 on [0.01, 10], with 31 points and that resolution, takes 1,679. At that resolution, about one value of a in a thousand takes over 500 calls.

**2. Going on from a close look can take minutes.**
- **Input:** `(x > 4.321 ? 1e-3 : 1) + fabs(x - 4.321)`. Search [4.3209998, 4.3209999] with 100,000 grid points. Hand its samples to `roots_search_from` on [0, 10], with 11 grid points, a resolution of 1 and a budget of 1,000.
- **Right answer:** the same empty report, in about a tenth of a second. README.md offers known samples for "another range", and says that a million take "up to a second if they're all twins".
- **What it did:** it took 158 seconds to make 45 calls. The time goes as the square of the samples: 1.6 seconds for 10,000, 6.4 for 20,000 and 25 for 40,000. It's 56 seconds with a resolution of 1e-3, and 0.09 with 1e-8.
- **Other formulas,** with a resolution of 1e-3: `(x - 4.321)^2 + 1e-6 + 1e-7 * sin(1e9 * x)` took 410 seconds. The smooth `(x - 4.321)^2 + 1e-6` took 20, from 100,000 samples on [4.3209, 4.3209001].

### Known gaps, for the owner to decide
README.md or NOTES.md names each of these. The grid has 11 points on [0, 10] and the resolution is 1e-8, unless given.
- **A root can be missed with no warning.** `sqrt(2 - x*x)` on [0, 2] gives only an undefined stretch. `(x - 4.2) * (x - 4.5) * (x - 4.9)` gives only the root at 4.9. A formula that's `x - 4.5` from 4.2 to 4.8, and fails elsewhere, is reported as undefined throughout.
- **A pole can be missed.** `1 / (x - 4.3)^2` gives an empty report. `1 / (x - 5)` is only undefined, if it returns NaN at 5.
- **A root can be called a jump.** `tanh(1e9 * (x - 4.321))` is, with a resolution of 1e-6. So is the smooth `1 - 3e-9 / x` at that resolution, on a ratio grid of two points over [1e-9, 1].
- **One tolerance for all decades merges roots at the low end.** On a ratio grid of 10 points over [2e-9, 1], with a resolution of 1e-15, `(x - 1e-7) * (x - 1.3e-7)` is one flat root, at 7.7e-8.
- **A flat root's evidence can be much narrower than the stretch that's within tolerance.** For `exp(-x*x)` with 41 points on [0, 40], it runs from 27 to 40, though the stretch begins at 4.6.
- **A stretch that's zero but for rounding splits further on a finer grid.** README.md says that `sin(x)^2 + cos(x)^2 - 1` "can have five" roots. With 1,000 grid points it has 360.
- **A `spacing` that was never set can abort the process,** as 77 did. That's the open question in NOTES.md.

## 2027-01-07, second review, at 40e8297
I looked where the review above didn't, again through the C build. I tried two features within one grid step, with and without one on a grid point, and 26 shapes at drawn places, scales and resolutions, also right beside the range's ends. I tried formulas that cancel, round their output or use `float`, and 14 awkward ones on 200,000 grid points. I went on with a tighter tolerance, a finer resolution, a dozen calls at a time, and a finer ratio grid over part of the range. In the C interface I tried traps, rounding modes, flush to zero, a small stack, `longjmp`, `roots_TRY` under memory limits, and leaks, and found nothing wrong.

I found two bugs, and each loses a root with no warning. The range is [0, 10] with 11 even grid points, the tolerance 1e-9 and the budget ample, unless given. The formulas were compiled without fused multiply-add. The two bugs above are still open.

### Bugs
**1. A root on a grid point can hide a plain crossing in the step beside it.**
- **Input:** `x*x - 9.7*x + 23.5`, with a resolution of 1e-14.
- **Right answer:** crossings at 4.7 and 5. The formula falls to -0.0225 between them, and its noise is under 1e-14, far below the tolerance. Both are found with a resolution of 1e-13 or 1e-15, or with 12 grid points. README.md says that too fine a resolution gains nothing and can cost calls, but not that it loses roots.
- **What it did:** after 13 calls it reported one `touch` at 5, and nothing unfinished. So one root is lost, and the other has the wrong kind.
- **With other resolutions:** `x*x - 17.8*x + 79.2` loses its root at 8.8 with a resolution of 0. In single precision, `y*y - 9.4f*y + 22` loses its root at 4.4 with a resolution of 1e-6 and a tolerance of 1e-4.
- **How often:** with 101 grid points and a resolution of 1e-14, it's 106 of 1,782 such quadratics that have one root at a tenth and the other at a nearby hundredth. I also gave `(x - a) * (x - b)` random noise of up to 1e-7, as a solver might, with a tolerance of 1e-6 and a resolution of 1e-8. With a on the grid and b from 0.1 to 0.9 away, b was lost in 185 of 2,000.

**2. A corner that touches zero can vanish if the formula rounds its input or its output.**
- **Input:** `fabsf((float)x - 1.02f)`, with a resolution of 1e-6.
- **Right answer:** a touch at 1.02, where the formula is exactly zero over a width of 1e-7. The grid shows the dip, and README.md only excuses a touch that no double brings within tolerance. With 1.03f it's found.
- **What it did:** it followed the dip down to 1.2e-7, and stopped after 31 calls with an empty report. Handing the samples back makes no call.
- **With rounded output,** as when it's read from another program's print: `round(1000 * fabs(x - 1.01)) / 1000` gives an empty report after 21 calls, though it's zero from 1.0095 to 1.0105.
- **How often:** of the 799 places from 1.01 to 8.99, the first formula loses 74 and the second 63. It's about the same at each resolution that I tried, from 1e-8 to 1. A corner that's ten times steeper on one side loses 480.
- **README.md's advice on the tolerance doesn't cure it.** `round(1000 * fmax(1.004 - x, 10 * (x - 1.004))) / 1000` gives an empty report with a tolerance of 0.002, which is four times its rounding error. About one place in seven does.

### More gaps, for the owner to decide
- **A stretch of zeros costs another call for each grid step in it,** which README.md's table for the budget leaves out. `fmax(0, x - 9)` with 1,000 grid points takes 1,919 calls.
- **Two double roots can be found as one, even over a step apart.** `(x - 4)^2 * (x - 5.3)^2` gives only the touch at 4. README.md covers it, since the other leaves no dip in the samples.
- **A root at an edge can be missed if the formula is only defined within a resolution of the range's end.** `sqrt(1e-7 - x)`, with a resolution of 1e-6, gives only an undefined stretch, though it's exactly zero at 1e-7.
