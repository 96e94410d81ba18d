# roots

This is a library for C programs. It searches a range for the inputs at which your formula is zero, and it's meant for a formula that's slow to call and sometimes undefined. It samples the range on a grid, looks closer at suspicious dips, and narrows each sign change with Brent's method. It returns the roots, the suspected jumps and blowups, and the stretches that it couldn't examine, each with the samples that support it.

It's proved that each root is an input at which your formula came within your tolerance of zero. It's also proved that the formula is never called twice with one input, outside your range or beyond your budget. How well the search finds what lies between its grid points is only tested, and it [can miss a root](#what-it-doesnt-find). The last sections say in full [what's proved](#whats-proved) and [what's only tested](#whats-only-tested).

## A first search
You need `stet` and a C compiler. Put this in example.c, in the folder that has roots.stet. It finds where log(x) equals 1. A formula returns NaN wherever it fails, as `log` does below zero.
```c
#include <math.h>
#include <stdio.h>
#include "roots.h"

static double formula(void *context, double x) { return log(x) - *(double *)context; }

int main(void) {
  double target = 1;
  roots_Request request = {
    .low = -1, .high = 5,
    .tolerance = 1e-9,   // A value this close to zero counts as zero.
    .resolution = 1e-6,  // Locate each finding this closely in x.
    .grid_points = 20,   // Sample this many inputs first.
    .budget = 100,       // Make at most this many calls in all.
  };

  roots_ReportOrBadRequest result = roots_search(&request, formula, &target);
  if (result.kind == roots_ReportOrBadRequest_failed) return 1;  // result.failed says why.

  roots_Report report = result.ok;
  for (size_t i = 0; i < report.roots.size; i++) printf("root at %.5f\n", report.roots.data[i].x);
  printf("%zu suspects, %zu unexamined\n", report.suspects.size, report.unexamined.size);
  roots_drop_Report(&report);
}
```
Then build the library and the example, and run it. **Expect the first command to take three or four minutes** on four cores, since it proves the library's claims and runs its tests before it builds anything. It prints its progress, and a line that says "still trying" is no fault.
```sh
stet release roots.stet --lib c -o out
cc -O2 -iquote out example.c out/roots_rt.c out/libroots.a -pthread -lm -o example
./example
```
```text
root at 2.71828
0 suspects, 1 unexamined
```
The unexamined stretch is the one below zero, where the formula failed.

To try the library without that wait, write `stet build` in place of `stet release`. That takes seconds, but it proves and tests nothing, so ship what `stet release` makes.

## Reading the report
A report has three lists of findings, each in order of x. The header out/roots.h documents each field, and hosts/c/waveguide.c is a caller that prints all three lists.

| List | Kind | What it means |
|-|-|-|
| `roots` | `crossing` | The value at `x` is within tolerance, and the sign changes there. |
| | `touch` | It's within tolerance, and no change of sign was seen, as at a double root. |
| | `flat` | It stays within tolerance over a stretch. |
| `suspects` | `jump` | The sign changes, but the values level off outside the tolerance. |
| | `blowup` | The values grow toward a sign change, or are infinite. |
| `unexamined` | `undefined` | The formula failed there. |
| | `unfinished_sign_change`, `unfinished_dip`, `unfinished_gap` | The budget ran out, or you stopped the search. Going on may find more there. |

Each finding's `evidence` has the `low` and `high` inputs that enclose it, and its `samples`. The report's own `samples` are all of the calls, with any known samples in the range.

## Choosing the request
- **Grid.** Make it finer than the formula's features. Anything between two grid points that leaves no sign change or dip in the samples is missed, and three roots in one step may be found as one.
- **Resolution.** Keep it under 1/50 of the width of the formula's sharpest bend. Otherwise a steep root, a jump and a blowup may be taken for each other. One that's coarser than 1/256 of a grid step is sharpened to that. A resolution that's finer than the formula's own rounding gains nothing, and can cost thousands of calls near a pole.
- **Tolerance.** Keep it at least twice the formula's own noise, or one root becomes a cluster of roots and tiny jumps, which can take the whole budget. Even then, noise now and again adds a `touch` beside a root, where the values flicker in and out of tolerance.
- **Budget.** It has to cover the grid. Beyond that, allow about 7 calls for each simple root, and up to 80 for any other root, jump, pole or edge. A stretch of zeros or of noise costs more, as [the table of calls](#how-many-calls-to-allow) shows. If the budget runs out, the report says what's unfinished, and you can [go on from there](#going-on-from-known-samples).

## What it doesn't find
- **Two zeros that are close together** are one root if they're less than 0.7 of a grid step apart and the formula stays within tolerance between them, since rounding makes a double root look just like that. The evidence encloses both, and a smaller tolerance separates them.
- **A crossing right beside another root** can be missed if it's within the resolution of that root, or if the formula gets no more than 16 tolerances from zero between them. Otherwise a root on a grid point doesn't hide it, so long as the noise is under half the tolerance. But a `flat` root can take in a crossing beside it, if a sample lands on that crossing before any falls between them.
- **A jump or a pole where the sign stays the same,** as in `1 / (x - 4.3)^2`, isn't looked for. It's only reported if a sample there is infinite.
- **A touch that no double brings within tolerance** leaves no finding, as with `sqrt(2 - x*x)` at its edge and a tolerance of 1e-9, or `sin(x)^2` and a tolerance of 0. A crossing like that is a jump. A root at an edge can also be missed if just one double is within tolerance and the formula rounds its input, as `sqrt(log(x / a))` does.
- **A root inside an undefined stretch** is missed, since only the grid's calls are made there. So is one at an edge if the formula is only defined within a resolution of the range's end, as `sqrt(1e-7 - x)` is on [0, 10] with a resolution of 1e-6.
- **A touch between stairs that are tilted or uneven.** A formula that rounds its input or output moves by stairs, and a corner is followed down them to zero. Samples count as one stair if their values agree to one part in 10,000. If other terms tilt a stair by more than that, the touch can be missed, and the stairs can take the whole budget. It can also be missed if the stair at zero is narrower than a quarter of the span of the tied samples beside or around it. That can't happen at a corner, but can at the cusp of a rounded `sqrt(fabs(x))`.
- **A stretch that's zero but for rounding** may come out as many roots, one for each chance zero or sign change, and not as one flat one. A finer grid gives more of them. With 1,000 grid points on [0, 10], `sin(x)^2 + cos(x)^2 - 1` has about 360.
- **A root that's steeper than the resolution can show** may be given up as a jump or a blowup, since a suspect isn't narrowed past the resolution to be sure of it.

## How many calls to allow
Beyond the grid, allow these calls for each feature. They're for a resolution of 1e-8 grid steps and the formulas in tests/costs.tests. A resolution of 1e-4 steps saves over a third on a triple root, a jump, a pole or an edge. It saves nothing on a simple root, which still has to come within tolerance. On a ratio grid with a point or more to each decade, allow six calls more than the worst.

| Feature | Calls on average | At worst |
|-|-|-|
| Simple root | 5 to 6 | 7 |
| Double root | 8 to 16 | 19 |
| Two roots, from 0.1 to 0.0001 of a step apart | 23 to 54 | 60 |
| Sharp, lopsided corner that touches zero, rounded or not | 57 to 63 | 70 |
| Triple root | 77 | 80 |
| Jump | 29 to 42 | 55 |
| Pole | 34 to 44 | 55 |
| Edge of an undefined stretch | 27 to 30 | 35 |
| Root at such an edge, as of a square root | 62 | 70 |
| Stretch of zeros, or of values of one sign within tolerance, **for each grid step** that it meets | 1 | 1 |
| Edge of such a stretch | 27 | 35 |
| Noisy near miss, **for each grid step** that it meets | 50 to 1,000 | 2,500 |

Two of these grow with the grid, and can outweigh all the rest.
- **A stretch of zeros.** `fmax(0, x - 9)` on [0, 10] with 1,000 grid points is zero over 900 steps and has one edge, so allow 1,000 + 900 + 35 calls. If noise flips the sign within a stretch, each flip that's seen is narrowed as a jump is.
- **A noisy near miss** is wherever the formula is outside the tolerance by less than 200 times its own noise. Each ripple there is a dip that might reach zero, and a tolerance of twice the noise doesn't prevent that. `0.01 + (x - 1.3)^2 + 0.001 * sin(1e9 * x)` with a tolerance of 0.002 is such a miss from 0.86 to 1.74. With 50 grid points on [0, 3] that meets 15 steps, so allow 50 + 15 × 2,500 calls. It takes about 2,400, and a level stretch costs the most. A coarser grid costs less, and a tolerance that takes in the whole miss makes it a root.

## Spacing the grid by ratio
The grid is even unless you ask otherwise. If the input runs over several decades, as a concentration or a frequency does, an even grid puts nearly all of its points in the top one. A ratio grid gives each decade the same share.
```c
roots_Request request = {
  .low = 1e-9, .high = 1, .tolerance = 1e-9, .resolution = 1e-15, .grid_points = 50, .budget = 500,
  .spacing = roots_Spacing_ratio,
};
```
Of n points, number i, from 0, is then low × (high / low)^(i / (n − 1)), but for rounding. It works with known samples and with stopping. To make it finer, use 2n − 1 points, and only the n − 1 new ones cost calls.

- **`low` has to be above zero,** or the request is refused as `low_not_positive`. To search negative inputs, negate them in your formula.
- **The resolution, the samples and the findings stay in the input's own units.** There's one resolution for the whole range, so choose it for the lowest decade that you care about. A jump, a pole or an edge then takes three or four more calls for each decade above that.
- **A grid step,** wherever this page speaks of one, is the gap between the grid points around that place. A stretch that meets several steps goes by the lowest. A resolution that's coarser than 1/256 of that step is sharpened to it.
- **Give each decade a point or more.** Only the grid goes by ratio, and the narrowing doesn't. In wider steps a finding can take hundreds of calls, and with a coarse resolution a root near a step's lower end may be given up as a jump or a blowup.
- **The tolerance is the same in every decade.** A formula that fades toward one end, as `x * x` does, has a root wherever it's within tolerance.
- **Initialize the whole request.** Any initializer that leaves out `spacing`, even `= {0}`, gets the even grid. If you assign fields one by one to an uninitialized request, set `spacing` too, since a value that isn't a `roots_Spacing` aborts the process.

## Going on from known samples
`roots_search_from` also takes samples that you already have, from reports or your own records, and never calls the formula at their inputs. Use it when the budget has run out, or for a finer grid, a tighter tolerance or another range. With no known samples, it makes the same calls and findings as `roots_search`. **Known samples are trusted, so they must come from the same formula,** with the same parameters.

This is hosts/c/go_on.c, which is built like the first example.
```c
// Goes on with a search that has run out of budget, until nothing is unfinished.
#include <math.h>
#include <stdio.h>

#include "roots.h"

static double formula(void *context, double x) { return tan(x) - *(double *)context * x; }

static bool is_finished(roots_Report report) {
  for (size_t i = 0; i < report.unexamined.size; i++) {
    if (report.unexamined.data[i].kind != roots_StretchKind_undefined) return false;
  }
  return true;
}

int main(void) {
  double slope = 1;
  roots_Request request = {
    .low = 0, .high = 15, .tolerance = 1e-9, .resolution = 1e-8, .grid_points = 60, .budget = 80,
  };

  roots_ReportOrBadRequest first = roots_search(&request, formula, &slope);
  if (first.kind == roots_ReportOrBadRequest_failed) return 1;

  roots_Report report = first.ok;
  while (!is_finished(report)) {
    roots_ProgressOrBadRequest next = roots_search_from(&request, report.samples, formula, &slope);
    if (next.kind == roots_ProgressOrBadRequest_failed) return 1;

    printf("%zu known, %d new\n", report.samples.size, (int)next.ok.new_calls);
    roots_drop_Report(&report);
    report = next.ok.outcome.report;  // A search that isn't stopped always has one.
  }

  printf("%zu roots, %zu suspects\n", report.roots.size, report.suspects.size);
  roots_drop_Report(&report);
}
```
```text
80 known, 80 new
160 known, 80 new
240 known, 31 new
5 roots, 5 suspects
```
- **The samples** may be in any order, and their values may be NaN or infinite. For an array of your own, pass `(roots_SampleList){.data = array, .size = count}`. The list is only read, and is still yours to free.
- **Those outside the range** are ignored, and aren't in the report. The rest count as the formula's answers: they lead the search, support findings and are among the report's samples.
- **An input that's given twice** with equal values, or two failures, counts once. With different values in the range, the request is refused as `conflicting_samples`. Any input that isn't finite is refused as `bad_known_input`.
- **A grid point is known,** and gets no call, if a known input equals it. One that isn't an end is also known if a known input in the range is within 1e-15 × (|low| + |high|) of it, or on a ratio grid, within 2e-15 × the point.
- **Inputs that differ only by rounding** don't hide a dip, whether they're known or new, and however their values tie or are ordered. Samples count as such *twins* if they're within 1/256 of the gap beside them, which on the grid is 1/256 of a step. All of them stay in the report and its evidence. If the search ends before it has followed the dip, the gaps beside them are unfinished.
- **Save samples with all 17 digits,** as `%.17g` does. Rounded ones can cost the grid again, conflict, or show false jumps beside a root. If a root lies within the rounding of a saved input, it or a close neighbor can be missed.
- **The budget** counts new calls only, and has to cover the grid points that aren't known. If they all are, a budget of zero just judges the samples under this request.
- **Each search starts its narrowing afresh,** so give it a dozen calls or more. With one call at a time, a sign change can take thousands.

## Stopping a search
`roots_search_from_while(&request, known, formula, context, go_on, go_on_context)` is the same, but calls your `bool go_on(void *context)` just before each call of the formula, and at no other time. Once that returns false, the search neither calls nor asks again, and `is_stopped` is set in its result. `go_on` can't be NULL, so use `roots_search_from` if you don't need it. Check the result's `outcome.kind` before you read it.

| `outcome.kind` | When | What you get |
|-|-|-|
| `roots_Outcome_report` | The grid is complete, as it always is without a stop. | `outcome.report`. After a stop, it's the report of a budget that ran out there. |
| `roots_Outcome_grid_incomplete` | You stopped it sooner. | No report, since an empty one would read as "no roots". `outcome.grid_incomplete` has the known samples in range and the new ones, in order, ready to hand in again. |

`roots_drop_Progress` frees either.

## Threads and memory
The library keeps no state, so several threads may search at once, and a formula may run a search of its own. The formula is called on the caller's thread, in the processor's default floating-point mode.

A search takes about 80 bytes for each call. Running out of memory aborts the process, unless the search is inside `roots_TRY`, which out/roots_rt.h explains.

## The search's own time
Apart from your formula, the search usually takes about half a microsecond for each call, and its time grows about in step with its samples. These cases take more.

| Case | Time |
|-|-|
| Noise, a chain of leads that each show only the next, or a root at x = 0 with a tolerance of zero | Up to about 10 microseconds for each call |
| A million known samples | About a third of a second |
| A million known samples that are all twins, as those of a close look are in a wide range | Up to about a second |
| A grid point that repeats another, in a tiny range | About 10 nanoseconds |
| Checking a budget that's less than `grid_points`, if some samples are known | About 10 nanoseconds for each grid point that's known or that the budget covers |
| A ratio grid | About 0.15 microseconds more for each point, in that check too |
| A ratio grid of a million points | About a microsecond more for each call, or up to 10 where the formula stays within tolerance |

## What's proved
These hold whatever the formula returns. They're the claims in roots.stet, whose terms are in src/promises.stet, src/grid.stet and src/known.stet.

**The calls of `search`**
- No input is evaluated twice or outside the range, and the calls never exceed the budget.
- Both ends of the range are sampled. So is each point of an even grid, to within 1e-14 × (|low| + |high|) + 1e-30, for a range within ±1e40 and up to 1e12 points. Where a ratio grid's inner points lie is only tested.
- The report's samples are just the calls that were made.
- A request is refused exactly when its range isn't finite and in order, its tolerance or resolution is negative or not finite, it has fewer than two grid points, it asks for a ratio grid and `low` isn't above zero, or its budget doesn't cover the grid. A refusal makes no call.
- The search ends if the formula does, and it doesn't panic.

**The calls of `search_from_while` and `search_from`,** which is the same search with no stop
- No input is evaluated twice, outside the range or where a sample was handed in. `new_calls` is the number of calls, which never exceeds the budget.
- However it ends, its samples have every call and every known sample in the range, once each and in order, and nothing else.
- `go_on` is asked once before each call, and once more only if it says stop. After that there's no call and no asking. `is_stopped` says whether it did.
- There's a report exactly when each grid point is known or sampled, and only a stop leaves it without one. That report keeps all the promises below, over known and new samples together.
- A request is refused exactly when its range, tolerance, resolution, grid or spacing would be refused by `search`, a known input isn't finite, two known values in the range conflict, or the budget is less than the number of grid points that aren't known. A refusal neither calls nor asks.
- It ends if the callbacks do, and it doesn't panic.

**Each finding has grounds.** Its `low` and `high` were both tried, and it shows every sample from one to the other, in order, and none that's made up.
- A root's `x` lies from `low` to `high`, and its value is what the formula gave there. That value is within tolerance, and so is every one strictly between the ends. The ends have opposite signs in a crossing, and don't in a touch. A flat root has samples within tolerance that are over 0.7 of a grid step apart. On a ratio grid, that's the step in which the first of them lies.
- A jump is a sign change between two finite neighbors, neither of them within tolerance. A blowup is the same, or else has an infinity, and nothing but infinities between its ends.
- An undefined stretch has a failure, and nothing but failures between its ends.
- An unfinished sign change is one between two finite neighbors, and an unfinished gap is some other pair of neighbors. An unfinished dip is one sample and at most its two neighbors, of which any that's finite has the same sign and is further from zero.

**No zero, sign change, infinity or failure in the samples is hushed up,** even if the budget ran out or the search was stopped.
- Each exact zero lies in a root, each infinity in a blowup and each NaN in an undefined stretch.
- Each run of samples within tolerance has a root in it. The root's evidence may cover only part of the run.
- Each sign change between neighboring samples lies in a finding. That's a blowup if either value is infinite, or else a root if either is within tolerance, or else a suspect or an unfinished stretch.

**The work gets done.**
- Each sign change between neighboring samples is narrowed to the resolution, or until it can't be halved, or else it's reported as unfinished. So is each edge of a run of failures or infinities.
- That doesn't bound a root's evidence. A crossing's `low` and `high` can be much further apart than the resolution, as when `x` is an exact zero and the samples beside it are within tolerance.
- Nothing is reported as unfinished unless the whole budget was spent or the search was stopped. It isn't proved that the search needed those calls, or how long it takes over them.
- The samples and the roots are in strict order of `x`. The suspects and the stretches are in order of `low`.

The claims count the calls of `call_formula` and `ask` in src/calls.stet. The callbacks are only passed on to those, which you can see by reading roots.stet, src/rounds.stet and src/pursuit.stet, and which the tests' own logs of the calls check. The proofs stop at the C interface.

## What's only tested
Tests check each of these, but no proof covers them.
- That the search finds what's between its grid points: which dips it follows and which it takes for noise, how closely it locates a touch, and that it follows a steep root past the resolution.
- That a dip which the search had no calls left for is reported as unfinished. So the proofs don't say that a report with nothing unfinished has followed every dip.
- That a long stretch of zeros is called flat, and when zeros with only values within tolerance between them count as separate roots.
- That noise at a root doesn't hide a crossing beside it, and that rounding doesn't hide a corner.
- That twins don't hide a dip, and how close samples have to be to count as twins.
- That a root isn't given up as a jump or a blowup, which of those two a suspect is called, and that a suspect shows three more samples on each side, or as many as it takes to show a blowup.
- That a run of failures or infinities is one finding, and that no call is spent inside an undefined stretch.
- The numbers of calls in the table above, but for the last three rows' averages, which were measured by hand, and the order in which the leads get them.
- That the samples of a report with nothing unfinished, handed back with the same request, make no call and give the same findings.
- That a stopped search's report is the one that its samples give with a budget of zero.
- How close a known input has to be to stand in for a grid point, and that a known grid point gets no call for the grid.
- That a ratio grid's points follow the formula above, that each decade gets its share, and that two such grids share the points that they should. The proofs take those points as the library works them out.
- That a coarse resolution is sharpened to 1/256 of the step around each place.
- That the search's own time grows in step with its samples, which hosts/c/growth.c times.
- An even grid's spacing in a huge or a tiny range, that a gap can be halved unless its ends are neighboring doubles, and which reason a refusal gives.

The tests use known formulas, generated ones with planted features, and ones that answer at random. hosts/c/tests.c covers the C interface, threads, a million grid points with each spacing, a million known samples and a million twins. test/readme.sh runs the first example from this page, and slow/fresh_clone.sh does so with `stet release`. The time and memory for each call were measured by hand.
