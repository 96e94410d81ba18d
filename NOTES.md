# Notes

## Open questions
None.

## Rules that must always hold
The known samples that I hand in count as my formula's answers in each of these, if they're in my range.

1. Whatever is called a root is an input at which my formula really gave a value within my tolerance of zero.
2. My formula is never called outside my range, twice with the same input, or at an input that I handed in.
3. My formula is never called more often than my budget allows. The budget counts new calls only.
4. I'm asked whether to go on just before each call, and at no other time. Once I say stop, there's no more calling or asking.
5. No sample in my range, known or new, is lost, however the search ends. My own list is left unchanged.
6. Nothing that the search saw is hushed up. Each sign change, zero, infinity and failure is in some finding, and each value within tolerance is in a band that has a root, even if the budget ran out or I stopped the search.
7. The samples in a finding are my formula's own answers, with none left out, and they bear out its kind. Each list in the report is in order of x.
8. In a report, each grid point is known or sampled, with both ends of my range. If I stop the search before that, there's no report.
9. A ratio grid gives each decade of my range the same share of its points, but for rounding.
10. Each sign change is narrowed to my resolution or reported as unfinished, and nothing is left unfinished while there's budget to spend, unless I stopped the search.
11. If a report has nothing unfinished, handing its samples back with the same request makes no call and gives the same findings.
12. Samples whose inputs differ only by rounding don't hide a dip that would be followed with just one of them there, however their values tie or are ordered. If the budget runs out or I stop, it's reported as unfinished.
13. A root on a grid point doesn't hide a plain crossing in the step beside it, at any resolution, if my formula's noise is under half of my tolerance. README.md says which crossings aren't plain.
14. Rounding in my formula doesn't lose the root of a corner whose dip the grid shows, or spend my budget on a root that's already found, within the limits that README.md gives.
15. The search ends, and doesn't crash my program, whatever my formula returns. Its own time grows about in step with its samples, known and new, and never as their square.

## Other rules
These are the ones that neither SPEC.md nor README.md gives.

### The request and the grid
- A request is refused for the first of these: its range, tolerance, resolution or grid, a ratio grid whose lower end isn't above zero, a known input that isn't finite, different values for one known input in the range, and its budget.
- 0.0 and -0.0 are the same input, and of known samples that count once, the first is kept.
- The range may be a single point. Grid points that rounding makes the same share one call, but the budget has to cover each of them.
- Only a known input can stand in for a grid point that it doesn't equal. On a ratio grid, a stretch that begins at a grid point, or at an input that could stand in for it, goes by the step above that point.
- A resolution of zero means neighboring doubles. That can take over 1,000 calls for a finding at x = 0, and so can a tolerance of zero.

### Where the calls go
- Sign changes get calls first, then dips, then single probes, then edges. Each gets 12 calls in the first round and twice as many in each later one, as far as the budget goes, so poles don't starve roots.
- After a round with under one call for each 256 samples, the next only looks for leads near those calls, if there are any. That can cost a few more calls beside a cluster of over 48 twins. The report always goes by all the samples.
- A search that's stopped or out of budget reports the samples that it has, though a smaller budget might have picked others. A sample within tolerance is still a root, and what's unfinished around it is reported as well.

### Roots, jumps and blowups
- A sign change, a dip or an edge is followed past the resolution while its values are still heading for zero. Twins count as one sample in judging that, and for a dip, so do the samples on one stair.
- Any other sign change is only judged once each side has a sample within four of its widths, or ends at some other finding. Until then it's unfinished.
- Values that grow more slowly than one over a fifth root, as a logarithm's do, count as level. So a sign change there is usually a jump.
- A pole is still a blowup if the formula rounds its input, as in single precision, so that it climbs by stairs narrower than 1/256 of a grid step. Such a pole may be called a jump if it's weak or on one side only.
- An infinity has a sign, so a zero between a negative value and a positive infinity is a `crossing`. A failure has none, so a sign change across an undefined stretch isn't a root, and a pole at which the formula gave NaN is reported as undefined.
- Where the samples stay within tolerance and have an exact zero or a sign change, only those are reported as roots. A `touch`, or the edge of a stretch of zeros, is only located to somewhere in that band, which may be wider than the resolution.

### Dips, twins and noise
- A dip is followed if it could reach zero at 100 times the slope that its samples show. One that stays clear of zero isn't reported.
- Two kinds of dip aren't followed if they're narrower than 1/256 of a grid step. One is at the end of a tilted stair that leads down to another. The other is a ripple of noise, which no more than the tolerance parts from a lower sample and three other dips.
- Where a dip's lowest samples are on one stair, each gap among or beside them that could reach zero is probed until it's a quarter of their span. So a plateau that's under four steps wide costs a few calls. It's taken for noise if the samples within 1/256 of a step of it turn back down twice.
- Twins whose values differ in sign, or of which just one is zero, infinite or a failure, also have to be within a quarter of the resolution or 1e-15 × |x|. Further apart they're believed, since the search makes such pairs to check a root.
- Until a dip comes within tolerance, the gaps beside twins at its bottom get one call in each round, as single probes do. A gap whose ends are both within tolerance gets none on the twins' account.
- The sign of a value within half the tolerance isn't trusted. A gap from such a value to one outside the tolerance is probed, unless it's within the resolution or the formula would rise by no more than 16 tolerances across it. A crossing between two grid points is spared this, since only a third root in its step could hide there.
- An exact zero gets a call right beside it, unless two other zeros are closer behind it than the gap in front is wide. Then that gap is halved, as at the edge of a stretch of zeros.
