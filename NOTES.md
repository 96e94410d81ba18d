# Notes

## Open questions
None.

## Rules that must always hold
The known samples that I hand in count as my formula's answers in each of these, if they're in my range.

1. Whatever is called a root is an input at which my formula really gave a value within my tolerance of zero.
2. My formula is never called twice with the same input, or at an input that I handed in.
3. My formula is never called outside my range.
4. My formula is never called more often than my budget allows. The budget counts new calls only.
5. Nothing that the search saw is hushed up. Each sign change, zero, infinity and failure is in some finding, and each value within tolerance is in a band that has a root, even if the budget ran out or I stopped the search.
6. The samples in a finding are my formula's own answers, with none left out, and they bear out its kind.
7. The search ends, and doesn't crash my program, whatever my formula returns.
8. In a report, each grid point is known or sampled, with both ends of my range. If I stop the search before that, there's no report.
9. Each sign change is narrowed to my resolution or reported as unfinished, and nothing is left unfinished while there's budget to spend, unless I stopped the search.
10. Each list in the report is in order of x.
11. No sample in my range, known or new, is lost, however the search ends. My own list is left unchanged.
12. If a report has nothing unfinished, handing its samples back with the same request makes no call and gives the same findings.
13. I'm asked whether to go on just before each call, and at no other time. Once I say stop, there's no more calling or asking.
14. With no known samples and no stop, the calls and findings are those of `search`.
15. Samples whose inputs differ only by rounding don't hide a dip that would be followed with just one of them there, however their values tie or are ordered. If the budget runs out or I stop, it's reported as unfinished.
16. A ratio grid gives each decade of my range the same share of its points, but for rounding.
17. The grid is even unless I ask otherwise.
18. A root on a grid point doesn't hide a plain crossing in the step beside it, at any resolution, if my formula's noise is under half of my tolerance. README.md says which crossings aren't plain.
19. Rounding in my formula doesn't lose the root of a corner whose dip the grid shows, or spend my budget on a root that's already found, within the limits that README.md gives.
20. The search's own time grows about in step with its samples, known and new, and never as their square.

## Other rules
- A formula fails by returning NaN, as C's own functions do. An infinite value is a blowup, and not a failure.
- The tolerance is on the formula's value. The caller also gives a `resolution`, which says how closely to locate the input.
- Two close zeros are one root if they're less than 0.7 of a grid step apart and the formula stays within tolerance between them. The root's evidence encloses both, and a smaller tolerance separates them.
- A budget that's less than the number of grid points that aren't known is refused before any call, so it may be zero. Points that rounding makes the same each count. The grid is never thinned to fit it.
- Jumps and poles where the sign stays the same aren't looked for. One is only reported if a sample there is infinite.
- A touch that no double brings within tolerance leaves no finding.
- A stretch that's zero but for rounding may come out as several roots, one for each chance zero or sign change.
- A suspect isn't narrowed past the resolution to be sure of it, so a root that's steeper than the resolution can show may be given up as a jump or a blowup.
- 0.0 and -0.0 are the same input. The range may be a single point.
- A resolution that's coarser than 1/256 of a grid step is sharpened to that. Zero means neighboring doubles, which can take over 1,000 calls for a finding at x = 0. So can a tolerance of zero.
- The search goes past the resolution while the values are still heading for zero, so that a steep root isn't called a jump. A root, a jump and a pole are told apart if the formula's bend there is 50 resolutions wide or more. In a narrower one, they may be taken for each other.
- A sign change whose values aren't heading for zero is only judged once each side has a sample within four of its widths, or ends at some other finding. Until then it's unfinished.
- A pole is still a blowup if the formula rounds its input, as in single precision, so that it climbs by stairs narrower than 1/256 of a grid step. Such a pole may be called a jump if it's weak or on one side only.
- Values that grow more slowly than one over a fifth root, as a logarithm's do, count as level. So a sign change there is usually a jump.
- A crossing that no double brings within tolerance is a jump, not a root.
- An infinity has a sign, so a zero between a negative value and a positive infinity is a `crossing`.
- A `touch` is only located to somewhere in the band where the formula is within tolerance, which may be wider than the resolution. So is the edge of a stretch of zeros.
- A dip is followed if it could reach zero at 100 times the slope that its samples show. One that stays clear of zero isn't reported.
- Where a dip's lowest samples are on one stair, each gap among or beside them that could reach zero is probed until it's a quarter of their span. So a plateau that's under four steps wide costs a few calls. It's taken for noise if the samples within 1/256 of a step of it turn back down twice.
- A dip at one end of a tilted stair isn't followed if the stair is narrower than 1/256 of a grid step, and leads down to another.
- A dip that's narrower than 1/256 of a grid step is taken for noise, and isn't followed, if no more than the tolerance parts it from a lower sample and three other dips.
- Where the samples stay within tolerance and have an exact zero or a sign change, only those are reported as roots.
- No calls are spent inside an undefined stretch, except for the grid's. A sign change across one isn't a root, and a pole at which the formula gave NaN is reported as undefined.
- Sign changes get calls first, then dips, then single probes, then edges. Each gets 12 calls in the first round and twice as many in each later one, as far as the budget goes, so poles don't starve roots.
- If the budget runs out, a sample within tolerance is still a root, and what's unfinished around it is reported as well.
- A known sample is trusted even if its input was rounded, so a root within that rounding, or a close neighbor, can be missed. README.md's warning is enough.
- On a ratio grid, a stretch that begins at a grid point, or at an input that could stand in for it, goes by the step above that point.
- Of known samples that count once, the first is kept.
- A request is refused for the first of these: its range, tolerance, resolution or grid, a ratio grid whose lower end isn't above zero, a known input that isn't finite, different values for one known input in the range, and its budget.
- Only a known input can stand in for a grid point that it doesn't equal. A new call never does.
- A stop gives the report of the samples that it has, though a smaller budget might have picked others.
- Twins whose values differ in sign, or of which just one is zero, infinite or a failure, also have to be within a quarter of the resolution or 1e-15 × |x|. Further apart they're believed, since the search makes such pairs to check a root.
- Until a dip comes within tolerance, the gaps beside twins at its bottom get one call in each round, as single probes do. A gap whose ends are both within tolerance gets none on the twins' account.
- The sign of a value within half the tolerance isn't trusted. A gap from such a value to one outside the tolerance is probed, unless it's within the resolution or the formula would rise by no more than 16 tolerances across it. A crossing between two grid points is spared this, since only a third root in its step could hide there.
- An exact zero gets a call right beside it, unless two other zeros are closer behind it than the gap in front is wide. Then that gap is halved, as at the edge of a stretch of zeros.
- After a round with under one call for each 256 samples, the next only looks for leads near those calls, if there are any. That can cost a few more calls beside a cluster of over 48 twins. The report always goes by all the samples.
- A caller initializes the whole request. A `spacing` that was never set can abort the call, and README.md's warning is enough.
- Twins count as one sample in judging whether to narrow a dip, a sign change or an edge past the resolution. For a dip, so do the samples on one stair.
