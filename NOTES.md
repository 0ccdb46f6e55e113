# Notes

## Open questions about the spec
Should a caller be able to cite every theorem in src/theorems.stet? Today it can cite only the one about cycles. The other three are proved here, but not when a caller proves them again, since nothing says that their lists and numbers fit the code's types. For the same reason, a caller can't prove `has_included_outcomes` from an analysis. Mending the theorems would add to what they require. A program that doesn't rely on these is unaffected.

## Rules that must always hold
1. No schedule breaks a blackout or a run limit, and a staggered start never reverts.
2. Linked sites have the same treatment in every period of every draw.
3. A period counts as clean only when it and its whole lookback had one treatment.
4. An exposure chance is exactly the share of draws in which that period is clean under that treatment.
5. A period that could never be clean under both treatments is listed as excluded, and its outcome moves nothing in an estimate or an analysis. An unclean period's outcome never moves the adjusted effect.
6. Each clean outcome is weighted by one over its chance, and a missing one is never guessed.
7. If the treatment does nothing, then of the trials that get an analysis, at most a share x get a p-value of x or less, for any x. With redraws, that's on average over seeds.
8. Adding a constant to all of one site's outcomes, or to all that share a period's level, changes the analysis only by rounding. In a staggered trial, that holds for any one period, whatever the cycle.
9. A program that uses the package as README.md says can be proved and released.

## Other rules that a user would notice
### Plans and draws
- A plan is refused if it lists a site twice, or has a blackout that reaches outside the trial or names an unknown site. Site names are compared exactly.
- A link with fewer than two sites, an unknown site or no schedule is refused by its position in the plan's list, counted from 0. A site that's named twice, in one link or in two, is refused by name.
- Sites are on control before the trial, as far as switching goes, so a `:no_switching` blackout that covers period 0 keeps them there.
- A link's draw depends on the position of whichever of its sites comes first in the plan.
- Only a seed's low 64 bits count, in a draw or an analysis. A kept seed has to give the same answers in later versions.
- If linked sites differ, the check, the estimate and the analysis name the link's first site, the first of its others that differs from it, and the first period in which those two do. If a site's schedule also breaks that site's own rules, that's reported instead.

### Clean periods and the estimate
- What came before the first period is unknown, so a period whose lookback reaches back before the trial is never clean.
- A period is included however small its chances are, so long as neither is 0.
- An outcome for an unknown site or period, or a second one for the same period, is refused even if it wouldn't be used. An unused outcome may be NaN.
- Every included period of every site counts equally in the effect, whatever the site's size. One linked site's outcome never stands in for another's.

### The analysis
- A cycle or redraws below 1, or a confidence outside 1 to 99, is refused in any trial. A bad schedule, a bad or missing outcome and a wholly excluded trial get the estimate's failures.
- A cycle that's as long as the trial, or longer, is the same as none.
- A schedule is separable so long as the fit determines the effect, even if it doesn't determine the levels.
- The redraws keep their repeats. They're independent of each other, and of the real schedule even if the same seed drew it.
- Two effects tie, and count toward the p-value, if they're within a bound on their rounding. That's about 1e-15 of the size of the outcomes that they use, levels included. So a site at a level of 1e12 makes effects within about 0.001 of each other tie, which only raises the p-value and widens the interval.
- An effect E is tested by taking from each outcome E times the share of that period and its lookback that was really treated. It's rejected unless its p-value is then strictly above 1 minus the confidence.
- The interval's ends include the allowance for ties, so an effect that's exactly at an end is inside.
- A weight, a sum or an end of the interval that overflows a float, in any compared schedule, is `:too_large`. So is a schedule whose weights total over 1e12 times what tells the effect from the levels.
- Comparing 2^48 schedules or more is `:too_many_redraws`, and any fewer are tried, however long that takes.
