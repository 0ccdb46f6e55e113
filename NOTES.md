# Notes

## Open questions about the spec
None.

## Rules that must always hold
1. No schedule breaks a blackout or a run limit, and a staggered start never reverts.
2. Linked sites have the same treatment in every period of every draw.
3. A period counts as clean only when it and its whole lookback had one treatment.
4. An exposure chance is exactly the share of draws in which that period is clean under that treatment.
5. A period that could never be clean under both treatments is listed as excluded, and its outcome moves nothing in an estimate or an analysis. An unclean period's outcome never moves the adjusted effect.
6. Each clean outcome is weighted by one over its chance, and a missing one is never guessed.
7. If the treatment does nothing, then of the trials that get an analysis, at most a share x get a p-value of x or less, for any x. With redraws, that's on average over seeds.
8. Adding a constant to all of one site's outcomes, or to all that share a period's level, changes the analysis only by rounding. In a staggered trial, that holds for any one period, whatever the cycle.
9. A program that uses the package as README.md says can be proved and released.

## Other rules that a user would notice
### Plans and draws
- Every schedule that keeps a site's rules is equally likely, and each link, and each site that's in none, is drawn on its own. So staggered starts don't come in waves of a fixed size, and two sites may start together.
- A staggered site needn't start. Starting at once and never starting are both schedules, unless a blackout or a run limit rules them out.
- A blackout keeps a site on control, unless its kind is `:no_switching`, which is a change freeze. A staggered site can't revert, so the default kind keeps it on control until its last blackout is over, and excludes every period up to then.
- Run limits cover every run, even the first, the last and one that spans a blackout. A blackout that's longer than the longest control run makes the plan impossible, and it's refused. So is a trial of 30 days in runs of exactly 7.
- A design that will almost never give an estimate is accepted, and a period is included however small its chance.
- Counts are exact however long the trial is, at the cost that README.md gives. An absurd number of periods isn't refused, and runs out of memory.
- A blackout that reaches outside the trial or names an unknown site is refused, and so is a site that's listed twice. Site names are compared exactly.
- Sites are on control before the trial, as far as switching goes, so a `:no_switching` blackout that covers period 0 keeps them there.
- A site's draw depends on its position in the plan, so reordering the sites changes what a seed gives. A kept seed has to go on giving the same schedule.
- Only a seed's low 64 bits count, so seeds that differ by a multiple of 2^64 give the same schedule.

### Links
- A whole link keeps the blackouts of any of its sites, so its schedules are those that keep them all. Its sites' chances and exclusions come from those, and a plan is refused if a link has none. A site can lose periods from the estimate to another site's blackout, and they're listed as excluded.
- A link's draw depends on the position of whichever of its sites comes first in the plan. The order of the links, and of the sites within one, changes no draw and no analysis.
- A site that's in no link draws the same from a seed, however the others are linked.
- A draw gives every site its own entry, in the plan's order. Linked sites keep their own outcomes and levels, each counts as much as any other site, and one's outcome never stands in for another's.
- A link with fewer than two sites, or an unknown one, is refused by its position in the plan's list, counted from 0. A site that's named twice, in one link or in two, is refused by name.
- A schedule in which linked sites differ is refused by the check, the estimate and the analysis. They name the link's first site, the first of its others that differs from it, and the first period in which those two do. If a site's schedule also breaks that site's own rules, that's reported instead.

### Clean periods and the estimate
- What came before the first period is unknown, so a period whose lookback reaches back before the trial is never clean.
- A period "could never receive both treatments" if it has no chance of being *clean* under one of them, since its outcome could then never be weighted.
- The estimate only weights outcomes. Allowing for trends and for sites' levels is the analysis's job.
- An outcome for an unknown site or period, or a second one for the same period, is refused even if it wouldn't be used. An unused outcome may be NaN.
- Every included period of every site counts equally in the effect, whatever the site's size.
- If no included period was clean under one of the treatments, `estimate` fails with `:one_sided`, which holds what `unbiased_effect` would have been.

### The analysis
- The adjusted effect is the least-squares fit of "outcome = the site's level + the period's level + the effect, if treated" to the included, clean periods, each weighted by one over its chance. All sites share the periods' levels. In a back-and-forth trial, so do periods whose numbers differ by a multiple of the cycle.
- In a staggered trial every period has its own level. A cycle of 1 or more gives exactly what no cycle gives, refusals included, and one below 1 is still refused.
- A staggered trial with one site, or with all its sites in one link, is always inseparable. Its plan is accepted, and it gets draws, chances and an estimate.
- A schedule is inseparable if that fit leaves the effect undetermined. The levels needn't be determined.
- If the design allows no more whole-trial schedules than the redraws, each is compared once. Otherwise the real one and that many independent draws are, with repeats kept. All of them keep the links. Inseparable ones are left out.
- The p-value is the share of compared schedules whose own adjusted effect is at least as far from 0 as the real one's. Those that differ only by rounding are ties, and count.
- Two effects tie if they're within a bound on their rounding, which is about 1e-15 of the size of the outcomes that they use, levels included. So a site at a level of 1e12 makes effects within about 0.001 of each other tie, which only raises the p-value and widens the interval.
- An effect E is tested by taking from each outcome E times the share of that period and its lookback that was really treated. The interval is the smallest that holds every E whose p-value is then strictly above 1 minus the confidence. Either end may be infinite.
- Every included period needs a finite outcome, clean or not.
- A cycle or redraws below 1, a confidence outside 1 to 99, an inseparable real schedule and numbers too large to work with are refused. A bad schedule, a bad or missing outcome and a wholly excluded trial get the estimate's failures.
- A weight, a sum or an end of the interval that overflows a float, in any compared schedule, is `:too_large`. So is a schedule whose weights total over 1e12 times what tells the effect from the levels. Comparing 2^48 schedules or more is `:too_many_redraws`, and any fewer are tried, however long that takes.
- A cycle that's as long as the trial, or longer, is the same as none.
- The redraws are independent of the real schedule even if the same seed drew it. Only that seed's low 64 bits count, too.
- The interval's ends include the allowance for ties, so an effect that's exactly at an end is inside.
