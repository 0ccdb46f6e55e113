# Notes

## Open questions about the spec
Each has an answer for now, which the owner may want to change.

- **Should the estimate adjust for trends and for sites' levels?** It only weights outcomes, as the spec says. In a staggered trial where outcomes rise by 100 and the true effect is -20, `effect` averages +20 at one site, -4 at three and -15 at ten. Two back-and-forth sites at levels of 300 and 900 give it a standard deviation of 71 over 56 periods. The alternatives are to fit levels and trends, or to give a standard error, so that the noise shows.
- **Should a design that will almost never give an estimate be refused?** It's accepted, and a period is included however small its chance. With no run limits and a lookback of 12, two sites over 336 periods have nothing to compare in 999 draws of 1,000, which the user may only learn after the trial. The alternative is a least chance for a period to be included.
- **What does a blackout forbid?** By default, the new treatment: the site stays on control. It could also mean a change freeze, so a blackout of the kind `:no_switching` forbids that instead. A staggered site can't revert, so the default kind keeps it on control until its last blackout is over, and excludes every period up to then.
- **How likely is each schedule?** Every schedule that keeps a site's rules is equally likely, and each site is drawn on its own. So staggered starts don't come in waves of a fixed size, and two sites may start together.
- **Must a staggered site start?** No. Starting at once and never starting are both schedules, unless a blackout or a run limit rules them out.
- **Do the run limits cover the first and last runs, and blackouts?** Yes, they cover every run. A blackout that's longer than the longest control run makes the plan impossible, and it's refused. So is a trial of 30 days in runs of exactly 7.
- **What came before the first period?** It's unknown, so a period whose lookback reaches back before the trial is never clean.
- **What does "could never receive both treatments" mean?** That the period has no chance of being *clean* under one of them, since its outcome could then never be weighted.

## Rules that must always hold
1. No schedule breaks a blackout.
2. No schedule has a run that's shorter or longer than my limits.
3. A staggered start never reverts.
4. A period counts as clean only when it and its whole lookback had one treatment.
5. An exposure chance is exactly the share of draws in which that period is clean under that treatment.
6. A period that could never be clean under both treatments is listed, and never affects my estimate.
7. Each clean outcome is weighted by one over its chance, and a missing one is never guessed.

## Other rules that a user would notice
- A blackout that reaches outside the trial or names an unknown site is refused, and so is a site that's listed twice. Site names are compared exactly.
- Sites are on control before the trial, as far as switching goes, so a `:no_switching` blackout that covers period 0 keeps them there.
- A site's draw depends on its position in the plan, so reordering the sites changes what a seed gives.
- Only a seed's low 64 bits count, so seeds that differ by a multiple of 2^64 give the same schedule.
- An outcome for an unknown site or period, or a second one for the same period, is refused even if the estimate wouldn't use it. An unused outcome may be NaN.
- Every included period of every site counts equally in the effect, whatever the site's size.
- If no included period was clean under one of the treatments, `estimate` fails with `:one_sided`, which holds what `unbiased_effect` would have been.
