# Notes

## Open questions about the spec
Each has an answer for now, which the owner may want to change.

- **What does a blackout forbid?** By default, the new treatment: the site stays on control. It could also mean a change freeze, so a blackout of the kind `:no_switching` forbids that instead.
- **How likely is each schedule?** Every schedule that keeps a site's rules is equally likely, and each site is drawn on its own. So staggered starts don't come in waves of a fixed size, and two sites may start together.
- **Must a staggered site start?** No. Starting at once and never starting are both schedules, unless a blackout or a run limit rules them out.
- **Do the run limits cover the first and last runs, and blackouts?** Yes, they cover every run. A blackout that's longer than the longest control run makes the plan impossible, and it's refused.
- **What came before the first period?** It's unknown, so a period whose lookback reaches back before the trial is never clean.
- **What does "could never receive both treatments" mean?** That the period has no chance of being *clean* under one of them, since its outcome could then never be weighted.

## Rules that must always hold
1. No schedule breaks a blackout.
2. No schedule has a run that's shorter or longer than my limits.
3. A staggered start never reverts.
4. A period counts as clean only when it and its whole lookback had one treatment.
5. An exposure chance is exactly the share of draws in which that period is clean under that treatment.
6. A period that could never be clean under both treatments is listed, and never affects my estimate.
7. Each clean outcome is weighted by one over its chance, and a missing one is never guessed.

## Other rules that a user would notice
- A blackout that reaches outside the trial or names an unknown site is refused, and so is a site that's listed twice. Site names are compared exactly.
- Sites are on control before the trial, as far as switching goes, so a `:no_switching` blackout that covers period 0 keeps them there.
- A site's draw depends on its position in the plan, so reordering the sites changes what a seed gives.
- An outcome for an unknown site or period, or a second one for the same period, is refused even if the estimate wouldn't use it. An unused outcome may be NaN.
- Every included period of every site counts equally in the effect, whatever the site's size.
- If no included period was clean under one of the treatments, `estimate` fails with `:one_sided`, which holds what `unbiased_effect` would have been.
