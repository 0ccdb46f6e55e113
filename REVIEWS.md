# Reviews

## 2027-01-07, after links were added (d0530eb)
**No bug found.** Everything ran through a caller in another project, which added the package as README.md says.

### What I tried
- 10,000 random plans of up to five sites, with links, both patterns, both kinds of blackout, run limits and cycles, against a separate model in exact fractions. Impossible plans, draws, chances, exclusions and estimates all agreed. So did 2,572 adjusted effects, and the p-values and intervals of 1,181 exhaustive analyses, many with ties.
- Even and independent draws, over 100,000 seeds of two linked plans, and each period's share at 63, 64, 65 and 128 periods. With no effect, 598 of 12,000 linked trials got a p-value of 0.05 or less.
- The largest Int as a lookback, run limit, blackout, cycle and redraws. Empty, blank and look-alike site names. Outcomes that are constant, near 1e-300 or near 1e9.
- 40,000 sites in one link, and in pairs with their own blackouts. A year of hours with nightly freezes. 105,120 staggered periods.
- README.md's two examples, and the demo.

### For the owner to decide
README.md or NOTES.md names each of these, so none is a bug, but each could hurt a user. The worst is first.

1. **A staggered trial's `effect` can have the wrong sign, with no warning.** Take four sites, 52 periods, lookback 1 and seed 2, with outcomes of 100 + the period, less 5 if treated. `estimate` gives +4.88, and `analyze` gives the true -5. With noise of 1, `effect` was positive for 173 of 300 seeds.
2. **If every site is in one link, the adjusted effect can too.** Such a plan needs a cycle, which doesn't allow for a trend. With the same trend, three linked sites and a cycle of 4, it was positive in all 277 analyses, and averaged +16. No p-value was 0.05 or less, so only that figure misleads.
3. **The interval can be too narrow if the effect isn't the same everywhere.** At 20 staggered sites and 21 periods, with lookback 0, noise of 1 and an effect of -period/2, the 95% interval held the average effect of -5 for 188 of 300 seeds. At six sites and 52 periods, with an effect of -30 at just one, it did for 250.
4. **A plan that can't give a useful answer is accepted, and the user may only learn that after the trial.** Two back-and-forth sites with 30 periods and lookback 10 got no estimate from any of 300 seeds. Links make this easier to meet: the ticket's case 3 plan got no analysis from 163 of 300 seeds, and an infinite interval from the rest.
5. **One site's blackout can cost its link most of the trial.** Link a and b in 12 staggered periods, and black out b in period 10. Then a loses periods 0 to 10 too. They're listed as excluded, but not as b's doing. This is the open question in NOTES.md.
6. **A long back-and-forth plan has no limit on its memory.** Making and drawing a year of five-minute periods at two sites took 65 s and 9 GB.
