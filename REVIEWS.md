# Reviews

## 2027-01-07, after links were added (d0530eb)
**No bug found.** Everything ran through a caller in another project, which added the package as README.md says.

### What I tried
- 10,000 random plans of up to five sites, with links, both patterns, both kinds of blackout, run limits and cycles, against a separate model in exact fractions. Impossible plans, draws, chances, exclusions and estimates all agreed. So did 2,572 adjusted effects, and the p-values and intervals of 1,181 exhaustive analyses, many with ties.
- Even and independent draws, over 100,000 seeds of two linked plans, and each period's share at 63, 64, 65 and 128 periods. With no effect, 598 of 12,000 linked trials got a p-value of 0.05 or less.
- The largest Int as a lookback, run limit, blackout, cycle and redraws. Empty, blank and look-alike site names. Outcomes that are constant, near 1e-300 or near 1e9.
- 40,000 sites in one link, and in pairs with their own blackouts. A year of hours with nightly freezes. 105,120 staggered periods.
- README.md's two examples, and the demo.

### For the owner to decide
README.md or NOTES.md names each of these, so none is a bug, but each could hurt a user. The worst is first.

1. **A staggered trial's `effect` can have the wrong sign, with no warning.** Take four sites, 52 periods, lookback 1 and seed 2, with outcomes of 100 + the period, less 5 if treated. `estimate` gives +4.88, and `analyze` gives the true -5. With noise of 1, `effect` was positive for 173 of 300 seeds.
2. **If every site is in one link, the adjusted effect can too.** Such a plan needs a cycle, which doesn't allow for a trend. With the same trend, three linked sites and a cycle of 4, it was positive in all 277 analyses, and averaged +16. No p-value was 0.05 or less, so only that figure misleads.
3. **The interval can be too narrow if the effect isn't the same everywhere.** At 20 staggered sites and 21 periods, with lookback 0, noise of 1 and an effect of -period/2, the 95% interval held the average effect of -5 for 188 of 300 seeds. At six sites and 52 periods, with an effect of -30 at just one, it did for 250.
4. **A plan that can't give a useful answer is accepted, and the user may only learn that after the trial.** Two back-and-forth sites with 30 periods and lookback 10 got no estimate from any of 300 seeds. Links make this easier to meet: the ticket's case 3 plan got no analysis from 163 of 300 seeds, and an infinite interval from the rest.
5. **One site's blackout can cost its link most of the trial.** Link a and b in 12 staggered periods, and black out b in period 10. Then a loses periods 0 to 10 too. They're listed as excluded, but not as b's doing. This is the open question in NOTES.md.
6. **A long back-and-forth plan has no limit on its memory.** Making and drawing a year of five-minute periods at two sites took 65 s and 9 GB.

## 2027-01-07, a second look (009f7a6)
**One bug found.** No answer was wrong.

### Bug: a program that uses the package can't be released
- **Input.** Run `stet new caller tool`, and in that project add the package as README.md says. Remove the starter's src/main.tests, src/rules.stet and the scripts in test/. Put this in src/main.stet, and run `stet release`.

  ```stet
  import trials/switchback { Design, Plan }

  fn main() {
    design = Design.new(Plan { sites: ["a"], periods: 3, pattern: :back_and_forth, lookback: 0 })
    Console.print("{design.draw(1)}")
  }
  ```
- **The right answer** is a release. SPEC.md asks for "a package that other programs import", and this program has no claims of its own. The same project releases if its `main` doesn't use the package.
- **What happened.** No release was built:

  ```
  release: FAILED: 2 claims aren't proved (deps/trials.switchback/src/proofs/calendar.stet:18, deps/trials.switchback/src/standing.stet:56).
  ```
  Both of README.md's examples fail in the same way. With the second, so do `stet prove`, either command with `--thorough`, and `stet release --fresh`. The program above also fails with the package from before links (9890a69).
- **What still passes.** The caller's `stet build` and `stet prove deps` do, and the built program runs. So do the package's own `stet prove` and `stet release`, so check a fix from a separate project.

### What else I tried
All of it ran through callers in other projects.
- 8,000 random plans of up to 14 sites and 140 periods, against a separate model at 120 digits that makes the same redraws. All 3,808 sampled analyses, 161 exhaustive ones and 4,031 refusals agreed. The outcomes were noisy, 0 or 1, nearly all 0, in cents, built from a known effect, or had one outlier, and came in shuffled order.
- That the interval holds 0 whenever the p-value is above 0.05, and holds an effect that comes all at once or late (293 to 300 of 300 seeds).
- Levels up to 1e12, at a year of hours and at 20,000 sites. Long draws from neighboring, negative and extreme seeds, which shared no stretch of switches.
- Times for a million redraws, with and without ties, 2^20 schedules in full, 20,000 sites with their own freezes, a lookback of 168, and printing a year's chances.
- Plans and schedules in JSON, 32 tasks that share a design, and the ticket's cases 3 to 5 with outcomes and rows that are missing, doubled or out of range.

### For the owner to decide
README.md or NOTES.md names each of these, and the first review doesn't list them. The worst is first. Each simulation has 300 seeds. Those in 1 to 3 have noise of 1, and 2 to 4 have six back-and-forth sites, 56 periods and runs of 3 to 8.

1. **Giving a staggered trial a cycle, as the demo does, lets a trend into the adjusted effect, even when the p-value is small.** Take 12 unlinked sites, 56 periods, lookback 1, a cycle of 7 and a trend of 0.5 a period. An effect of +5 averaged +16.8, always with a p-value of 0.05 or less. One of -5 was always positive. The interval still held the truth 289 times, but was 30 times as wide as with no cycle, which got both effects right.
2. **A lookback that's too short gives a sure, wrong answer.** With lookback 2, and an effect of -5 that lingers for 3 periods, the adjusted effect averaged -4.0. The 95% interval held -5 twice.
3. **Drawing again from a kept seed, with the sites in another order, silently analyzes the wrong schedule.** With the sites reversed and lookback 1, an effect of -5 averaged +1.0. Keeping the schedule itself, as README.md says to, gave -5.0.
4. **A trial that loses an outcome, or stops early, gets no analysis.** With lookback 1, one missing outcome of the 336 stopped every analysis and 237 estimates. Cutting the plan and the schedule to 50 periods was refused 297 times, since a last run is then too short.
5. **Asking for every site's exposures repeats the same count.** At 1,000 sites with no blackouts, a year of hours and treated runs of at most 24, that took 159 s. `Design.new` took 0.25 s.
