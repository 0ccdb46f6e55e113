#!/bin/sh
# A caller only proves those of the package's claims that it relies on. This one relies on a claim
# of every call, so it has to prove them all again.
set -eu
. test/helpers/caller.sh

enter_new_caller every_call <<'END'
import trials/switchback {
  Analysis, Design, Estimate, Exclusion, Exposure, Outcome, Plan, Schedule, Treatment, is_allowed,
  lists_exclusions,
}

fn design_for(plan: Plan) -> Design {
  claim if succeeds { identical(result.plan, plan) }
  Design.new(plan)
}

fn draw(design: Design) -> Schedule {
  claim is_allowed(design.plan, result)
  design.draw(1)
}

fn check(design: Design, schedule: Schedule) {
  claim succeeds == is_allowed(design.plan, schedule)
  design.check(schedule)
}

fn clean_periods(design: Design, treatments: [Treatment]) -> List<Treatment?> {
  claim result.size == treatments.size
  design.clean_periods(treatments)
}

fn exposures(design: Design, site: Str) -> List<Exposure>? {
  claim (result is not none) == design.plan.sites.has(site)
  design.exposures(site)
}

fn excluded(design: Design) -> List<Exclusion> {
  claim lists_exclusions(result, design.plan, design.plan.sites)
  design.excluded()
}

fn estimate(design: Design, schedule: Schedule, outcomes: [Outcome]) -> Estimate {
  claim if succeeds { lists_exclusions(result.excluded, design.plan, design.plan.sites) }
  design.estimate(schedule, outcomes)
}

fn analyze(design: Design, schedule: Schedule, outcomes: [Outcome]) -> Analysis {
  claim if succeeds { design.is_adjusted_effect(result.adjusted_effect, schedule, outcomes, 1) }
  design.analyze(schedule, outcomes, seed: 1, cycle: 1)
}

fn main() {
  design = design_for(Plan { sites: ["a"], periods: 3, pattern: :back_and_forth, lookback: 0 })
  schedule = draw(design)
  check(design, schedule)
  Console.print("{clean_periods(design, schedule["a"]).count(mark => mark is not none)} clean")
  Console.print("{excluded(design).size} excluded")

  chances = exposures(design, "a") else panic("a is in the plan")
  Console.print("{chances[0].treated} treated")

  outcomes = List.filled_by(3, period => Outcome { site: "a", period, value: F64(period) })
  Console.print("{estimate(design, schedule, outcomes).effect.to_fixed(1)} estimated")
  Console.print("{analyze(design, schedule, outcomes).adjusted_effect.to_fixed(1)} adjusted")
}
END

prove_and_release
expect_output <<'END'
3 clean
0 excluded
1/2 treated
-1.5 estimated
-1.5 adjusted
END
