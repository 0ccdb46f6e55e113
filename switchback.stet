// Randomized schedules for trials in which a whole site gets one treatment at a time.

pub module

import ./src/plan as plans

pub type Plan = plans.Plan
pub type Pattern = plans.Pattern
pub type Treatment = plans.Treatment
pub type Blackout = plans.Blackout
pub type BlackoutKind = plans.BlackoutKind
pub type RunLimits = plans.RunLimits
pub type PlanProblem = plans.PlanProblem
