// Ranks the real schedule's adjusted effect among those of the schedules that it's compared with.

part proofs/comparison

import ./fit { Rounded }
import ./problems { EstimateProblem }

// One schedule's adjusted effects on the outcomes, and on the shares that were really treated. The
// fit is linear, so when an effect E is tested, it gives on_outcomes - E * on_shares. The real
// schedule's on_shares is 1.
pub data Effects { on_outcomes: Rounded, on_shares: Rounded }

// Both ends are included, and either may be infinite.
pub data Interval { low: F64, high: F64 }

// `compared` has to include the real schedule, here and below.
pub fn p_value(real: Rounded, compared: [Effects]) -> F64 {
  claim identical(result, F64(rank(real, compared)) / F64(compared.size))

  F64(compared.count(other => is_as_far(other.on_outcomes, real))) / F64(compared.size)
}

fn is_as_far(other: Rounded, real: Rounded) -> Bool {
  other.value.abs() + (other.error + real.error) >= real.value.abs()
}

// Returns the smallest interval that holds every effect whose p-value is strictly above 1 minus the
// confidence, which is in percent.
pub fn interval(real: Rounded, compared: [Effects], confidence: Int) -> Interval
    fails EstimateProblem {
  require 1 <= confidence <= 99

  needed = (100 - confidence) * compared.size / 100 + 1
  Interval {
    low: end_toward(-1.0, real, compared, needed),
    high: end_toward(1.0, real, compared, needed),
  }
}

// Returns the farthest effect, in this direction from the real one, at which enough schedules
// count. The p-value can fall and then rise again, so a search for where it crosses could stop too
// soon.
fn end_toward(direction: F64, real: Rounded, compared: [Effects], needed: Int) -> F64
    fails EstimateProblem {
  gaps = compared.filter_map(other => gap_toward(direction, real, other))
  starts = gaps.map(gap => gap.start).sorted_by(start => start)
  ends = gaps.filter_map(gap => gap.end).sorted_by(end => end)
  if compared.size - starts.size + ends.size >= needed { return direction * F64.infinity() }

  // The count only falls just after a gap starts, and every schedule counts until the first does.
  distance = starts.last_where(at => {
    compared.size
        - starts.partition_point(start => start < at)
        + ends.partition_point(end => end <= at)
      >= needed
  }) else panic("no schedule is in a gap at the first one's start")

  finite(real.value + direction * distance)
}

// The distances from the real effect at which a schedule doesn't count, since its own effect is
// nearer to 0 than the real schedule's. It still counts at the start, and at the end if there's
// one.
data Gap { start: F64, end: F64? }

// At a distance x, the real schedule's effect is x from 0, and the other's is |offset - slope * x|.
// With `slack` for ties, the other doesn't count where both of these hold:
//   slack + offset < (1 + slope) * x
//   slack - offset < (1 - slope) * x
fn gap_toward(direction: F64, real: Rounded, other: Effects) -> Gap? fails EstimateProblem {
  slope = other.on_shares
  offset = direction * (other.on_outcomes.value - real.value * slope.value)
  slack = other.on_outcomes.error + real.error + real.value.abs() * slope.error

  var start = 0.0, end: F64? = none
  for sign in [1.0, -1.0] {
    room = finite(slack + sign * offset)
    rate = 1.0 + sign * slope.value

    // Dividing by a rate that's only rounding would make up a crossing that's very far away.
    if rate.abs() <= slope.error {
      if room >= 0.0 { return none }
      continue
    }

    crossing = finite(room / (rate - slope.error))
    if rate > 0.0 { start = max(start, crossing) } else { end = crossing }
  }

  if end is some(last) and last <= start { none } else { Gap { start, end } }
}

fn finite(number: F64) -> F64 fails EstimateProblem {
  if not number.is_finite() { fail :too_large }
  number
}

// How many of the schedules count toward this one's p-value.
pub spec fn rank(real: Rounded, compared: [Effects]) -> Int {
  compared.count(other => is_as_far(other.on_outcomes, real))
}

// If the treatment does nothing, any of the compared schedules is as likely to be the real one. At
// most k of n would get a p-value of k/n or less, however the ties fall.
pub proof fn small_p_values_are_rare(compared: [Effects], k: Size) {
  require every one in compared {
    one.on_outcomes.value.is_finite() and one.on_outcomes.error >= 0.0
  }

  claim compared.count(one => rank(one.on_outcomes, compared) <= k) <= k

  // They all count toward the p-value of the one whose effect is nearest to 0.
  small = compared.filter(one => rank(one.on_outcomes, compared) <= k)
  if small.size > 0 {
    nearest = small[nearest_to_zero(small)].on_outcomes
    prove every one in small { is_as_far(one.on_outcomes, nearest) }
    prove every one in compared {
      if rank(one.on_outcomes, compared) <= k { is_as_far(one.on_outcomes, nearest) }
    }
  }
}
