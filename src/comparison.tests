type Small = Int where -6 <= it <= 6
type Halves = Int where -5 <= it <= 5
type Percent = Int where 1 <= it <= 99
type Lines = List<(Small, Halves)> where it.size <= 12

fn rounded(value: F64) -> Rounded { Rounded { value, error: 1e-13 } }

fn line(on_outcomes: F64, on_shares: F64) -> Effects {
  Effects { on_outcomes: rounded(on_outcomes), on_shares: rounded(on_shares) }
}

fn has_ends(found: Interval, low: F64, high: F64) -> Bool {
  (found.low == low or found.low.is_near(low, 1e-9))
    and (found.high == high or found.high.is_near(high, 1e-9))
}

test "the p-value counts effects of either sign, and those that only rounding makes nearer" {
  compared =
    [2.0, -2.0, 3.0, -5.0, 2.0 - 1e-14, 2.0 - 1e-9, 0.0, -1.0].map(effect => line(effect, 0.0))
  expect p_value(rounded(2.0), compared) == 5.0 / 8.0
}

test "a p-value that equals 1 minus the confidence isn't enough" {
  compared = [line(0.0, 1.0), line(1.0, 0.0), line(2.0, 0.0), line(3.0, 0.0)]
  expect has_ends(interval(rounded(0.0), compared, 50), -2.0, 2.0)
  expect has_ends(interval(rounded(0.0), compared, 51), -3.0, 3.0)
  expect has_ends(interval(rounded(0.0), compared, 75), -3.0, 3.0)
  expect has_ends(interval(rounded(0.0), compared, 76), -F64.infinity(), F64.infinity())
}

test "a slope that's 1 but for rounding leaves just one end infinite" {
  compared = [line(0.0, 1.0), line(6.0, 1.0 + each(-1e-15, 0.0, 1e-15))]
  expect has_ends(interval(rounded(0.0), compared, 50), -F64.infinity(), 3.0)
}

// The steep schedule counts up to 1 and from 3, and the flat one up to 3.
test "the interval reaches a lone effect beyond some that it rejects" {
  compared = [line(0.0, 1.0), line(3.0, 2.0), line(3.0 + each(-1e-15, 0.0, 1e-15), 0.0)]
  expect has_ends(interval(rounded(0.0), compared, 20), -3.0, 3.0)
}

test "an end that's too large for a float is refused, and isn't called infinite" {
  huge = F64.max_value()
  compared = [line(0.0, 1.0), line(huge / 2.0, 0.9)]
  expect interval(rounded(0.0), compared, 50) fails :too_large
}

// With these numbers, two schedules can only tie at a multiple of 1/420, and well within 50 of 0.
test "the interval is what trying each effect finds" (
  real: Small,
  others: Lines,
  confidence: Percent,
) {
  lines = others + [(real, 2)]
  var kept = List<Int>()
  for step in -50 * 420..=50 * 420 {
    count = lines.count(
      ((effect, halves)) => (840 * effect - step * halves).abs() >= (840 * real - 2 * step).abs()
    )
    if 100 * count > (100 - confidence) * lines.size { kept.push(step) }
  }

  ends = [kept[0], kept[kept.size - 1]].map(step => {
    if step.abs() == 50 * 420 { F64(step) * F64.infinity() } else { F64(step) / 420.0 }
  })

  compared = lines.map(((effect, halves)) => line(F64(effect), F64(halves) / 2.0))
  expect has_ends(interval(rounded(F64(real)), compared, confidence), ends[0], ends[1])
}
