import ../tests/support/helpers { row }

// Shows a clean period as its treatment, and any other as a question mark.
fn marked(text: Str, lookback: Int) -> Text {
  mark(row(text), lookback)
    .map(clean => match clean {
      some(:treated) => "#"
      some(:control) => "."
      none => "?"
    })
    .join("")
}

test "a period is clean once its whole lookback had its treatment" {
  expect marked("...####.#", 1) == "?..?###??"
  expect marked("...####.#", 2) == "??.??##??"
}

test "matching the start of the lookback isn't enough" { expect marked("#.#", 2) == "???" }

test "with no lookback, every period is clean" { expect marked(".#.##", 0) == ".#.##" }

test "a lookback that reaches before the trial is never clean" {
  expect marked("...", each(3, Int.max_value())) == "???"
}
