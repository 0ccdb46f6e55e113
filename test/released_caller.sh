#!/bin/sh
# A program that adds the package and draws one schedule can be proved and released.
set -eu
. test/helpers/caller.sh

enter_new_caller one_draw <<'END'
import trials/switchback { Design, Plan }

fn main() {
  design = Design.new(Plan { sites: ["a"], periods: 3, pattern: :back_and_forth, lookback: 0 })
  Console.print("{design.draw(1)}")
}
END

prove_and_release
expect_output <<'END'
Map { "a": [treated, treated, control] }
END
