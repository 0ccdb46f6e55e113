#!/bin/sh
# Each of README.md's examples, as the program of a new project, can be proved and released, and
# prints what README.md shows. Any arguments go to `stet prove` and `stet release`.
set -eu
. test/helpers/caller.sh

examples=$(grep -c '^```stet$' README.md)
for number in $(seq "$examples"); do
  awk -v number="$number" '/^```/ { inside = $0 == "```stet" && ++seen == number; next } inside' \
    "$package/README.md" >"$projects/example.stet"
  enter_new_caller "example_$number" <"$projects/example.stet"
  prove_and_release "$@"

  # An example shows a line of its output in a comment beside the call that prints it.
  sed -n 's|.*Console\.print(.*)  *// ||p' src/main.stet >shown
  out/main >printed
  grep -Fxf shown printed | diff -u shown -
done

cd "$projects/example_1"
expect_output <<'END'
The effect is -20.0
Excluded: period 0 at harbor can never be clean
Excluded: period 0 at airport can never be clean
Excluded: period 8 at airport can never be clean and treated
Excluded: period 9 at airport can never be clean and treated
Excluded: period 10 at airport can never be clean and treated
Excluded: period 11 at airport can never be clean and treated
Excluded: period 12 at airport can never be clean and treated
Adjusted, it's -20.0
The p-value is 0.001
The 95% interval is -20.0 to -20.0
END

cd "$projects/example_2"
expect_output <<'END'
true
period 4 at harbor can never be clean and treated
END
