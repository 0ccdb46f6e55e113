#!/bin/sh
# A program that uses the package can read a chance's counts, but can't make up its own.
set -eu
mkdir -p tmp
program=tmp/made_up_chance.stet
trap 'rm -f "$program"' EXIT

check() {
  printf 'import switchback { Chance }\n\npub fn misuse(edit chance: Chance) {\n  %s\n}\n' "$1" >"$program"
  stet check "$program" 2>&1
}

expect_refused() {
  if report=$(check "$1"); then
    echo "a caller can write: $1"
    exit 1
  fi

  # Any other error would mean that this script is out of date.
  echo "$report" | grep -q "error: private" || { echo "$report"; exit 1; }
}

check '_ = (chance.ways(), chance.out_of())'
expect_refused 'chance = Chance { ways: chance.out_of().shl(2000), out_of: chance.out_of() }'
expect_refused 'chance.ways = chance.out_of().shl(2000)'
expect_refused 'chance.out_of = chance.ways()'
