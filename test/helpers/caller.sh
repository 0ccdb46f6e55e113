# Helpers for trying the package from a project of its own, as a user would. Source this file from
# the package's folder.

package=$PWD
projects=$(mktemp -d)
trap 'rm -rf "$projects"' EXIT

# Runs a command, and only shows what it printed if it fails. A proof uses every core, so it gives
# way to many_sites.stet, which is timing calls beside it.
quietly() {
  report=$(nice -n 19 "$@" 2>&1) && return
  printf '`%s` failed in %s:\n%s\n' "$*" "${PWD##*/}" "$report"
  exit 1
}

# Makes a project with this name, adds the package as README.md says, and goes into it. Its program
# comes from standard input.
enter_new_caller() {
  cd "$projects"
  quietly stet new "$1" tool empty </dev/null
  cd "$1"
  cat >src/main.stet
  quietly stet add "$package" trials/switchback
}

# A thorough proof saves what it finds, and so does a release, so the plain proof has to come first.
prove_and_release() {
  quietly stet prove "$@"
  quietly stet prove --thorough
  quietly stet release "$@"
}

# Compares what the released program prints with standard input.
expect_output() {
  out/main >printed </dev/null
  diff -u - printed
}
