#!/bin/sh
# Adds the package to a new program, as a user would. `stet add` proves the package's guards again
# there, and can reject one that `stet prove` and `stet release` accept here.
set -eu

package=$PWD
work=$(mktemp -d)
trap 'rm -rf "$work"' EXIT
log=$work/log

# Stops the test, with the reason and all that the last command printed.
fail() {
  echo "$1"
  cat "$log"
  exit 1
}

# Runs a command, which has to exit with 0.
run() {
  "$@" > "$log" 2>&1 || fail "\`$*\` exited with $?:"
}

# Runs a command of stet's, which also has to say that it passed, and report nothing wrong.
expect_passes() {
  run stet "$@"
  grep -q "^$1: passed\.$" "$log" || fail "\`stet $*\` didn't say that it passed:"
  if grep -qE 'error|NOT PROVED|NOT READY' "$log"; then fail "\`stet $*\` reported a fault:"; fi
}

cd "$work"
run stet new program tool empty
cd program
expect_passes add "$package" ledger/stretches
