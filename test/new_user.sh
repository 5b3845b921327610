#!/bin/sh
# Follows README.md as a user would: adds the package to a new program, and runs each example there.
# `stet add` proves the package's guards again, and can reject one that `stet prove` and
# `stet release` accept here.
set -eu

package=$PWD
work=$(mktemp -d)
trap 'rm -rf "$work"' EXIT
log=$work/log

# Stops the test, with the reason and all that the last command printed.
fail() {
  echo "$1"
  cat "$log"
  exit 1
}

# Runs a command, which has to exit with 0.
run() {
  "$@" > "$log" 2>&1 || fail "\`$*\` exited with $?:"
}

# Runs a command of stet's, which also has to say that it passed, and report nothing wrong.
expect_passes() {
  run stet "$@"
  grep -q "^$1: passed\.$" "$log" || fail "\`stet $*\` didn't say that it passed:"
  if grep -qE 'error|NOT PROVED|NOT READY' "$log"; then fail "\`stet $*\` reported a fault:"; fi
}

# Runs the README's own command, with this folder's path filled in.
add_as_readme_says() {
  name=$(sed -n 's/.*`stet add PATH_TO_THIS_FOLDER \([^`]*\)`.*/\1/p' "$package/README.md")
  expect_passes add "$package" "${name:?README.md has no command that adds the package}"
}

# Runs an example, which has to print just what the comments on its `Console.print` lines show.
expect_prints_as_shown() {
  cp "$1" src/main.stet
  sed -n 's|.*Console\.print(.*  // ||p' "$1" > "$work/shown"
  stet run > "$work/printed" 2> "$log" || fail "The README's ${1##*/} exited with $?:"
  diff "$work/shown" "$work/printed" > "$log" || fail "The README's ${1##*/} printed other lines:"
}

# Looks for a warning that no example can show, in what a user would read.
expect_mentions() {
  words=$1
  shift
  run "$@"
  grep -qiF -e "$words" "$log" || fail "\`$*\` doesn't mention \"$words\":"
}

cd "$work"
awk '/^```/ { inside = /^```stet/; count += inside; next } inside { print > ("example_" count) }' \
  "$package/README.md"

echo "a new program"
run stet new program tool empty
cd program
add_as_readme_says

echo "the examples"
for example in "$work"/example_*; do
  expect_prints_as_shown "$example"
  cat "$work/printed" >> "$work/all_printed"
done

# The answers are also written out here, so that an example can't be skipped without notice.
diff - "$work/all_printed" > "$log" <<'END' || fail "The README's examples have changed:"
3 stretches cancel
1..5
[900, 200, -200]
[700, 125, -300, -525]
1..21
[450]
[200, 250, 900, -400, -500]
[200, 250]
[450, -450]
1..2
[]
0..5
2..4
END

echo "the warnings"
expect_mentions "label" stet doc ledger/stretches.find_within
expect_mentions "label" stet doc ledger/stretches.cancel_within
expect_mentions "label" cat "$package/README.md"
expect_mentions "native build" cat "$package/README.md"
expect_mentions "2^24" cat "$package/README.md"
expect_mentions "--lib wasm" cat "$package/README.md"

echo "its claims"
expect_passes prove deps

echo "over the same copy"
add_as_readme_says

# An empty package stands in for an older version, so an example only runs if it was replaced.
echo "over an older copy"
cd "$work"
run stet new older package empty --name stretches
run stet new upgraded tool empty
cd upgraded
expect_passes add "$work/older" ledger/stretches
add_as_readme_says
expect_prints_as_shown "$work/example_1"
