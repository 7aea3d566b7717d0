#!/bin/sh
# Each `stet` block in README.md is a whole program, and prints the `text` block that follows it.
set -eu

. test/helpers/new_project.sh

# An example's two files are named for the line where it begins.
awk '
  /^```stet$/ { example = "line_" NR; file = example ".program"; next }
  /^```text$/ { file = example ".output"; next }
  /^```/ { file = ""; next }
  file { print > file }
' "$package/README.md"

for program in line_*.program; do
  example=${program%.program}
  echo "The example at README.md:${example#line_} prints what's shown below it."
  cp "$program" src/main.stet
  expect_output < "$example.output" || fail "It has no output below it."
done
