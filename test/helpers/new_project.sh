# For a script to source. Moves to a new project that has added the package as README.md says. A
# file in tests/ or demo/ is still part of this package, so it may do things that a user's can't.

package=$PWD
project=$(mktemp -d)
failures=0
trap 'status=$?; rm -rf "$project"; [ $failures = 0 ] || status=1; exit $status' EXIT
cd "$project"
stet new . tool empty > /dev/null
stet add "$package" cards/shuffles

# Fails the script once it has ended, so that its later checks still run.
fail() {
  echo "FAILED: $1"
  failures=$((failures + 1))
}

# Proves, runs and releases src/main.stet, and expects the run and the release to print what's on
# standard input. A release can refuse a program that check, prove and build all accept.
expect_output() {
  cat > expected
  {
    stet prove || fail "It isn't proved."
    stet run src/main.stet > printed && diff -u expected printed || fail "Its run is wrong."
    stet release && out/main > printed && diff -u expected printed || fail "Its release is wrong."
  } < /dev/null
}

# Expects `stet COMMAND` to refuse src/main.stet, with an error that matches PATTERN.
expect_refusal() {
  if stet "$1" > refusal 2>&1 || ! grep "error: $2" refusal; then
    cat refusal
    fail "stet $1 didn't refuse it with \"$2\"."
  fi
}
