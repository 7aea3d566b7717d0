# For a script to source. Moves to a new project that has added the package as README.md says.

package=$PWD
project=$(mktemp -d)
trap 'rm -rf "$project"' EXIT
cd "$project"
stet new . tool empty > /dev/null
stet add "$package" cards/shuffles

# Runs src/main.stet and then its release, and expects both to print what's on standard input. A
# release can refuse a program that check, prove and build all accept.
expect_output() {
  cat > expected
  stet run src/main.stet < /dev/null > printed
  diff -u expected printed

  stet release < /dev/null
  out/main < /dev/null > printed
  diff -u expected printed
}
