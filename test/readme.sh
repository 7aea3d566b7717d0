#!/bin/sh
# Each of README.md's examples prints what it's shown to.
set -eu

. test/helpers/new_project.sh

# Prints one of the README's fenced blocks, counting from 1.
readme_block() {
  awk -v wanted="$1" '/^```/ { fences++; next } fences == 2 * wanted - 1' "$package/README.md"
}

readme_block 1 > src/main.stet
expect_output <<'END'
5 2 6 7 3 8 4 A
Surviving neighbors: 1
A 2 3 4 5 6 7 8
0.334
7
END

readme_block 2 > src/main.stet
readme_block 3 > shown
expect_output < shown
