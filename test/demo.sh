#!/bin/sh
# In another project, the demo prints what it does inside the package.
set -eu

. test/helpers/new_project.sh

sed 's|^import shuffles|import cards/shuffles|' "$package/demo/main.stet" > src/main.stet
(cd "$package" && stet run demo/main.stet) > demo_output
expect_output < demo_output
