#!/bin/sh
# Each of README.md's examples releases, and prints what its comment says.
. test/support/user.sh

readme_example 1 | expect_release one two '(conceal)' four '(rest)'
readme_example 2 | expect_release \
  one two '(conceal)' '(conceal)' '(conceal)' '(conceal)' '(conceal)' '(rest)'
