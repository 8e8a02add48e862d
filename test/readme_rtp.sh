#!/bin/sh
# README.md's RTP example releases, and prints what its comment says.
. test/support/user.sh

readme_example 2 | expect_release \
  one two '(conceal)' '(conceal)' '(conceal)' '(conceal)' '(conceal)' '(rest)'
