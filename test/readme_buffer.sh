#!/bin/sh
# README.md's first example releases, and prints what its comment says.
. test/support/user.sh

readme_example 1 | expect_release one two '(conceal)' four '(rest)'
