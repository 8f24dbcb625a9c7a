#!/bin/sh
# The page makes its voyages in JavaScript, but `stet test` runs the rules as native code. This runs
# the tests that pin all 999 voyages again, as the page's JavaScript.

report=$(stet test --js site/src/rules/fingerprint.tests 2>&1)
status=$?
echo "$report"

# A test that can't run as JavaScript is left out without failing, so count the ones that ran.
[ $status -eq 0 ] && echo "$report" | grep -q "^ok: 4 tests"
