#!/bin/sh
# Takes the built program, $PROGRAM, to its full limit on memory. That needs a minute or two.
set -eu

code=0
printed=$("$PROGRAM" simplify -q --time-limit 1h 2^999999999999 2>&1) || code=$?
if [ "$code $printed" != '3 2^999999999999' ]; then
  echo "expected the expression alone, and exit code 3, but got: $code $printed"
  exit 1
fi
