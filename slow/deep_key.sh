#!/bin/sh
# Has the built program, $PROGRAM, mark a standard form that's nested too deeply for the other
# commands to read. The comparison needs about two minutes.
set -eu

key="$(printf '√%.0s' $(seq 251))2"
form=$("$PROGRAM" simplify -q "$key")
printed=$(echo "Ann: $form" | "$PROGRAM" mark --time-limit 1h "$key" - | head -n 1)
if [ "$printed" != 'Ann: right' ]; then
  echo "expected a plain right, but got: $printed"
  exit 1
fi
