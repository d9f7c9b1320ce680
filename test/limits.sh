#!/bin/sh
# Runs the built program, $PROGRAM, on work that's too large to finish, on very long input, and with
# nowhere to write.
set -eu
. "$(dirname "$0")/expect.sh"

huge='(1+√2)^999999999999'
tiny='(√2-1)^999999999999'

# What can't be reduced is left intact, and isn't called unequal to something that it equals.
expect 3 "$huge" simplify -q --time-limit 200ms "$huge"
expect_last_line 3 '  left as it is: reducing it ran out of time (see --time-limit) or memory' \
  simplify --time-limit 200ms "$huge"
expect_last_line 3 "undecided: $tiny ? 1/$huge" compare --time-limit 200ms "$tiny" "1/$huge"
expect 3 undecided compare -q --time-limit 200ms "$tiny" 0
expect 3 "(√2 - 1)^999999999999
  left as it is: reducing it ran out of time (see --time-limit) or memory

0
= 0

the algebra couldn't be finished, and bounds found no gap, so they may be equal
undecided: (√2 - 1)^999999999999 ? 0" compare --time-limit 500ms '(√2 - 1)^999999999999' 0
expect_last_line 0 "less: $tiny < 1" compare --time-limit 500ms "$tiny" 1
expect_last_line 3 "? $tiny" order -q --time-limit 500ms "$tiny" 1 0
expect 3 "? $tiny/0" order -q --time-limit 200ms "$tiny/0"
expect_last_line 0 '< 2√500' order -q $(seq -f '2√%g' 500 -1 1) $(seq -f '√%g' 1 1999)

# Running out of memory is as quiet as running out of time, and the next attempt has its own share.
# A small process reaches its limit sooner. slow/memory.sh tries the full 2 GiB.
(
  export STET_MEMORY=1G
  expect 3 2^999999999999 simplify -q --time-limit 1h 2^999999999999
  expect 0 less compare -q --time-limit 1h '(1/2)^999999999999' 1
  expect 3 undecided compare -q --time-limit 1h '(1/2)^999999999999' 0
)

# An argument can be 128 KiB on Linux, and this one is nearly that.
long=$(seq -f '√%g' -s + 1 14000)
expect 0 equal compare -q --time-limit 5m "$long" "$(seq -f '√%g' -s + 14000 -1 1)"
expect 0 less compare -q --time-limit 5m "$long" "$long+10^-300"

# This is the deepest nesting that's read.
deep="$(printf '√(%.0s' $(seq 248))√2$(printf ')%.0s' $(seq 248))"
expect 0 "$deep" simplify -q --time-limit 5m "$deep"

# Lost output is exit code 4, whatever the answer was, and is reported in one line.
# expect_lost ARGUMENT...
expect_lost() {
  code=0
  "$PROGRAM" "$@" 2> err || code=$?
  if [ "$code $(cut -d : -f 1,2 err)" != '4 surd: the output is incomplete' ]; then
    echo "expected lost output from $*, but got: $code $(cat err)" >&2
    exit 1
  fi
}

expect_lost simplify √8 > /dev/full
expect_lost compare √8 3 > /dev/full
expect_lost order -q --time-limit 200ms "$tiny" 0 > /dev/full
echo 'Ann: x' | expect_lost mark 1 - > /dev/full
expect_lost --help > /dev/full
expect_lost compare -h > /dev/full

# A reader that leaves early ends it quietly, as it does other commands. No pipe holds this much.
{ "$PROGRAM" simplify -q 10^3000000 2> err || echo $? > code; } | head -c 1 > /dev/null
test "$(cat code err)" = 141
