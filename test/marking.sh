#!/bin/sh
# Runs the built program, $PROGRAM, on classes with lines that are too much work to mark, and on a
# very large class.
set -eu
. "$(dirname "$0")/expect.sh"

tiny='(√2 - 1)^999999999999'

printf '%s\n' "Ann: $tiny" 'Bo: √8 - 2√2 = 0' "Cy: 1 + $tiny" > class.txt
expect 3 'Ann: undecided
Bo: right
Cy: wrong, too large
right 1, not simplified 0, wrong 1, blank 0, check by hand 1' mark --time-limit 1s 0 class.txt

# What wasn't reduced is never the same as another answer, and as a step it has to be checked.
printf '%s\n' "Ann: 1 + $tiny" "Bo: $tiny = 1 + $tiny" > class.txt
expect 3 'Ann: wrong, too large
Bo: wrong, too large; check step 1; step 2 is wrong
right 0, not simplified 0, wrong 2, blank 0, check by hand 0' mark --time-limit 500ms 0 class.txt

# around ANSWER_FILE
# Writes a class with that answer between two that are the same.
around() {
  { printf 'Ann: 2\nBo: '; cat "$1"; printf '\nCy: √4\n'; } > class.txt
}

only_bo_is_undecided='Ann: wrong, too large
Bo: undecided
Cy: wrong, too large, same as Ann
right 0, not simplified 0, wrong 2, blank 0, check by hand 1'

# Just to read this decimal, in lowest terms, would take minutes.
{ printf 0.; seq 1000000 | tr -d '\n'; } > answer
around answer
expect 3 "$only_bo_is_undecided" mark --time-limit 500ms 1 class.txt

# The first of these runs out of memory as it's read, and the second as it's reduced.
(
  export STET_MEMORY=1G
  yes 1 | head -n 20000000 | paste -s -d + > answer
  around answer
  expect 3 "$only_bo_is_undecided" mark --time-limit 1h 1 class.txt
  echo '1 + (1/2)^999999999999' > answer
  around answer
  expect 3 "$only_bo_is_undecided" mark --time-limit 1h 1 class.txt
)

# One answer may take any number of lines, and its steps are numbered straight through.
{ echo Ann:; yes '  = 1' | head -n 100000; printf '= 2\n= 1\nBo: 1\n'; } > class.txt
expect 0 'Ann: right; step 100001 is wrong
Bo: right
right 2, not simplified 0, wrong 0, blank 0, check by hand 0' mark 1 class.txt

# They're all searched for a wrong one, however many have to be checked by hand.
{ printf 'Ann:\r'; yes '  = x' | head -n 100000 | tr '\n' '\r'; printf '= 2\r= 1\r'; } > class.txt
expect 3 'Ann: right; check step 1; step 100001 is wrong
right 1, not simplified 0, wrong 0, blank 0, check by hand 0' mark 1 class.txt

# Comparing each of these wrong answers with every earlier one would take an hour.
{ seq -f 'a: √%g' 20000; seq -f 'b: 2√%g/2' 20000; } > class.txt
"$PROGRAM" mark √2 class.txt > out
test "$(grep -c '^b: .*same as a$' out) $(grep -c 'same as' out)" = '19999 19999'
test "$(tail -n 1 out)" = 'right 1, not simplified 1, wrong 39998, blank 0, check by hand 0'
