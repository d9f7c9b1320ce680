# Checks a run of the built program, $PROGRAM. The shell scripts here share it.

# expect CODE OUTPUT ARGUMENT...
# Nothing may be written to standard error.
expect() { expect_through cat "$@"; }

# expect_last_line CODE LAST_LINE ARGUMENT...
expect_last_line() { expect_through 'tail -n 1' "$@"; }

# expect_through FILTER CODE FILTERED_OUTPUT ARGUMENT...
expect_through() {
  filter=$1
  expected="$2 $3"
  shift 3
  code=0
  "$PROGRAM" "$@" > out 2> err || code=$?
  actual="$code $($filter out; cat err)"
  if [ "$actual" != "$expected" ]; then
    echo "expected: $expected" | cut -c 1-300
    echo "but got:  $actual" | cut -c 1-300
    exit 1
  fi
}
