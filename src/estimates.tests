import ./form
import ./samples { Sample }

fn is_less(first: Str, second: Str) -> Bool? {
  gap_between(expression.parse(first), expression.parse(second))?.is_first_less
}

test "values that differ are parted" {
  expect is_less("√2 + √3", "√10") == true
  expect is_less("-1/(1 - √2)^-3 + 10^-1000", "5√2 - 7") == false
  expect is_less("(√2 - 1)^999999999999", "0.001") == true
  expect is_less("(-5)^0", "0.999") == false
}

test "an expression that may have no value is never placed" {
  expect is_less("0/(√2√2 - 2)", "1") is none
  expect is_less("√(-(10^-2000))", "1") is none
  expect is_less("(√2√2 - 2)^0", "5") is none
}

test "equal values are never parted" (a: Sample, b: Sample) {
  (x, y) = (form.text(a.number()), form.text(b.number()))
  expect is_less("({x})^3 * ({y}) / ({x})^2", "√(({x})^4) * ({x})^-1 * ({y})") is none
  expect is_less("({x}) - ({y})", form.text(a.number().minus(b.number()))) is none
}
