import ./evaluation
import ./expression
import ./roots
import ./samples { Sample }

fn form_of(written: Str) -> Form {
  parsed = expression.parse(written)
  of(roots.with_roots((edit known) => evaluation.value_of(parsed, edit known)))
}

fn tidy(written: Str) -> Text { form_of(written).text }

test "square factors come out, and denominators are whole" {
  expect tidy("√72 + √8") == "8√2"
  expect tidy("√(3/8)") == "√6/4"
  expect tidy("√10 + √3 - 1 - √2") == "√3 - 1 - √2 + √10"
  expect tidy("-1/2 - 1/√3") == "(-3 - 2√3)/6"
  expect tidy("1/(1 + √2 + √3)") == "(2 + √2 - √6)/4"
  expect tidy("((1 + √5)/2)^-10") == "(123 - 55√5)/2"
  expect tidy("√0 + √2 - 2/√2") == "0"
}

test "a root unnests to the nonnegative value" {
  expect tidy("√(3 - 2√2)") == "√2 - 1"
  expect tidy("√((1 - √2)^2)") == "√2 - 1"
  expect tidy("√(2 - √3)") == "(√6 - √2)/2"
  expect tidy("√(12 + 2√6 + 2√14 + 2√21)") == "√2 + √3 + √7"
  expect tidy("√√(49 - 20√6)") == "√3 - √2"
  expect tidy("√(16 - 2√29 + 2√(55 - 10√29))") == "√5 + √(11 - 2√29)"
}

test "a root that doesn't unnest stays, without its square factors" {
  expect tidy("√(2 + √(2 - √2))") == "√(2 + √(2 - √2))"
  expect tidy("√(4 + 3√2)") == "√(4 + 3√2)"
  expect tidy("√√32") == "2√(√2)"
  expect tidy("-√((5 + √5)/8)") == "-√(10 + 2√5)/4"
}

test "related nested roots become one, whichever comes first" {
  expect tidy("√(2 + √2) * √(2 - √2)") == "√2"
  expect tidy("√(2 + √2) + √(2 - √2)") == "√(4 + 2√2)"
  expect tidy("√(2 - √2) + √(2 + √2)") == "√(4 + 2√2)"
  expect tidy("√(11 + 2√29) + √(11 - 2√29)") == "√(22 + 2√5)"
  expect tidy("1/√(2 + √2)") == "√(4 - 2√2)/2"
}

test "a form says when a square factor may be left" {
  expect form_of("√(1000003^2 * 1000033)").may_hide_square
  expect form_of("√(1000003^2 * 1000033 * (1 + √2))").may_hide_square
  expect not form_of("√(1000003 * 1000033)").may_hide_square
}

test "an expression with no value gets no form" {
  expect tidy("0/(√(5 + 2√6) - √2 - √3)") fails evaluation.Undefined.division_by_zero
  expect tidy("(√8 - 2√2)^-1") fails evaluation.Undefined.division_by_zero
  expect tidy("(√8 - 2√2)^0") fails evaluation.Undefined.zero_to_the_zero
  expect tidy("0 * √(1 - √2)^2") fails evaluation.Undefined.negative_root("1 - √2")
}

test "a number has one form, however it's reached" (a: Sample, b: Sample) {
  (x, y) = (text(a.number()), text(b.number()))
  expect (x == y) == (a == b)
  expect tidy(x) == x
  expect tidy("({y}) + ({x}) - ({y})") == x
  expect tidy("√(({x})^2)") == text(a.number().abs())
  if y != "0" { expect tidy("(1/({y})) * ({x}) * ({y})") == x }
}
