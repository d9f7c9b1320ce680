import ./samples { Sample }

fn comparison_of(first: Str, second: Str) -> Comparison {
  compare_values(expression.parse(first), expression.parse(second))
}

// Also checks that swapping the two gives the opposite relation.
fn relation_of(first: Str, second: Str) -> Relation {
  found = comparison_of(first, second).relation()
  expect Int(comparison_of(second, first).relation()) == 2 - Int(found)
  found
}

test "answers that look nothing alike are proved equal" {
  expect relation_of("√2 + √3", "1/√(5 - 2√6)") == :equal
  expect relation_of("√(4 + 3√2)", "√√2 + √√8") == :equal
  expect relation_of("√5 + √(22 + 2√5)", "√(11 + 2√29) + √(16 - 2√29 + 2√(55 - 10√29))") == :equal
  expect relation_of("√(2 + √(2 + √(2 + √2))) * √(2 - √(2 + √(2 + √2)))", "√(2 - √(2 + √2))")
    == :equal
}

test "a square factor that wasn't found doesn't make answers unequal" {
  expect relation_of("√(1000003^2 * 1000033)", "1000003√1000033") == :equal
  expect relation_of("√(1000003^2 * 1000033 * (1 + √2))", "1000003√1000033√(1 + √2)") == :equal
}

test "answers that floating point can't tell apart are ordered" {
  expect relation_of("√2", "1.41421356237309504880168872420969807856967187537694") == :greater
  expect relation_of("√(10^40 + 1) + √(10^40 - 1)", "2 * 10^20") == :less
  expect relation_of("√(5 + 2√6) + 10^-500", "√2 + √3") == :greater
  expect relation_of(
    "√2 + √3 + √5 + √7 + √11 + √13 + √17",
    "√2 + √3 + √5 + √7 + √11 + √13 + √17 + 10^-99",
  ) == :less
}

expect relation_of("√(3 - 2√2)", "1 - √2") == :greater

test "a long sum is told apart by a fraction" {
  :apart(gap) = comparison_of("√2 + √3 + √5 + √7", "√11 + √13 + 1.1") else panic("expected a gap")
  expect gap.is_first_less == false and "{gap.between}" == "289/36"
}

test "the relation agrees with floating point where that's enough" (a: Sample, b: Sample) {
  expected: Relation = if a == b {
    :equal
  } else if a.float() < b.float() {
    :less
  } else {
    :greater
  }

  expect relation_of(form.text(a.number()), form.text(b.number())) == expected
}

test "an answer that wasn't reduced is only called unequal if bounds show that it is" {
  answer = answers.read("√(5 + 2√6)")
  expect compare(answer, answers.read("√2 + √3"), forever) == :undecided
  expect compare(answer, answer, forever) == :undecided
  expect compare(answer, answers.read("√10"), forever).relation() == :less
}
