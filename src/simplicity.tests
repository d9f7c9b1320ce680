fn reason_for(text: Str) -> Reason? { first_reason(expression.parse(text)) }

test "signs, the order of terms and spare brackets don't matter" {
  text = each(
    "0",
    "-1/2",
    "0.50",
    "√2/2 + √6/2",
    "-(-(√6) - √2)/2",
    "(√2 + (1 - √3))/(-(2))",
    "0.5√2 + (1/2)√6",
    "√3 * 2",
    "(-2)(-√3)",
    "3√2/2",
    "1/2 * √3",
    "√3 * -(-1/-2)",
    "√(2√2 + 4)",
    "√√2",
  )
  expect reason_for(text) is none
}

test "a root in a divisor, or under a negative power, comes before any other reason" {
  text = each("1/√2", "1/(1 + 2√2)", "√2^-1", "(1 + √2^2)^-2", "√(1/2) + √(1 + 1/√4)", "1/2/√3")
  expect reason_for(text) == :root_in_denominator
}

test "a division or a decimal under a root comes next" {
  text = each("√(3/2)", "√0.5", "√2.0", "√(4/2)", "2^2 + √(1 + (√2/2)^2)")
  expect reason_for(text) == :fraction_under_root
}

test "arithmetic is left in a power, a divisor, a numerator or a product" {
  for text in ["2^1", "√2²", "2^-1", "√2^0", "√(2^-1)"] {
    expect reason_for(text) == :arithmetic_left
  }

  for text in ["1/(1 + 1)", "1/2.0", "1/(1/2)", "1/(2 * 3)", "(1/(1 + 1))√2"] {
    expect reason_for(text) == :arithmetic_left
  }

  for text in ["1/2/3", "1.5/2", "(√8/2 + 1)/2", "0.5√2/3", "(1/2)√2/3", "(1.5/2)√2"] {
    expect reason_for(text) == :arithmetic_left
  }

  for text in [
    "2 * 3", "√2√3", "2(1 + √2)", "2 * 3√2", "2(3√2)", "√2/2 * 3", "3(√2/2)", "((1 + 2)/2)√3",
    "√(2 * 3)", "1/2 * 3", "1 * 1 * 1 * √8",
  ] {
    expect reason_for(text) == :arithmetic_left
  }
}
