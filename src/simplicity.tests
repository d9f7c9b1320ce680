import ./answers
import ./form
import ./samples { Sample }

fn reason_for(text: Str) -> Reason? { first_reason(expression.parse(text)) }

test "signs, the order of terms and spare brackets don't matter" {
  text = each(
    "0",
    "-1/2",
    "0.50",
    "√2/2 + √6/2",
    "-(-(√6) - √2)/2",
    "(√2 + (1 - √3))/(-(2))",
    "0.5√2 + (1/2)√6",
    "√3 * 2",
    "(-2)(-√3)",
    "3√2/2",
    "1/2 * √3",
    "√3 * -(-1/-2)",
    "√(2√2 + 4)",
    "√√2",
  )
  expect reason_for(text) is none
}

test "a root in a divisor, or under a negative power, comes before any other reason" {
  text = each("1/√2", "1/(1 + 2√2)", "√2^-1", "(1 + √2^2)^-2", "√(1/2) + √(1 + 1/√4)", "1/2/√3")
  expect reason_for(text) == :root_in_denominator
}

test "a division or a decimal under a root comes next" {
  text = each("√(3/2)", "√0.5", "√2.0", "√(4/2)", "2^2 + √(1 + (√2/2)^2)")
  expect reason_for(text) == :fraction_under_root
}

test "arithmetic is left in a power, a divisor, a numerator or a product" {
  for text in ["2^1", "√2²", "2^-1", "√2^0", "√(2^-1)"] {
    expect reason_for(text) == :arithmetic_left
  }

  for text in ["1/(1 + 1)", "1/2.0", "1/(1/2)", "1/(2 * 3)", "(1/(1 + 1))√2"] {
    expect reason_for(text) == :arithmetic_left
  }

  for text in ["1/2/3", "1.5/2", "(√8/2 + 1)/2", "0.5√2/3", "(1/2)√2/3", "(1.5/2)√2"] {
    expect reason_for(text) == :arithmetic_left
  }

  for text in [
    "2 * 3", "√2√3", "2(1 + √2)", "2 * 3√2", "2(3√2)", "√2/2 * 3", "3(√2/2)", "((1 + 2)/2)√3",
    "√(2 * 3)", "1/2 * 3", "1 * 1 * 1 * √8",
  ] {
    expect reason_for(text) == :arithmetic_left
  }
}

test "arithmetic is left in a root times 0 or 1, in either order and with any sign" {
  number = each("0", "1", "-0", "-1", "+1", "(-(-1))", "01")
  root = each("√2", "(-√2)", "√8", "√(2 + √2)")
  product = each("{number}{root}", "{root} × {number}")
  text = each(
    product,
    "{number}{root}/2",
    "({number} × {root})/2",
    "(3 - {product})/2",
    "√(5 + {product})",
  )
  expect reason_for(text) == :arithmetic_left
}

expect reason_for("√(0√2)") == :arithmetic_left
expect reason_for("1√2/√3") == :root_in_denominator
expect reason_for("1√0.5") == :fraction_under_root

test "a fraction, a decimal or another whole number isn't a multiplier of 0 or 1" {
  for text in ["1/2 × √2", "-1/2 × √2", "(1/2)√2", "√2 × (1/2)", "1.0√2", "0.0√2", "10√2", "-√2"] {
    expect reason_for(text) is none
  }

  for text in ["1/1 × √2", "0/2 × √2", "(2/2)√2", "√2(0/2)"] {
    expect reason_for(text) == :fraction_cancels
  }
}

test "a root times a fraction has the same reason as with the fraction first" {
  root = each("√2", "(-√8)", "√1", "√(3 + 2√2)", "√(2 + 1√2)", "√0.5")
  (top, bottom) = (each("0", "1", "-01", "2"), each("1", "2", "(-3)"))
  for place in ["#", "1 - #", "√2 + #", "(#)/5", "3(#)", "√(9 + #)"] {
    fraction_first = reason_for(place.replace("#", "{top}/{bottom} × {root}"))
    for product in [
      "{root} × {top}/{bottom}",
      "{root} × ({top}/{bottom})",
      "{root}({top}) ÷ {bottom}",
      "({root} × {top})/{bottom}",
      "(-(-({root} × {top})))/{bottom}",
    ] {
      expect reason_for(place.replace("#", product)) == fraction_first
    }
  }
}

test "a root of 0, of 1 or of terms that share a square has a square factor" {
  text = each(
    "√0",
    "√(-(-1))",
    "√4",
    "2√50",
    "√(8 + 4√3)",
    "√(4 + √8)",
    "√(9√2)",
    "√(4 + 4)",
    "√(3 + 2√2) + √12/2",
  )
  expect reason_for(text) == :square_factor
}

test "square factors are searched for as far as simplify does" {
  expect reason_for("√999969000187000867") == :square_factor   // 999983² × 1000003
  expect reason_for("√2000000028000000098") == :square_factor  // 2 × 1000000007²
  expect reason_for("√1000039000207000297") is none            // 1000003² × 1000033
}

test "a root unnests if its value takes fewer levels than were written" {
  text = each(
    "√(2 + √3)",
    "√(3 - 2)",
    "√(1 + 3)",
    "√(2 + √2 - √2)",
    "√(5 + √(3 + 2√2))",
    "1 + 1 + √(3 - 2√2)",
  )
  expect reason_for(text) == :root_unnests
}

test "there are terms to collect in the step, or under any root" {
  text = each(
    "0 + √2",
    "1 - 1",
    "1/2 + 1/3",
    "(3√2 + √6)/2 - √2",
    "√(2 + 3)",
    "√√(1 + √2 + √2)",
    "√(2 + √2) + √(2 - √2)",
    "2/4 + 1",
    "√1000039000207000297 + √1000033",
  )
  expect reason_for(text) == :terms_to_collect
}

test "a fraction cancels if it's over 1, or all of it shares a factor" {
  text = each(
    "2/4",
    "0/5",
    "√2/-1",
    "(2 + 4√2)/6",
    "√2/2 + 3√6/6",
    "(2/4)√2",
    "2/4 * √2",
    "√2 * 2/4",
    "(3/1)√2",
  )
  expect reason_for(text) == :fraction_cancels
  expect reason_for("(2 + 3√2)/6") is none
}

test "a standard form has no reason" (a: Sample, b: Sample) {
  (x, y) = (form.text(a.number()), form.text(b.number().abs()))
  text = each("({x})/6", "√({y})", "({x})/(1 + √({y}))")
  expect reason_for(answers.reduce(expression.parse(text), shows_working: false).form.text) is none
}
