import ./answers
import ./expression
import ./samples { Sample }

fn reduced(written: Str) -> answers.Reduction {
  answers.reduce(expression.parse(written), shows_working: true)
}

fn steps_of(written: Str) -> List<Text> {
  reduced(written).steps.map(step => "{step.reason}: {step.chain}")
}

test "roots are tidied one at a time" {
  expect steps_of("√(3/8) - √36 + √72") == [
    "clear the denominator under the root: √(3/8) = √24/8 = √6/4",
    "take the root: √36 = √(6²) = 6",
    "pull out the square factor: √72 = √(6² × 2) = 6√2",
    "use one denominator: √6/4 - 6 + 6√2 = (24√2 - 24 + √6)/4",
  ]
  expect steps_of("√(3 - 2√2)")
    == ["unnest, to the nonnegative root: √(3 - 2√2) = √((√2 - 1)²) = √2 - 1"]
  expect steps_of("√(8 + 4√2)")
    == ["doesn't unnest: √(8 + 4√2)", "pull out the square factor: √(8 + 4√2) = 2√(2 + √2)"]
}

test "a denominator is cleared by sign-flipped partners, and then by its last root" {
  expect steps_of("1/(1 + √2 + √3)") == [
    "multiply top and bottom by 1 + √2 - √3: 1/(1 + √2 + √3) = (1 + √2 - √3)/(2√2)",
    "multiply top and bottom by √2: (1 + √2 - √3)/(2√2) = (2 + √2 - √6)/4",
  ]
  expect steps_of("3/(√3 + √6)") == [
    "multiply top and bottom by √6 - √3: 3/(√3 + √6) = (3√6 - 3√3)/3",
    "divide: (3√6 - 3√3)/3 = √6 - √3",
  ]
}

test "products, powers and like terms are shown" {
  expect steps_of("-2√3 * -√6 - (1 - √2)^2") == [
    "multiply: -2√3 × (-√6) = 6√2",
    "take the power: (1 - √2)^2 = 3 - 2√2",
    "collect like terms: 6√2 - (3 - 2√2) = 8√2 - 3",
  ]
}

expect steps_of("(1 + 3√5)/2").is_empty()

test "each step reads back as expressions with one value" (a: Sample, b: Sample) {
  set_time_limit(120s)
  if b.number().is_zero() { return }
  (x, y) = (form.text(a.number()), form.text(b.number()))
  for step in reduced("-({x})/({y}) - ({x}) * ({y})^-1 + √(3({x})^2/4)").steps {
    forms = step.chain.split_text(" = ").map(part => reduced(part).form.text)
    for each_form in forms { expect each_form == forms[0] }
  }
}
