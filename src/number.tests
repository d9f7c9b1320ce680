import ./samples { Sample, is_near, to_float }

test "arithmetic agrees with floating point" (a: Sample, b: Sample) {
  (x, y) = (a.number(), b.number())
  expect is_near(to_float(x.plus(y)), a.float() + b.float())
  expect is_near(to_float(x.minus(y)), a.float() - b.float())
  expect is_near(to_float(x.times(y)), a.float() * b.float())
  expect is_near(to_float(x.power(3)), a.float().powi(3))
  expect x.sign() == if a.float() > 0.0 { 1 } else if a.float() < 0.0 { -1 } else { 0 }
}

test "the laws of arithmetic hold exactly" (a: Sample, b: Sample, c: Sample) {
  (x, y, z) = (a.number(), b.number(), c.number())
  expect x.equals(y) == (a == b)
  expect x.times(y.plus(z)).equals(y.times(x).plus(z.times(x)))
  expect x.times(y).times(z).equals(x.times(y.times(z)))
  if not x.is_zero() { expect y.times(x).times(x.reciprocal()).equals(y) }
}

test "a number is the sum of its terms" (a: Sample) {
  var total = Number.from_int(0)
  for term in a.number().terms() {
    for root in term.roots { expect root.depth > term.factor.depth() }
    total = total.plus(term.value())
  }

  expect total.equals(a.number())
}

test "the sign of a tiny difference of huge parts is found" {
  // (1 - √2)ⁿ has parts of about 380 digits, which cancel to about 10⁻³⁸³.
  base = Sample { coefficients: [1, -1, 0, 0, 0, 0] }.number()
  expect base.power(1000).sign() == 1
  expect base.power(1001).sign() == -1
}
