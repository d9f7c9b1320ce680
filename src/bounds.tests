fn between(low: Int, high: Int) -> Bounds {
  Bounds { low: Integer.from_int(low), high: Integer.from_int(high) }
}

fn tenths() -> Scale { Integer.from_int(10) }

test "each end moves outward" {
  third = Fraction.from_int(3).reciprocal()
  expect Bounds.around(third, tenths()) == between(3, 4)
  expect Bounds.around(third.negated(), tenths()) == between(-4, -3)
  expect between(3, 4).plus(between(5, 7).negated()) == between(-4, -1)
  expect between(-13, 4).times(between(-5, 7), tenths()) == between(-10, 7)
  expect between(3, 7).reciprocal(tenths()) == between(14, 34)
  expect between(-7, -3).reciprocal(tenths()) == between(-34, -14)
  expect between(20, 30).root(tenths()) == between(14, 18)
}

test "bounds that reach zero or touch each other settle nothing" {
  expect between(0, 1).reciprocal(tenths()) is none
  expect between(-1, 1).root(tenths()) is none
  expect not between(1, 2).is_below(between(2, 3))
  expect between(1, 2).is_below(between(3, 3))
}

test "a product's bounds hold the product of any points between the ends" (
  xs: [i8; 3],
  ys: [i8; 3],
) {
  (x, y) = (xs.map(n => Int(n)).sorted(), ys.map(n => Int(n)).sorted())
  found = between(x[0], x[2]).times(between(y[0], y[2]), tenths())
  product = Integer.from_int(x[1] * y[1])
  expect found.low.mul_int(10).compare(product) <= 0 <= found.high.mul_int(10).compare(product)
}
