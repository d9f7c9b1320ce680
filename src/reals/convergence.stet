// Each operation on formulas that converge gives one that converges. Only proofs use this.
import ./formulas {
  Formula, Whole, at, cancel_at_most, cancel_within, converges, floor_root, is_at_most, is_steady,
  is_steady_at, is_under, is_under_at, product_within, roots_keep_order, scaled, size, size_at,
  steady_at, steady_converges, under_is_at_most, within,
}

pub proof fn whole_converges(n: Int) { claim converges(:whole(n)) }

pub proof fn negative_converges(f: Formula) {
  require converges(f)
  claim converges(:negative(f))

  prove every c: Whole {
    if is_steady(f, c.value) { converges(:negative(f)) }
  } by {
    steady_at(f, c.value, 1, 1)
  }
}

pub proof fn sum_converges(f: Formula, g: Formula) {
  require converges(f), converges(g)
  claim converges(:sum(f, g))

  prove every c: Whole, d: Whole {
    if is_steady(f, c.value) and is_steady(g, d.value) { converges(:sum(f, g)) }
  } by {
    steady_converges(:sum(f, g), c.value + d.value)
  }
}

// `a` and `b` are at the scale s, and `fine_a` and `fine_b` at s × k.
proof fn product_step(
  a: Int,
  b: Int,
  fine_a: Int,
  fine_b: Int,
  s: Int,
  k: Int,
  c: Int,
  d: Int,
  m: Int,
  n: Int,
) {
  require s >= 1, k >= 1, within(fine_a - k * a, c * k), within(fine_b - k * b, d * k)
  require within(fine_a, m * (s * k)), within(b, n * s)
  claim within(scaled(fine_a, fine_b, s * k) - k * scaled(a, b, s), (m * d + n * c + 2) * k)

  (coarse, fine) = (scaled(a, b, s), scaled(fine_a, fine_b, s * k))
  product_within(fine_a, m * (s * k), fine_b - k * b, d * k)
  product_within(b * k, n * s * k, fine_a - k * a, c * k)
  product_within(coarse * s - a * b, s, k * k, k * k)
}

proof fn product_is_steady(f: Formula, g: Formula, c: Int, d: Int, s: Whole, k: Whole) {
  require is_steady(f, c), is_steady(g, d)
  claim is_steady_at(:product(f, g), size(f, c) * d + size(g, d) * c + 2, s, k)

  if s.value >= 1 and k.value >= 1 {
    fine = s.value * k.value
    size_at(f, c, fine)
    product_step(
      at(f, s.value),
      at(g, s.value),
      at(f, fine),
      at(g, fine),
      s.value,
      k.value,
      c,
      d,
      size(f, c),
      size(g, d),
    )
  }
}

pub proof fn product_converges(f: Formula, g: Formula) {
  require converges(f), converges(g)
  claim converges(:product(f, g))

  prove every c: Whole, d: Whole {
    if is_steady(f, c.value) and is_steady(g, d.value) { converges(:product(f, g)) }
  } by {
    error = size(f, c.value) * d.value + size(g, d.value) * c.value + 2
    prove every s: Whole, k: Whole { is_steady_at(:product(f, g), error, s, k) } by {
      product_is_steady(f, g, c.value, d.value, s, k)
    }
  }
}

proof fn root_step(x: Int, fine_x: Int, k: Int, c: Int) {
  require k >= 1, c >= 0, within(fine_x - k * k * x, c * (k * k))
  claim within(floor_root(fine_x) - k * floor_root(x), (c + 1) * k)

  (coarse, fine) = (floor_root(x), floor_root(fine_x))

  // This bounds the finer root from above, and the next step from below.
  roots_keep_order(fine, k * (coarse + 1 + c))
  roots_keep_order(k * coarse, fine + 1 + c * k)
}

proof fn root_is_steady(f: Formula, c: Int, scale: Whole, finer: Whole) {
  require is_steady(f, c)
  claim is_steady_at(:root(f), c + 1, scale, finer)

  (s, k) = (scale.value, finer.value)
  if s >= 1 and k >= 1 {
    mul_monotonic(1, s, s)
    mul_monotonic(1, k, k)
    root_step(at(f, s * s), at(f, s * k * (s * k)), k, c)
  }
}

pub proof fn root_converges(f: Formula) {
  require converges(f)
  claim converges(:root(f))

  prove every c: Whole {
    if is_steady(f, c.value) { converges(:root(f)) }
  } by {
    prove every s: Whole, k: Whole { is_steady_at(:root(f), c.value + 1, s, k) } by {
      root_is_steady(f, c.value, s, k)
    }
  }
}

// An approximation that's further above zero than its error shows that the number is positive.
pub spec fn is_clear_of_zero(f: Formula, error: Int, scale: Int) -> Bool {
  is_steady(f, error) and scale >= 1 and at(f, scale) > error
}

pub proof fn stays_clear(f: Formula, c: Int, t: Int, s: Int) {
  require is_clear_of_zero(f, c, t), s >= 1
  claim c >= 0 and at(f, s) >= -c and s <= t * (c + 1) * max(at(f, s), 1)

  // The approximation at the scale s × t is close to both of the others.
  steady_at(f, c, t, s)
  steady_at(f, c, s, t)
}

pub proof fn positive_is_clear(f: Formula) {
  require converges(f), not is_at_most(f, :whole(0))
  claim any c: Whole, t: Whole { is_clear_of_zero(f, c.value, t.value) }
}

// With s at most `most` × m, s²/m is at most `most` × s.
pub proof fn reciprocal_size(m: Int, s: Int, most: Int) {
  require m >= 1, s >= 1, s <= most * m
  claim most >= 1 and 0 <= scaled(s, s, m) <= most * s
}

proof fn reciprocal_step(m: Int, fine_m: Int, s: Int, k: Int, c: Int, most: Int) {
  require m >= 1, fine_m >= 1, s >= 1, k >= 1, c >= 0, within(k * m - fine_m, c * k)
  require s <= most * m, s * k <= most * fine_m
  claim within(scaled(s * k, s * k, fine_m) - k * scaled(s, s, m), (most * most * c + c + 2) * k)

  (coarse, fine) = (scaled(s, s, m), scaled(s * k, s * k, fine_m))
  reciprocal_size(fine_m, s * k, most)
  product_within(fine, most * most * m * k, k * m - fine_m, c * k)
  cancel_within(fine - k * coarse, (most * most * c + c + 2) * k, m * k)
}

spec fn reciprocal_error(c: Int, t: Int) -> Int {
  t * (c + 1) * (t * (c + 1)) * (c + 1) + (c + 1) + 2
}

proof fn reciprocal_is_steady(f: Formula, c: Int, t: Int, scale: Whole, finer: Whole) {
  require is_clear_of_zero(f, c, t)
  claim is_steady_at(:reciprocal(f), reciprocal_error(c, t), scale, finer)

  (s, k) = (scale.value, finer.value)
  if s >= 1 and k >= 1 {
    stays_clear(f, c, t, s)
    reciprocal_step(max(at(f, s), 1), max(at(f, s * k), 1), s, k, c + 1, t * (c + 1))
  }
}

pub proof fn reciprocal_converges(f: Formula) {
  require converges(f), not is_at_most(f, :whole(0))
  claim converges(:reciprocal(f))

  // A positive number stays clear of zero, so its reciprocal is bounded.
  positive_is_clear(f)
  prove every c: Whole, t: Whole {
    if is_clear_of_zero(f, c.value, t.value) { converges(:reciprocal(f)) }
  } by {
    error = reciprocal_error(c.value, t.value)
    prove every s: Whole, k: Whole { is_steady_at(:reciprocal(f), error, s, k) } by {
      reciprocal_is_steady(f, c.value, t.value, s, k)
    }
  }
}
