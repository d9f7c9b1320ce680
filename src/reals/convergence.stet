// Each operation on formulas that converge gives one that converges. Only proofs use this.
import ./formulas {
  Formula, Whole, at, cancel_at_most, cancel_within, converges, floor_root, is_at_most, is_steady,
  is_steady_at, is_under, is_under_at, product_within, roots_keep_order, scaled, size, size_at,
  steady_at, steady_converges, under_is_at_most, within,
}

pub proof fn whole_converges(n: Int) {
  claim converges(:whole(n))

  steady_converges(:whole(n), 0)
}

pub proof fn negative_converges(f: Formula) {
  require converges(f)
  claim converges(:negative(f))

  unfold converges(f)
  prove every c: Whole {
    if is_steady(f, c.value) { converges(:negative(f)) }
  } by {
    steady_at(f, c.value, 1, 1)
    prove every s: Whole, k: Whole { is_steady_at(:negative(f), c.value, s, k) } by {
      if s.value >= 1 and k.value >= 1 { steady_at(f, c.value, s.value, k.value) }
    }

    steady_converges(:negative(f), c.value)
  }
}

pub proof fn sum_converges(f: Formula, g: Formula) {
  require converges(f), converges(g)
  claim converges(:sum(f, g))

  unfold converges(f)
  unfold converges(g)
  prove every c: Whole, d: Whole {
    if is_steady(f, c.value) and is_steady(g, d.value) { converges(:sum(f, g)) }
  } by {
    steady_at(f, c.value, 1, 1)
    steady_at(g, d.value, 1, 1)
    prove every s: Whole, k: Whole { is_steady_at(:sum(f, g), c.value + d.value, s, k) } by {
      if s.value >= 1 and k.value >= 1 {
        steady_at(f, c.value, s.value, k.value)
        steady_at(g, d.value, s.value, k.value)
      }
    }

    steady_converges(:sum(f, g), c.value + d.value)
  }
}

// `a` and `b` are at the scale s, and `fine_a` and `fine_b` at s × k.
proof fn product_step(
  a: Int,
  b: Int,
  fine_a: Int,
  fine_b: Int,
  s: Int,
  k: Int,
  c: Int,
  d: Int,
  m: Int,
  n: Int,
) {
  require s >= 1, k >= 1, within(fine_a - k * a, c * k), within(fine_b - k * b, d * k)
  require within(fine_a, m * (s * k)), within(b, n * s)
  claim within(scaled(fine_a, fine_b, s * k) - k * scaled(a, b, s), (m * d + n * c + 2) * k)

  mul_monotonic(1, s, k)
  (coarse, fine) = (scaled(a, b, s), scaled(fine_a, fine_b, s * k))
  product_within(fine_a, m * (s * k), fine_b - k * b, d * k)
  product_within(b, n * s, k, k)
  product_within(b * k, n * s * k, fine_a - k * a, c * k)
  product_within(coarse * s - a * b, s, k * k, k * k)
  mul_monotonic(1, k, s * k)
  cancel_within(fine - k * coarse, (m * d + n * c + 2) * k, s * k)
}

proof fn product_is_steady(f: Formula, g: Formula, c: Int, d: Int, s: Whole, k: Whole) {
  require is_steady(f, c), is_steady(g, d)
  claim is_steady_at(:product(f, g), size(f, c) * d + size(g, d) * c + 2, s, k)

  if s.value >= 1 and k.value >= 1 {
    fine = s.value * k.value
    mul_monotonic(1, s.value, k.value)
    steady_at(f, c, s.value, k.value)
    steady_at(g, d, s.value, k.value)
    size_at(f, c, fine)
    size_at(g, d, s.value)
    product_step(
      at(f, s.value),
      at(g, s.value),
      at(f, fine),
      at(g, fine),
      s.value,
      k.value,
      c,
      d,
      size(f, c),
      size(g, d),
    )
  }
}

pub proof fn product_converges(f: Formula, g: Formula) {
  require converges(f), converges(g)
  claim converges(:product(f, g))

  unfold converges(f)
  unfold converges(g)
  prove every c: Whole, d: Whole {
    if is_steady(f, c.value) and is_steady(g, d.value) { converges(:product(f, g)) }
  } by {
    steady_at(f, c.value, 1, 1)
    steady_at(g, d.value, 1, 1)
    error = size(f, c.value) * d.value + size(g, d.value) * c.value + 2
    prove every s: Whole, k: Whole { is_steady_at(:product(f, g), error, s, k) } by {
      product_is_steady(f, g, c.value, d.value, s, k)
    }

    steady_converges(:product(f, g), error)
  }
}

proof fn root_step(x: Int, fine_x: Int, k: Int, c: Int) {
  require k >= 1, c >= 0, within(fine_x - k * k * x, c * (k * k))
  claim within(floor_root(fine_x) - k * floor_root(x), (c + 1) * k)

  (coarse, fine) = (floor_root(x), floor_root(fine_x))
  mul_nonnegative(k, k)
  mul_nonnegative(c, k * k)
  mul_monotonic(x, max(x, 0), k * k)
  mul_nonnegative(max(x, 0), k * k)
  prove within(max(fine_x, 0) - k * k * max(x, 0), c * (k * k)) by { cases x >= 0 }
  prove c <= c * c
  mul_nonnegative(c, coarse + 1)
  mul_monotonic(max(x, 0) + c, (coarse + 1 + c) * (coarse + 1 + c), k * k)
  mul_nonnegative(k, coarse + 1 + c)
  roots_keep_order(fine, k * (coarse + 1 + c))
  mul_monotonic(coarse * coarse, max(x, 0), k * k)
  mul_monotonic(c, c * c, k * k)
  mul_nonnegative(c, k)
  mul_nonnegative(c * k, fine + 1)
  roots_keep_order(k * coarse, fine + 1 + c * k)
}

proof fn root_is_steady(f: Formula, c: Int, scale: Whole, finer: Whole) {
  require is_steady(f, c)
  claim is_steady_at(:root(f), c + 1, scale, finer)

  (s, k) = (scale.value, finer.value)
  if s >= 1 and k >= 1 {
    mul_monotonic(1, s, s)
    mul_monotonic(1, k, k)
    steady_at(f, c, s * s, k * k)
    prove s * s * (k * k) == s * k * (s * k)
    root_step(at(f, s * s), at(f, s * k * (s * k)), k, c)
  }
}

pub proof fn root_converges(f: Formula) {
  require converges(f)
  claim converges(:root(f))

  unfold converges(f)
  prove every c: Whole {
    if is_steady(f, c.value) { converges(:root(f)) }
  } by {
    steady_at(f, c.value, 1, 1)
    prove every s: Whole, k: Whole { is_steady_at(:root(f), c.value + 1, s, k) } by {
      root_is_steady(f, c.value, s, k)
    }

    steady_converges(:root(f), c.value + 1)
  }
}

// An approximation that's further above zero than its error shows that the number is positive.
pub spec fn is_clear_of_zero(f: Formula, error: Int, scale: Int) -> Bool {
  is_steady(f, error) and scale >= 1 and at(f, scale) > error
}

pub proof fn stays_clear(f: Formula, c: Int, t: Int, s: Int) {
  require is_clear_of_zero(f, c, t), s >= 1
  claim c >= 0 and at(f, s) >= -c and s <= t * (c + 1) * max(at(f, s), 1)

  steady_at(f, c, t, s)
  steady_at(f, c, s, t)
  prove at(f, t * s) == at(f, s * t)
  mul_monotonic(c + 1, at(f, t), s)
  prove s <= t * (at(f, s) + c)
  cancel_at_most(0, at(f, s) + c, t)
  mul_monotonic(at(f, s), max(at(f, s), 1), t)
  mul_nonnegative(t, c)
  mul_monotonic(1, max(at(f, s), 1), t * c)
}

pub proof fn positive_is_clear(f: Formula) {
  require converges(f), not is_at_most(f, :whole(0))
  claim any c: Whole, t: Whole { is_clear_of_zero(f, c.value, t.value) }

  unfold converges(f)
  prove every c: Whole {
    if is_steady(f, c.value) {
      any t: Whole { is_clear_of_zero(f, c.value, t.value) }
    }
  } by {
    steady_at(f, c.value, 1, 1)
    if every t: Whole { is_under_at(f, :whole(0), c.value, t) } {
      under_is_at_most(f, :whole(0), c.value)
    }

    prove every t: Whole {
      is_under_at(f, :whole(0), c.value, t) or is_clear_of_zero(f, c.value, t.value)
    }
  }
}

// With s at most `most` × m, s²/m is at most `most` × s.
pub proof fn reciprocal_size(m: Int, s: Int, most: Int) {
  require m >= 1, s >= 1, s <= most * m
  claim most >= 1 and 0 <= scaled(s, s, m) <= most * s

  mul_nonnegative(s, s)
  mul_monotonic(s, most * m, s)
  cancel_at_most(scaled(s, s, m), most * s, m)
}

proof fn reciprocal_step(m: Int, fine_m: Int, s: Int, k: Int, c: Int, most: Int) {
  require m >= 1, fine_m >= 1, s >= 1, k >= 1, c >= 0, within(k * m - fine_m, c * k)
  require s <= most * m, s * k <= most * fine_m
  claim within(scaled(s * k, s * k, fine_m) - k * scaled(s, s, m), (most * most * c + c + 2) * k)

  (coarse, fine) = (scaled(s, s, m), scaled(s * k, s * k, fine_m))
  mul_monotonic(1, s, k)
  reciprocal_size(fine_m, s * k, most)
  mul_nonnegative(most, k)
  mul_monotonic(s, most * m, most * k)
  product_within(fine, most * most * m * k, k * m - fine_m, c * k)
  product_within(coarse * m - s * s, m, k * k, k * k)
  mul_nonnegative(c, k)
  mul_monotonic(1, m, c * k)
  mul_monotonic(1, m, k)
  mul_nonnegative(c + 1, m * k)
  mul_monotonic(1, k, (c + 1) * (m * k))
  cancel_within(fine - k * coarse, (most * most * c + c + 2) * k, m * k)
}

spec fn reciprocal_error(c: Int, t: Int) -> Int {
  t * (c + 1) * (t * (c + 1)) * (c + 1) + (c + 1) + 2
}

proof fn floors_are_steady(a: Int, fine_a: Int, k: Int, c: Int) {
  require k >= 1, c >= 0, within(fine_a - k * a, c * k)
  claim within(k * max(a, 1) - max(fine_a, 1), (c + 1) * k)

  mul_nonnegative(c, k)
  if a >= 1 { mul_monotonic(1, a, k) } else { mul_monotonic(a, 0, k) }
}

proof fn reciprocal_is_steady(f: Formula, c: Int, t: Int, scale: Whole, finer: Whole) {
  require is_clear_of_zero(f, c, t)
  claim is_steady_at(:reciprocal(f), reciprocal_error(c, t), scale, finer)

  (s, k) = (scale.value, finer.value)
  if s >= 1 and k >= 1 {
    mul_monotonic(1, s, k)
    steady_at(f, c, s, k)
    stays_clear(f, c, t, s)
    stays_clear(f, c, t, s * k)
    floors_are_steady(at(f, s), at(f, s * k), k, c)
    reciprocal_step(max(at(f, s), 1), max(at(f, s * k), 1), s, k, c + 1, t * (c + 1))
  }
}

pub proof fn reciprocal_converges(f: Formula) {
  require converges(f), not is_at_most(f, :whole(0))
  claim converges(:reciprocal(f))

  positive_is_clear(f)
  prove every c: Whole, t: Whole {
    if is_clear_of_zero(f, c.value, t.value) { converges(:reciprocal(f)) }
  } by {
    steady_at(f, c.value, 1, 1)
    error = reciprocal_error(c.value, t.value)
    prove every s: Whole, k: Whole { is_steady_at(:reciprocal(f), error, s, k) } by {
      reciprocal_is_steady(f, c.value, t.value, s, k)
    }

    most = t.value * (c.value + 1)
    mul_nonnegative(most * most, c.value + 1)
    steady_converges(:reciprocal(f), error)
  }
}
