// The laws of arithmetic and order hold of formulas in the limit. Only proofs use this.
import ./convergence { is_clear_of_zero, positive_is_clear, reciprocal_size, stays_clear }
import ./formulas {
  Formula, Whole, at, cancel_at_most, cancel_within, close_is_same, converges, floor_root,
  is_at_most, is_close_at, is_same, is_steady, is_under, is_under_at, product_within, scaled, size,
  size_at, steady_at, under_at, under_is_at_most, within,
}

// For two formulas with exactly the same approximations.
pub proof fn exactly_same(f: Formula, g: Formula) {
  require every s: Whole { s.value < 1 or at(f, s.value) == at(g, s.value) }
  claim is_same(f, g)

  close_is_same(f, g, 0)
}

// If f ≤ g and h ≤ i, then j ≤ k, where k - j is (g - f) + (i - h) at every scale.
pub proof fn add_up(f: Formula, g: Formula, h: Formula, i: Formula, j: Formula, k: Formula) {
  require is_at_most(f, g), is_at_most(h, i)
  require every s: Whole {
    at(k, s.value) - at(j, s.value)
      == at(g, s.value) - at(f, s.value) + at(i, s.value) - at(h, s.value)
  }

  claim is_at_most(j, k)

  unfold is_at_most(f, g)
  unfold is_at_most(h, i)
  prove every c: Whole, d: Whole {
    if is_under(f, g, c.value) and is_under(h, i, d.value) { is_at_most(j, k) }
  } by {
    under_at(f, g, c.value, 1)
    under_at(h, i, d.value, 1)
    prove every s: Whole { is_under_at(j, k, c.value + d.value, s) } by {
      if s.value >= 1 {
        under_at(f, g, c.value, s.value)
        under_at(h, i, d.value, s.value)
      }
    }

    under_is_at_most(j, k, c.value + d.value)
  }
}

pub proof fn at_most_itself(f: Formula) {
  claim is_at_most(f, f)

  exactly_same(f, f)
}

pub proof fn at_most_chains(f: Formula, g: Formula, h: Formula) {
  require is_at_most(f, g), is_at_most(g, h)
  claim is_at_most(f, h)

  add_up(f, g, g, h, f, h)
}

pub proof fn same_chains(f: Formula, g: Formula, h: Formula) {
  require is_same(f, g), is_same(g, h)
  claim is_same(f, h)

  at_most_chains(f, g, h)
  at_most_chains(h, g, f)
}

pub proof fn wholes_keep_order(a: Int, b: Int) {
  claim is_at_most(:whole(a), :whole(b)) == (a <= b)

  if a <= b {
    prove every s: Whole { is_under_at(:whole(a), :whole(b), 0, s) } by {
      if s.value >= 1 { mul_monotonic(a, b, s.value) }
    }

    under_is_at_most(:whole(a), :whole(b), 0)
  } else {
    prove every c: Whole { not is_under(:whole(a), :whole(b), c.value) } by {
      under_at(:whole(a), :whole(b), c.value, 1)
      under_at(:whole(a), :whole(b), c.value, c.value + 1)
      mul_monotonic(b + 1, a, c.value + 1)
    }

    unfold is_at_most(:whole(a), :whole(b))
  }
}

pub proof fn has_a_side(f: Formula) {
  require converges(f), not is_at_most(f, :whole(0))
  claim is_at_most(:whole(0), f)

  positive_is_clear(f)
  prove every c: Whole, t: Whole {
    if is_clear_of_zero(f, c.value, t.value) { is_at_most(:whole(0), f) }
  } by {
    stays_clear(f, c.value, t.value, 1)
    prove every s: Whole { is_under_at(:whole(0), f, c.value, s) } by {
      if s.value >= 1 { stays_clear(f, c.value, t.value, s.value) }
    }

    under_is_at_most(:whole(0), f, c.value)
  }
}

pub proof fn product_commutes(f: Formula, g: Formula) {
  claim is_same(:product(f, g), :product(g, f))

  prove every s: Whole { is_close_at(:product(f, g), :product(g, f), 2, s) } by {
    (a, b) = (at(f, s.value), at(g, s.value))
    if s.value >= 1 {
      cancel_within(scaled(a, b, s.value) - scaled(b, a, s.value), 2, s.value)
    }
  }

  close_is_same(:product(f, g), :product(g, f), 2)
}

// Multiplying by a whole number just multiplies the approximations.
pub proof fn scaled_by_whole(n: Int, a: Int, s: Int) {
  require s >= 1
  claim within(scaled(n * s, a, s) - n * a, 1)

  cancel_within(scaled(n * s, a, s) - n * a, 1, s)
}

pub proof fn product_with_one(f: Formula) {
  claim is_same(:product(:whole(1), f), f)

  prove every s: Whole { is_close_at(:product(:whole(1), f), f, 1, s) } by {
    if s.value >= 1 { scaled_by_whole(1, at(f, s.value), s.value) }
  }

  close_is_same(:product(:whole(1), f), f, 1)
}

pub proof fn product_of_wholes(a: Int, b: Int) {
  claim is_same(:product(:whole(a), :whole(b)), :whole(a * b))

  prove every s: Whole {
    is_close_at(:product(:whole(a), :whole(b)), :whole(a * b), 1, s)
  } by {
    if s.value >= 1 { scaled_by_whole(a, b * s.value, s.value) }
  }

  close_is_same(:product(:whole(a), :whole(b)), :whole(a * b), 1)
}

pub proof fn product_distributes(f: Formula, g: Formula, h: Formula) {
  claim is_same(:product(f, :sum(g, h)), :sum(:product(f, g), :product(f, h)))

  (left, right) = (Formula.product(f, :sum(g, h)), Formula.sum(:product(f, g), :product(f, h)))
  prove every scale: Whole { is_close_at(left, right, 3, scale) } by {
    s = scale.value
    (a, b, c) = (at(f, s), at(g, s), at(h, s))
    prove at(:sum(g, h), s) == b + c
    prove at(:product(f, g), s) == scaled(a, b, s) and at(:product(f, h), s) == scaled(a, c, s)
    if s >= 1 {
      cancel_within(scaled(a, b + c, s) - scaled(a, b, s) - scaled(a, c, s), 3, s)
    }
  }

  close_is_same(left, right, 3)
}

proof fn regrouping_step(a: Int, b: Int, c: Int, s: Int, m: Int, n: Int) {
  require s >= 1, within(a, m * s), within(c, n * s)
  claim within(scaled(scaled(a, b, s), c, s) - scaled(a, scaled(b, c, s), s), m + n + 2)

  (ab, bc) = (scaled(a, b, s), scaled(b, c, s))
  (left, right) = (scaled(ab, c, s), scaled(a, bc, s))
  product_within(ab * s - a * b, s, c, n * s)
  product_within(bc * s - b * c, s, a, m * s)
  product_within(left * s - ab * c, s, s, s)
  product_within(right * s - a * bc, s, s, s)
  mul_monotonic(1, s, s)
  cancel_within(left - right, m + n + 2, s * s)
}

pub proof fn product_regroups(f: Formula, g: Formula, h: Formula) {
  require converges(f), converges(h)
  claim is_same(:product(:product(f, g), h), :product(f, :product(g, h)))

  (left, right) = (Formula.product(:product(f, g), h), Formula.product(f, :product(g, h)))
  unfold converges(f)
  unfold converges(h)
  prove every c: Whole, d: Whole {
    if is_steady(f, c.value) and is_steady(h, d.value) { is_same(left, right) }
  } by {
    (m, n) = (size(f, c.value), size(h, d.value))
    prove every scale: Whole { is_close_at(left, right, m + n + 2, scale) } by {
      s = scale.value
      prove at(:product(f, g), s) == scaled(at(f, s), at(g, s), s)
      prove at(:product(g, h), s) == scaled(at(g, s), at(h, s), s)
      if s >= 1 {
        size_at(f, c.value, s)
        size_at(h, d.value, s)
        regrouping_step(at(f, s), at(g, s), at(h, s), s, m, n)
      }
    }

    close_is_same(left, right, m + n + 2)
  }
}

proof fn congruence_step(a: Int, b: Int, c: Int, s: Int, m: Int, error: Int) {
  require s >= 1, within(a, m * s), within(b - c, error)
  claim within(scaled(a, b, s) - scaled(a, c, s), m * error + 2)

  product_within(a, m * s, b - c, error)
  cancel_within(scaled(a, b, s) - scaled(a, c, s), m * error + 2, s)
}

pub proof fn products_are_same(f: Formula, g: Formula, h: Formula) {
  require converges(f), is_same(g, h)
  claim is_same(:product(f, g), :product(f, h))

  unfold converges(f)
  unfold is_at_most(g, h)
  unfold is_at_most(h, g)
  prove every c: Whole, d: Whole, e: Whole {
    if is_steady(f, c.value) and is_under(g, h, d.value) and is_under(h, g, e.value) {
      is_same(:product(f, g), :product(f, h))
    }
  } by {
    under_at(g, h, d.value, 1)
    under_at(h, g, e.value, 1)
    (m, error) = (size(f, c.value), d.value + e.value)
    prove every scale: Whole {
      is_close_at(:product(f, g), :product(f, h), m * error + 2, scale)
    } by {
      s = scale.value
      if s >= 1 {
        size_at(f, c.value, s)
        under_at(g, h, d.value, s)
        under_at(h, g, e.value, s)
        congruence_step(at(f, s), at(g, s), at(h, s), s, m, error)
      }
    }

    mul_nonnegative(m, error)
    close_is_same(:product(f, g), :product(f, h), m * error + 2)
  }
}

proof fn sign_step(a: Int, b: Int, s: Int, m: Int, error: Int) {
  require s >= 1, m >= 0, error >= 0, within(a, m * s), within(b, m * s), a >= -error, b >= -error
  claim scaled(a, b, s) >= -(m * error + 1)

  mul_nonnegative(m * s, error)
  if a < 0 { product_within(a, error, b, m * s) }
  if b < 0 { product_within(a, m * s, b, error) }
  if a >= 0 and b >= 0 { mul_nonnegative(a, b) }
  cancel_at_most(-(m * error + 1), scaled(a, b, s), s)
}

pub proof fn product_is_nonnegative(f: Formula, g: Formula) {
  require converges(f), converges(g), is_at_most(:whole(0), f), is_at_most(:whole(0), g)
  claim is_at_most(:whole(0), :product(f, g))

  zero = Formula.whole(0)
  unfold converges(f)
  unfold converges(g)
  unfold is_at_most(zero, f)
  unfold is_at_most(zero, g)
  prove every c: Whole, d: Whole, e: Whole, h: Whole {
    if is_steady(f, c.value)
        and is_steady(g, d.value)
        and is_under(zero, f, e.value)
        and is_under(zero, g, h.value) {
      is_at_most(zero, :product(f, g))
    }
  } by {
    under_at(zero, f, e.value, 1)
    under_at(zero, g, h.value, 1)
    (m, error) = (size(f, c.value) + size(g, d.value), e.value + h.value)
    prove every scale: Whole { is_under_at(zero, :product(f, g), m * error + 1, scale) } by {
      s = scale.value
      if s >= 1 {
        size_at(f, c.value, s)
        size_at(g, d.value, s)
        under_at(zero, f, e.value, s)
        under_at(zero, g, h.value, s)
        sign_step(at(f, s), at(g, s), s, m, error)
      }
    }

    mul_nonnegative(m, error)
    under_is_at_most(zero, :product(f, g), m * error + 1)
  }
}

pub proof fn root_is_nonnegative(f: Formula) {
  claim is_at_most(:whole(0), :root(f))

  under_is_at_most(:whole(0), :root(f), 0)
}

proof fn squaring_step(a: Int, fine_a: Int, s: Int, c: Int, d: Int, m: Int) {
  require s >= 1, d >= 0, m >= 1, fine_a >= -d, within(fine_a - s * a, c * s), fine_a <= m * (s * s)
  claim within(scaled(floor_root(fine_a), floor_root(fine_a), s) - a, 2 * m + c + d + 1)

  root = floor_root(fine_a)
  mul_nonnegative(m, s)
  mul_nonnegative(m, s * s)
  mul_monotonic(1, m, m * (s * s))
  formulas.roots_keep_order(root, m * s)
  mul_monotonic(1, s, d)
  cancel_within(scaled(root, root, s) - a, 2 * m + c + d + 1, s)
}

pub proof fn root_squares_back(f: Formula) {
  require converges(f), is_at_most(:whole(0), f)
  claim is_same(:product(:root(f), :root(f)), f)

  square = Formula.product(:root(f), :root(f))
  unfold converges(f)
  unfold is_at_most(:whole(0), f)
  prove every c: Whole, d: Whole {
    if is_steady(f, c.value) and is_under(:whole(0), f, d.value) { is_same(square, f) }
  } by {
    steady_at(f, c.value, 1, 1)
    under_at(:whole(0), f, d.value, 1)
    m = size(f, c.value)
    prove every scale: Whole { is_close_at(square, f, 2 * m + c.value + d.value + 1, scale) } by {
      s = scale.value
      prove at(:root(f), s) == floor_root(at(f, s * s))
      if s >= 1 {
        mul_monotonic(1, s, s)
        steady_at(f, c.value, s, s)
        size_at(f, c.value, s * s)
        under_at(:whole(0), f, d.value, s * s)
        squaring_step(at(f, s), at(f, s * s), s, c.value, d.value, m)
      }
    }

    close_is_same(square, f, 2 * m + c.value + d.value + 1)
  }
}

proof fn inverting_step(a: Int, s: Int, c: Int, m: Int, most: Int) {
  require s >= 1, c >= 0, m >= 1, -c <= a <= m * s, s <= most * max(a, 1)
  claim within(scaled(a, scaled(s, s, max(a, 1)), s) - s, most * (c + 1) + m + 1)

  floor = max(a, 1)
  inverse = scaled(s, s, floor)
  reciprocal_size(floor, s, most)
  product_within(inverse, most * s, floor - a, c + 1)
  mul_monotonic(1, m, s)
  cancel_within(scaled(a, inverse, s) - s, most * (c + 1) + m + 1, s)
}

pub proof fn reciprocal_cancels(f: Formula) {
  require converges(f), not is_at_most(f, :whole(0))
  claim is_same(:product(f, :reciprocal(f)), :whole(1))

  one = Formula.product(f, :reciprocal(f))
  positive_is_clear(f)
  prove every c: Whole, t: Whole {
    if is_clear_of_zero(f, c.value, t.value) { is_same(one, :whole(1)) }
  } by {
    stays_clear(f, c.value, t.value, 1)
    (m, most) = (size(f, c.value), t.value * (c.value + 1))
    error = most * (c.value + 1) + m + 1
    prove every scale: Whole { is_close_at(one, :whole(1), error, scale) } by {
      s = scale.value
      prove at(:reciprocal(f), s) == scaled(s, s, max(at(f, s), 1))
      if s >= 1 {
        stays_clear(f, c.value, t.value, s)
        size_at(f, c.value, s)
        inverting_step(at(f, s), s, c.value, m, most)
      }
    }

    mul_nonnegative(t.value, c.value + 1)
    mul_nonnegative(most, c.value + 1)
    close_is_same(one, :whole(1), error)
  }
}
