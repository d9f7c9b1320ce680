// The laws of arithmetic and order hold of formulas in the limit. Only proofs use this.
import ./convergence { is_clear_of_zero, positive_is_clear, reciprocal_size, stays_clear }
import ./formulas {
  Formula, Whole, at, cancel_at_most, cancel_within, close_is_same, converges, floor_root,
  is_at_most, is_close_at, is_same, is_steady, is_under, is_under_at, product_within, scaled, size,
  size_at, steady_at, under_at, under_is_at_most, within,
}

// For two formulas with exactly the same approximations.
pub proof fn exactly_same(f: Formula, g: Formula) {
  require every s: Whole { s.value < 1 or at(f, s.value) == at(g, s.value) }
  claim is_same(f, g)
}

// If f ≤ g and h ≤ i, then j ≤ k, where k - j is (g - f) + (i - h) at every scale.
pub proof fn add_up(f: Formula, g: Formula, h: Formula, i: Formula, j: Formula, k: Formula) {
  require is_at_most(f, g), is_at_most(h, i)
  require every s: Whole {
    at(k, s.value) - at(j, s.value)
      == at(g, s.value) - at(f, s.value) + at(i, s.value) - at(h, s.value)
  }

  claim is_at_most(j, k)

  prove every c: Whole, d: Whole {
    if is_under(f, g, c.value) and is_under(h, i, d.value) { is_at_most(j, k) }
  } by {
    under_is_at_most(j, k, c.value + d.value)
  }
}

pub proof fn at_most_itself(f: Formula) { claim is_at_most(f, f) }

pub proof fn at_most_chains(f: Formula, g: Formula, h: Formula) {
  require is_at_most(f, g), is_at_most(g, h)
  claim is_at_most(f, h)

  add_up(f, g, g, h, f, h)
}

pub proof fn same_chains(f: Formula, g: Formula, h: Formula) {
  require is_same(f, g), is_same(g, h)
  claim is_same(f, h)

  at_most_chains(f, g, h)
}

pub proof fn wholes_keep_order(a: Int, b: Int) {
  claim is_at_most(:whole(a), :whole(b)) == (a <= b)

  if a <= b {} else {
    prove every c: Whole { not is_under(:whole(a), :whole(b), c.value) } by {
      under_at(:whole(a), :whole(b), c.value, c.value + 1)
    }
  }
}

pub proof fn has_a_side(f: Formula) {
  require converges(f), not is_at_most(f, :whole(0))
  claim is_at_most(:whole(0), f)

  // A number that isn't at most zero is clear of it, and so above it.
  prove every c: Whole, t: Whole {
    if is_clear_of_zero(f, c.value, t.value) { is_at_most(:whole(0), f) }
  } by {
    prove every s: Whole { is_under_at(:whole(0), f, c.value, s) }
  }
}

pub proof fn product_commutes(f: Formula, g: Formula) {
  claim is_same(:product(f, g), :product(g, f))

  close_is_same(:product(f, g), :product(g, f), 2)
}

pub proof fn product_with_one(f: Formula) { claim is_same(:product(:whole(1), f), f) }

pub proof fn product_of_wholes(a: Int, b: Int) {
  claim is_same(:product(:whole(a), :whole(b)), :whole(a * b))

  prove every s: Whole {
    is_close_at(:product(:whole(a), :whole(b)), :whole(a * b), 1, s)
  }
}

pub proof fn product_distributes(f: Formula, g: Formula, h: Formula) {
  claim is_same(:product(f, :sum(g, h)), :sum(:product(f, g), :product(f, h)))

  (left, right) = (Formula.product(f, :sum(g, h)), Formula.sum(:product(f, g), :product(f, h)))

  close_is_same(left, right, 3)
}

proof fn regrouping_step(a: Int, b: Int, c: Int, s: Int, m: Int, n: Int) {
  require s >= 1, within(a, m * s), within(c, n * s)
  claim within(scaled(scaled(a, b, s), c, s) - scaled(a, scaled(b, c, s), s), m + n + 2)

  (ab, bc) = (scaled(a, b, s), scaled(b, c, s))
  product_within(ab * s - a * b, s, c, n * s)
  product_within(bc * s - b * c, s, a, m * s)
}

pub proof fn product_regroups(f: Formula, g: Formula, h: Formula) {
  require converges(f), converges(h)
  claim is_same(:product(:product(f, g), h), :product(f, :product(g, h)))

  (left, right) = (Formula.product(:product(f, g), h), Formula.product(f, :product(g, h)))
  prove every c: Whole, d: Whole {
    if is_steady(f, c.value) and is_steady(h, d.value) { is_same(left, right) }
  } by {
    (m, n) = (size(f, c.value), size(h, d.value))
    prove every scale: Whole { is_close_at(left, right, m + n + 2, scale) } by {
      s = scale.value
      if s >= 1 {
        size_at(f, c.value, s)
        regrouping_step(at(f, s), at(g, s), at(h, s), s, m, n)
      }
    }

    close_is_same(left, right, m + n + 2)
  }
}

proof fn congruence_step(a: Int, b: Int, c: Int, s: Int, m: Int, error: Int) {
  require s >= 1, within(a, m * s), within(b - c, error)
  claim within(scaled(a, b, s) - scaled(a, c, s), m * error + 2)

  product_within(a, m * s, b - c, error)
}

pub proof fn products_are_same(f: Formula, g: Formula, h: Formula) {
  require converges(f), is_same(g, h)
  claim is_same(:product(f, g), :product(f, h))

  prove every c: Whole, d: Whole, e: Whole {
    if is_steady(f, c.value) and is_under(g, h, d.value) and is_under(h, g, e.value) {
      is_same(:product(f, g), :product(f, h))
    }
  } by {
    (m, error) = (size(f, c.value), d.value + e.value)
    prove every scale: Whole {
      is_close_at(:product(f, g), :product(f, h), m * error + 2, scale)
    } by {
      s = scale.value
      if s >= 1 {
        size_at(f, c.value, s)
        congruence_step(at(f, s), at(g, s), at(h, s), s, m, error)
      }
    }

    close_is_same(:product(f, g), :product(f, h), m * error + 2)
  }
}

proof fn sign_step(a: Int, b: Int, s: Int, m: Int, error: Int) {
  require s >= 1, m >= 0, error >= 0, within(a, m * s), within(b, m * s), a >= -error, b >= -error
  claim scaled(a, b, s) >= -(m * error + 1)
}

pub proof fn product_is_nonnegative(f: Formula, g: Formula) {
  require converges(f), converges(g), is_at_most(:whole(0), f), is_at_most(:whole(0), g)
  claim is_at_most(:whole(0), :product(f, g))

  zero = Formula.whole(0)
  prove every c: Whole, d: Whole, e: Whole, h: Whole {
    if is_steady(f, c.value)
        and is_steady(g, d.value)
        and is_under(zero, f, e.value)
        and is_under(zero, g, h.value) {
      is_at_most(zero, :product(f, g))
    }
  } by {
    under_at(zero, f, e.value, 1)
    (m, error) = (size(f, c.value) + size(g, d.value), e.value + h.value)
    prove every scale: Whole { is_under_at(zero, :product(f, g), m * error + 1, scale) } by {
      s = scale.value
      if s >= 1 {
        size_at(f, c.value, s)
        sign_step(at(f, s), at(g, s), s, m, error)
      }
    }

    mul_nonnegative(m, error)
  }
}

pub proof fn root_is_nonnegative(f: Formula) { claim is_at_most(:whole(0), :root(f)) }

proof fn squaring_step(a: Int, fine_a: Int, s: Int, c: Int, d: Int, m: Int) {
  require s >= 1, d >= 0, m >= 1, fine_a >= -d, within(fine_a - s * a, c * s), fine_a <= m * (s * s)
  claim within(scaled(floor_root(fine_a), floor_root(fine_a), s) - a, 2 * m + c + d + 1)

  root = floor_root(fine_a)
  formulas.roots_keep_order(root, m * s)
}

pub proof fn root_squares_back(f: Formula) {
  require converges(f), is_at_most(:whole(0), f)
  claim is_same(:product(:root(f), :root(f)), f)

  square = Formula.product(:root(f), :root(f))
  prove every c: Whole, d: Whole {
    if is_steady(f, c.value) and is_under(:whole(0), f, d.value) { is_same(square, f) }
  } by {
    m = size(f, c.value)
    prove every scale: Whole { is_close_at(square, f, 2 * m + c.value + d.value + 1, scale) } by {
      s = scale.value
      if s >= 1 {
        size_at(f, c.value, s * s)
        squaring_step(at(f, s), at(f, s * s), s, c.value, d.value, m)
      }
    }

    close_is_same(square, f, 2 * m + c.value + d.value + 1)
  }
}

proof fn inverting_step(a: Int, s: Int, c: Int, m: Int, most: Int) {
  require s >= 1, c >= 0, m >= 1, -c <= a <= m * s, s <= most * max(a, 1)
  claim within(scaled(a, scaled(s, s, max(a, 1)), s) - s, most * (c + 1) + m + 1)

  floor = max(a, 1)
  inverse = scaled(s, s, floor)
  product_within(inverse, most * s, floor - a, c + 1)
}

pub proof fn reciprocal_cancels(f: Formula) {
  require converges(f), not is_at_most(f, :whole(0))
  claim is_same(:product(f, :reciprocal(f)), :whole(1))

  one = Formula.product(f, :reciprocal(f))
  positive_is_clear(f)
  prove every c: Whole, t: Whole {
    if is_clear_of_zero(f, c.value, t.value) { is_same(one, :whole(1)) }
  } by {
    stays_clear(f, c.value, t.value, 1)
    (m, most) = (size(f, c.value), t.value * (c.value + 1))
    error = most * (c.value + 1) + m + 1
    prove every scale: Whole { is_close_at(one, :whole(1), error, scale) } by {
      s = scale.value
      if s >= 1 {
        size_at(f, c.value, s)
        inverting_step(at(f, s), s, c.value, m, most)
      }
    }

    close_is_same(one, :whole(1), error)
  }
}
