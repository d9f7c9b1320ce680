// Why ends that have moved outward still contain the real number.
part of bounds

proof fn holds_fraction(found: Bounds, scale: Scale, value: Fraction) {
  spec (top, bottom) = (value.top.value(), value.bottom.value())

  require found.low.value() * bottom <= top * scale.value() <= found.high.value() * bottom

  claim found.contains(scale, value.real())

  algebra.ratios_compare(found.low.value(), scale.value(), top, bottom)
  algebra.ratios_compare(top, bottom, found.high.value(), scale.value())
}

proof fn holds_negation(a: Bounds, scale: Scale, x: Real) {
  require a.contains(scale, x)
  claim ratio(-a.high.value(), scale.value()).is_at_most(x.negated())
  claim x.negated().is_at_most(ratio(-a.low.value(), scale.value()))

  (low, high, s) = (a.low.value(), a.high.value(), scale.value())
  algebra.ratio_negated(low, s)
  algebra.negating_flips_order(ratio(low, s), x)
}

proof fn holds_sum(a: Bounds, b: Bounds, scale: Scale, x: Real, y: Real) {
  require a.contains(scale, x), b.contains(scale, y)
  claim ratio(a.low.value() + b.low.value(), scale.value()).is_at_most(x.plus(y))
  claim x.plus(y).is_at_most(ratio(a.high.value() + b.high.value(), scale.value()))

  s = scale.value()

  // The low ends add over one scale, as the high ends do.
  algebra.like_ratios_add(a.low.value(), b.low.value(), s)
  algebra.like_ratios_add(a.high.value(), b.high.value(), s)
  algebra.sums_keep_order(ratio(a.low.value(), s), x, ratio(b.low.value(), s), y)
}

proof fn holds_between(found: Bounds, scale: Scale, from: Real, x: Real, to: Real) {
  require found.contains(scale, from),
    found.contains(scale, to),
    from.is_at_most(x),
    x.is_at_most(to)
  claim found.contains(scale, x)
}

// If `found` has y times each end of `a`, it has y times anything in `a`.
proof fn holds_multiples(found: Bounds, a: Bounds, scale: Scale, x: Real, y: Real) {
  require a.contains(scale, x)
  require found.contains(scale, ratio(a.low.value(), scale.value()).times(y))
  require found.contains(scale, ratio(a.high.value(), scale.value()).times(y))
  claim found.contains(scale, x.times(y))

  (low, high) = (ratio(a.low.value(), scale.value()), ratio(a.high.value(), scale.value()))
  real.order_is_total(y, whole(0))
  if whole(0).is_at_most(y) {
    algebra.times_keeps_order(low, x, y)
    holds_between(found, scale, low.times(y), x.times(y), high.times(y))
  } else {
    algebra.times_flips_order(low, x, y)
  }
}

proof fn holds_corner(found: Bounds, scale: Scale, m: Int, n: Int) {
  require found.holds_product(scale.value(), m, n)
  claim found.contains(scale, ratio(m, scale.value()).times(ratio(n, scale.value())))

  s = scale.value()
  algebra.ratios_multiply(m, s, n, s)
  algebra.ratios_compare(found.low.value(), s, m * n, s * s)
  algebra.ratios_compare(m * n, s * s, found.high.value(), s)
}

proof fn holds_every_product(found: Bounds, a: Bounds, b: Bounds, scale: Scale, x: Real, y: Real) {
  require found.holds_corners(scale, a, b), a.contains(scale, x), b.contains(scale, y)
  claim found.contains(scale, x.times(y))

  holds_corner(found, scale, a.low.value(), b.low.value())
  holds_corner(found, scale, a.low.value(), b.high.value())
  holds_corner(found, scale, a.high.value(), b.low.value())
  holds_corner(found, scale, a.high.value(), b.high.value())
  holds_multiples(found, b, scale, y, x)
}

// For two numbers on one side of zero.
proof fn reciprocals_flip_order(x: Real, y: Real) {
  require x.is_at_most(y), whole(0).is_below(x) or y.is_below(whole(0))
  claim x != whole(0) and y != whole(0) and y.reciprocal().is_at_most(x.reciprocal())

  real.order_is_total(x, whole(0))
  real.order_is_total(y, whole(0))
  algebra.times_zero(y)
  if whole(0).is_below(x) {
    real.order_chains(whole(0), x, y)
  } else {
    algebra.times_flips_order(x, whole(0), y)
  }

  algebra.product_is_zero(x, y)
  real.order_is_total(x.times(y), whole(0))
  real.reciprocal_cancels(x)
  real.times_regroups(x.reciprocal(), x, y)
  real.times_regroups(y.reciprocal(), y, x)
  algebra.scaling_keeps_order(y.reciprocal(), x.reciprocal(), x.times(y))
}

// Rewrites the reciprocal of end/s with a positive bottom.
proof fn reciprocal_of_end(end: Int, s: Int) {
  require end != 0, s > 0
  claim ratio(end, s).reciprocal() == if end > 0 { ratio(s, end) } else { ratio(-s, -end) }

  algebra.ratio_inverted(end, s)
  algebra.is_the_reciprocal(ratio(end, s), ratio(s, end))
  algebra.ratios_are_equal(s, end, -s, -end)
}

proof fn holds_reciprocal(found: Bounds, a: Bounds, scale: Scale, x: Real) {
  spec (low, high, s) = (a.low.value(), a.high.value(), scale.value())

  require a.contains(scale, x)
  require low > 0 and high > 0 and found.low.value() * high <= s * s <= found.high.value() * low
    or low < 0 and high < 0 and found.high.value() * low <= s * s <= found.low.value() * high

  claim x != whole(0) and found.contains(scale, x.reciprocal())

  algebra.ratio_sign(low, s)
  algebra.ratio_sign(high, s)
  reciprocal_of_end(low, s)
  reciprocal_of_end(high, s)
  if low > 0 {
    if x.is_at_most(whole(0)) { real.order_chains(ratio(low, s), x, whole(0)) }
    algebra.ratios_compare(found.low.value(), s, s, high)
    algebra.ratios_compare(s, low, found.high.value(), s)
  } else {
    if whole(0).is_at_most(x) { real.order_chains(whole(0), x, ratio(high, s)) }
    algebra.ratios_compare(found.low.value(), s, -s, -high)
    algebra.ratios_compare(-s, -low, found.high.value(), s)
  }

  reciprocals_flip_order(ratio(low, s), x)
  reciprocals_flip_order(x, ratio(high, s))
}

proof fn holds_root(found: Bounds, a: Bounds, scale: Scale, x: Real) {
  spec (low, high, s) = (found.low.value(), found.high.value(), scale.value())

  require a.contains(scale, x), a.low.value() >= 0, low >= 0, high >= 0
  require low * low <= a.low.value() * s, high * high >= a.high.value() * s

  claim whole(0).is_at_most(x) and found.contains(scale, x.root())

  algebra.ratio_sign(a.low.value(), s)
  real.root_squares_back(x)

  algebra.ratio_sign(low, s)
  algebra.ratios_multiply(low, s, low, s)
  algebra.ratios_compare(low * low, s * s, a.low.value(), s)
  real.order_chains(ratio(low * low, s * s), ratio(a.low.value(), s), x)
  algebra.squaring_keeps_order(ratio(low, s), x.root())

  algebra.ratio_sign(high, s)
  algebra.ratios_multiply(high, s, high, s)
  real.order_chains(x, ratio(a.high.value(), s), ratio(high * high, s * s))
  algebra.squaring_keeps_order(x.root(), ratio(high, s))
}
