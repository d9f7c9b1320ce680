// School algebra, worked out from the laws in real.stet alone. Only proofs use this.
import ./real {
  Real, one_times, order_chains, order_is_total, plus_commutes, plus_keeps_order, plus_negated,
  plus_regroups, plus_zero, product_is_nonnegative, times_commutes, times_distributes,
  times_regroups, whole, wholes_agree,
}

pub proof fn plus_cancels(x: Real, y: Real, z: Real) {
  require x.plus(z) == y.plus(z)
  claim x == y

  plus_regroups(x, z, z.negated())
  plus_regroups(y, z, z.negated())
}

pub proof fn minus_undoes_plus(x: Real, y: Real) {
  claim x.minus(y).plus(y) == x, x.plus(y).minus(y) == x
  claim (x.minus(y) == whole(0)) == (x == y)

  plus_regroups(x, y.negated(), y)
}

pub proof fn times_zero(x: Real) {
  claim x.times(whole(0)) == whole(0)

  times_distributes(x, whole(0), whole(0))
  plus_cancels(x.times(whole(0)), whole(0), x.times(whole(0)))
}

pub proof fn negated_twice(x: Real) {
  claim x.negated().negated() == x

  plus_cancels(x.negated().negated(), x, x.negated())
}

pub proof fn times_negated(x: Real, y: Real) {
  claim x.times(y.negated()) == x.times(y).negated()

  times_distributes(x, y, y.negated())
  times_zero(x)
  plus_cancels(x.times(y.negated()), x.times(y).negated(), x.times(y))
}

pub proof fn sums_interchange(a: Real, b: Real, c: Real, d: Real) {
  claim a.plus(b).plus(c.plus(d)) == a.plus(c).plus(b.plus(d))

  plus_regroups(a, b, c.plus(d))
  plus_regroups(c, b, d)
}

pub proof fn products_interchange(a: Real, b: Real, c: Real, d: Real) {
  claim a.times(b).times(c.times(d)) == a.times(c).times(b.times(d))

  times_regroups(b, c, d)
  times_regroups(c, b, d)
}

pub proof fn negated_sum(x: Real, y: Real) {
  claim x.plus(y).negated() == x.negated().plus(y.negated())

  sums_interchange(x, y, x.negated(), y.negated())
  plus_cancels(x.plus(y).negated(), x.negated().plus(y.negated()), x.plus(y))
}

pub proof fn difference_of_squares(x: Real, y: Real) {
  claim x.minus(y).times(x.plus(y)) == x.times(x).minus(y.times(y))

  times_distributes(x.plus(y), x, y.negated())
  times_negated(x.plus(y), y)
  times_distributes(x, x, y)
  times_distributes(y, x, y)
  negated_sum(x.times(y), y.times(y))
  sums_interchange(x.times(x), x.times(y), y.times(y).negated(), x.times(y).negated())
}

pub proof fn below_chains(x: Real, y: Real, z: Real) {
  require x.is_below(y), y.is_below(z)
  claim x.is_below(z)

  order_is_total(y, z)
  if z.is_at_most(x) { order_chains(y, z, x) }
}

pub proof fn order_by_difference(x: Real, y: Real) {
  claim x.is_at_most(y) == whole(0).is_at_most(y.minus(x))
  claim x.is_at_most(y) == x.minus(y).is_at_most(whole(0))

  minus_undoes_plus(y, x)
  minus_undoes_plus(x, y)

  if whole(0).is_at_most(y.minus(x)) { plus_keeps_order(whole(0), y.minus(x), x) }
  if x.minus(y).is_at_most(whole(0)) { plus_keeps_order(x.minus(y), whole(0), y) }
}

pub proof fn negating_flips_order(x: Real, y: Real) {
  claim x.is_at_most(y) == y.negated().is_at_most(x.negated())

  order_by_difference(x, y)
  order_by_difference(y.negated(), x.negated())
  negated_twice(y)
}

pub proof fn sums_keep_order(a: Real, b: Real, c: Real, d: Real) {
  require a.is_at_most(b), c.is_at_most(d)
  claim a.plus(c).is_at_most(b.plus(d))

  plus_keeps_order(a, b, c)
  plus_keeps_order(c, d, b)
}

pub proof fn times_keeps_order(x: Real, y: Real, z: Real) {
  require x.is_at_most(y), whole(0).is_at_most(z)
  claim x.times(z).is_at_most(y.times(z))

  product_is_nonnegative(z, y.minus(x))
  times_distributes(z, y, x.negated())
  times_negated(z, x)
  order_by_difference(x.times(z), y.times(z))
}

pub proof fn times_flips_order(x: Real, y: Real, z: Real) {
  require x.is_at_most(y), z.is_at_most(whole(0))
  claim y.times(z).is_at_most(x.times(z))

  times_keeps_order(x, y, z.negated())
  times_negated(x, z)
  negating_flips_order(y.times(z), x.times(z))
}

pub proof fn square_is_nonnegative(x: Real) {
  claim whole(0).is_at_most(x.times(x))

  times_zero(x)
  order_is_total(x, whole(0))
  if x.is_at_most(whole(0)) { times_flips_order(x, whole(0), x) }
}

pub proof fn times_cancels(x: Real, y: Real, z: Real) {
  require z != whole(0), x.times(z) == y.times(z)
  claim x == y

  real.reciprocal_cancels(z)
  times_regroups(x, z, z.reciprocal())
  times_regroups(y, z, z.reciprocal())
}

pub proof fn product_is_zero(x: Real, y: Real) {
  claim (x.times(y) == whole(0)) == (x == whole(0) or y == whole(0))

  times_zero(x)
  times_zero(y)
  if y != whole(0) and x.times(y) == whole(0) { times_cancels(x, whole(0), y) }
}

pub proof fn scaling_keeps_order(x: Real, y: Real, z: Real) {
  require whole(0).is_below(z)
  claim x.is_at_most(y) == x.times(z).is_at_most(y.times(z))

  order_is_total(x, y)
  order_is_total(z, whole(0))
  order_is_total(x.times(z), y.times(z))
  if x.is_at_most(y) { times_keeps_order(x, y, z) } else { times_keeps_order(y, x, z) }
  if x.times(z) == y.times(z) { times_cancels(x, y, z) }
}

pub proof fn wholes_differ(a: Int, b: Int) {
  claim (whole(a) == whole(b)) == (a == b)
  claim whole(a).is_below(whole(b)) == (a < b)

  wholes_agree(a, b)
  wholes_agree(b, a)
}

pub proof fn is_the_reciprocal(x: Real, y: Real) {
  require y.times(x) == whole(1)
  claim x != whole(0) and y == x.reciprocal()

  times_zero(y)
  wholes_differ(0, 1)
  real.reciprocal_cancels(x)
  times_cancels(y, x.reciprocal(), x)
}

pub proof fn squaring_keeps_order(x: Real, y: Real) {
  require whole(0).is_at_most(x), whole(0).is_at_most(y)
  claim x.is_at_most(y) == x.times(x).is_at_most(y.times(y))

  order_is_total(x, y)
  if x.is_at_most(y) {
    times_keeps_order(x, y, x)
    order_chains(x.times(x), x.times(y), y.times(y))
  } else {
    scaling_keeps_order(x, y, x)
  }
}

pub proof fn is_the_root(x: Real, y: Real) {
  require whole(0).is_at_most(y), y.times(y) == x
  claim whole(0).is_at_most(x) and y == x.root()

  square_is_nonnegative(y)
  real.root_squares_back(x)
  squaring_keeps_order(x.root(), y)
  order_is_total(y, x.root())
}

pub proof fn common_factor_cancels(top: Real, bottom: Real, factor: Real, inverse: Real) {
  require inverse.times(bottom.times(factor)) == whole(1)
  claim bottom != whole(0) and top.times(factor).times(inverse) == top.times(bottom.reciprocal())

  times_regroups(inverse, factor, bottom)
  is_the_reciprocal(bottom, inverse.times(factor))
}

// Powers.

pub proof fn power_is_zero(x: Real, n: Int) {
  claim (x.power(n) == whole(0)) == (n > 0 and x == whole(0))

  wholes_differ(0, 1)
  if n > 0 {
    power_is_zero(x, n - 1)
    product_is_zero(x.power(n - 1), x)
  }
}

proof fn exponents_add(x: Real, m: Int, n: Int) {
  require m >= 0, n >= 0
  claim x.power(m + n) == x.power(m).times(x.power(n))

  if n > 0 {
    exponents_add(x, m, n - 1)
    times_regroups(x.power(m), x.power(n - 1), x)
  }
}

pub proof fn power_by_halves(x: Real, n: Int) {
  require n >= 0

  spec even_part = x.power(n / 2).times(x.power(n / 2))
  claim x.power(n) == if n % 2 == 1 { even_part.times(x) } else { even_part }

  exponents_add(x, n / 2, n / 2)
}

pub proof fn power_of_reciprocal(x: Real, n: Int) {
  require x != whole(0)
  claim x.reciprocal().power(n).times(x.power(n)) == whole(1)
  claim x.reciprocal().power(n) == x.power(n).reciprocal()

  if n > 0 {
    power_of_reciprocal(x, n - 1)
    real.reciprocal_cancels(x)
    products_interchange(x.reciprocal().power(n - 1), x.reciprocal(), x.power(n - 1), x)
  }

  is_the_reciprocal(x.power(n), x.reciprocal().power(n))
}

// Fractions.

pub proof fn ratio_times_bottom(top: Int, bottom: Int) {
  require bottom != 0
  claim real.ratio(top, bottom).times(whole(bottom)) == whole(top)

  wholes_differ(bottom, 0)
  real.reciprocal_cancels(whole(bottom))
  times_regroups(whole(top), whole(bottom).reciprocal(), whole(bottom))
}

proof fn ratio_times_multiple(top: Int, bottom: Int, factor: Int) {
  require bottom != 0
  claim real.ratio(top, bottom).times(whole(bottom * factor)) == whole(top * factor)

  ratio_times_bottom(top, bottom)
  times_regroups(real.ratio(top, bottom), whole(bottom), whole(factor))
  wholes_agree(bottom, factor)
  wholes_agree(top, factor)
}

proof fn is_the_ratio(x: Real, top: Int, bottom: Int) {
  require bottom != 0, x.times(whole(bottom)) == whole(top)
  claim x == real.ratio(top, bottom)

  ratio_times_bottom(top, bottom)
  wholes_differ(bottom, 0)
  times_cancels(x, real.ratio(top, bottom), whole(bottom))
}

pub proof fn whole_ratio(n: Int, bottom: Int) {
  require bottom != 0
  claim real.ratio(n * bottom, bottom) == whole(n)

  wholes_agree(n, bottom)
  is_the_ratio(whole(n), n * bottom, bottom)
}

// The rest are about a/b and c/d.
pub proof fn ratios_are_equal(a: Int, b: Int, c: Int, d: Int) {
  require b != 0, d != 0, a * d == c * b
  claim real.ratio(a, b) == real.ratio(c, d)

  ratio_times_multiple(c, d, b)
  is_the_ratio(real.ratio(a, b), a * d, b * d)
  is_the_ratio(real.ratio(c, d), a * d, b * d)
}

pub proof fn ratios_compare(a: Int, b: Int, c: Int, d: Int) {
  require b > 0, d > 0
  claim real.ratio(a, b).is_at_most(real.ratio(c, d)) == (a * d <= c * b)

  ratio_times_multiple(a, b, d)
  ratio_times_multiple(c, d, b)
  wholes_differ(0, b * d)
  scaling_keeps_order(real.ratio(a, b), real.ratio(c, d), whole(b * d))
  wholes_agree(a * d, c * b)
}

pub proof fn ratio_sign(a: Int, b: Int) {
  require b > 0
  claim real.ratio(a, b).is_at_most(whole(0)) == (a <= 0)
  claim whole(0).is_at_most(real.ratio(a, b)) == (a >= 0)
  claim (real.ratio(a, b) == whole(0)) == (a == 0)

  ratios_compare(a, b, 0, 1)
  ratios_compare(0, 1, a, b)
  order_is_total(real.ratio(a, b), whole(0))
}

pub proof fn ratios_add(a: Int, b: Int, c: Int, d: Int) {
  require b != 0, d != 0
  claim real.ratio(a, b).plus(real.ratio(c, d)) == real.ratio(a * d + c * b, b * d)

  ratio_times_multiple(a, b, d)
  ratio_times_multiple(c, d, b)
  times_distributes(whole(b * d), real.ratio(a, b), real.ratio(c, d))
  wholes_agree(a * d, c * b)
  is_the_ratio(real.ratio(a, b).plus(real.ratio(c, d)), a * d + c * b, b * d)
}

pub proof fn like_ratios_add(a: Int, c: Int, b: Int) {
  require b != 0
  claim real.ratio(a, b).plus(real.ratio(c, b)) == real.ratio(a + c, b)

  ratios_add(a, b, c, b)
  ratios_are_equal(a * b + c * b, b * b, a + c, b)
}

pub proof fn ratios_multiply(a: Int, b: Int, c: Int, d: Int) {
  require b != 0, d != 0
  claim real.ratio(a, b).times(real.ratio(c, d)) == real.ratio(a * c, b * d)

  ratio_times_bottom(a, b)
  products_interchange(real.ratio(a, b), real.ratio(c, d), whole(b), whole(d))
  wholes_agree(b, d)
  wholes_agree(a, c)
  is_the_ratio(real.ratio(a, b).times(real.ratio(c, d)), a * c, b * d)
}

pub proof fn ratio_negated(a: Int, b: Int) {
  require b != 0
  claim real.ratio(a, b).negated() == real.ratio(-a, b)

  like_ratios_add(-a, a, b)
  whole_ratio(0, b)
  plus_cancels(real.ratio(a, b).negated(), real.ratio(-a, b), real.ratio(a, b))
}

pub proof fn ratio_inverted(a: Int, b: Int) {
  require a != 0, b != 0
  claim real.ratio(b, a).times(real.ratio(a, b)) == whole(1)

  ratios_multiply(b, a, a, b)
  whole_ratio(1, a * b)
}
