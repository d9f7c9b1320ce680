// The real numbers that can be written with fractions and square roots, for claims to use.
//
// The lemmas here are the laws of an ordered field with square roots. Any such field works out an
// expression as the real numbers do, so a reader who accepts the laws needn't read how it's built.
import ./convergence
import ./formulas { Formula, converges, is_at_most, is_same }
import ./limits
import ./numbering { chosen }

pub spec type Real { formula: Formula }
  claim converges(@formula) and chosen(@formula) == @formula

spec fn limit_of(f: Formula) -> Real {
  opaque

  require converges(f)
  claim is_same(result.formula, f) and result.formula == chosen(f)

  proof numbering.chosen_is_same(f)
  proof numbering.same_are_chosen_alike(chosen(f), f)

  Real { formula: chosen(f) }
}

// Returns true if the formula is a way to write this number.
spec fn Real.is_limit_of(self, f: Formula) -> Bool { is_same(@formula, f) }

pub spec fn whole(n: Int) -> Real {
  opaque

  proof convergence.whole_converges(n)

  limit_of(:whole(n))
}

pub spec fn Real.negated(self) -> Real {
  opaque

  proof convergence.negative_converges(@formula)

  limit_of(:negative(@formula))
}

pub spec fn Real.plus(self, other: Real) -> Real {
  opaque

  proof convergence.sum_converges(@formula, other.formula)

  limit_of(:sum(@formula, other.formula))
}

pub spec fn Real.times(self, other: Real) -> Real {
  opaque

  proof convergence.product_converges(@formula, other.formula)

  limit_of(:product(@formula, other.formula))
}

// This has no meaning for a negative number.
pub spec fn Real.root(self) -> Real {
  opaque

  proof convergence.root_converges(@formula)

  limit_of(:root(@formula))
}

spec fn Real.reciprocal_if_positive(self) -> Real {
  opaque
  if is_at_most(@formula, :whole(0)) { return self }
  proof convergence.reciprocal_converges(@formula)
  limit_of(:reciprocal(@formula))
}

// This has no meaning for 0.
pub spec fn Real.reciprocal(self) -> Real {
  opaque
  if whole(0).is_below(self) { return @reciprocal_if_positive() }
  @negated().reciprocal_if_positive().negated()
}

pub spec fn Real.is_at_most(self, other: Real) -> Bool {
  opaque
  is_at_most(@formula, other.formula)
}

pub spec fn Real.is_below(self, other: Real) -> Bool { not other.is_at_most(self) }

pub spec fn Real.minus(self, other: Real) -> Real { @plus(other.negated()) }

pub spec fn Real.power(self, exponent: Int) -> Real {
  if exponent <= 0 { whole(1) } else { @power(exponent - 1).times(self) }
}

pub spec fn ratio(top: Int, bottom: Int) -> Real {
  opaque
  whole(top).times(whole(bottom).reciprocal())
}

// These lemmas follow each operation on numbers with the same one on formulas.

proof fn are_equal(x: Real, f: Formula, y: Real, g: Formula) {
  require x.is_limit_of(f), y.is_limit_of(g), is_same(f, g)
  claim x == y

  limits.same_chains(x.formula, f, g)
}

proof fn whole_formula(n: Int) { claim whole(n).is_limit_of(:whole(n)) }

proof fn sum_formula(x: Real, f: Formula, y: Real, g: Formula) {
  require x.is_limit_of(f), y.is_limit_of(g)
  claim x.plus(y).is_limit_of(:sum(f, g))

  own = Formula.sum(x.formula, y.formula)
  limits.add_up(x.formula, f, y.formula, g, own, :sum(f, g))
  limits.add_up(f, x.formula, g, y.formula, :sum(f, g), own)
  limits.same_chains(x.plus(y).formula, own, :sum(f, g))
}

proof fn product_formula(x: Real, f: Formula, y: Real, g: Formula) {
  require x.is_limit_of(f), y.is_limit_of(g), converges(g)
  claim x.times(y).is_limit_of(:product(f, g))

  (own, found) = (x.formula, x.times(y).formula)
  limits.same_chains(found, :product(own, y.formula), :product(own, g))
  limits.product_commutes(own, g)
  limits.products_are_same(g, own, f)
  limits.product_commutes(g, f)
}

proof fn own_formulas(x: Real, y: Real) {
  claim x.is_limit_of(x.formula), y.is_limit_of(y.formula)
  claim x.plus(y).is_limit_of(:sum(x.formula, y.formula))
  claim x.times(y).is_limit_of(:product(x.formula, y.formula))
}

proof fn order_formula(x: Real, f: Formula, y: Real, g: Formula) {
  require x.is_limit_of(f), y.is_limit_of(g)
  claim x.is_at_most(y) == is_at_most(f, g)

  if is_at_most(f, g) { limits.at_most_chains(x.formula, f, g) }
}

// The laws.

pub proof fn wholes_agree(a: Int, b: Int) {
  claim whole(a).plus(whole(b)) == whole(a + b)
  claim whole(a).times(whole(b)) == whole(a * b)
  claim whole(a).is_at_most(whole(b)) == (a <= b)

  sum_formula(whole(a), :whole(a), whole(b), :whole(b))
  limits.exactly_same(:sum(:whole(a), :whole(b)), :whole(a + b))
  are_equal(whole(a).plus(whole(b)), :sum(:whole(a), :whole(b)), whole(a + b), :whole(a + b))
  product_formula(whole(a), :whole(a), whole(b), :whole(b))
  limits.product_of_wholes(a, b)
  are_equal(whole(a).times(whole(b)), :product(:whole(a), :whole(b)), whole(a * b), :whole(a * b))
  order_formula(whole(a), :whole(a), whole(b), :whole(b))
  limits.wholes_keep_order(a, b)
}

pub proof fn plus_commutes(x: Real, y: Real) {
  about x.plus(y)
  claim x.plus(y) == y.plus(x)

  (f, g) = (x.formula, y.formula)
  limits.exactly_same(:sum(f, g), :sum(g, f))
}

pub proof fn plus_regroups(x: Real, y: Real, z: Real) {
  claim x.plus(y).plus(z) == x.plus(y.plus(z))

  (f, g, h) = (x.formula, y.formula, z.formula)
  own_formulas(x, y)
  sum_formula(x.plus(y), :sum(f, g), z, h)
  are_equal(x.plus(y).plus(z), :sum(:sum(f, g), h), x.plus(y.plus(z)), :sum(f, :sum(g, h)))
}

pub proof fn plus_zero(x: Real) {
  about x.plus(whole(0))
  claim x.plus(whole(0)) == x

  f = x.formula
  sum_formula(x, f, whole(0), :whole(0))
  are_equal(x.plus(whole(0)), :sum(f, :whole(0)), x, f)
}

pub proof fn plus_negated(x: Real) {
  about x.negated()
  claim x.plus(x.negated()) == whole(0)

  f = x.formula
  sum_formula(x, f, x.negated(), :negative(f))
  are_equal(x.plus(x.negated()), :sum(f, :negative(f)), whole(0), :whole(0))
}

pub proof fn times_commutes(x: Real, y: Real) {
  about x.times(y)
  claim x.times(y) == y.times(x)

  (f, g) = (x.formula, y.formula)
  limits.product_commutes(f, g)
}

pub proof fn times_regroups(x: Real, y: Real, z: Real) {
  claim x.times(y).times(z) == x.times(y.times(z))

  (f, g, h) = (x.formula, y.formula, z.formula)
  own_formulas(x, y)
  convergence.product_converges(g, h)
  product_formula(x.times(y), :product(f, g), z, h)
  limits.product_regroups(f, g, h)
  are_equal(
    x.times(y).times(z),
    :product(:product(f, g), h),
    x.times(y.times(z)),
    :product(f, :product(g, h)),
  )
}

pub proof fn one_times(x: Real) {
  about whole(1).times(x)
  claim whole(1).times(x) == x

  product_formula(whole(1), :whole(1), x, x.formula)
  limits.product_with_one(x.formula)
  are_equal(whole(1).times(x), :product(:whole(1), x.formula), x, x.formula)
}

pub proof fn times_distributes(x: Real, y: Real, z: Real) {
  claim x.times(y.plus(z)) == x.times(y).plus(x.times(z))

  (f, g, h) = (x.formula, y.formula, z.formula)
  convergence.sum_converges(g, h)
  product_formula(x, f, y.plus(z), :sum(g, h))
  sum_formula(x.times(y), :product(f, g), x.times(z), :product(f, h))
  limits.product_distributes(f, g, h)
  are_equal(
    x.times(y.plus(z)),
    :product(f, :sum(g, h)),
    x.times(y).plus(x.times(z)),
    :sum(:product(f, g), :product(f, h)),
  )
}

pub proof fn order_is_total(x: Real, y: Real) {
  claim x.is_at_most(y) or y.is_at_most(x)
  claim (x.is_at_most(y) and y.is_at_most(x)) == (x == y)

  (f, g, zero) = (x.formula, y.formula, Formula.whole(0))

  difference = Formula.sum(f, :negative(g))
  convergence.negative_converges(g)
  convergence.sum_converges(f, :negative(g))
  if is_at_most(difference, zero) {
    limits.add_up(difference, zero, f, f, f, g)
  } else {
    limits.has_a_side(difference)
    limits.add_up(zero, difference, f, f, g, f)
  }
}

pub proof fn order_chains(x: Real, y: Real, z: Real) {
  require x.is_at_most(y), y.is_at_most(z)
  claim x.is_at_most(z)

  limits.at_most_chains(x.formula, y.formula, z.formula)
}

pub proof fn plus_keeps_order(x: Real, y: Real, z: Real) {
  require x.is_at_most(y)
  claim x.plus(z).is_at_most(y.plus(z))

  (f, g, h) = (x.formula, y.formula, z.formula)
  limits.add_up(f, g, h, h, :sum(f, h), :sum(g, h))
}

pub proof fn root_squares_back(x: Real) {
  require whole(0).is_at_most(x)
  claim whole(0).is_at_most(x.root()) and x.root().times(x.root()) == x

  f = x.formula
  whole_formula(0)
  limits.root_is_nonnegative(f)
  convergence.root_converges(f)
  product_formula(x.root(), :root(f), x.root(), :root(f))
  limits.root_squares_back(f)
  are_equal(x.root().times(x.root()), :product(:root(f), :root(f)), x, f)
}

pub proof fn product_is_nonnegative(x: Real, y: Real) {
  require whole(0).is_at_most(x), whole(0).is_at_most(y)
  claim whole(0).is_at_most(x.times(y))

  whole_formula(0)
  limits.product_is_nonnegative(x.formula, y.formula)
}

pub proof fn reciprocal_cancels(x: Real) {
  require x != whole(0)
  claim x.times(x.reciprocal()) == whole(1)

  if x.is_at_most(whole(0)) {
    opposite = x.negated()
    plus_keeps_order(x, whole(0), opposite)
    order_is_total(opposite, whole(0))
    positive_cancels(opposite)

    // x × -y and -x × y are equal, as adding x × y to either gives 0 × 0.
    y = opposite.reciprocal_if_positive()
    times_distributes(x, y, y.negated())
    times_distributes(y, x, opposite)
    zero_absorbs(x)
    zero_absorbs(y)
    plus_regroups(x.times(y.negated()), x.times(y), opposite.times(y))
  }
}

proof fn zero_absorbs(x: Real) {
  claim x.times(whole(0)) == whole(0)

  product = x.times(whole(0))
  times_distributes(x, whole(0), whole(0))
  plus_regroups(product, product, product.negated())
}

proof fn positive_cancels(x: Real) {
  require whole(0).is_below(x)
  claim x.times(x.reciprocal_if_positive()) == whole(1)

  (f, inverse) = (x.formula, x.reciprocal_if_positive())
  convergence.reciprocal_converges(f)
  product_formula(x, f, inverse, :reciprocal(f))
  limits.reciprocal_cancels(f)
  are_equal(x.times(inverse), :product(f, :reciprocal(f)), whole(1), :whole(1))
}
