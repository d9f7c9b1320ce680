// Real numbers as formulas that can be worked out to any number of places. Only proofs use this.
//
// `at(f, scale)` is the formula's value times `scale`, give or take an error that doesn't grow with
// the scale. Two formulas are the same number if their approximations never drift apart.

pub spec type Formula =
  | whole(Int)
  | negative(Formula)
  | sum(Formula, Formula)
  | product(Formula, Formula)
  | reciprocal(Formula)
  | root(Formula)

// `every n: Int` only covers 64 bits, and this covers all whole numbers.
pub spec data Whole { value: Int }

pub spec fn floor_root(n: Int) -> Int {
  opaque

  claim result >= 0 and result * result <= max(n, 0) < (result + 1) * (result + 1)

  if n <= 0 { return 0 }
  below = floor_root(n - 1)
  if (below + 1) * (below + 1) <= n { below + 1 } else { below }
}

pub spec fn within(error: Int, limit: Int) -> Bool { -limit <= error <= limit }

// Returns a × b / scale, rounded.
pub spec fn scaled(a: Int, b: Int, scale: Int) -> Int {
  opaque

  claim if scale >= 1 { within(result * scale - a * b, scale) }
  claim if scale >= 1 and a * b >= 0 { result >= 0 and result * scale <= a * b }

  if scale >= 1 { a * b / scale } else { 0 }
}

// A reciprocal is only meant for a positive number, and a root for one that isn't negative.
pub spec fn at(f: Formula, scale: Int) -> Int {
  match f {
    :whole(n) => n * scale
    :negative(a) => -at(a, scale)
    :sum(a, b) => at(a, scale) + at(b, scale)
    :product(a, b) => scaled(at(a, scale), at(b, scale), scale)
    :reciprocal(a) => scaled(scale, scale, max(at(a, scale), 1))
    :root(a) => floor_root(at(a, scale * scale))
  }
}

// A scale that's `finer` times as fine changes the approximation by at most `error` steps.
pub spec fn is_steady_at(f: Formula, error: Int, scale: Whole, finer: Whole) -> Bool {
  opaque
  (s, k) = (scale.value, finer.value)
  s < 1 or k < 1 or within(at(f, s * k) - k * at(f, s), error * k)
}

pub spec fn is_steady(f: Formula, error: Int) -> Bool {
  opaque
  error >= 0 and every scale: Whole, finer: Whole { is_steady_at(f, error, scale, finer) }
}

pub spec fn converges(f: Formula) -> Bool {
  opaque
  any error: Whole { is_steady(f, error.value) }
}

pub spec fn is_under_at(f: Formula, g: Formula, error: Int, scale: Whole) -> Bool {
  opaque
  scale.value < 1 or at(f, scale.value) <= at(g, scale.value) + error
}

pub spec fn is_under(f: Formula, g: Formula, error: Int) -> Bool {
  opaque
  error >= 0 and every scale: Whole { is_under_at(f, g, error, scale) }
}

pub spec fn is_at_most(f: Formula, g: Formula) -> Bool {
  opaque
  any error: Whole { is_under(f, g, error.value) }
}

pub spec fn is_same(f: Formula, g: Formula) -> Bool { is_at_most(f, g) and is_at_most(g, f) }

// These lemmas lead into and out of the quantifiers above.

pub proof fn steady_at(f: Formula, error: Int, s: Int, k: Int) {
  require is_steady(f, error), s >= 1, k >= 1
  claim error >= 0 and within(at(f, s * k) - k * at(f, s), error * k)
}

pub proof fn steady_converges(f: Formula, error: Int) {
  require error >= 0, every s: Whole, k: Whole { is_steady_at(f, error, s, k) }
  claim converges(f)
}

pub proof fn under_at(f: Formula, g: Formula, error: Int, s: Int) {
  require is_under(f, g, error), s >= 1
  claim error >= 0 and at(f, s) <= at(g, s) + error
}

pub proof fn under_is_at_most(f: Formula, g: Formula, error: Int) {
  require error >= 0, every s: Whole { is_under_at(f, g, error, s) }
  claim is_at_most(f, g)
}

pub spec fn is_close_at(f: Formula, g: Formula, error: Int, scale: Whole) -> Bool {
  opaque
  scale.value < 1 or within(at(f, scale.value) - at(g, scale.value), error)
}

pub proof fn close_is_same(f: Formula, g: Formula, error: Int) {
  require error >= 0, every s: Whole { is_close_at(f, g, error, s) }
  claim is_same(f, g)

  prove every s: Whole { is_under_at(f, g, error, s) and is_under_at(g, f, error, s) }
}

// Facts about whole numbers.

pub proof fn product_within(a: Int, a_limit: Int, b: Int, b_limit: Int) {
  require within(a, a_limit), within(b, b_limit)
  claim within(a * b, a_limit * b_limit)
}

pub proof fn cancel_within(error: Int, limit: Int, factor: Int) {
  require factor >= 1, within(error * factor, limit * factor)
  claim within(error, limit)
}

pub proof fn cancel_at_most(a: Int, b: Int, factor: Int) {
  require factor >= 1, a * factor <= b * factor
  claim a <= b
}

pub proof fn roots_keep_order(a: Int, b: Int) {
  require b >= 0, a * a <= b * b
  claim a <= b
}

// A limit on the size of a formula's value.
pub spec fn size(f: Formula, error: Int) -> Int {
  opaque

  claim result >= 1 and within(at(f, 1), result - error)

  max(at(f, 1), -at(f, 1)) + max(error, 0) + 1
}

pub proof fn size_at(f: Formula, error: Int, s: Int) {
  require is_steady(f, error), s >= 1
  claim error >= 0 and within(at(f, s), size(f, error) * s)
}
