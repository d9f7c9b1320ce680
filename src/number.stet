// Exact arithmetic on numbers that are built from fractions and square roots.
//
// A number is a fraction, or plain + multiple × √r, where both parts use only earlier roots. The
// roots module never makes a root that could be written with the others. So a number is zero only
// if it's the fraction 0, and flipping the sign of a root never gives zero.
part proofs/number

import ./bounds { Bounds, Scale }
import ./fraction { Fraction }
import ./reals/algebra
import ./reals/real { Real, whole }

// `depth` counts the levels of roots, so it's 1 for √2 and 2 for √(2 + √2). The radicand is
// positive.
pub type Root { pub readonly depth: Int, pub readonly id: Int, pub readonly radicand: Number }
  claim whole(0).is_at_most(@radicand.real())

pub type Number = fraction(Fraction) | surd(Frozen<Surd>)

// `multiple` isn't zero.
pub data Surd { plain: Number, multiple: Number, root: Frozen<Root> }

// `factor` times some roots of one depth. The factor is less deep than they are, and isn't zero.
pub data Term { factor: Number, roots: List<Frozen<Root>> }

// The real number that this stands for.
pub spec fn Number.real(self) -> Real {
  match self {
    :fraction(value) => value.real()
    :surd(surd) =>
      surd.plain.real().plus(surd.multiple.real().times(surd.root.radicand.real().root()))
  }
}

pub spec fn Root.real(self) -> Real { @radicand.real().root() }

pub spec fn sum_of(values: [Number]) -> Real {
  last = values.last() else return whole(0)
  sum_of(values[..values.size - 1]).plus(last.real())
}

pub fn Root.new(depth: Int, id: Int, take radicand: Number) -> Root {
  if radicand.sign() <= 0 { panic("a root is only made of a positive number") }
  Root { depth, id, radicand }
}

// Ids only tell apart the roots of one Roots, so this checks that two weren't mixed. That's quick,
// since a Frozen is equal to itself without a look inside.
fn are_same(a: Frozen<Root>, b: Frozen<Root>) -> Bool {
  claim result == (a.id == b.id), if result { a == b }

  if a.id == b.id and a != b { panic("two roots have one id") }
  a.id == b.id
}

pub fn Number.from_int(value: Int) -> Number {
  claim result.real() == whole(value)

  :fraction(Fraction.from_int(value))
}

pub fn Number.from_root(root: Frozen<Root>) -> Number {
  combine(Number.from_int(0), Number.from_int(1), root)
}

fn combine(take plain: Number, take multiple: Number, root: Frozen<Root>) -> Number {
  claim result.real() == plain.real().plus(multiple.real().times(root.real())) by {
    algebra.times_zero(root.real())
  }

  if multiple.is_zero() { plain } else { :surd(Frozen.of(Surd { plain, multiple, root })) }
}

pub fn Number.is_zero(self) -> Bool {
  claim if result { @real() == whole(0) }

  self is :fraction(value) and value.is_zero()
}

pub fn Number.equals(self, other: Number) -> Bool {
  claim if result { @real() == other.real() } by {
    algebra.minus_undoes_plus(@real(), other.real())
  }

  @minus(other).is_zero()
}

pub fn Number.depth(self) -> Int { @rank().0 }

// Roots are ordered by depth, and then by when they were made. This is the place of the last one.
fn Number.rank(self) -> (Int, Int) {
  match self {
    :fraction(_) => (0, 0)
    :surd(surd) => (surd.root.depth, surd.root.id)
  }
}

pub fn Number.plus(self, other: Number) -> Number {
  claim result.real() == @real().plus(other.real()) by { adds_by_parts(self, other) }

  if other.is_zero() { return copy self }
  if @rank() < other.rank() { return other.plus(self) }
  match (self, other) {
    (:fraction(a), :fraction(b)) => :fraction(a.plus(b))
    (:surd(a), :surd(b)) if are_same(a.root, b.root) =>
      combine(a.plain.plus(b.plain), a.multiple.plus(b.multiple), a.root)
    (:surd(a), _) => combine(a.plain.plus(other), copy a.multiple, a.root)
    (:fraction(_), :surd(_)) => panic("a fraction ranks below every root")
  }
}

// Adding by halves keeps a long sum from being rebuilt once for each of its terms.
pub fn Number.sum(values: [Number]) -> Number {
  claim result.real() == sum_of(values)

  if values.is_empty() { return Number.from_int(0) }
  if values.size == 1 { return copy values[0] }
  middle = values.size / 2
  proof sum_splits(values, middle)
  Number.sum(values[..middle]).plus(Number.sum(values[middle..]))
}

pub fn Number.negated(self) -> Number {
  claim result.real() == @real().negated() by { negates_by_parts(self) }

  match self {
    :fraction(value) => :fraction(value.negated())
    :surd(surd) => combine(surd.plain.negated(), surd.multiple.negated(), surd.root)
  }
}

pub fn Number.minus(self, other: Number) -> Number {
  claim result.real() == @real().minus(other.real())

  @plus(other.negated())
}

pub fn Number.times(self, other: Number) -> Number {
  claim result.real() == @real().times(other.real()) by { multiplies_by_parts(self, other) }

  if @is_zero() or other.is_zero() { return Number.from_int(0) }
  if @rank() < other.rank() { return other.times(self) }
  match (self, other) {
    (:fraction(a), :fraction(b)) => :fraction(a.times(b))
    (:surd(a), :surd(b)) if are_same(a.root, b.root) => combine(
      a.plain.times(b.plain).plus(a.multiple.times(b.multiple).times(a.root.radicand)),
      a.plain.times(b.multiple).plus(a.multiple.times(b.plain)),
      a.root,
    )
    (:surd(a), _) => combine(a.plain.times(other), a.multiple.times(other), a.root)
    (:fraction(_), :surd(_)) => panic("a fraction ranks below every root")
  }
}

pub fn Number.squared(self) -> Number { @times(self) }

pub fn Number.power(self, exponent: Int) -> Number {
  require exponent >= 0
  claim result.real() == @real().power(exponent) by { algebra.power_by_halves(@real(), exponent) }

  if exponent == 0 { return Number.from_int(1) }
  even_part = @power(exponent / 2).squared()
  if exponent % 2 == 1 { even_part.times(self) } else { even_part }
}

// Returns the number with the opposite sign on one root, which none of its other roots may be built
// on.
fn Number.flipped(self, root: Root) -> Number {
  claim if self is :surd(surd) and surd.root.id == root.id {
    result.real() == surd.plain.real().plus(surd.multiple.real().negated().times(surd.root.real()))
  }

  match self {
    :surd(surd) if surd.root.id == root.id =>
      combine(surd.plain, surd.multiple.negated(), surd.root)
    :surd(surd) if surd.root.depth == root.depth =>
      combine(surd.plain.flipped(root), surd.multiple.flipped(root), surd.root)
    else => copy self
  }
}

// Returns the same sum with the sign flipped on one of its deepest roots, so that the product of
// the two doesn't have that root. The root is one that only some terms have, so a single term has
// no partner. The result is made positive.
pub fn Number.partner(self) -> Number? {
  terms = @terms()
  for root in reverse @roots_of_depth(@depth()) {
    is_in_every_term = terms.all(term => term.roots.any(other => other.id == root.id))
    if not is_in_every_term { return @flipped(root.value).abs() }
  }

  none
}

// Returns (plain + multiple × √r)(plain - multiple × √r), in which √r no longer appears.
pub fn Surd.norm(self) -> Number {
  @plain.squared().minus(@multiple.squared().times(@root.radicand))
}

pub fn Number.reciprocal(self) -> Number {
  require not @is_zero()
  claim result.real().times(@real()) == whole(1)

  match self {
    :fraction(value) => :fraction(value.reciprocal())
    :surd(surd) => {
      (partner, inverse_norm) = (@flipped(surd.root.value), surd.norm().reciprocal())
      proof times_partner_is_norm(
        surd.plain.real(),
        surd.multiple.real(),
        surd.root.radicand.real(),
      )
      proof real.times_regroups(inverse_norm.real(), partner.real(), @real())
      partner.times(inverse_norm)
    }
  }
}

// Returns the largest fraction of which all the number's coefficients are whole multiples.
pub fn Number.content(self) -> Fraction {
  match self {
    :fraction(value) => if value.top.negative { value.negated() } else { value }
    :surd(surd) => surd.plain.content().common_measure(surd.multiple.content())
  }
}

// Returns the number divided by its content.
pub fn Number.primitive(self) -> Number {
  require not @is_zero()

  @times(:fraction(@content().reciprocal()))
}

// Returns terms that add up to the number, and of which no two have the same roots.
pub fn Number.terms(self) -> List<Term> {
  var terms = List<Term>()
  @add_terms([], edit terms)
  terms
}

pub fn Term.value(self) -> Number {
  var value = @factor
  for root in @roots { value = value.times(Number.from_root(root)) }
  value
}

fn Number.add_terms(self, roots: List<Frozen<Root>>, edit terms: List<Term>) {
  if self is :surd(surd) and roots.all(root => root.depth == surd.root.depth) {
    surd.plain.add_terms(roots, edit terms)
    surd.multiple.add_terms(copy roots + [surd.root], edit terms)
  } else if not @is_zero() {
    terms.push(Term { factor: self, roots: copy roots })
  }
}

// Returns each root of this depth that's in one of the number's terms, once.
pub fn Number.roots_of_depth(self, depth: Int) -> List<Frozen<Root>> {
  var by_id = Map<Int, Frozen<Root>>()
  for term in @terms() {
    for root in term.roots {
      if root.depth == depth { by_id[root.id] = root }
    }
  }

  by_id.values()
}

// Returns -1, 0 or 1. A number that isn't zero is some way from it, so close enough bounds show its
// side.
pub fn Number.sign(self) -> Int {
  claim -1 <= result <= 1
  claim (result > 0) == whole(0).is_below(@real()), (result < 0) == @real().is_below(whole(0))
  claim (result == 0) == @is_zero()

  if self is :fraction(value) {
    proof algebra.ratio_sign(value.top.value(), value.bottom.value())
    return value.top.sign()
  }

  var bits = 64
  loop {
    scale = bounds.scale_for(bits)
    if @bounds(scale) is some(found) {
      proof shows_side(found, scale, @real())
      if found.low.sign() > 0 { return 1 }
      if found.high.sign() < 0 { return -1 }
    }

    bits *= 2
  }
}

pub fn Number.abs(self) -> Number {
  if @sign() < 0 { @negated() } else { self }
}

// Returns none if the scale is too coarse to show that a radicand isn't negative.
pub fn Number.bounds(self, scale: Scale) -> Bounds? {
  claim if result is some(found) { found.contains(scale, @real()) }

  var known_roots = Map<Int, KnownRoot>()
  @bounds_with(scale, edit known_roots)
}

data KnownRoot { root: Frozen<Root>, bounds: Bounds }

spec fn are_right(known_roots: Map<Int, KnownRoot>, scale: Scale) -> Bool {
  every _, known in known_roots { known.bounds.contains(scale, known.root.real()) }
}

fn Number.bounds_with(self, scale: Scale, edit known_roots: Map<Int, KnownRoot>) -> Bounds? {
  proved require are_right(known_roots, scale)
  claim are_right(known_roots, scale)
  claim if result is some(found) { found.contains(scale, @real()) }

  match self {
    :fraction(value) => Bounds.around(value, scale)
    :surd(surd) => {
      plain = try surd.plain.bounds_with(scale, edit known_roots)
      multiple = try surd.multiple.bounds_with(scale, edit known_roots)
      if not known_roots.has(surd.root.id) {
        radicand = try surd.root.radicand.bounds_with(scale, edit known_roots)
        known_roots[surd.root.id] = KnownRoot { root: surd.root, bounds: try radicand.root(scale) }
      }

      known = known_roots[surd.root.id]
      if not are_same(known.root, surd.root) { panic("a root is kept under its own id") }
      plain.plus(multiple.times(known.bounds, scale))
    }
  }
}
