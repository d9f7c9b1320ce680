// Exact arithmetic on numbers that are built from fractions and square roots.
//
// A number is a fraction, or plain + multiple × √r, where both parts use only earlier roots. The
// roots module never makes a root that could be written with the others. So a number is zero only
// if it's the fraction 0, and flipping the sign of a root never gives zero.
import ./bounds { Bounds, Scale }
import ./fraction { Fraction }

// `depth` counts the levels of roots, so it's 1 for √2 and 2 for √(2 + √2). The radicand is
// positive.
pub data Root { depth: Int, id: Int, radicand: Number }

pub type Number = fraction(Fraction) | surd(Frozen<Surd>)

// `multiple` isn't zero.
pub data Surd { plain: Number, multiple: Number, root: Frozen<Root> }

// `factor` times some roots of one depth. The factor is less deep than they are, and isn't zero.
pub data Term { factor: Number, roots: List<Frozen<Root>> }

pub fn Number.from_int(value: Int) -> Number { :fraction(Fraction.from_int(value)) }

pub fn Number.from_root(root: Frozen<Root>) -> Number {
  combine(Number.from_int(0), Number.from_int(1), root)
}

fn combine(take plain: Number, take multiple: Number, root: Frozen<Root>) -> Number {
  if multiple.is_zero() { plain } else { :surd(Frozen.of(Surd { plain, multiple, root })) }
}

pub fn Number.is_zero(self) -> Bool { self is :fraction(value) and value.is_zero() }

pub fn Number.equals(self, other: Number) -> Bool { @minus(other).is_zero() }

pub fn Number.depth(self) -> Int { @rank().0 }

// Roots are ordered by depth, and then by when they were made. This is the place of the last one.
fn Number.rank(self) -> (Int, Int) {
  match self {
    :fraction(_) => (0, 0)
    :surd(surd) => (surd.root.depth, surd.root.id)
  }
}

pub fn Number.plus(self, other: Number) -> Number {
  if other.is_zero() { return copy self }
  if @rank() < other.rank() { return other.plus(self) }
  match (self, other) {
    (:fraction(a), :fraction(b)) => :fraction(a.plus(b))
    (:surd(a), :surd(b)) if a.root.id == b.root.id =>
      combine(a.plain.plus(b.plain), a.multiple.plus(b.multiple), a.root)
    (:surd(a), _) => combine(a.plain.plus(other), copy a.multiple, a.root)
    (:fraction(_), :surd(_)) => panic("a fraction ranks below every root")
  }
}

// Adding by halves keeps a long sum from being rebuilt once for each of its terms.
pub fn Number.sum(values: [Number]) -> Number {
  if values.is_empty() { return Number.from_int(0) }
  if values.size == 1 { return copy values[0] }
  middle = values.size / 2
  Number.sum(values[..middle]).plus(Number.sum(values[middle..]))
}

pub fn Number.negated(self) -> Number {
  match self {
    :fraction(value) => :fraction(value.negated())
    :surd(surd) => combine(surd.plain.negated(), surd.multiple.negated(), surd.root)
  }
}

pub fn Number.minus(self, other: Number) -> Number { @plus(other.negated()) }

pub fn Number.times(self, other: Number) -> Number {
  if @is_zero() or other.is_zero() { return Number.from_int(0) }
  if @rank() < other.rank() { return other.times(self) }
  match (self, other) {
    (:fraction(a), :fraction(b)) => :fraction(a.times(b))
    (:surd(a), :surd(b)) if a.root.id == b.root.id => combine(
      a.plain.times(b.plain).plus(a.multiple.times(b.multiple).times(a.root.radicand)),
      a.plain.times(b.multiple).plus(a.multiple.times(b.plain)),
      a.root,
    )
    (:surd(a), _) => combine(a.plain.times(other), a.multiple.times(other), a.root)
    (:fraction(_), :surd(_)) => panic("a fraction ranks below every root")
  }
}

pub fn Number.squared(self) -> Number { @times(self) }

pub fn Number.power(self, exponent: Int) -> Number {
  require exponent >= 0

  if exponent == 0 { return Number.from_int(1) }
  even_part = @power(exponent / 2).squared()
  if exponent % 2 == 1 { even_part.times(self) } else { even_part }
}

// Returns the number with the opposite sign on one root, which none of its other roots may be built
// on.
fn Number.flipped(self, root: Root) -> Number {
  match self {
    :surd(surd) if surd.root.id == root.id =>
      combine(surd.plain, surd.multiple.negated(), surd.root)
    :surd(surd) if surd.root.depth == root.depth =>
      combine(surd.plain.flipped(root), surd.multiple.flipped(root), surd.root)
    else => copy self
  }
}

// Returns the same sum with the sign flipped on one of its deepest roots, so that the product of
// the two doesn't have that root. The root is one that only some terms have, so a single term has
// no partner. The result is made positive.
pub fn Number.partner(self) -> Number? {
  terms = @terms()
  for root in reverse @roots_of_depth(@depth()) {
    is_in_every_term = terms.all(term => term.roots.any(other => other.id == root.id))
    if not is_in_every_term { return @flipped(root.value).abs() }
  }

  none
}

// Returns (plain + multiple × √r)(plain - multiple × √r), in which √r no longer appears.
pub fn Surd.norm(self) -> Number {
  @plain.squared().minus(@multiple.squared().times(@root.radicand))
}

pub fn Number.reciprocal(self) -> Number {
  require not @is_zero()

  match self {
    :fraction(value) => :fraction(value.reciprocal())
    :surd(surd) => @flipped(surd.root.value).times(surd.norm().reciprocal())
  }
}

// Returns the largest fraction of which all the number's coefficients are whole multiples.
pub fn Number.content(self) -> Fraction {
  match self {
    :fraction(value) => if value.top.negative { value.negated() } else { value }
    :surd(surd) => surd.plain.content().common_measure(surd.multiple.content())
  }
}

// Returns the number divided by its content.
pub fn Number.primitive(self) -> Number {
  require not @is_zero()

  @times(:fraction(@content().reciprocal()))
}

// Returns terms that add up to the number, and of which no two have the same roots.
pub fn Number.terms(self) -> List<Term> {
  var terms = List<Term>()
  @add_terms([], edit terms)
  terms
}

pub fn Term.value(self) -> Number {
  var value = @factor
  for root in @roots { value = value.times(Number.from_root(root)) }
  value
}

fn Number.add_terms(self, roots: List<Frozen<Root>>, edit terms: List<Term>) {
  if self is :surd(surd) and roots.all(root => root.depth == surd.root.depth) {
    surd.plain.add_terms(roots, edit terms)
    surd.multiple.add_terms(copy roots + [surd.root], edit terms)
  } else if not @is_zero() {
    terms.push(Term { factor: self, roots: copy roots })
  }
}

// Returns each root of this depth that's in one of the number's terms, once.
pub fn Number.roots_of_depth(self, depth: Int) -> List<Frozen<Root>> {
  var by_id = Map<Int, Frozen<Root>>()
  for term in @terms() {
    for root in term.roots {
      if root.depth == depth { by_id[root.id] = root }
    }
  }

  by_id.values()
}

// Returns -1, 0 or 1. A number that isn't zero is some way from it, so close enough bounds show its
// side.
pub fn Number.sign(self) -> Int {
  if self is :fraction(value) { return value.top.sign() }
  var bits = 64
  loop {
    if @bounds(bounds.scale_for(bits)) is some(found) {
      if found.low.sign() > 0 { return 1 }
      if found.high.sign() < 0 { return -1 }
    }

    bits *= 2
  }
}

pub fn Number.abs(self) -> Number {
  if @sign() < 0 { @negated() } else { self }
}

// Returns none if the scale is too coarse to show that a radicand isn't negative.
pub fn Number.bounds(self, scale: Scale) -> Bounds? {
  var known_roots = Map<Int, Bounds>()
  @bounds_with(scale, edit known_roots)
}

fn Number.bounds_with(self, scale: Scale, edit known_roots: Map<Int, Bounds>) -> Bounds? {
  match self {
    :fraction(value) => Bounds.around(value, scale)
    :surd(surd) => {
      plain = try surd.plain.bounds_with(scale, edit known_roots)
      multiple = try surd.multiple.bounds_with(scale, edit known_roots)
      if not known_roots.has(surd.root.id) {
        radicand = try surd.root.radicand.bounds_with(scale, edit known_roots)
        known_roots[surd.root.id] = try radicand.root(scale)
      }

      plain.plus(multiple.times(known_roots[surd.root.id], scale))
    }
  }
}
