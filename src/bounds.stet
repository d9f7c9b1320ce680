// Exact lower and upper bounds on a real number. Both are whole multiples of 1/scale, and every
// operation moves its ends outward, so the number is always between them.
part proofs/bounds

import big { Integer }
import ./fraction { Fraction }
import ./reals/algebra
import ./reals/real { Real, ratio, whole }

pub data Bounds { low: Integer, high: Integer }

pub type Scale = Integer where it.sign() > 0

pub spec fn Bounds.contains(self, scale: Scale, x: Real) -> Bool {
  ratio(@low.value(), scale.value()).is_at_most(x)
    and x.is_at_most(ratio(@high.value(), scale.value()))
}

pub fn scale_for(bits: Size) -> Scale { Integer.from_int(1).shl(bits) }

fn round_down(top: Integer, bottom: Integer) -> Integer {
  require bottom.sign() > 0
  claim result.value() * bottom.value() <= top.value()

  division = top.div_rem_floor(bottom) else panic("the bottom isn't 0")
  take division.quotient
}

fn round_up(top: Integer, bottom: Integer) -> Integer {
  require bottom.sign() > 0
  claim result.value() * bottom.value() >= top.value()

  round_down(top.neg(), bottom).neg()
}

fn lower(a: Integer, b: Integer) -> Integer {
  claim result.value() == min(a.value(), b.value())

  if a.compare(b) <= 0 { a } else { b }
}

fn higher(a: Integer, b: Integer) -> Integer {
  claim result.value() == max(a.value(), b.value())

  if a.compare(b) >= 0 { a } else { b }
}

pub fn Bounds.around(value: Fraction, scale: Scale) -> Bounds {
  claim result.contains(scale, value.real()) by { holds_fraction(result, scale, value) }

  scaled = value.top.mul(scale)
  Bounds { low: round_down(scaled, value.bottom), high: round_up(scaled, value.bottom) }
}

// Returns true only if the ranges don't even touch.
pub fn Bounds.is_below(self, other: Bounds) -> Bool {
  claim result == (@high.value() < other.low.value())

  @high.compare(other.low) < 0
}

pub fn Bounds.negated(self) -> Bounds {
  claim result.low.value() == -@high.value() and result.high.value() == -@low.value()
  claim every scale: Scale, x: Real {
    if @contains(scale, x) { result.contains(scale, x.negated()) }
  } by {
    holds_negation(self, scale, x)
  }

  Bounds { low: @high.neg(), high: @low.neg() }
}

pub fn Bounds.plus(self, other: Bounds) -> Bounds {
  claim result.low.value() == @low.value() + other.low.value()
  claim result.high.value() == @high.value() + other.high.value()
  claim every scale: Scale, x: Real, y: Real {
    if @contains(scale, x) and other.contains(scale, y) { result.contains(scale, x.plus(y)) }
  } by {
    holds_sum(self, other, scale, x, y)
  }

  Bounds { low: @low.add(other.low), high: @high.add(other.high) }
}

// Returns true if the bounds hold the product of two multiples of 1/scale.
pub spec fn Bounds.holds_product(self, scale: Int, x: Int, y: Int) -> Bool {
  @low.value() * scale <= x * y <= @high.value() * scale
}

pub spec fn Bounds.holds_corners(self, scale: Scale, a: Bounds, b: Bounds) -> Bool {
  @holds_product(scale.value(), a.low.value(), b.low.value())
    and @holds_product(scale.value(), a.low.value(), b.high.value())
    and @holds_product(scale.value(), a.high.value(), b.low.value())
    and @holds_product(scale.value(), a.high.value(), b.high.value())
}

// A product is at its least and greatest where each factor is at one of its ends.
pub fn Bounds.times(self, other: Bounds, scale: Scale) -> Bounds {
  claim result.holds_corners(scale, self, other)
  claim every x: Real, y: Real {
    if @contains(scale, x) and other.contains(scale, y) { result.contains(scale, x.times(y)) }
  } by {
    holds_every_product(result, self, other, scale, x, y)
  }

  (a, b) = (@low.mul(other.low), @low.mul(other.high))
  (c, d) = (@high.mul(other.low), @high.mul(other.high))
  Bounds {
    low: round_down(lower(lower(a, b), lower(c, d)), scale),
    high: round_up(higher(higher(a, b), higher(c, d)), scale),
  }
}

// Returns none unless the number is known not to be 0.
pub fn Bounds.reciprocal(self, scale: Scale) -> Bounds? {
  claim (result is none)
    == not (@low.value() > 0 and @high.value() > 0 or @low.value() < 0 and @high.value() < 0)
  claim if result is some(found) and @low.value() > 0 {
    found.low.value() * @high.value()
      <= scale.value() * scale.value()
      <= found.high.value() * @low.value()
  }

  claim if result is some(found) and @low.value() < 0 {
    found.high.value() * @low.value()
      <= scale.value() * scale.value()
      <= found.low.value() * @high.value()
  }

  claim every x: Real {
    if result is some(found) and @contains(scale, x) {
      x != whole(0) and found.contains(scale, x.reciprocal())
    }
  } by {
    if result is some(found) { holds_reciprocal(found, self, scale, x) }
  }

  if @low.sign() * @high.sign() <= 0 { return none }
  one = scale.mul(scale)
  if @low.sign() > 0 {
    return Bounds { low: round_down(one, @high), high: round_up(one, @low) }
  }

  Bounds { low: round_down(one.neg(), @high.neg()), high: round_up(one.neg(), @low.neg()) }
}

// Returns bounds on the nonnegative square root, or none unless the number is known not to be
// negative.
pub fn Bounds.root(self, scale: Scale) -> Bounds? {
  claim (result is none) == (@low.value() < 0)
  claim if result is some(found) {
    found.low.value() >= 0 and found.low.value() * found.low.value() <= @low.value() * scale.value()
  }

  claim if result is some(found) {
    found.high.value() >= 0
      and found.high.value() * found.high.value() >= @high.value() * scale.value()
  }

  claim every x: Real {
    if result is some(found) and @contains(scale, x) {
      whole(0).is_at_most(x) and found.contains(scale, x.root())
    }
  } by {
    if result is some(found) { holds_root(found, self, scale, x) }
  }

  if @low.sign() < 0 { return none }
  (least, most) = (@low.mul(scale), @high.mul(scale))
  low = least.magnitude.sqrt().to_integer()
  high = most.magnitude.sqrt().to_integer().add_int(1)

  // The library's whole-number root is only tested, so its answers are checked.
  if low.mul(low).compare(least) > 0 or high.mul(high).compare(most) < 0 {
    panic("a whole-number root is rounded down")
  }

  Bounds { low, high }
}
