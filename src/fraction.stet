// Exact fractions of any size.
import big { Integer }
import ./proofs/divisors { greatest_divisor }
import ./reals/algebra
import ./reals/real { Real, ratio }

// It's in lowest terms, so `==` compares values. That can't be a claim here, as it rests on the
// library's gcd, which is only tested. So each function that builds one has that claim.
pub type Fraction { pub readonly top: Integer, pub readonly bottom: Integer }
  claim @bottom.value() > 0

pub Fraction is Equal

// Returns true if `fraction` equals top / bottom.
pub spec fn equals_ratio(fraction: Fraction, top: Int, bottom: Int) -> Bool {
  fraction.top.value() * bottom == top * fraction.bottom.value()
}

pub spec fn Fraction.real(self) -> Real { ratio(@top.value(), @bottom.value()) }

pub spec fn Fraction.is_in_lowest_terms(self) -> Bool {
  greatest_divisor(@top.magnitude.value(), @bottom.magnitude.value()) == 1
}

// In lowest terms, there's only one way to write a value.
pub proof fn equal_values_are_equal(x: Fraction, y: Fraction) {
  require x.is_in_lowest_terms(), y.is_in_lowest_terms()
  claim (x == y) == (x.real() == y.real())

  (a, b, c, d) = (x.top.value(), x.bottom.value(), y.top.value(), y.bottom.value())
  if x.real() == y.real() {
    real.order_is_total(x.real(), y.real())
    algebra.ratios_compare(a, b, c, d)
    algebra.ratios_compare(c, d, a, b)
    prove x.top.magnitude.value() * d == y.top.magnitude.value() * b
    divisors.divisor_scales(x.top.magnitude.value(), b, d)
    divisors.divisor_scales(y.top.magnitude.value(), d, b)
    prove b == d and a == c
    x.top.equals_by_value(y.top)
    x.bottom.equals_by_value(y.bottom)
  }
}

pub spec fn is_gcd(divisor: Integer, a: Integer, b: Integer) -> Bool {
  divisor.value() == greatest_divisor(a.magnitude.value(), b.magnitude.value())
}

pub fn gcd(a: Integer, b: Integer) -> Integer { a.magnitude.gcd(b.magnitude).to_integer() }

// Returns the quotient, or none if the division isn't exact.
pub fn exact_quotient(dividend: Integer, divisor: Integer) -> Integer? {
  claim if result is some(quotient) {
    divisor.value() != 0 and quotient.value() * divisor.value() == dividend.value()
  }

  claim if dividend.value() >= 0 and divisor.value() > 0 {
    (result is none) == (dividend.value() % divisor.value() != 0)
  }

  division = try dividend.div_rem_floor(divisor)
  if division.remainder.is_zero() { take division.quotient } else { none }
}

pub fn Fraction.whole(take number: Integer) -> Fraction {
  claim result.top.value() == number.value() and result.bottom.value() == 1
  claim result.is_in_lowest_terms()
  claim result.real() == real.whole(number.value()) by { algebra.whole_ratio(number.value(), 1) }

  Fraction { top: number, bottom: Integer.from_int(1) }
}

pub fn Fraction.from_int(number: Int) -> Fraction { Fraction.whole(Integer.from_int(number)) }

pub fn Fraction.new(top: Integer, bottom: Integer) -> Fraction {
  require not bottom.is_zero()
  claim equals_ratio(result, top.value(), bottom.value())
  claim result.real() == ratio(top.value(), bottom.value()) by {
    algebra.ratios_are_equal(result.top.value(), result.bottom.value(), top.value(), bottom.value())
  }

  claim if is_gcd(gcd(top, bottom), top, bottom) { result.is_in_lowest_terms() }

  if bottom.to_int() == 1 { return Fraction.whole(top) }
  size = gcd(top, bottom)
  spec divisor = size.value()
  common = if bottom.negative { size.neg() } else { size }
  reduced = Fraction {
    top: exact_quotient(top, common) else panic("a common divisor divides the top"),
    bottom: exact_quotient(bottom, common) else panic("a common divisor divides the bottom"),
  }

  proof if divisor > 0 {
    (a, b) = (reduced.top.magnitude.value(), reduced.bottom.magnitude.value())
    prove a * divisor == top.magnitude.value() and b * divisor == bottom.magnitude.value()
    divisors.divisor_scales(a, b, divisor)
  }

  reduced
}

pub fn Fraction.is_zero(self) -> Bool {
  claim result == (@real() == real.whole(0)) by {
    algebra.ratio_sign(@top.value(), @bottom.value())
  }

  @top.is_zero()
}

pub fn Fraction.is_whole(self) -> Bool { @bottom.to_int() == 1 }

pub fn Fraction.negated(self) -> Fraction {
  claim result.is_in_lowest_terms() == @is_in_lowest_terms()
  claim result.real() == @real().negated() by {
    algebra.ratio_negated(@top.value(), @bottom.value())
  }

  Fraction { top: @top.neg(), bottom: @bottom }
}

pub fn Fraction.plus(self, other: Fraction) -> Fraction {
  claim result.real() == @real().plus(other.real()) by {
    algebra.ratios_add(@top.value(), @bottom.value(), other.top.value(), other.bottom.value())
  }

  Fraction(@top.mul(other.bottom).add(other.top.mul(@bottom)), @bottom.mul(other.bottom))
}

pub fn Fraction.times(self, other: Fraction) -> Fraction {
  claim result.real() == @real().times(other.real()) by {
    algebra.ratios_multiply(@top.value(), @bottom.value(), other.top.value(), other.bottom.value())
  }

  Fraction(@top.mul(other.top), @bottom.mul(other.bottom))
}

pub fn Fraction.reciprocal(self) -> Fraction {
  require not @is_zero()
  claim result.real().times(@real()) == real.whole(1) by {
    algebra.ratio_inverted(@top.value(), @bottom.value())
  }

  Fraction(@bottom, @top)
}

// Returns the largest fraction of which both are whole multiples, or 0 if both are 0.
pub fn Fraction.common_measure(self, other: Fraction) -> Fraction {
  Fraction(gcd(@top.mul(other.bottom), other.top.mul(@bottom)), @bottom.mul(other.bottom))
}

// Returns the common measure of the items' fractions, or 0 if there are none.
pub fn measure_of<T>(items: [T], fraction_of: fn(T) -> read Fraction) -> Fraction {
  var measure = Fraction.from_int(0)
  for item in items { measure = measure.common_measure(fraction_of(item)) }
  measure
}

pub Fraction is Shown {
  fn text(self) -> Text {
    if @is_whole() { "{@top}" } else { "{@top}/{@bottom}" }
  }
}
