// Tells two numbers apart by a fraction that lies between them. This can never show that two
// numbers are equal, and it gives no answer where their bounds touch.
import big { Integer }
import ./bounds { Bounds, Scale }
import ./fraction { Fraction }
import ./reals/algebra
import ./reals/real { Real, ratio }

pub data Gap { is_first_less: Bool, between: Fraction }

// Returns true if the fraction is strictly between the two, and they're the way round that it says.
pub spec fn Gap.separates(self, first: Real, second: Real) -> Bool {
  (lesser, greater) = if @is_first_less { (first, second) } else { (second, first) }
  lesser.is_below(@between.real())
    and @between.real().is_below(greater)
    and lesser.is_below(greater)
}

pub fn is_between(lesser: Bounds, middle: Fraction, greater: Bounds, scale: Scale) -> Bool {
  claim result
    == (lesser.high.value() * middle.bottom.value()
      < middle.top.value() * scale.value()
      < greater.low.value() * middle.bottom.value())

  scaled = middle.top.mul(scale)
  lesser.high.mul(middle.bottom).compare(scaled)
    < 0
    < greater.low.mul(middle.bottom).compare(scaled)
}

pub fn find(first: Bounds, second: Bounds, scale: Scale) -> Gap? {
  claim (result is none)
    == (first.high.value() >= second.low.value() and second.high.value() >= first.low.value())
  claim if result is some(gap) {
    if gap.is_first_less {
      is_between(first, gap.between, second, scale)
    } else {
      is_between(second, gap.between, first, scale)
    }
  }

  claim every x: Real, y: Real {
    if result is some(gap) and first.contains(scale, x) and second.contains(scale, y) {
      gap.separates(x, y)
    }
  } by {
    if result is some(gap) {
      if gap.is_first_less {
        parts_all_values(first, gap.between, second, scale, x, y)
      } else {
        parts_all_values(second, gap.between, first, scale, y, x)
      }
    }
  }

  is_first_less = first.is_below(second)
  if not is_first_less and not second.is_below(first) { return none }
  (lesser, greater) = if is_first_less { (first, second) } else { (second, first) }
  between = simple_fraction(Fraction(lesser.high, scale), Fraction(greater.low, scale))
  if not is_between(lesser, between, greater, scale) { panic("the fraction isn't in the gap") }
  Gap { is_first_less, between }
}

proof fn parts_all_values(
  lesser: Bounds,
  middle: Fraction,
  greater: Bounds,
  scale: Scale,
  x: Real,
  y: Real,
) {
  spec (top, bottom, s) = (middle.top.value(), middle.bottom.value(), scale.value())

  require lesser.contains(scale, x), greater.contains(scale, y)
  require lesser.high.value() * bottom < top * s < greater.low.value() * bottom

  claim x.is_below(middle.real()) and middle.real().is_below(y) and x.is_below(y)

  between = middle.real()
  algebra.ratios_compare(top, bottom, lesser.high.value(), s)
  algebra.ratios_compare(greater.low.value(), s, top, bottom)
  if between.is_at_most(x) { real.order_chains(between, x, ratio(lesser.high.value(), s)) }
  algebra.below_chains(x, between, y)
}

// Returns the fraction with the smallest denominator that's strictly between two others, by
// following their continued fractions until they part.
fn simple_fraction(from: Fraction, to: Fraction) -> Fraction {
  (zero, one) = (Integer.from_int(0), Integer.from_int(1))
  var low = (from.top, from.bottom), high = (to.top, to.bottom)  // A bottom of 0 is infinity.
  var before = (zero, one), latest = (copy one, copy zero)
  loop {
    division = low.0.div_rem_floor(low.1) else panic("the lower end is finite")
    has_room = division.quotient.add(one).mul(high.1).compare(high.0) < 0
    term = if has_room { division.quotient.add(one) } else { division.quotient }
    next = (term.mul(latest.0).add(before.0), term.mul(latest.1).add(before.1))
    if has_room { return Fraction(next.0, next.1) }

    before = replace(edit latest, next)
    new_low = (high.1, high.0.sub(term.mul(high.1)))
    high = (low.1, division.remainder)
    low = new_low
  }
}
