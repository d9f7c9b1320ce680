// Bounds an expression as it was written, with no algebra, so that even one that can't be reduced
// can often be put in order.
import ./bounds { Bounds, Scale }
import ./expression { Expression, product_of, sum_of }
import ./fraction { Fraction }
import ./gaps { Gap }
import ./reals/algebra
import ./reals/real { Real, whole }

// Equal values never part, so the search has to stop. The last is about 1,200 decimal places.
const precisions_in_bits: List<Size> = [64, 512, 4096]

// Returns none if no gap was found, which says nothing about whether the two are equal.
pub fn gap_between(first: Expression, second: Expression) -> Gap? {
  claim if result is some(gap) {
    first.has_value() and second.has_value() and gap.separates(first.real(), second.real())
  }

  for bits in precisions_in_bits {
    scale = bounds.scale_for(bits)
    if bounds_of(first, scale) is some(a) and bounds_of(second, scale) is some(b) {
      if gaps.find(a, b, scale) is some(gap) { return gap }
    }
  }

  none
}

// Returning false says nothing about whether it has one.
pub fn shows_value(expression: Expression) -> Bool {
  claim if result { expression.has_value() }

  precisions_in_bits.any(bits => bounds_of(expression, bounds.scale_for(bits)) is not none)
}

// Returns none unless the bounds show that the expression has a value.
fn bounds_of(expression: Expression, scale: Scale) -> Bounds? {
  claim if result is some(found) {
    expression.has_value() and found.contains(scale, expression.real())
  }

  match expression {
    :number(value, _) => Bounds.around(value, scale)
    :negative(inner) => (try bounds_of(inner, scale)).negated()
    :sum(terms) => {
      var total = Bounds.around(Fraction.from_int(0), scale)
      for at, term in terms {
        invariant total.contains(scale, sum_of(terms, at))

        total = total.plus(try bounds_of(term, scale))
      }

      total
    }
    :product(first, rest) => {
      var total = try bounds_of(first, scale)
      for at, factor in rest {
        invariant total.contains(scale, first.real().times(product_of(rest, at)))

        proof real.times_regroups(first.real(), product_of(rest, at), factor.real())
        value = try bounds_of(factor.value, scale)
        total =
          total.times(if factor.is_divisor { try value.reciprocal(scale) } else { value }, scale)
      }

      total
    }
    :power(base, exponent) => {
      value = try bounds_of(base, scale)

      proof if base.real() != whole(0) { algebra.power_of_reciprocal(base.real(), -exponent) }

      // Taking the reciprocal also rules out 0^0.
      raise(if exponent > 0 { value } else { try value.reciprocal(scale) }, exponent.abs(), scale)
    }
    :root(inner) => (try bounds_of(inner, scale)).root(scale)
  }
}

fn raise(base: Bounds, exponent: Int, scale: Scale) -> Bounds {
  require exponent >= 0
  claim every x: Real {
    if base.contains(scale, x) { result.contains(scale, x.power(exponent)) }
  } by {
    algebra.power_by_halves(x, exponent)
  }

  if exponent == 0 { return Bounds.around(Fraction.from_int(1), scale) }
  half = raise(base, exponent / 2, scale)
  even_part = half.times(half, scale)
  if exponent % 2 == 1 { even_part.times(base, scale) } else { even_part }
}
