// Works out an expression's exact value, and notes each step.
import ./expression { Expression, product_of, sum_of }
import ./form
import ./number { Number }
import ./reals/algebra
import ./reals/real { whole }
import ./roots { NegativeRadicand, Roots }
import ./working { Addend, Quotient, Working }

// The ways in which an expression can have no value.
pub type Undefined = division_by_zero | zero_to_the_zero | negative_root(radicand: Text)

pub Undefined is Shown {
  fn text(self) -> Text {
    match self {
      :division_by_zero => "it divides by zero"
      :zero_to_the_zero => "it raises zero to the power 0"
      :negative_root(radicand) => "it takes the square root of {radicand}, which is negative"
    }
  }
}

// Returns the value, without any working.
pub fn value_of(expression: Expression, edit roots: Roots) -> Number {
  var working = Working(is_wanted: false)
  evaluate(expression, edit roots, edit working)
}

pub fn evaluate(expression: Expression, edit roots: Roots, edit working: Working) -> Number {
  claim if succeeds {
    expression.has_value() and result.real() == expression.real()
  }

  claim if fails Undefined(_) { not expression.has_value() }

  match expression {
    :number(value, _) => :fraction(value)
    :negative(inner) => evaluate(inner, edit roots, edit working).negated()
    :sum(terms) => add_up(terms, edit roots, edit working)
    :product(first, rest) => {
      var total = evaluate(first, edit roots, edit working)
      for at, factor in rest {
        invariant total.real() == first.real().times(product_of(rest, at))

        proof real.times_regroups(first.real(), product_of(rest, at), factor.real())
        value = evaluate(factor.value, edit roots, edit working)
        total = if factor.is_divisor {
          divide(total, value, edit working)
        } else {
          multiply(total, value, edit working)
        }
      }

      total
    }
    :power(base, exponent) => {
      value = evaluate(base, edit roots, edit working)
      raise(value, exponent, edit working)
    }
    :root(inner) => {
      radicand = evaluate(inner, edit roots, edit working)
      root = roots.root_of(radicand) catch NegativeRadicand(_) {
        fail Undefined.negative_root(form.text(radicand))
      }

      working.note_root(radicand, root)
      root
    }
  }
}

fn add_up(terms: [Expression], edit roots: Roots, edit working: Working) -> Number {
  claim if succeeds { result.real() == sum_of(terms, terms.size) }
  claim if succeeds {
    every term in terms { term.has_value() }
  }

  claim if fails Undefined(_) {
    any term in terms { not term.has_value() }
  }

  var values = List<Number>(), addends = List<Addend>()
  for at, term in terms {
    // The values so far add up to the terms so far.
    invariant number.sum_of(values) == sum_of(terms, at)

    value = evaluate(term, edit roots, edit working)
    values.push(value)
    is_subtracted = term is :negative(_)
    addends.push(Addend {
      is_subtracted,
      value: if is_subtracted { value.negated() } else { value },
    })
  }

  total = Number.sum(values)
  working.note_sum(addends, total)
  total
}

fn multiply(a: Number, b: Number, edit working: Working) -> Number {
  product = a.times(b)
  working.note_product(a, b, product)
  product
}

// Multiplies top and bottom by the bottom's partner until no root is left there.
fn divide(top: Number, bottom: Number, edit working: Working) -> Number {
  claim if succeeds {
    bottom.real() != whole(0) and result.real() == top.real().times(bottom.real().reciprocal())
  }

  claim if fails { bottom.real() == whole(0) }

  if bottom.is_zero() { fail Undefined.division_by_zero }
  var quotient = Quotient { top, bottom }
  spec var partners = whole(1)
  while quotient.bottom.depth() > 0 {
    invariant quotient.top.real() == top.real().times(partners)
    invariant quotient.bottom.real() == bottom.real().times(partners)

    partner = quotient.bottom.partner() else form.bare_root(quotient.bottom)
    next = Quotient { top: quotient.top.times(partner), bottom: quotient.bottom.times(partner) }
    working.note_partner(quotient, partner, next)
    quotient = next
    proof real.times_regroups(top.real(), partners, partner.real())
    spec partners = partners.times(partner.real())
  }

  inverse = quotient.bottom.reciprocal()
  proof algebra.common_factor_cancels(top.real(), bottom.real(), partners, inverse.real())
  value = quotient.top.times(inverse)
  working.note_division(quotient, value)
  value
}

fn raise(base: Number, exponent: Int, edit working: Working) -> Number {
  claim if succeeds { exponent > 0 or base.real() != whole(0) }
  claim if fails { exponent <= 0 and base.real() == whole(0) }
  claim if succeeds {
    result.real()
      == if exponent < 0 {
        base.real().power(-exponent).reciprocal()
      } else {
        base.real().power(exponent)
      }
  }

  proof algebra.power_is_zero(base.real(), -exponent)
  if exponent == 0 and base.sign() == 0 { fail Undefined.zero_to_the_zero }
  power = base.power(exponent.abs())
  working.note_power(base, exponent, power)
  if exponent < 0 { divide(Number.from_int(1), power, edit working) } else { power }
}
