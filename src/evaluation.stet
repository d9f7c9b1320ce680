// Works out an expression's exact value, and notes each step.
import ./expression { Expression }
import ./form
import ./number { Number }
import ./roots { NegativeRadicand, Roots }
import ./working { Addend, Quotient, Working }

// The ways in which an expression can have no value.
pub type Undefined = division_by_zero | zero_to_the_zero | negative_root(radicand: Text)

pub Undefined is Shown {
  fn text(self) -> Text {
    match self {
      :division_by_zero => "it divides by zero"
      :zero_to_the_zero => "it raises zero to the power 0"
      :negative_root(radicand) => "it takes the square root of {radicand}, which is negative"
    }
  }
}

// Returns the value, without any working.
pub fn value_of(expression: Expression, edit roots: Roots) -> Number {
  var working = Working(is_wanted: false)
  evaluate(expression, edit roots, edit working)
}

pub fn evaluate(expression: Expression, edit roots: Roots, edit working: Working) -> Number {
  match expression {
    :number(value) => :fraction(value)
    :negative(inner) => evaluate(inner, edit roots, edit working).negated()
    :sum(terms) => add_up(terms, edit roots, edit working)
    :product(first, rest) => {
      var total = evaluate(first, edit roots, edit working)
      for factor in rest {
        value = evaluate(factor.value, edit roots, edit working)
        total = if factor.is_divisor {
          divide(total, value, edit working)
        } else {
          multiply(total, value, edit working)
        }
      }

      total
    }
    :power(base, exponent) => {
      value = evaluate(base, edit roots, edit working)
      raise(value, exponent, edit working)
    }
    :root(inner) => {
      radicand = evaluate(inner, edit roots, edit working)
      root = roots.root_of(radicand) catch NegativeRadicand(_) {
        fail Undefined.negative_root(form.text(radicand))
      }

      working.note_root(radicand, root)
      root
    }
  }
}

fn add_up(terms: [Expression], edit roots: Roots, edit working: Working) -> Number {
  var values = List<Number>(), addends = List<Addend>()
  for term in terms {
    value = evaluate(term, edit roots, edit working)
    values.push(value)
    is_subtracted = term is :negative(_)
    addends.push(Addend {
      is_subtracted,
      value: if is_subtracted { value.negated() } else { value },
    })
  }

  total = Number.sum(values)
  working.note_sum(addends, total)
  total
}

fn multiply(a: Number, b: Number, edit working: Working) -> Number {
  product = a.times(b)
  working.note_product(a, b, product)
  product
}

// Multiplies top and bottom by the bottom's partner until no root is left there.
fn divide(top: Number, bottom: Number, edit working: Working) -> Number {
  if bottom.is_zero() { fail Undefined.division_by_zero }
  var quotient = Quotient { top, bottom }
  while quotient.bottom.depth() > 0 {
    partner = quotient.bottom.partner() else form.bare_root(quotient.bottom)
    next = Quotient { top: quotient.top.times(partner), bottom: quotient.bottom.times(partner) }
    working.note_partner(quotient, partner, next)
    quotient = next
  }

  value = quotient.top.times(quotient.bottom.reciprocal())
  working.note_division(quotient, value)
  value
}

fn raise(base: Number, exponent: Int, edit working: Working) -> Number {
  if exponent == 0 and base.is_zero() { fail Undefined.zero_to_the_zero }
  power = base.power(exponent.abs())
  working.note_power(base, exponent, power)
  if exponent < 0 { divide(Number.from_int(1), power, edit working) } else { power }
}
