// Works out an expression's exact value.
import ./expression { Expression }
import ./form
import ./number { Number }
import ./roots { Roots }

// The ways in which an expression can have no value.
pub type Undefined = division_by_zero | zero_to_the_zero | negative_root(radicand: Text)

pub Undefined is Shown {
  fn text(self) -> Text {
    match self {
      :division_by_zero => "it divides by zero"
      :zero_to_the_zero => "it raises zero to the power 0"
      :negative_root(radicand) => "it takes the square root of {radicand}, which is negative"
    }
  }
}

pub fn evaluate(expression: Expression, edit roots: Roots) -> Number {
  match expression {
    :number(value) => :fraction(value)
    :negative(inner) => evaluate(inner, edit roots).negated()
    :sum(terms) => {
      var total = Number.from_int(0)
      for term in terms { total = total.plus(evaluate(term, edit roots)) }
      total
    }
    :product(first, rest) => {
      var total = evaluate(first, edit roots)
      for factor in rest {
        value = evaluate(factor.value, edit roots)
        total = if factor.is_divisor { divide(total, value) } else { total.times(value) }
      }

      total
    }
    :power(base, exponent) => raise(evaluate(base, edit roots), exponent)
    :root(inner) => {
      radicand = evaluate(inner, edit roots)
      if radicand.sign() < 0 { fail Undefined.negative_root(form.text(radicand)) }
      roots.root_of(radicand)
    }
  }
}

fn divide(top: Number, bottom: Number) -> Number {
  if bottom.is_zero() { fail Undefined.division_by_zero }
  top.times(bottom.reciprocal())
}

fn raise(base: Number, exponent: Int) -> Number {
  if exponent == 0 and base.is_zero() { fail Undefined.zero_to_the_zero }
  power = base.power(exponent.abs())
  if exponent < 0 { divide(Number.from_int(1), power) } else { power }
}
