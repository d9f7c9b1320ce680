// Says whether an expression has arithmetic left, and sees one that hasn't as the terms that were
// written.
import ./expression { Expression, Factor }
import ./fraction { Fraction }

// This doesn't look for a fraction under a root, which is an earlier reason.
pub fn has_arithmetic(expression: Expression) -> Bool {
  match expression {
    :number(_, _) => false
    :negative(inner) | :root(inner) => has_arithmetic(inner)
    :sum(parts) => parts.any(part => has_arithmetic(part))
    :product(first, rest) => not is_tidy_product(first, rest)
    :power(_, _) => true
  }
}

// What a factor looks like, apart from its sign and brackets.
type Shape =
  | zero_or_one  // as a whole number, so 01 but not 1.0
  | whole        // any other whole number
  | fraction     // a decimal, or one whole number over another in brackets
  | root         // with no arithmetic under it
  | sum          // with no arithmetic, division or decimal in it
  | over_whole   // a division by a whole number
  | other

// These are all the products that have no arithmetic left. A 0 or a 1 may only be the top of a
// fraction. It's that in √2 × 1/2, which is as tidy as 1/2 × √2, but not in 1√2/2 or √2 × 1.
table is_tidy(first: Shape, second: Shape, third: Shape?) -> Bool {
  :whole or :fraction    | :root                  | none        => true  // 3√2, (1/2)√2
  :root                  | :whole or :fraction    | none        => true  // √2 × 3, √2 × 0.5
  :zero_or_one or :whole | :over_whole            | none        => true  // 1/2
  :root or :sum          | :over_whole            | none        => true  // √2/2, (1 + √2)/2
  :whole                 | :root                  | :over_whole => true  // 3√2/2
  :zero_or_one or :whole | :over_whole            | :root       => true  // 1/2 × √2
  :root                  | :zero_or_one or :whole | :over_whole => true  // √2 × 1/2
  _                      | _                      | _           => false
}

fn is_tidy_product(first: Expression, rest: [Factor]) -> Bool {
  match rest {
    // Factors group from the left, so the brackets in (√2 × 1)/2 are spare.
    [last] if unsigned(first) is :product(left, [right]) and last.is_divisor =>
      is_tidy(shape_of(left), shape_of_factor(right), shape_of_factor(last))
    [second] => is_tidy(shape_of(first), shape_of_factor(second), none)
    [second, third] => is_tidy(shape_of(first), shape_of_factor(second), shape_of_factor(third))
    else => false
  }
}

fn shape_of_factor(factor: Factor) -> Shape {
  if not factor.is_divisor { return shape_of(factor.value) }
  if is_whole_number(factor.value) { :over_whole } else { :other }
}

fn shape_of(expression: Expression) -> Shape {
  match unsigned(expression) {
    :number(value, false) => if value.top.to_int() is some(0 | 1) { :zero_or_one } else { :whole }
    :number(_, true) => :fraction
    :product(top, [bottom]) if is_whole_number(top) and shape_of_factor(bottom) == :over_whole =>
      :fraction
    :root(inner) if not has_arithmetic(inner) => :root
    :sum(_) if not has_fraction(expression) and not has_arithmetic(expression) => :sum
    else => :other
  }
}

// Returns true if there's a division or a decimal anywhere in it.
pub fn has_fraction(expression: Expression) -> Bool {
  expression.has_part(part => match part {
    :number(_, is_decimal) => is_decimal
    :product(_, rest) => rest.any(factor => factor.is_divisor)
    else => false
  })
}

fn unsigned(expression: Expression) -> read Expression {
  if expression is :negative(inner) { unsigned(inner) } else { expression }
}

fn is_whole_number(expression: Expression) -> Bool { unsigned(expression) is :number(_, false) }

// multiplier × the root of the sum of `radicand`, or if that's empty, just the multiplier.
pub data WrittenTerm { multiplier: Fraction, radicand: List<WrittenTerm> }

// Returns the terms, with those in brackets and numerators. No arithmetic may be left, and no
// divisor may be 0.
pub fn of(expression: Expression) -> List<WrittenTerm> {
  match expression {
    :number(value, _) => [WrittenTerm { multiplier: value, radicand: [] }]
    :negative(inner) => scaled(of(inner), Fraction.from_int(-1))
    :sum(parts) => parts.flat_map(part => of(part))
    :product(first, rest) => {
      var terms = of(first)
      for factor in rest { terms = with_factor(terms, factor) }
      terms
    }
    :power(_, _) => panic("a power is arithmetic")
    :root(inner) => [WrittenTerm { multiplier: Fraction.from_int(1), radicand: of(inner) }]
  }
}

// In a tidy product, one side of each × or / is a single number.
fn with_factor(take terms: List<WrittenTerm>, factor: Factor) -> List<WrittenTerm> {
  other = of(factor.value)
  if unsigned(factor.value) is :root(_) { return scaled(other, terms[0].multiplier) }
  number = other[0].multiplier
  if factor.is_divisor { scaled(terms, number.reciprocal()) } else { scaled(terms, number) }
}

fn scaled(take terms: List<WrittenTerm>, factor: Fraction) -> List<WrittenTerm> {
  for edit term in terms { term.multiplier = term.multiplier.times(factor) }
  terms
}
