// Sees an expression as the terms that were written, once there's no arithmetic left in it.
import ./expression { Expression, Factor }
import ./fraction { Fraction }

// multiplier × the root of the sum of `radicand`, or if that's empty, just the multiplier.
pub data WrittenTerm { multiplier: Fraction, radicand: List<WrittenTerm> }

// Returns the terms, with those in brackets and numerators, or none if there's arithmetic left.
// No divisor may be 0.
pub fn of(expression: Expression) -> List<WrittenTerm>? {
  match expression {
    :number(value, _) => [WrittenTerm { multiplier: value, radicand: [] }]
    :negative(inner) => scaled(try of(inner), Fraction.from_int(-1))
    :sum(parts) => {
      var all = List<WrittenTerm>()
      for part in parts { all.append(try of(part)) }
      all
    }
    :product(first, rest) => of_factors(first, rest)
    :power(_, _) => none
    :root(inner) => [WrittenTerm { multiplier: Fraction.from_int(1), radicand: try of(inner) }]
  }
}

// Factors group from the left, so 3√2/2 is a product over a number, and 1/2 × √2 is a fraction
// times a root.
fn of_factors(first: Expression, rest: [Factor]) -> List<WrittenTerm>? {
  match rest {
    [other] if not other.is_divisor => of_product(first, other.value)
    [bottom] if not has_fraction(first) => divided(try of_numerator(first), bottom.value)
    [other, bottom] if bottom.is_divisor and not other.is_divisor => {
      if has_fraction(first) or has_fraction(other.value) { return none }
      divided(try of_product_in_numerator(first, other.value), bottom.value)
    }
    [bottom, root] if bottom.is_divisor and not root.is_divisor and is_whole_number(first) =>
      divided(try of_multiple(first, root.value), bottom.value)
    else => none
  }
}

// The brackets in (√2 × 1)/2 are spare.
fn of_numerator(top: Expression) -> List<WrittenTerm>? {
  match top {
    :negative(inner) => scaled(try of_numerator(inner), Fraction.from_int(-1))
    :product(first, [other]) if not other.is_divisor => of_product_in_numerator(first, other.value)
    else => of(top)
  }
}

// A number after the root is the top of a fraction, so √2 × 1/2 is as simple as 1/2 × √2.
fn of_product_in_numerator(first: Expression, second: Expression) -> List<WrittenTerm>? {
  if is_root(first) { of_multiple(second, first) } else { of_product(first, second) }
}

fn of_product(number: Expression, root: Expression) -> List<WrittenTerm>? {
  if is_root(number) and not is_root(root) { return of_product(root, number) }
  if is_zero_or_one(number) { none } else { of_multiple(number, root) }
}

// Here the number may be 0 or 1, as it's the top of a fraction in 1/2 × √2.
fn of_multiple(number: Expression, root: Expression) -> List<WrittenTerm>? {
  if not is_number_or_fraction(number) or not is_root(root) { return none }
  scaled(try of(root), (try of(number))[0].multiplier)
}

fn divided(take top: List<WrittenTerm>, bottom: Expression) -> List<WrittenTerm>? {
  if not is_whole_number(bottom) { return none }
  scaled(top, (try of(bottom))[0].multiplier.reciprocal())
}

fn scaled(take terms: List<WrittenTerm>, factor: Fraction) -> List<WrittenTerm> {
  for edit term in terms { term.multiplier = term.multiplier.times(factor) }
  terms
}

// Returns true if there's a division or a decimal anywhere in it.
pub fn has_fraction(expression: Expression) -> Bool {
  expression.has_part(part => match part {
    :number(_, is_decimal) => is_decimal
    :product(_, rest) => rest.any(factor => factor.is_divisor)
    else => false
  })
}

fn unsigned(expression: Expression) -> read Expression {
  if expression is :negative(inner) { unsigned(inner) } else { expression }
}

fn is_root(expression: Expression) -> Bool { unsigned(expression) is :root(_) }

fn is_whole_number(expression: Expression) -> Bool { unsigned(expression) is :number(_, false) }

fn is_zero_or_one(expression: Expression) -> Bool {
  unsigned(expression) is :number(value, false) and value.top.to_int() is some(0 | 1)
}

fn is_number_or_fraction(expression: Expression) -> Bool {
  match unsigned(expression) {
    :number(_, _) => true
    :product(top, [bottom]) => bottom.is_divisor and is_whole_number(top)
    else => false
  }
}
