// Finds the reason why an expression, as it was written, isn't simplified.
import ./expression { Expression }
import ./terms

pub table Reason      | words: Str {
  root_in_denominator | "root in a denominator"
  fraction_under_root | "fraction under a root"
  arithmetic_left     | "arithmetic left"
}

// Returns the first reason that applies anywhere in an expression that has a value.
pub fn first_reason(step: Expression) -> Reason? {
  if step.has_part(part => divides_by_root(part)) { return :root_in_denominator }
  if step.has_part(part => part is :root(inner) and terms.has_fraction(inner)) {
    return :fraction_under_root
  }

  if terms.of(step) is none { :arithmetic_left } else { none }
}

fn divides_by_root(expression: Expression) -> Bool {
  match expression {
    :product(_, rest) => rest.any(factor => factor.is_divisor and has_root(factor.value))
    :power(base, exponent) => exponent < 0 and has_root(base)
    else => false
  }
}

fn has_root(expression: Expression) -> Bool { expression.has_part(part => part is :root(_)) }
