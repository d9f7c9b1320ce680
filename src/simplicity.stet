// Finds the reason why an expression, as it was written, isn't simplified.
import ./expression { Expression }
import ./fraction { Fraction }
import ./number { Number }
import ./roots { Roots }
import ./squares
import ./terms { WrittenTerm }

pub table Reason      | words: Str {
  root_in_denominator | "root in a denominator"
  fraction_under_root | "fraction under a root"
  arithmetic_left     | "arithmetic left"
  square_factor       | "square factor"
  root_unnests        | "root unnests"
  terms_to_collect    | "terms to collect"
  fraction_cancels    | "fraction cancels"
}

// Returns the first reason that applies anywhere in an expression that has a value.
pub fn first_reason(step: Expression) -> Reason? {
  if step.has_part(part => divides_by_root(part)) { return :root_in_denominator }
  if step.has_part(part => part is :root(inner) and terms.has_fraction(inner)) {
    return :fraction_under_root
  }

  if terms.has_arithmetic(step) { return :arithmetic_left }

  written = terms.of(step)
  if has_square_factor(written) { return :square_factor }

  found = roots.with_roots(
    (edit known) => survey(written, edit known)
  ) catch roots.NegativeRadicand(_) {
    panic("an answer that had a value now has none")
  }

  if found.can_unnest { return :root_unnests }
  if found.can_collect { return :terms_to_collect }
  if step.has_part(part => is_fraction_that_cancels(part)) { :fraction_cancels } else { none }
}

fn divides_by_root(expression: Expression) -> Bool {
  match expression {
    :product(_, rest) => rest.any(factor => factor.is_divisor and has_root(factor.value))
    :power(base, exponent) => exponent < 0 and has_root(base)
    else => false
  }
}

fn has_root(expression: Expression) -> Bool { expression.has_part(part => part is :root(_)) }

// Under a root, each multiplier is whole.
fn has_square_factor(sum: [WrittenTerm]) -> Bool {
  sum.any(term => {
    not term.radicand.is_empty()
      and (shares_square(term.radicand) or has_square_factor(term.radicand))
  })
}

fn shares_square(radicand: [WrittenTerm]) -> Bool {
  shared = measure_of_multipliers(radicand)
  is_just_one = radicand is [only] and only.radicand.is_empty() and shared == Fraction.from_int(1)
  shared.is_zero() or is_just_one or squares.split(shared.top).outside.to_int() != 1
}

fn measure_of_multipliers(sum: [WrittenTerm]) -> Fraction {
  fraction.measure_of(sum, term => term.multiplier)
}

// What working out a sum shows. `levels` counts its levels of roots as they were written.
data Survey { value: Number, levels: Int, can_unnest: Bool, can_collect: Bool }

// This works out each root once, however deep it is.
fn survey(sum: [WrittenTerm], edit known: Roots) -> Survey {
  var values = List<Number>(), levels = 0, can_unnest = false, can_collect = false
  for term in sum {
    var value: Number = :fraction(term.multiplier)
    if not term.radicand.is_empty() {
      inner = survey(term.radicand, edit known)
      root = known.root_of(inner.value)
      value = value.times(root)
      levels = max(levels, inner.levels + 1)
      can_unnest = can_unnest or inner.can_unnest or root.depth() <= inner.levels
      can_collect = can_collect or inner.can_collect
    }

    values.push(value)
  }

  value = Number.sum(values)
  standard_size = if value.is_zero() { 1 } else { value.terms().size }  // Zero is written as 0.
  Survey { value, levels, can_unnest, can_collect: can_collect or sum.size > standard_size }
}

// With no arithmetic left, a product has at most one divisor. It shares a factor with all the
// multipliers above it exactly when a smaller denominator would do for them.
fn is_fraction_that_cancels(expression: Expression) -> Bool {
  :product(_, rest) = expression else return false
  divisor = rest.first_where(factor => factor.is_divisor) else return false
  denominator = measure_of_multipliers(terms.of(divisor.value)).top
  denominator.to_int() == 1 or measure_of_multipliers(terms.of(expression)).bottom != denominator
}
