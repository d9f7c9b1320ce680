// Decides how two answers compare, and keeps the evidence.
import ./answers { Answer }
import ./bounds
import ./effort
import ./estimates
import ./evaluation
import ./expression { Expression }
import ./form
import ./gaps { Gap }
import ./number { Number }
import ./roots

pub table Relation | symbol: Str {
  less             | "<"
  equal            | "="
  greater          | ">"
  undecided        | "?"
}

// The positive and the negative terms of a difference, as two positive sides, and their squares.
pub data Round { sides: (Text, Text), squares: (Text, Text) }

// After the rounds, all the terms of `last_difference` have one sign.
pub data Squaring {
  is_first_less: Bool,
  difference: Text,
  rounds: List<Round>,
  last_difference: Text,
}

pub type Verdict = cancels | squared(Squaring) | apart(Gap) | undecided

// Squaring is how it's done by hand, but it can go round in circles or make a long sum longer. Past
// these limits, a fraction between the two is the shorter proof.
const max_rounds = 8
const max_terms_to_square = 6

pub fn Verdict.relation(self) -> Relation {
  match self {
    :cancels => :equal
    :undecided => :undecided
    :squared(squaring) => if squaring.is_first_less { :less } else { :greater }
    :apart(gap) => if gap.is_first_less { :less } else { :greater }
  }
}

// Algebra settles every comparison that it has time for.
pub fn compare(first: Answer, second: Answer, time_limit: Duration) -> Verdict {
  // An answer that wasn't reduced is never called unequal without a gap to show for it.
  claim if first.reduction is none or second.reduction is none { result is :apart(_) | :undecided }

  by_algebra(first, second, time_limit) else by_bounds(first, second, time_limit) else :undecided
}

// This is for when no evidence will be shown, so it tries the quicker way first.
pub fn relation(first: Answer, second: Answer, time_limit: Duration) -> Relation {
  verdict = by_bounds(first, second, time_limit) else by_algebra(first, second, time_limit)
  (verdict else :undecided).relation()
}

fn by_bounds(first: Answer, second: Answer, time_limit: Duration) -> Verdict? {
  search = try effort.attempt(time_limit, () => {
    estimates.gap_between(first.expression, second.expression)
  })

  :apart(try search)
}

fn by_algebra(first: Answer, second: Answer, time_limit: Duration) -> Verdict? {
  if first.reduction is none or second.reduction is none { return none }
  effort.attempt(time_limit, () => compare_values(first.expression, second.expression))
}

fn compare_values(first: Expression, second: Expression) -> Verdict {
  roots.with_roots((edit known) => {
    a = evaluation.value_of(first, edit known)
    b = evaluation.value_of(second, edit known)
    compare_numbers(a, b)
  }) catch e {
    panic("an answer that had a value now has none: {e}")
  }
}

fn compare_numbers(a: Number, b: Number) -> Verdict {
  claim (result.relation() == :equal) == a.minus(b).is_zero()

  difference = a.minus(b)
  if difference.is_zero() { return :cancels }
  if square_repeatedly(difference) is some(squaring) { return :squared(squaring) }
  :apart(gap_between(a, b))
}

fn square_repeatedly(start: Number) -> Squaring? {
  var difference = start, rounds = List<Round>()
  while rounds.size <= max_rounds {
    (left, right) = sides_of(difference)
    if left.is_zero() or right.is_zero() {
      return Squaring {
        is_first_less: left.is_zero(),
        difference: form.text(start),
        rounds,
        last_difference: form.text(difference),
      }
    }

    if difference.terms().size > max_terms_to_square { return none }
    (left_square, right_square) = (left.squared(), right.squared())
    rounds.push(Round {
      sides: (form.text(left), form.text(right)),
      squares: (form.text(left_square), form.text(right_square)),
    })

    difference = left_square.minus(right_square)
  }

  none
}

// Returns the sum of the positive terms, and what has to be taken from it to give `difference`.
fn sides_of(difference: Number) -> (Number, Number) {
  positive_terms = difference.terms().filter(term => term.factor.sign() > 0)
  left = Number.sum(positive_terms.map(term => term.value()))
  (left, left.minus(difference))
}

// The numbers are known to differ, so close enough bounds will part them.
fn gap_between(a: Number, b: Number) -> Gap {
  var bits = 64
  loop {
    scale = bounds.scale_for(bits)
    if a.bounds(scale) is some(first) and b.bounds(scale) is some(second) {
      if gaps.find(first, second, scale) is some(gap) { return gap }
    }

    bits *= 2
  }
}
