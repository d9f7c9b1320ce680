// Decides how two answers compare, and keeps the evidence.
import ./answers { Answer }
import ./bounds
import ./effort
import ./estimates
import ./evaluation
import ./expression { Expression }
import ./form
import ./gaps { Gap }
import ./number { Number }
import ./reals/algebra
import ./reals/real { Real, whole }
import ./roots

pub table Relation | symbol: Str {
  less             | "<"
  equal            | "="
  greater          | ">"
  undecided        | "?"
}

pub spec fn Relation.holds(self, first: Real, second: Real) -> Bool {
  match self {
    :less => first.is_below(second)
    :equal => first == second
    :greater => second.is_below(first)
    :undecided => true
  }
}

// The positive and the negative terms of a difference, as two positive sides, and their squares.
pub data Round { sides: (Text, Text), squares: (Text, Text) }

// After the rounds, all the terms of `last_difference` have one sign.
pub data Squaring {
  is_first_less: Bool,
  difference: Text,
  rounds: List<Round>,
  last_difference: Text,
}

// How the first answer stands to the second, with the evidence for it.
pub type Comparison = cancels | squared(Squaring) | apart(Gap) | undecided

// Squaring is how it's done by hand, but it can go round in circles or make a long sum longer. Past
// these limits, a fraction between the two is the shorter proof.
const max_rounds = 8
const max_terms_to_square = 6

pub fn Comparison.relation(self) -> Relation {
  match self {
    :cancels => :equal
    :undecided => :undecided
    :squared(squaring) => if squaring.is_first_less { :less } else { :greater }
    :apart(gap) => if gap.is_first_less { :less } else { :greater }
  }
}

pub spec fn Comparison.holds(self, first: Real, second: Real) -> Bool {
  match self {
    :cancels => first == second
    :undecided => true
    :squared(squaring) => if squaring.is_first_less {
      first.is_below(second)
    } else {
      second.is_below(first)
    }
    :apart(gap) => gap.separates(first, second)
  }
}

// Algebra settles every comparison that it has time for.
pub fn compare(first: Answer, second: Answer, time_limit: Duration) -> Comparison {
  // An answer that wasn't reduced is never called unequal without a gap to show for it.
  claim if first.reduction is none or second.reduction is none { result is :apart(_) | :undecided }
  claim result.holds(first.real(), second.real())
  claim result.relation().holds(first.real(), second.real())
  claim result is :undecided or first.expression.has_value() and second.expression.has_value()
  claim if result is :undecided { by_algebra returned none }

  by_algebra(first, second, time_limit) else by_bounds(first, second, time_limit) else :undecided
}

// This is for when no evidence will be shown, so it tries the quicker way first.
pub fn relation(first: Answer, second: Answer, time_limit: Duration) -> Relation {
  claim result.holds(first.real(), second.real())
  claim result is :undecided or first.expression.has_value() and second.expression.has_value()
  claim if result is :undecided { by_algebra returned none }

  // Only a gap can place an answer that wasn't reduced, and a gap never shows equality.
  claim if first.reduction is none or second.reduction is none { result is not :equal }

  comparison = by_bounds(first, second, time_limit) else by_algebra(first, second, time_limit)
  (comparison else :undecided).relation()
}

fn by_bounds(first: Answer, second: Answer, time_limit: Duration) -> Comparison? {
  search = try effort.attempt(time_limit, () => {
    estimates.gap_between(first.expression, second.expression)
  })

  :apart(try search)
}

fn by_algebra(first: Answer, second: Answer, time_limit: Duration) -> Comparison? {
  claim result is not some(:undecided)
  claim first.reduction is none or second.reduction is none or effort.attempt called

  if first.reduction is none or second.reduction is none { return none }
  effort.attempt(time_limit, () => compare_values(first.expression, second.expression))
}

fn compare_values(first: Expression, second: Expression) -> Comparison {
  claim first.has_value() and second.has_value()
  claim result is not :undecided and result.holds(first.real(), second.real())

  roots.with_roots((edit known) => {
    a = evaluation.value_of(first, edit known)
    b = evaluation.value_of(second, edit known)
    compare_numbers(a, b)
  }) catch e {
    panic("an answer that had a value now has none: {e}")
  }
}

fn compare_numbers(a: Number, b: Number) -> Comparison {
  claim result is not :undecided and result.holds(a.real(), b.real())

  difference = a.minus(b)
  proof algebra.minus_undoes_plus(a.real(), b.real())
  proof algebra.order_by_difference(a.real(), b.real())

  // The difference's sign gives the order the other way round too.
  proof algebra.order_by_difference(b.real(), a.real())
  if difference.is_zero() { return :cancels }
  if square_repeatedly(difference) is some(squaring) { return :squared(squaring) }
  :apart(gap_between(a, b))
}

fn square_repeatedly(start: Number) -> Squaring? {
  claim if result is some(squaring) {
    if squaring.is_first_less {
      start.real().is_below(whole(0))
    } else {
      whole(0).is_below(start.real())
    }
  }

  var difference = start, rounds = List<Round>()
  while rounds.size <= max_rounds {
    invariant have_one_sign(difference.real(), start.real())

    (left, right) = sides_of(difference)
    proof squaring_keeps_sign(left.real(), right.real())
    if left.is_zero() or right.is_zero() {
      return Squaring {
        is_first_less: left.is_zero(),
        difference: form.text(start),
        rounds,
        last_difference: form.text(difference),
      }
    }

    if difference.terms().size > max_terms_to_square { return none }
    (left_square, right_square) = (left.squared(), right.squared())
    rounds.push(Round {
      sides: (form.text(left), form.text(right)),
      squares: (form.text(left_square), form.text(right_square)),
    })

    difference = left_square.minus(right_square)
  }

  none
}

// Returns the sum of the positive terms, and what has to be taken from it to give `difference`.
fn sides_of(difference: Number) -> (Number, Number) {
  claim result.0.real().minus(result.1.real()) == difference.real()
  claim result.0.is_zero() or whole(0).is_below(result.0.real())
  claim result.1.is_zero() or whole(0).is_below(result.1.real())
  claim not (result.0.is_zero() and result.1.is_zero())

  positive_terms = difference.terms().filter(term => term.factor.sign() > 0)
  left = Number.sum(positive_terms.map(term => term.value()))
  right = left.minus(difference)
  proof algebra.minus_undoes_plus(left.real(), difference.real())
  proof algebra.minus_undoes_plus(difference.real(), right.real())

  // Splitting a number into terms is only tested, and squaring a negative side would mislead.
  signs = (left.sign(), right.sign())
  if signs is not ((1, 1) | (1, 0) | (0, 1)) { panic("a side isn't positive") }
  (left, right)
}

spec fn have_one_sign(x: Real, y: Real) -> Bool {
  x.is_below(whole(0)) == y.is_below(whole(0)) and whole(0).is_below(x) == whole(0).is_below(y)
}

proof fn squaring_keeps_sign(left: Real, right: Real) {
  require left == whole(0) or whole(0).is_below(left), right == whole(0) or whole(0).is_below(right)
  claim have_one_sign(left.times(left).minus(right.times(right)), left.minus(right))
  claim left.minus(right).is_below(whole(0)) == left.is_below(right)
  claim whole(0).is_below(left.minus(right)) == right.is_below(left)

  real.order_is_total(left, whole(0))
  algebra.squaring_keeps_order(left, right)
  algebra.order_by_difference(left, right)
  algebra.order_by_difference(right, left)
  algebra.order_by_difference(left.times(left), right.times(right))
  algebra.order_by_difference(right.times(right), left.times(left))
}

// The numbers are known to differ, so close enough bounds will part them.
fn gap_between(a: Number, b: Number) -> Gap {
  claim result.separates(a.real(), b.real())

  var bits = 64
  loop {
    scale = bounds.scale_for(bits)
    if a.bounds(scale) is some(first) and b.bounds(scale) is some(second) {
      if gaps.find(first, second, scale) is some(gap) { return gap }
    }

    bits *= 2
  }
}
