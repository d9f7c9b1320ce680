// Takes square roots. A new root is only made if the ones so far can't express it, which is what
// lets a number be tested for zero just by looking at it.
import big { Integer }
import ./fraction { Fraction, exact_quotient, gcd }
import ./number { Number, Root }
import ./squares

// The roots that have been made. Numbers can only be combined if they come from the same Roots.
pub type Roots {
  // The roots of whole numbers. None of those is a square, and no two have a common factor.
  wholes: Map<Integer, Frozen<Root>> = Map(),
  // Numbers with no small factor. A common divisor with one of them splits another such number.
  large: List<Integer> = [],
}

// A number that had been taken as a whole has turned out to have this factor.
pub data LateFactor { factor: Integer }

// Runs `work` with new Roots. If a factor is found late, the numbers so far are of no use, so it
// starts again with that factor known.
pub fn with_roots<R, E>(work: fn(edit Roots) -> R fails E | LateFactor) -> R fails E {
  var factors = List<Integer>()
  loop {
    var roots = Roots { large: factors }
    return work(edit roots) catch LateFactor(late) {
      factors.push(late.factor)
      continue
    }
  }
}

pub fn is_root_of(root: Number, radicand: Number) -> Bool {
  root.sign() >= 0 and root.squared().equals(radicand)
}

// Returns the nonnegative square root.
pub fn Roots.root_of(edit self, radicand: Number) -> Number {
  require radicand.sign() >= 0
  claim if succeeds { is_root_of(result, radicand) }

  root = match radicand {
    :fraction(value) => @root_of_fraction(value)
    :surd(_) => panic("roots inside roots aren't handled yet")
  }

  if not is_root_of(root, radicand) { panic("a square root failed its check") }
  root
}

fn Roots.root_of_fraction(edit self, value: Fraction) -> Number {
  if value.is_zero() { return Number.from_int(0) }
  top = @root_of_whole(value.top)
  top.times(@root_of_whole(value.bottom).reciprocal())
}

fn Roots.root_of_whole(edit self, whole: Integer) -> Number {
  split = squares.split(whole)
  var root = @root_of_large(split.rest).times(:fraction(Fraction.whole(split.outside)))
  for prime in split.primes { root = root.times(@whole_root(Integer.from_int(prime))) }
  root
}

// `whole` has no small factor.
fn Roots.root_of_large(edit self, whole: Integer) -> Number {
  if squares.whole_root(whole) is some(root) { return :fraction(Fraction.whole(root)) }
  if @wholes.has(whole) { return @whole_root(whole) }

  shared = @large.map(other => gcd(whole, other)).filter(common => common.to_int() != 1)
  if shared.first_where(common => common != whole) is some(factor) {
    cofactor = exact_quotient(whole, factor) else panic("a common divisor divides both")
    first = @root_of_large(factor)
    return first.times(@root_of_large(cofactor))
  }

  divides_a_root = @large.any(other => @wholes.has(other) and gcd(whole, other) == whole)
  if divides_a_root { fail LateFactor { factor: whole } }
  @large.push(whole)
  @whole_root(whole)
}

fn Roots.whole_root(edit self, whole: Integer) -> Number {
  if not @wholes.has(whole) {
    radicand: Number = :fraction(Fraction.whole(whole))
    @wholes[whole] = Frozen.of(Root { depth: 1, id: @wholes.size, radicand })
  }

  Number.from_root(@wholes[whole])
}
