// Takes square roots. A new root is only made if the ones so far can't express it, which is what
// lets a number be tested for zero just by looking at it. Nor is one made if its value could be
// written with fewer levels of roots, whichever roots that would take.
import big { Integer }
import ./fraction { Fraction, exact_quotient, gcd }
import ./number { Number, Root }
import ./reals/algebra
import ./reals/real
import ./squares

// The roots that have been made. Numbers can only be combined if they come from the same Roots.
pub type Roots {
  // The roots of whole numbers. None of those is a square, and no two have a common factor.
  wholes: Map<Integer, Frozen<Root>> = Map(),
  // Numbers with no small factor. A common divisor with one of them splits another such number.
  large: List<Integer> = [],
  nested: List<Frozen<Root>> = [],
}

// A number that had been taken as a whole has turned out to have this factor.
pub data LateFactor { factor: Integer }

pub data NegativeRadicand {}

// Runs `work` with new Roots. If a factor is found late, the numbers so far are of no use, so it
// starts again with that factor known.
pub fn with_roots<R, E>(work: fn(edit Roots) -> R fails E | LateFactor) -> R fails E {
  var factors = List<Integer>()
  loop {
    var roots = Roots { large: factors }
    return work(edit roots) catch LateFactor(late) {
      factors.push(late.factor)
      continue
    }
  }
}

pub fn is_root_of(root: Number, radicand: Number) -> Bool {
  claim if result {
    real.whole(0).is_at_most(radicand.real()) and root.real() == radicand.real().root()
  } by {
    algebra.is_the_root(radicand.real(), root.real())
  }

  root.sign() >= 0 and root.squared().equals(radicand)
}

// Returns the nonnegative square root.
pub fn Roots.root_of(edit self, radicand: Number) -> Number {
  claim if succeeds {
    real.whole(0).is_at_most(radicand.real()) and result.real() == radicand.real().root()
  }

  claim (fails NegativeRadicand(_)) == radicand.real().is_below(real.whole(0))

  if radicand.sign() < 0 { fail NegativeRadicand {} }
  root = @find_or_make_root(radicand)
  if not is_root_of(root, radicand) { panic("a square root failed its check") }
  root
}

fn Roots.find_or_make_root(edit self, radicand: Number) -> Number {
  if radicand is :fraction(value) { return @root_of_fraction(value) }
  depth = radicand.depth() + 1
  peers = @nested.filter(root => root.depth == depth)
  if @root_using(radicand, depth, peers) is some(root) { return root }

  root = Frozen.of(Root(depth, @next_id(), radicand))
  @nested.push(root)
  Number.from_root(root)
}

fn Roots.next_id(self) -> Int { @wholes.size + @nested.size }

fn Roots.root_of_fraction(edit self, value: Fraction) -> Number {
  if value.is_zero() { return Number.from_int(0) }
  top = @root_of_whole(value.top)
  top.times(@root_of_whole(value.bottom).reciprocal())
}

fn Roots.root_of_whole(edit self, whole: Integer) -> Number {
  split = squares.split(whole)
  var root = @root_of_large(split.rest).times(:fraction(Fraction.whole(split.outside)))
  for prime in split.primes { root = root.times(@whole_root(Integer.from_int(prime))) }
  root
}

// `whole` has no small factor.
fn Roots.root_of_large(edit self, whole: Integer) -> Number {
  if squares.whole_root(whole) is some(root) { return :fraction(Fraction.whole(root)) }
  if @wholes.has(whole) { return @whole_root(whole) }

  shared = @large.map(other => gcd(whole, other)).filter(common => common.to_int() != 1)
  if shared.first_where(common => common != whole) is some(factor) {
    cofactor = exact_quotient(whole, factor) else panic("a common divisor divides both")
    first = @root_of_large(factor)
    return first.times(@root_of_large(cofactor))
  }

  divides_a_root = @large.any(other => @wholes.has(other) and gcd(whole, other) == whole)
  if divides_a_root { fail LateFactor { factor: whole } }
  @large.push(whole)
  @whole_root(whole)
}

fn Roots.whole_root(edit self, whole: Integer) -> Number {
  if not @wholes.has(whole) {
    radicand: Number = :fraction(Fraction.whole(whole))
    @wholes[whole] = Frozen.of(Root(1, @next_id(), radicand))
  }

  Number.from_root(@wholes[whole])
}

// Returns the root of a positive number that's less deep than `depth`, if it can be written with
// `allowed`, which have that depth, and any roots that are less deep. It can if the number, times
// some of their radicands, has a root that's less deep.
fn Roots.root_using(edit self, radicand: Number, depth: Int, allowed: [Frozen<Root>]) -> Number? {
  if depth == 1 {
    :fraction(value) = radicand else panic("only a fraction has depth 0")
    return root_using_wholes(value, allowed)
  }

  if allowed.first() is some(first) {
    if @root_using(radicand, depth, allowed[1..]) is some(root) { return root }
    scaled = try @root_using(radicand.times(first.radicand), depth, allowed[1..])
    return scaled.times(Number.from_root(first).reciprocal())
  }

  found = try @as_square(radicand, depth - 1)
  @find_or_make_root(found.cofactor).times(found.base.abs())
}

// Whole radicands have no common factor, so each can be seen to be needed or not by itself.
fn root_using_wholes(value: Fraction, allowed: [Frozen<Root>]) -> Number? {
  var whole = value.top.mul(value.bottom)
  var divisor: Number = :fraction(Fraction.whole(value.bottom))
  for root in allowed {
    :fraction(radicand) = root.radicand else panic("a root of depth 1 is of a whole number")
    if squares.whole_root(shared_part(whole, radicand.top)) is none {
      whole = whole.mul(radicand.top)
      divisor = divisor.times(Number.from_root(root))
    }
  }

  divisor.reciprocal().times(:fraction(Fraction.whole(try squares.whole_root(whole))))
}

// Returns the largest divisor of `whole` whose prime factors all divide `other`.
fn shared_part(whole: Integer, other: Integer) -> Integer {
  var part = gcd(whole, other)
  loop {
    larger = gcd(whole, part.mul(part))
    if larger == part { return part }
    part = larger
  }
}

// The number base² × cofactor.
data Square { base: Number, cofactor: Number }

// Writes a positive number of at most this depth as a square times a cofactor that's less deep.
// That can be done exactly when its root is no deeper than `depth`.
//
// For a + b√r, the norm a² - b²r has to have a root n that doesn't need √r. Then with h = (a +
// n)/2, a + b√r = h × (1 + b√r/2h)², which leaves the same question about h, with one root fewer.
fn Roots.as_square(edit self, value: Number, depth: Int) -> Square? {
  if value.depth() < depth { return Square { base: Number.from_int(1), cofactor: value } }
  :surd(surd) = value else panic("a fraction has depth 0")

  norm = surd.norm()
  if norm.sign() < 0 { return none }
  norm_square = try @as_square(norm, depth)
  others = value.roots_of_depth(depth).filter(root => root.id != surd.root.id)
  norm_root = (try @root_using(norm_square.cofactor, depth, others)).times(norm_square.base.abs())

  twice_h = surd.plain.plus(norm_root)
  h_square = try @as_square(twice_h.times(Number.from_int(2).reciprocal()), depth)
  ratio = surd.multiple.times(twice_h.reciprocal()).times(Number.from_root(surd.root))
  Square { base: h_square.base.times(ratio.plus(Number.from_int(1))), cofactor: h_square.cofactor }
}
