// Pulls the square factors out of a whole number.
part proofs/squares

import big { Integer }
import ./fraction { exact_quotient }
import ./proofs/divisors { divides, has_no_factor_below, is_prime }

// Nobody knows how to find large prime factors quickly, so the search stops here.
pub const largest_tried = 1_000_000

// The number outside² × the product of `primes` × `rest`. No prime is listed twice, and `rest` has
// no prime factor up to `largest_tried`.
pub data Split { outside: Integer, primes: List<Int>, rest: Integer }

pub spec fn product(numbers: [Int]) -> Int {
  last = numbers.last() else return 1
  product(numbers[..numbers.size - 1]) * last
}

pub spec fn Split.value(self) -> Int {
  @outside.value() * @outside.value() * product(@primes) * @rest.value()
}

// Returns true if every factor below `end` is out of `rest`, and the list has primes below it, in
// order.
pub spec fn Split.is_done_below(self, end: Int) -> Bool {
  @rest.value() > 0 and has_no_factor_below(@rest.value(), end) and are_primes_below(@primes, end)
}

pub spec fn are_primes_below(numbers: [Int], end: Int) -> Bool {
  (every n in numbers { is_prime(n) and n < end }) and every later in 0..numbers.size {
    every earlier in 0..later { numbers[earlier] < numbers[later] }
  }
}

// Returns what stays under the root.
pub fn Split.inside(self) -> Integer {
  claim result.value() == product(@primes) * @rest.value()

  var inside = @rest
  for prime in @primes { inside = inside.mul_int(prime) }

  inside
}

// Returns the square root if it's a whole number.
pub fn whole_root(number: Integer) -> Integer? {
  claim if result is some(root) {
    root.value() >= 0 and root.value() * root.value() == number.value()
  }

  root = number.magnitude.sqrt().to_integer()
  if root.mul(root).compare(number) == 0 { root } else { none }
}

pub fn split(number: Integer) -> Split {
  require number.sign() > 0
  claim result.value() == number.value()
  claim result.is_done_below(largest_tried + 1)

  // No square of a number up to a million is left under the root. That's README.md's promise, so
  // it's written out, and doesn't follow `largest_tried` down.
  claim every root in 2..=1_000_000 {
    not divides(root * root, product(result.primes) * result.rest.value())
  } by {
    leaves_no_square(result, root)
  }

  var found = Split { outside: Integer.from_int(1), primes: [], rest: number }
  var from = 2
  while not found.take_square_rest() {
    prime = next_prime_factor(found.rest, from) else break
    found.take_prime(prime)
    from = prime + 1
  }

  found
}

// If `rest` is a square, this moves it outside and returns true.
fn Split.take_square_rest(edit self) -> Bool {
  claim @value() == (old self).value()
  claim @primes == old @primes and @rest.value() == if result { 1 } else { (old self).rest.value() }

  root = whole_root(@rest) else return false
  @outside = @outside.mul(root)
  @rest = Integer.from_int(1)
  true
}

// Moves every factor `prime` out of `rest`: the pairs go outside, and one left over is listed.
fn Split.take_prime(edit self, prime: Int) {
  proved require is_prime(prime) and @is_done_below(prime)
  claim @value() == (old self).value()
  claim @is_done_below(prime + 1)

  factor = Integer.from_int(prime)
  square = factor.mul(factor)
  while exact_quotient(@rest, square) is some(rest) {
    invariant @rest.value() > 0 and has_no_factor_below(@rest.value(), prime)

    @outside = @outside.mul(factor)
    @rest = rest
  }

  if exact_quotient(@rest, factor) is some(rest) {
    proof if divides(prime, rest.value()) { square_divides(prime, rest.value()) }
    @primes.push(prime)
    @rest = rest
  }
}

// Returns the smallest prime factor if it's at most `largest_tried`, given that none is below
// `from`.
fn next_prime_factor(number: Integer, from: Int) -> Int? {
  proved require from >= 2 and number.value() > 0 and has_no_factor_below(number.value(), from)
  claim if result is some(prime) {
    from <= prime <= largest_tried and is_prime(prime) and divides(prime, number.value())
  }

  claim has_no_factor_below(number.value(), result else largest_tried + 1)

  small = number.to_int()
  for divisor in from..largest_tried + 1 {
    invariant has_no_factor_below(number.value(), divisor)

    if small is some(prime) and divisor * divisor > prime {
      proof if prime >= 2 { divisors.prime_past_its_root(prime, divisor) }
      prove divides(prime, prime)
      return if 2 <= prime <= largest_tried { prime } else { none }
    }

    if (divisor == 2 or divisor % 2 == 1) and remainder(number, u64(divisor)) == 0 {
      return divisor
    }
  }

  none
}

// This takes half a limb at a time, so that the search allocates nothing.
fn remainder(number: Integer, divisor: u64) -> u64 {
  require 1 <= divisor <= largest_tried
  claim result == number.magnitude.value() % divisor

  var left: u64 = 0
  for at, limb in reverse number.magnitude.limbs {
    // It's the remainder of the limbs that have been read.
    invariant left == big.limbs_value(number.magnitude.limbs[at..]) % divisor

    left = (left * 0x1_0000_0000 + (limb >> 32)) % divisor
    left = (left * 0x1_0000_0000 + (limb & 0xffff_ffff)) % divisor
  }

  left
}

// Returns true if a `rest` is large enough to be a prime's square times another prime.
pub fn may_hide_square(rest: Integer) -> Bool {
  rest.compare(Integer.from_int(largest_tried).pow(3)) > 0
}
