// Pulls the square factors out of a whole number.
import big { Integer }
import ./fraction { exact_quotient }

// Nobody knows how to find large prime factors quickly, so the search stops here.
pub const largest_tried = 1_000_000

// The number outside² × the product of `primes` × `rest`. No prime is listed twice, and `rest` has
// no prime factor up to `largest_tried`.
pub data Split { outside: Integer, primes: List<Int>, rest: Integer }

pub spec fn product(numbers: [Int]) -> Int {
  last = numbers.last() else return 1
  product(numbers[..numbers.size - 1]) * last
}

pub spec fn Split.value(self) -> Int {
  @outside.value() * @outside.value() * product(@primes) * @rest.value()
}

// Returns what stays under the root.
pub fn Split.inside(self) -> Integer {
  claim result.value() == product(@primes) * @rest.value()

  var inside = @rest
  for prime in @primes { inside = inside.mul_int(prime) }

  inside
}

// Returns the square root if it's a whole number.
pub fn whole_root(number: Integer) -> Integer? {
  claim if result is some(root) {
    root.value() >= 0 and root.value() * root.value() == number.value()
  }

  root = number.magnitude.sqrt().to_integer()
  if root.mul(root).compare(number) == 0 { root } else { none }
}

pub fn split(number: Integer) -> Split {
  require number.sign() > 0
  claim result.value() == number.value()

  var found = Split { outside: Integer.from_int(1), primes: [], rest: number }
  var divisor = 2
  while not found.take_square_rest() {
    divisor = next_prime_factor(found.rest, divisor) else break
    found.take_prime(divisor)
  }

  found
}

// If `rest` is a square, this moves it outside and returns true.
fn Split.take_square_rest(edit self) -> Bool {
  claim @value() == (old self).value()

  root = whole_root(@rest) else return false
  @outside = @outside.mul(root)
  @rest = Integer.from_int(1)
  true
}

// Moves every factor `prime` out of `rest`: the pairs go outside, and one left over is listed.
fn Split.take_prime(edit self, prime: Int) {
  claim @value() == (old self).value()

  factor = Integer.from_int(prime)
  square = factor.mul(factor)
  while exact_quotient(@rest, square) is some(rest) {
    invariant @value() == (old self).value()

    @outside = @outside.mul(factor)
    @rest = rest
  }

  if exact_quotient(@rest, factor) is some(rest) {
    @primes.push(prime)
    @rest = rest
  }
}

// Returns the smallest prime factor if it's at most `largest_tried`, given that none is below
// `from`.
fn next_prime_factor(number: Integer, from: Int) -> Int? {
  small = number.to_int()
  for divisor in from..=largest_tried {
    if small is some(prime) and divisor * divisor > prime {
      return if prime <= largest_tried { prime } else { none }
    }

    if (divisor == 2 or divisor % 2 == 1) and remainder(number, u64(divisor)) == 0 {
      return divisor
    }
  }

  none
}

// This takes half a limb at a time, so that the search allocates nothing.
fn remainder(number: Integer, divisor: u64) -> u64 {
  require 1 <= divisor <= largest_tried

  var left: u64 = 0
  for limb in reverse number.magnitude.limbs {
    left = ((left << 32) | (limb >> 32)) % divisor
    left = ((left << 32) | (limb & 0xffff_ffff)) % divisor
  }

  left
}

// Returns true if a `rest` is large enough to be a prime's square times another prime.
pub fn may_hide_square(rest: Integer) -> Bool {
  rest.compare(Integer.from_int(largest_tried).pow(3)) > 0
}
