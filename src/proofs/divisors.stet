// Greatest common divisors and primes. Only proofs use this.

// Euclid's algorithm.
pub spec fn greatest_divisor(a: Int, b: Int) -> Int {
  require a >= 0, b >= 0
  decreases b
  claim result >= 0, if a > 0 or b > 0 { result > 0 }

  if b == 0 { a } else { greatest_divisor(b, a % b) }
}

pub proof fn divisor_scales(a: Int, b: Int, factor: Int) {
  require a >= 0, b >= 0, factor > 0
  decreases b
  claim greatest_divisor(a * factor, b * factor) == greatest_divisor(a, b) * factor

  if b > 0 { divisor_scales(b, a % b, factor) }
}

pub spec fn divides(divisor: Int, n: Int) -> Bool { divisor > 0 and n % divisor == 0 }

pub spec fn has_no_factor_below(n: Int, end: Int) -> Bool {
  every divisor in 2..end { not divides(divisor, n) }
}

pub spec fn is_prime(n: Int) -> Bool { n >= 2 and has_no_factor_below(n, n) }

pub proof fn divides_chains(a: Int, b: Int, n: Int) {
  require n >= 0, divides(a, b), divides(b, n)
  claim divides(a, n)
}

// A number that has a factor has one no larger than its square root.
pub proof fn prime_past_its_root(n: Int, end: Int) {
  require n >= 2, end >= 2, end * end > n, has_no_factor_below(n, end)
  claim is_prime(n)

  prove every divisor in 2..n { not divides(divisor, n) } by {
    other = n / divisor
    prove divides(other, n)
  }
}

proof fn greatest_divides(a: Int, b: Int) {
  require a > 0, b >= 0
  decreases b
  claim divides(greatest_divisor(a, b), a) and divides(greatest_divisor(a, b), b)

  if b > 0 { greatest_divides(b, a % b) }
}

// Euclid's lemma.
pub proof fn prime_divides_a_factor(prime: Int, a: Int, b: Int) {
  require is_prime(prime), a > 0, b > 0, divides(prime, a * b), not divides(prime, b)
  claim divides(prime, a)

  greatest_divides(prime, b)
  quotient = a * b / prime
  divisor_scales(prime, b, a)
  divisor_scales(a, quotient, prime)
}

// Returns the least factor of n, given that none is below `from`.
pub spec fn least_factor(n: Int, from: Int) -> Int {
  require 2 <= from <= n, has_no_factor_below(n, from)
  decreases n - from
  claim from <= result <= n and divides(result, n) and has_no_factor_below(n, result)

  if divides(from, n) { from } else { least_factor(n, from + 1) }
}
