// Greatest common divisors and primes. Only proofs use this.

// Euclid's algorithm.
pub spec fn greatest_divisor(a: Int, b: Int) -> Int {
  require a >= 0, b >= 0
  decreases b
  claim result >= 0, if a > 0 or b > 0 { result > 0 }

  if b == 0 { a } else { greatest_divisor(b, a % b) }
}

pub proof fn divisor_scales(a: Int, b: Int, factor: Int) {
  require a >= 0, b >= 0, factor > 0
  decreases b
  claim greatest_divisor(a * factor, b * factor) == greatest_divisor(a, b) * factor

  if b > 0 {
    mul_monotonic(a % b + 1, b, factor)
    mul_nonnegative(a % b, factor)
    division_is_unique(a * factor, b * factor, a / b, a % b * factor)
    divisor_scales(b, a % b, factor)
  }
}

pub spec fn divides(divisor: Int, n: Int) -> Bool { divisor > 0 and n % divisor == 0 }

pub spec fn has_no_factor_below(n: Int, end: Int) -> Bool {
  every divisor in 2..end { not divides(divisor, n) }
}

pub spec fn is_prime(n: Int) -> Bool { n >= 2 and has_no_factor_below(n, n) }

pub proof fn divides_multiple(divisor: Int, n: Int, factor: Int) {
  require n >= 0, factor >= 0, divides(divisor, n)
  claim divides(divisor, n * factor)

  mul_nonnegative(n, factor)
  multiply_both_sides(n, n / divisor * divisor, factor)
  division_is_unique(n * factor, divisor, n / divisor * factor, 0)
}

pub proof fn divides_chains(a: Int, b: Int, n: Int) {
  require n >= 0, divides(a, b), divides(b, n)
  claim divides(a, n)

  divides_multiple(a, b, n / b)
  prove b * (n / b) == n
}

pub proof fn factor_has_no_factor(n: Int, factor: Int, end: Int) {
  require n >= 0, factor >= 0, has_no_factor_below(n * factor, end)
  claim has_no_factor_below(n, end)

  prove every divisor in 2..end { not divides(divisor, n) } by {
    divides_multiple(divisor, n, factor)
  }
}

pub proof fn least_factor_is_prime(n: Int, factor: Int) {
  require n >= 0, factor >= 2, divides(factor, n), has_no_factor_below(n, factor)
  claim is_prime(factor)

  prove every divisor in 2..factor { not divides(divisor, factor) } by {
    divides_chains(divisor, factor, n)
  }
}

// A number that has a factor has one no larger than its square root.
pub proof fn prime_past_its_root(n: Int, end: Int) {
  require n >= 2, end >= 2, end * end > n, has_no_factor_below(n, end)
  claim is_prime(n)

  prove every divisor in 2..n { not divides(divisor, n) } by {
    other = n / divisor
    prove other * divisor == n and other >= 2
    division_is_unique(n, other, divisor, 0)
    prove divides(other, n)
    prove divisor >= end and other >= end
    mul_monotonic(end, other, divisor)
    mul_monotonic(end, divisor, end)
  }
}

proof fn greatest_divides(a: Int, b: Int) {
  require a > 0, b >= 0
  decreases b
  claim divides(greatest_divisor(a, b), a) and divides(greatest_divisor(a, b), b)

  if b > 0 {
    found = greatest_divisor(a, b)
    greatest_divides(b, a % b)
    multiply_both_sides(b, b / found * found, a / b)
    division_is_unique(a, found, b / found * (a / b) + a % b / found, 0)
  }
}

// Euclid's lemma.
pub proof fn prime_divides_a_factor(prime: Int, a: Int, b: Int) {
  require is_prime(prime), a > 0, b > 0, divides(prime, a * b), not divides(prime, b)
  claim divides(prime, a)

  greatest_divides(prime, b)
  prove greatest_divisor(prime, b) <= prime
  prove greatest_divisor(prime, b) == 1
  mul_nonnegative(a, b)
  quotient = a * b / prime
  divisor_scales(prime, b, a)
  divisor_scales(a, quotient, prime)
  prove prime * a == a * prime and b * a == quotient * prime
  division_is_unique(a, prime, greatest_divisor(a, quotient), 0)
}

// Returns the least factor of n, given that none is below `from`.
pub spec fn least_factor(n: Int, from: Int) -> Int {
  require 2 <= from <= n, has_no_factor_below(n, from)
  decreases n - from
  claim from <= result <= n and divides(result, n) and has_no_factor_below(n, result)

  if divides(from, n) { from } else { least_factor(n, from + 1) }
}
