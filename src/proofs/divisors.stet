// Greatest common divisors and primes. Only proofs use this.

// Euclid's algorithm.
pub spec fn greatest_divisor(a: Int, b: Int) -> Int {
  require a >= 0, b >= 0
  decreases b
  claim result >= 0, if a > 0 or b > 0 { result > 0 }

  if b == 0 { a } else { greatest_divisor(b, a % b) }
}

pub proof fn divisor_scales(a: Int, b: Int, factor: Int) {
  require a >= 0, b >= 0, factor > 0
  decreases b
  claim greatest_divisor(a * factor, b * factor) == greatest_divisor(a, b) * factor

  if b > 0 {
    mul_monotonic(a % b + 1, b, factor)
    mul_nonnegative(a % b, factor)
    division_is_unique(a * factor, b * factor, a / b, a % b * factor)
    divisor_scales(b, a % b, factor)
  }
}
