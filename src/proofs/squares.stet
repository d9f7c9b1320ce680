// Why a split leaves no small square factor.
part of squares

proof fn remainder_step(above: Int, digit: Int, divisor: Int) {
  require above >= 0, digit >= 0, divisor >= 1
  claim (above % divisor * 0x1_0000_0000 + digit) % divisor
    == (above * 0x1_0000_0000 + digit) % divisor

  short = above % divisor * 0x1_0000_0000 + digit
  quotient = above / divisor * 0x1_0000_0000 + short / divisor
  division_is_unique(above * 0x1_0000_0000 + digit, divisor, quotient, short % divisor)
}

proof fn square_divides(factor: Int, n: Int) {
  require n >= 0, divides(factor, n)
  claim divides(factor * factor, n * factor)

  mul_nonnegative(n, factor)
  mul_monotonic(1, factor, factor)
  multiply_both_sides(n, n / factor * factor, factor)
  division_is_unique(n * factor, factor * factor, n / factor, 0)
}

// A prime that doesn't divide `rest` divides the product once if it's listed, and else not at all.
proof fn divides_at_most_once(primes: [Int], end: Int, rest: Int, prime: Int) {
  require are_primes_below(primes, end), rest > 0, is_prime(prime), not divides(prime, rest)
  claim product(primes) * rest > 0
  claim if divides(prime, product(primes) * rest) { primes.has(prime) }
  claim not divides(prime * prime, product(primes) * rest)

  all = product(primes) * rest
  divisors.divides_multiple(prime, prime, prime)
  if primes.last() is some(last) {
    others = product(primes[..primes.size - 1]) * rest
    divides_at_most_once(primes[..primes.size - 1], end, rest, prime)
    prove all == others * last and all > 0
    prove last == prime or not divides(prime, last)
    if last != prime and divides(prime, all) {
      divisors.prime_divides_a_factor(prime, others, last)
    }

    if divides(prime * prime, all) {
      divisors.divides_chains(prime, prime * prime, all)
      twice = all / (prime * prime)
      prove all == twice * prime * prime
      if last == prime {
        prove others == twice * prime
        division_is_unique(others, prime, twice, 0)
      } else {
        once = others / prime
        prove others == once * prime and once > 0
        multiply_both_sides(others, once * prime, last)
        prove once * last == twice * prime
        division_is_unique(once * last, prime, twice, 0)
        divisors.prime_divides_a_factor(prime, once, last)
        square_divides(prime, once)
      }
    }
  } else if divides(prime * prime, all) {
    divisors.divides_chains(prime, prime * prime, all)
  }
}

proof fn leaves_no_square(found: Split, root: Int) {
  require found.is_done_below(largest_tried + 1), 2 <= root <= largest_tried
  claim not divides(root * root, product(found.primes) * found.rest.value())

  inside = product(found.primes) * found.rest.value()
  prime = divisors.least_factor(root, 2)
  divisors.least_factor_is_prime(root, prime)
  divides_at_most_once(found.primes, largest_tried + 1, found.rest.value(), prime)
  if divides(root * root, inside) {
    square_divides(prime, root)
    divisors.divides_multiple(prime * prime, root * prime, root / prime)
    multiply_both_sides(root, root / prime * prime, root)
    prove root * prime * (root / prime) == root * root
    divisors.divides_chains(prime * prime, root * root, inside)
  }
}
