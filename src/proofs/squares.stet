// Why a split leaves no small square factor.
part of squares

proof fn square_divides(factor: Int, n: Int) {
  require n >= 0, divides(factor, n)
  claim divides(factor * factor, n * factor)
}

// A prime that doesn't divide `rest` divides the product once if it's listed, and else not at all.
proof fn divides_at_most_once(primes: [Int], end: Int, rest: Int, prime: Int) {
  require are_primes_below(primes, end), rest > 0, is_prime(prime), not divides(prime, rest)
  claim product(primes) * rest > 0
  claim if divides(prime, product(primes) * rest) { primes.has(prime) }
  claim not divides(prime * prime, product(primes) * rest)

  all = product(primes) * rest
  if primes.last() is some(last) {
    others = product(primes[..primes.size - 1]) * rest
    divides_at_most_once(primes[..primes.size - 1], end, rest, prime)
    if last != prime and divides(prime, all) {
      divisors.prime_divides_a_factor(prime, others, last)
    }

    if divides(prime * prime, all) {
      divisors.divides_chains(prime, prime * prime, all)
      twice = all / (prime * prime)
      if last == prime {
        prove others == twice * prime
      } else {
        once = others / prime
        prove once * last == twice * prime
        divisors.prime_divides_a_factor(prime, once, last)
        square_divides(prime, once)
      }
    }
  }
}

proof fn leaves_no_square(found: Split, root: Int) {
  require found.is_done_below(largest_tried + 1), 2 <= root <= largest_tried
  claim not divides(root * root, product(found.primes) * found.rest.value())

  inside = product(found.primes) * found.rest.value()
  prime = divisors.least_factor(root, 2)
  divides_at_most_once(found.primes, largest_tried + 1, found.rest.value(), prime)

  // If the square of `root` divided it, so would the square of that prime.
  if divides(root * root, inside) { divisors.divides_chains(prime * prime, root * root, inside) }
}
