#!/usr/bin/env python3
"""Runs reference.py's checks on decimals, and on numbers that are too large to factor.

Pass a number of rounds and a seed to search longer.
"""
import decimal
import math
import random
import sys

sys.dont_write_bytecode = True
from reference import (
    LARGE_PRIMES, SMALL_PRIMES, check_compare, check_order, check_random_expressions, run, tiny_number,
)

# Powers of these numbers have hundreds of digits, which a subtraction can then cancel.
decimal.getcontext().prec = 2000


def awkward_number():
    digits = str(random.randrange(10 ** random.randint(1, 8)))
    written = random.choice([f"{random.randrange(100)}.{digits}", f".0{digits}", f"0{digits}.50"])
    primes = random.choices(SMALL_PRIMES + LARGE_PRIMES, k=random.randint(1, 3))
    return random.choice([written, f"√{written}", f"√{math.prod(primes)}", tiny_number()])


def check_late_factors():
    """Roots of products of large primes, whose factors only come to light as later ones are met."""
    primes = random.sample(LARGE_PRIMES, 3) + [random.choice(SMALL_PRIMES)]
    hidden, plain = [], []
    for _ in range(random.randint(2, 4)):
        powers = [(prime, random.randint(0, 3)) for prime in primes]
        hidden.append(f"√{math.prod(prime**power for prime, power in powers)}")
        outside = math.prod(prime ** (power // 2) for prime, power in powers)
        plain.append(f"({outside}{''.join(f'√{prime}' for prime, power in powers if power % 2)})")

    shape = random.choice(["{}", "1/({})", "√(1 + {})", "√(({})^2)"])
    joint = random.choice([" + ", " * "])
    first = shape.format(joint.join(hidden))
    second = shape.format(joint.join(random.sample(plain, len(plain))))
    check_compare(first, second)
    check_compare(f"({second}) * (1 + 10^-60)", first)
    check_order([first, hidden[0], second, plain[0]])
    run("simplify", f"1/({first} - ({second}))", exit_code=1)
    run("simplify", f"√({first} - ({second}) - 10^-60)", exit_code=1)


def main(rounds=15, seed=1):
    random.seed(seed)
    check_random_expressions(rounds, awkward_number)
    for _ in range(rounds):
        check_late_factors()


main(*map(int, sys.argv[1:]))
