#!/usr/bin/env python3
"""Checks the built program, $PROGRAM, against 500-digit decimals, on random expressions.

Every line of working is checked, as well as the result. Pass a number of rounds and a seed to
search longer.
"""
import decimal
import functools
import itertools
import os
import random
import re
import subprocess
import sys

decimal.getcontext().prec = 500

# The program looks for prime factors up to 1,000,000, so these lie on both sides of that.
SMALL_PRIMES = [2, 3, 5, 7, 1009, 999979, 999983]
LARGE_PRIMES = [1000003, 1000033, 1000037, 4294967311, 18446744073709551629]


class NoValue(Exception):
    pass


def subtract(a, b):
    """The expressions are small, so a difference this slight is only the decimals' own rounding."""
    trusted_digits = decimal.getcontext().prec * 7 // 10
    is_zero = abs(a - b) <= max(abs(a), abs(b)).scaleb(-trusted_digits)
    return decimal.Decimal(0) if is_zero else a - b


square_root = functools.cache(decimal.Decimal.sqrt)


def value(text):
    tokens = re.findall(r"[\d.]+|\S", text.replace("²", "^2").replace("×", "*")) + ["end"]

    def eat(token):
        return tokens[0] == token and tokens.pop(0)

    def atom():
        if eat("√"):
            radicand = atom()
            if radicand < 0:
                raise NoValue
            return square_root(radicand)
        if eat("("):
            inside = total()
            assert eat(")"), text
            return inside
        return decimal.Decimal(tokens.pop(0))

    def factor():
        if eat("-"):
            return -factor()
        base = atom()
        if not eat("^"):
            return base
        exponent = -int(tokens.pop(0)) if eat("-") else int(tokens.pop(0))
        if base == 0 and exponent <= 0:
            raise NoValue
        return base**exponent

    def product():
        result = factor()
        while tokens[0] in ("*", "/", "√", "("):
            if eat("/"):
                divisor = factor()
                if divisor == 0:
                    raise NoValue
                result /= divisor
            else:
                eat("*")
                result *= factor()
        return result

    def total():
        result = product()
        while tokens[0] in ("+", "-"):
            result = subtract(result, product() if tokens.pop(0) == "-" else -product())
        return result

    result = total()
    assert tokens == ["end"], text
    return result


def symbol_between(a, b):
    difference = subtract(value(a), value(b))
    return "<" if difference < 0 else ">" if difference > 0 else "="


def check_chain(chain):
    parts = re.split(r" ([<=>]) ", chain)
    for at in range(1, len(parts), 2):
        assert symbol_between(parts[at - 1], parts[at + 1]) == parts[at], chain


def run(*arguments, exit_code=0):
    command = [os.environ["PROGRAM"], "--time-limit", "5m", *arguments]
    done = subprocess.run(command, capture_output=True, encoding="utf-8")
    assert done.returncode == exit_code, (arguments, done)
    return done.stdout


def check_compare(first, second):
    output = run("compare", first, second)
    *workings, evidence = [block.splitlines() for block in output.split("\n\n")]
    forms = []
    for given, lines in zip([first, second], workings):
        for line in lines[1:-1]:
            if not line.startswith("  note: "):
                check_chain(line.split(": ")[1])
        check_chain(f"{given} {lines[-1]}")
        assert re.fullmatch(r"= [^/]+(/\d+)?", lines[-1]), output
        if not any(line.startswith("  note: ") for line in lines):
            for radicand in re.findall(r"√(\d+)", lines[-1]):
                assert all(int(radicand) % p**2 for p in SMALL_PRIMES + LARGE_PRIMES), output
        forms.append(lines[-1])

    for line in evidence:
        chain = re.split(": | show that ", line)[-1]
        check_chain(chain.replace("first", f"({first})").replace("second", f"({second})"))

    symbol = symbol_between(first, second)
    assert evidence[-1].startswith({"<": "less", "=": "equal", ">": "greater"}[symbol]), output
    if "note: " not in output:
        assert (forms[0] == forms[1]) == (symbol == "="), output


def tiny_number():
    """With so few, parts of an expression often cancel or unnest."""
    return random.choice(["0", "1", "2", "3", "5", "(2/3)", "√2", "√2", "√3", "√5", "√6", "√8"])


def random_expression(size, number):
    if size == 0:
        return number()
    left = random.randrange(size)
    a, b, inner = (random_expression(part, number) for part in [left, size - 1 - left, size - 1])
    return random.choice([
        f"({a} + {b})", f"({a} + {b})", f"({a} - {b})", f"({a} * {b})", f"({a} / {b})",
        f"√{inner}", f"√({a} + {b})", f"({inner}^{random.randint(-2, 3)})",
    ])


def check_disguises(a, b):
    """Each pair is equal, or else opposite, by an identity that holds for any a and b."""
    for first, second in [
        (f"√({a}^2 + {b}^2 - 2 * {a} * {b})", f"{a} - {b}"),
        (f"√({a}^2 + 1) + √({b}^2 + 2)", f"√({a}^2 + {b}^2 + 3 + 2√(({a}^2 + 1) * ({b}^2 + 2)))"),
        (f"1/(√({a}^2 + 1) - {a})", f"{a} + √(1 + {a}^2)"),
    ]:
        check_compare(first, second)
        check_compare(second, f"{first} + {random.choice(['1', '-1'])}/10^40")


def check_order(expressions):
    lines = run("order", "-q", *expressions).splitlines()
    chain = " ".join(lines).strip()
    check_chain(chain)
    assert sorted(re.split(" [<=] ", chain)) == sorted(expressions), chain

    # Without -q, each size also has the form that simplify gives it, and any note on that form.
    expected = []
    for line in lines:
        names = line[2:].split(" = ")
        *working, last = run("simplify", names[0]).splitlines()
        expected.append(line if last.removeprefix("= ") in names else f"{line} {last}")
        expected += [step for step in working if step.startswith("  note: ")]

    for shown, wanted in itertools.zip_longest(run("order", *expressions).splitlines(), expected):
        assert shown == wanted, (shown, wanted)


def check_random_expressions(rounds, number):
    valued = []
    while len(valued) < 2 * rounds:
        expression = random_expression(random.randint(1, 4), number)
        try:
            value(expression)
            valued.append(expression)
        except NoValue:
            run("simplify", expression, exit_code=1)

    for a, b in zip(valued[::2], valued[1::2]):
        check_compare(a, b)
        check_disguises(a, b)
    check_order(valued[:500])


def main(rounds=150, seed=1):
    random.seed(seed)
    check_random_expressions(rounds, tiny_number)


if __name__ == "__main__":
    main(*map(int, sys.argv[1:]))
