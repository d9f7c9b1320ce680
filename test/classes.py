#!/usr/bin/env python3
"""Checks mark against a plain model of its rules, on random classes.

Values come from reference.py's decimals, and standard forms from simplify. Pass a number of rounds
and a seed to search longer.
"""
import collections
import functools
import math
import os
import random
import re
import subprocess
import sys

sys.dont_write_bytecode = True
from reference import LARGE_PRIMES, NoValue, random_expression, run, symbol_between, tiny_number, value

# Brackets and signs leave no node, and a - b is a sum.
Node = collections.namedtuple("Node", "kind text parts")


def tree(text):
    tokens, at = re.findall(r"[\d.]+|\S", text) + ["end"], 0

    def eat(*wanted):
        nonlocal at
        found = tokens[at] in wanted
        at += found
        return found

    def node(kind, start, *parts):
        return Node(kind, "".join(tokens[start:at]), parts)

    def atom():
        start = at
        if eat("√"):
            return node("root", start, atom())
        if eat("("):
            inside = total()
            eat(")")
            return inside
        eat(tokens[at])
        return node("decimal" if "." in tokens[start] else "whole", start)

    def factor():
        while eat("-"):
            pass
        start, base = at, atom()
        if not eat("^"):
            return base
        kind = "negative power" if eat("-") else "power"
        eat(tokens[at])
        return node(kind, start, base)

    def product():
        start, left = at, factor()
        while tokens[at] in ("*", "/", "√", "("):
            kind = "over" if eat("/") else "times"
            eat("*")
            left = node(kind, start, left, factor())
        return left

    def total():
        start, parts = at, [product()]
        while eat("+", "-"):
            parts.append(product())
        return node("sum", start, *parts) if parts[1:] else parts[0]

    return total()


def with_fractions_first(node):
    """A root times one whole number over another is marked as it would be with the fraction first."""
    parts = tuple(map(with_fractions_first, node.parts))
    if node.kind == "over" and parts[0].kind == "times":
        (root, top), bottom = parts[0].parts, parts[1]
        if (root.kind, top.kind, bottom.kind) == ("root", "whole", "whole"):
            return Node("times", node.text, (Node("over", f"{top.text}/{bottom.text}", (top, bottom)), root))
    return node._replace(parts=parts)


def find(node, *kinds):
    return [node] * (node.kind in kinds) + [x for part in node.parts for x in find(part, *kinds)]


def multipliers(node):
    """Has one for each term, where there's no arithmetic left."""
    if node.kind == "sum":
        return [x for part in node.parts for x in multipliers(part)]
    if node.kind == "over":
        return multipliers(node.parts[0])
    if node.kind == "times":
        return [multipliers(node.parts[0])[0] * multipliers(node.parts[1])[0]]
    return [int(node.text) if node.kind == "whole" else 1]


def levels(node):
    return (node.kind == "root") + max(map(levels, node.parts), default=0)


def is_number_or_fraction(node):
    return node.kind in ("whole", "decimal") or node.kind == "over" and node.parts[0].kind == "whole"


@functools.cache
def standard_form(text):
    return run("simplify", "-q", text).strip()


def reason(text):
    step = with_fractions_first(tree(text))
    roots, fractions = find(step, "root"), find(step, "over")
    radicands = [root.parts[0] for root in roots]
    divisors = [x.parts[1] for x in fractions]
    if any(find(x, "root") for x in divisors + find(step, "negative power")):
        return "root in a denominator"
    if any(find(root, "over", "decimal") for root in roots):
        return "fraction under a root"
    if (
        find(step, "power", "negative power")
        or any(x.kind != "whole" for x in divisors)
        or any(find(x.parts[0], "over", "decimal") for x in fractions)
        or not all(
            any(is_number_or_fraction(a) and b.kind == "root" for a, b in [x.parts, x.parts[::-1]])
            for x in find(step, "times")
        )
        or any(part.text in ("0", "1") for x in find(step, "times") for part in x.parts)
    ):
        return "arithmetic left"
    for x in radicands:
        if x.text == "1" or any(math.gcd(*multipliers(x)) % n**2 == 0 for n in range(2, 100)):
            return "square factor"
    if any(levels(tree(standard_form(root.text))) < levels(root) for root in roots):
        return "root unnests"
    for written, node in [(text, step)] + [(root.text[1:], root.parts[0]) for root in roots]:
        if len(multipliers(node)) > len(multipliers(tree(standard_form(written)))):
            return "terms to collect"
    for x in fractions:
        if x.parts[1].text == "1" or math.gcd(int(x.parts[1].text), *multipliers(x)) > 1:
            return "fraction cancels"


def nearly_tidy(depth=2):
    """Returns a sum that's simplified, or else has only a thing or two left to do."""

    def number():
        return random.choice("0 1 2 2 3 3 4 5 6 7 8 12 (-2) (-3)".split())

    def term():
        if depth == 0 or random.random() < 0.25:
            return number()
        root = f"√({nearly_tidy(depth - 1)})" if random.random() < 0.3 else f"√{number()}"
        shapes = ["R", "R", "-R", "NR", "NR", "R * N", "(R + N)"]
        if depth == 2 or random.random() < 0.1:
            shapes += ["R/N", "NR/N", "(N/N)R", "N/N * R", "R * N/N", "(R * N)/N", "(NR - N)/N", "N/N", "1.5R"]
        if random.random() < 0.1:
            shapes = ["N/R", "R^-1", "R^2", "N(R/N)", "R/N * N", "R/N/N", "R/2.0", "N * NR", "RR"]
        return re.sub("N", lambda _: number(), random.choice(shapes)).replace("R", root)

    return random.choice([" + ", " - "]).join(term() for _ in range(random.choice([1, 1, 2, 2, 3])))


def has_value(text):
    try:
        value(text)
        return True
    except NoValue:
        return False


def marks(key, answers):
    lines = "".join(f"s{at}: {answer}\n" for at, answer in enumerate(answers))
    command = [os.environ["PROGRAM"], "--time-limit", "5m", "mark", key, "-"]
    done = subprocess.run(command, input=lines, capture_output=True, encoding="utf-8")
    assert (done.returncode, done.stderr) == (0, ""), (key, done)
    return [line.split(": ", 1)[1] for line in done.stdout.splitlines()[:-1]]


def laid_out(steps):
    """Writes an answer on one line, or on several."""
    breaks = [" = "] + random.choice([[], ["\n= ", "\r\n\t=", "\r= ", "\n \n   = ", " =\n= "]])
    return random.choice([""] + breaks[1:]) + steps[0] + "".join(random.choice(breaks) + x for x in steps[1:])


def retyped(text):
    """Writes each space and minus sign in any of the ways that mean the same."""
    ways = {" ": "  \u00a0\u2009\u202f\u3000", "-": "--\u2212\u2013"}
    return "".join(random.choice(ways.get(char, char)) for char in text)


def check_class(key, others):
    pool = [key, standard_form(key), f"({key}) + 10^-40"] + others
    pool += [standard_form(text) for text in others if has_value(text)]
    answers = [[key]] + [random.choices(pool, k=random.randint(1, 3)) for _ in range(8)]
    wrong = []
    typed = [retyped(laid_out(steps)) for steps in answers]
    for at, (steps, shown) in enumerate(zip(answers, marks(key, typed), strict=True)):
        symbols = [has_value(step) and symbol_between(step, key) for step in steps]
        if not symbols[-1]:
            expected = "no value"
            shown = re.sub(": it [^;]+", "", shown)
        elif symbols[-1] == "=":
            why = reason(steps[-1])
            expected = f"right, not simplified: {why}" if why else "right"
        else:
            expected = "wrong, too small" if symbols[-1] == "<" else "wrong, too large"
            same = [name for name, text in wrong if symbol_between(text, steps[-1]) == "="]
            expected += f", same as {same[0]}" if same else ""
            wrong.append((f"s{at}", steps[-1]))

        slips = [number for number, symbol in enumerate(symbols, 1) if symbol != "="]
        if slips and steps[1:]:
            expected += f"; step {slips[0]} is wrong"
        assert shown == expected, (key, steps, shown, expected)


def check_standard_form(key):
    if has_value(key):
        assert marks(key, [standard_form(key)]) == ["right"], key


def large_root():
    return f"√{math.prod(random.choices([2, 3] + LARGE_PRIMES[:3], k=random.randint(1, 4)))}"


def main(rounds=300, seed=1):
    random.seed(seed)
    for _ in range(rounds):
        key = nearly_tidy()
        if has_value(key):
            check_class(key, [nearly_tidy(), nearly_tidy()])
        check_standard_form(random_expression(random.randint(1, 6), tiny_number))
    for _ in range(rounds // 10):
        check_standard_form(random_expression(random.randint(1, 3), large_root))


main(*map(int, sys.argv[1:]))
