#!/usr/bin/env python3
"""Compares the built program's reports with a model that uses Python's decimal module.

The cases crowd around ties and powers of ten. This file also plays both helpers.
"""
import decimal
import os
import random
import shlex
import subprocess
import sys
from decimal import Context, Decimal

CASES = 1500
DIGITS = 4
MAX_DIGITS = 50
decimal.setcontext(Context(prec=500, traps=[decimal.Inexact]))


def case(index):
    """Returns the true value at this input, and the calculator's answer."""
    rng = random.Random(index)
    boundary = rng.choice([1000, 9999, rng.randrange(1000, 10000)]) + Decimal(rng.randrange(3)) / 2
    truth = boundary + Decimal(rng.randint(-2, 2)).scaleb(-rng.randint(1, 60))
    answer = boundary + Decimal(rng.randint(-9, 9)).scaleb(rng.randint(-3, 2))
    scale = Decimal(rng.choice([1, -1])).scaleb(rng.randint(-9, 4))
    return truth * scale, answer * scale


def bounds(truth, digits):
    sides = [decimal.ROUND_FLOOR, decimal.ROUND_CEILING]
    return [Context(prec=digits, rounding=side).plus(truth) for side in sides]


def serve():
    for line in sys.stdin:
        tag, index, *precision = line.split()
        truth, answer = case(int(index))
        print(tag, *(bounds(truth, int(precision[0])) if precision else [answer]), flush=True)


def last_place(number, places):
    place = (number.adjusted() if number else 0) - DIGITS + 1
    return Decimal(1).scaleb(place if places is None else max(place, -places))


def expected_rows(mode, places):
    def show(number):
        rounding = f"ROUND_{mode.upper()}"
        return number.quantize(last_place(number, places), rounding, Context(prec=500))

    wrong, undecided = [], []
    for index in range(CASES):
        truth, answer = case(index)
        low, high = map(show, bounds(truth, MAX_DIGITS))
        shown, correct = show(answer), show(truth)
        if low != high:
            undecided.append([index, shown, low, high])
        elif shown != correct:
            units = abs(shown - correct) / last_place(correct, places)
            wrong.append([units.to_integral_value(decimal.ROUND_UP), index, shown, correct])
    return wrong, undecided


def rows(section):
    return [[Decimal(cell) for cell in line.split()] for line in section.splitlines()[2:]]


def check(mode, places):
    helper = shlex.join([sys.executable, __file__, "serve"])
    options = f"--digits {DIGITS} --max-digits {MAX_DIGITS} --rounding {mode} --top {CASES} -j 3"
    if places is not None:
        options += f" --places {places}"
    run = subprocess.run(
        [os.environ["PROGRAM"], "-c", helper, "-r", helper, "-", *options.split()],
        input="\n".join(map(str, range(CASES))), capture_output=True, text=True, timeout=120)
    assert (run.returncode, run.stderr) == (1, ""), run

    wrong, undecided = expected_rows(mode, places)
    right = CASES - len(wrong) - len(undecided)
    summary, wrong_section, undecided_section = run.stdout.split("\n\n")
    assert summary == (f"{CASES:,} inputs: {right:,} right, {len(wrong):,} wrong, "
                       f"{len(undecided):,} undecided, 0 unchecked"), (options, summary)
    assert sorted(rows(wrong_section)) == sorted(wrong), options
    assert [row[0] for row in rows(wrong_section)] == [row[0] for row in sorted(wrong)[::-1]], options
    assert rows(undecided_section) == undecided, options


if sys.argv[1:] == ["serve"]:
    serve()
else:
    for mode in ["half_up", "half_even", "half_down", "up", "down", "ceiling", "floor"]:
        check(mode, places=None)
        check(mode, places=2)
