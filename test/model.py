#!/usr/bin/env python3
"""Compares the built program's reports with a model that uses Python's decimal module.

The cases crowd around ties and powers of ten. This file also plays both helpers.
"""
import decimal
import os
import random
import shlex
import subprocess
import sys
from decimal import Context, Decimal

CASES = 1500
DIGITS = 4
MAX_DIGITS = 50
decimal.setcontext(Context(prec=500, traps=[decimal.Inexact]))


def case(index):
    """Returns the true value at this input, and the calculator's answer."""
    rng = random.Random(index)
    boundary = rng.choice([1000, 9999, rng.randrange(1000, 10000)]) + Decimal(rng.randrange(3)) / 2
    truth = boundary + Decimal(rng.randint(-2, 2)).scaleb(-rng.randint(1, 60))
    answer = boundary + Decimal(rng.randint(-9, 9)).scaleb(rng.randint(-3, 2))
    scale = Decimal(rng.choice([1, -1])).scaleb(rng.randint(-9, 4))
    return truth * scale, answer * scale


def bounds(truth, digits):
    sides = [decimal.ROUND_FLOOR, decimal.ROUND_CEILING]
    return [Context(prec=digits, rounding=side).plus(truth) for side in sides]


def is_refused(index):
    return index % 17 == 0


def serve(may_refuse):
    for line in sys.stdin:
        tag, index, *precision = line.split()
        truth, answer = case(int(index))
        if may_refuse and is_refused(int(index)):
            answer = "error"
        print(tag, *(bounds(truth, int(precision[0])) if precision else [answer]), flush=True)


def last_place(number, places):
    place = (number.adjusted() if number else 0) - DIGITS + 1
    return Decimal(1).scaleb(place if places is None else max(place, -places))


def expected_rows(mode, places, least, most, overflow, tolerance):
    def rounded(number):
        rounding = f"ROUND_{mode.upper()}"
        return number.quantize(last_place(number, places), rounding, Context(prec=500))

    def show(exact):
        number = rounded(exact)
        if number and least is not None and number.adjusted() < least:
            return Decimal(0)
        if number and most is not None and number.adjusted() > most:
            if overflow != "largest":
                return "-overflow" if number < 0 else "overflow"
            top = Decimal(10) ** most
            return (10 * top - last_place(top, places)).copy_sign(number)
        return number

    out_of_range, tolerated, false_or_missing, wrong_numbers, undecided = 0, 0, [], [], []
    for index in range(CASES):
        truth, answer = case(index)
        low, high = map(show, bounds(truth, MAX_DIGITS))
        shown, correct = show(answer), show(truth)
        if isinstance(shown, str) or most is not None and is_refused(index):
            shown = "error"
        if low != high:
            undecided.append([index, shown, low, high])
        elif isinstance(shown, str) != isinstance(correct, str):
            false_or_missing.append([index, shown, correct])
        elif shown not in [correct, "error"]:
            units = abs(shown - correct) / last_place(correct, places)
            if correct != 0 and units <= tolerance:
                tolerated += 1
            else:
                wrong_numbers.append(
                    [units.to_integral_value(decimal.ROUND_UP), index, shown, correct])
        else:
            asked = (bounds(truth, digits) for digits in [9, 18, 36, MAX_DIGITS])
            last = next(pair for pair in asked if show(pair[0]) == show(pair[1]))
            out_of_range += any(show(bound) != rounded(bound) for bound in last)
    return out_of_range, tolerated, false_or_missing, wrong_numbers, undecided


def rows(report, title):
    return [[cell if cell[-1].isalpha() else Decimal(cell) for cell in line.split()]
            for section in report.split("\n\n") if section.startswith(title)
            for line in section.splitlines()[2:]]


def check(mode, places, least=None, most=None, overflow=None, tolerance=None):
    helper = shlex.join([sys.executable, __file__, "serve" if most is None else "refuse"])
    options = f"--digits {DIGITS} --max-digits {MAX_DIGITS} --rounding {mode} --top {CASES} -j 3"
    for name, value in [
            ("places", places), ("min-exponent", least), ("max-exponent", most),
            ("overflow", overflow), ("tolerance", tolerance)]:
        if value is not None:
            options += f" --{name} {value}"
    run = subprocess.run(
        [os.environ["PROGRAM"], "-c", helper, "-r", helper, "-", *options.split()],
        input="\n".join(map(str, range(CASES))), capture_output=True, text=True, timeout=120)
    assert (run.returncode, run.stderr) == (1, ""), run

    out_of_range, tolerated, false_or_missing, wrong_numbers, undecided = expected_rows(
        mode, places, least, most, overflow, tolerance or 0)
    wrong_count = len(false_or_missing) + len(wrong_numbers)
    right = f"{CASES - tolerated - wrong_count - len(undecided):,} right"
    if out_of_range:
        right += f" ({out_of_range:,} out of range)"
    if tolerated:
        right += f", {tolerated:,} tolerated"
    summary, *sections = run.stdout.split("\n\n")
    assert summary == (f"{CASES:,} inputs: {right}, {wrong_count:,} wrong, "
                       f"{len(undecided):,} undecided, 0 unchecked"), (options, summary)
    assert len(sections) == sum(map(bool, [false_or_missing, wrong_numbers, undecided])), options
    assert rows(run.stdout, "Wrongly") == false_or_missing, options
    ranking = rows(run.stdout, "Wrong,")
    assert sorted(ranking) == sorted(wrong_numbers), options
    assert [row[0] for row in ranking] == [row[0] for row in sorted(wrong_numbers)[::-1]], options
    assert rows(run.stdout, "Undecided") == undecided, options


if sys.argv[1:]:
    serve(may_refuse=sys.argv[1] == "refuse")
else:
    for mode in ["half_up", "half_even", "half_down", "up", "down", "ceiling", "floor"]:
        check(mode, places=None)
        check(mode, places=2)
        check(mode, places=None, least=-3, most=4)
        check(mode, places=2, least=-1, most=0, overflow="largest")
        check(mode, places=None, most=5, overflow="largest")
        check(mode, places=None, least=-3, most=4, tolerance=1)
        check(mode, places=2, least=-1, most=0, overflow="largest", tolerance=30)
