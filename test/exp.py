#!/usr/bin/env python3
"""Searches exp on a display that ends at e±99. This file also plays the calculator."""
import os
import shlex
import subprocess
import sys
from decimal import Context, Decimal
from pathlib import Path

REFERENCE = Path(__file__).resolve().parent.parent / "examples" / "reference.py"
EDGES = {"230.2585092", "230.2585093", "-227.9559242", "-227.9559243"}


def serve(first_refused):
    with open("asked", "a", buffering=1) as asked:
        for line in sys.stdin:
            tag, text = line.split()
            asked.write(text + "\n")
            x = Decimal(text)
            answer = "error" if x >= first_refused else 0 if x < -250 else Context(prec=30).exp(x)
            print(tag, answer, flush=True)


def search(options, first_refused="230.2585093"):
    """Returns the exit code and the report, and checks that both edges were tried."""
    Path("asked").write_text("")
    run = subprocess.run(
        [os.environ["PROGRAM"], "-c", shlex.join([sys.executable, __file__, first_refused]),
         "-r", shlex.join([str(REFERENCE), "exp"]),
         *f"--min-exponent -99 --max-exponent 99 -n 10000 {options}".split()],
        capture_output=True, text=True, timeout=120)
    assert run.stderr == "", run.stderr
    assert EDGES <= set(Path("asked").read_text().split()), options
    return run.returncode, run.stdout


def a_correct_exp_passes(options):
    code, report = search(options)
    asked = map(Decimal, Path("asked").read_text().split())
    beyond = sum(not Decimal("-227.9559242") <= x <= Decimal("230.2585092") for x in asked)
    assert (code, report) == (0, f"10,000 inputs: 10,000 right ({beyond:,} out of range), "
                                 "0 wrong, 0 undecided, 0 unchecked\n"), (options, report)


def overflowing_one_input_early_is_caught_by_any_number_of_copies():
    code, report = search("--from -300 --to 300 -j 1", "230.2585092")
    assert code == 1 and report.endswith("""1 wrong, 0 undecided, 0 unchecked

Wrongly refused or answered (the first 1 of 1)
input        shown  correct
230.2585092  error  9.999999006e99
"""), report
    assert search("--from -300 --to 300 -j 7", "230.2585092") == (code, report)


if sys.argv[1:]:
    serve(Decimal(sys.argv[1]))
else:
    for seed in [2, 3, 4]:
        a_correct_exp_passes(f"--from -300 --to 300 --seed {seed}")
    a_correct_exp_passes("--from -1e200 --to 1e200")  # Most answers are beyond a reply's limit.
    overflowing_one_input_early_is_caught_by_any_number_of_copies()
