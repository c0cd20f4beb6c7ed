#!/usr/bin/env python3
"""Checks that a search far past underflow or overflow costs about what a narrow one does."""
import os
import shlex
import subprocess
from pathlib import Path

REFERENCE = Path(__file__).resolve().parent.parent / "examples" / "reference.py"
EXPONENTS = "--min-exponent -99 --max-exponent 99"

# An exp that sticks at its argument on underflow, and at the largest number on overflow.
Path("exp.py").write_text("""
import decimal, sys
for line in sys.stdin:
    tag, x = line.split()
    x = decimal.Decimal(x)
    print(tag, sys.argv[1] if x < -228 else "9.999999999e99" if x > 230 else x.exp(), flush=True)
""")


def run(calculator, reference, options):
    """Returns the exit code, the report, and what the program and its helpers used."""
    process = subprocess.Popen(
        [os.environ["PROGRAM"], "-c", calculator, "-r", reference, *options.split()],
        stdout=subprocess.PIPE, text=True)
    report = process.stdout.read()
    _, status, usage = os.wait4(process.pid, 0)
    return os.waitstatus_to_exitcode(status), report, usage


def costs_about_the_same(underflow, options, *ranges):
    reference = shlex.join([str(REFERENCE), "exp"])
    costs = []
    for ends in ranges:
        _, report, usage = run(
            f"python3 exp.py {underflow}", reference, f"{options} {ends} -n 10000")
        assert report.startswith("10,000 inputs: ") and " 0 unchecked\n" in report, report[:200]
        costs.append((usage.ru_utime + usage.ru_stime, usage.ru_maxrss))
    assert all(wide < 3 * narrow for narrow, wide in zip(*costs)), (options, ranges, costs)


def every_answer_is_too_small_to_write(answer, options, code, report):
    def replying(reply):
        return shlex.join(["sh", "-c", f'while read -r tag x; do echo "$tag {reply}"; done'])

    result = run(replying(answer), replying("0 1e-99999"), f"{options} --from -1e6 --to -3e5")
    assert result[:2] == (code, report), result


costs_about_the_same("1e-99", f"{EXPONENTS} --to 0", "--from -300", "--from -1e6")
costs_about_the_same("0", "--places 4 --to 0", "--from -300", "--from -1e6")
# With no exponents, these errors have up to 100,000 digits of units, or of distance.
costs_about_the_same("1e-99", "--to 0", "--from -300", "--from -2e5")
costs_about_the_same("0", "--from 0", "--to 300", "--to 2e5")
every_answer_is_too_small_to_write(
    "1e-99", f"{EXPONENTS} -n 20000 --top 0", 1,
    "20,000 inputs: 0 right, 20,000 wrong, 0 undecided, 0 unchecked\n")
every_answer_is_too_small_to_write(
    "0", "--places 4 -n 30000", 0,
    "30,000 inputs: 30,000 right, 0 wrong, 0 undecided, 0 unchecked\n")
