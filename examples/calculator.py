#!/usr/bin/env python3
"""A pocket calculator's ln x, by shifts and adds on 13 decimal places. It loses digits near 1."""
import sys
from decimal import Decimal

PLACES = 13
ONE = 10**PLACES


def stored_log(number):
    return round(number.ln() * ONE)


LN_10 = stored_log(Decimal(10))
LN_FACTORS = [stored_log(1 + Decimal(10) ** -shift) for shift in range(7)]


def ln(x):
    # Write x as a fraction times a power of ten, and multiply the fraction up toward 1 by factors
    # whose logarithms are stored: 2, 1.1, 1.01 and so on.
    if x == 1:
        return Decimal(0)
    exponent = x.adjusted() + 1
    fraction = int(x.scaleb(PLACES - exponent))
    total = exponent * LN_10
    for shift, ln_factor in enumerate(LN_FACTORS):
        while (product := fraction + fraction // 10**shift) <= ONE:
            fraction = product
            total -= ln_factor
    return Decimal(total - (ONE - fraction)).scaleb(-PLACES)


if __name__ == "__main__":
    for line in sys.stdin:
        tag, x = line.split()
        print(tag, ln(Decimal(x)) if Decimal(x) > 0 else "error", flush=True)
