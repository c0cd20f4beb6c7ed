#!/usr/bin/env python3
"""Bounds on ln, log10, exp or sqrt, whichever its argument names."""
import sys
from decimal import Context, Decimal, Inexact, Overflow, Underflow

MAX_EXPONENT = 99999

function = getattr(Context, sys.argv[1])

for line in sys.stdin:
    tag, x, digits = line.split()
    context = Context(prec=int(digits), traps=[])
    nearest = function(context, Decimal(x))
    # Only exp goes beyond what a reply can hold, so these two are positive. See README.md.
    if context.flags[Overflow] or nearest.adjusted() > MAX_EXPONENT:
        print(tag, f"1e{MAX_EXPONENT}", f"9e{MAX_EXPONENT}", flush=True)
    elif context.flags[Underflow] or nearest.adjusted() < -MAX_EXPONENT:
        print(tag, 0, f"1e-{MAX_EXPONENT}", flush=True)
    elif not nearest.is_finite():
        print(tag, "error", flush=True)
    elif context.flags[Inexact]:
        # These functions are correctly rounded, so the true value is between the two neighbors.
        print(tag, context.next_minus(nearest), context.next_plus(nearest), flush=True)
    else:
        print(tag, nearest, nearest, flush=True)
