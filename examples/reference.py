#!/usr/bin/env python3
"""Bounds on ln, log10, exp or sqrt, whichever its argument names."""
import sys
from decimal import Context, Decimal, Inexact

function = getattr(Context, sys.argv[1])

for line in sys.stdin:
    tag, x, digits = line.split()
    context = Context(prec=int(digits), traps=[])
    nearest = function(context, Decimal(x))
    if not nearest.is_finite():
        print(tag, "error", flush=True)
    elif context.flags[Inexact]:
        # These functions are correctly rounded, so the true value is between the two neighbors.
        print(tag, context.next_minus(nearest), context.next_plus(nearest), flush=True)
    else:
        print(tag, nearest, nearest, flush=True)
