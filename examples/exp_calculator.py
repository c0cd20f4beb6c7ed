#!/usr/bin/env python3
"""An exp x for a display that ends at e99. It overflows one input too early."""
import sys
from decimal import Decimal

FIRST_REFUSED = Decimal("230.2585092")

for line in sys.stdin:
    tag, x = line.split()
    print(tag, Decimal(x).exp() if Decimal(x) < FIRST_REFUSED else "error", flush=True)
