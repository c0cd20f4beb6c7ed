import sys
from decimal import ROUND_CEILING, ROUND_FLOOR, Context, Decimal

for line in sys.stdin:
    tag, x, digits = line.split()
    low = Context(int(digits), ROUND_FLOOR).multiply(Decimal(x), Decimal(x))
    high = Context(int(digits), ROUND_CEILING).multiply(Decimal(x), Decimal(x))
    print(tag, low, high, flush=True)
