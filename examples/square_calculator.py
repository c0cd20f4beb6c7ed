import sys

for line in sys.stdin:
    tag, x = line.split()
    print(tag, float(x) * float(x), flush=True)
