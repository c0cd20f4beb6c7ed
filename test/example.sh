#!/bin/sh
# Runs the example helpers: the hunt in README.md, and then one at the highest precision.
set -e
examples=$(dirname "$0")/../examples

code=0
"$PROGRAM" -c "'$examples/calculator.py'" -r "'$examples/reference.py' ln" \
  --from 0.001 --to 1000 -n 5000 --top 5 > report || code=$?
cat report
[ "$code" = 1 ]

# The worst error is within a millionth of 1, where a blind search would hardly ever look.
sed -n 5p report | grep -Eq '^ *[0-9]{5,}  (1\.000000|0\.999999)'

cat > root.py <<'END'
import decimal, sys
for line in sys.stdin:
    tag, x = line.split()
    print(tag, decimal.Context(prec=10000).sqrt(decimal.Decimal(x)), flush=True)
END
"$PROGRAM" -c "python3 root.py" -r "'$examples/reference.py' sqrt" \
  --from 1e-80000 --to 1e80000 -n 12 --digits 9995 --max-digits 10000 > report
grep -qx '12 inputs: 12 right, 0 wrong, 0 undecided, 0 unchecked' report
