# Reviews

## 2027-01-08, at 1429116
Three bugs were found. None of them calls a result right, wrong or tolerated when it isn't.

### What was tried
- 240,000 results under 600 mixes of digits, places, rounding, exponents, overflow and tolerance,
  against a separate model in exact fractions. Every count and every ranked row agreed.
- Tolerances of 0, 1 and 1,000,000 asked the helpers the same questions over 20,000 inputs, and 1
  and 7 copies gave the same report. Bad tolerances and odd time limits were refused or worked.
- Searches for the overflow and underflow of exp, x², x¹⁰, 1/x and exp(-x²). Each edge within the
  search's reach (see the first question below) was found in at most 2,129 inputs.
- Helpers that crash, hang, flood, answer twice, answer once and exit, ignore SIGTERM or leave
  children. Six signals, a suspend, a full disk and closed streams. No process was left running.
- The limits: 10,000 digits, 99,999 places, inputs from 1e-99999 to 1e99999, and 128 copies.

### Bugs
The first two use this exp, saved as clamp.py. On underflow, it answers with its argument.

    import sys, decimal as d
    for line in sys.stdin:
        tag, x = line.split(); x = d.Decimal(x)
        print(tag, sys.argv[1] if x < -228 else x.exp(), flush=True)

**1. Ctrl-C can lose the whole report.** Start this, and send SIGINT after a minute:

    tmp/main -c 'python3 clamp.py 1e-99' -r 'examples/reference.py exp' \
      --min-exponent -99 --max-exponent 99 --from -1e6 --to 0 -n 200000 --top 2

- Right: the report so far. README.md says that Ctrl-C "reports what has been found", and NOTES.md
  says so for SIGTERM and SIGHUP too.
- Seen: nothing for 60 s, then `stopped: the grace period after a signal ran out`, and no report at
  all. Thousands of wrong results were lost. With SIGINT after just 3 s, the report took 8 s to come.

**2. Searching far past underflow takes minutes and gigabytes.** Run that command to its end, with
`-n 50000`. The calculator has an ordinary fault: it shows 1e-99 where it should show zero. The
reference is the example, and sends what README.md tells it to.

- Right: a few seconds and megabytes. With `--from -300`, the same run finds 16,657 such errors in
  2.8 s and 16 MB. With `clamp.py 0` over the whole range, it takes 1.2 s and 13 MB.
- Seen: the right report, with 38,879 errors, after **236 s and 3 GB**. With `-n 200000`, it had
  reached 12 GB after ten minutes, and was stopped.
- A correct calculator is slow too, on a FIX display, though it uses little memory. With
  `clamp.py 0`, `--places 4 --from -1e6 --to 0 -n 200000` and no exponents, it took 85 s. With
  `--from -300`, it took 6 s.

**3. A reference that gives bounds, and then says `error` for the same input, can pass the run.**

    $ cat c.sh
    while read t x; do case $x in 1) echo $t 1;; *) echo $t error;; esac; done
    $ cat r.sh
    while read t x d; do case $x:$d in
      1:*) echo $t 1 1;; 2:15) echo $t 2.00000000049999 2.00000000050001;; *) echo $t error;;
    esac; done
    $ printf '1\n2\n' | tmp/main -c 'sh c.sh' -r 'sh r.sh' --max-exponent 99 -

- Right: input 2 is unchecked, and the exit code is 3. The reference put its value near 2, and then
  said at 30 digits that it has none. README.md calls an input unchecked "if the reference
  contradicts its earlier bounds". Without `--max-exponent`, the same input is unchecked.
- Seen: `2 inputs: 1 right, 0 wrong, 0 undecided, 0 unchecked, 1 refused by both`, no warning, and
  exit code 0. So the calculator's false `error` passes.

### For the owner to decide
Each of these is as NOTES.md or README.md describes it, but could hurt a user.

- **Should a search from or across zero reach down to `--min-exponent`?** At ten digits, `--from 0
  --to 1 --min-exponent -99` generates no nonzero input below 1e-20, and doesn't say so. An x² that
  gives 0 for every input up to 1e-45 got 50,000 right and exit code 0. With `--from 1e-99`, 447 of
  1,000 were wrong. The underflow of x² wasn't found from -9e99 to 9e99 either.
- **Should the tolerance cover a wrong sign?** With `--places 2 --tolerance 2`, -0.01 for 0.01 is
  tolerated, and the run exits with 0.
- **Is 0.9999999991 for 1.000000000 within one unit?** `--tolerance 1` passes it, as the ticket
  asks, though the last digit that's shown is off by nine.
- **Should a listed -0 reach the helpers with its sign?** It's sent as 0, so a calculator's
  negative zero can't be checked.
