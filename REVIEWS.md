# Reviews

Bugs 1 to 4 are fixed, and a search now reaches down to `--min-exponent`. On the other questions,
the owner has kept the behavior that's described here.

## 2027-01-08, at 1429116
Three bugs were found. None of them calls a result right, wrong or tolerated when it isn't.

### What was tried
- 240,000 results under 600 mixes of digits, places, rounding, exponents, overflow and tolerance,
  against a separate model in exact fractions. Every count and every ranked row agreed.
- Tolerances of 0, 1 and 1,000,000 asked the helpers the same questions over 20,000 inputs, and 1
  and 7 copies gave the same report. Bad tolerances and odd time limits were refused or worked.
- Searches for the overflow and underflow of exp, x², x¹⁰, 1/x and exp(-x²). Each edge within the
  search's reach (see the first question below) was found in at most 2,129 inputs.
- Helpers that crash, hang, flood, answer twice, answer once and exit, ignore SIGTERM or leave
  children. Six signals, a suspend, a full disk and closed streams. No process was left running.
- The limits: 10,000 digits, 99,999 places, inputs from 1e-99999 to 1e99999, and 128 copies.

### Bugs
The first two use this exp, saved as clamp.py. On underflow, it answers with its argument.

    import sys, decimal as d
    for line in sys.stdin:
        tag, x = line.split(); x = d.Decimal(x)
        print(tag, sys.argv[1] if x < -228 else x.exp(), flush=True)

**1. Ctrl-C can lose the whole report.** Start this, and send SIGINT after a minute:

    tmp/main -c 'python3 clamp.py 1e-99' -r 'examples/reference.py exp' \
      --min-exponent -99 --max-exponent 99 --from -1e6 --to 0 -n 200000 --top 2

- Right: the report so far. README.md says that Ctrl-C "reports what has been found", and NOTES.md
  says so for SIGTERM and SIGHUP too.
- Seen: nothing for 60 s, then `stopped: the grace period after a signal ran out`, and no report at
  all. Thousands of wrong results were lost. With SIGINT after just 3 s, the report took 8 s to come.

**2. Searching far past underflow takes minutes and gigabytes.** Run that command to its end, with
`-n 50000`. The calculator has an ordinary fault: it shows 1e-99 where it should show zero. The
reference is the example, and sends what README.md tells it to.

- Right: a few seconds and megabytes. With `--from -300`, the same run finds 16,657 such errors in
  2.8 s and 16 MB. With `clamp.py 0` over the whole range, it takes 1.2 s and 13 MB.
- Seen: the right report, with 38,879 errors, after **236 s and 3 GB**. With `-n 200000`, it had
  reached 12 GB after ten minutes, and was stopped.
- A correct calculator is slow too, on a FIX display, though it uses little memory. With
  `clamp.py 0`, `--places 4 --from -1e6 --to 0 -n 200000` and no exponents, it took 85 s. With
  `--from -300`, it took 6 s.

**3. A reference that gives bounds, and then says `error` for the same input, can pass the run.**

    $ cat c.sh
    while read t x; do case $x in 1) echo $t 1;; *) echo $t error;; esac; done
    $ cat r.sh
    while read t x d; do case $x:$d in
      1:*) echo $t 1 1;; 2:15) echo $t 2.00000000049999 2.00000000050001;; *) echo $t error;;
    esac; done
    $ printf '1\n2\n' | tmp/main -c 'sh c.sh' -r 'sh r.sh' --max-exponent 99 -

- Right: input 2 is unchecked, and the exit code is 3. The reference put its value near 2, and then
  said at 30 digits that it has none. README.md calls an input unchecked "if the reference
  contradicts its earlier bounds". Without `--max-exponent`, the same input is unchecked.
- Seen: `2 inputs: 1 right, 0 wrong, 0 undecided, 0 unchecked, 1 refused by both`, no warning, and
  exit code 0. So the calculator's false `error` passes.

### For the owner to decide
Each of these is as NOTES.md or README.md describes it, but could hurt a user.

- **Should a search from or across zero reach down to `--min-exponent`?** At ten digits, `--from 0
  --to 1 --min-exponent -99` generates no nonzero input below 1e-20, and doesn't say so. An x² that
  gives 0 for every input up to 1e-45 got 50,000 right and exit code 0. With `--from 1e-99`, 447 of
  1,000 were wrong. The underflow of x² wasn't found from -9e99 to 9e99 either.
- **Should the tolerance cover a wrong sign?** With `--places 2 --tolerance 2`, -0.01 for 0.01 is
  tolerated, and the run exits with 0.
- **Is 0.9999999991 for 1.000000000 within one unit?** `--tolerance 1` passes it, as the ticket
  asks, though the last digit that's shown is off by nine.
- **Should a listed -0 reach the helpers with its sign?** It's sent as 0, so a calculator's
  negative zero can't be checked.

## 2027-01-08, a second review, at aa994ff
One more bug was found. The code hasn't changed since the first review, so its three still stand.

### What was tried
- A real terminal: Ctrl-Z during a busy run, Ctrl-C, Ctrl-D, a hangup, `tostop`, and a helper that
  asks for a password. Also `timeout`, `nohup`, an ignored SIGCHLD, a low limit on open files, a
  nonblocking output, and a helper that's deleted during the run.
- Files of inputs: a byte order mark, UTF-16, bad UTF-8, odd spellings, a link, a pipe, a folder,
  2,000,000 lines, and numbers of nearly 30,000 digits. Each was read whole, or refused.
- A report's 1,140 wrong inputs, fed back as a list, gave the same table.
- 600 searches for an overflow or underflow at a known place, at 3 to 12 digits, some with listed
  inputs or a stretch of `error` beside it. Each found its two neighbors within 3,800 inputs.
- A search of all 2,700,001 six-digit inputs from 1 to 1000, a sin with a short π, and a display of
  34 digits with exponents up to 6144.

### Bug
**4. Ctrl-Z and `fg` can blame a healthy calculator, and fail the run.** Start this in a terminal,
press Ctrl-Z after a second, wait 12 s, and type `fg`:

    tmp/main -c examples/calculator.py -r 'examples/reference.py ln' \
      --from 2 --to 1000 -n 100000 --tolerance 1

- Right: no failure, and exit code 0, as in all 20 runs with no pause and all 10 with a pause of
  3 s. These helpers answer at once, and README.md counts a failure only if the calculator "crashes,
  is late, sends a bad reply or talks out of turn". test/processes.py also expects that a suspended
  run blames no helper.
- Seen in **7 of 20 tries** on an idle machine: 1 to 4 failures, and exit code 3. Sending SIGTSTP
  and SIGCONT from a script, with `-n 40000`, failed 19 of 40 runs.

      lastdigit: at 935.7820678, the calculator didn't reply within 10s (asking a fresh copy)
      ...
      100,000 inputs: 99,840 right, 160 tolerated, 0 wrong, 0 undecided, 0 unchecked
      The calculator also failed 4 times, and was replaced.

### For the owner to decide
None of these goes against NOTES.md or README.md, but each could hurt a user.

- **Should a search go on to a second place where overflow begins?** A cosh that says `error` below
  -230.9516 refuses over 500 inputs that have an answer. From -300 to 300 with `--max-exponent 99`,
  it got 50,000 right under each of six seeds, and the report didn't say that a side was left out.
  From -300 to 0, 30 of 2,000 were wrong.
- **Should a crash at the end count?** A calculator that dies by SIGSEGV once its input closes gets
  exit code 0, and no warning.
- **Should a run give up on a helper that has never answered?** With one that forgets to flush, 24
  inputs were unchecked after a minute. At that rate, the default 1,000 take over 40 minutes.
- **Should other copies go on while one hangs?** A calculator that hangs on every 100th of 2,000
  listed inputs took 20 s with `--copies 32 --timeout 1s`. That's a whole timeout for each hang.
- **Should an answer far from both bounds be wrong?** With `--rounding down`, 42 for exp(1e-2000) is
  undecided, between 0.9999999999 and 1.000000000, as SPEC.md asks. The run exits with 3.
