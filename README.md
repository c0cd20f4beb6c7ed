# lastdigit

lastdigit tells a firmware engineer whether a calculator's math routine displays the correct last
digit. It runs on Linux.

You give it two small programs, called *helpers*. The *calculator* runs your routine, and the
*reference* gives a lower and an upper bound on the true value. When those bounds round differently,
lastdigit asks again with more digits. It tries new inputs near the worst errors that it has found,
and ranks the errors by units in the last displayed place.

## Try it
Run `stet build`, which writes the program to tmp/main. The example helpers need Python 3. This
command searches a pocket calculator's ln x from 0.001 to 1000, and shows its three worst errors:

    $ tmp/main -c examples/calculator.py -r 'examples/reference.py ln' \
        --from 0.001 --to 1000 --count 5000 --top 3
    5,000 inputs: 4,585 right, 415 wrong, 0 undecided, 0 unchecked

    Wrong, by units in the last place (the worst 3 of 415)
     units  input        shown           correct
    899996  1.000000003  2.999100000e-9  2.999999996e-9
    699960  1.000000009  8.999300000e-9  8.999999960e-9
    699950  1.000000010  9.999300000e-9  9.999999950e-9

Describe your display with `--digits` (10 by default), `--rounding` (half_up by default) and, for a
FIX mode, `--places`. `--help` lists the other options. Ctrl-C stops the helpers and reports what
has been found.

## Write your two helpers
A helper reads a line, writes a line, **flushes its output**, and goes on until its input ends.

| Helper | Option | Reads | Replies |
|-|-|-|-|
| calculator | `-c` | `TAG X` | `TAG Y` |
| reference | `-r` | `TAG X DIGITS` | `TAG LOW HIGH` |

This calculator squares a number in binary floating point:

    $ cat examples/square_calculator.py
    import sys

    for line in sys.stdin:
        tag, x = line.split()
        print(tag, float(x) * float(x), flush=True)

Its reference rounds the exact square down, and then up:

    $ cat examples/square_reference.py
    import sys
    from decimal import ROUND_CEILING, ROUND_FLOOR, Context, Decimal

    for line in sys.stdin:
        tag, x, digits = line.split()
        low = Context(int(digits), ROUND_FLOOR).multiply(Decimal(x), Decimal(x))
        high = Context(int(digits), ROUND_CEILING).multiply(Decimal(x), Decimal(x))
        print(tag, low, high, flush=True)

Pass each helper's command as one argument. It's split into words by a shell's quoting rules, but
no shell runs it.

    $ tmp/main -c 'python3 examples/square_calculator.py' \
        -r 'python3 examples/square_reference.py' --digits 4 --from 1 --to 2 --top 1
    1,000 inputs: 997 right, 3 wrong, 0 undecided, 0 unchecked

    Wrong, by units in the last place (the worst 1 of 3)
    units  input  shown  correct
        1  1.650  2.722  2.723

- A reply repeats its question's tag. Either helper may reply `TAG error` if X has no value.
- Numbers look like `-1.25` or `1.25e-7`, with up to 30,000 digits and exponents within ±99,999.
- Y may have guard digits. It's rounded as the display would, and the extra digits help to steer
  the search.
- The true value has to be from LOW to HIGH, which should be good to about DIGITS significant
  digits. Give an exact value as both, or exact ties and zeros will stay undecided.
- **A run never gives up on a helper that starts but never answers,** such as one that forgets to
  flush. Each question to it takes a whole `--timeout`, which is 10s by default, so try a new helper
  on a few inputs first.

## Check inputs of your own
Name a file that has one input on each line, or `-` for standard input. Here the reference isn't
allowed enough digits to settle one of two inputs:

    $ printf '2\n1.000000005\n' | tmp/main -c examples/calculator.py \
        -r 'examples/reference.py ln' --max-digits 15 -
    2 inputs: 1 right, 0 wrong, 1 undecided, 0 unchecked

    Undecided at 15 digits
    input        shown           low rounds to   high rounds to
    1.000000005  4.998900000e-9  4.999999987e-9  4.999999988e-9

Blank lines are skipped, and `#` begins a comment. Listed inputs are checked unrounded, even if they
repeat. A listed -0 is sent as 0, so a calculator's negative zero can't be checked. If you also ask
for a search, the listed inputs come first, and don't count toward `--count`.

## Read the report
The first line counts each input once, under one of these names.

| Name | Meaning |
|-|-|
| right | Both bounds display what the calculator shows. |
| wrong | Both bounds display alike, and the calculator shows something else. |
| tolerated | It would be wrong, but it's within [the tolerance](#tolerating-small-errors). |
| undecided | The bounds still display differently at `--max-digits`. |
| unchecked | There was nothing to compare, as when [a helper fails](#when-a-helper-fails). |
| refused by both | Both helpers said `error`. |

An error's *units* are the distance from what's shown to the correct answer. They're counted in that
answer's last place and rounded up, so 9.97 for 10.0 is 1 unit.

| Exit code | Meaning |
|-|-|
| 0 | Every result is right, tolerated or refused by both, and no failure was counted. |
| 1 | Some result is wrong. |
| 2 | An option or a file is bad, a helper can't be started, or the report can't be written. |
| 3 | None is wrong, but one is undecided or unchecked, a failure was counted, or none was compared. |

## What's proved
The compiler proves these rules for every input. The proofs don't rule out a panic, a hang or
running out of memory, and they stop short of the jobs in the next section.

- **Numbers.** Reading a number keeps every digit in its place. Adding, comparing and rounding are
  exact, in all seven rounding modes, and so are overflow and underflow.
- **Verdicts.** A result is called wrong only when both bounds display alike and the calculator's
  answer displays something else. It's called right only when all three agree. Either verdict holds
  for every decimal between the bounds, up to a million places, overflow and underflow included. A
  right result is counted as out of range just if one of its last bounds overflows or underflows. An
  input for which the reference gave bounds is never called refused by both.
- **Precision.** More digits are asked for only when the bounds display differently or overflow with
  opposite signs, and never beyond the limit. A case that's in doubt there is undecided, unless the
  reference has contradicted itself.
- **Pairing.** Each question is sent with a new tag. A line is accepted only if it has the tag of
  the open question, and the reply's numbers are the ones on that line. No reply is accepted from a
  helper that has been told to stop. Whatever the helpers do, no question is lost or answered twice.
  Each reply that's accepted goes to the input that asked for it, even if the run is cut short.
- **Units and ranking.** An error's units are counted as described above. Every wrong result has
  units, unless `error` is shown or should be, and belongs to exactly one of the two tables of wrong
  results. The ranking puts the most units first, and a tie goes to the answer that's further
  outside its bounds, in the same units. The inputs chosen for the tables are the top of the
  ranking, in order, and the first that have a false or missing `error`.
- **Tolerance.** A result is tolerated only if it's a near miss: the correct answer is neither zero
  nor `error`, and what's shown is off by at most `--tolerance` units. A near miss is never counted
  as wrong, though it can be undecided or unchecked. Both rules hold for every decimal between the
  bounds. A tolerated result is kept for no table. A search learns the same from each result,
  whatever the tolerance is.
- **What's kept.** Every input that was tried is counted once, as a result or as still under way. A
  wrong or undecided result is kept with its own input and answer, and with the correct answer or
  the last bounds. A row is made for every undecided or unchecked case. If there's any result, the
  program tries to write a report, even after a helper couldn't be started.
- **Exit code.** A run is given the code 0 only if some result is right or tolerated, none is wrong,
  undecided or unchecked, and no failure of the calculator was counted. No copy of the calculator is
  counted as failing twice.
- **Inputs.** Listed inputs are taken first, in order and unrounded. Generated ones are in range,
  fit the digits, are zero or within the exponents, and never have the value of a listed input or of
  one another. Unless it's cut short, a run tries every listed input, and a search gives fewer than
  `--count` only once it has nothing left to generate. With `--min-exponent`, it can generate every
  number in the range that can be keyed in, unless that has a digit below the place of 1e-99999.
- **Time limits.** Each question gets its own deadline, a whole `--timeout` after it's sent. The
  program never plans to wait past the nearest deadline. After a wait, it gives up on every overdue
  question, and times out no other. However long a wait is suspended for, at most 40ms of it counts.

## What's only tested
- **Options and the report.** Only tests show that your options reach the proved code, and that the
  report prints what was found. That goes for every rule above.
- **Numbers.** Tests cover splitting text into a sign, digits and an exponent, which spellings are
  accepted, and printing.
- **Pairing.** Tests cover starting the right command, writing a question as text, and turning a
  helper's output into lines.
- **Ranking.** The proof of its order supposes that comparing two errors never panics, which only
  tests show.
- **Tolerance.** Only tests show that a whole run tries the same inputs, and asks for the same
  digits, whatever the tolerance is.
- **Exit code.** Tests cover which failures count, the codes other than 0, and that a run which is
  cut short doesn't exit with 0.
- **Inputs.** Tests cover splitting a file into lines, removing its comments, refusing a range only
  if it has no input, the cutoff near zero, closing in on weak spots, and finding where overflow and
  underflow begin.
- **Time limits.** Tests cover measuring the time and waking when planned. They also show that a
  deadline never moves, and that a pause while a helper is starting does no harm.
- **Processes and signals.** Tests cover replacing helpers that fail, leaving none running, and
  handling signals, including that SIGINT, SIGTERM and SIGHUP never cut off the report.

**Nothing can check that your reference's bounds really contain the true value.** As the program
runs, it only checks each reply for bounds that are reversed, or that miss the earlier ones.

To check all of this yourself, run `stet prove --thorough` and `stet test --thorough --scripts`. The
tests in src/command/ run the whole program on a simulated machine. test/model.py compares whole
reports with Python's decimal module, test/processes.py tries real helpers that misbehave, and
test/readme.py runs the examples on this page.

## When a helper fails
lastdigit runs up to `--copies` processes of each helper, and gives each one question at a time. A
copy *fails* if it crashes, is late, sends a bad reply or talks out of turn. It's then replaced, and
a line on standard error says why. If it had answered others, its question goes to a fresh copy.

An input is unchecked in any of these cases:
- A fresh copy of either helper fails or exits without answering it.
- Only the reference says `error`, or only the calculator does and there's no `--max-exponent`.
- The reference contradicts its earlier bounds, by others that miss them or by `error`.

A calculator's failure is *counted* if a fresh copy then answers the question, or if none was open.
The input keeps the fresh copy's verdict, but the run doesn't pass, and the report's second line is
like `The calculator also failed 2 times, and was replaced.` The count may depend on timing and on
`--copies`. A copy that merely exits with code 0 isn't counted, nor is a reference's failure. A
crash after the helpers' input closes at the end isn't counted either, nor is anything else that
they do then.

A run gets at most 128 inputs ahead of its slowest one, so a copy that hangs can hold up the others
until it times out. Time spent suspended by Ctrl-Z doesn't count against a helper.

## Tolerating small errors
With `--tolerance N` (0 to 1,000,000, and 0 by default), a result that would be wrong by at most N
units is tolerated. It's counted as neither right nor wrong, is in no table, and doesn't fail the
run. This is the first search again:

    $ tmp/main -c examples/calculator.py -r 'examples/reference.py ln' \
        --from 0.001 --to 1000 --count 5000 --top 0 --tolerance 1
    5,000 inputs: 4,585 right, 133 tolerated, 282 wrong, 0 undecided, 0 unchecked

- A false or missing `error` stays wrong, and so does any error where the correct answer displays
  zero. An undecided or unchecked case stays so too.
- Otherwise only the units matter, so **the tolerance can cover a wrong sign.** With `--places 2
  --tolerance 2`, -0.01 passes for 0.01. It can also cover a zero that's shown, or a near miss of
  the largest number.
- The same inputs are tried, with the same digits asked of the reference. So a search still steers
  toward tolerated errors, since worse ones may be near.

## Overflow and underflow
`--min-exponent` (-99999 to 0) and `--max-exponent` (0 to 99999) limit the place of a number's first
digit, and either may be given alone. An answer or a bound is rounded first. If it's then too small,
it displays zero. If it's too large, it displays `error`, or with `--overflow largest`, the largest
number that fits. This search finds that an exp overflows one input too early:

    $ tmp/main -c examples/exp_calculator.py -r 'examples/reference.py exp' \
        --max-exponent 99 --from 0 --to 300 --count 5000
    5,000 inputs: 4,999 right (682 out of range), 1 wrong, 0 undecided, 0 unchecked

    Wrongly refused or answered (the first 1 of 1)
    input        shown  correct
    230.2585092  error  9.999999006e99

- With `--max-exponent`, the calculator's `error` is judged like any answer. It's right if both
  bounds overflow to `error` with the same sign. A false or missing `error` has no units, so it goes
  in the table above and not in the ranking. Each table has up to `--top` rows.
- A right result is *out of range* if either of its last bounds overflows or underflows.

### What a search tries
- A search generates only zero and numbers within the exponents, and a range with none is refused.
  Listed inputs are checked whatever their exponents are.
- From or across zero, a search reaches down to `--min-exponent`. **Without that option, it leaves
  out values very near zero.** From 0 to 1 at ten digits, it uses no digit below 1e-20.
- Once a search has seen correct answers on both sides of overflow or underflow, it closes in on two
  neighboring inputs between which that changes. **It stops at one pair for overflow and one for
  underflow,** so search each side of a function like cosh separately. At ten digits this takes
  about 2,000 inputs, which is more than the default `--count`.
- A correct zero is on neither side of underflow, and **an unchecked input shows the search no
  side.** So with `--min-exponent` alone, if a calculator says `error` for every underflow, that
  edge isn't searched.

### Values that a reference can't write
If the true value is too small to write, send `0 1e-99999`, or `-1e-99999 0` if it's negative. If
it's too large, send `1e99999 9e99999`, or `-9e99999 -1e99999`, and not `error`. Those two aren't
true bounds, but they overflow as the value does for any `--max-exponent` below 99999. On a display
that tells the two numbers apart, the input is undecided.
