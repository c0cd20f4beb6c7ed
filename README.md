# lastdigit

Checks whether a calculator's math routine displays the correct last digit. It streams decimal
inputs to copies of the routine, and to reference helpers that return a lower and an upper bound.
When those round differently, it asks again with more digits. It generates new inputs near the worst
errors, and ranks the errors by units in the last displayed place. It runs on Linux.

## Try it
`stet build` writes the program to tmp/main. The example helpers need Python 3.

    $ tmp/main -c examples/calculator.py -r 'examples/reference.py ln' --from 0.001 --to 1000 -n 5000 --top 3
    5,000 inputs: 4,585 right, 415 wrong, 0 undecided, 0 unchecked

    Wrong, by units in the last place (the worst 3 of 415)
     units  input        shown           correct
    899996  1.000000003  2.999100000e-9  2.999999996e-9
    699960  1.000000009  8.999300000e-9  8.999999960e-9
    699950  1.000000010  9.999300000e-9  9.999999950e-9

To check inputs of your own, name a file with one on each line, or `-` for standard input. Here the
reference isn't allowed enough digits to settle one of them:

    $ printf '2\n1.000000005\n' | tmp/main -c examples/calculator.py -r 'examples/reference.py ln' --max-digits 15 -
    2 inputs: 1 right, 0 wrong, 1 undecided, 0 unchecked

    Undecided at 15 digits
    input        shown           low rounds to   high rounds to
    1.000000005  4.998900000e-9  4.999999987e-9  4.999999988e-9

Describe your display with `--digits` (10 by default), `--rounding` (half_up) and, for a FIX mode,
`--places`. `--help` lists the rest. Ctrl-C stops the helpers and reports what has been found.

| Exit code | Meaning |
|-|-|
| 0 | Every result is right, tolerated or refused by both helpers, and no failure was counted |
| 1 | Some result is wrong |
| 2 | A bad option or file, a helper that can't be started, or a report that can't be written |
| 3 | None is wrong, but some are undecided or unchecked, the calculator failed, or nothing was compared |

## Tolerating small errors
With `--tolerance N` (0 to 1,000,000, and 0 by default), a result that would be wrong by at most N
units is *tolerated*. It's counted as neither right nor wrong, is in no table, and doesn't fail the
run. With `--tolerance 1`, the first example begins:

    5,000 inputs: 4,585 right, 133 tolerated, 282 wrong, 0 undecided, 0 unchecked

- A false or missing `error` stays wrong, and so does any error where the correct answer displays
  zero. An undecided or unchecked case stays so too.
- The same inputs are tried, with the same digits asked of the reference. So a search still steers
  toward tolerated errors, since worse ones may be near.

## Overflow and underflow
`--min-exponent` (-99999 to 0) and `--max-exponent` (0 to 99999) limit the place of a number's first
digit, and either may be given alone. An answer or a bound is rounded first. If it's then too small,
it displays zero. If it's too large, it displays `error`, or with `--overflow largest`, the largest
number that fits. Here an exp overflows one input too early:

    Wrongly refused or answered (the first 1 of 1)
    input        shown  correct
    230.2585092  error  9.999999006e99

- With `--max-exponent`, the calculator's `error` is judged like any answer. It's right if both
  bounds overflow to `error` with the same sign. A false or missing `error` has no units, so it goes
  in the table above and not in the ranking. Each has up to `--top` rows.
- A right result is *out of range* if either of its last bounds overflows or underflows. The first
  line counts those, as in `6 right (4 out of range)`.
- A search generates only zero and numbers within the exponents, and a range with none is refused.
  Listed inputs are all checked as written.
- Once a search has seen correct answers on both sides of overflow or underflow, it closes in on two
  neighboring inputs between which that changes. **It stops at one pair for overflow and one for
  underflow,** so search each side of a function like cosh separately. At ten digits this takes
  about 2,000 inputs, which is more than the default `--count`.
- A correct zero is on neither side of underflow, and **an unchecked input shows the search no
  side.** So with `--min-exponent` alone, if a calculator says `error` for every underflow, that edge
  isn't searched.

## Writing helpers
A helper reads a line, writes a line, **flushes its output**, and goes on until its input ends.

| Helper | Reads | Replies |
|-|-|-|
| calculator | `TAG X` | `TAG Y` |
| reference | `TAG X DIGITS` | `TAG LOW HIGH` |

- A reply repeats its question's tag. Either helper may reply `TAG error` if X has no value.
- Numbers look like `-1.25` or `1.25e-7`, with up to 30,000 digits and exponents within ±99,999.
- The true value has to be from LOW to HIGH, which should be good to about DIGITS significant
  digits. Give an exact value as both, or exact ties and zeros will stay undecided.
- If the true value is too small to write, send `0 1e-99999`, or `-1e-99999 0` if it's negative. If
  it's too large, send `1e99999 9e99999`, or `-9e99999 -1e99999`, and not `error`. Those two aren't
  true bounds, but they overflow as the value does for any `--max-exponent` below 99999. On a display
  that tells the two numbers apart, the input is undecided.
- Y may have guard digits. It's rounded as the display would, and the extra digits help to steer.

An input is *unchecked* if only the reference says `error`, or only the calculator does and there's
no `--max-exponent`. It's also unchecked if the reference contradicts its earlier bounds, or if a
fresh copy of a helper crashes, hangs or sends a bad reply on it.

If the calculator crashes, is late, sends a bad reply or talks out of turn, and a fresh copy then
answers the question or none was open, that failure is counted. The input keeps the fresh copy's
verdict, but the run doesn't pass, and the report's second line is like `The calculator also failed
2 times, and was replaced.` The count may depend on timing and on `--copies`. A copy that merely
exits with code 0 isn't counted, nor is a reference's failure, or stopping the helpers at the end.

## What's proved, and what's only tested
The proofs cover calls that return, so they don't rule out a panic or a hang. That the command
line's options reach the proved code is only tested.

**Numbers.** Reading a number keeps every digit in its place. Adding, comparing and rounding are
exact, in all seven rounding modes, and so are overflow and underflow. Splitting text into a sign,
digits and an exponent, which spellings are accepted, and printing are only tested.

**Verdicts.** A result is called wrong only when both bounds display alike and the calculator's
answer displays something else. It's called right only when all three agree. Either verdict holds
for every decimal between the bounds, up to a million places, overflow and underflow included. A
right result is counted as out of range just if one of its last bounds overflows or underflows.

**Precision.** More digits are asked for only when the bounds display differently or overflow with
opposite signs, and never beyond the limit. A case that's in doubt there is undecided, unless the
reference has contradicted itself.

**Pairing.** A line is accepted only if it has the tag of the open question, and the reply's numbers
are the ones on that line. Each question is sent with a new tag. Whatever the helpers do, no
question is lost or answered twice. Each reply that's accepted goes to the input that asked for it,
even if a signal, or a helper that can't be started, ends the run. Starting the right command,
writing a question as text and turning a process's output into lines are only tested.

**Units and ranking.** An error's units are the distance from what's shown to the correct answer, in
that answer's last place and rounded up. A wrong result has none just if `error` is shown or should
be. Each wrong result is kept once, for exactly one of the two tables. The ranking has each one with
units once, with the most first. A tie goes to the answer that's further outside its bounds, in the
same units. The proof of that order supposes that any two errors can be compared without a panic,
which is only tested. The report's rows of errors are for the inputs at the top of the ranking, in
its order, and for the first that were recorded with no units.

**Tolerance.** A result is tolerated only if what's shown is within the tolerance of the correct
answer, in that answer's last place, and that answer is neither zero nor `error`. Such a result is
never counted as wrong, or kept for a table. Both hold for every decimal between the bounds. Trials
aren't given the tolerance, and recording a result teaches the search the same whatever it is. That
two whole runs then ask the same questions is only tested.

**What's kept.** Every input that was tried is counted once, as a result or as still under way. A
wrong result with units is kept with its own input, answer, correct answer and units. Any other
wrong or undecided one is kept with its input, its answer and the last bounds. A row is made for
every undecided or unchecked case. If there's any result, the program tries to write a report, even
after a helper couldn't be started. The report's text is only tested, and test/model.py compares it
with Python's decimal module.

**Exit code.** A run is given the code 0 only if some result is right or tolerated, none is wrong,
undecided or unchecked, and no failure of the calculator was counted. The count is the size of a set
of copies, so none is counted twice. Which copies go in that set, the other codes, and ending by a
signal, are only tested.

**Inputs.** Listed inputs are taken first, in order and unrounded. Generated ones are in range, fit
the digits, are zero or within the exponents, and never have the value of a listed input or of one
another. A search gives fewer than `--count` only once every such value has been listed or
generated, down to the finest place that it uses. A run that isn't cut short goes on until it's
given no more inputs. Splitting a file into lines, removing its comments, choosing that finest
place, and that a range is refused only if it has no input, are only tested. So is that a search
closes in on weak spots and keeps trying them, and that it finds where overflow and underflow begin.

**Time limits.** A question that's sent gets a deadline of its own, a whole time limit away. The
limit that's chosen for a wait never passes the nearest deadline. After the wait, just the questions
that have reached theirs are given up on. Keeping to that limit, measuring the time, and that a
deadline stays put, are only tested.

**Processes.** While replies are being read, a helper is told to stop only once it's marked as
failed, and no reply is accepted from one with that mark. The rest is only tested: replacing helpers
that fail, signals, and leaving none running. test/processes.py tries real ones.

**Checked at run time.** Nothing can check that the reference's bounds really contain the true
value. Each reply is checked for bounds that are reversed, or that miss its earlier ones.
