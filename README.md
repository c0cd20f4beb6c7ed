# lastdigit

Checks whether a calculator's math routine displays the correct last digit. It streams decimal
inputs to copies of the routine, and to reference helpers that return a lower and an upper bound.
When those round differently, it asks again with more digits. It generates new inputs near the worst
errors, and ranks the errors by units in the last displayed place. It runs on Linux.

## Try it
`stet build` writes the program to tmp/main. The example helpers need Python 3.

    $ tmp/main -c examples/calculator.py -r 'examples/reference.py ln' --from 0.001 --to 1000 -n 5000 --top 3
    5,000 inputs: 4,585 right, 415 wrong, 0 undecided, 0 unchecked

    Wrong, by units in the last place (the worst 3 of 415)
     units  input        shown           correct
    899996  1.000000003  2.999100000e-9  2.999999996e-9
    699960  1.000000009  8.999300000e-9  8.999999960e-9
    699950  1.000000010  9.999300000e-9  9.999999950e-9

To check inputs of your own, name a file with one on each line, or `-` for standard input. Blank
lines are skipped, and `#` begins a comment. Listed inputs are checked first and unrounded, even if
they repeat, and don't count toward `--count`. A listed -0 is sent as 0. Here the reference isn't
allowed enough digits to settle one of them:

    $ printf '2\n1.000000005\n' | tmp/main -c examples/calculator.py -r 'examples/reference.py ln' --max-digits 15 -
    2 inputs: 1 right, 0 wrong, 1 undecided, 0 unchecked

    Undecided at 15 digits
    input        shown           low rounds to   high rounds to
    1.000000005  4.998900000e-9  4.999999987e-9  4.999999988e-9

Describe your display with `--digits` (10 by default), `--rounding` (half_up) and, for a FIX mode,
`--places`. `--help` lists the rest. Ctrl-C stops the helpers and reports what has been found.
Time spent suspended by Ctrl-Z doesn't count against a helper.

| Exit code | Meaning |
|-|-|
| 0 | Every result is right, tolerated or refused by both helpers, and no failure was counted |
| 1 | Some result is wrong |
| 2 | A bad option or file, a helper that can't be started, or a report that can't be written |
| 3 | None is wrong, but some are undecided or unchecked, the calculator failed, or nothing was compared |

## Tolerating small errors
With `--tolerance N` (0 to 1,000,000, and 0 by default), a result that would be wrong by at most N
units is *tolerated*. It's counted as neither right nor wrong, is in no table, and doesn't fail the
run. With `--tolerance 1`, the first example begins:

    5,000 inputs: 4,585 right, 133 tolerated, 282 wrong, 0 undecided, 0 unchecked

- A false or missing `error` stays wrong, and so does any error where the correct answer displays
  zero. An undecided or unchecked case stays so too.
- Otherwise it goes by units alone, so it can cover a wrong sign, a zero, or a near miss of the
  largest number.
- The same inputs are tried, with the same digits asked of the reference. So a search still steers
  toward tolerated errors, since worse ones may be near.

## Overflow and underflow
`--min-exponent` (-99999 to 0) and `--max-exponent` (0 to 99999) limit the place of a number's first
digit, and either may be given alone. An answer or a bound is rounded first. If it's then too small,
it displays zero. If it's too large, it displays `error`, or with `--overflow largest`, the largest
number that fits. Here an exp overflows one input too early:

    Wrongly refused or answered (the first 1 of 1)
    input        shown  correct
    230.2585092  error  9.999999006e99

- With `--max-exponent`, the calculator's `error` is judged like any answer. It's right if both
  bounds overflow to `error` with the same sign. A false or missing `error` has no units, so it goes
  in the table above and not in the ranking. Each has up to `--top` rows.
- A right result is *out of range* if either of its last bounds overflows or underflows. The first
  line counts those, as in `6 right (4 out of range)`.
- A search generates only zero and numbers within the exponents, and a range with none is refused.
  From or across zero, it reaches down to `--min-exponent`. Listed inputs are all checked as
  written.
- Once a search has seen correct answers on both sides of overflow or underflow, it closes in on two
  neighboring inputs between which that changes. **It stops at one pair for overflow and one for
  underflow,** so search each side of a function like cosh separately. At ten digits this takes
  about 2,000 inputs, which is more than the default `--count`.
- A correct zero is on neither side of underflow, and **an unchecked input shows the search no
  side.** So with `--min-exponent` alone, if a calculator says `error` for every underflow, that edge
  isn't searched.

## Writing helpers
A helper reads a line, writes a line, **flushes its output**, and goes on until its input ends. Its
command is split into words by a shell's quoting rules, but no shell runs it.

| Helper | Reads | Replies |
|-|-|-|
| calculator | `TAG X` | `TAG Y` |
| reference | `TAG X DIGITS` | `TAG LOW HIGH` |

- A reply repeats its question's tag. Either helper may reply `TAG error` if X has no value.
- Numbers look like `-1.25` or `1.25e-7`, with up to 30,000 digits and exponents within ±99,999.
- The true value has to be from LOW to HIGH, which should be good to about DIGITS significant
  digits. Give an exact value as both, or exact ties and zeros will stay undecided.
- If the true value is too small to write, send `0 1e-99999`, or `-1e-99999 0` if it's negative. If
  it's too large, send `1e99999 9e99999`, or `-9e99999 -1e99999`, and not `error`. Those two aren't
  true bounds, but they overflow as the value does for any `--max-exponent` below 99999. On a display
  that tells the two numbers apart, the input is undecided.
- Y may have guard digits. It's rounded as the display would, and the extra digits help to steer.

An input is *unchecked* if only the reference says `error`, or only the calculator does and there's
no `--max-exponent`. It's also unchecked if the reference contradicts its earlier bounds, by others
that miss them or by `error`, or if a fresh copy of a helper crashes, hangs or sends a bad reply on
it.

If the calculator crashes, is late, sends a bad reply or talks out of turn, and a fresh copy then
answers the question or none was open, that failure is counted. The input keeps the fresh copy's
verdict, but the run doesn't pass, and the report's second line is like `The calculator also failed
2 times, and was replaced.` The count may depend on timing and on `--copies`. A copy that merely
exits with code 0 isn't counted, nor is a reference's failure, or a crash after the helpers' input
closes at the end.

Each copy has one question at a time. If it fails after answering others, the question goes to a
fresh copy. Every failure gets a line on standard error. A run never gives up on a helper that
starts but never answers. It also gets at most 128 inputs ahead, so one hang can hold up every copy.

## What's proved, and what's only tested
The proofs don't rule out a panic, a hang or running out of memory. Two things are only tested for
all the rules below: that your options reach the proved code, and that the report prints what was
found. test/model.py compares whole reports with Python's decimal module.

**Numbers.** Reading a number keeps every digit in its place. Adding, comparing and rounding are
exact, in all seven rounding modes, and so are overflow and underflow. Splitting text into a sign,
digits and an exponent, which spellings are accepted, and printing are only tested.

**Verdicts.** A result is called wrong only when both bounds display alike and the calculator's
answer displays something else. It's called right only when all three agree. Either verdict holds
for every decimal between the bounds, up to a million places, overflow and underflow included. A
right result is counted as out of range just if one of its last bounds overflows or underflows. An
input for which the reference gave bounds is never called refused by both.

**Precision.** More digits are asked for only when the bounds display differently or overflow with
opposite signs, and never beyond the limit. A case that's in doubt there is undecided, unless the
reference has contradicted itself.

**Pairing.** A line is accepted only if it has the tag of the open question, and the reply's numbers
are the ones on that line. Each question is sent with a new tag. Whatever the helpers do, no
question is lost or answered twice. Each reply that's accepted goes to the input that asked for it,
even if a signal, or a helper that can't be started, ends the run. Starting the right command,
writing a question as text and turning a process's output into lines are only tested.

**Units and ranking.** An error's units are the distance from what's shown to the correct answer, in
that answer's last place and rounded up. Every wrong result has units, unless `error` is shown or
should be, and belongs to exactly one of the two tables. The ranking puts the most units first, and
a tie goes to the answer that's further outside its bounds, in the same units. The proof of that
order supposes that comparing two errors never panics, which is only tested. The inputs chosen for
the tables are the top of the ranking, in order, and the first errors that have no units.

**Tolerance.** A result is tolerated only if it's a near miss: the correct answer is neither zero nor
`error`, and what's shown is off by at most `--tolerance` units. A near miss is never counted as
wrong, though it can be undecided or unchecked. Both rules hold for every decimal between the
bounds. A tolerated result is kept for no table. A search learns the same from each result, whatever
the tolerance is. That a whole run tries the same inputs, and asks for the same digits, is only
tested.

**What's kept.** Every input that was tried is counted once, as a result or as still under way. A
wrong or undecided result is kept with its own input and answer, and with the correct answer or the
last bounds. A row is made for every undecided or unchecked case. If there's any result, the program
tries to write a report, even after a helper couldn't be started. That SIGINT, SIGTERM and SIGHUP
never cut it off is only tested.

**Exit code.** A run is given the code 0 only if some result is right or tolerated, none is wrong,
undecided or unchecked, and no failure of the calculator was counted. No copy of the calculator is
counted as failing twice. Which failures count, the other codes, and that a run which is cut short
doesn't exit with 0, are only tested.

**Inputs.** Listed inputs are taken first, in order and unrounded. Generated ones are in range, fit
the digits, are zero or within the exponents, and never have the value of a listed input or of one
another. Unless it's cut short, a run tries every listed input, and a search gives fewer than
`--count` only once it has no such value left. With `--min-exponent`, that covers every number in
the range that can be keyed in, unless it has a digit below the place of 1e-99999. **Without it, a
search leaves out values very near zero**: from 0 to 1 at ten digits, it uses no digit below 1e-20.
That cutoff is only tested, as are splitting a file into lines, removing its comments, refusing a
range only if it has no input, closing in on weak spots, and finding where overflow and underflow
begin.

**Time limits.** Each question gets its own deadline, a whole `--timeout` after it's sent. The
program never plans to wait past the nearest deadline. After a wait, it gives up on every overdue
question, and times out no other. However long a wait is suspended for, at most 40ms of it counts.
Measuring the time, waking when planned, that a deadline never moves, and that a pause while a
helper is starting does no harm, are only tested.

**Processes.** No reply is accepted from a helper that has been told to stop. The rest is only
tested: replacing helpers that fail, signals, and leaving none running. test/processes.py tries real
ones.

**Checked at run time.** Nothing can check that the reference's bounds really contain the true
value. Each reply is checked for bounds that are reversed, or that miss its earlier ones.
