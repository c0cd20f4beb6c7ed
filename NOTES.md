# Notes

## Rules that must always hold
1. **Verdicts.** A result is called wrong only when both reference bounds display alike, and the
   calculator shows something else. It's called right only when they both display what it shows.
   Either verdict holds for every value between the bounds, overflow and underflow included. An
   input for which the reference gave bounds is never counted as refused by both.
2. **Numbers.** No digit is lost or invented: numbers are read, rounded, compared and printed as
   exact decimals.
3. **Precision.** More digits are asked for only while the bounds display differently or overflow
   with opposite signs, and never beyond the limit. A case that's still in doubt there is listed as
   undecided, however good or bad the calculator's answer looks.
4. **Pairing.** Every reply stays paired with the input that caused it, even if a helper crashes,
   hangs or talks out of turn.
5. **The report.** Every input that was tried is counted once, and the worst errors come first.
   Every wrong result belongs to exactly one of the two tables.
6. **Tolerance.** An error of more than `--tolerance` units is never tolerated. Nor is a false or
   missing `error`, or any error where the correct answer displays zero. A tolerated result isn't
   counted as right, wrong or out of range, and is in no table. The tolerance never changes which
   inputs are tried, or how many digits the reference is asked for.
7. **Listed inputs.** Every number in a file of inputs, outside its comments, is checked, or the
   file is refused.
8. **What a search generates.** Its inputs stay inside the range and can be keyed in: they fit the
   calculator's digits, and are zero or within its exponents. None has the value of a listed one,
   or of another generated one, so a listed 70e-1 rules out 7, but 7.04 never does. A search gives
   fewer than `--count` only when no such input is left, apart from those with a digit below the
   place of 1e-99999 or, without `--min-exponent`, below the cutoff near zero. That cutoff is twice
   `--digits` places below the ones, or below the first digit of `--from` or `--to`, whichever of
   the three is lowest. An end that is zero counts as 1.
9. **Counting failures.** A run in which a calculator's failure was counted never exits with 0, and
   no failure is counted twice. A failure counts at once if no question was open, and otherwise only
   when a fresh copy answers that question, even with `error`. So it doesn't count if that copy
   fails or quits too, or the run is cut short first. Dying by a signal is a failure, but exiting
   with code 0 isn't, even partway through a line.
10. **Processes.** No helper process outlives the run.
11. **Interrupting.** A run that gets SIGINT, SIGTERM or SIGHUP never loses what it has found,
    however long the report takes to write or to be read, and whichever of those signals follow.
12. **Suspending.** Suspending a run never changes the report, with one exception: a reply that
    comes during the pause is accepted, even after `--timeout`. The helpers run on, and the program
    can't tell when their replies came.

## Other rules
### Verdicts and the report
- The reference is first asked for five digits more than the display's, and then for twice as many
  each time. The last question is at exactly `--max-digits`.
- Units are counted between displayed numbers, after any underflow or overflow to the largest. Ties
  go by the answer and the bounds as they were sent. At ten digits, a correct zero has the last
  place of 0.000000000.
- A calculator's `error` has no sign, so an answer that overflows to `error` is right even if the
  bounds overflow with the other sign.
- A number that `--places` rounds to zero hasn't underflowed, so it isn't out of range.
- A number of over 80 characters sticks out of its column, and doesn't widen it.
- With helpers that always answer alike, the same options give the same report, whatever `--copies`
  is. The exceptions depend on timing: the count of the calculator's failures, with the exit code
  that follows from it, and a bad reply with a tag in the part that's quoted.

### Inputs
- In a file of inputs, CR, LF and CR LF each end one line, also when a bad line's number is given.
- A search begins with the range's ends, 0, 1 and -1. After that, about half of its picks are near
  the worst errors. A correctly rounded answer that's outside its bounds draws picks too, behind
  those that are wrong or tolerated. One that's out of range draws none, nor does a false or missing
  `error`.
- While a search closes in on overflow or underflow, each takes about an eighth of the inputs, which
  count toward `--count`. It goes by the last bounds of any right, tolerated, wrong or undecided
  input in the range, listed ones too, where those are both on one side.
- Where inputs that show neither side lie between the two sides, the search looks around and among
  them. After 64 picks that teach it nothing, it turns to another crossing if it has seen one, up to
  8 crossings.

### Helpers and signals
- Helpers start when they're first needed. If one can't be started partway through a run, what was
  found is still reported.
- A reply counts only once its LF arrives, and may have up to 65,536 bytes, including that.
- Only time spent waiting on an open question counts toward `--timeout`, and that includes a new
  helper's time to start up. A pause of this program counts as 1ms, though one of up to 40ms may
  pass for waiting and count in full. A start that times out, as it can in a pause, is tried once
  more. At the end, helpers get a second to exit after their input closes, and another after
  SIGTERM.
- After its report, an interrupted run ends by the first signal that it got. A signal that was
  ignored at the start stays ignored. SIGQUIT and SIGKILL end a run at once, with no report.
