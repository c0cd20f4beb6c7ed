# Notes

## Open questions
- **Is a reply on time if it comes during a pause, but after `--timeout`?** Helpers run on while
  this program is suspended, and it can't tell when their replies came. A pause must blame neither
  helper, so such a reply is accepted, though a run with no pause would have called it late. That
  helper's extra time is the one known exception to rule 12.

## Rules that must always hold
1. A result is called wrong only when both reference bounds display alike, and the calculator shows
   something else. It's called right only when they both display what it shows. Either verdict holds
   for every value between the bounds, overflow and underflow included.
2. No digit is lost or invented: numbers are read, rounded, compared and printed as exact decimals.
3. More digits are asked for only while the bounds display differently or overflow with opposite
   signs, and never beyond the limit. A case that's still in doubt there is listed as undecided.
4. Every reply stays paired with the input that caused it, even if a helper crashes, hangs or
   talks out of turn.
5. Every input that was tried is counted once in the report, and the worst errors come first. Every
   wrong result belongs to exactly one of the two tables.
6. Generated inputs stay inside the range and can be keyed in: they fit the calculator's digits, and
   are zero or within its exponents. None has the value of a listed one, or of another generated
   one. A search ends early only when no such input is left, apart from those with a digit below the
   place of 1e-99999 or, without `--min-exponent`, below the cutoff near zero.
7. No helper process outlives the run.
8. A run in which a calculator's failure was counted never exits with 0, even if every result is
   right or tolerated, and no failure is counted twice.
9. Every number in a file of inputs, outside its comments, is checked, or the file is refused.
10. An error of more than `--tolerance` units is never tolerated. Nor is a false or missing `error`,
    or any error where the correct answer displays zero. A tolerated result is counted neither as
    right nor as wrong, and is in no table.
11. The tolerance never changes which inputs are tried, or how many digits the reference is asked
    for.
12. Interrupting a run never loses what it has found, and suspending it never changes the report.
13. An input for which the reference gave bounds is never counted as refused by both.

## Other rules
- The reference is first asked for five digits more than the display's, and then for twice as many
  each time. The last question is at exactly `--max-digits`.
- An error's unit is the correct answer's last place, and the count is rounded up, so 9.97 for 10.0
  is 1 unit. A correct zero has the last place of 0.000000000, at ten digits.
- Units are counted between displayed numbers, after any underflow or overflow to the largest. Ties
  go by the answer and the bounds as they were sent.
- A calculator's `error` has no sign, so an answer that overflows to `error` is right even if the
  bounds overflow with the other sign.
- A number that `--places` rounds to zero hasn't underflowed, so it isn't out of range.
- A plainly bad answer stays undecided while its bounds display differently. The report shows it
  beside both displayed bounds. So does one that's within the tolerance of both.
- Where the correct answer isn't zero, the tolerance goes by units alone. So a zero, a wrong sign or
  a near miss of the largest number can be tolerated. A tolerated result isn't out of range.
- A helper's command is split into words by a shell's quoting rules, but no shell runs it.
- Helpers start when they're first needed, and that time counts toward the first `--timeout`. A
  helper with no open question has no time limit, and time that this program spends on other work
  doesn't count. Once a helper is told to stop, nothing that it says is used.
- A pause of this program counts as 1ms toward `--timeout`. One of under 40ms may pass for ordinary
  waiting, and count in full. A start that times out, as it can in a pause, is tried once more.
- Each process has one question at a time. If it fails after answering others, the question goes to
  a fresh copy. Every failure gets a line on standard error.
- A calculator's failure isn't counted if the fresh copy fails too, in any way, or hasn't answered
  when the run is cut short. `error` is an answer. Once the helpers' input is closed at the end,
  nothing that they do is counted.
- A calculator's crash by a signal is a failure, between questions too. Writing part of a line and
  then exiting with code 0 isn't counted.
- A reply counts only once its LF arrives, and may have up to 65,536 bytes, including that.
- At the end, helpers get a second to exit after their input closes, and another after SIGTERM.
- If a helper can't be started partway through a run, what was found is reported, and the exit code
  is 2.
- SIGINT, SIGTERM and SIGHUP print the report so far, however long it takes to write or to be read,
  and the program then ends by that signal. More of them, such as a second Ctrl-C, change nothing.
  Nor does one that was ignored at the start. SIGQUIT and SIGKILL end it at once, with no report.
- In a file of inputs, CR, LF and CR LF each end one line, also when a bad line's number is given.
  Blank lines are skipped and `#` begins a comment. Its numbers are checked first, unrounded, even
  if they repeat, and don't count toward `--count`.
- A search begins with the range's ends, 0, 1 and -1. After that, about half of its picks are near
  the worst errors. A pick that's used or out of range is made again. It ends early only if every
  input in the range has been tried.
- A correctly rounded answer that's outside its bounds still steers the search, behind those that
  are wrong or tolerated. One that's out of range draws no picks to its neighbors, nor does an error
  with no units.
- While a search closes in on overflow or underflow, each takes about an eighth of the inputs, which
  count toward `--count`. It goes by the last bounds of any right, tolerated, wrong or undecided
  input in the range, listed ones too, where those are both on one side.
- A correct zero is on neither side of underflow, so a search looks for where nonzero answers begin.
- Where inputs that show neither side lie between the two sides, the search looks around and among
  them. After 64 picks that teach it nothing, it turns to another crossing if it has seen one, up to
  8 crossings.
- A search skips each listed value, however it's spelled, and that doesn't use up `--count`. So 7,
  7.0 and 70e-1 are one value, as are 0 and -0. A listed 7.04 doesn't rule out 7, even at one digit.
- Without `--min-exponent`, there's a cutoff near zero. No generated digit is more than twice
  `--digits` places below the first digit of the end that's nearer to zero, or below the ones if
  that's lower. An end that is zero counts as 1. The ends here are `--from` and `--to`, whatever
  `--max-exponent` is.
- In the report, a number of over 80 characters sticks out of its column, and doesn't widen it.
- With helpers that always answer alike, the same options give the same report, whatever `--copies`
  is. The exceptions depend on timing: the count of the calculator's failures, with the exit code
  that follows from it, and a bad reply with a tag in the part that's quoted.
