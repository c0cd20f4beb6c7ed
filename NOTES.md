# Notes

## Open questions
- **Should a display have a range of exponents?** The spec gives none. So a result that underflows
  to 0 is called wrong, unless `--places` hides it, and an overflow `error` is listed as unchecked.
- **Is it a failure to write part of a line and then exit with code 0?** Nothing is heard until its
  newline arrives, so that copy is taken to have merely exited, and isn't counted.

## Rules that must always hold
1. A result is called wrong only when both reference bounds round to the same answer, and the
   calculator shows a different one. It's called right only when they both round to what it shows.
2. No digit is lost or invented: numbers are read, rounded, compared and printed as exact decimals.
3. More digits are asked for only while the bounds round differently, and never beyond the limit.
   A case that's still in doubt at the limit is listed as undecided.
4. Every reply stays paired with the input that caused it, even if a helper crashes, hangs or
   talks out of turn.
5. Every input that was tried is counted once in the report, and the worst errors come first.
6. Generated inputs stay inside the range and fit the calculator's digits. None has the value of a
   listed one, or of another generated one.
7. No helper process outlives the run.
8. A run in which a calculator's failure was counted never exits with 0, and no failure is counted
   twice.
9. Every number in a file of inputs, outside its comments, is checked, or the file is refused.

## Other rules
- The reference is first asked for five digits more than the display's, and then for twice as many
  each time. The last question is at exactly `--max-digits`.
- An error's unit is the correct answer's last place, and the count is rounded up, so 9.97 for 10.0
  is 1 unit. A correct zero has the last place of 0.000000000, at ten digits.
- A plainly bad answer stays undecided while its bounds round differently. The report shows it
  beside both rounded bounds.
- A helper's command is split into words by a shell's quoting rules, but no shell runs it.
- Helpers start when they're first needed, and that time counts toward the first `--timeout`. A
  helper with no open question has no time limit, and time that this program spends on other work
  doesn't count. Once a helper is told to stop, nothing that it says is used.
- Each process has one question at a time. If it fails after answering others, the question goes to
  a fresh copy. Every failure gets a line on standard error.
- A calculator's failure isn't counted if the fresh copy fails too, in any way, or hasn't answered
  when the run is cut short. `error` is an answer. Once the helpers' input is closed at the end,
  nothing that they do is counted.
- A reply counts only once its LF arrives, and may have up to 65,536 bytes, including that.
- At the end, helpers get a second to exit after their input closes, and another after SIGTERM.
- If a helper can't be started partway through a run, what was found is reported, and the exit code
  is 2.
- SIGINT, SIGTERM and SIGHUP print the report so far, and the program then ends by that signal.
- In a file of inputs, CR, LF and CR LF each end one line, also when a bad line's number is given.
  Blank lines are skipped and `#` begins a comment. Its numbers are checked first, unrounded, even
  if they repeat, and don't count toward `--count`.
- A search begins with the range's ends, 0, 1 and -1. After that, about half of its picks are near
  the worst errors. A pick that's used or out of range is made again. It ends early only if every
  input in the range has been tried.
- A correctly rounded answer that's outside its bounds still steers the search, behind those that
  are wrong.
- A search skips each listed value, however it's spelled, and that doesn't use up `--count`. So 7,
  7.0 and 70e-1 are one value, as are 0 and -0. A listed 7.04 doesn't rule out 7, even at one digit.
- No generated digit is more than twice `--digits` places below the first digit of the end that's
  nearer to zero, or below the ones if that's lower. An end that is zero counts as 1. Nor is any
  below the place of 1e-99999.
- In the report, a number of over 80 characters sticks out of its column, and doesn't widen it.
- With helpers that always answer alike, the same options give the same report, whatever `--copies`
  is. The exceptions depend on timing: the count of the calculator's failures, with the exit code
  that follows from it, and a bad reply with a tag in the part that's quoted.
