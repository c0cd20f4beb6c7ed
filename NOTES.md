# Notes

## Rules that must always hold
1. A result is called wrong only when both reference bounds round to the same answer, and the
   calculator shows a different one. It's called right only when they both round to what it shows.
2. No digit is lost or invented: numbers are read, rounded, compared and printed as exact decimals.
3. More digits are asked for only while the bounds round differently, and never beyond the limit.
   A case that's still in doubt at the limit is listed as undecided.
4. Every reply stays paired with the input that caused it, even if a helper crashes, hangs or
   talks out of turn.
5. Every input that was tried is counted once in the report, and the worst errors come first.
6. Generated inputs stay inside the range, fit the calculator's digits and never repeat.
7. No helper process outlives the run.
