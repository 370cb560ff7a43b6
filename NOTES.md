# Notes

## Open questions
None.

## Rules that must always hold
1. A shared step's work is counted exactly once in the totals.
2. An estimate is compared with its step's rows per execution. So one that's right for each
   execution is never blamed, however often the step runs. A lookup that's estimated at two rows or
   more, and seldom matches, is found unless it was interrupted.
3. If a worker's section is missing, every figure, change, ranking and verdict that it could alter
   is marked, and `>=` and `<=` are never on the wrong side of the truth.
4. The same run gives the same figures, whether it was stored as running totals or as increments.
5. A step is only named as the start of a bad estimate if nothing beneath it is badly wrong.
6. A redacted copy gives away no private name, and has the same plan and figures as the original. A
   pair redacted with `--like` compares just as the originals do, but for the names.
7. A damaged capture is refused and not misread, and no file is ever overwritten.
8. Every report says that a query was stopped early exactly when it has an interrupted step, and
   such a step is never called too high. A step that gave far more rows than estimated is found even
   if it never finished, and is never blamed because many workers each left an execution unfinished.
9. A reader can always tell where each printed name ends, so none passes for two names or for a
   verdict.
10. In a comparison, every step of each capture counts exactly once, so the listed changes and the
    sum of those left out add up to the change in total time.
11. `compare` names every bad estimate that `estimates` finds in AFTER.

## Other rules

### Reading captures
- A damaged worker's section refuses the whole file, even if it has only lost its last byte. But a
  file that ends exactly between two workers' sections, or just after the plan, can't be told from
  one whose other workers never reported, so it's read with lower bounds.
- A number that's padded to more than ten bytes is refused as too large.
- FORMAT.md's limit of 2^63 is on the stored counters. Unfinished executions may take a step's
  printed count past it.
- `compare` and `redact --like` check all of BEFORE before they read AFTER. If either is refused,
  the error names it, the exit code is `show`'s, and nothing is printed or written.

### Verdicts
- Only the workers that reported count. So if one is missing, a step can still be called too high,
  unconfirmed, and `Stopped early` may be absent.
- A step with no executions, finished or not, isn't judged. Its rows per execution are shown as `-`,
  or as `?` if a missing worker may have run it.
- Of the earliest bad estimates beneath it, a later one names the one found through its first input
  that has any.

### Printing
- A shared step's first reader is its lowest-numbered one, which pays for it even if that reader
  never ran.
- Printed averages, shares and factors are rounded down.
- Among the slowest steps, ties go to the lower number, and steps that took no time are left out. If
  a worker is missing, they're ranked by their lower bounds.
- A printed name is cut after 128 bytes, and its control characters are replaced. Quoting goes by
  what's left, and the `…` that marks a cut is inside any quotes. Characters that only look like a
  comma, a bracket or a quote cause no quoting.
- The tree is indented to 40 levels. Deeper lines give their depth as a number.
- A report's size isn't limited.

### Comparing
- Pairing goes by a name's kind and whole text, even where two names print the same. It ignores how
  many values a step has, and where they stand among its other names.
- Without `--min-ms`, an unpaired step is listed even if it took no time. Equal changes go by
  AFTER's numbers, and then come the steps that are only in BEFORE, by theirs.
- `--min-ms` is for `compare` alone, and takes a whole number from 0 to 2^63 - 1. It goes by time
  alone, so it leaves out, and counts, a pair that changed only in its executions. Pairs that didn't
  change at all aren't counted.
- If `--min-ms` leaves out every line, the `Left out` sentence replaces the table.
  `No step changed.` is printed only if there was no line to leave out.
- A partner's verdict has no `, after #1` even if its bad estimate was a later one, since that
  number would be BEFORE's on a line of AFTER's.
- The sentence that no estimate is off begins with `After: `, as the heading does.

### Redacting
- With `--like`, a private name that BEFORE also has gets the replacement that plain `redact BEFORE`
  gives it. Any other is numbered by its place in AFTER's pool plus the size of BEFORE's pool.

### Samples
- Any two of `--joins`, `--stopped` and `--fast` are a wrong option together.
- `sample --fast` is the usual sample with `Napier` for `Wellington`, and these divided by 40 for
  each worker, rounded down: the rows of #1 to #5, the times of #2 to #5, and the executions of #2.
