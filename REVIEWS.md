# Reviews

## 2027-01-08, at df41090

One bug was found. Below, a reading is (rows, executions, microseconds), in revision 2.

### What was tried
- 4,000 drawn pairs of captures against a model written apart from the program: `show`'s figures and
  verdicts, and `compare`'s lines, verdicts and `--min-ms`. They had shared steps, ties, missing and
  stopped workers, both revisions and huge numbers. A quarter were also redacted with `--like`.
- 6,000 captures with a changed section and a good checksum, and the sample cut at every byte.
- Names that are empty, cut inside a character, hold control codes or imitate a verdict.
- Odd values of `--min-ms`, links, pipes, odd file names, a full standard output, and four `redact`s
  at once to one file.
- Plans with 300,000 steps, names, readings or workers. No command took over 4 seconds.

### Bug: `compare` can show a stopped query as faster, and not say that it was stopped
**Input.** In both captures, #0 is a scan of `orders` and #1, the root, sorts it. Each has an
estimate of 1,000, and only worker 0. AFTER was stopped five seconds into its sort.

| Capture | #0 | #1 |
|-|-|-|
| BEFORE | (1000, 1, 1000) | (1000, 1, 9000000) |
| AFTER | (1000, 1, 1000) | (0, 0, 5000000) |

**Right answer.** `compare BEFORE AFTER` has the line `After: Stopped early, so its times are those
so far.` README.md promises that a capture that was stopped early "says so". This one shows it: its
root ran for five seconds, no execution of it ended, and no worker is missing.

**What it did.** It printed `change -4,000.000 ms`, with no such line and no mark. The only hint is
a 0 under `Execs after`. A nested loop that was stopped before its first match went the same way.

The ticket for `compare` asked for that line only where there's an unfinished execution, and an
earlier one says that time without rows adds none. So this breaks README.md's promise, and not a
ticket's. The count of 0 executions is right.

### For the owner to decide
Each of these is as the documents say, but could hurt a user.

1. **Should a step be called too high while a worker is stuck in it with no rows yet?** With an
   estimate of 1,000, worker 0 at (5, 1, 1000) and worker 1 at (0, 0, 9000000), it's `200x too
   high`, unmarked. Worker 1 might still have given the rows.
2. **Should rows that come after a worker's last finished execution count as an unfinished one?**
   With an estimate of 1,000, the readings (5, 1, 1000) and then (50, 0, 1000) are `18x too high`,
   and `compare` doesn't say `Stopped early`. With an estimate of 10, (10, 1, 1000) and then
   (10, 0, 1000) are `2x too low` at `--factor 2`. README.md says that such an execution can't be
   seen, but here the last reading shows it. Rules 2 and 9 in NOTES.md read as if they covered it.
3. **Should one runaway worker be found when the others did as expected?** With an estimate of 10,
   worker 0 at (10000, 1000, 1000) and worker 1 at (50000, 0, 9000000), it says `No estimate is off
   by 10x or more.` The average hides an unfinished execution that gave 5,000 times the estimate.
4. **Should values break ties in pairing?** Take two scans of `orders`, for `'open'` (1 ms) and
   `'closed'` (900 ms). If AFTER only numbers them the other way round, `compare` lists `+899.000`
   and `-899.000`, both with `(values differ)`, though nothing changed.
5. **Should `compare` warn of redacted copies that may not agree?** A scan of `refunds` and one of
   `customers`, with the same counters, give `No step changed.` once they're redacted separately, or
   each like a third capture. Giving `--like` the redacted BEFORE by mistake is accepted too, and
   then the sample's steps with private names don't pair.
6. **Should `--min-ms` shorten a table when a worker is missing?** This is NOTES.md's open question.
   Comparing `sample --joins 50` with the same `--without-worker 3` lists all 88 steps, even at
   `--min-ms 1000000`.

Two gaps that the owner has already settled are as described. A private name that's marked as
built-in survives `redact`. A crafted capture of 1 MB made `show` print 776 MB, in 15 s and 1.5 GB.

## 2027-01-08, at 849201d

A second review, of what the first left out. No new bug was found. The bug above is still there.

### What was tried
- Every Unicode character in a name. No control code, line separator or direction mark got through.
- 500 drawn captures. Changing the private names, even to ones like `table_1`, or redacting twice
  gave the same copy, byte for byte. Reordering the pool, the workers' sections and the steps in
  them changed nothing in `show` or `compare`.
- Shapes that could be slow, 100,000 or more of each: values on one step of a wide plan, steps that
  differ only in the order of their names or inputs, long names that differ only in the middle, uses
  of one 10 MB name, and workers with widely spaced numbers. No command took over 2 seconds.
- A capture that was being rewritten during 1,000 `show`s. Each printed one version or refused it.
- A capture twice in one file, padded, or with its line ends converted. All were refused. So was a
  5 GB file that isn't a capture, but only after 11 seconds and 5 GB of memory.
- `redact` onto either of its inputs, past a limit on file size, and killed while writing. No file
  was harmed. A kill leaves a hidden part of the redacted copy, which the next try removes.
- Edges of `--factor`, `--like` and `sample`'s options, a capture with no worker's section, and a
  missing worker beneath a shared step.

### For the owner to decide
Again, each is as the documents say, but could hurt a user. The numbers go on from those above.

7. **Should a lookup that seldom matches be found?** A nested loop reads a scan of 100,000 rows,
   rightly estimated, and an index scan with an estimate of 9 and (100, 100000, 900000). The index
   scan is 9,000 times off, but isn't flagged, since less than one row counts as one. The loop, with
   an estimate of 900,000 and 100 rows, only inherits that, yet it's named as the earliest, `9,000x
   too high`. README.md gives this rule only in its list of proofs, and not under "An estimate is
   bad".
8. **Should `show` and `estimates` say that a query was stopped?** Only `compare` does. A scan with
   an estimate of 50,000 and (40, 0, 300) is shown with 1 execution of 40.0 rows and no mark, and
   `estimates` prints just `No estimate is off by 10x or more.` Nothing says why, or that the times
   are those so far. `sample --stopped` has such a step, #2.
9. **Should `compare` name a later bad estimate that's new?** In both captures a small scan is `10x
   too high`. The join above it was right in BEFORE, but in AFTER it's 10,000x too low and takes
   900 ms instead of 1. `compare` lists the time, but its only verdict is the scan's, `10x too high;
   before: 10x too high`, which reads as if no estimate got worse.
10. **Should `not flagged` be unconfirmed where the partner was stopped?** With the scan of question
    8 as BEFORE, and (40, 1, 300) as AFTER, it prints `1,250x too high; before: not flagged`. The
    mistake looks new, though the estimate and the rows are the same. The report's top does say that
    BEFORE was stopped.
11. **Should a worker's section be tied to its run?** Take the usual sample up to the end of its
    first worker's section, and the other three sections from `sample --fast`. That's accepted, with
    an unmarked total of 860.940 ms and #1 `14x too low`, which is true of neither run. The format
    has nothing to tell this by.
