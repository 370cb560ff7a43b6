# The capture format

A file is the four bytes `QPLN` and then sections: `H`, `N` and `P` in that order, and one `W` for
each worker that reported, in any order. A *number* is an unsigned LEB128 below 2^63, and a *list*
is a number that counts its items, followed by the items. Names, steps and workers are numbered
from 0.

A section is its letter, a list of bytes that is its body, and the CRC-32 (as in zlib,
little-endian) of both.

| Section | Body |
|-|-|
| `H`, header | The revision, as a number: 1 or 2 |
| `N`, names | A list of: a kind, as a number, and a list of UTF-8 bytes. No two are the same |
| `P`, plan | A list of steps |
| `W`, worker | The worker's number, and a list of: a step's number and a list of readings |

**Names.** The kinds are 0 built-in, 1 table, 2 index, 3 column, 4 value, 5 function and 6 subplan.
A built-in name is the vendor's own, such as `sum`. All the others are private.

**Steps.** A step is its operator and its estimate, as numbers, and three lists of numbers: its
names, its inputs, and the workers that were given it (at least one, in rising order).

- The operators are 1 scan, 2 index scan, 3 filter, 4 hash join, 5 merge join, 6 nested loop,
  7 aggregate, 8 sort, 9 limit, 10 materialize, 11 append and 12 gather.
- The estimate is the rows expected from one execution by one worker, allowing for any limit above
  that stops it early.
- Inputs come before the step that reads them. The last step is the root, and every other step is
  read at least once. One that's read more than once is shared.

**Readings.** A reading is three numbers: rows, executions, and microseconds spent in the step
itself, without its inputs. Executions are counted as they end, so a stopped query can leave rows
with no executions. A worker takes any number of readings of a step, oldest first.

- In revision 1 each is a running total. None of its numbers goes down, and the last reading counts.
- In revision 2 each is the increment since the one before, and they're added up.

A worker lists a step at most once, and only if it was given it. A step that it leaves out is one
that it never started. Each step's counters, and the time of all the steps, add up to less than 2^63.
