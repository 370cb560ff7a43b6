// What `redact` writes.
import server/scenarios { CommandResult, run_command, write_file }
import ../capture { Capture }
import ../counters { Revision }
import ../main { contents, with_samples }
import ../samples
import ../wire
import ./show { slow_partial_plan }

const stand_ins: List<(Text, Text)> = [
  ("customers", "table_0"),
  ("country", "column_1"),
  ("NZ", "value_2"),
  ("city", "column_3"),
  ("Wellington", "value_4"),
  ("local_orders", "subplan_7"),
  ("orders", "table_5"),
  ("by_customer", "index_6"),
  ("price", "column_9"),
  ("refunds", "table_10"),
  ("order_id", "column_11"),
  ("fraud_score", "function_12"),
]

test "a redacted copy has no private name, and shows the same plan and figures" with scenarios {
  with_samples([:slow_partial], () => {
    expect run_command("redact slow_partial -o safe") == CommandResult {}
    var expected: Text = slow_partial_plan
    for (private, stand_in) in stand_ins {
      expect contents("slow_partial").contains(private) and not contents("safe").contains(private)
      expected = expected.replace(private, stand_in)
    }

    expect run_command("show safe") == CommandResult { stdout: expected }
  })
}

const stopped_partial_redacted_plan = """
  4 steps, 3 workers, revision 1 (running totals)
  No section from worker 1: >= marks a lower bound, and ~ could go either way.
  Stopped early, so its times are those so far.

   Total ms     Own ms      Rows  Execs  Rows/exec  Estimate  Step
  >=600.800      0.100         0      0          -        20  #3 Hash join
  >=600.400    >=0.400   >=3,000    >=1   ~3,000.0        10  ├─ #1 Filter [column_1, 'value_2']  ! ~300x too low (unconfirmed)
  >=600.000  >=600.000  >=30,000    >=1  ~30,000.0        10  │  └─ #0 Scan [table_0]  !! ~3,000x too low (unconfirmed)
      0.300      0.300        40      1       40.0    50,000  └─ #2 Scan [table_3]

  !! is an earliest bad estimate, and ! is one that has another beneath it.

  Time over all workers: >=600.800 ms
     Own ms   Share  Slowest steps (unconfirmed)
  >=600.000  ~99.8%  #0 Scan [table_0]
    >=0.400   ~0.0%  #1 Filter [column_1, 'value_2']
      0.300   ~0.0%  #2 Scan [table_3]
      0.100   ~0.0%  #3 Hash join

  """

test "a stopped query is still judged once it's redacted" with scenarios {
  with_samples([:stopped_partial_rev1], () => {
    expect run_command("redact stopped_partial_rev1 -o safe") == CommandResult {}
    expect run_command("show safe") == CommandResult { stdout: stopped_partial_redacted_plan }
  })
}

test "a redacted copy of a stopped query keeps the readings as they were stored" with scenarios {
  revision = each(Revision.all)
  with_samples([], () => {
    write_file("original", wire.encode(samples.stopped(revision)))
    expect run_command("redact original -o safe") == CommandResult {}
    expect wire.decode(contents("safe")).sections == samples.stopped(revision).sections
  })
}

test "redact --like gives shared names BEFORE's replacements, and the others new ones"
    with scenarios {
  with_samples([:slow, :stopped], () => {
    expect run_command("redact stopped --like slow -o safe") == CommandResult {}
    saved = wire.decode(contents("safe"))
    expect saved.names.map(name => name.text) == ["table_13", "column_14", "value_15", "table_10"]
    expect wire.encode(Capture { ..saved, names: samples.stopped(:increments).names })
      == contents("stopped")

    expect run_command("redact slow -o plain") == CommandResult {}
    expect run_command("redact slow --like slow -o same") == CommandResult {}
    expect contents("same") == contents("plain")
  })
}

const redacted_pair_compared = """
  Before: 11 steps, 4 workers, revision 2 (increments)
  After: 11 steps, 4 workers, revision 1 (running totals)
  After: No section from worker 2: >= marks a lower bound, and ~ could go either way.

  Time over all workers: 463.920 ms before, >=1,210.200 ms after, change >=+746.280 ms
   Change ms  Before ms   After ms  Execs before  Execs after  Was  Now  Step (unconfirmed)
  >=+768.081     29.219  >=797.300            59      >=1,630   #2   #2  Index scan [table_5, index_6]
     +21.743      0.557     22.300             1            1   #5   #5  Materialize [subplan_7]
     +14.235      0.365     14.600             1            1   #4   #4  Gather
    >=+9.921      0.379   >=10.300             3          >=2   #3   #3  Nested loop
    >=-8.800     26.800   >=18.000             3          >=2   #1   #1  Filter [column_1, 'value_2', column_3, 'value_17'] (values differ)
   >=-58.900    180.500  >=121.600             3          >=2   #0   #0  Scan [table_0]

  After: Earliest estimates that are off by 10x or more:
    #1 Filter [column_1, 'value_2', column_3, 'value_17']: ~40x too low (unconfirmed); before: not flagged
    #7 Scan [table_10]: 41x too high; before: 41x too high

  After: Later ones, which may have inherited the mistake:
    #3 Nested loop: ~41x too low (unconfirmed), after #1; before: not flagged
    #4 Gather: 40x too low (unconfirmed), after #1; before: not flagged
    #5 Materialize [subplan_7]: 40x too low (unconfirmed), after #1; before: not flagged

  """

test "copies made with --like can be compared, across revisions and without a worker"
    with scenarios {
  with_samples([:fast, :slow_partial_rev1], () => {
    expect run_command("redact fast -o before") == CommandResult {}
    expect run_command("redact slow_partial_rev1 --like fast -o after") == CommandResult {}
    expect run_command("compare before after") == CommandResult { stdout: redacted_pair_compared }
  })
}
