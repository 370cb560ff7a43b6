// These tests run the real main on a simulated machine.
import server/scenarios {
  CommandResult, check_all_or_nothing, check_concurrent, read_file_bytes, run_command,
  start_command, write_file,
}
import ./capture { Section }
import ./counters { Counters }
import ./names { Name }
import ./plan { Plan, Step }

// The files that tests start from, each with the options that `sample` makes it with.
table Sample           | options: Str {
  slow                 | ""
  slow_partial         | "--without-worker 2"
  fast                 | "--fast"
  fast_rev1            | "--fast --revision 1"
  stopped              | "--stopped"
  stopped_partial      | "--stopped --without-worker 1"
  stopped_partial_rev1 | "--stopped --without-worker 1 --revision 1"
  leader_only          | "--stopped --without-worker 1 --without-worker 2 --revision 1"
}

// Runs `scene` on a machine that has each of these samples, in a file of its name.
fn with_samples(files: [Sample], scene: fn()) {
  scenarios.run(main, autostart: false, () => {
    for file in files {
      expect run_command("sample -o {file.name} {file.options}") == CommandResult {}
    }

    scene()
  })
}

fn refusal(exit_code: u8, message: Str) -> CommandResult {
  CommandResult { exit_code, stderr: "planread: {message}\n" }
}

fn contents(name: Str) -> List<u8> { read_file_bytes(name) else panic("the file should exist") }

test "sample writes the revision and the workers that were asked for" with scenarios {
  with_samples([:slow], () => {
    expect run_command("sample -o new --revision 1 --without-worker 3 --without-worker 0")
      == CommandResult {}
    expect wire.decode(contents("new")).revision == :running_totals
    expect wire.decode(contents("new")).missing_workers() == [0, 3]
    expect wire.decode(contents("slow")).revision == :increments
    expect wire.decode(contents("slow")).missing_workers().is_empty()
  })
}

// Each worker's number, and the rows, executions and microseconds that its readings come to.
fn stored_work(saved: Capture, id: Size) -> List<(Int, Int, Int, Int)> {
  saved.plan.steps[id].workers.map(worker => {
    total = saved.revision.total(saved.sections[worker].readings[id])
    (worker, total.rows, total.executions, total.micros)
  })
}

test "sample --stopped writes a stopped query, in either revision" with scenarios {
  revision = each(Revision.all)
  with_samples([], () => {
    command = "sample --stopped --revision {revision.number}"
    expect run_command("{command} -o new") == CommandResult {}
    saved = wire.decode(contents("new"))
    expect saved.revision == revision
    expect saved.names.map(name => "{name.kind.name} {name.text}")
      == ["table orders, old", "column name", "value O'Brien", "table refunds"]
    expect saved.plan.steps == [
      Step { operator: :scan, estimate: 10, names: [0], workers: [1, 2] },
      Step { operator: :filter, estimate: 10, names: [1, 2], inputs: [0], workers: [1, 2] },
      Step { operator: :scan, estimate: 50_000, names: [3] },
      Step { operator: :hash_join, estimate: 20, inputs: [1, 2] },
    ]
    expect stored_work(saved, 0) == [(1, 50_000, 0, 900_000), (2, 30_000, 0, 600_000)]
    expect stored_work(saved, 1) == [(1, 5000, 1, 600), (2, 3000, 0, 400)]
    expect stored_work(saved, 2) == [(0, 40, 0, 300)]
    expect stored_work(saved, 3) == [(0, 0, 0, 100)]

    expect run_command("{command} -o lost --without-worker 1") == CommandResult {}
    expect wire.decode(contents("lost")).missing_workers() == [1]
  })
}

test "sample --fast writes the usual query with less work, in either revision" with scenarios {
  revision = each(Revision.all)
  with_samples([:slow], () => {
    command = "sample --fast --revision {revision.number}"
    expect run_command("{command} -o new") == CommandResult {}
    (saved, usual) = (wire.decode(contents("new")), wire.decode(contents("slow")))
    expect saved.revision == revision and saved.plan.steps == usual.plan.steps
    expect saved.names.map(name => (name.kind, name.text))
      == usual.names.map(name => (name.kind, name.text.replace("Wellington", "Napier")))
    expect stored_work(saved, 1) == [(1, 20, 1, 9100), (2, 19, 1, 8800), (3, 20, 1, 8900)]
    expect stored_work(saved, 2) == [(1, 103, 20, 10_050), (2, 97, 19, 9287), (3, 105, 20, 9882)]
    expect stored_work(saved, 3) == [(1, 103, 1, 130), (2, 97, 1, 122), (3, 105, 1, 127)]
    expect stored_work(saved, 4) == [(0, 306, 1, 365)]
    expect stored_work(saved, 5) == [(0, 306, 1, 557)]
    for id in [0, 6, 7, 8, 9, 10] { expect stored_work(saved, id) == stored_work(usual, id) }

    expect run_command("{command} -o lost --without-worker 1") == CommandResult {}
    expect wire.decode(contents("lost")).missing_workers() == [1]
  })
}

test "a seed chooses a random sample" with scenarios {
  with_samples([], () => {
    for (name, seed) in [("a", 1), ("b", 1), ("c", 2)] {
      expect run_command("sample -o {name} --joins 5 --seed {seed}") == CommandResult {}
    }

    expect contents("a") == contents("b") and contents("a") != contents("c")
    expect wire.decode(contents("a")).plan.steps.count(step => step.operator is :hash_join) == 5
  })
}

test "a random sample has the revision that was asked for, and the same figures in both"
    with scenarios {
  with_samples([], () => {
    expect run_command("sample -o random_rev1 --joins 9 --revision 1 --without-worker 1")
      == CommandResult {}
    expect run_command("sample -o random --joins 9 --seed 0 --without-worker 1") == CommandResult {}
    (older, newer) = (run_command("show random_rev1").stdout, run_command("show random").stdout)
    expect older.lines()[0].ends_with("revision 1 (running totals)")
    expect newer.lines()[0].ends_with("revision 2 (increments)")
    expect older.lines()[1..] == newer.lines()[1..]
  })
}

test "a wrong option is refused, and nothing is written" with scenarios {
  with_samples([], () => {
    expect run_command("sample -o new --revision 3") == refusal(2, "--revision must be 1 or 2")
    expect run_command("sample -o new --seed 3") == refusal(2, "--seed needs --joins (see --help)")
    expect run_command("sample -o new --stopped --joins 2")
      == refusal(2, "--stopped can't be used with --joins (see --help)")
    for other in ["--joins 2", "--stopped"] {
      expect run_command("sample -o new --fast {other}")
        == refusal(2, "--fast can't be used with --joins or --stopped (see --help)")
    }

    expect run_command("sample -o new --stopped --without-worker 3")
      == refusal(2, "the sample has no worker 3")
    expect run_command("sample -o new --without-worker 4")
      == refusal(2, "the sample has no worker 4")
    expect read_file_bytes("new") is none
    expect run_command("--help").stdout.contains("usage")
  })
}

test "no command overwrites a file" with scenarios {
  command = each("sample", "redact slow", "redact slow_partial", "redact slow --like slow_partial")
  with_samples([:slow, :slow_partial], () => {
    before = contents("slow_partial")
    expect run_command("{command} -o slow_partial")
      == refusal(3, "\"slow_partial\": it already exists")
    expect contents("slow_partial") == before
  })
}

table Concurrent | arguments: Str {
  sample_new     | "sample -o new"
  sample_old     | "sample -o new --revision 1"
  redact         | "redact slow -o new"
  show           | "show new"
}

test "two commands at once act as if one ran after the other" (
  first: Concurrent,
  second: Concurrent,
) with scenarios {
  with_samples([:slow], () => check_concurrent(first.arguments, second.arguments))
}

const slow_plan = """
  11 steps, 4 workers, revision 2 (increments)

   Total ms     Own ms     Rows  Execs  Rows/exec  Estimate  Step
  1,654.300      2.400      130      1      130.0        80  #10 Sort [fraud_score]
  1,651.900      0.900      130      1      130.0        80  └─ #9 Nested loop [price]
  1,431.300      3.100        1      1        1.0         1     ├─ #6 Aggregate [avg, price]
  1,428.200     22.300   12,240      1   12,240.0       300     │  └─ #5 Materialize [local_orders] (shared, used 2 times)  ! 40x too low
  1,405.900     14.600   12,240      1   12,240.0       300     │     └─ #4 Gather  ! 40x too low
  1,391.300     15.200   12,240      3    4,080.0       100     │        └─ #3 Nested loop  ! 40x too low
    207.300     26.800    2,400      3      800.0        20     │           ├─ #1 Filter [country, 'NZ', city, 'Wellington']  !! 40x too low
    180.500    180.500  300,000      3  100,000.0   100,000     │           │  └─ #0 Scan [customers]
  1,168.800  1,168.800   12,240  2,400        5.1         5     │           └─ #2 Index scan [orders, by_customer]
    219.700    131.700      410      1      410.0       250     └─ #8 Hash join [order_id]
                                                                   ├─ #5 (shared, counted under #6)
     88.000     88.000    1,200      1    1,200.0    50,000        └─ #7 Scan [refunds]  !! 41x too high

  !! is an earliest bad estimate, and ! is one that has another beneath it.

  Time over all workers: 1,654.300 ms
     Own ms  Share  Slowest steps
  1,168.800  70.6%  #2 Index scan [orders, by_customer]
    180.500  10.9%  #0 Scan [customers]
    131.700   7.9%  #8 Hash join [order_id]
     88.000   5.3%  #7 Scan [refunds]
     26.800   1.6%  #1 Filter [country, 'NZ', city, 'Wellington']

  """

const slow_partial_plan = """
  11 steps, 4 workers, revision 2 (increments)
  No section from worker 2: >= marks a lower bound, and ~ could go either way.

     Total ms     Own ms       Rows    Execs   Rows/exec  Estimate  Step
  >=1,210.200      2.400        130        1       130.0        80  #10 Sort [fraud_score]
  >=1,207.800      0.900        130        1       130.0        80  └─ #9 Nested loop [price]
    >=987.200      3.100          1        1         1.0         1     ├─ #6 Aggregate [avg, price]
    >=984.100     22.300     12,240        1    12,240.0       300     │  └─ #5 Materialize [local_orders] (shared, used 2 times)  ! 40x too low (unconfirmed)
    >=961.800     14.600     12,240        1    12,240.0       300     │     └─ #4 Gather  ! 40x too low (unconfirmed)
    >=947.200   >=10.300    >=8,350      >=2    ~4,175.0       100     │        └─ #3 Nested loop  ! ~41x too low (unconfirmed)
    >=139.600   >=18.000    >=1,630      >=2      ~815.0        20     │           ├─ #1 Filter [country, 'NZ', city, 'Wellington']  !! ~40x too low (unconfirmed)
    >=121.600  >=121.600  >=200,500      >=2  ~100,250.0   100,000     │           │  └─ #0 Scan [customers]
    >=797.300  >=797.300    >=8,350  >=1,630        ~5.1         5     │           └─ #2 Index scan [orders, by_customer]
      219.700    131.700        410        1       410.0       250     └─ #8 Hash join [order_id]
                                                                          ├─ #5 (shared, counted under #6)
       88.000     88.000      1,200        1     1,200.0    50,000        └─ #7 Scan [refunds]  !! 41x too high

  !! is an earliest bad estimate, and ! is one that has another beneath it.

  Time over all workers: >=1,210.200 ms
     Own ms   Share  Slowest steps (unconfirmed)
  >=797.300  ~65.8%  #2 Index scan [orders, by_customer]
    131.700  ~10.8%  #8 Hash join [order_id]
  >=121.600  ~10.0%  #0 Scan [customers]
     88.000   ~7.2%  #7 Scan [refunds]
     22.300   ~1.8%  #5 Materialize [local_orders]

  """

test "show prints the plan, with lower bounds where a worker is missing" with scenarios {
  with_samples([:slow, :slow_partial], () => {
    expect run_command("show slow") == CommandResult { stdout: slow_plan }
    expect run_command("show slow_partial") == CommandResult { stdout: slow_partial_plan }
  })
}

test "show judges estimates by the factor that's given" with scenarios {
  with_samples([:slow], () => {
    shown = run_command("show slow --factor 41").stdout
    expect shown.contains("#7 Scan [refunds]  !! 41x too high\n") and not shown.contains("too low")
  })
}

const slow_estimates = """
  Earliest estimates that are off by 10x or more:
    #1 Filter [country, 'NZ', city, 'Wellington']: 40x too low
      rows per execution: 20 estimated, 800.0 actual; executions: 3
    #7 Scan [refunds]: 41x too high
      rows per execution: 50,000 estimated, 1,200.0 actual; executions: 1

  Later ones, which may have inherited the mistake:
    #3 Nested loop: 40x too low, after #1
    #4 Gather: 40x too low, after #1
    #5 Materialize [local_orders]: 40x too low, after #1

  """

test "estimates blames the two planted mistakes, and not the repeated lookup" with scenarios {
  with_samples([:slow], () => {
    expect run_command("estimates slow") == CommandResult { stdout: slow_estimates }
    expect run_command("estimates slow --factor 42").stdout
      == "No estimate is off by 42x or more.\n"
  })
}

test "estimates says which findings a missing worker could change" with scenarios {
  with_samples([:slow_partial], () => {
    found = run_command("estimates slow_partial").stdout
    expect found.starts_with("No section from worker 2:")
    expect found.contains("'Wellington']: ~40x too low (unconfirmed)\n")
    expect found.contains("20 estimated, ~815.0 actual; executions: >=2\n")
    expect found.contains("#7 Scan [refunds]: 41x too high\n")
    expect run_command("estimates slow_partial --factor 42").stdout
      .ends_with("more for the workers that reported.\n")
  })
}

const stand_ins: List<(Text, Text)> = [
  ("customers", "table_0"),
  ("country", "column_1"),
  ("NZ", "value_2"),
  ("city", "column_3"),
  ("Wellington", "value_4"),
  ("local_orders", "subplan_7"),
  ("orders", "table_5"),
  ("by_customer", "index_6"),
  ("price", "column_9"),
  ("refunds", "table_10"),
  ("order_id", "column_11"),
  ("fraud_score", "function_12"),
]

test "a redacted copy has no private name, and shows the same plan and figures" with scenarios {
  with_samples([:slow_partial], () => {
    expect run_command("redact slow_partial -o safe") == CommandResult {}
    var expected: Text = slow_partial_plan
    for (private, stand_in) in stand_ins {
      expect contents("slow_partial").contains(private) and not contents("safe").contains(private)
      expected = expected.replace(private, stand_in)
    }

    expect run_command("show safe") == CommandResult { stdout: expected }
  })
}

const stopped_plan = """
  4 steps, 3 workers, revision 2 (increments)
  Stopped early, so its times are those so far.

   Total ms     Own ms    Rows  Execs  Rows/exec  Estimate  Step
  1,501.400      0.100       0      0          -        20  #3 Hash join
  1,501.000      1.000   8,000      2    4,000.0        10  ├─ #1 Filter [name, 'O''Brien']  ! 400x too low
  1,500.000  1,500.000  80,000      2   40,000.0        10  │  └─ #0 Scan ["orders, old"]  !! 4,000x too low
      0.300      0.300      40      1       40.0    50,000  └─ #2 Scan [refunds]

  !! is an earliest bad estimate, and ! is one that has another beneath it.

  Time over all workers: 1,501.400 ms
     Own ms  Share  Slowest steps
  1,500.000  99.9%  #0 Scan ["orders, old"]
      1.000   0.0%  #1 Filter [name, 'O''Brien']
      0.300   0.0%  #2 Scan [refunds]
      0.100   0.0%  #3 Hash join

  """

const stopped_estimates = """
  Stopped early, so its times are those so far.
  Earliest estimates that are off by 10x or more:
    #0 Scan ["orders, old"]: 4,000x too low
      rows per execution: 10 estimated, 40,000.0 actual; executions: 2

  Later ones, which may have inherited the mistake:
    #1 Filter [name, 'O''Brien']: 400x too low, after #0

  """

test "both reports count a stopped query's unfinished executions, and quote its names"
    with scenarios {
  with_samples([:stopped], () => {
    expect run_command("show stopped") == CommandResult { stdout: stopped_plan }
    expect run_command("estimates stopped") == CommandResult { stdout: stopped_estimates }
  })
}

const stopped_partial_estimates = """
  No section from worker 1: >= marks a lower bound, and ~ could go either way.
  Stopped early, so its times are those so far.
  Earliest estimates that are off by 10x or more:
    #0 Scan ["orders, old"]: ~3,000x too low (unconfirmed)
      rows per execution: 10 estimated, ~30,000.0 actual; executions: >=1

  Later ones, which may have inherited the mistake:
    #1 Filter [name, 'O''Brien']: ~300x too low (unconfirmed), after #0

  """

const stopped_redacted_plan = """
  4 steps, 3 workers, revision 1 (running totals)
  No section from worker 1: >= marks a lower bound, and ~ could go either way.
  Stopped early, so its times are those so far.

   Total ms     Own ms      Rows  Execs  Rows/exec  Estimate  Step
  >=600.800      0.100         0      0          -        20  #3 Hash join
  >=600.400    >=0.400   >=3,000    >=1   ~3,000.0        10  ├─ #1 Filter [column_1, 'value_2']  ! ~300x too low (unconfirmed)
  >=600.000  >=600.000  >=30,000    >=1  ~30,000.0        10  │  └─ #0 Scan [table_0]  !! ~3,000x too low (unconfirmed)
      0.300      0.300        40      1       40.0    50,000  └─ #2 Scan [table_3]

  !! is an earliest bad estimate, and ! is one that has another beneath it.

  Time over all workers: >=600.800 ms
     Own ms   Share  Slowest steps (unconfirmed)
  >=600.000  ~99.8%  #0 Scan [table_0]
    >=0.400   ~0.0%  #1 Filter [column_1, 'value_2']
      0.300   ~0.0%  #2 Scan [table_3]
      0.100   ~0.0%  #3 Hash join

  """

test "a stopped query is judged in revision 1, without a worker, and once it's redacted"
    with scenarios {
  with_samples([:stopped_partial_rev1], () => {
    expect run_command("estimates stopped_partial_rev1")
      == CommandResult { stdout: stopped_partial_estimates }
    expect run_command("redact stopped_partial_rev1 -o safe") == CommandResult {}
    expect run_command("show safe") == CommandResult { stdout: stopped_redacted_plan }
  })
}

const leader_only_estimates = """
  No section from workers 1, 2: >= marks a lower bound, and ~ could go either way.
  Stopped early, so its times are those so far.
  No estimate is off by 10x or more for the workers that reported.

  """

const leader_only_plan = """
  4 steps, 3 workers, revision 1 (running totals)
  No section from workers 1, 2: >= marks a lower bound, and ~ could go either way.
  Stopped early, so its times are those so far.

  Total ms   Own ms  Rows  Execs  Rows/exec  Estimate  Step
   >=0.400    0.100     0      0          -        20  #3 Hash join
   >=0.000  >=0.000   >=0    >=0          ?        10  ├─ #1 Filter [name, 'O''Brien']
   >=0.000  >=0.000   >=0    >=0          ?        10  │  └─ #0 Scan ["orders, old"]
     0.300    0.300    40      1       40.0    50,000  └─ #2 Scan [refunds]

  Time over all workers: >=0.400 ms
  Own ms   Share  Slowest steps (unconfirmed)
   0.300  ~75.0%  #2 Scan [refunds]
   0.100  ~25.0%  #3 Hash join

  """

test "both reports say that a query was stopped, after they warn of missing workers"
    with scenarios {
  with_samples([:leader_only], () => {
    expect run_command("estimates leader_only") == CommandResult { stdout: leader_only_estimates }
    expect run_command("show leader_only --factor 2") == CommandResult { stdout: leader_only_plan }
  })
}

test "a redacted copy of a stopped query keeps the readings as they were stored" with scenarios {
  revision = each(Revision.all)
  with_samples([], () => {
    write_file("original", wire.encode(samples.stopped(revision)))
    expect run_command("redact original -o safe") == CommandResult {}
    expect wire.decode(contents("safe")).sections == samples.stopped(revision).sections
  })
}

test "redact --like gives shared names BEFORE's replacements, and the others new ones"
    with scenarios {
  with_samples([:slow, :stopped], () => {
    expect run_command("redact stopped --like slow -o safe") == CommandResult {}
    saved = wire.decode(contents("safe"))
    expect saved.names.map(name => name.text) == ["table_13", "column_14", "value_15", "table_10"]
    expect wire.encode(Capture { ..saved, names: samples.stopped(:increments).names })
      == contents("stopped")

    expect run_command("redact slow -o plain") == CommandResult {}
    expect run_command("redact slow --like slow -o same") == CommandResult {}
    expect contents("same") == contents("plain")
  })
}

const fast_to_slow_estimates = """
  After: Earliest estimates that are off by 10x or more:
    #1 Filter [country, 'NZ', city, 'Wellington']: 40x too low; before: not flagged
    #7 Scan [refunds]: 41x too high; before: 41x too high

  After: Later ones, which may have inherited the mistake:
    #3 Nested loop: 40x too low, after #1; before: not flagged
    #4 Gather: 40x too low, after #1; before: not flagged
    #5 Materialize [local_orders]: 40x too low, after #1; before: not flagged

  """

const fast_rev1_to_slow = """
  Before: 11 steps, 4 workers, revision 1 (running totals)
  After: 11 steps, 4 workers, revision 2 (increments)

  Time over all workers: 463.920 ms before, 1,654.300 ms after, change +1,190.380 ms
   Change ms  Before ms   After ms  Execs before  Execs after  Was  Now  Step
  +1,139.581     29.219  1,168.800            59        2,400   #2   #2  Index scan [orders, by_customer]
     +21.743      0.557     22.300             1            1   #5   #5  Materialize [local_orders]
     +14.821      0.379     15.200             3            3   #3   #3  Nested loop
     +14.235      0.365     14.600             1            1   #4   #4  Gather
       0.000     26.800     26.800             3            3   #1   #1  Filter [country, 'NZ', city, 'Wellington'] (values differ)

  {fast_to_slow_estimates}
  """

test "compare shows where the time went, and which bad estimate is new" with scenarios {
  with_samples([:slow, :fast_rev1], () => {
    expect run_command("compare fast_rev1 slow") == CommandResult { stdout: fast_rev1_to_slow }
  })
}

const stopped_partial_to_slow = """
  Before: 4 steps, 3 workers, revision 2 (increments)
  Before: No section from worker 1: >= marks a lower bound, and ~ could go either way.
  Before: Stopped early, so its times are those so far.
  After: 11 steps, 4 workers, revision 2 (increments)

  Time over all workers: >=600.800 ms before, 1,654.300 ms after, change <=+1,053.500 ms
   Change ms  Before ms   After ms  Execs before  Execs after  Was  Now  Step (unconfirmed)
  +1,168.800          -  1,168.800             -        2,400    -   #2  Index scan [orders, by_customer]
    +180.500          -    180.500             -            3    -   #0  Scan [customers]
    +131.700          -    131.700             -            1    -   #8  Hash join [order_id]
     +87.700      0.300     88.000             1            1   #2   #7  Scan [refunds]
     +26.800          -     26.800             -            3    -   #1  Filter [country, 'NZ', city, 'Wellington']
     +22.300          -     22.300             -            1    -   #5  Materialize [local_orders]
     +15.200          -     15.200             -            3    -   #3  Nested loop
     +14.600          -     14.600             -            1    -   #4  Gather
      +3.100          -      3.100             -            1    -   #6  Aggregate [avg, price]
      +2.400          -      2.400             -            1    -  #10  Sort [fraud_score]
      +0.900          -      0.900             -            1    -   #9  Nested loop [price]
      -0.100      0.100          -             0            -   #3    -  Hash join
    <=-0.400    >=0.400          -           >=1            -   #1    -  Filter [name, 'O''Brien']
  <=-600.000  >=600.000          -           >=1            -   #0    -  Scan ["orders, old"]

  After: Earliest estimates that are off by 41x or more:
    #7 Scan [refunds]: 41x too high; before: not flagged

  """

const stopped_partial_to_redacted = """
  Before: 4 steps, 3 workers, revision 2 (increments)
  Before: No section from worker 1: >= marks a lower bound, and ~ could go either way.
  Before: Stopped early, so its times are those so far.
  After: 4 steps, 3 workers, revision 2 (increments)
  After: No section from worker 1: >= marks a lower bound, and ~ could go either way.
  After: Stopped early, so its times are those so far.

  Time over all workers: >=600.800 ms before, >=600.800 ms after, change ~0.000 ms
   Change ms  Before ms   After ms  Execs before  Execs after  Was  Now  Step (unconfirmed)
  >=+600.000          -  >=600.000             -          >=1    -   #0  Scan [table_13]
    >=+0.400          -    >=0.400             -          >=1    -   #1  Filter [column_14, 'value_15']
      +0.300          -      0.300             -            1    -   #2  Scan [table_10]
      -0.300      0.300          -             1            -   #2    -  Scan [refunds]
    <=-0.400    >=0.400          -           >=1            -   #1    -  Filter [name, 'O''Brien']
  <=-600.000  >=600.000          -           >=1            -   #0    -  Scan ["orders, old"]

  After: Earliest estimates that are off by 10x or more:
    #0 Scan [table_13]: ~3,000x too low (unconfirmed); before: no such step

  After: Later ones, which may have inherited the mistake:
    #1 Filter [column_14, 'value_15']: ~300x too low (unconfirmed), after #0; before: no such step

  """

test "compare lists unpaired steps, and marks what a missing worker could change" with scenarios {
  with_samples([:slow, :stopped_partial], () => {
    expect run_command("compare stopped_partial slow --factor 41")
      == CommandResult { stdout: stopped_partial_to_slow }
    expect run_command("redact stopped_partial --like slow -o safe") == CommandResult {}
    expect run_command("compare stopped_partial safe")
      == CommandResult { stdout: stopped_partial_to_redacted }
  })
}

// The report for a factor that none of the sample's estimates is off by.
fn slow_to_slow(factor: Int) -> Text {
  """
    Before: 11 steps, 4 workers, revision 2 (increments)
    After: 11 steps, 4 workers, revision 2 (increments)

    Time over all workers: 1,654.300 ms before, 1,654.300 ms after, change 0.000 ms
    No step changed.

    After: No estimate is off by {factor}x or more.

    """
}

test "compare says so when no step changed and no estimate is bad" with scenarios {
  with_samples([:slow], () => {
    expect run_command("compare slow slow --factor 42").stdout == slow_to_slow(factor: 42)
  })
}

const fast_to_slow_from_20_ms = """
  Before: 11 steps, 4 workers, revision 2 (increments)
  After: 11 steps, 4 workers, revision 2 (increments)

  Time over all workers: 463.920 ms before, 1,654.300 ms after, change +1,190.380 ms
   Change ms  Before ms   After ms  Execs before  Execs after  Was  Now  Step
  +1,139.581     29.219  1,168.800            59        2,400   #2   #2  Index scan [orders, by_customer]
     +21.743      0.557     22.300             1            1   #5   #5  Materialize [local_orders]
       0.000     26.800     26.800             3            3   #1   #1  Filter [country, 'NZ', city, 'Wellington'] (values differ)
  Left out: 2 changes under 20 ms, +29.056 ms in all.

  {fast_to_slow_estimates}
  """

const stopped_to_fast_from_1_ms = """
  Before: 4 steps, 3 workers, revision 2 (increments)
  Before: Stopped early, so its times are those so far.
  After: 11 steps, 4 workers, revision 2 (increments)

  Time over all workers: 1,501.400 ms before, 463.920 ms after, change -1,037.480 ms
   Change ms  Before ms  After ms  Execs before  Execs after  Was  Now  Step
    +180.500          -   180.500             -            3    -   #0  Scan [customers]
    +131.700          -   131.700             -            1    -   #8  Hash join [order_id]
     +87.700      0.300    88.000             1            1   #2   #7  Scan [refunds]
     +29.219          -    29.219             -           59    -   #2  Index scan [orders, by_customer]
     +26.800          -    26.800             -            3    -   #1  Filter [country, 'NZ', city, 'Napier']
      +3.100          -     3.100             -            1    -   #6  Aggregate [avg, price]
      +2.400          -     2.400             -            1    -  #10  Sort [fraud_score]
      -1.000      1.000         -             2            -   #1    -  Filter [name, 'O''Brien']
  -1,500.000  1,500.000         -             2            -   #0    -  Scan ["orders, old"]
  Left out: 5 changes under 1 ms, +2.101 ms in all.

  After: Earliest estimates that are off by 10x or more:
    #7 Scan [refunds]: 41x too high; before: not flagged

  """

test "compare --min-ms leaves small changes out, and says what they come to" with scenarios {
  with_samples([:slow, :stopped, :fast], () => {
    expect run_command("compare fast slow --min-ms 20")
      == CommandResult { stdout: fast_to_slow_from_20_ms }
    expect run_command("compare stopped fast --min-ms 1")
      == CommandResult { stdout: stopped_to_fast_from_1_ms }
    expect run_command("compare stopped fast --min-ms 0") == run_command("compare stopped fast")
  })
}

const slow_to_stopped_from_2000_ms = """
  Before: 11 steps, 4 workers, revision 2 (increments)
  After: 4 steps, 3 workers, revision 2 (increments)
  After: Stopped early, so its times are those so far.

  Time over all workers: 1,654.300 ms before, 1,501.400 ms after, change -152.900 ms
  Left out: 14 changes under 2,000 ms, -152.900 ms in all.

  After: Earliest estimates that are off by 10x or more:
    #0 Scan ["orders, old"]: 4,000x too low; before: no such step

  After: Later ones, which may have inherited the mistake:
    #1 Filter [name, 'O''Brien']: 400x too low, after #0; before: no such step

  """

test "compare tells leaving every line out from having none" with scenarios {
  with_samples([:slow, :stopped], () => {
    expect run_command("compare slow stopped --min-ms 2000")
      == CommandResult { stdout: slow_to_stopped_from_2000_ms }
    expect run_command("compare slow slow --min-ms 5 --factor 100")
      == CommandResult { stdout: slow_to_slow(factor: 100) }
  })
}

const leader_only_to_stopped = """
  Before: 4 steps, 3 workers, revision 1 (running totals)
  Before: No section from workers 1, 2: >= marks a lower bound, and ~ could go either way.
  Before: Stopped early, so its times are those so far.
  After: 4 steps, 3 workers, revision 2 (increments)
  After: Stopped early, so its times are those so far.

  Time over all workers: >=0.400 ms before, 1,501.400 ms after, change <=+1,501.000 ms
     Change ms  Before ms   After ms  Execs before  Execs after  Was  Now  Step (unconfirmed)
  <=+1,500.000    >=0.000  1,500.000           >=0            2   #0   #0  Scan ["orders, old"]
      <=+1.000    >=0.000      1.000           >=0            2   #1   #1  Filter [name, 'O''Brien']

  After: Earliest estimates that are off by 10x or more:
    #0 Scan ["orders, old"]: 4,000x too low; before: not flagged (unconfirmed)

  After: Later ones, which may have inherited the mistake:
    #1 Filter [name, 'O''Brien']: 400x too low, after #0; before: not flagged (unconfirmed)

  """

const stopped_to_leader_only = """
  Before: 4 steps, 3 workers, revision 2 (increments)
  Before: Stopped early, so its times are those so far.
  After: 4 steps, 3 workers, revision 1 (running totals)
  After: No section from workers 1, 2: >= marks a lower bound, and ~ could go either way.
  After: Stopped early, so its times are those so far.

  Time over all workers: 1,501.400 ms before, >=0.400 ms after, change >=-1,501.000 ms
     Change ms  Before ms  After ms  Execs before  Execs after  Was  Now  Step (unconfirmed)
      >=-1.000      1.000   >=0.000             2          >=0   #1   #1  Filter [name, 'O''Brien']
  >=-1,500.000  1,500.000   >=0.000             2          >=0   #0   #0  Scan ["orders, old"]

  After: No estimate is off by 10x or more for the workers that reported.

  """

test "compare lists AFTER's later bad estimates, and not BEFORE's" with scenarios {
  with_samples([:stopped, :leader_only], () => {
    expect run_command("compare leader_only stopped")
      == CommandResult { stdout: leader_only_to_stopped }
    expect run_command("compare stopped leader_only --min-ms 2000")
      == CommandResult { stdout: stopped_to_leader_only }
  })
}

// The report as far as its earliest bad estimate.
fn stopped_to_stopped_start(factor: Int) -> Text {
  """
    Before: 4 steps, 3 workers, revision 2 (increments)
    Before: Stopped early, so its times are those so far.
    After: 4 steps, 3 workers, revision 2 (increments)
    After: Stopped early, so its times are those so far.

    Time over all workers: 1,501.400 ms before, 1,501.400 ms after, change 0.000 ms
    No step changed.

    After: Earliest estimates that are off by {factor}x or more:
      #0 Scan ["orders, old"]: 4,000x too low; before: 4,000x too low

    """
}

const stopped_to_stopped = """
  {stopped_to_stopped_start(factor: 10)}
  After: Later ones, which may have inherited the mistake:
    #1 Filter [name, 'O''Brien']: 400x too low, after #0; before: 400x too low

  """

test "compare gives a later estimate's old verdict, and no heading if there are none"
    with scenarios {
  with_samples([:stopped], () => {
    expect run_command("compare stopped stopped") == CommandResult { stdout: stopped_to_stopped }
    expect run_command("compare stopped stopped --factor 401")
      == CommandResult { stdout: stopped_to_stopped_start(factor: 401) }
  })
}

test "even the largest --min-ms keeps the changes that a missing worker could alter"
    with scenarios {
  with_samples([:slow, :stopped_partial], () => {
    expect run_command("compare stopped_partial slow --min-ms 9223372036854775807").stdout
      .contains("""
        Time over all workers: >=600.800 ms before, 1,654.300 ms after, change <=+1,053.500 ms
         Change ms  Before ms  After ms  Execs before  Execs after  Was  Now  Step (unconfirmed)
          <=-0.400    >=0.400         -           >=1            -   #1    -  Filter [name, 'O''Brien']
        <=-600.000  >=600.000         -           >=1            -   #0    -  Scan ["orders, old"]
        Left out: 12 changes under 9,223,372,036,854,775,807 ms, +1,653.900 ms in all.

        """)
  })
}

test "--min-ms takes a whole number from 0 to 2^63 - 1, and only for compare" with scenarios {
  command = each(
    "compare slow slow --min-ms -1",
    "compare slow slow --min-ms 9223372036854775808",
    "compare slow slow --min-ms 1.5",
    "compare slow slow --min-ms 20ms",
    "compare slow slow --min-ms=",
    "compare slow slow --min-ms",
    "show slow --min-ms 1",
    "estimates slow --min-ms 1",
    "redact slow -o new --min-ms 1",
    "sample -o new --min-ms 1",
  )
  with_samples([:slow], () => {
    refused = run_command(command)
    expect refused.exit_code == 2 and refused.stdout == "" and refused.stderr.contains("--min-ms")
  })
}

// Saves a capture whose only name is `orders`. Each step comes with a reading for each of its
// workers, as rows, executions and microseconds.
fn write_capture(name: Str, steps: [(Step, List<(Count, Count, Count)>)]) {
  var sections = Map<WorkerId, Section>()
  for id, (step, readings) in steps {
    for at, (rows, executions, micros) in readings {
      edit section = sections.get_or_insert(step.workers[at], Section {})
      section.readings[id] = [Counters { rows, executions, micros }]
    }
  }

  write_file(name, wire.encode(Capture {
    revision: :increments,
    names: [Name { kind: :table, text: "orders" }],
    plan: Plan(steps.map(step => step.0)),
    sections,
  }))
}

const scan_orders = Step { operator: :scan, estimate: 1000, names: [0] }

test "compare says that a query was stopped in a sort that had given no rows" with scenarios {
  sort = Step { operator: :sort, estimate: 1000, inputs: [0] }
  with_samples([], () => {
    write_capture("sorted", [(scan_orders, [(1000, 1, 1000)]), (sort, [(1000, 1, 9_000_000)])])
    write_capture("still_sorting", [(scan_orders, [(1000, 1, 1000)]), (sort, [(0, 0, 5_000_000)])])
    expect run_command("compare sorted still_sorting").stdout == """
      Before: 2 steps, 1 worker, revision 2 (increments)
      After: 2 steps, 1 worker, revision 2 (increments)
      After: Stopped early, so its times are those so far.

      Time over all workers: 9,001.000 ms before, 5,001.000 ms after, change -4,000.000 ms
       Change ms  Before ms   After ms  Execs before  Execs after  Was  Now  Step
      -4,000.000  9,000.000  5,000.000             1            0   #1   #1  Sort

      After: No estimate is off by 10x or more.

      """
  })
}

test "a step isn't called too high while a worker is stuck in it with no rows yet" with scenarios {
  command = each("show FILE", "estimates FILE", "compare FILE FILE")
  scan = Step { ..scan_orders, workers: [0, 1] }
  with_samples([], () => {
    write_capture("done", [(scan, [(5, 1, 1000), (0, 1, 9_000_000)])])
    expect run_command(command.replace("FILE", "done")).stdout.contains("400x too high")

    write_capture("stuck", [(scan, [(5, 1, 1000), (0, 0, 9_000_000)])])
    printed = run_command(command.replace("FILE", "stuck"))
    expect printed.exit_code == 0 and not printed.stdout.contains("x too ")
  })
}

test "estimates doesn't pass a stopped query as if all were well" with scenarios {
  with_samples([], () => {
    write_capture("barely_begun", [(Step { ..scan_orders, estimate: 50_000 }, [(40, 0, 300)])])
    expect run_command("estimates barely_begun").stdout == """
      Stopped early, so its times are those so far.
      No estimate is off by 10x or more.

      """
  })
}

// What `estimates` says of a nested loop whose lookup is estimated at 9 rows.
fn lookup_estimates(lookup: (Count, Count, Count)) -> Text {
  write_capture("loop", [
    (Step { operator: :scan, estimate: 100_000 }, [(100_000, 1, 1000)]),
    (Step { operator: :index_scan, estimate: 9 }, [lookup]),
    (Step { operator: :nested_loop, estimate: 900_000, inputs: [0, 1] }, [(100, 1, 1000)]),
  ])

  run_command("estimates loop").stdout
}

test "a lookup that seldom matches is blamed, and not the loop above it" with scenarios {
  with_samples([], () => {
    expect lookup_estimates((100, 100_000, 900_000)) == """
      Earliest estimates that are off by 10x or more:
        #1 Index scan: 9,000x too high
          rows per execution: 9 estimated, 0.0 actual; executions: 100,000

      Later ones, which may have inherited the mistake:
        #2 Nested loop: 9,000x too high, after #1

      """
    expect lookup_estimates((0, 100_000, 900_000)).lines()[1]
      == "  #1 Index scan: 900,000x too high"
    expect lookup_estimates((0, 1, 1000)).lines()[1] == "  #2 Nested loop: 9,000x too high"
  })
}

test "the largest miss that a capture can hold is printed in full" with scenarios {
  command = each("show most", "estimates most", "compare most most")
  most = Int.max_value()
  with_samples([], () => {
    write_capture("most", [(Step { ..scan_orders, estimate: most }, [(0, most, 0)])])
    expect run_command(command).stdout
      .contains(" 85,070,591,730,234,615,847,396,907,784,232,501,249x too high")
  })
}

test "compare names an estimate that went bad above one that was bad already" with scenarios {
  join = Step { operator: :hash_join, estimate: 100, inputs: [0] }
  with_samples([], () => {
    write_capture("good", [(scan_orders, [(100, 1, 1000)]), (join, [(100, 1, 1000)])])
    write_capture("bad", [(scan_orders, [(100, 1, 1000)]), (join, [(1_000_000, 1, 900_000)])])
    expect run_command("compare good bad").stdout.ends_with("""
      After: Earliest estimates that are off by 10x or more:
        #0 Scan [orders]: 10x too high; before: 10x too high

      After: Later ones, which may have inherited the mistake:
        #1 Hash join: 10,000x too low, after #0; before: not flagged

      """)
  })
}

fn write_damaged_files() {
  write_file("text", "hello")
  write_file("broken.qpln", "QPLNH")
  write_file("truncated", contents("slow")[..20])

  // The sample's increments shrink, so they can't be running totals.
  write_file("mislabeled", wire.encode(Capture {
    ..samples.refunds(:increments),
    revision: :running_totals,
  }))
}

test "a file that can't be read or understood is refused" with scenarios {
  command = each("show", "estimates", "redact -o new")
  with_samples([:slow], () => {
    write_damaged_files()
    expect run_command("{command} text") == refusal(1, "this isn't a plan capture")
    expect run_command("{command} truncated") == refusal(1, "section at byte 11: it's cut short")
    expect run_command("{command} mislabeled") == refusal(1, "a running total goes down")
    expect run_command("{command} absent") == refusal(3, "\"absent\": no such file or folder")
    expect read_file_bytes("new") is none
  })
}

const refusals: List<(Text, u8, Text)> = [
  ("text", 1, "text: this isn't a plan capture"),
  ("broken.qpln", 1, "broken.qpln: section at byte 4: it's cut short"),
  ("truncated", 1, "truncated: section at byte 11: it's cut short"),
  ("mislabeled", 1, "mislabeled: a running total goes down"),
  ("absent", 3, "\"absent\": no such file or folder"),
]

test "of two files, the one that's refused is named, and BEFORE is checked first" with scenarios {
  command = each("compare BEFORE AFTER", "redact AFTER --like BEFORE -o new")
  with_samples([:slow], () => {
    write_damaged_files()
    for (bad, exit_code, message) in refusals {
      expected = refusal(exit_code, message)
      expect run_command(command.replace("BEFORE", "slow").replace("AFTER", bad)) == expected
      for after in ["slow", "text", "mislabeled", "absent"] {
        expect run_command(command.replace("BEFORE", bad).replace("AFTER", after)) == expected
      }
    }

    expect read_file_bytes("new") is none
  })
}

test "a reader that goes away ends the tool with 141" with scenarios {
  with_samples([:slow], () => {
    process = start_command("show slow")
    process.close_output()
    expect process.wait_for_exit(1m) == 141
  })
}

test "whatever fails, a redacted copy is whole or absent" with scenarios {
  with_samples([:slow], () => check_all_or_nothing("redact slow -o safe", reads: [
    "show safe", "show slow",
  ]))
}
