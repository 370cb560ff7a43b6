// What `show` prints.
import server/scenarios { CommandResult, run_command, start_command }
import ../main { with_samples }

const slow_plan = """
  11 steps, 4 workers, revision 2 (increments)

   Total ms     Own ms     Rows  Execs  Rows/exec  Estimate  Step
  1,654.300      2.400      130      1      130.0        80  #10 Sort [fraud_score]
  1,651.900      0.900      130      1      130.0        80  └─ #9 Nested loop [price]
  1,431.300      3.100        1      1        1.0         1     ├─ #6 Aggregate [avg, price]
  1,428.200     22.300   12,240      1   12,240.0       300     │  └─ #5 Materialize [local_orders] (shared, used 2 times)  ! 40x too low
  1,405.900     14.600   12,240      1   12,240.0       300     │     └─ #4 Gather  ! 40x too low
  1,391.300     15.200   12,240      3    4,080.0       100     │        └─ #3 Nested loop  ! 40x too low
    207.300     26.800    2,400      3      800.0        20     │           ├─ #1 Filter [country, 'NZ', city, 'Wellington']  !! 40x too low
    180.500    180.500  300,000      3  100,000.0   100,000     │           │  └─ #0 Scan [customers]
  1,168.800  1,168.800   12,240  2,400        5.1         5     │           └─ #2 Index scan [orders, by_customer]
    219.700    131.700      410      1      410.0       250     └─ #8 Hash join [order_id]
                                                                   ├─ #5 (shared, counted under #6)
     88.000     88.000    1,200      1    1,200.0    50,000        └─ #7 Scan [refunds]  !! 41x too high

  !! is an earliest bad estimate, and ! is one that has another beneath it.

  Time over all workers: 1,654.300 ms
     Own ms  Share  Slowest steps
  1,168.800  70.6%  #2 Index scan [orders, by_customer]
    180.500  10.9%  #0 Scan [customers]
    131.700   7.9%  #8 Hash join [order_id]
     88.000   5.3%  #7 Scan [refunds]
     26.800   1.6%  #1 Filter [country, 'NZ', city, 'Wellington']

  """

pub const slow_partial_plan = """
  11 steps, 4 workers, revision 2 (increments)
  No section from worker 2: >= marks a lower bound, and ~ could go either way.

     Total ms     Own ms       Rows    Execs   Rows/exec  Estimate  Step
  >=1,210.200      2.400        130        1       130.0        80  #10 Sort [fraud_score]
  >=1,207.800      0.900        130        1       130.0        80  └─ #9 Nested loop [price]
    >=987.200      3.100          1        1         1.0         1     ├─ #6 Aggregate [avg, price]
    >=984.100     22.300     12,240        1    12,240.0       300     │  └─ #5 Materialize [local_orders] (shared, used 2 times)  ! 40x too low (unconfirmed)
    >=961.800     14.600     12,240        1    12,240.0       300     │     └─ #4 Gather  ! 40x too low (unconfirmed)
    >=947.200   >=10.300    >=8,350      >=2    ~4,175.0       100     │        └─ #3 Nested loop  ! ~41x too low (unconfirmed)
    >=139.600   >=18.000    >=1,630      >=2      ~815.0        20     │           ├─ #1 Filter [country, 'NZ', city, 'Wellington']  !! ~40x too low (unconfirmed)
    >=121.600  >=121.600  >=200,500      >=2  ~100,250.0   100,000     │           │  └─ #0 Scan [customers]
    >=797.300  >=797.300    >=8,350  >=1,630        ~5.1         5     │           └─ #2 Index scan [orders, by_customer]
      219.700    131.700        410        1       410.0       250     └─ #8 Hash join [order_id]
                                                                          ├─ #5 (shared, counted under #6)
       88.000     88.000      1,200        1     1,200.0    50,000        └─ #7 Scan [refunds]  !! 41x too high

  !! is an earliest bad estimate, and ! is one that has another beneath it.

  Time over all workers: >=1,210.200 ms
     Own ms   Share  Slowest steps (unconfirmed)
  >=797.300  ~65.8%  #2 Index scan [orders, by_customer]
    131.700  ~10.8%  #8 Hash join [order_id]
  >=121.600  ~10.0%  #0 Scan [customers]
     88.000   ~7.2%  #7 Scan [refunds]
     22.300   ~1.8%  #5 Materialize [local_orders]

  """

test "show prints the plan, with lower bounds where a worker is missing" with scenarios {
  with_samples([:slow, :slow_partial], () => {
    expect run_command("show slow") == CommandResult { stdout: slow_plan }
    expect run_command("show slow_partial") == CommandResult { stdout: slow_partial_plan }
  })
}

test "show prints the same lower bounds from running totals" with scenarios {
  expected = slow_partial_plan.replace("2 (increments)", "1 (running totals)")
  with_samples([:slow_partial_rev1], () => {
    expect run_command("show slow_partial_rev1") == CommandResult { stdout: expected }
  })
}

test "show judges estimates by the factor that's given" with scenarios {
  with_samples([:slow], () => {
    shown = run_command("show slow --factor 41").stdout
    expect shown.contains("#7 Scan [refunds]  !! 41x too high\n") and not shown.contains("too low")
  })
}

const stopped_plan = """
  4 steps, 3 workers, revision 2 (increments)
  Stopped early, so its times are those so far.

   Total ms     Own ms    Rows  Execs  Rows/exec  Estimate  Step
  1,501.400      0.100       0      0          -        20  #3 Hash join
  1,501.000      1.000   8,000      2    4,000.0        10  ├─ #1 Filter [name, 'O''Brien']  ! 400x too low
  1,500.000  1,500.000  80,000      2   40,000.0        10  │  └─ #0 Scan ["orders, old"]  !! 4,000x too low
      0.300      0.300      40      1       40.0    50,000  └─ #2 Scan [refunds]

  !! is an earliest bad estimate, and ! is one that has another beneath it.

  Time over all workers: 1,501.400 ms
     Own ms  Share  Slowest steps
  1,500.000  99.9%  #0 Scan ["orders, old"]
      1.000   0.0%  #1 Filter [name, 'O''Brien']
      0.300   0.0%  #2 Scan [refunds]
      0.100   0.0%  #3 Hash join

  """

test "show counts a stopped query's unfinished executions, and quotes its names" with scenarios {
  with_samples([:stopped], () => {
    expect run_command("show stopped") == CommandResult { stdout: stopped_plan }
  })
}

const leader_only_plan = """
  4 steps, 3 workers, revision 1 (running totals)
  No section from workers 1, 2: >= marks a lower bound, and ~ could go either way.
  Stopped early, so its times are those so far.

  Total ms   Own ms  Rows  Execs  Rows/exec  Estimate  Step
   >=0.400    0.100     0      0          -        20  #3 Hash join
   >=0.000  >=0.000   >=0    >=0          ?        10  ├─ #1 Filter [name, 'O''Brien']
   >=0.000  >=0.000   >=0    >=0          ?        10  │  └─ #0 Scan ["orders, old"]
     0.300    0.300    40      1       40.0    50,000  └─ #2 Scan [refunds]

  Time over all workers: >=0.400 ms
  Own ms   Share  Slowest steps (unconfirmed)
   0.300  ~75.0%  #2 Scan [refunds]
   0.100  ~25.0%  #3 Hash join

  """

test "show says that a query was stopped, after it warns of missing workers" with scenarios {
  with_samples([:leader_only], () => {
    expect run_command("show leader_only --factor 2") == CommandResult { stdout: leader_only_plan }
  })
}

test "a reader that goes away ends the tool with 141" with scenarios {
  with_samples([:slow], () => {
    process = start_command("show slow")
    process.close_output()
    expect process.wait_for_exit(1m) == 141
  })
}
