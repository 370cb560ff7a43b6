// What `compare` prints. Each expected report is named for its samples, as BEFORE_to_AFTER.
import server/scenarios { CommandResult, run_command }
import ../main { scan_orders, with_samples, write_capture }
import ../plan { Step }

pub const fast_to_slow_estimates = """
  After: Earliest estimates that are off by 10x or more:
    #1 Filter [country, 'NZ', city, 'Wellington']: 40x too low; before: not flagged
    #7 Scan [refunds]: 41x too high; before: 41x too high

  After: Later ones, which may have inherited the mistake:
    #3 Nested loop: 40x too low, after #1; before: not flagged
    #4 Gather: 40x too low, after #1; before: not flagged
    #5 Materialize [local_orders]: 40x too low, after #1; before: not flagged

  """

const fast_rev1_to_slow = """
  Before: 11 steps, 4 workers, revision 1 (running totals)
  After: 11 steps, 4 workers, revision 2 (increments)

  Time over all workers: 463.920 ms before, 1,654.300 ms after, change +1,190.380 ms
   Change ms  Before ms   After ms  Execs before  Execs after  Was  Now  Step
  +1,139.581     29.219  1,168.800            59        2,400   #2   #2  Index scan [orders, by_customer]
     +21.743      0.557     22.300             1            1   #5   #5  Materialize [local_orders]
     +14.821      0.379     15.200             3            3   #3   #3  Nested loop
     +14.235      0.365     14.600             1            1   #4   #4  Gather
       0.000     26.800     26.800             3            3   #1   #1  Filter [country, 'NZ', city, 'Wellington'] (values differ)

  {fast_to_slow_estimates}
  """

test "compare shows where the time went, and which bad estimate is new" with scenarios {
  with_samples([:slow, :fast_rev1], () => {
    expect run_command("compare fast_rev1 slow") == CommandResult { stdout: fast_rev1_to_slow }
  })
}

const stopped_partial_to_slow = """
  Before: 4 steps, 3 workers, revision 2 (increments)
  Before: No section from worker 1: >= marks a lower bound, and ~ could go either way.
  Before: Stopped early, so its times are those so far.
  After: 11 steps, 4 workers, revision 2 (increments)

  Time over all workers: >=600.800 ms before, 1,654.300 ms after, change <=+1,053.500 ms
   Change ms  Before ms   After ms  Execs before  Execs after  Was  Now  Step (unconfirmed)
  +1,168.800          -  1,168.800             -        2,400    -   #2  Index scan [orders, by_customer]
    +180.500          -    180.500             -            3    -   #0  Scan [customers]
    +131.700          -    131.700             -            1    -   #8  Hash join [order_id]
     +87.700      0.300     88.000             1            1   #2   #7  Scan [refunds]
     +26.800          -     26.800             -            3    -   #1  Filter [country, 'NZ', city, 'Wellington']
     +22.300          -     22.300             -            1    -   #5  Materialize [local_orders]
     +15.200          -     15.200             -            3    -   #3  Nested loop
     +14.600          -     14.600             -            1    -   #4  Gather
      +3.100          -      3.100             -            1    -   #6  Aggregate [avg, price]
      +2.400          -      2.400             -            1    -  #10  Sort [fraud_score]
      +0.900          -      0.900             -            1    -   #9  Nested loop [price]
      -0.100      0.100          -             0            -   #3    -  Hash join
    <=-0.400    >=0.400          -           >=1            -   #1    -  Filter [name, 'O''Brien']
  <=-600.000  >=600.000          -           >=1            -   #0    -  Scan ["orders, old"]

  After: Earliest estimates that are off by 41x or more:
    #7 Scan [refunds]: 41x too high; before: not flagged

  """

const stopped_partial_to_redacted = """
  Before: 4 steps, 3 workers, revision 2 (increments)
  Before: No section from worker 1: >= marks a lower bound, and ~ could go either way.
  Before: Stopped early, so its times are those so far.
  After: 4 steps, 3 workers, revision 2 (increments)
  After: No section from worker 1: >= marks a lower bound, and ~ could go either way.
  After: Stopped early, so its times are those so far.

  Time over all workers: >=600.800 ms before, >=600.800 ms after, change ~0.000 ms
   Change ms  Before ms   After ms  Execs before  Execs after  Was  Now  Step (unconfirmed)
  >=+600.000          -  >=600.000             -          >=1    -   #0  Scan [table_13]
    >=+0.400          -    >=0.400             -          >=1    -   #1  Filter [column_14, 'value_15']
      +0.300          -      0.300             -            1    -   #2  Scan [table_10]
      -0.300      0.300          -             1            -   #2    -  Scan [refunds]
    <=-0.400    >=0.400          -           >=1            -   #1    -  Filter [name, 'O''Brien']
  <=-600.000  >=600.000          -           >=1            -   #0    -  Scan ["orders, old"]

  After: Earliest estimates that are off by 10x or more:
    #0 Scan [table_13]: ~3,000x too low (unconfirmed); before: no such step

  After: Later ones, which may have inherited the mistake:
    #1 Filter [column_14, 'value_15']: ~300x too low (unconfirmed), after #0; before: no such step

  """

test "compare lists unpaired steps, and marks what a missing worker could change" with scenarios {
  with_samples([:slow, :stopped_partial], () => {
    expect run_command("compare stopped_partial slow --factor 41")
      == CommandResult { stdout: stopped_partial_to_slow }
    expect run_command("redact stopped_partial --like slow -o safe") == CommandResult {}
    expect run_command("compare stopped_partial safe")
      == CommandResult { stdout: stopped_partial_to_redacted }
  })
}

// The report for a factor that none of the sample's estimates is off by.
pub fn slow_to_slow(factor: Int) -> Text {
  """
    Before: 11 steps, 4 workers, revision 2 (increments)
    After: 11 steps, 4 workers, revision 2 (increments)

    Time over all workers: 1,654.300 ms before, 1,654.300 ms after, change 0.000 ms
    No step changed.

    After: No estimate is off by {factor}x or more.

    """
}

test "compare says so when no step changed and no estimate is bad" with scenarios {
  with_samples([:slow], () => {
    expect run_command("compare slow slow --factor 42").stdout == slow_to_slow(factor: 42)
  })
}

test "compare says that a query was stopped in a sort that had given no rows" with scenarios {
  sort = Step { operator: :sort, estimate: 1000, inputs: [0] }
  with_samples([], () => {
    write_capture("sorted", [(scan_orders, [(1000, 1, 1000)]), (sort, [(1000, 1, 9_000_000)])])
    write_capture("still_sorting", [(scan_orders, [(1000, 1, 1000)]), (sort, [(0, 0, 5_000_000)])])
    expect run_command("compare sorted still_sorting").stdout == """
      Before: 2 steps, 1 worker, revision 2 (increments)
      After: 2 steps, 1 worker, revision 2 (increments)
      After: Stopped early, so its times are those so far.

      Time over all workers: 9,001.000 ms before, 5,001.000 ms after, change -4,000.000 ms
       Change ms  Before ms   After ms  Execs before  Execs after  Was  Now  Step
      -4,000.000  9,000.000  5,000.000             1            0   #1   #1  Sort

      After: No estimate is off by 10x or more.

      """
  })
}

const leader_only_to_stopped = """
  Before: 4 steps, 3 workers, revision 1 (running totals)
  Before: No section from workers 1, 2: >= marks a lower bound, and ~ could go either way.
  Before: Stopped early, so its times are those so far.
  After: 4 steps, 3 workers, revision 2 (increments)
  After: Stopped early, so its times are those so far.

  Time over all workers: >=0.400 ms before, 1,501.400 ms after, change <=+1,501.000 ms
     Change ms  Before ms   After ms  Execs before  Execs after  Was  Now  Step (unconfirmed)
  <=+1,500.000    >=0.000  1,500.000           >=0            2   #0   #0  Scan ["orders, old"]
      <=+1.000    >=0.000      1.000           >=0            2   #1   #1  Filter [name, 'O''Brien']

  After: Earliest estimates that are off by 10x or more:
    #0 Scan ["orders, old"]: 4,000x too low; before: not flagged (unconfirmed)

  After: Later ones, which may have inherited the mistake:
    #1 Filter [name, 'O''Brien']: 400x too low, after #0; before: not flagged (unconfirmed)

  """

const stopped_to_leader_only = """
  Before: 4 steps, 3 workers, revision 2 (increments)
  Before: Stopped early, so its times are those so far.
  After: 4 steps, 3 workers, revision 1 (running totals)
  After: No section from workers 1, 2: >= marks a lower bound, and ~ could go either way.
  After: Stopped early, so its times are those so far.

  Time over all workers: 1,501.400 ms before, >=0.400 ms after, change >=-1,501.000 ms
     Change ms  Before ms  After ms  Execs before  Execs after  Was  Now  Step (unconfirmed)
      >=-1.000      1.000   >=0.000             2          >=0   #1   #1  Filter [name, 'O''Brien']
  >=-1,500.000  1,500.000   >=0.000             2          >=0   #0   #0  Scan ["orders, old"]

  After: No estimate is off by 10x or more for the workers that reported.

  """

test "compare lists AFTER's later bad estimates, and not BEFORE's" with scenarios {
  with_samples([:stopped, :leader_only], () => {
    expect run_command("compare leader_only stopped")
      == CommandResult { stdout: leader_only_to_stopped }
    expect run_command("compare stopped leader_only --min-ms 2000")
      == CommandResult { stdout: stopped_to_leader_only }
  })
}

// The report as far as its earliest bad estimate.
fn stopped_to_stopped_start(factor: Int) -> Text {
  """
    Before: 4 steps, 3 workers, revision 2 (increments)
    Before: Stopped early, so its times are those so far.
    After: 4 steps, 3 workers, revision 2 (increments)
    After: Stopped early, so its times are those so far.

    Time over all workers: 1,501.400 ms before, 1,501.400 ms after, change 0.000 ms
    No step changed.

    After: Earliest estimates that are off by {factor}x or more:
      #0 Scan ["orders, old"]: 4,000x too low; before: 4,000x too low

    """
}

const stopped_to_stopped = """
  {stopped_to_stopped_start(factor: 10)}
  After: Later ones, which may have inherited the mistake:
    #1 Filter [name, 'O''Brien']: 400x too low, after #0; before: 400x too low

  """

test "compare gives a later estimate's old verdict, and no heading if there are none"
    with scenarios {
  with_samples([:stopped], () => {
    expect run_command("compare stopped stopped") == CommandResult { stdout: stopped_to_stopped }
    expect run_command("compare stopped stopped --factor 401")
      == CommandResult { stdout: stopped_to_stopped_start(factor: 401) }
  })
}

test "compare names an estimate that went bad above one that was bad already" with scenarios {
  join = Step { operator: :hash_join, estimate: 100, inputs: [0] }
  with_samples([], () => {
    write_capture("good", [(scan_orders, [(100, 1, 1000)]), (join, [(100, 1, 1000)])])
    write_capture("bad", [(scan_orders, [(100, 1, 1000)]), (join, [(1_000_000, 1, 900_000)])])
    expect run_command("compare good bad").stdout.ends_with("""
      After: Earliest estimates that are off by 10x or more:
        #0 Scan [orders]: 10x too high; before: 10x too high

      After: Later ones, which may have inherited the mistake:
        #1 Hash join: 10,000x too low, after #0; before: not flagged

      """)
  })
}
