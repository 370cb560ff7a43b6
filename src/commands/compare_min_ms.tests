// What `compare --min-ms` leaves out.
import server/scenarios { CommandResult, run_command }
import ../main { with_samples }
import ./compare { fast_to_slow_estimates, slow_to_slow }

const fast_to_slow_from_20_ms = """
  Before: 11 steps, 4 workers, revision 2 (increments)
  After: 11 steps, 4 workers, revision 2 (increments)

  Time over all workers: 463.920 ms before, 1,654.300 ms after, change +1,190.380 ms
   Change ms  Before ms   After ms  Execs before  Execs after  Was  Now  Step
  +1,139.581     29.219  1,168.800            59        2,400   #2   #2  Index scan [orders, by_customer]
     +21.743      0.557     22.300             1            1   #5   #5  Materialize [local_orders]
       0.000     26.800     26.800             3            3   #1   #1  Filter [country, 'NZ', city, 'Wellington'] (values differ)
  Left out: 2 changes under 20 ms, +29.056 ms in all.

  {fast_to_slow_estimates}
  """

const stopped_to_fast_from_1_ms = """
  Before: 4 steps, 3 workers, revision 2 (increments)
  Before: Stopped early, so its times are those so far.
  After: 11 steps, 4 workers, revision 2 (increments)

  Time over all workers: 1,501.400 ms before, 463.920 ms after, change -1,037.480 ms
   Change ms  Before ms  After ms  Execs before  Execs after  Was  Now  Step
    +180.500          -   180.500             -            3    -   #0  Scan [customers]
    +131.700          -   131.700             -            1    -   #8  Hash join [order_id]
     +87.700      0.300    88.000             1            1   #2   #7  Scan [refunds]
     +29.219          -    29.219             -           59    -   #2  Index scan [orders, by_customer]
     +26.800          -    26.800             -            3    -   #1  Filter [country, 'NZ', city, 'Napier']
      +3.100          -     3.100             -            1    -   #6  Aggregate [avg, price]
      +2.400          -     2.400             -            1    -  #10  Sort [fraud_score]
      -1.000      1.000         -             2            -   #1    -  Filter [name, 'O''Brien']
  -1,500.000  1,500.000         -             2            -   #0    -  Scan ["orders, old"]
  Left out: 5 changes under 1 ms, +2.101 ms in all.

  After: Earliest estimates that are off by 10x or more:
    #7 Scan [refunds]: 41x too high; before: not flagged

  """

test "compare --min-ms leaves small changes out, and says what they come to" with scenarios {
  with_samples([:slow, :stopped, :fast], () => {
    expect run_command("compare fast slow --min-ms 20")
      == CommandResult { stdout: fast_to_slow_from_20_ms }
    expect run_command("compare stopped fast --min-ms 1")
      == CommandResult { stdout: stopped_to_fast_from_1_ms }
    expect run_command("compare stopped fast --min-ms 0") == run_command("compare stopped fast")
  })
}

const slow_to_stopped_from_2000_ms = """
  Before: 11 steps, 4 workers, revision 2 (increments)
  After: 4 steps, 3 workers, revision 2 (increments)
  After: Stopped early, so its times are those so far.

  Time over all workers: 1,654.300 ms before, 1,501.400 ms after, change -152.900 ms
  Left out: 14 changes under 2,000 ms, -152.900 ms in all.

  After: Earliest estimates that are off by 10x or more:
    #0 Scan ["orders, old"]: 4,000x too low; before: no such step

  After: Later ones, which may have inherited the mistake:
    #1 Filter [name, 'O''Brien']: 400x too low, after #0; before: no such step

  """

test "compare tells leaving every line out from having none" with scenarios {
  with_samples([:slow, :stopped], () => {
    expect run_command("compare slow stopped --min-ms 2000")
      == CommandResult { stdout: slow_to_stopped_from_2000_ms }
    expect run_command("compare slow slow --min-ms 5 --factor 100")
      == CommandResult { stdout: slow_to_slow(factor: 100) }
  })
}

test "even the largest --min-ms keeps the changes that a missing worker could alter"
    with scenarios {
  with_samples([:slow, :stopped_partial], () => {
    expect run_command("compare stopped_partial slow --min-ms 9223372036854775807").stdout
      .contains("""
        Time over all workers: >=600.800 ms before, 1,654.300 ms after, change <=+1,053.500 ms
         Change ms  Before ms  After ms  Execs before  Execs after  Was  Now  Step (unconfirmed)
          <=-0.400    >=0.400         -           >=1            -   #1    -  Filter [name, 'O''Brien']
        <=-600.000  >=600.000         -           >=1            -   #0    -  Scan ["orders, old"]
        Left out: 12 changes under 9,223,372,036,854,775,807 ms, +1,653.900 ms in all.

        """)
  })
}
