// What `estimates` prints.
import server/scenarios { CommandResult, run_command }
import ../counters { Count }
import ../main { scan_orders, with_samples, write_capture }
import ../plan { Step }

const slow_estimates = """
  Earliest estimates that are off by 10x or more:
    #1 Filter [country, 'NZ', city, 'Wellington']: 40x too low
      rows per execution: 20 estimated, 800.0 actual; executions: 3
    #7 Scan [refunds]: 41x too high
      rows per execution: 50,000 estimated, 1,200.0 actual; executions: 1

  Later ones, which may have inherited the mistake:
    #3 Nested loop: 40x too low, after #1
    #4 Gather: 40x too low, after #1
    #5 Materialize [local_orders]: 40x too low, after #1

  """

test "estimates blames the two planted mistakes, and not the repeated lookup" with scenarios {
  with_samples([:slow], () => {
    expect run_command("estimates slow") == CommandResult { stdout: slow_estimates }
    expect run_command("estimates slow --factor 42").stdout
      == "No estimate is off by 42x or more.\n"
  })
}

test "estimates says which findings a missing worker could change" with scenarios {
  with_samples([:slow_partial], () => {
    found = run_command("estimates slow_partial").stdout
    expect found.starts_with("No section from worker 2:")
    expect found.contains("'Wellington']: ~40x too low (unconfirmed)\n")
    expect found.contains("20 estimated, ~815.0 actual; executions: >=2\n")
    expect found.contains("#7 Scan [refunds]: 41x too high\n")
    expect run_command("estimates slow_partial --factor 42").stdout
      .ends_with("more for the workers that reported.\n")
  })
}

// What `estimates` says of a nested loop whose lookup is estimated at 9 rows.
fn lookup_estimates(lookup: (Count, Count, Count)) -> Text {
  write_capture("loop", [
    (Step { operator: :scan, estimate: 100_000 }, [(100_000, 1, 1000)]),
    (Step { operator: :index_scan, estimate: 9 }, [lookup]),
    (Step { operator: :nested_loop, estimate: 900_000, inputs: [0, 1] }, [(100, 1, 1000)]),
  ])

  run_command("estimates loop").stdout
}

test "a lookup that seldom matches is blamed, and not the loop above it" with scenarios {
  with_samples([], () => {
    expect lookup_estimates((100, 100_000, 900_000)) == """
      Earliest estimates that are off by 10x or more:
        #1 Index scan: 9,000x too high
          rows per execution: 9 estimated, 0.0 actual; executions: 100,000

      Later ones, which may have inherited the mistake:
        #2 Nested loop: 9,000x too high, after #1

      """
    expect lookup_estimates((0, 100_000, 900_000)).lines()[1]
      == "  #1 Index scan: 900,000x too high"
    expect lookup_estimates((0, 1, 1000)).lines()[1] == "  #2 Nested loop: 9,000x too high"
  })
}

const stopped_estimates = """
  Stopped early, so its times are those so far.
  Earliest estimates that are off by 10x or more:
    #0 Scan ["orders, old"]: 4,000x too low
      rows per execution: 10 estimated, 40,000.0 actual; executions: 2

  Later ones, which may have inherited the mistake:
    #1 Filter [name, 'O''Brien']: 400x too low, after #0

  """

test "estimates counts a stopped query's unfinished executions, and quotes its names"
    with scenarios {
  with_samples([:stopped], () => {
    expect run_command("estimates stopped") == CommandResult { stdout: stopped_estimates }
  })
}

const stopped_partial_estimates = """
  No section from worker 1: >= marks a lower bound, and ~ could go either way.
  Stopped early, so its times are those so far.
  Earliest estimates that are off by 10x or more:
    #0 Scan ["orders, old"]: ~3,000x too low (unconfirmed)
      rows per execution: 10 estimated, ~30,000.0 actual; executions: >=1

  Later ones, which may have inherited the mistake:
    #1 Filter [name, 'O''Brien']: ~300x too low (unconfirmed), after #0

  """

test "a stopped query is judged in revision 1, and without a worker" with scenarios {
  with_samples([:stopped_partial_rev1], () => {
    expect run_command("estimates stopped_partial_rev1")
      == CommandResult { stdout: stopped_partial_estimates }
  })
}

const leader_only_estimates = """
  No section from workers 1, 2: >= marks a lower bound, and ~ could go either way.
  Stopped early, so its times are those so far.
  No estimate is off by 10x or more for the workers that reported.

  """

test "estimates says that a query was stopped, after it warns of missing workers" with scenarios {
  with_samples([:leader_only], () => {
    expect run_command("estimates leader_only") == CommandResult { stdout: leader_only_estimates }
  })
}

test "estimates doesn't pass a stopped query as if all were well" with scenarios {
  with_samples([], () => {
    write_capture("barely_begun", [(Step { ..scan_orders, estimate: 50_000 }, [(40, 0, 300)])])
    expect run_command("estimates barely_begun").stdout == """
      Stopped early, so its times are those so far.
      No estimate is off by 10x or more.

      """
  })
}
