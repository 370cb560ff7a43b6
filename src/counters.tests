const early = Counters { rows: 10, executions: 1, micros: 500 }
const late = Counters { rows: 25, executions: 3, micros: 700 }

expect Revision.running_totals.total([early, late]) == late

expect Revision.increments.total([early, late])
  == Counters { rows: 35, executions: 4, micros: 1200 }

test "no readings mean no work" { expect each(Revision.all).total([]) == Counters {} }

test "a running total may stand still, but not go down" {
  expect Revision.running_totals.total([late, late]) == late
  lower = each(
    Counters { ..late, rows: 24 },
    Counters { ..late, executions: 2 },
    Counters { ..late, micros: 699 },
  )
  expect Revision.running_totals.total([late, lower]) fails :went_down
}

test "a sum that doesn't fit is refused" {
  most = Counters { rows: Int.max_value() }
  expect Revision.increments.total([most, Counters {}]) == most
  expect Revision.increments.total([most, Counters { rows: 1 }]) fails :too_large
}

test "both revisions give back the work that was stored" (
  revision: Revision,
  work: List<(u32, u32, u32)>,
) {
  increments = work.map(((rows, executions, micros)) => Counters { rows, executions, micros })
  expect revision.total(revision.readings(increments)) == Counters {
    rows: work.sum(part => Int(part.0)),
    executions: work.sum(part => Int(part.1)),
    micros: work.sum(part => Int(part.2)),
  }
}
