import ./counters { Counters, Revision }
import ./samples
import ./worlds { World }

fn verdict(estimate: Count, rows: Count, executions: Count, unfinished: Size = 0) -> Miss? {
  stored = Counters { rows, executions }
  work = Work { counters: stored, unfinished, is_interrupted: unfinished > 0, is_partial: false }
  judge(estimate, work, 10)
}

test "a repeated step is judged by one execution" {
  expect verdict(4, rows: 400_000, executions: 100_000) is none
  expect verdict(400, rows: 400, executions: 100) == Miss { direction: :high, times: 100 }
}

test "the factor itself is badly wrong, and just under it isn't" {
  expect verdict(5, rows: 150, executions: 3) == Miss { direction: :low, times: 10 }
  expect verdict(5, rows: 149, executions: 3) is none
  expect verdict(50, rows: 15, executions: 3) == Miss { direction: :high, times: 10 }
  expect verdict(50, rows: 16, executions: 3) is none
}

test "an average below one row is judged as it is" {
  expect verdict(2, rows: 200, executions: 1000) == Miss { direction: :high, times: 10 }
  expect verdict(2, rows: 201, executions: 1000) is none
}

test "an estimate of 0 or 1 is never too high" {
  expect verdict(each(0, 1), rows: each(0, 2), executions: each(1000, Int.max_value())) is none
}

test "an estimate or a total of no rows counts as one, and a step that never ran isn't judged" {
  expect verdict(0, rows: 9, executions: 1) is none
  expect verdict(500, rows: 0, executions: 1) == Miss { direction: :high, times: 500 }
  expect verdict(500, rows: 0, executions: 3) == Miss { direction: :high, times: 1500 }
  expect verdict(500, rows: 0, executions: 0) is none
}

test "each unfinished execution is divided by" {
  expect verdict(10, rows: 640, executions: 0, unfinished: 64) is none
  expect verdict(5, rows: 150, executions: 1, unfinished: 2) == Miss { direction: :low, times: 10 }
  expect verdict(5, rows: 149, executions: 1, unfinished: 2) is none
}

test "one unfinished execution keeps a step from being too high, however many finished" {
  expect verdict(500, rows: 1, executions: each(0, 1, 1000, Int.max_value()), unfinished: 1) is none
}

test "the largest numbers are compared exactly" {
  most = Int.max_value()
  expect verdict(most, rows: most, executions: most) == Miss { direction: :high, times: most }
  expect verdict(0, rows: most, executions: 1) == Miss { direction: :low, times: most }
}

test "a stopped query blames the scan that never finished, and not the filter above it" {
  stopped = samples.stopped(each(Revision.all))
  findings = find(stopped.plan, Profile(stopped).own, 10)
  expect findings.map(finding => finding.miss)
    == [Miss { direction: :low, times: 4000 }, Miss { direction: :low, times: 400 }, none, none]
  expect findings[0].is_earliest() and findings[1].follows == 0
}

test "findings match a slow model" (world: World, extra: u8) {
  factor = 2 + Int(extra)
  whole = world.capture()
  findings = find(whole.plan, Profile(whole).own, factor)
  for id, finding in findings {
    below = world.beneath(id)
    is_wrong = world.is_badly_wrong(id, factor)
    expect (finding.miss is not none) == is_wrong
    expect finding.is_earliest()
      == (is_wrong and not below.any(other => world.is_badly_wrong(other, factor)))
    expect finding.is_unconfirmed
      == (world.lost_some_of(id) or below.any(other => world.lost_some_of(other)))
    if finding.follows is some(first) { expect below.has(first) and findings[first].is_earliest() }
  }
}
