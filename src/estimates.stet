// Which row estimates are badly wrong, and where the mistakes began.
import ./capture { Capture, Work }
import ./counters { Count }
import ./plan { Plan, Step, StepId, WorkerId }
import ./profile { Profile, lost_sections_bound_the_profile }

// How many times too low or too high an estimate has to be, to count as badly wrong.
pub type Factor = Int where it >= 2

pub type Direction = low | high
pub data Miss { direction: Direction, times: i128 }  // `times` is rounded down

// Compares an estimate with the actual rows per execution. So that none is called infinitely wrong,
// an estimate of 0 counts as 1, and a step with no rows is judged as if it gave one in all.
pub fn judge(estimate: Count, actual: Work, factor: Factor) -> Miss? {
  spec expected = max(estimate, 1) * actual.executions()
  spec found = max(actual.counters.rows, 1)
  claim (result?.direction == :low) == (actual.executions() > 0 and found >= factor * expected)
  claim (result?.direction == :high)
    == (estimate >= 2 and not actual.is_interrupted and expected >= factor * found)
  claim if result is some(miss) {
    match miss.direction {
      :low => miss.times == found / expected
      :high => miss.times == expected / found
    }
  }

  // An estimate that's right for each execution is never blamed, however often the step runs.
  claim if actual.counters.rows == estimate * actual.executions() { result is none }

  // A lookup that's expected to give several rows is found if it seldom matches.
  spec seldom_matches =
    actual.executions() >= factor and actual.executions() >= factor * actual.counters.rows
  claim if estimate >= 2 and seldom_matches and not actual.is_interrupted {
    result?.direction == :high
  }

  // An estimate is only too high if the planner could have gone lower, and that's never overstated.
  claim if result is some(miss) and miss.direction is :high {
    estimate >= 2 and miss.times * actual.counters.rows <= estimate * actual.executions()
  }

  executions = i128(actual.executions())
  if executions == 0 { return none }
  expected = i128(max(estimate, 1)) * executions
  found = i128(max(actual.counters.rows, 1))
  if found / expected >= factor { return Miss { direction: :low, times: found / expected } }

  // A planner can't estimate a fraction of a row, and an interrupted step might have given more.
  if estimate >= 2 and not actual.is_interrupted and expected / found >= factor {
    return Miss { direction: :high, times: expected / found }
  }

  none
}

pub data Finding {
  miss: Miss?,
  follows: StepId?,      // one of the earliest misses beneath this step, if there are any
  is_unconfirmed: Bool,  // a worker is missing from this step, or from one beneath it
}

pub fn Finding.is_earliest(self) -> Bool { @miss is not none and @follows is none }

// Nothing is badly wrong at the step or beneath it.
pub spec fn Finding.is_clean(self) -> Bool { @miss is none and @follows is none }

// Returns a finding for each step. Errors flow to every reader of a shared step, not just its
// owner.
pub fn find(plan: Plan, own: [Work], factor: Factor) -> List<Finding> {
  require own.size == plan.steps.size
  claim result.size == plan.steps.size
  claim every id, step in plan.steps { result[id].miss == judge(step.estimate, own[id], factor) }

  // So a miss is called earliest exactly when there's no other at any depth beneath it.
  claim every id, step in plan.steps {
    (result[id].follows is none) == every input in step.inputs { result[input].is_clean() }
  }

  claim every id, step in plan.steps {
    result[id].is_earliest()
      == (result[id].miss is not none and every input in step.inputs { result[input].is_clean() })
  }

  // The step that a later miss is said to follow is an earliest one, and really is beneath it.
  claim every id, finding in result {
    if finding.follows is some(first) {
      first < id and plan.has_beneath(id, first) and result[first].is_earliest()
    }
  }

  // It's found through the first input that has any.
  claim every id, step in plan.steps {
    every at, input in step.inputs {
      if not result[input].is_clean()
          and every before in 0..at { result[step.inputs[before]].is_clean() } {
        result[id].follows == (result[input].follows else input)
      }
    }
  }

  // So a finding is unconfirmed exactly when a worker is missing at its step, or at any depth
  // beneath.
  claim every id, step in plan.steps {
    result[id].is_unconfirmed
      == (own[id].is_partial or any input in step.inputs { result[input].is_unconfirmed })
  }

  var findings = List<Finding>()
  for id, step in plan.steps {
    findings.push(Finding {
      miss: judge(step.estimate, own[id], factor),
      follows: earliest_beneath(step, findings),
      is_unconfirmed: own[id].is_partial
        or step.inputs.any(input => findings[input].is_unconfirmed),
    })
  }

  findings
}

fn earliest_beneath(step: Step, findings: [Finding]) -> StepId? {
  require every input in step.inputs { input < findings.size }

  for input in step.inputs {
    if findings[input].follows is some(earliest) { return earliest }
    if findings[input].miss is not none { return input }
  }

  none
}

// A step's verdict is true to what each of its workers recorded, whether or not they finished.
pub proof fn verdict_is_true_to_each_worker(
  capture: Capture,
  own: [Work],
  factor: Factor,
  id: StepId,
) {
  require id < capture.plan.steps.size, own.size == capture.plan.steps.size
  require capture.is_work_of(id, own[id])

  spec step = capture.plan.steps[id]
  spec far_more = factor * max(step.estimate, 1)
  spec direction = find(capture.plan, own, factor)[id].miss?.direction

  // If every worker with an execution gave far more rows than estimated, the step is found.
  claim if step.workers.any(worker => capture.worker_has_execution(worker, id))
      and every worker in step.workers {
        if capture.worker_has_execution(worker, id) {
          averages_at_least(capture, worker, id, far_more)
        }
      } {
    direction == :low
  }

  // It's never blamed just because many workers' rows add up.
  claim if direction == :low {
    any worker in step.workers { averages_at_least(capture, worker, id, far_more) }
  }

  // An interrupted worker might still have given the rows, even if it had given none yet.
  claim if capture.step_is_interrupted(id) { direction != :high }

  average_is_among_workers(capture, step.workers, id, far_more)
}

// The workers' combined rows per execution lie between the lowest and the highest of their own.
proof fn average_is_among_workers(capture: Capture, workers: [WorkerId], id: StepId, rows: Int) {
  require rows > 0

  spec given = workers.sum(worker => capture.recorded(worker, id, :rows))
  spec executions = workers.sum(worker => capture.recorded(worker, id, :executions))
    + workers.count(worker => capture.worker_has_unfinished_execution(worker, id))
  claim (executions > 0) == workers.any(worker => capture.worker_has_execution(worker, id))
  claim given >= rows * executions or any worker in workers {
    capture.worker_has_execution(worker, id) and not averages_at_least(capture, worker, id, rows)
  }

  claim given < rows * executions
    or given == executions == 0
    or any worker in workers { averages_at_least(capture, worker, id, rows) }

  if workers.size > 0 {
    average_is_among_workers(capture, workers[..workers.size - 1], id, rows)
  }
}

// The worker gave this many rows, and this many for each execution that it finished.
spec fn averages_at_least(capture: Capture, worker: WorkerId, id: StepId, rows: Int) -> Bool {
  given = capture.recorded(worker, id, :rows)
  given >= rows and given >= rows * capture.recorded(worker, id, :executions)
}

// A finding that isn't marked as unconfirmed is the one that the lost sections would have given
// too.
pub proof fn confirmed_findings_stand(whole: Capture, seen: Capture, factor: Factor) {
  require seen.is_left_of(whole)
  claim if Profile(seen) returns partial and Profile(whole) returns full {
    every id, finding in find(seen.plan, partial.own, factor) {
      finding.is_unconfirmed or finding == find(whole.plan, full.own, factor)[id]
    }
  }

  if Profile(seen) returns partial and Profile(whole) returns full {
    lost_sections_bound_the_profile(whole, seen)
    stand_up_to(whole.plan, full.own, partial.own, factor, whole.plan.steps.size)
  }
}

// A confirmed finding depends only on complete counters, and on earlier findings that are
// confirmed.
proof fn stand_up_to(plan: Plan, truth: [Work], seen: [Work], factor: Factor, end: Int) {
  require plan.steps.size == truth.size == seen.size, 0 <= end <= plan.steps.size
  require every id, work in seen { work.is_partial or work == truth[id] }
  claim if find(plan, seen, factor) returns found and find(plan, truth, factor) returns right {
    every id in 0..end { found[id].is_unconfirmed or found[id] == right[id] }
  }

  if end > 0 { stand_up_to(plan, truth, seen, factor, end - 1) }
}
