// Which row estimates are badly wrong, and where the mistakes began.
import ./capture { Work }
import ./counters { Count, Counters }
import ./plan { Plan, Step, StepId }

// How many times too low or too high an estimate has to be, to count as badly wrong.
pub type Factor = Int where it >= 2

pub type Direction = low | high
pub data Miss { direction: Direction, times: Int }  // `times` is rounded down

// Compares an estimate with the actual rows per execution. Either counts as 1 if it's below 1, so
// that a lookup which seldom matches isn't called infinitely wrong.
pub fn judge(estimate: Count, actual: Counters, factor: Factor) -> Miss? {
  spec promised = max(estimate, 1) * actual.executions
  spec delivered = max(actual.rows, actual.executions)
  claim (result?.direction == :low) == (actual.executions > 0 and delivered >= factor * promised)
  claim (result?.direction == :high) == (actual.executions > 0 and promised >= factor * delivered)

  // An estimate that's right for each execution is never blamed, however often the step runs.
  claim if actual.rows == estimate * actual.executions { result is none }

  if actual.executions == 0 { return none }
  expected = i128(max(estimate, 1)) * actual.executions
  found = i128(max(actual.rows, actual.executions))
  if found / expected >= factor {
    return Miss { direction: :low, times: Int(found / expected) }
  }

  if expected / found >= factor {
    return Miss { direction: :high, times: Int(expected / found) }
  }

  none
}

pub data Finding {
  miss: Miss?,
  follows: StepId?,      // one of the earliest misses beneath this step, if there are any
  is_unconfirmed: Bool,  // a worker is missing from this step, or from one beneath it
}

pub fn Finding.is_earliest(self) -> Bool { @miss is not none and @follows is none }

// Nothing is badly wrong at the step or beneath it.
pub spec fn Finding.is_clean(self) -> Bool { @miss is none and @follows is none }

// Returns a finding for each step. Errors flow to every reader of a shared step, not just its
// owner.
pub fn find(plan: Plan, own: [Work], factor: Factor) -> List<Finding> {
  require own.size == plan.steps.size
  claim result.size == plan.steps.size
  claim every id, step in plan.steps {
    result[id].miss == judge(step.estimate, own[id].counters, factor)
  }

  // So a miss is called earliest exactly when there's no other at any depth beneath it.
  claim every id, step in plan.steps {
    (result[id].follows is none) == every input in step.inputs { result[input].is_clean() }
  }

  claim every id, step in plan.steps {
    result[id].is_earliest()
      == (result[id].miss is not none and every input in step.inputs { result[input].is_clean() })
  }

  var findings = List<Finding>()
  for id, step in plan.steps {
    findings.push(Finding {
      miss: judge(step.estimate, own[id].counters, factor),
      follows: earliest_beneath(step, findings),
      is_unconfirmed: own[id].is_partial
        or step.inputs.any(input => findings[input].is_unconfirmed),
    })
  }

  findings
}

fn earliest_beneath(step: Step, findings: [Finding]) -> StepId? {
  require every input in step.inputs { input < findings.size }

  for input in step.inputs {
    if findings[input].follows is some(earliest) { return earliest }
    if findings[input].miss is not none { return input }
  }

  none
}
