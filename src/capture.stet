// What a capture holds, and how its workers' counters are combined.
//
// Three words describe a query that didn't run to its end, here and everywhere else:
// - A worker is *interrupted* in a step if it gave rows or took time there, but finished no
//   execution. A step is interrupted if any of its workers is.
// - An interrupted worker has one *unfinished* execution if it gave rows, and otherwise none.
// - The query was *stopped* if any of its steps is interrupted.
import ./counters { Counter, Counters, Revision }
import ./names { Name }
import ./plan { NameId, Plan, StepId, WorkerId }

// One worker's readings of each step, oldest first. A step that it never started may be left out.
pub data Section { readings: Map<StepId, List<Counters>> = Map() }

pub data Capture {
  revision: Revision,
  names: List<Name>,
  plan: Plan,
  sections: Map<WorkerId, Section>,
}

// One step's counters, over all of its workers. They're lower bounds if `is_partial`.
pub data Work {
  counters: Counters,            // as they were stored, so with only the executions that finished
  unfinished: Size = 0,          // how many workers left an execution unfinished
  is_interrupted: Bool = false,  // a worker began the step, and finished no execution
  is_partial: Bool,
} where unfinished == 0 or is_interrupted

// All the executions, finished or not. The finished ones alone may fill an Int.
pub fn Work.executions(self) -> u64 {
  claim result == @counters.executions + @unfinished

  u64(@counters.executions) + u64(@unfinished)
}

// What the capture says that one worker did for one step.
pub spec fn Capture.recorded(self, worker: WorkerId, id: StepId, counter: Counter) -> Int {
  claim result >= 0

  section = @sections.get(worker) else return 0
  readings = section.readings.get(id) else return 0
  @revision.amount(readings, counter)
}

// Executions are counted as they end, so rows without any came from one that never finished.
pub spec fn Capture.worker_has_unfinished_execution(self, worker: WorkerId, id: StepId) -> Bool {
  @recorded(worker, id, :rows) > 0 and @recorded(worker, id, :executions) == 0
}

// The worker adds to the step's count of executions, finished or not. Time alone adds none.
pub spec fn Capture.worker_has_execution(self, worker: WorkerId, id: StepId) -> Bool {
  @recorded(worker, id, :rows) > 0 or @recorded(worker, id, :executions) > 0
}

spec fn Capture.worker_is_interrupted(self, worker: WorkerId, id: StepId) -> Bool {
  @recorded(worker, id, :executions) == 0
    and (@recorded(worker, id, :rows) > 0 or @recorded(worker, id, :micros) > 0)
}

pub spec fn Capture.step_is_interrupted(self, id: StepId) -> Bool {
  step = @plan.steps.get(id) else return false
  step.workers.any(worker => @worker_is_interrupted(worker, id))
}

pub spec fn Capture.is_work_of(self, id: StepId, work: Work) -> Bool {
  step = @plan.steps.get(id) else return false
  work.is_partial == step.workers.any(worker => not @sections.has(worker))
    and work.unfinished
      == step.workers.count(worker => @worker_has_unfinished_execution(worker, id))
    and work.is_interrupted == @step_is_interrupted(id)
    and every counter: Counter {
      work.counters.value(counter) == step.workers.sum(worker => @recorded(worker, id, counter))
    }
}

// Each worker's readings of the step are ones that the revision allows, and their sums fit.
pub spec fn Capture.can_combine(self, id: StepId) -> Bool {
  step = @plan.steps.get(id) else return false
  (every worker in step.workers {
    if @sections.get(worker) is some(section) and section.readings.get(id) is some(readings) {
      @revision.allows(readings)
    }
  })
    and every counter: Counter {
      step.workers.sum(worker => @recorded(worker, id, counter)) <= Int.max_value()
    }
}

pub fn Capture.work(self, id: StepId) -> Work {
  require id < @plan.steps.size
  claim succeeds == @can_combine(id)
  claim if succeeds { @is_work_of(id, result) }

  workers = @plan.steps[id].workers
  var total = Counters {}, unfinished = 0, is_interrupted = false
  for at, worker in workers {
    invariant every counter: Counter {
      total.value(counter) == workers[..at].sum(done => @recorded(done, id, counter))
    }

    invariant unfinished == workers[..at].count(done => @worker_has_unfinished_execution(done, id))
    invariant is_interrupted == workers[..at].any(done => @worker_is_interrupted(done, id))

    section = @sections.get(worker) else continue
    readings = section.readings.get(id) else continue
    stored = @revision.total(readings)
    total = total.plus(stored)
    if stored.executions > 0 { continue }
    if stored.rows > 0 { unfinished += 1 }
    if stored.rows > 0 or stored.micros > 0 { is_interrupted = true }
  }

  is_partial = workers.any(worker => not @sections.has(worker))
  Work { counters: total, unfinished, is_interrupted, is_partial }
}

// This capture is `whole` with any of its sections lost.
pub spec fn Capture.is_left_of(self, whole: Capture) -> Bool {
  @revision == whole.revision
    and @plan.steps == whole.plan.steps
    and every worker, section in @sections {
      whole.sections.get(worker) is some(original) and identical(section, original)
    }
}

// No counter is above the true one, and if the work isn't marked as partial, it's the true work.
pub spec fn Work.bounds(self, truth: Work) -> Bool {
  (@is_partial or self == truth)
    and @unfinished <= truth.unfinished
    and every counter: Counter { @counters.value(counter) <= truth.counters.value(counter) }
}

pub proof fn lost_sections_give_lower_bounds(
  whole: Capture,
  seen: Capture,
  id: StepId,
  truth: Work,
  found: Work,
) {
  require seen.is_left_of(whole), whole.is_work_of(id, truth), seen.is_work_of(id, found)
  claim found.bounds(truth)

  // Each worker's readings are either all there or all lost.
  prove every worker in whole.plan.steps[id].workers {
    every counter: Counter {
      seen.recorded(worker, id, counter)
        == if seen.sections.has(worker) { whole.recorded(worker, id, counter) } else { 0 }
    }
  }
}

pub fn Capture.missing_workers(self) -> List<WorkerId> {
  claim every worker: WorkerId {
    result.has(worker)
      == (not @sections.has(worker) and @plan.steps.any(step => step.workers.has(worker)))
  }

  @plan.workers().filter(worker => not @sections.has(worker))
}

pub fn Capture.name(self, id: NameId) -> read Name {
  @names.get(id) else panic("a step's names are checked against the pool as it's read")
}
