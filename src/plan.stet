// The graph of steps. A step's inputs come before it, so the last step is the root.

pub type StepId = Size
pub type NameId = Size
pub type WorkerId = Int where it >= 0  // only a label, so it can be larger than any list

pub table Operator | code: Int | title: Str {
  scan             | 1         | "Scan"
  index_scan       | 2         | "Index scan"
  filter           | 3         | "Filter"
  hash_join        | 4         | "Hash join"
  merge_join       | 5         | "Merge join"
  nested_loop      | 6         | "Nested loop"
  aggregate        | 7         | "Aggregate"
  sort             | 8         | "Sort"
  limit            | 9         | "Limit"
  materialize      | 10        | "Materialize"
  append           | 11        | "Append"
  gather           | 12        | "Gather"
}

pub data Step {
  operator: Operator,
  estimate: Int,  // the rows that the planner expected from one execution by one worker
  names: List<NameId> = [],
  inputs: List<StepId> = [],
  workers: List<WorkerId> = [0],  // those that were given the step, in rising order
} where estimate >= 0

pub type BadPlan = empty | late_input(StepId) | unread(StepId) | bad_workers(StepId)

pub fn BadPlan.message(self) -> Text {
  match self {
    :empty => "the plan has no steps"
    :late_input(id) => "step #{id} has an input that doesn't come before it"
    :unread(id) => "step #{id} isn't the last, but no step reads it"
    :bad_workers(id) => "step #{id} must list one or more workers, in rising order"
  }
}

// Each step but the root has an owner, which is the first step that reads it. The owners make a
// tree out of the graph, along which work is both added up and printed.
pub type Plan { pub readonly steps: List<Step>, pub readonly owners: List<StepId> }
  claim @owners.size == @steps.size - 1
  claim every id, step in @steps {
    every input in step.inputs { input < id }
  }
  claim every id, owner in @owners { id < owner and is_first_reader(@steps, owner, id) }

  // A worker that was listed twice would have its work counted twice.
  claim every step in @steps { step.has_rising_workers() }

pub spec fn reads(steps: [Step], reader: Int, input: Int) -> Bool {
  0 <= reader < steps.size and steps[reader].inputs.any(id => id == input)
}

// `top` reads `id`, or reads a step that has it beneath.
pub spec fn Plan.has_beneath(self, top: Int, id: Int) -> Bool {
  decreases top

  0 <= top < @steps.size
    and any input in @steps[top].inputs { input == id or @has_beneath(input, id) }
}

spec fn is_first_reader(steps: [Step], reader: Int, input: Int) -> Bool {
  reads(steps, reader, input) and every other in 0..reader { not reads(steps, other, input) }
}

spec fn Step.has_rising_workers(self) -> Bool {
  @workers.size > 0 and every later in 0..@workers.size {
    every earlier in 0..later { @workers[earlier] < @workers[later] }
  }
}

// What FORMAT.md asks of a list of steps.
spec fn is_valid(steps: [Step]) -> Bool {
  steps.size > 0
    and (every id, step in steps {
      step.has_rising_workers() and step.inputs.all(input => input < id)
    })
    and every id in 0..steps.size - 1 {
      any reader in 0..steps.size { reads(steps, reader, id) }
    }
}

pub fn Plan.new(take steps: List<Step>) -> Plan {
  claim succeeds == is_valid(old steps)
  claim if succeeds { result.steps == old steps }

  if steps.is_empty() { fail BadPlan.empty }
  for id, step in steps {
    if step.inputs.any(input => input >= id) { fail BadPlan.late_input(id) }
    if step.workers.is_empty() or not is_rising(step.workers) { fail BadPlan.bad_workers(id) }
  }

  owners = find_owners(steps)
  Plan { steps, owners }
}

fn is_rising(workers: [WorkerId]) -> Bool {
  every at in 1..workers.size { workers[at - 1] < workers[at] }
}

fn find_owners(steps: [Step]) -> List<StepId> {
  require steps.size > 0
  claim if succeeds { result.size == steps.size - 1 }
  claim if succeeds {
    every id, owner in result { is_first_reader(steps, owner, id) }
  }

  claim if fails {
    any id in 0..steps.size - 1 {
      every reader in 0..steps.size { not reads(steps, reader, id) }
    }
  }

  var first_readers = Map<StepId, StepId>()
  for id, step in steps {
    invariant every known, reader in first_readers { is_first_reader(steps, reader, known) }
    invariant every reader in 0..id {
      every input in steps[reader].inputs { first_readers.has(input) }
    }

    for input in step.inputs {
      if not first_readers.has(input) { first_readers[input] = id }
    }
  }

  var owners = List<StepId>()
  for id in 0..steps.size - 1 {
    owners.push(first_readers.get(id) else fail BadPlan.unread(id))
  }

  owners
}

pub fn Plan.root(self) -> StepId { @owners.size }

// Says how many times each step is named as an input. A step is shared if that's more than once.
pub fn Plan.use_counts(self) -> List<Int> {
  claim result.size == @steps.size
  claim every id, uses in result {
    uses == @steps.sum(step => step.inputs.count(input => input == id))
  }

  var counts = List.filled(@steps.size, 0)
  for step in @steps {
    for input in step.inputs { counts[input] += 1 }
  }

  counts
}

// Every worker that was given a step, in rising order.
pub fn Plan.workers(self) -> List<WorkerId> {
  claim every worker: WorkerId {
    result.has(worker) == @steps.any(step => step.workers.has(worker))
  }

  var workers = Set<WorkerId>()
  for at, step in @steps {
    invariant every worker: WorkerId {
      workers.has(worker) == @steps[..at].any(done => done.workers.has(worker))
    }

    workers.extend(step.workers)
  }

  workers.keys().sorted()
}

pub fn Plan.gives(self, id: StepId, worker: WorkerId) -> Bool {
  claim result == (id < @steps.size and @steps[id].workers.has(worker))

  step = @steps.get(id) else return false
  step.workers.get(step.workers.partition_point(other => other < worker)) == worker
}
