// Builds small captures of any shape from generated values, and says slowly what's true of them.
import random
import ./capture { Capture, Section }
import ./counters { Counters, Revision }
import ./plan { Plan, Step, StepId, WorkerId }

pub const max_steps = 12

pub type Worker = Int where 0 <= it <= 2
pub data Burst { worker: Worker, rows: u16, executions: u8, micros: u32 }

// The leader is given the step even if it does nothing.
pub data Draft { estimate: u8, inputs: List<u8>, bursts: List<Burst>, leader: Worker = 0 }
  where bursts.size <= 6

pub data World { revision: Revision, drafts: List<Draft>, lost: List<Worker> }
  where 1 <= drafts.size <= max_steps

// A generated world seldom mixes good estimates with bad ones, or whole steps with partial ones,
// and its times seldom tie. These do.
pub fn mixed(seed: Int) -> World {
  var rng = random.new(seed)
  drafts = List.filled_by(1 + rng.below(max_steps), _ => Draft {
    estimate: pick(edit rng, [0, 2, 20, 20, 20, 20, 20, 20, 200]),
    inputs: List.filled_by(rng.below(4), _ => u8(rng.below(256))),
    bursts: List.filled_by(rng.below(3), _ => Burst {
      worker: pick(edit rng, [0, 0, 0, 1, 2]),
      rows: pick(edit rng, [0, 19, 20, 20, 21, 25, 30, 9000]),
      executions: pick(edit rng, [0, 1, 1, 1, 3]),
      micros: pick(edit rng, [0, 999, 1000, 1000, 1_234_567]),
    }),
    leader: pick(edit rng, [0, 0, 0, 1, 2]),
  })

  lost: List<Worker> = List.filled_by(rng.below(3), _ => pick(edit rng, [0, 1, 1, 2, 2]))
  World { revision: pick(edit rng, Revision.all), drafts, lost }
}

pub fn pick<T: Copy>(edit rng: random.Rng, choices: [T]) -> T { choices[rng.below(choices.size)] }

pub fn World.inputs(self, id: StepId) -> List<StepId> {
  if id == 0 { return [] }
  var inputs: List<StepId> = @drafts[id].inputs.map(choice => StepId(Int(choice) % id))
  if id == @drafts.size - 1 {
    for other in 0..id {
      if not any reader in 0..id { @inputs(reader).has(other) } { inputs.push_unique(other) }
    }
  }

  inputs
}

pub fn World.workers(self, id: StepId) -> List<WorkerId> {
  var workers: List<WorkerId> = [@drafts[id].leader]
  for burst in @drafts[id].bursts { workers.push_unique(burst.worker) }
  workers.sorted()
}

pub fn World.capture(self) -> Capture {
  var steps = List<Step>(), sections = Map<WorkerId, Section>()
  for id, draft in @drafts {
    workers = @workers(id)
    steps.push(Step { operator: :append, estimate: draft.estimate, inputs: @inputs(id), workers })
    for worker in workers.filter(worker => not @lost.any(lost => lost == worker)) {
      increments = draft.bursts.filter(burst => burst.worker == worker).map(burst => Counters {
        rows: burst.rows,
        executions: burst.executions,
        micros: burst.micros,
      })

      sections.get_or_insert(worker, Section {}).readings[id] = @revision.readings(increments)
    }
  }

  Capture { revision: @revision, names: [], plan: Plan(steps), sections }
}

// The bursts of a step that weren't lost with their worker's section.
pub fn World.seen(self, id: StepId) -> List<Burst> {
  @drafts[id].bursts.filter(burst => not @lost.has(burst.worker))
}

pub fn World.lost_some_of(self, id: StepId) -> Bool {
  @lost.any(worker => @workers(id).has(worker))
}

pub fn World.rows(self, id: StepId) -> Int { @seen(id).sum(burst => Int(burst.rows)) }
pub fn World.micros(self, id: StepId) -> Int { @seen(id).sum(burst => Int(burst.micros)) }

pub fn World.executions(self, id: StepId) -> Int {
  @seen(id).sum(burst => Int(burst.executions)) + @unfinished(id)
}

// A worker has one unfinished execution if it gave some rows and finished no execution.
pub fn World.unfinished(self, id: StepId) -> Int {
  @workers(id).count(worker => {
    bursts = @seen(id).filter(burst => burst.worker == worker)
    bursts.any(burst => burst.rows > 0) and bursts.all(burst => burst.executions == 0)
  })
}

// Some worker gave rows or took time, and finished no execution.
pub fn World.is_interrupted(self, id: StepId) -> Bool {
  @seen(id).any(begun => {
    (begun.rows > 0 or begun.micros > 0)
      and @seen(id).all(burst => burst.worker != begun.worker or burst.executions == 0)
  })
}

pub fn World.was_stopped(self) -> Bool { @ids().any(id => @is_interrupted(id)) }

// The same world, but these workers were stopped before they finished any execution.
pub fn World.stopping(take self, workers: [Worker]) -> World {
  for edit draft in @drafts {
    for edit burst in draft.bursts {
      if workers.has(burst.worker) { burst.executions = 0 }
    }
  }

  self
}

// The same rows, from 85 times as many executions. That takes a mixed world's largest, 3, to 255.
pub fn World.seldom_matching(take self) -> World {
  for edit draft in @drafts {
    for edit burst in draft.bursts { burst.executions *= 85 }
  }

  self
}

pub fn World.ids(self) -> List<StepId> { List.filled_by(@drafts.size, id => id) }

pub fn World.first_reader(self, id: StepId) -> StepId? {
  @ids().find_where(reader => @inputs(reader).has(id))
}

// Follows first readers upward from `id`, and says whether they lead to `top`.
pub fn World.is_counted_under(self, id: StepId, top: StepId) -> Bool {
  id == top or (@first_reader(id) is some(reader) and @is_counted_under(reader, top))
}

pub fn World.beneath(self, top: StepId) -> Set<StepId> {
  var found = Set.of(@inputs(top))
  for id in reverse 0..top {
    if found.has(id) { found.extend(@inputs(id)) }
  }

  found
}

pub fn World.is_badly_wrong(self, id: StepId, factor: Int) -> Bool {
  @times_too_low(id) >= factor or @times_too_high(id) >= factor
}

pub fn World.times_too_low(self, id: StepId) -> Int {
  if @executions(id) == 0 { return 0 }
  @rows(id) / @executions(id) / max(Int(@drafts[id].estimate), 1)
}

pub fn World.times_too_high(self, id: StepId) -> Int {
  if @drafts[id].estimate <= 1 or @is_interrupted(id) { return 0 }
  in_all = Int(@drafts[id].estimate) * @executions(id)
  if @rows(id) == 0 { in_all } else { in_all / @rows(id) }
}
