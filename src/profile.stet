// Where the time went: each step's own work, and its total with the steps that it owns.
import ./capture { Capture, Work, lost_sections_give_lower_bounds }
import ./counters { BadReadings, Count }
import ./plan { Plan }

pub data Total { micros: Count, is_partial: Bool }

// Both lists have an item for each step.
pub data Profile { own: List<Work>, totals: List<Total> }

pub fn Profile.new(capture: Capture) -> Profile {
  claim succeeds == has_valid_counters(capture)
  claim if succeeds {
    result.own.size == result.totals.size == capture.plan.steps.size
  }

  claim if succeeds {
    every id, work in result.own { capture.is_work_of(id, work) }
  }

  // The query's total has each step's time exactly once, however many steps read it.
  claim if succeeds { is_total_of(result.totals[capture.plan.root()], result.own) }
  claim if succeeds { adds_up(capture.plan, result.own, result.totals) }

  var own = List<Work>()
  for id in 0..capture.plan.steps.size { own.push(capture.work(id)) }

  prove every id, work in own { work.counters.value(:micros) == recorded_micros(capture, id) }
  prove every end in 0..=own.size {
    own[..end].sum(work => work.counters.micros)
      == range_list(0, end).sum(id => recorded_micros(capture, id))
  }

  totals = add_up(capture.plan, own)
  Profile { own, totals }
}

// Refuses the same counters as a Profile would, for a caller that has no use for one.
pub fn check_counters(capture: Capture) {
  claim succeeds == has_valid_counters(capture)

  var micros: i128 = 0
  for id in 0..capture.plan.steps.size {
    invariant micros == range_list(0, id).sum(done => recorded_micros(capture, done))

    micros += capture.work(id).counters.micros
  }

  if micros > Int.max_value() { fail BadReadings.too_large }
}

// What FORMAT.md asks of a capture's counters.
spec fn has_valid_counters(capture: Capture) -> Bool {
  (every id in 0..capture.plan.steps.size { capture.can_combine(id) })
    and range_list(0, capture.plan.steps.size).sum(id => recorded_micros(capture, id))
      <= Int.max_value()
}

spec fn recorded_micros(capture: Capture, id: Int) -> Int {
  if id < 0 or id >= capture.plan.steps.size { return 0 }
  capture.plan.steps[id].workers.sum(worker => capture.recorded(worker, id, :micros))
}

pub spec fn is_total_of(total: Total, own: [Work]) -> Bool {
  total.micros == own.sum(work => work.counters.micros)
    and total.is_partial == own.any(work => work.is_partial)
}

// Each step's total is its own time and the totals of the steps that it owns, and is partial if any
// of those is.
pub spec fn adds_up(plan: Plan, own: [Work], totals: [Total]) -> Bool {
  own.size == totals.size == plan.steps.size and every top, total in totals {
    total.micros == own[top].counters.micros + owned_micros(plan, totals, top, plan.owners.size)
      and total.is_partial
        == (own[top].is_partial or owns_partial(plan, totals, top, plan.owners.size))
  }
}

// These two look at the steps before `end` that `top` owns.
spec fn owned_micros(plan: Plan, totals: [Total], top: Int, end: Int) -> Int {
  require 0 <= end <= plan.owners.size < totals.size

  range_list(0, end).sum(id => if plan.owners[id] == top { totals[id].micros } else { 0 })
}

spec fn owns_partial(plan: Plan, totals: [Total], top: Int, end: Int) -> Bool {
  require 0 <= end <= plan.owners.size < totals.size

  any id in 0..end { plan.owners[id] == top and totals[id].is_partial }
}

fn add_up(plan: Plan, own: [Work]) -> List<Total> {
  require own.size == plan.steps.size
  claim if succeeds {
    result.size == own.size and is_total_of(result[plan.root()], own)
  }

  claim if succeeds { adds_up(plan, own, result) }
  claim fails == (own.sum(work => work.counters.micros) > Int.max_value())

  var totals = own.map(work => Total { micros: work.counters.micros, is_partial: work.is_partial })

  // A step comes before its owner, so its total is complete by the time that it's passed up.
  for id, owner in plan.owners {
    invariant totals[id..].sum(total => total.micros) == own.sum(work => work.counters.micros)
    invariant totals[id..].any(total => total.is_partial) == own.any(work => work.is_partial)
    invariant every top, total in totals {
      total.micros == own[top].counters.micros + owned_micros(plan, totals, top, id)
    }

    invariant every top, total in totals {
      total.is_partial == (own[top].is_partial or owns_partial(plan, totals, top, id))
    }

    totals[owner] = Total {
      micros: counters.add(totals[owner].micros, totals[id].micros),
      is_partial: totals[owner].is_partial or totals[id].is_partial,
    }
  }

  totals
}

// The time isn't above the true one, and if it isn't marked as partial, it's the true total.
pub spec fn Total.bounds(self, truth: Total) -> Bool {
  @micros <= truth.micros and (@is_partial or self == truth)
}

// However many sections are lost, every step's counters and its total are bounds on the true ones.
pub proof fn lost_sections_bound_the_profile(whole: Capture, seen: Capture) {
  require seen.is_left_of(whole)
  claim if Profile(seen) returns found and Profile(whole) returns truth {
    every id in 0..whole.plan.steps.size {
      found.own[id].bounds(truth.own[id]) and found.totals[id].bounds(truth.totals[id])
    }
  }

  if Profile(seen) returns found and Profile(whole) returns truth {
    prove every id in 0..whole.plan.steps.size { found.own[id].bounds(truth.own[id]) } by {
      lost_sections_give_lower_bounds(whole, seen, id, truth.own[id], found.own[id])
    }

    totals_keep_bounds(whole.plan, truth, found, whole.plan.steps.size)
  }
}

// A total is made from those of earlier steps, so the bounds carry upward one step at a time.
proof fn totals_keep_bounds(graph: Plan, truth: Profile, found: Profile, end: Int) {
  require adds_up(graph, truth.own, truth.totals), adds_up(graph, found.own, found.totals)
  require every id, work in found.own { work.bounds(truth.own[id]) }
  require 0 <= end <= graph.steps.size
  claim every id in 0..end { found.totals[id].bounds(truth.totals[id]) }

  if end > 0 { totals_keep_bounds(graph, truth, found, end - 1) }
}
