// Makes captures to try the tool on.
import random
import ./capture { Capture, Section }
import ./counters { Count, Counters, Revision }
import ./names { Kind, Name }
import ./plan { NameId, Operator, Plan, Step, StepId, WorkerId }

// What one worker did for one step.
data Run { worker: WorkerId, counters: Counters }

fn run(worker: WorkerId, rows: Count, micros: Count, executions: Count = 1) -> Run {
  Run { worker, counters: Counters { rows, executions, micros } }
}

type Builder {
  revision: Revision,
  pool: Map<Name, NameId> = Map(),
  steps: List<Step> = [],
  sections: Map<WorkerId, Section> = Map(),
}

fn Builder.add(
  edit self,
  operator: Operator,
  inputs: [StepId],
  words: [(Kind, Str)],
  estimate: Count,
  runs: [Run],
) -> StepId {
  id = @steps.size
  var step = Step { operator, estimate, inputs, workers: runs.map(one => one.worker) }
  for (kind, text) in words {
    next = @pool.size
    step.names.push(@pool.get_or_insert(Name { kind, text }, next))
  }

  @steps.push(step)
  for one in runs {
    readings = as_readings(@revision, one.counters)
    @sections.get_or_insert(one.worker, Section {}).readings[id] = readings
  }

  id
}

fn as_readings(revision: Revision, work: Counters) -> List<Counters> {
  revision.readings(in_two_parts(work)) catch _ {
    panic("the parts of a count add up to that count")
  }
}

// With a single reading, the two revisions would store the same numbers.
fn in_two_parts(whole: Counters) -> List<Counters> {
  Counters { rows, executions, micros } = whole
  [
    Counters {
      rows: rows.ceil_div(2),
      executions: executions.ceil_div(2),
      micros: micros.ceil_div(2),
    },
    Counters { rows: rows / 2, executions: executions / 2, micros: micros / 2 },
  ]
}

fn Builder.finish(take self) -> Capture {
  graph = Plan(@steps) catch _ { panic("a sample's steps make a valid plan") }
  Capture { revision: @revision, names: @pool.keys(), plan: graph, sections: @sections }
}

// "Which of Wellington's larger orders were refunded?" The planner makes two mistakes: it takes
// city and country to be independent, and its count of refunds is out of date.
pub fn refunds(revision: Revision) -> Capture {
  var query = Builder { revision }
  customers = query.add(:scan, [], [(:table, "customers")], 100_000, [
    run(1, 101_200, 61_400),
    run(2, 99_500, 58_900),
    run(3, 99_300, 60_200),
  ])
  locals = query.add(
    :filter,
    [customers],
    [(:column, "country"), (:value, "NZ"), (:column, "city"), (:value, "Wellington")],
    20,
    [run(1, 820, 9100), run(2, 770, 8800), run(3, 810, 8900)],
  )
  orders = query.add(:index_scan, [], [(:table, "orders"), (:index, "by_customer")], 5, [
    run(1, 4150, 402_000, 820),
    run(2, 3890, 371_500, 770),
    run(3, 4200, 395_300, 810),
  ])
  joined = query.add(:nested_loop, [locals, orders], [], 100, [
    run(1, 4150, 5200),
    run(2, 3890, 4900),
    run(3, 4200, 5100),
  ])
  gathered = query.add(:gather, [joined], [], 300, [run(0, 12_240, 14_600)])
  saved =
    query.add(:materialize, [gathered], [(:subplan, "local_orders")], 300, [run(0, 12_240, 22_300)])
  average =
    query.add(:aggregate, [saved], [(:builtin, "avg"), (:column, "price")], 1, [run(0, 1, 3100)])
  refunded = query.add(:scan, [], [(:table, "refunds")], 50_000, [run(0, 1200, 88_000)])
  matched =
    query.add(:hash_join, [saved, refunded], [(:column, "order_id")], 250, [run(0, 410, 131_700)])
  larger = query.add(:nested_loop, [average, matched], [(:column, "price")], 80, [run(0, 130, 900)])
  _ = query.add(:sort, [larger], [(:function, "fraud_score")], 80, [run(0, 130, 2400)])
  query.finish()
}

// The same query for a town with a fortieth of the customers, which is what the planner expected.
pub fn fast(revision: Revision) -> Capture {
  var query = refunds(revision)
  for edit name in query.names {
    if name.text == "Wellington" { name.text = "Napier" }
  }

  for _, edit section in query.sections {
    for id, edit readings in section.readings {
      var work = revision.total(readings) catch _ { panic("a sample's readings are valid") }
      if id is 1..=5 { work.rows /= 40 }
      if id is 2..=5 { work.micros /= 40 }
      if id == 2 { work.executions /= 40 }
      readings = as_readings(revision, work)
    }
  }

  query
}

// A query that was stopped while both of its scans were running. One had already given far more
// rows than its estimate, and the other had hardly begun.
pub fn stopped(revision: Revision) -> Capture {
  var query = Builder { revision }
  orders = query.add(:scan, [], [(:table, "orders, old")], 10, [
    run(1, 50_000, 900_000, executions: 0),
    run(2, 30_000, 600_000, executions: 0),
  ])
  named = query.add(:filter, [orders], [(:column, "name"), (:value, "O'Brien")], 10, [
    run(1, 5000, 600),
    run(2, 3000, 400, executions: 0),
  ])
  refunded = query.add(:scan, [], [(:table, "refunds")], 50_000, [run(0, 40, 300, executions: 0)])
  _ = query.add(:hash_join, [named, refunded], [], 20, [run(0, 0, 100, executions: 0)])
  query.finish()
}

// Joins tables one after another on four workers. About one join in four reuses an earlier scan,
// and about one scan in four has a bad estimate, which the joins above it inherit.
pub fn random_joins(revision: Revision, joins: Size, seed: Int) -> Capture {
  var query = Builder { revision }, rng = random.new(seed)
  var top = query.add_scan(edit rng)
  var scans: List<Source> = [top]
  for _ in 0..joins {
    var other = rng.choice(scans) else panic("the first scan is always there")
    if rng.chance(0.75) {
      other = query.add_scan(edit rng)
      scans.push(other)
    }

    is_skewed = top.is_skewed or other.is_skewed
    top = query.add_random(
      :hash_join,
      [top.id, other.id],
      (:column, "account_id"),
      is_skewed,
      edit rng,
    )
  }

  query.finish()
}

data Source { id: StepId, is_skewed: Bool }

fn Builder.add_scan(edit self, edit rng: random.Rng) -> Source {
  is_skewed = rng.chance(0.25)
  @add_random(:scan, [], (:table, "ledger_{@steps.size}"), is_skewed, edit rng)
}

fn Builder.add_random(
  edit self,
  operator: Operator,
  inputs: [StepId],
  word: (Kind, Str),
  is_skewed: Bool,
  edit rng: random.Rng,
) -> Source {
  estimate = 100 + rng.below(900)
  var runs = List<Run>()
  for worker in 0..4 {
    rows = (estimate + rng.below(50)) * if is_skewed { 30 } else { 1 }
    runs.push(run(worker, rows, micros: rows + rng.below(5000)))
  }

  Source { id: @add(operator, inputs, [word], estimate, runs), is_skewed }
}
