import ./capture { Capture }
import ./names { Name }
import ./plan { Plan, Step }
import ./queries { Query }

fn paired(before: Capture, after: Capture) -> Pairing {
  (earlier, later) = likeness.looks(before, after)
  Pairing(earlier, later)
}

// Sorts a scan of each table in turn, and appends the results.
fn sorting(tables: [Int]) -> Capture {
  var steps = List<Step>(), sorts = List<StepId>()
  for table in tables {
    steps.push(Step { operator: :scan, estimate: 1, names: [table] })
    sorts.push(steps.size)
    steps.push(Step { operator: :sort, estimate: 1, inputs: [steps.size - 1] })
  }

  steps.push(Step { operator: :append, estimate: 1, inputs: sorts })
  pool = List.filled_by(4, id => Name { kind: :table, text: "t{id}" })
  Capture { revision: :increments, names: pool, plan: Plan(steps), sections: Map() }
}

test "a step goes to one that reads the same things, before a lower one that's only alike" {
  expect paired(sorting([0, 1]), sorting([1, 0])).was == [2, 3, 0, 1, 4]
  expect paired(sorting([0]), sorting([1, 0])).was == [none, none, 0, 1, 2]
  expect paired(sorting([1, 0]), sorting([0])).now == [none, none, 0, 1, 2]
}

test "in each round the lowest numbers pair first, and no step pairs twice" {
  expect paired(sorting([0, 0]), sorting([0, 0, 0])).was == [0, 1, 2, 3, none, none, 4]
  expect paired(sorting([0, 1]), sorting([2, 3, 3])).was == [none, 1, none, 3, none, none, 4]
}

fn expect_as_modeled(both: (Query, Query)) {
  (before, after) = both
  pairs = queries.pairs(before, after)
  found = paired(before.capture(), after.capture())
  expect found.now == before.world.ids().map(id => pairs.first_where(pair => pair.0 == id)?.1)
  expect found.was == after.world.ids().map(id => pairs.first_where(pair => pair.1 == id)?.0)
}

test "the pairs match a slow model" {
  for seed in 0..500 { expect_as_modeled(queries.mixed(seed)) }
}
