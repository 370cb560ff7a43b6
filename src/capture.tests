import ./plan { Step }

fn ran(rows: Int) -> List<Counters> { [Counters { rows, executions: 1, micros: rows * 2 }] }

// Workers 1 and 2 scan, and worker 0 gathers their rows.
fn parallel_scan() -> Capture {
  Capture {
    revision: :increments,
    names: [],
    plan: Plan([
      Step { operator: :scan, estimate: 35, workers: [1, 2] },
      Step { operator: :gather, estimate: 70, inputs: [0] },
    ]),
    sections: Map.of_pairs([
      (0, Section { readings: Map.of_pairs([(1, ran(70))]) }),
      (1, Section { readings: Map.of_pairs([(0, ran(30))]) }),
      (2, Section { readings: Map.of_pairs([(0, ran(40))]) }),
    ]),
  }
}

test "workers' counters are added up" {
  expect parallel_scan().work(0)
    == Work { counters: Counters { rows: 70, executions: 2, micros: 140 }, is_partial: false }
  expect parallel_scan().plan.workers() == [0, 1, 2]
  expect parallel_scan().missing_workers().is_empty()
}

test "a missing section marks only the steps that its worker was given" {
  var seen = parallel_scan()
  _ = seen.sections.swap_remove(2)
  expect seen.work(0) == Work { counters: ran(30)[0], is_partial: true }
  expect seen.work(1) == Work { counters: ran(70)[0], is_partial: false }
  expect seen.missing_workers() == [2]
}

test "an idle worker isn't a missing one" {
  var seen = parallel_scan()
  seen.sections[2] = Section {}
  expect seen.work(0) == Work { counters: ran(30)[0], is_partial: false }
}

test "each worker with rows but no executions has one unfinished, whatever the others did" {
  var seen = Capture { ..parallel_scan(), revision: each(Revision.all) }
  begun = seen.revision.readings([Counters { rows: 5 }, Counters { rows: 5 }, Counters {}])
  seen.sections[1].readings[0] = begun
  expect seen.work(0).unfinished == 1 and seen.work(0).executions() == 2
  seen.sections[2].readings[0] = begun
  expect seen.work(0).unfinished == 2 and seen.work(0).executions() == 2
}

test "a worker that finished an execution, or gave no rows, has none unfinished" {
  var seen = Capture { ..parallel_scan(), revision: each(Revision.all) }
  seen.sections[1].readings[0] =
    seen.revision.readings([Counters { rows: 5 }, Counters { executions: 1 }, Counters { rows: 5 }])
  seen.sections[2].readings[0] = [Counters { micros: 100 }]
  expect seen.work(0).unfinished == 0 and seen.work(0).executions() == 1
}

test "a step is interrupted if one worker's readings come to rows or time, and no execution" {
  var seen = Capture { ..parallel_scan(), revision: each(Revision.all) }
  (worker, begun) = (each(1, 2), each(Counters { rows: 1 }, Counters { micros: 1 }))
  seen.sections[worker].readings[0] = seen.revision.readings([begun, Counters {}])
  expect seen.work(0).is_interrupted and not seen.work(1).is_interrupted
  seen.sections[worker].readings[0] = seen.revision.readings([Counters { executions: 1 }, begun])
  expect not seen.work(0).is_interrupted
  seen.sections[worker].readings[0] = [Counters {}]
  expect not seen.work(0).is_interrupted
}
