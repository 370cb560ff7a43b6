import ./counters { Counters }
import ./likeness { Head }

fn took(micros: Int, executions: Int = 1, is_partial: Bool = false) -> Work {
  Work { counters: Counters { micros, executions }, is_partial }
}

// Each step is given as a number that it shares with any that are alike, and its work.
fn lines_for(before: [(Int, Work)], after: [(Int, Work)]) -> List<Line> {
  (earlier, later) = (before.map(step => look_of(step.0)), after.map(step => look_of(step.0)))
  (old_work, new_work) = (before.map(step => step.1), after.map(step => step.1))
  listed(
    Side { looks: earlier, own: old_work },
    Side { looks: later, own: new_work },
    Pairing(earlier, later),
  )
}

fn look_of(name: Int) -> Look {
  Look { head: Head { operator: :scan, names: [name] }, shape: name, values: [] }
}

test "the largest increase is first, and ties go by AFTER's numbers and then by BEFORE's" {
  lines = lines_for(
    [(0, took(5)), (1, took(9)), (2, took(5)), (3, took(6)), (4, took(7)), (5, took(0))],
    [(3, took(1)), (1, took(4)), (6, took(0)), (4, took(8))],
  )
  expect lines.map(one => (one.change.micros, one.was, one.now))
    == [(1, 4, 3), (0, none, 2), (0, 5, none), (-5, 3, 0), (-5, 1, 1), (-5, 0, none), (-5, 2, none)]
}

test "a pair is left out only if its times and executions are the same and unmarked" {
  expect lines_for([(0, took(5))], [(0, took(5))]).is_empty()
  other = each(took(6), took(5, executions: 2), took(5, is_partial: true))
  expect lines_for([(0, took(5))], [(0, other)]).size == 1
  expect lines_for([(0, other)], [(0, took(5))]).size == 1
}

test "executions are compared as they're printed, whether or not they finished" {
  stopped = Work { ..took(5, executions: 0), unfinished: 1 }
  expect lines_for([(0, took(5))], [(0, stopped)]).is_empty()
  expect lines_for([(0, took(5, executions: 0))], [(0, stopped)]).size == 1
}

test "the longest time that a capture can hold may come or go" {
  most = Int.max_value()
  expect lines_for([(0, took(most))], [(1, took(most, is_partial: true))]).map(one => one.change)
    == [Change { micros: most, certainty: :at_least }, Change { micros: -most, certainty: :exact }]
}
