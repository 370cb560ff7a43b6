import ./fixtures { took }
import ./likeness { Head }

// Each step is given as a number that it shares with any that are alike, and its work.
fn lines_for(before: [(Int, Work)], after: [(Int, Work)]) -> List<Line> {
  (earlier, later) = (before.map(step => look_of(step.0)), after.map(step => look_of(step.0)))
  (old_work, new_work) = (before.map(step => step.1), after.map(step => step.1))
  listed(
    Side { looks: earlier, own: old_work },
    Side { looks: later, own: new_work },
    Pairing(earlier, later),
  )
}

fn look_of(name: Int) -> Look {
  Look { head: Head { operator: :scan, names: [name] }, shape: name, values: [] }
}

test "the largest increase is first, and ties go by AFTER's numbers and then by BEFORE's" {
  lines = lines_for(
    [(0, took(5)), (1, took(9)), (2, took(5)), (3, took(6)), (4, took(7)), (5, took(0))],
    [(3, took(1)), (1, took(4)), (6, took(0)), (4, took(8))],
  )
  expect lines.map(one => (one.change.micros, one.was, one.now))
    == [(1, 4, 3), (0, none, 2), (0, 5, none), (-5, 3, 0), (-5, 1, 1), (-5, 0, none), (-5, 2, none)]
}

test "a pair is left out only if its times and executions are the same and unmarked" {
  expect lines_for([(0, took(5))], [(0, took(5))]).is_empty()
  other = each(took(6), took(5, executions: 2), took(5, is_partial: true))
  expect lines_for([(0, took(5))], [(0, other)]).size == 1
  expect lines_for([(0, other)], [(0, took(5))]).size == 1
}

test "executions are compared as they're printed, whether or not they finished" {
  stopped = Work { ..took(5, executions: 0), unfinished: 1, is_interrupted: true }
  expect lines_for([(0, took(5))], [(0, stopped)]).is_empty()
  expect lines_for([(0, took(5, executions: 0))], [(0, stopped)]).size == 1
}

test "the longest time that a capture can hold may come or go" {
  most = Int.max_value()
  expect lines_for([(0, took(most))], [(1, took(most, is_partial: true))]).map(one => one.change)
    == [Change { micros: most, certainty: :at_least }, Change { micros: -most, certainty: :exact }]
}

test "a change under the minimum is left out, up or down, and one of exactly that size stays" {
  lines = lines_for(
    [(0, took(5000)), (1, took(5000)), (2, took(5000)), (3, took(5000)), (4, took(7))],
    [(0, took(7000)), (1, took(6999)), (2, took(3001)), (3, took(3000)), (5, took(0))],
  )
  short = shortlist(lines, min_ms: 2)
  expect short.lines.map(one => one.change.micros) == [2000, -2000]
  expect (short.left_out, short.left_out_sum.micros) == (4, -7)
  expect shortlist(lines, min_ms: 0).lines == lines
}

test "a line stays at any minimum if its values differ or a missing worker could alter it" {
  (whole, partial) = (took(5), took(5, is_partial: true))
  lines = each(
    lines_for([(0, whole)], [(0, partial)]),
    lines_for([(0, partial)], [(0, whole)]),
    lines_for([(0, partial)], [(0, partial)]),
    lines_for([(0, partial)], [(1, partial)]),
    lines_for([(0, whole)], [(0, took(6))]).map(one => Line { ..one, values_differ: true }),
  )
  expect shortlist(lines, min_ms: each(1, Int.max_value())).lines == lines
}

test "the longest time that a capture can hold may be left out" {
  most = Int.max_value()
  (before, after) = each((most, 0), (0, most), (most, most))
  lines = lines_for([(0, took(before))], [(1, took(after))])
  expect shortlist(lines, min_ms: most / 1000).lines == lines.filter(one => one.change.micros != 0)

  short = shortlist(lines, min_ms: each(most / 1000 + 1, most))
  expect (short.left_out, short.left_out_sum.micros) == (2, after - before)
}
