import ./counters { Counters }
import ./fixtures { reader_of, took }
import ./plan { Step, StepId }
import ./samples
import ./worlds { World }

test "a shared step is counted once, under its first reader" {
  diamond = Plan([reader_of([]), reader_of([0]), reader_of([0, 0]), reader_of([1, 2])])
  totals = add_up(diamond, [took(1000), took(100), took(10), took(1)])
  expect totals.map(total => total.micros) == [1000, 1100, 10, 1111]
}

test "a total that doesn't fit is refused" {
  expect add_up(Plan([reader_of([]), reader_of([0])]), [
    took(Int.max_value()),
    took(1),
  ]) fails :too_large
}

test "checking the counters gives the same reason as a profile does, even if there are two" {
  var damaged = samples.refunds(:running_totals)
  expect check_counters(damaged) succeeds

  damaged.sections[0].readings[4] = [Counters { micros: Int.max_value() }]
  expect Profile(damaged) fails :too_large
  expect check_counters(damaged) fails :too_large

  damaged.sections[0].readings[10].push(Counters {})
  expect Profile(damaged) fails :went_down
  expect check_counters(damaged) fails :went_down
}

test "every step's total matches a slow model" (world: World) {
  for top, total in Profile(world.capture()).totals {
    var expected = Total { micros: 0, is_partial: false }
    for id in 0..world.drafts.size {
      if not world.is_counted_under(id, top) { continue }
      expected.micros += world.micros(id)
      if world.lost_some_of(id) { expected.is_partial = true }
    }

    expect total == expected
  }
}
