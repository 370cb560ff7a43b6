import ./estimates
import ./profile { Profile }
import ./wire

test "the revisions store different readings, and give the same figures" {
  expect refunds(:running_totals).sections != refunds(:increments).sections
  expect Profile(refunds(:running_totals)) == Profile(refunds(:increments))
}

test "a random sample reads the same in both revisions, and its mistakes begin at scans" (
  joins: u8,
  seed: Int,
) {
  older = wire.decode(wire.encode(random_joins(:running_totals, joins, seed)))
  own = Profile(older).own
  expect own == Profile(random_joins(:increments, joins, seed)).own
  for id, finding in estimates.find(older.plan, own, 10) {
    if finding.is_earliest() { expect older.plan.steps[id].operator == :scan }
  }
}
