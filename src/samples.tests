import ./profile { Profile }

test "the revisions store different readings, and give the same figures" {
  expect refunds(:running_totals).sections != refunds(:increments).sections
  expect Profile(refunds(:running_totals)) == Profile(refunds(:increments))
}
