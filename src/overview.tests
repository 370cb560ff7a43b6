import ./samples

test "the warning names every missing worker, in rising order" {
  var seen = samples.refunds(:increments)
  seen.sections.retain((worker, _) => worker == 2)
  expect warning(Analysis(seen, 10)).starts_with("No section from workers 0, 1, 3: ")
}
