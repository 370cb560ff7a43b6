import ./capture { Capture }
import ./comparison_model
import ./queries { Query }
import ./samples
import ./worlds { World }

fn compared(before: Capture, after: Capture, factor: Int = 10) -> Text {
  Comparison(Report(before, factor), Report(after, factor)).text()
}

fn expect_as_modeled(before: Query, after: Query, factor: Int) {
  expect compared(before.capture(), after.capture(), factor)
    == comparison_model.text(before, after, factor)
}

test "the report matches a slow model, to the letter" (
  ours: World,
  theirs: World,
  seed: Int,
  extra: u8,
) {
  (before, after) = queries.labeled(ours, theirs, seed)
  expect_as_modeled(before, after, factor: 2 + Int(extra))
}

test "the report matches the model where changed, unchanged, whole and partial steps mix" {
  for seed in 0..300 {
    (before, after) = queries.mixed(seed)
    expect_as_modeled(before, after, factor: 10)
  }
}

test "a partner that wasn't flagged is unconfirmed if a worker is missing only beneath it" {
  var (before, after) = (samples.fast(:increments), samples.fast(:increments))
  _ = before.sections.swap_remove(2)
  after.sections[0].readings[4] = samples.refunds(:increments).sections[0].readings[4]
  expect compared(before, after)
    .contains("  #4 Gather: 40x too low; before: not flagged (unconfirmed)\n")
}

test "a partner's verdict is given even if its bad estimate wasn't an earliest one" {
  before = samples.refunds(:increments)
  var after = samples.fast(:increments)
  after.sections[0].readings[4] = before.sections[0].readings[4]
  expect compared(before, after).contains("  #4 Gather: 40x too low; before: 40x too low\n")
}
