// What has to hold of both `show` and `estimates`, mostly on drawn captures.
import ./analysis { Analysis }
import ./estimates { Factor }
import ./estimates_report
import ./model { Model }
import ./plan_report
import ./samples
import ./worlds { Worker, World }

test "neither show nor estimates prints a name's escape codes, or the whole of a long one" {
  var hostile = samples.refunds(:increments)
  for edit name in hostile.names { name.text = "\u{1b}[2J\n" + "x".repeat(200) }
  analysis = Analysis(hostile, 10)
  text = each(plan_report.text(analysis), estimates_report.text(analysis))
  expect text.contains("#7 Scan [\"\u{fffd}[2J\u{fffd}{"x".repeat(123)}…\"]")
  expect not text.contains("\u{1b}") and not text.contains("x".repeat(124))
}

fn expect_as_modeled(world: World, factor: Factor) {
  analysis = Analysis(world.capture(), factor)
  expect plan_report.text(analysis) == Model { world, factor }.annotated_plan()
  expect estimates_report.text(analysis) == Model { world, factor }.bad_estimates()
}

test "show and estimates match a slow model, to the letter" (world: World, extra: u8) {
  expect_as_modeled(world, factor: 2 + Int(extra))
}

test "show and estimates match the model where good, bad, whole and partial steps mix" {
  for seed in 0..300 { expect_as_modeled(worlds.mixed(seed), factor: 10) }
}

test "show and estimates match the model when some workers, or all of them, were stopped" {
  for seed in 0..100 {
    expect_as_modeled(worlds.mixed(seed).stopping([1, 2]), factor: 10)
    expect_as_modeled(worlds.mixed(seed).stopping([0, 1, 2]), factor: 10)
  }
}

test "show and estimates match the model when steps give less than a row for each execution" {
  for seed in 0..100 {
    expect_as_modeled(worlds.mixed(seed).seldom_matching(), factor: 10)
  }
}

// This uses no model. It sets what's printed beside what would be if no section had been lost.
fn expect_honest(world: World, factor: Factor) {
  whole = Analysis(World { ..world, lost: [] }.capture(), factor)
  seen = Analysis(world.capture(), factor)
  plan_report.expect_honest_tree(seen, whole)
  plan_report.expect_honest_slowest(seen, whole)
  estimates_report.expect_honest_estimates(seen, whole)
}

test "a missing worker changes no printed figure, rank or verdict that isn't marked" (
  world: World,
  also_lost: Worker,
  extra: u8,
) {
  expect_honest(World { ..world, lost: world.lost + [also_lost] }, factor: 2 + Int(extra))
}

test "the marks are honest where good, bad, whole and partial steps mix" {
  for seed in 0..300 { expect_honest(worlds.mixed(seed), factor: 10) }
}

test "the marks are honest when some workers were stopped" {
  for seed in 0..100 {
    expect_honest(worlds.mixed(seed).stopping([1, 2]), factor: 10)
  }
}
