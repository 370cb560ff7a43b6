import ./capture { Capture }
import ./comparison_model
import ./estimates_report
import ./marks { Figure, figure }
import ./queries { Query }
import ./redact
import ./samples
import ./wire
import ./worlds { World }

fn compared(before: Capture, after: Capture, factor: Int = 10, min_ms: Count = 0) -> Text {
  Comparison(Analysis(before, factor), Analysis(after, factor)).text(min_ms)
}

fn expect_as_modeled(before: Query, after: Query, factor: Int, min_ms: Count) {
  expect compared(before.capture(), after.capture(), factor, min_ms)
    == comparison_model.text(before, after, factor, min_ms)
}

// The mixed pairs have changes of exactly 1 ms, and on both sides of the next two.
const minimums: List<Count> = [0, 1, 2, 1234, Int.max_value()]

test "the report matches a slow model, to the letter" (
  ours: World,
  theirs: World,
  seed: Int,
  extra: u8,
  min_ms: Count,
) {
  (before, after) = queries.labeled(ours, theirs, seed)
  expect_as_modeled(before, after, factor: 2 + Int(extra), min_ms: 0)
  expect_as_modeled(before, after, factor: 2 + Int(extra), min_ms: min_ms)
}

test "the report matches the model where changed, unchanged, whole and partial steps mix" {
  min_ms = each(minimums)
  for seed in 0..300 {
    (before, after) = queries.mixed(seed)
    expect_as_modeled(before, after, factor: 10, min_ms: min_ms)
  }
}

test "a partner that wasn't flagged is unconfirmed if a worker is missing only beneath it" {
  var (before, after) = (samples.fast(:increments), samples.fast(:increments))
  _ = before.sections.swap_remove(2)
  after.sections[0].readings[4] = samples.refunds(:increments).sections[0].readings[4]
  expect compared(before, after)
    .contains("  #4 Gather: 40x too low; before: not flagged (unconfirmed)\n")
}

test "a partner's verdict is given even if its bad estimate wasn't an earliest one" {
  before = samples.refunds(:increments)
  var after = samples.fast(:increments)
  after.sections[0].readings[4] = before.sections[0].readings[4]
  expect compared(before, after).contains("  #4 Gather: 40x too low; before: 40x too low\n")
}

// The rest of these use no model. They read the printed report, and check the rules in NOTES.md.

fn total_change(printed: Str) -> Figure {
  figure(printed.split_text(", change ").list()[1].words().list()[0])
}

// Each line's change, by what's in its columns Was and Now.
fn listed_changes(printed: Str) -> List<((Text, Text), Figure)> {
  table = printed.split_text("\n\n").list()[1]
  table.lines().filter(line => line.contains("#")).map(line => {
    words = line.words().list()
    (("{words[5]}", "{words[6]}"), figure(words[0]))
  })
}

fn left_out_micros(printed: Str) -> Int {
  sentence = printed.cut_text("Left out: ").1 else return 0
  figure(sentence.words().list()[5]).number()
}

test "no step is listed twice, and the changes listed and left out add up to the total's" {
  min_ms = each(minimums)
  for seed in 0..300 {
    (before, after) = queries.mixed(seed)
    printed = compared(before.capture(), after.capture(), min_ms: min_ms)
    lines = listed_changes(printed)
    expect lines.sum(line => line.1.number()) + left_out_micros(printed)
      == total_change(printed).number()
    for column in [lines.map(line => line.0.0), lines.map(line => line.0.1)] {
      steps = column.filter(cell => cell != "-")
      expect Set.of(steps).size == steps.size
    }
  }
}

fn with_every_worker(query: Query) -> Capture {
  Query { ..query, world: World { ..query.world, lost: [] } }.capture()
}

test "a missing worker alters no change that isn't marked, and no bound is on the wrong side" {
  for seed in 0..300 {
    (before, after) = queries.mixed(seed)
    printed = compared(before.capture(), after.capture())
    truth = compared(with_every_worker(before), with_every_worker(after))
    expect total_change(printed).allows(total_change(truth))

    // No line is hidden, and one that the truth leaves out has a true change of zero.
    (lines, true_lines) =
      (Map.of_pairs(listed_changes(printed)), Map.of_pairs(listed_changes(truth)))
    expect true_lines.all((steps, _) => lines.has(steps))
    for steps, change in lines {
      expect change.allows(true_lines.get(steps) else figure("0.000"))
    }

    if not printed.contains("Step (unconfirmed)") { expect printed == truth }
  }
}

test "whatever the missing workers did, what's left out is truly small and has the printed sum" {
  min_ms = each(minimums)
  for seed in 0..300 {
    (before, after) = queries.mixed(seed)
    printed = compared(before.capture(), after.capture(), min_ms: min_ms)
    lines = Map.of_pairs(listed_changes(printed))
    truth = compared(with_every_worker(before), with_every_worker(after))
    hidden =
      listed_changes(truth).filter(line => not lines.has(line.0)).map(line => line.1.number())
    expect hidden.all(micros => micros.abs() < i128(min_ms) * 1000)
    expect hidden.sum() == left_out_micros(printed)
  }
}

test "compare names just the bad estimates that estimates finds in AFTER, whatever --min-ms is" {
  min_ms = each(0, Int.max_value())
  for seed in 0..300 {
    (before, after) = queries.mixed(seed)
    found = estimates_report.text(Analysis(after.capture(), 10))
    printed = compared(before.capture(), after.capture(), min_ms: min_ms)
    named = printed.lines().filter(line => line.contains("; before: "))
    expect named.map(line => "{line.cut(';').0}")
      == found.lines().filter(line => line.starts_with("  #")).map(line => "{line}")
  }
}

// The drawn names have no brackets of their own.
fn without_names(printed: Str) -> Text {
  printed.split('[').map(piece => "{piece.cut(']').1 else piece}").join("[]")
}

test "a pair that's redacted with --like compares as the originals do, but for the names" {
  min_ms = each(minimums)
  for seed in 0..300 {
    (ours, theirs) = queries.mixed(seed)
    (before, after) = (ours.capture(), theirs.capture())
    safe_before = wire.encode(redact.without_private_names(before))
    safe_after = wire.encode(redact.without_private_names(after, like: before.names))
    expect without_names(
      compared(wire.decode(safe_before), wire.decode(safe_after), min_ms: min_ms)
    ) == without_names(compared(before, after, min_ms: min_ms))
    expect not safe_before.contains("xxxx") and not safe_after.contains("xxxx")
  }
}

test "the drawn pairs reach every kind of line" {
  reports = List.filled_by(300, seed => {
    (before, after) = queries.mixed(seed)
    compared(before.capture(), after.capture())
  })

  for sign in [
    ">=+",
    ">=-",
    ">=0.000",
    "<=+",
    "<=-",
    "~+",
    "~-",
    "(values differ)",
    "No step changed.",
    "Stopped early",
    "for the workers that reported.",
    "before: no such step",
    "before: not flagged\n",
    "before: not flagged (unconfirmed)",
    "before: ~",
    "After: Later ones",
  ] {
    expect reports.any(printed => printed.contains(sign))
  }
}

test "the drawn pairs have one line left out, several and all" {
  reports = List.filled_by(300, seed => {
    (before, after) = queries.mixed(seed)
    compared(before.capture(), after.capture(), min_ms: 2)
  })

  for sign in ["1 change under", "changes under", " ms\nLeft out", "ms, +", "ms, -", "ms, 0.000"] {
    expect reports.any(printed => printed.contains(sign))
  }
}
