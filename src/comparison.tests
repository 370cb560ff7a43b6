import ./capture { Capture }
import ./comparison_model
import ./queries { Query }
import ./redact
import ./samples
import ./wire
import ./worlds { World }

fn compared(before: Capture, after: Capture, factor: Int = 10, min_ms: Count = 0) -> Text {
  Comparison(Report(before, factor), Report(after, factor)).text(min_ms)
}

fn expect_as_modeled(before: Query, after: Query, factor: Int) {
  expect compared(before.capture(), after.capture(), factor)
    == comparison_model.text(before, after, factor)
}

test "the report matches a slow model, to the letter" (
  ours: World,
  theirs: World,
  seed: Int,
  extra: u8,
) {
  (before, after) = queries.labeled(ours, theirs, seed)
  expect_as_modeled(before, after, factor: 2 + Int(extra))
}

test "the report matches the model where changed, unchanged, whole and partial steps mix" {
  for seed in 0..300 {
    (before, after) = queries.mixed(seed)
    expect_as_modeled(before, after, factor: 10)
  }
}

test "a partner that wasn't flagged is unconfirmed if a worker is missing only beneath it" {
  var (before, after) = (samples.fast(:increments), samples.fast(:increments))
  _ = before.sections.swap_remove(2)
  after.sections[0].readings[4] = samples.refunds(:increments).sections[0].readings[4]
  expect compared(before, after)
    .contains("  #4 Gather: 40x too low; before: not flagged (unconfirmed)\n")
}

test "a partner's verdict is given even if its bad estimate wasn't an earliest one" {
  before = samples.refunds(:increments)
  var after = samples.fast(:increments)
  after.sections[0].readings[4] = before.sections[0].readings[4]
  expect compared(before, after).contains("  #4 Gather: 40x too low; before: 40x too low\n")
}

// The rest of these use no model. They read the printed report, and check the rules in NOTES.md.

// A printed change, as its mark and its microseconds.
data Figure { mark: Text, micros: Int }

fn figure(printed: Str) -> Figure {
  mark = [">=", "<=", "~"].first_where(known => printed.starts_with(known)) else ""
  digits = printed.trim_prefix(mark).replace(",", "").replace(".", "")
  Figure { mark, micros: digits.to_int() else panic("a change should be a number") }
}

fn total_change(printed: Str) -> Figure {
  figure(printed.split_text(", change ").list()[1].words().list()[0])
}

// Each line's change, by what's in its columns Was and Now.
fn listed_changes(printed: Str) -> List<((Text, Text), Figure)> {
  table = printed.split_text("\n\n").list()[1]
  table.lines()[2..].map(line => {
    words = line.words().list()
    (("{words[5]}", "{words[6]}"), figure(words[0]))
  })
}

test "no step is listed twice, and the listed changes add up to the change in total time" {
  for seed in 0..300 {
    (before, after) = queries.mixed(seed)
    printed = compared(before.capture(), after.capture())
    lines = listed_changes(printed)
    expect lines.sum(line => line.1.micros) == total_change(printed).micros
    for column in [lines.map(line => line.0.0), lines.map(line => line.0.1)] {
      steps = column.filter(cell => cell != "-")
      expect Set.of(steps).size == steps.size
    }
  }
}

fn Figure.allows(self, truth: Figure) -> Bool {
  match @mark {
    ">=" => truth.micros >= @micros
    "<=" => truth.micros <= @micros
    "~" => true
    else => truth.micros == @micros
  }
}

fn with_every_worker(query: Query) -> Capture {
  Query { ..query, world: World { ..query.world, lost: [] } }.capture()
}

test "a missing worker alters no change that isn't marked, and no bound is on the wrong side" {
  for seed in 0..300 {
    (before, after) = queries.mixed(seed)
    printed = compared(before.capture(), after.capture())
    truth = compared(with_every_worker(before), with_every_worker(after))
    expect total_change(printed).allows(total_change(truth))

    // No line is hidden, and one that the truth leaves out has a true change of zero.
    (lines, true_lines) =
      (Map.of_pairs(listed_changes(printed)), Map.of_pairs(listed_changes(truth)))
    expect true_lines.all((steps, _) => lines.has(steps))
    for steps, change in lines {
      expect change.allows(true_lines.get(steps) else Figure { mark: "", micros: 0 })
    }

    if not printed.contains("Step (unconfirmed)") { expect printed == truth }
  }
}

// The drawn names have no brackets of their own.
fn without_names(printed: Str) -> Text {
  printed.split('[').map(piece => "{piece.cut(']').1 else piece}").join("[]")
}

test "a pair that's redacted with --like compares as the originals do, but for the names" {
  for seed in 0..300 {
    (ours, theirs) = queries.mixed(seed)
    (before, after) = (ours.capture(), theirs.capture())
    safe_before = wire.encode(redact.without_private_names(before))
    safe_after = wire.encode(redact.without_private_names(after, like: before.names))
    expect without_names(compared(wire.decode(safe_before), wire.decode(safe_after)))
      == without_names(compared(before, after))
    expect not safe_before.contains("xxxx") and not safe_after.contains("xxxx")
  }
}

test "the drawn pairs reach every kind of line" {
  reports = List.filled_by(300, seed => {
    (before, after) = queries.mixed(seed)
    compared(before.capture(), after.capture())
  })

  for sign in [
    ">=+",
    ">=-",
    ">=0.000",
    "<=+",
    "<=-",
    "~+",
    "~-",
    "(values differ)",
    "No step changed.",
    "Stopped early",
    "for the workers that reported.",
    "before: no such step",
    "before: not flagged\n",
    "before: not flagged (unconfirmed)",
    "before: ~",
  ] {
    expect reports.any(printed => printed.contains(sign))
  }
}
