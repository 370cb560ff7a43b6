// The text that `compare` prints.
import unicode
import ./analysis { Analysis }
import ./changes { Line, Side }
import ./counters { Count }
import ./figures
import ./labels
import ./likeness
import ./overview
import ./pairing { Pairing }
import ./plan { StepId }
import ./verdicts

pub type Comparison { before: Analysis, after: Analysis, pairs: Pairing, lines: List<Line> }
  claim @pairs.now.size == @before.capture.plan.steps.size
  claim @pairs.was.size == @after.capture.plan.steps.size
  claim every line in @lines { line.is_from(@pairs) }
  claim changes.any_sum_fits(@lines)

  // The changes, small ones included, add up to the change in total time.
  claim @lines.sum(line => line.change.micros) == @after.total().micros - @before.total().micros

pub fn Comparison.new(take before: Analysis, take after: Analysis) -> Comparison {
  claim identical(result.before, old before) and identical(result.after, old after)
  claim if likeness.looks(result.before.capture, result.after.capture) returns both {
    result.pairs == Pairing(both.0, both.1)
      and result.lines == changes.listed(
        Side { looks: both.0, own: result.before.profile.own },
        Side { looks: both.1, own: result.after.profile.own },
        result.pairs,
      )
  }

  (earlier, later) = likeness.looks(before.capture, after.capture)
  pairs = Pairing(earlier, later)
  lines = changes.listed(
    Side { looks: earlier, own: before.profile.own },
    Side { looks: later, own: after.profile.own },
    pairs,
  )
  Comparison { before, after, pairs, lines }
}

pub fn Comparison.text(self, min_ms: Count) -> Text {
  captures = about("Before", @before) + about("After", @after)
  "{captures}\n{@totals()}{@steps(min_ms)}\n{@bad_estimates()}"
}

fn about(title: Str, side: Analysis) -> Text {
  text = overview.summary(side.capture) + overview.warning(side)
  text.lines().map(line => titled(title, "{line}\n")).join("")
}

// Says which capture a line or a paragraph is about.
fn titled(title: Str, text: Str) -> Text { "{title}: {text}" }

fn Comparison.totals(self) -> Text {
  (earlier, later) = (@before.total(), @after.total())
  before = figures.milliseconds(earlier.micros, earlier.is_partial)
  after = figures.milliseconds(later.micros, later.is_partial)
  change = figures.change(changes.between(earlier, later))
  "Time over all workers: {before} ms before, {after} ms after, change {change} ms\n"
}

fn Comparison.steps(self, min_ms: Count) -> Text {
  if @lines.is_empty() { return "No step changed.\n" }

  short = changes.shortlist(@lines, min_ms)
  var text = if short.lines.is_empty() { "" } else { @table(short.lines) }
  if short.left_out > 0 {
    (count, sum) = (short.left_out.with_noun("change"), figures.change(short.left_out_sum))
    text += "Left out: {count} under {min_ms.with_commas()} ms, {sum} ms in all.\n"
  }

  text
}

fn Comparison.table(self, lines: [Line]) -> Text {
  proved require every line in lines { line.is_from(@pairs) }

  // A missing worker could have spent any time in its steps, so the order could be wrong.
  step = figures.mark_unconfirmed("Step", @before.total().is_partial or @after.total().is_partial)
  var rows: List<List<Text>> = [
    ["Change ms", "Before ms", "After ms", "Execs before", "Execs after", "Was", "Now", step],
  ]
  for line in lines { rows.push(@row(line)) }
  unicode.format_table(rows, List.filled(7, unicode.Align.right))
}

fn Comparison.row(self, line: Line) -> List<Text> {
  proved require line.is_from(@pairs)

  (before, after) = (cells(@before, line.was), cells(@after, line.now))
  var step = match line.now {
    some(now) => labels.description(@after.capture, now)
    none => labels.description(@before.capture, line.was else panic("a line has at least one step"))
  }

  if line.values_differ { step += " (values differ)" }
  [
    figures.change(line.change),
    before.time,
    after.time,
    before.executions,
    after.executions,
    before.number,
    after.number,
    step,
  ]
}

// What a row says about one capture's step.
data Cells { time: Text, executions: Text, number: Text }

fn cells(side: Analysis, step: StepId?) -> Cells {
  proved require step is not some(known) or known < side.capture.plan.steps.size

  id = step else return Cells { time: "-", executions: "-", number: "-" }
  own = side.profile.own[id]
  Cells {
    time: figures.milliseconds(own.counters.micros, own.is_partial),
    executions: figures.count(own.executions(), own.is_partial),
    number: "#{id}",
  }
}

fn Comparison.bad_estimates(self) -> Text {
  paragraphs = verdicts.paragraphs(@after, id => "; before: {@earlier_verdict(id)}")
  paragraphs.map(paragraph => titled("After", paragraph)).join("\n")
}

fn Comparison.earlier_verdict(self, id: StepId) -> Text {
  require id < @after.capture.plan.steps.size

  partner = @pairs.was[id] else return "no such step"
  verdicts.on_step(@before, partner)
    else figures.mark_unconfirmed("not flagged", @before.findings[partner].is_unconfirmed)
}
