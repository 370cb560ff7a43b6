// The text that `show` prints: the annotated plan, and its slowest steps.
import unicode
import ./analysis { Analysis }
import ./figures
import ./labels
import ./outline
import ./overview
import ./plan { StepId }
import ./verdicts

const slowest_shown = 5

pub fn text(analysis: Analysis) -> Text {
  top = overview.summary(analysis.capture) + overview.warning(analysis)
  "{top}\n{tree(analysis)}\n{slowest(analysis)}"
}

fn tree(analysis: Analysis) -> Text {
  uses = analysis.capture.plan.use_counts()
  var rows: List<List<Text>> = [
    ["Total ms", "Own ms", "Rows", "Execs", "Rows/exec", "Estimate", "Step"],
  ]
  for line in outline.lines(analysis.capture.plan) {
    id = line.id
    if line.is_reference {
      note = "#{id} (shared, counted under #{analysis.capture.plan.owners[id]})"
      rows.push(["", "", "", "", "", "", line.branch + note])
      continue
    }

    var step = line.branch + labels.numbered(analysis.capture, id)
    if uses[id] > 1 { step += " (shared, used {uses[id]} times)" }
    if verdicts.on_step(analysis, id) is some(verdict) {
      step += if analysis.findings[id].is_earliest() { "  !! {verdict}" } else { "  ! {verdict}" }
    }

    rows.push(row(analysis, id, step))
  }

  table = unicode.format_table(rows, List.filled(6, unicode.Align.right))
  if analysis.findings.all(finding => finding.miss is none) { return table }
  table + "\n!! is an earliest bad estimate, and ! is one that has another beneath it.\n"
}

fn row(analysis: Analysis, id: StepId, take step: Text) -> List<Text> {
  require id < analysis.capture.plan.steps.size

  // A step's own figures are marked exactly when a worker that was given it is missing.
  spec has_gap =
    analysis.capture.plan.steps[id].workers.any(worker => not analysis.capture.sections.has(worker))
  claim result.size == 7
  claim result[0].starts_with(">=") == analysis.profile.totals[id].is_partial
  claim every column in 1..=3 { result[column].starts_with(">=") == has_gap }
  claim (result[4].starts_with("~") or result[4] == "?") == has_gap

  (own, total) = (analysis.profile.own[id], analysis.profile.totals[id])
  [
    figures.milliseconds(total.micros, total.is_partial),
    figures.milliseconds(own.counters.micros, own.is_partial),
    figures.count(u64(own.counters.rows), own.is_partial),
    figures.count(own.executions(), own.is_partial),
    figures.rows_per_execution(own),
    analysis.capture.plan.steps[id].estimate.with_commas(),
    step,
  ]
}

fn slowest(analysis: Analysis) -> Text {
  whole = analysis.total()
  heading = "Time over all workers: {figures.milliseconds(whole.micros, whole.is_partial)} ms\n"
  if whole.micros == 0 { return heading }

  var timed = List<StepId>()
  for id, own in analysis.profile.own {
    if own.counters.micros > 0 { timed.push(id) }
  }

  timed.sort_by_int(id => -analysis.profile.own[id].counters.micros)

  // A missing worker could have spent any time in its steps, so any of them could be the slowest.
  var rows: List<List<Text>> = [
    ["Own ms", "Share", figures.mark_unconfirmed("Slowest steps", whole.is_partial)],
  ]
  for id in timed.first_items(slowest_shown) {
    own = analysis.profile.own[id]
    micros = own.counters.micros
    rows.push([
      figures.milliseconds(micros, own.is_partial),
      figures.share(micros, whole),
      labels.numbered(analysis.capture, id),
    ])
  }

  heading + unicode.format_table(rows, [:right, :right])
}
