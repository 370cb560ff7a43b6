// The text that `estimates` prints: each bad estimate, with the figures behind the earliest ones.
import ./analysis { Analysis }
import ./figures
import ./overview
import ./plan { StepId }
import ./verdicts

pub fn text(analysis: Analysis) -> Text {
  paragraphs = verdicts.paragraphs(analysis, id => {
    if analysis.findings[id].is_earliest() { "\n    {evidence(analysis, id)}" } else { "" }
  })

  overview.warning(analysis) + paragraphs.join("\n")
}

fn evidence(analysis: Analysis, id: StepId) -> Text {
  require id < analysis.capture.plan.steps.size

  own = analysis.profile.own[id]
  estimate = analysis.capture.plan.steps[id].estimate.with_commas()
  executions = figures.count(own.executions(), own.is_partial)
  "rows per execution: {estimate} estimated, {figures.rows_per_execution(own)} actual; executions: {executions}"
}
