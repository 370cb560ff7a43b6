// How the reports word a bad estimate, and list all of a capture's.
import ./analysis { Analysis }
import ./figures
import ./labels
import ./plan { StepId }

// Words a step's bad estimate, as in `~40x too low (unconfirmed)`.
pub fn on_step(analysis: Analysis, id: StepId) -> Text? {
  require id < analysis.capture.plan.steps.size
  claim (result is none) == (analysis.findings[id].miss is none)
  claim if result is some(text) {
    text.ends_with(" (unconfirmed)") == analysis.findings[id].is_unconfirmed
  }

  claim if result is some(text) { text.starts_with("~") == analysis.profile.own[id].is_partial }

  finding = analysis.findings[id]
  miss = try finding.miss
  times = figures.ratio("{miss.times}".with_commas(), analysis.profile.own[id].is_partial)
  figures.mark_unconfirmed("{times}x too {miss.direction.name}", finding.is_unconfirmed)
}

// Lists the earliest bad estimates in one paragraph, and any later ones in a second. Each paragraph
// begins with its heading, and each step's verdict is followed by its `remark`.
pub fn paragraphs(analysis: Analysis, remark: fn(StepId) -> Text) -> List<Text> {
  var earliest = first_heading(analysis), later = ""
  for id, finding in analysis.findings {
    verdict = on_step(analysis, id) else continue
    if finding.follows is some(first) {
      if later.is_empty() {
        later = "Later ones, which may have inherited the mistake:\n"
      }

      later += "  {labels.numbered(analysis.capture, id)}: {verdict}, after #{first}{remark(id)}\n"
    } else {
      earliest += "  {labels.numbered(analysis.capture, id)}: {verdict}{remark(id)}\n"
    }
  }

  if later.is_empty() { [earliest] } else { [earliest, later] }
}

// The line above the earliest bad estimates, or the one that says that there are none.
fn first_heading(analysis: Analysis) -> Text {
  if analysis.findings.any(finding => finding.is_earliest()) {
    return "Earliest estimates that are off by {analysis.factor}x or more:\n"
  }

  scope = if analysis.findings[analysis.capture.plan.root()].is_unconfirmed {
    " for the workers that reported"
  } else {
    ""
  }

  "No estimate is off by {analysis.factor}x or more{scope}.\n"
}
