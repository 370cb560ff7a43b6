// What the reports say of a capture as a whole, before they come to its steps.
import ./analysis { Analysis }
import ./capture { Capture }

pub fn summary(capture: Capture) -> Text {
  steps = capture.plan.steps.size.with_noun("step", "steps")
  workers = capture.plan.workers().size.with_noun("worker", "workers")
  "{steps}, {workers}, revision {capture.revision.number} ({capture.revision.meaning})\n"
}

// The lines that every report has near its top, if the capture isn't the whole of a finished run.
pub fn warning(analysis: Analysis) -> Text {
  claim result.ends_with("Stopped early, so its times are those so far.\n")
    == any id in 0..analysis.capture.plan.steps.size { analysis.capture.step_is_interrupted(id) }

  var text = missing_sections(analysis.capture)
  if analysis.profile.own.any(work => work.is_interrupted) {
    text += "Stopped early, so its times are those so far.\n"
  }

  text
}

fn missing_sections(capture: Capture) -> Text {
  missing = capture.missing_workers().map(worker => "{worker}")
  if missing.is_empty() { return "" }
  noun = if missing.size == 1 { "worker" } else { "workers" }
  "No section from {noun} {missing.join(", ")}: >= marks a lower bound, and ~ could go either way.\n"
}
