// The text that's printed about one capture.
import ./capture { Capture }
import ./estimates { Factor, Finding }
import ./figures
import ./labels
import ./plan { StepId }
import ./profile { Profile, Total }

pub type Analysis {
  pub readonly capture: Capture,
  pub readonly profile: Profile,
  factor: Factor,
  pub readonly findings: List<Finding>,
}
  claim @capture.plan.steps.size == @profile.own.size == @profile.totals.size == @findings.size
  claim every id, work in @profile.own { @capture.is_work_of(id, work) }
  claim profile.is_total_of(@profile.totals[@capture.plan.root()], @profile.own)
  claim profile.adds_up(@capture.plan, @profile.own, @profile.totals)

pub fn Analysis.new(take capture: Capture, factor: Factor) -> Analysis {
  // A capture gets its report unless FORMAT.md rules out its counters.
  claim succeeds == (Profile(old capture) returns _)
  claim if succeeds {
    identical(result.capture, old capture) and result.factor == factor
  }

  claim if succeeds {
    result.findings == estimates.find(result.capture.plan, result.profile.own, factor)
  }

  times = Profile(capture)
  findings = estimates.find(capture.plan, times.own, factor)
  Analysis { capture, profile: times, factor, findings }
}

pub fn Analysis.bad_estimates(self) -> Text {
  paragraphs = @paragraphs(id => {
    if @findings[id].is_earliest() { "\n    {@evidence(id)}" } else { "" }
  })

  @warning() + paragraphs.join("\n")
}

// Lists the earliest bad estimates in one paragraph, and any later ones in a second. Each paragraph
// begins with its heading, and each step's verdict is followed by its `remark`.
pub fn Analysis.paragraphs(self, remark: fn(StepId) -> Text) -> List<Text> {
  var earliest = @first_heading(), later = ""
  for id, finding in @findings {
    words = @verdict(id) else continue
    if finding.follows is some(first) {
      if later.is_empty() {
        later = "Later ones, which may have inherited the mistake:\n"
      }

      later += "  {labels.numbered(@capture, id)}: {words}, after #{first}{remark(id)}\n"
    } else {
      earliest += "  {labels.numbered(@capture, id)}: {words}{remark(id)}\n"
    }
  }

  if later.is_empty() { [earliest] } else { [earliest, later] }
}

// The line above the earliest bad estimates, or the one that says that there are none.
fn Analysis.first_heading(self) -> Text {
  if @findings.any(finding => finding.is_earliest()) {
    return "Earliest estimates that are off by {@factor}x or more:\n"
  }

  scope = if @findings[@capture.plan.root()].is_unconfirmed {
    " for the workers that reported"
  } else {
    ""
  }

  "No estimate is off by {@factor}x or more{scope}.\n"
}

fn Analysis.evidence(self, id: StepId) -> Text {
  require id < @capture.plan.steps.size

  own = @profile.own[id]
  estimate = @capture.plan.steps[id].estimate.with_commas()
  executions = figures.count(own.executions(), own.is_partial)
  "rows per execution: {estimate} estimated, {figures.rows_per_execution(own)} actual; executions: {executions}"
}

pub fn Analysis.summary(self) -> Text {
  steps = @capture.plan.steps.size.with_noun("step", "steps")
  workers = @capture.plan.workers().size.with_noun("worker", "workers")
  "{steps}, {workers}, revision {@capture.revision.number} ({@capture.revision.meaning})\n"
}

// The lines that every report has near its top, if the capture isn't the whole of a finished run.
pub fn Analysis.warning(self) -> Text {
  claim result.ends_with("Stopped early, so its times are those so far.\n")
    == any id in 0..@capture.plan.steps.size { @capture.is_interrupted(id) }

  var text = @missing_sections()
  if @profile.own.any(work => work.is_interrupted) {
    text += "Stopped early, so its times are those so far.\n"
  }

  text
}

fn Analysis.missing_sections(self) -> Text {
  missing = @capture.missing_workers().map(worker => "{worker}")
  if missing.is_empty() { return "" }
  noun = if missing.size == 1 { "worker" } else { "workers" }
  "No section from {noun} {missing.join(", ")}: >= marks a lower bound, and ~ could go either way.\n"
}

pub fn Analysis.total(self) -> Total { @profile.totals[@capture.plan.root()] }

// Words a step's bad estimate, as in `~40x too low (unconfirmed)`.
pub fn Analysis.verdict(self, id: StepId) -> Text? {
  require id < @capture.plan.steps.size
  claim (result is none) == (@findings[id].miss is none)
  claim if result is some(text) {
    text.ends_with(" (unconfirmed)") == @findings[id].is_unconfirmed
  }

  claim if result is some(text) { text.starts_with("~") == @profile.own[id].is_partial }

  finding = @findings[id]
  miss = try finding.miss
  times = figures.ratio("{miss.times}".with_commas(), @profile.own[id].is_partial)
  figures.mark_unconfirmed("{times}x too {miss.direction.name}", finding.is_unconfirmed)
}
