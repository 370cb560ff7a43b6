// All that's worked out about one capture, for the reports to print.
import ./capture { Capture }
import ./estimates { Factor, Finding }
import ./profile { Profile, Total }

pub type Analysis {
  pub readonly capture: Capture,
  pub readonly profile: Profile,
  pub readonly factor: Factor,
  pub readonly findings: List<Finding>,
}
  claim @capture.plan.steps.size == @profile.own.size == @profile.totals.size == @findings.size
  claim every id, work in @profile.own { @capture.is_work_of(id, work) }
  claim profile.is_total_of(@profile.totals[@capture.plan.root()], @profile.own)
  claim profile.adds_up(@capture.plan, @profile.own, @profile.totals)

pub fn Analysis.new(take capture: Capture, factor: Factor) -> Analysis {
  // A capture gets its report unless FORMAT.md rules out its counters.
  claim succeeds == (Profile(old capture) returns _)
  claim if succeeds {
    identical(result.capture, old capture) and result.factor == factor
  }

  claim if succeeds {
    result.findings == estimates.find(result.capture.plan, result.profile.own, factor)
  }

  times = Profile(capture)
  findings = estimates.find(capture.plan, times.own, factor)
  Analysis { capture, profile: times, factor, findings }
}

pub fn Analysis.total(self) -> Total { @profile.totals[@capture.plan.root()] }
