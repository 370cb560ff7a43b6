import ./marks { expect_honest_line }

// `seen` is `whole` with some sections lost. reports.tests calls this on drawn captures.
pub fn expect_honest_estimates(seen: Analysis, whole: Analysis) {
  truth = text(whole)
  for line in text(seen).lines() {
    if line.starts_with("  #") and not line.contains("(unconfirmed)") {
      expect truth.lines().has(line)
    }

    if line.starts_with("No estimate") and not line.ends_with("for the workers that reported.") {
      expect truth.lines().has(line)
    }
  }

  for id in 0..seen.findings.size { expect_honest_line(evidence(seen, id), evidence(whole, id)) }
}
