import ./counters { Counters }
import ./model { Model }
import ./samples
import ./worlds { Burst, Draft, Worker, World }

test "neither report prints a name's escape codes, or the whole of a long one" {
  var hostile = samples.refunds(:increments)
  for edit name in hostile.names { name.text = "\u{1b}[2J\n" + "x".repeat(200) }
  printed = Analysis(hostile, 10)
  text = each(printed.annotated_plan(), printed.bad_estimates())
  expect text.contains("#7 Scan [\"\u{fffd}[2J\u{fffd}{"x".repeat(123)}…\"]")
  expect not text.contains("\u{1b}") and not text.contains("x".repeat(124))
}

fn expect_as_modeled(world: World, factor: Factor) {
  printed = Analysis(world.capture(), factor)
  expect printed.annotated_plan() == Model { world, factor }.annotated_plan()
  expect printed.bad_estimates() == Model { world, factor }.bad_estimates()
}

test "both reports match a slow model, to the letter" (world: World, extra: u8) {
  expect_as_modeled(world, factor: 2 + Int(extra))
}

test "both reports match the model where good, bad, whole and partial steps mix" {
  for seed in 0..300 { expect_as_modeled(worlds.mixed(seed), factor: 10) }
}

test "both reports match the model when some workers, or all of them, were stopped" {
  for seed in 0..100 {
    expect_as_modeled(worlds.mixed(seed).stopping([1, 2]), factor: 10)
    expect_as_modeled(worlds.mixed(seed).stopping([0, 1, 2]), factor: 10)
  }
}

test "both reports match the model when steps give less than a row for each execution" {
  for seed in 0..100 {
    expect_as_modeled(worlds.mixed(seed).seldom_matching(), factor: 10)
  }
}

test "an unfinished execution is counted even on top of the most that a capture can store" {
  var stopped = samples.stopped(:increments)
  stopped.sections[1].readings[1] = [Counters { executions: Int.max_value() }]
  expect Analysis(stopped, 10).row(1, "")[2..5] == ["3,000", "9,223,372,036,854,775,808", "0.0"]
}

// Worker 0 runs a step for each of these times, and the last step reads the others.
fn slowest_of(times: [u32]) -> List<Text> {
  drafts = times.map(micros => Draft {
    estimate: 1,
    inputs: [],
    bursts: [Burst { worker: 0, rows: 1, executions: 1, micros }],
  })

  steps_named(Analysis(World { revision: :increments, drafts, lost: [] }.capture(), 10).slowest())
}

fn steps_named(printed: Str) -> List<Text> {
  printed.words().filter(word => word.starts_with("#")).map(word => "{word}")
}

test "ties among the slowest steps go to the lower number, even for the last place" {
  expect slowest_of([5, 7, 5, 7, 5, 5, 5]) == ["#1", "#3", "#0", "#2", "#4"]
}

test "steps that took no time aren't among the slowest" {
  expect slowest_of([0, 1, 0]) == ["#1"]
  expect slowest_of([0, 0]).is_empty()
}

test "the slowest steps are unconfirmed if a missing worker could have run a slower one" {
  scan = Burst { worker: 1, rows: 1, executions: 1, micros: 9_000_000 }
  gather = Burst { worker: 0, rows: 1, executions: 1, micros: 900 }
  drafts: List<Draft> = [
    Draft { estimate: 1, inputs: [], bursts: [scan], leader: 1 },
    Draft { estimate: 1, inputs: [], bursts: [gather] },
  ]

  expect Analysis(World { revision: :increments, drafts, lost: [1] }.capture(), 10).slowest() == """
    Time over all workers: >=0.900 ms
    Own ms    Share  Slowest steps (unconfirmed)
     0.900  ~100.0%  #1 Append

    """
}

test "a step is labeled as shared if it's used more than once" {
  uses = each(1..=4)
  scan = Draft { estimate: 1, inputs: [], bursts: [] }
  drafts: List<Draft> = [scan, Draft { ..scan, inputs: List.filled(uses, u8(0)) }]
  tree = Analysis(World { revision: :increments, drafts, lost: [] }.capture(), 10).tree()
  expect tree.contains(
    if uses == 1 { "#0 Append\n" } else { "#0 Append (shared, used {uses} times)\n" }
  )
}

test "the warning names every missing worker, in rising order" {
  var seen = samples.refunds(:increments)
  seen.sections.retain((worker, _) => worker == 2)
  expect Analysis(seen, 10).warning().starts_with("No section from workers 0, 1, 3: ")
}

test "the printed total has all the time that was seen, and is marked if any was lost" (
  world: World,
) {
  var micros = 0, mark = ""
  for id in 0..world.drafts.size {
    micros += world.seen(id).sum(burst => Int(burst.micros))
    if world.lost_some_of(id) { mark = ">=" }
  }

  expected = "{mark}{micros / 1000}.{(micros % 1000).zero_pad(3)}"
  printed = Analysis(world.capture(), 10)
  expect printed.slowest().replace(",", "").starts_with("Time over all workers: {expected} ms\n")
  expect printed.tree().replace(",", "").lines()[1].words().first() == expected
}

// Says whether someone who trusts the marks would be right about the true figure.
fn is_honest(printed: Str, truth: Str) -> Bool {
  if printed.starts_with("~") or printed == "?" { return true }
  bound = printed.strip_prefix(">=") else return printed == truth
  digits_of(bound) <= digits_of(truth)
}

fn digits_of(figure: Str) -> Int {
  figure.replace(",", "").replace(".", "").to_int() else panic("a bound should be a plain number")
}

fn expect_honest_line(printed: Str, truth: Str) {
  (words, true_words) = (printed.words().list(), truth.words().list())
  expect words.size == true_words.size
  for at, word in words { expect is_honest(word, true_words[at]) }
}

fn expect_honest_tree(seen: Analysis, whole: Analysis) {
  (tree, true_tree) = (seen.tree(), whole.tree())
  (rows, true_rows) = (tree.lines(), true_tree.lines())
  for at, line in outline.lines(seen.capture.plan) {
    if line.is_reference { continue }
    (cells, true_cells) = (rows[at + 1].words().list(), true_rows[at + 1].words().list())
    for column in 0..6 { expect is_honest(cells[column], true_cells[column]) }
    if rows[at + 1].contains("!") and not cells.has("(unconfirmed)") {
      expect cells[6..] == true_cells[6..]
    }
  }
}

fn expect_honest_slowest(seen: Analysis, whole: Analysis) {
  (printed, truth) = (seen.slowest(), whole.slowest())
  expect_honest_line(printed.lines()[0], truth.lines()[0])
  if printed.contains("Slowest steps") and not printed.contains("(unconfirmed)") {
    expect steps_named(printed) == steps_named(truth)
  }

  true_total = whole.profile.totals[whole.capture.plan.root()]
  for row in printed.lines().filter(line => line.contains("#")) {
    [time, share, label, ..] = row.words().list() else panic("each row names a step")
    id = label.trim_prefix("#").to_int() else panic("a label begins with the step's number")
    micros = whole.profile.own[id].counters.micros
    expect is_honest(time, figures.milliseconds(micros, is_partial: false))
    expect is_honest(share, figures.share(micros, true_total))
  }
}

fn expect_honest_estimates(seen: Analysis, whole: Analysis) {
  truth = whole.bad_estimates()
  for line in seen.bad_estimates().lines() {
    if line.starts_with("  #") and not line.contains("(unconfirmed)") {
      expect truth.lines().has(line)
    }

    if line.starts_with("No estimate") and not line.ends_with("for the workers that reported.") {
      expect truth.lines().has(line)
    }
  }

  for id in 0..seen.findings.size { expect_honest_line(seen.evidence(id), whole.evidence(id)) }
}

// This uses no model. It sets what's printed beside what would be if no section had been lost.
fn expect_honest(world: World, factor: Factor) {
  whole = Analysis(World { ..world, lost: [] }.capture(), factor)
  seen = Analysis(world.capture(), factor)
  expect_honest_tree(seen, whole)
  expect_honest_slowest(seen, whole)
  expect_honest_estimates(seen, whole)
}

test "a missing worker changes no printed figure, rank or verdict that isn't marked" (
  world: World,
  also_lost: Worker,
  extra: u8,
) {
  expect_honest(World { ..world, lost: world.lost + [also_lost] }, factor: 2 + Int(extra))
}

test "the marks are honest where good, bad, whole and partial steps mix" {
  for seed in 0..300 { expect_honest(worlds.mixed(seed), factor: 10) }
}

test "the marks are honest when some workers were stopped" {
  for seed in 0..100 {
    expect_honest(worlds.mixed(seed).stopping([1, 2]), factor: 10)
  }
}
