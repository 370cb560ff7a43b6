import ./counters { Counters }
import ./marks { expect_honest_line, is_honest }
import ./samples
import ./worlds { Burst, Draft, World }

test "an unfinished execution is counted even on top of the most that a capture can store" {
  var stopped = samples.stopped(:increments)
  stopped.sections[1].readings[1] = [Counters { executions: Int.max_value() }]
  expect row(Analysis(stopped, 10), 1, "")[2..5] == ["3,000", "9,223,372,036,854,775,808", "0.0"]
}

test "a step is labeled as shared if it's used more than once" {
  uses = each(1..=4)
  scan = Draft { estimate: 1, inputs: [], bursts: [] }
  drafts: List<Draft> = [scan, Draft { ..scan, inputs: List.filled(uses, u8(0)) }]
  printed = tree(Analysis(World { revision: :increments, drafts, lost: [] }.capture(), 10))
  expect printed.contains(
    if uses == 1 { "#0 Append\n" } else { "#0 Append (shared, used {uses} times)\n" }
  )
}

// Worker 0 runs a step for each of these times, and the last step reads the others.
fn slowest_of(times: [u32]) -> List<Text> {
  drafts = times.map(micros => Draft {
    estimate: 1,
    inputs: [],
    bursts: [Burst { worker: 0, rows: 1, executions: 1, micros }],
  })

  steps_named(slowest(Analysis(World { revision: :increments, drafts, lost: [] }.capture(), 10)))
}

fn steps_named(printed: Str) -> List<Text> {
  printed.words().filter(word => word.starts_with("#")).map(word => "{word}")
}

test "ties among the slowest steps go to the lower number, even for the last place" {
  expect slowest_of([5, 7, 5, 7, 5, 5, 5]) == ["#1", "#3", "#0", "#2", "#4"]
}

test "steps that took no time aren't among the slowest" {
  expect slowest_of([0, 1, 0]) == ["#1"]
  expect slowest_of([0, 0]).is_empty()
}

test "the slowest steps are unconfirmed if a missing worker could have run a slower one" {
  scan = Burst { worker: 1, rows: 1, executions: 1, micros: 9_000_000 }
  gather = Burst { worker: 0, rows: 1, executions: 1, micros: 900 }
  drafts: List<Draft> = [
    Draft { estimate: 1, inputs: [], bursts: [scan], leader: 1 },
    Draft { estimate: 1, inputs: [], bursts: [gather] },
  ]

  expect slowest(Analysis(World { revision: :increments, drafts, lost: [1] }.capture(), 10)) == """
    Time over all workers: >=0.900 ms
    Own ms    Share  Slowest steps (unconfirmed)
     0.900  ~100.0%  #1 Append

    """
}

test "the printed total has all the time that was seen, and is marked if any was lost" (
  world: World,
) {
  var micros = 0, mark = ""
  for id in 0..world.drafts.size {
    micros += world.micros(id)
    if world.lost_some_of(id) { mark = ">=" }
  }

  expected = "{mark}{micros / 1000}.{(micros % 1000).zero_pad(3)}"
  analysis = Analysis(world.capture(), 10)
  expect slowest(analysis).replace(",", "").starts_with("Time over all workers: {expected} ms\n")
  expect tree(analysis).replace(",", "").lines()[1].words().first() == expected
}

// In these two, `seen` is `whole` with some sections lost. reports.tests calls them on drawn
// captures.
pub fn expect_honest_tree(seen: Analysis, whole: Analysis) {
  (printed, truth) = (tree(seen), tree(whole))
  (rows, true_rows) = (printed.lines(), truth.lines())
  for at, line in outline.lines(seen.capture.plan) {
    if line.is_reference { continue }
    (cells, true_cells) = (rows[at + 1].words().list(), true_rows[at + 1].words().list())
    for column in 0..6 { expect is_honest(cells[column], true_cells[column]) }
    if rows[at + 1].contains("!") and not cells.has("(unconfirmed)") {
      expect cells[6..] == true_cells[6..]
    }
  }
}

pub fn expect_honest_slowest(seen: Analysis, whole: Analysis) {
  (printed, truth) = (slowest(seen), slowest(whole))
  expect_honest_line(printed.lines()[0], truth.lines()[0])
  if printed.contains("Slowest steps") and not printed.contains("(unconfirmed)") {
    expect steps_named(printed) == steps_named(truth)
  }

  true_total = whole.total()
  for row in printed.lines().filter(line => line.contains("#")) {
    [time, share, label, ..] = row.words().list() else panic("each row names a step")
    id = label.trim_prefix("#").to_int() else panic("a label begins with the step's number")
    micros = whole.profile.own[id].counters.micros
    expect is_honest(time, figures.milliseconds(micros, is_partial: false))
    expect is_honest(share, figures.share(micros, true_total))
  }
}
