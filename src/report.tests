import ./model { Model }
import ./samples
import ./worlds { Burst, Draft, World }

expect shown(Name { kind: :value, text: "a\nb\u{1b}[2J" }) == "'a\u{fffd}b\u{fffd}[2J'"
expect shown(Name { kind: :table, text: "x" + "é".repeat(64) }) == "x" + "é".repeat(63) + "…"
expect shown(Name { kind: :table, text: "x".repeat(128) }) == "x".repeat(128)
expect shown(Name { kind: :table, text: "x".repeat(129) }) == "x".repeat(128) + "…"

test "both reports match a slow model, to the letter" (world: World, extra: u8) {
  factor = 2 + Int(extra)
  printed = Report(world.capture(), factor)
  expect printed.annotated_plan() == Model { world, factor }.annotated_plan()
  expect printed.bad_estimates() == Model { world, factor }.bad_estimates()
}

// Worker 0 runs a step for each of these times, and the last step reads the others.
fn slowest_of(times: [u32]) -> List<Text> {
  drafts = times.map(micros => Draft {
    estimate: 1,
    inputs: [],
    bursts: [Burst { worker: 0, rows: 1, executions: 1, micros }],
  })

  printed = Report(World { revision: :increments, drafts, lost: [] }.capture(), 10).slowest()
  printed.words().filter(word => word.starts_with("#")).map(word => "{word}")
}

test "ties among the slowest steps go to the lower number, even for the last place" {
  expect slowest_of([5, 7, 5, 7, 5, 5, 5]) == ["#1", "#3", "#0", "#2", "#4"]
}

test "steps that took no time aren't among the slowest" {
  expect slowest_of([0, 1, 0]) == ["#1"]
  expect slowest_of([0, 0]).is_empty()
}

test "a step is labeled as shared if it's used more than once" {
  uses = each(1..=4)
  scan = Draft { estimate: 1, inputs: [], bursts: [] }
  drafts: List<Draft> = [scan, Draft { ..scan, inputs: List.filled(uses, u8(0)) }]
  tree = Report(World { revision: :increments, drafts, lost: [] }.capture(), 10).tree()
  expect tree.contains(
    if uses == 1 { "#0 Append\n" } else { "#0 Append (shared, used {uses} times)\n" }
  )
}

test "the warning names every missing worker, in rising order" {
  var seen = samples.refunds(:increments)
  seen.sections.retain((worker, _) => worker == 2)
  expect Report(seen, 10).warning().starts_with("No section from workers 0, 1, 3: ")
}

test "the printed total has all the time that was seen, and is marked if any was lost" (
  world: World,
) {
  var micros = 0, mark = ""
  for id in 0..world.drafts.size {
    micros += world.seen(id).sum(burst => Int(burst.micros))
    if world.lost_some_of(id) { mark = ">=" }
  }

  expected = "{mark}{micros / 1000}.{(micros % 1000).zero_pad(3)}"
  printed = Report(world.capture(), 10)
  expect printed.slowest().replace(",", "").starts_with("Time over all workers: {expected} ms\n")
  expect printed.tree().replace(",", "").lines()[1].words().first() == expected
}
