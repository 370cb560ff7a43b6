import ./worlds { World }

expect shown(Name { kind: :value, text: "a\nb\u{1b}[2J" }) == "'a\u{fffd}b\u{fffd}[2J'"
expect shown(Name { kind: :table, text: "x" + "é".repeat(64) }) == "x" + "é".repeat(63) + "…"

test "the printed total has all the time that was seen, and is marked if any was lost" (
  world: World,
) {
  var micros = 0, mark = ""
  for id in 0..world.drafts.size {
    micros += world.seen(id).sum(burst => Int(burst.micros))
    if world.lost_some_of(id) { mark = ">=" }
  }

  expected = "{mark}{micros / 1000}.{(micros % 1000).zero_pad(3)}"
  printed = Report(world.capture(), 10)
  expect printed.slowest().replace(",", "").starts_with("Time over all workers: {expected} ms\n")
  expect printed.tree().replace(",", "").lines()[1].words().first() == expected
}
