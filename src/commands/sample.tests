// What `sample` writes.
import server/scenarios { CommandResult, run_command }
import ../capture { Capture }
import ../counters { Revision }
import ../main { contents, with_samples }
import ../plan { Step }
import ../wire

test "sample writes the revision and the workers that were asked for" with scenarios {
  with_samples([:slow], () => {
    expect run_command("sample -o new --revision 1 --without-worker 3 --without-worker 0")
      == CommandResult {}
    expect wire.decode(contents("new")).revision == :running_totals
    expect wire.decode(contents("new")).missing_workers() == [0, 3]
    expect wire.decode(contents("slow")).revision == :increments
    expect wire.decode(contents("slow")).missing_workers().is_empty()
  })
}

// Each worker's number, and the rows, executions and microseconds that its readings come to.
fn stored_work(saved: Capture, id: Size) -> List<(Int, Int, Int, Int)> {
  saved.plan.steps[id].workers.map(worker => {
    total = saved.revision.total(saved.sections[worker].readings[id])
    (worker, total.rows, total.executions, total.micros)
  })
}

test "sample --stopped writes a stopped query, in either revision" with scenarios {
  revision = each(Revision.all)
  with_samples([], () => {
    command = "sample --stopped --revision {revision.number}"
    expect run_command("{command} -o new") == CommandResult {}
    saved = wire.decode(contents("new"))
    expect saved.revision == revision
    expect saved.names.map(name => "{name.kind.name} {name.text}")
      == ["table orders, old", "column name", "value O'Brien", "table refunds"]
    expect saved.plan.steps == [
      Step { operator: :scan, estimate: 10, names: [0], workers: [1, 2] },
      Step { operator: :filter, estimate: 10, names: [1, 2], inputs: [0], workers: [1, 2] },
      Step { operator: :scan, estimate: 50_000, names: [3] },
      Step { operator: :hash_join, estimate: 20, inputs: [1, 2] },
    ]
    expect stored_work(saved, 0) == [(1, 50_000, 0, 900_000), (2, 30_000, 0, 600_000)]
    expect stored_work(saved, 1) == [(1, 5000, 1, 600), (2, 3000, 0, 400)]
    expect stored_work(saved, 2) == [(0, 40, 0, 300)]
    expect stored_work(saved, 3) == [(0, 0, 0, 100)]

    expect run_command("{command} -o lost --without-worker 1") == CommandResult {}
    expect wire.decode(contents("lost")).missing_workers() == [1]
  })
}

test "sample --fast writes the usual query with less work, in either revision" with scenarios {
  revision = each(Revision.all)
  with_samples([:slow], () => {
    command = "sample --fast --revision {revision.number}"
    expect run_command("{command} -o new") == CommandResult {}
    (saved, usual) = (wire.decode(contents("new")), wire.decode(contents("slow")))
    expect saved.revision == revision and saved.plan.steps == usual.plan.steps
    expect saved.names.map(name => (name.kind, name.text))
      == usual.names.map(name => (name.kind, name.text.replace("Wellington", "Napier")))
    expect stored_work(saved, 1) == [(1, 20, 1, 9100), (2, 19, 1, 8800), (3, 20, 1, 8900)]
    expect stored_work(saved, 2) == [(1, 103, 20, 10_050), (2, 97, 19, 9287), (3, 105, 20, 9882)]
    expect stored_work(saved, 3) == [(1, 103, 1, 130), (2, 97, 1, 122), (3, 105, 1, 127)]
    expect stored_work(saved, 4) == [(0, 306, 1, 365)]
    expect stored_work(saved, 5) == [(0, 306, 1, 557)]
    for id in [0, 6, 7, 8, 9, 10] { expect stored_work(saved, id) == stored_work(usual, id) }

    expect run_command("{command} -o lost --without-worker 1") == CommandResult {}
    expect wire.decode(contents("lost")).missing_workers() == [1]
  })
}

test "a seed chooses a random sample" with scenarios {
  with_samples([], () => {
    for (name, seed) in [("a", 1), ("b", 1), ("c", 2)] {
      expect run_command("sample -o {name} --joins 5 --seed {seed}") == CommandResult {}
    }

    expect contents("a") == contents("b") and contents("a") != contents("c")
    expect wire.decode(contents("a")).plan.steps.count(step => step.operator is :hash_join) == 5
  })
}

test "a random sample has the revision that was asked for, and the same figures in both"
    with scenarios {
  with_samples([], () => {
    expect run_command("sample -o random_rev1 --joins 9 --revision 1 --without-worker 1")
      == CommandResult {}
    expect run_command("sample -o random --joins 9 --seed 0 --without-worker 1") == CommandResult {}
    (older, newer) = (run_command("show random_rev1").stdout, run_command("show random").stdout)
    expect older.lines()[0].ends_with("revision 1 (running totals)")
    expect newer.lines()[0].ends_with("revision 2 (increments)")
    expect older.lines()[1..] == newer.lines()[1..]
  })
}
