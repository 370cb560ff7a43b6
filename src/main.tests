// What the tests in commands/ need, to run the real main on a simulated machine.
import server/scenarios { CommandResult, read_file_bytes, run_command, write_file }
import ./capture { Section }
import ./counters { Counters }
import ./names { Name }
import ./plan { Plan, Step }

// The files that tests start from, each with the options that `sample` makes it with.
pub table Sample       | options: Str {
  slow                 | ""
  slow_partial         | "--without-worker 2"
  slow_partial_rev1    | "--without-worker 2 --revision 1"
  fast                 | "--fast"
  fast_rev1            | "--fast --revision 1"
  stopped              | "--stopped"
  stopped_partial      | "--stopped --without-worker 1"
  stopped_partial_rev1 | "--stopped --without-worker 1 --revision 1"
  leader_only          | "--stopped --without-worker 1 --without-worker 2 --revision 1"
}

// Runs `scene` on a machine that has each of these samples, in a file of its name.
pub fn with_samples(files: [Sample], scene: fn()) {
  scenarios.run(main, autostart: false, () => {
    for file in files {
      expect run_command("sample -o {file.name} {file.options}") == CommandResult {}
    }

    scene()
  })
}

pub fn contents(name: Str) -> List<u8> { read_file_bytes(name) else panic("the file should exist") }

// Saves a capture whose only name is `orders`. Each step comes with a reading for each of its
// workers, as rows, executions and microseconds.
pub fn write_capture(name: Str, steps: [(Step, List<(Count, Count, Count)>)]) {
  var sections = Map<WorkerId, Section>()
  for id, (step, readings) in steps {
    for at, (rows, executions, micros) in readings {
      edit section = sections.get_or_insert(step.workers[at], Section {})
      section.readings[id] = [Counters { rows, executions, micros }]
    }
  }

  write_file(name, wire.encode(Capture {
    revision: :increments,
    names: [Name { kind: :table, text: "orders" }],
    plan: Plan(steps.map(step => step.0)),
    sections,
  }))
}

pub const scan_orders = Step { operator: :scan, estimate: 1000, names: [0] }
