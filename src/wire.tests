import codec
import ./analysis { Analysis }
import ./estimates_report
import ./plan_report
import ./redact
import ./samples
import ./worlds { World }

// These bytes were put together from FORMAT.md with Python's zlib, and not by `encode`.
fn known_file() -> List<u8> {
  digits = "51504c4e480101bd04d4ef4e040101017449e51d86"
    + "500a0101ac020100000200012d6f1a88570a01010002030104050209b89708c7"
  codec.from_hex(digits) else panic("these are hex digits")
}

test "a file that another program wrote is read, and written back the same" {
  known = decode(known_file())
  expect known.revision == :running_totals
  expect known.names == [Name { kind: :table, text: "t" }]
  expect known.plan.steps == [Step { operator: :scan, estimate: 300, names: [0], workers: [0, 1] }]
  expect known.work(0).counters == Counters { rows: 5, executions: 2, micros: 9 }
  expect known.missing_workers() == [0]
  expect encode(known) == known_file()
}

test "what's written reads back the same" (world: World, pool: Set<Name>) {
  original = Capture { ..world.capture(), names: pool.keys() }
  found = decode(encode(original))
  expect found.revision == original.revision and found.names == original.names
  expect found.plan.steps == original.plan.steps and found.sections == original.sections
}

test "a step's names keep their order and their repeats" {
  file = Bodies { pool: [2, 3, 1, 'a', 3, 1, 'b'], steps: [1, 8, 5, 3, 1, 0, 1, 0, 1, 0] }.file()
  expect decode(file).plan.steps[0].names == [1, 0, 1]
  expect encode(decode(file)) == file
}

test "an idle worker's empty section is kept, so that it isn't taken for a missing one" {
  file = Bodies { workers: [[1, 0], [0, 1, 0, 0]] }.file()
  expect decode(file).missing_workers().is_empty()
  expect encode(decode(file)) == file
}

test "any change to one byte is refused" {
  for at in 0..known_file().size {
    for flipped in 1..=255 {
      var file = known_file()
      file[at] ^= u8(flipped)
      expect decode(file) fails Unreadable { .. }
    }
  }
}

test "a file that's cut is refused, unless it only loses whole workers' sections" {
  size = each(0..known_file().size)
  if size == 37 {
    expect decode(known_file()[..size]).missing_workers() == [0, 1]
  } else {
    expect decode(known_file()[..size]) fails Unreadable {
      problem: :cut_short | :not_a_capture,
      ..,
    }
  }
}

// The sections of a valid file, for a test to spoil one of. They're given correct checksums.
data Bodies {
  header: List<u8> = [2],
  pool: List<u8> = [1, 1, 1, 't'],
  steps: List<u8> = [2, 1, 5, 1, 0, 0, 1, 0, 12, 5, 0, 1, 0, 1, 1],
  workers: List<List<u8>> = [[0, 1, 0, 1, 5, 1, 9]],
}

fn Bodies.file(self) -> List<u8> {
  var file = copy "QPLN".bytes
  put_section(edit file, 'H', (edit body) => body.extend(@header))
  put_section(edit file, 'N', (edit body) => body.extend(@pool))
  put_section(edit file, 'P', (edit body) => body.extend(@steps))
  for worker in @workers {
    put_section(edit file, 'W', (edit body) => body.extend(worker))
  }

  file
}

fn Bodies.problem(self) -> Problem? {
  _ = decode(@file()) catch e { return e.problem }
  none
}

test "each mistake inside a section is named" {
  expect Bodies {}.problem() is none
  expect Bodies { header: [3] }.problem() == :unknown_revision(3)
  expect Bodies { header: [2, 0] }.problem() == :extra_bytes
  expect Bodies { header: List.filled(9, u8(0x80)) + [1] }.problem() == :huge_number
  expect Bodies { pool: [1, 7, 1, 't'] }.problem() == :bad_name
  expect Bodies { pool: [1, 1, 1, 0xff] }.problem() == :bad_name
  expect Bodies { pool: [2, 1, 1, 't', 1, 1, 't'] }.problem() == :repeated_name
  expect Bodies { pool: [0] }.problem() == :unknown_name(0)
  expect Bodies { pool: [2, 1, 1, 't', 3, 1, 't'] }.problem() is none
  expect Bodies { steps: [0xff, 0xff, 0xff, 0xff, 0x7f] }.problem() == :cut_short
  expect Bodies { steps: [1, 13, 5, 0, 0, 1, 0] }.problem() == :unknown_operator(13)
  expect Bodies { steps: [1, 1, 5, 0, 1, 0, 1, 0] }.problem() == :bad_plan(:late_input(0))
  expect Bodies { workers: [[2, 0]] }.problem() == :unexpected_worker(2)
  expect Bodies { workers: [[127, 0]] }.problem() == :unexpected_worker(127)
  expect Bodies { workers: [[0, 0], [0, 0]] }.problem() == :unexpected_worker(0)
  expect Bodies { workers: [[0, 2, 0, 0, 0, 0]] }.problem() == :unexpected_step(0)
  expect Bodies { workers: [[0, 1, 1, 0]] }.problem() == :unexpected_step(1)
  expect Bodies { workers: [[0, 1, 2, 0]] }.problem() == :unexpected_step(2)
}

// A round trip can't see two codes that were swapped, so these are the ones in FORMAT.md.
test "each kind of name has its code, and only code 0 survives redaction" {
  kinds = ["builtin", "table", "index", "column", "value", "function", "subplan"]
  code = each(0..kinds.size)
  found = decode(Bodies { pool: [1, u8(code), 6] + copy "secret".bytes }.file())
  expect found.names[0].kind.name == kinds[code]
  expect encode(redact.without_private_names(found)).contains("secret") == (code == 0)
}

test "each operator has its code" {
  titles = List.filled_by(12, at => {
    found = decode(Bodies { steps: [1, u8(at + 1), 5, 0, 0, 1, 0] }.file())
    found.plan.steps[0].operator.title.lower_ascii()
  })

  expect titles.join(", ")
    == "scan, index scan, filter, hash join, merge join, nested loop, "
      + "aggregate, sort, limit, materialize, append, gather"
}

test "the largest number is read exactly, and a larger one never wraps around" {
  largest = List.filled(8, u8(0xff)) + [0x7f]
  found = decode(Bodies { workers: [[0, 1, 0, 1] + largest + [1, 9]] }.file())
  expect found.work(0).counters.rows == Int.max_value()

  // These are 2^63, 2^64 and 2^70, whose low bits are all zero.
  huge = List.filled(9, u8(0x80)) + each(List<u8>() + [1], [2], [0x80, 1])
  expect Bodies { workers: [[0, 1, 0, 1] + huge + [1, 9]] }.problem() == :huge_number
  expect Bodies { workers: [huge + [0]] }.problem() == :huge_number
}

test "a worker's number may be 2^56 or more, but not 2^63" {
  step: List<u8> = [1, 1, 5, 0, 0, 1]
  worker = each(List.filled(8, u8(0x80)) + [1], [0x81] + List.filled(7, u8(0x80)) + [1])
  expect Bodies { steps: step + worker, workers: [worker + [0]] }.problem() is none

  huge = List.filled(9, u8(0x80)) + [1]
  expect Bodies { steps: step + huge, workers: [] }.problem() == :huge_number
}

// The numbers that FORMAT.md lets a writer choose freely. The others count or refer to something.
type Free = estimate | worker | rows | executions | micros

fn numbers(values: [Int]) -> List<u8> {
  var body = List<u8>()
  for value in values { leb128.put(edit body, u64(value)) }
  body
}

test "a freely chosen number of any width below 2^63 is read exactly, and written back the same" {
  (field, largest) = (each(Free.all), Int.max_value() >> each(0..=63))
  [estimate, worker, rows, executions, micros] =
    Free.all.map(one => if one == field { largest } else { 1 }) else panic("there are five")
  file = Bodies {
    steps: numbers([1, 1, estimate, 0, 0, 1, worker]),
    workers: [numbers([worker, 1, 0, 1, rows, executions, micros])],
  }.file()

  found = decode(file)
  expect found.plan.steps[0].estimate == estimate
  expect found.plan.workers() == [worker]
  expect found.missing_workers().is_empty()
  expect found.work(0).counters == Counters { rows, executions, micros }
  expect encode(found) == file
}

fn reason(problem: Problem) -> Text {
  Unreadable { offset: 4, problem }.message().trim_prefix("section at byte 4: ")
}

test reason {
  :unknown_revision(3)       => "revision 3 of the format isn't supported"
  :bad_checksum              => "its checksum doesn't match"
  :misplaced_section         => "it isn't the kind that belongs here"
  :extra_bytes               => "it has bytes left over"
  :huge_number               => "a number is too large"
  :bad_name                  => "a name isn't UTF-8, or is of an unknown kind"
  :repeated_name             => "a name is in the pool twice"
  :unknown_name(7)           => "name 7 isn't in the pool"
  :unknown_operator(13)      => "operator 13 is unknown"
  :unexpected_worker(7)      => "worker 7 isn't in the plan, or has two sections"
  :unexpected_step(7)        => "step #7 wasn't given to this worker, or is listed twice"
  :bad_plan(:empty)          => "the plan has no steps"
  :bad_plan(:late_input(7))  => "step #7 has an input that doesn't come before it"
  :bad_plan(:unread(7))      => "step #7 isn't the last, but no step reads it"
  :bad_plan(:bad_workers(7)) => "step #7 must list one or more workers, in rising order"
}

test "a section that doesn't belong is refused, with its place" {
  var file = known_file()
  put_section(edit file, 'H', (edit body) => body.push(2))
  expect decode(file) fails Unreadable { offset: 53, problem: :misplaced_section }
}

test "a section with another letter is refused, even if its checksum is right" {
  bodies = [Bodies {}.header, Bodies {}.pool, Bodies {}.steps, Bodies {}.workers[0]]
  (spoiled, letter) = (each(0..4), "HNPWX"[each(0..5)])
  var file = copy "QPLN".bytes
  for at, body in bodies {
    put_section(
      edit file,
      if at == spoiled { letter } else { "HNPW"[at] },
      (edit out) => out.extend(body),
    )
  }

  if letter == "HNPW"[spoiled] {
    expect file == Bodies {}.file()
  } else {
    expect decode(file) fails Unreadable { problem: :misplaced_section, .. }
  }
}

test "no kind of section may have bytes left over" {
  valid = Bodies {}
  expect Bodies { pool: valid.pool + [0] }.problem() == :extra_bytes
  expect Bodies { steps: valid.steps + [0] }.problem() == :extra_bytes
  expect Bodies { workers: [valid.workers[0] + [0]] }.problem() == :extra_bytes
}

test "damage behind a correct checksum is refused or reported on, and never panics" (
  changes: List<(u8, u8, u8)>,
) {
  sample = samples.refunds(:increments)
  var parts: List<List<u8>> = [[], [], []]
  put_names(edit parts[0], sample.names)
  put_steps(edit parts[1], sample.plan.steps)
  put_worker(edit parts[2], 0, sample.sections[0])
  for (choice, at, byte) in changes {
    edit damaged = parts[choice % 3]
    damaged[Int(at) % damaged.size] = byte
    file = Bodies { pool: parts[0], steps: parts[1], workers: [parts[2]] }.file()
    found = Analysis(decode(file), 10) catch _ { return }
    expect not plan_report.text(found).is_empty() and not estimates_report.text(found).is_empty()
  }
}
