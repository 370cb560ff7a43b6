// Reads and writes the bytes of a capture, as FORMAT.md describes them.
must only panic explicitly

import crc
import cursor { Cursor }
import leb128
import ./capture { Capture, Section }
import ./counters { Count, Counters, Revision }
import ./names { Kind, Name }
import ./plan { BadPlan, Operator, Plan, Step, StepId, WorkerId }

const magic = "QPLN"

pub type Problem =
  | not_a_capture
  | unknown_revision(Int)
  | cut_short
  | bad_checksum
  | misplaced_section
  | extra_bytes
  | huge_number
  | bad_name
  | repeated_name
  | unknown_name(Int)
  | unknown_operator(Int)
  | bad_plan(BadPlan)
  | unexpected_worker(WorkerId)
  | unexpected_step(StepId)

// `offset` is where the section with the problem begins.
pub data Unreadable { offset: Size, problem: Problem }

pub fn Unreadable.message(self) -> Text {
  reason: Text = match @problem {
    :not_a_capture => return "this isn't a plan capture"
    :unknown_revision(number) => return "revision {number} of the format isn't supported"
    :cut_short => "it's cut short"
    :bad_checksum => "its checksum doesn't match"
    :misplaced_section => "it isn't the kind that belongs here"
    :extra_bytes => "it has bytes left over"
    :huge_number => "a number is too large"
    :bad_name => "a name isn't UTF-8, or is of an unknown kind"
    :repeated_name => "a name is in the pool twice"
    :unknown_name(id) => "name {id} isn't in the pool"
    :unknown_operator(code) => "operator {code} is unknown"
    :bad_plan(flaw) => flaw.message()
    :unexpected_worker(worker) => "worker {worker} isn't in the plan, or has two sections"
    :unexpected_step(id) => "step #{id} wasn't given to this worker, or is listed twice"
  }

  "section at byte {@offset}: {reason}"
}

// Every name that a step uses is in the pool, and every reading is of a step that its worker was
// given. Any other reading would be left out of the figures without a word.
spec fn is_consistent(capture: Capture) -> Bool {
  (every step in capture.plan.steps { step.names.all(id => id < capture.names.size) })
    and every worker, section in capture.sections { is_given(section, worker, capture.plan) }
}

spec fn is_given(section: Section, worker: WorkerId, graph: Plan) -> Bool {
  every id, _ in section.readings {
    id < graph.steps.size and graph.steps[id].workers.has(worker)
  }
}

pub fn decode(file: [u8]) -> Capture fails Unreadable {
  claim if succeeds { is_consistent(result) }
  claim if succeeds { names.has_no_repeats(result.names) }

  if not file.starts_with(magic) { fail Unreadable { offset: 0, problem: :not_a_capture } }
  var reader = Reader { file, start: 0, end: magic.size }
  reader.capture() catch failure {
    problem: Problem = match failure {
      Problem(found) => found
      BadPlan(flaw) => :bad_plan(flaw)
      cursor.Error(e) => if e.kind is :truncated { :cut_short } else { :huge_number }
    }

    fail Unreadable { offset: reader.start, problem }
  }
}

// `start` is where the latest section began, and `end` is where the next one will.
type Reader { file: [u8], start: Size, end: Size } where end <= file.size

fn Reader.capture(edit self) -> Capture {
  revision = @section('H', (edit body) => read_revision(edit body))
  pool = @section('N', (edit body) => read_names(edit body))
  graph = Plan(@section('P', (edit body) => read_steps(edit body, pool.size)))

  awaited = Set.of(graph.workers())
  var sections = Map<WorkerId, Section>()
  while @end < @file.size {
    @section('W', (edit body) => {
      worker = read_number(edit body)
      if not awaited.has(worker) or sections.has(worker) { fail Problem.unexpected_worker(worker) }
      sections[worker] = read_worker(edit body, worker, graph)
    })
  }

  Capture { revision, names: pool, plan: graph, sections }
}

// Checks the next section, and has `parse` read the whole of its body.
fn Reader.section<T, E>(edit self, tag: u8, parse: fn(edit Cursor) -> T fails E) -> T {
  @start = @end
  rest = @file[@start..]
  var input = cursor.new(rest)
  found = input.u8()
  var body = cursor.new(input.length_prefixed())
  checksum = crc.crc32(0, rest[..input.position()])
  if input.le32() != checksum { fail Problem.bad_checksum }
  if found != tag { fail Problem.misplaced_section }
  @end += input.position()

  value = parse(edit body)
  if not body.is_at_end() { fail Problem.extra_bytes }
  value
}

fn read_number(edit body: Cursor) -> Count { Count.of(body.varint()) else fail Problem.huge_number }

fn read_ids(edit body: Cursor) -> List<Size> {
  var ids = List<Size>()
  for _ in 0..body.varint_size() { ids.push(body.varint_size()) }
  ids
}

fn read_worker_ids(edit body: Cursor) -> List<WorkerId> {
  var workers = List<WorkerId>()
  for _ in 0..body.varint_size() { workers.push(read_number(edit body)) }
  workers
}

fn read_revision(edit body: Cursor) -> Revision {
  number = read_number(edit body)
  Revision.numbered(number) else fail Problem.unknown_revision(number)
}

fn read_names(edit body: Cursor) -> List<Name> {
  var pool = Set<Name>()
  for _ in 0..body.varint_size() {
    code = read_number(edit body)
    name = Name {
      kind: Kind.all.first_where(kind => kind.code == code) else fail Problem.bad_name,
      text: body.length_prefixed().utf8() else fail Problem.bad_name,
    }

    if pool.has(name) { fail Problem.repeated_name }
    pool.add(name)
  }

  pool.keys()
}

fn read_steps(edit body: Cursor, name_count: Size) -> List<Step> {
  claim if succeeds {
    every step in result { step.names.all(id => id < name_count) }
  }

  var steps = List<Step>()
  for _ in 0..body.varint_size() {
    code = read_number(edit body)
    operator =
      Operator.all.first_where(known => known.code == code) else fail Problem.unknown_operator(code)
    estimate = read_number(edit body)
    used = read_ids(edit body)
    if used.first_where(id => id >= name_count) is some(id) { fail Problem.unknown_name(id) }
    inputs = read_ids(edit body)
    workers = read_worker_ids(edit body)
    steps.push(Step { operator, estimate, names: used, inputs, workers })
  }

  steps
}

fn read_worker(edit body: Cursor, worker: WorkerId, graph: Plan) -> Section {
  claim if succeeds { is_given(result, worker, graph) }

  var section = Section {}
  for _ in 0..body.varint_size() {
    id = body.varint_size()
    if not graph.gives(id, worker) or section.readings.has(id) { fail Problem.unexpected_step(id) }
    var readings = List<Counters>()
    for _ in 0..body.varint_size() {
      rows = read_number(edit body)
      executions = read_number(edit body)
      micros = read_number(edit body)
      readings.push(Counters { rows, executions, micros })
    }

    section.readings[id] = readings
  }

  section
}

pub fn encode(capture: Capture) -> List<u8> {
  var file = copy magic.bytes
  put_section(edit file, 'H', (edit body) => put_number(edit body, capture.revision.number))
  put_section(edit file, 'N', (edit body) => put_names(edit body, capture.names))
  put_section(edit file, 'P', (edit body) => put_steps(edit body, capture.plan.steps))
  for worker, section in capture.sections {
    put_section(edit file, 'W', (edit body) => put_worker(edit body, worker, section))
  }

  file
}

fn put_section(edit file: List<u8>, tag: u8, fill: fn(edit List<u8>)) {
  var body = List<u8>(), section: List<u8> = [tag]
  fill(edit body)
  cursor.put_length_prefixed(edit section, body)
  file.extend(section)
  file.put_le32(crc.crc32(0, section))
}

fn put_number(edit body: List<u8>, number: Count) { leb128.put(edit body, u64(number)) }

fn put_ids(edit body: List<u8>, ids: [Size]) {
  put_number(edit body, ids.size)
  for id in ids { put_number(edit body, id) }
}

fn put_worker_ids(edit body: List<u8>, workers: [WorkerId]) {
  put_number(edit body, workers.size)
  for worker in workers { put_number(edit body, worker) }
}

fn put_names(edit body: List<u8>, pool: [Name]) {
  put_number(edit body, pool.size)
  for name in pool {
    put_number(edit body, name.kind.code)
    cursor.put_length_prefixed(edit body, name.text)
  }
}

fn put_steps(edit body: List<u8>, steps: [Step]) {
  put_number(edit body, steps.size)
  for step in steps {
    put_number(edit body, step.operator.code)
    put_number(edit body, step.estimate)
    put_ids(edit body, step.names)
    put_ids(edit body, step.inputs)
    put_worker_ids(edit body, step.workers)
  }
}

fn put_worker(edit body: List<u8>, worker: WorkerId, section: Section) {
  put_number(edit body, worker)
  put_number(edit body, section.readings.size)
  for id, readings in section.readings {
    put_number(edit body, id)
    put_number(edit body, readings.size)
    for reading in readings {
      put_number(edit body, reading.rows)
      put_number(edit body, reading.executions)
      put_number(edit body, reading.micros)
    }
  }
}
