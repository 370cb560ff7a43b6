// What `compare` should print for two queries, from README.md and NOTES.md. Like model.tests, it
// calls none of the program's code.
import unicode
import ./model { Model, in_ms }
import ./names { Name }
import ./plan { StepId }
import ./queries { Query }

pub fn text(before: Query, after: Query, factor: Int, min_ms: Int) -> Text {
  (earlier, later) = (time(before, before.world.ids()), time(after, after.world.ids()))
  about("Before", before)
    + about("After", after)
    + "\nTime over all workers: {earlier.text()} ms before, {later.text()} ms after, "
    + "change {change(earlier, later)} ms\n{steps(before, after, min_ms)}\nAfter: "
    + bad_estimates(before, after, factor)
}

fn about(title: Str, query: Query) -> Text {
  shown = Model { world: query.world, factor: 10 }
  var printed = "{title}: {shown.annotated_plan().lines()[0]}\n"
  for line in shown.warning().lines() { printed += "{title}: {line}\n" }
  printed
}

data Time { micros: Int, is_bound: Bool }

fn time(query: Query, ids: [StepId]) -> Time {
  Time {
    micros: ids.sum(id => query.world.micros(id)),
    is_bound: ids.any(id => query.world.lost_some_of(id)),
  }
}

fn Time.text(self) -> Text {
  (if @is_bound { ">=" } else { "" }) + in_ms(@micros)
}

fn change(before: Time, after: Time) -> Text {
  var printed = ""
  if before.is_bound and after.is_bound { printed += "~" }
  if after.is_bound and not before.is_bound { printed += ">=" }
  if before.is_bound and not after.is_bound { printed += "<=" }
  if after.micros > before.micros { printed += "+" }
  if after.micros < before.micros { printed += "-" }
  printed + in_ms(max(after.micros, before.micros) - min(after.micros, before.micros))
}

// A step's time, executions and number. `ids` has the step, or is empty if it's absent.
fn cells(query: Query, ids: [StepId]) -> List<Text> {
  [id] = ids else return ["-", "-", "-"]
  mark = if query.world.lost_some_of(id) { ">=" } else { "" }
  [time(query, ids).text(), mark + query.world.executions(id).with_commas(), "#{id}"]
}

fn steps(before: Query, after: Query, min_ms: Int) -> Text {
  pairs = queries.pairs(before, after)
  var lines: List<(List<StepId>, List<StepId>)> = pairs.map(((was, now)) => ([was], [now]))
  for id in before.world.ids() {
    if pairs.all(pair => pair.0 != id) { lines.push(([id], [])) }
  }

  for id in after.world.ids() {
    if pairs.all(pair => pair.1 != id) { lines.push(([], [id])) }
  }

  lines.sort_by(
    ((was, now)) => (
      time(before, was).micros - time(after, now).micros,
      now.is_empty(),
      now.first() else was[0],
    )
  )

  var rows = List<List<Text>>(), small = List<Int>()
  for (was, now) in lines {
    printed = row(before, was, after, now) else continue
    (earlier, later) = (time(before, was), time(after, now))
    micros = later.micros - earlier.micros
    must_stay = earlier.is_bound or later.is_bound or printed[7].ends_with(" (values differ)")
    if must_stay or micros.abs() >= i128(min_ms) * 1000 {
      rows.push(printed)
    } else {
      small.push(micros)
    }
  }

  if rows.is_empty() and small.is_empty() { return "No step changed.\n" }
  if rows.is_empty() { return left_out(small, min_ms) }
  is_whole =
    [before, after].all(query => Model { world: query.world, factor: 10 }.missing().is_empty())
  last = if is_whole { "Step" } else { "Step (unconfirmed)" }
  heading: List<Text> = [
    "Change ms",
    "Before ms",
    "After ms",
    "Execs before",
    "Execs after",
    "Was",
    "Now",
    last,
  ]
  unicode.format_table([heading] + rows, List.filled(7, unicode.Align.right))
    + left_out(small, min_ms)
}

fn left_out(micros: [Int], min_ms: Int) -> Text {
  if micros.is_empty() { return "" }
  noun = if micros.size == 1 { "change" } else { "changes" }
  sum = change(Time { micros: 0, is_bound: false }, Time { micros: micros.sum(), is_bound: false })
  "Left out: {micros.size.with_commas()} {noun} under {min_ms.with_commas()} ms, {sum} ms in all.\n"
}

fn row(before: Query, was: [StepId], after: Query, now: [StepId]) -> List<Text>? {
  (left, right) = (cells(before, was), cells(after, now))
  var step = if now.is_empty() { description(before, was[0]) } else { description(after, now[0]) }
  if not was.is_empty() and not now.is_empty() {
    if before.values(was[0]) != after.values(now[0]) {
      step += " (values differ)"
    } else if left[..2] == right[..2] and not left[0].starts_with(">=") {
      return none
    }
  }

  difference = change(time(before, was), time(after, now))
  [difference, left[0], right[0], left[1], right[1], left[2], right[2], step]
}

fn description(query: Query, id: StepId) -> Text {
  label = query.labels[id]
  title = if label.operator is :scan { "Scan" } else { "Append" }
  if label.names.is_empty() { title } else { "{title} [{label.names.map(spelled).join(", ")}]" }
}

// The drawn names are ASCII, and have no punctuation. read_back.tests has those that do.
fn spelled(name: Name) -> Text {
  cut: Text = if name.text.size > 128 { "{name.text[..128]}…" } else { name.text }
  if name.kind is :value { "'{cut}'" } else { cut }
}

fn bad_estimates(before: Query, after: Query, factor: Int) -> Text {
  shown = Model { world: after.world, factor }
  var printed = shown.bad_estimates().trim_prefix(shown.warning()).lines()[0] + "\n"
  for id in after.world.ids().filter(id => shown.is_earliest(id)) {
    printed += "  #{id} {description(after, id)}: {shown.miss(id)}"
    printed += "; before: {partner_verdict(before, after, id, factor)}\n"
  }

  later = after.world.ids().filter(id => shown.is_bad(id) and not shown.is_earliest(id))
  if not later.is_empty() {
    printed += "\nAfter: Later ones, which may have inherited the mistake:\n"
  }

  for id in later {
    printed += "  #{id} {description(after, id)}: {shown.miss(id)}, after #{shown.source(id)}"
    printed += "; before: {partner_verdict(before, after, id, factor)}\n"
  }

  printed
}

fn partner_verdict(before: Query, after: Query, id: StepId, factor: Int) -> Text {
  earlier = Model { world: before.world, factor }
  match queries.pairs(before, after).first_where(pair => pair.1 == id)?.0 {
    none => "no such step"
    some(was) if earlier.is_bad(was) => earlier.miss(was)
    some(was) if earlier.is_unsure(was) => "not flagged (unconfirmed)"
    some(_) => "not flagged"
  }
}
