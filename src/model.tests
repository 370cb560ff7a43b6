// What `show` and `estimates` should print for a world, from README.md and NOTES.md. It calls none
// of the program's code, so that a slip there can't change both.
import unicode
import ./plan { StepId }
import ./worlds { World }

pub data Model { world: World, factor: Int }

pub fn Model.annotated_plan(self) -> Text {
  steps = @world.ids().size.with_noun("step", "steps")
  workers = @workers().size.with_noun("worker", "workers")
  revision = if @world.revision is :increments { "2 (increments)" } else { "1 (running totals)" }
  var text = "{steps}, {workers}, revision {revision}\n{@warning()}\n"

  heading: List<Text> = ["Total ms", "Own ms", "Rows", "Execs", "Rows/exec", "Estimate", "Step"]
  rows = [heading] + @tree(@root(), branch: "", rails: "")
  text += unicode.format_table(rows, List.filled(6, unicode.Align.right))
  if @world.ids().any(id => @is_bad(id)) {
    text += "\n!! is an earliest bad estimate, and ! is one that has another beneath it.\n"
  }

  "{text}\nTime over all workers: {@total(@root())} ms\n{@slowest()}"
}

pub fn Model.bad_estimates(self) -> Text {
  bad = @world.ids().filter(id => @is_bad(id))
  if bad.is_empty() {
    scope = if @missing().is_empty() { "" } else { " for the workers that reported" }
    return "{@warning()}No estimate is off by {@factor}x or more{scope}.\n"
  }

  var text = "{@warning()}Earliest estimates that are off by {@factor}x or more:\n"
  for id in bad.filter(id => @is_earliest(id)) {
    text += "  #{id} Append: {@miss(id)}\n"
    text += "    rows per execution: {@world.drafts[id].estimate} estimated, {@average(id)} actual; "
    text += "executions: {@at_least(id)}{@world.executions(id).with_commas()}\n"
  }

  later = bad.filter(id => not @is_earliest(id))
  if not later.is_empty() {
    text += "\nLater ones, which may have inherited the mistake:\n"
  }

  for id in later {
    text += "  #{id} Append: {@miss(id)}, after #{@source(id)}\n"
  }

  text
}

fn Model.root(self) -> StepId { @world.drafts.size - 1 }

fn Model.workers(self) -> List<Int> {
  [0, 1, 2].filter(worker => @world.ids().any(id => @world.workers(id).any(one => one == worker)))
}

pub fn Model.missing(self) -> List<Int> {
  @workers().filter(worker => @world.lost.any(lost => lost == worker))
}

pub fn Model.warning(self) -> Text {
  stopped = if @world.was_stopped() {
    "Stopped early, so its times are those so far.\n"
  } else {
    ""
  }

  @missing_sections() + stopped
}

fn Model.missing_sections(self) -> Text {
  named = match @missing() {
    [a] => "worker {a}"
    [a, b] => "workers {a}, {b}"
    [a, b, c] => "workers {a}, {b}, {c}"
    else => return ""
  }

  "No section from {named}: >= marks a lower bound, and ~ could go either way.\n"
}

fn Model.tree(self, id: StepId, branch: Str, rails: Str) -> List<List<Text>> {
  var rows: List<List<Text>> = [@row(id, branch)]
  inputs = @world.inputs(id)
  for at, input in inputs {
    (fork, rail) = if at == inputs.size - 1 { ("└─ ", "   ") } else { ("├─ ", "│  ") }
    owner = @world.first_reader(input) else panic("this step reads it")
    if owner == id and inputs.find(input) == at {
      rows.append(@tree(input, rails + fork, rails + rail))
    } else {
      rows.push(["", "", "", "", "", "", "{rails}{fork}#{input} (shared, counted under #{owner})"])
    }
  }

  rows
}

fn Model.row(self, id: StepId, branch: Str) -> List<Text> {
  var step = "{branch}#{id} Append"
  uses = @world.ids().sum(reader => @world.inputs(reader).count(input => input == id))
  if uses >= 2 { step += " (shared, used {uses} times)" }
  if @is_bad(id) {
    step += "  {if @is_earliest(id) { "!!" } else { "!" }} {@miss(id)}"
  }

  [
    @total(id),
    @at_least(id) + in_ms(@world.micros(id)),
    @at_least(id) + @world.rows(id).with_commas(),
    @at_least(id) + @world.executions(id).with_commas(),
    @average(id),
    "{@world.drafts[id].estimate}",
    step,
  ]
}

fn Model.slowest(self) -> Text {
  whole = @world.ids().sum(id => @world.micros(id))
  if whole == 0 { return "" }
  mark = if @missing().is_empty() { "" } else { "~" }
  timed = @world.ids().filter(id => @world.micros(id) > 0)
  doubt = if @missing().is_empty() { "" } else { " (unconfirmed)" }
  var rows: List<List<Text>> = [["Own ms", "Share", "Slowest steps{doubt}"]]
  for id in timed.sorted_by(id => (-@world.micros(id), id)).first_items(5) {
    micros = @world.micros(id)
    share = "{mark}{in_tenths(micros * 1000 / whole)}%"
    rows.push([@at_least(id) + in_ms(micros), share, "#{id} Append"])
  }

  unicode.format_table(rows, [:right, :right])
}

fn Model.total(self, top: StepId) -> Text {
  counted = @world.ids().filter(id => @world.is_counted_under(id, top))
  mark = if counted.any(id => @world.lost_some_of(id)) { ">=" } else { "" }
  mark + in_ms(counted.sum(id => @world.micros(id)))
}

fn Model.average(self, id: StepId) -> Text {
  if @world.executions(id) > 0 {
    return @roughly(id) + in_tenths(@world.rows(id) * 10 / @world.executions(id))
  }

  if @world.lost_some_of(id) { "?" } else { "-" }
}

pub fn Model.miss(self, id: StepId) -> Text {
  (low, high) = (@world.times_too_low(id), @world.times_too_high(id))
  (times, direction) = if low >= @factor { (low, "low") } else { (high, "high") }
  "{@roughly(id)}{times.with_commas()}x too {direction}"
    + if @is_unsure(id) { " (unconfirmed)" } else { "" }
}

pub fn Model.is_unsure(self, id: StepId) -> Bool {
  @world.lost_some_of(id) or @world.beneath(id).any(other => @world.lost_some_of(other))
}

pub fn Model.is_bad(self, id: StepId) -> Bool { @world.is_badly_wrong(id, @factor) }

fn Model.has_bad_beneath(self, id: StepId) -> Bool {
  @world.beneath(id).any(other => @is_bad(other))
}

pub fn Model.is_earliest(self, id: StepId) -> Bool { @is_bad(id) and not @has_bad_beneath(id) }

// Goes down through the first input that has a bad estimate at it or beneath it, while there is
// one.
pub fn Model.source(self, id: StepId) -> StepId {
  for input in @world.inputs(id) {
    if @is_bad(input) or @has_bad_beneath(input) { return @source(input) }
  }

  id
}

fn Model.at_least(self, id: StepId) -> Text {
  if @world.lost_some_of(id) { ">=" } else { "" }
}

fn Model.roughly(self, id: StepId) -> Text {
  if @world.lost_some_of(id) { "~" } else { "" }
}

pub fn in_ms(micros: Int) -> Text {
  "{(micros / 1000).with_commas()}.{(micros % 1000).zero_pad(3)}"
}

fn in_tenths(tenths: Int) -> Text { "{(tenths / 10).with_commas()}.{tenths % 10}" }
