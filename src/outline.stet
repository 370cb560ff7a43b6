// Lays a plan out as a tree, in which each step is written out once, beneath its owner.
import ./plan { Plan, StepId, reads }

// Deeper lines give their depth as a number. Otherwise a long chain's output would grow with the
// square of its length.
const max_indents = 40

// A reference stands for a shared step that's written out on another line.
pub data Line { id: StepId, depth: Size, branch: Text, is_reference: Bool }

// `rails` is what the lines beneath this one begin with.
data Pending { line: Line, rails: Text }

pub spec fn Line.is_in(self, plan: Plan) -> Bool {
  @id < if @is_reference { plan.owners.size } else { plan.steps.size }
}

spec fn Line.writes_out(self, id: Int) -> Bool { @id == id and not @is_reference }

spec fn times_written(drawn: [Line], id: Int) -> Int { drawn.count(line => line.writes_out(id)) }

// A line is an input of the step that it hangs from, and is only written out if that's its owner.
spec fn Line.belongs_under(self, parent: Line, plan: Plan) -> Bool {
  @depth == parent.depth + 1
    and not parent.is_reference
    and @id < plan.owners.size
    and reads(plan.steps, parent.id, @id)
    and (@is_reference or plan.owners[@id] == parent.id)
}

// The line that someone takes to be the parent of one at this depth: the nearest that's less deep.
spec fn parent_among(above: [Line], depth: Int) -> Line? {
  last = try above.last()
  if last.depth < depth { last } else { parent_among(above[..above.size - 1], depth) }
}

spec fn Line.may_follow(self, above: [Line], plan: Plan) -> Bool {
  if above.is_empty() { return @writes_out(plan.root()) and @depth == 0 }
  parent_among(above, @depth) is some(parent) and @belongs_under(parent, plan)
}

pub fn lines(plan: Plan) -> List<Line> {
  claim every line in result { line.is_in(plan) }

  // Each step is written out once, under the step whose total has its time. So the tree adds up.
  claim every id in 0..plan.steps.size { times_written(result, id) == 1 }
  claim every at, line in result { line.may_follow(result[..at], plan) }

  root = Line { id: plan.root(), depth: 0, branch: "", is_reference: false }
  var stack: List<Pending> = [Pending { line: root, rails: "" }]
  var done = List<Line>()
  while stack.pop() is some(parent) {
    // The stack is deepest at its top, so taking a line from it changes no other line's parent.
    invariant every pending in stack { pending.line.may_follow(done, plan) }
    invariant if done.is_empty() { stack.size == 1 }
    invariant every later in 0..stack.size {
      every earlier in 0..later { stack[earlier].line.depth <= stack[later].line.depth }
    }

    // A step is written out or waiting just as often as its owner has been written out.
    invariant every id in 0..plan.steps.size {
      times_written(done, id) + stack.count(pending => pending.line.writes_out(id))
        == if id == plan.root() { 1 } else { times_written(done, plan.owners[id]) }
    }

    done.push(parent.line)
    if parent.line.is_reference { continue }

    var children = parent.children(plan)
    children.reverse()
    stack.append(children)
  }

  proof once_each(plan, done, 0)
  done
}

// If the root is written out once, and each other step as often as its owner, then all are once.
proof fn once_each(plan: Plan, done: [Line], from: Int) {
  require 0 <= from <= plan.steps.size
  require every id in 0..plan.steps.size {
    times_written(done, id)
      == if id == plan.root() { 1 } else { times_written(done, plan.owners[id]) }
  }

  decreases plan.steps.size - from
  claim every id in from..plan.steps.size { times_written(done, id) == 1 }

  if from < plan.steps.size { once_each(plan, done, from + 1) }
}

fn Pending.children(self, plan: Plan) -> List<Pending> {
  require @line.id < plan.steps.size and not @line.is_reference
  claim every child in result { child.line.belongs_under(@line, plan) }
  claim every id in 0..plan.steps.size {
    result.count(child => child.line.writes_out(id))
      == if id < plan.owners.size and plan.owners[id] == @line.id { 1 } else { 0 }
  }

  inputs = plan.steps[@line.id].inputs
  var placed = Set<StepId>(), children = List<Pending>()
  for at, id in inputs {
    invariant every child in children { child.line.belongs_under(@line, plan) }
    invariant every other in 0..plan.steps.size {
      children.count(child => child.line.writes_out(other)) == if placed.has(other) { 1 } else { 0 }
    }

    invariant every other in 0..plan.steps.size {
      placed.has(other)
        == (other < plan.owners.size
          and plan.owners[other] == @line.id
          and inputs[..at].any(input => input == other))
    }

    is_reference = plan.owners[id] != @line.id or placed.has(id)
    if not is_reference { placed.add(id) }
    children.push(@child(id, is_reference, is_last: at == inputs.size - 1))
  }

  children
}

fn Pending.child(self, id: StepId, is_reference: Bool, is_last: Bool) -> Pending {
  depth = Size.of(@line.depth + 1) else panic("a plan is no deeper than its list of steps is long")
  var branch = @rails + if is_last { "└─ " } else { "├─ " }
  if depth > max_indents { branch += "(depth {depth}) " }
  var rails = copy @rails
  if depth < max_indents {
    rails += if is_last { "   " } else { "│  " }
  }

  Pending { line: Line { id, depth, branch, is_reference }, rails }
}
