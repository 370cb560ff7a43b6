// Lays a plan out as a tree, in which each step is written out once, beneath its owner.
import ./plan { Plan, StepId }

// Deeper lines give their depth as a number. Otherwise a long chain's output would grow with the
// square of its length.
const max_indents = 40

// A reference stands for a shared step that's written out on another line.
pub data Line { id: StepId, branch: Text, is_reference: Bool }

// `rails` is what the lines beneath this one begin with.
data Pending { line: Line, rails: Text, depth: Size }

pub spec fn Line.is_in(self, plan: Plan) -> Bool {
  @id < if @is_reference { plan.owners.size } else { plan.steps.size }
}

pub fn lines(plan: Plan) -> List<Line> {
  claim every line in result { line.is_in(plan) }

  root = Line { id: plan.root(), branch: "", is_reference: false }
  var stack: List<Pending> = [Pending { line: root, rails: "", depth: 0 }]
  var placed = Set<StepId>(), done = List<Line>()
  while stack.pop() is some(parent) {
    invariant every line in done { line.is_in(plan) }
    invariant every pending in stack { pending.line.is_in(plan) }

    done.push(parent.line)
    if parent.line.is_reference { continue }

    inputs = plan.steps[parent.line.id].inputs
    var children = List<Pending>()
    for at, id in inputs {
      invariant every child in children { child.line.is_in(plan) }

      is_reference = plan.owners[id] != parent.line.id or placed.has(id)
      if not is_reference { placed.add(id) }
      children.push(parent.child(id, is_reference, is_last: at == inputs.size - 1))
    }

    children.reverse()
    stack.append(children)
  }

  done
}

fn Pending.child(self, id: StepId, is_reference: Bool, is_last: Bool) -> Pending {
  depth = Size.of(@depth + 1) else panic("a plan is no deeper than its list of steps is long")
  var branch = @rails + if is_last { "└─ " } else { "├─ " }
  if depth > max_indents { branch += "(depth {depth}) " }
  var rails = copy @rails
  if depth < max_indents {
    rails += if is_last { "   " } else { "│  " }
  }

  Pending { line: Line { id, branch, is_reference }, rails, depth }
}
