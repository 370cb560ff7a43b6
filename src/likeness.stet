// Which steps of two captures are alike. Names and whole subplans are stood for by numbers, so the
// work doesn't grow with a name's length, or with the number of paths to a shared step.
import ./capture { Capture }
import ./names
import ./plan { Operator, Step }

// A step's operator, and those of its names that aren't values.
pub data Head { operator: Operator, names: List<Int> }

// Two steps are alike if they have the same `head`, and alike all the way down if they have the
// same `shape`.
pub data Look { head: Head, shape: Int, values: List<Int> }

data Shape { head: Head, inputs: List<Int> }

// Returns a look for each step of each capture.
pub fn looks(before: Capture, after: Capture) -> (List<Look>, List<Look>) {
  var shapes = Map<Shape, Int>()
  earlier = looks_in(before, names.numbered_like(before.names, before.names), edit shapes)
  later = looks_in(after, names.numbered_like(after.names, before.names), edit shapes)
  (earlier, later)
}

fn looks_in(capture: Capture, numbers: [Int], edit shapes: Map<Shape, Int>) -> List<Look> {
  require numbers.size == capture.names.size

  var found = List<Look>()
  for step in capture.plan.steps {
    head = Head {
      operator: step.operator,
      names: numbered(capture, step, numbers, are_values: false),
    }

    next = shapes.size
    shape = shapes.get_or_insert(
      Shape { head, inputs: step.inputs.map(input => found[input].shape) },
      next,
    )
    found.push(Look { head, shape, values: numbered(capture, step, numbers, are_values: true) })
  }

  found
}

fn numbered(capture: Capture, step: Step, numbers: [Int], are_values: Bool) -> List<Int> {
  require numbers.size == capture.names.size

  step.names.filter(id => (capture.name(id).kind is :value) == are_values).map(id => numbers[id])
}
