// Which steps of two captures are alike. Names and whole subplans are stood for by numbers, so the
// work doesn't grow with a name's length, or with the number of paths to a shared step.
import ./capture { Capture }
import ./names { Name }
import ./plan { NameId, Operator, Step }

// A step's operator, and those of its names that aren't values.
pub data Head { operator: Operator, names: List<Int> }

// Two steps are alike if they have the same `head`, and alike all the way down if they have the
// same `shape`.
pub data Look { head: Head, shape: Int, values: List<Int> }

data Shape { head: Head, inputs: List<Int> }

// A step's values, or all of its other names.
spec fn chosen(pool: [Name], step: Step, are_values: Bool) -> [NameId] {
  claim every id in result { id < pool.size }

  step.names.filter(id => id < pool.size and (pool[id].kind is :value) == are_values)
}

spec fn have_same(before: Capture, was: Int, after: Capture, now: Int, are_values: Bool) -> Bool {
  require 0 <= was < before.plan.steps.size, 0 <= now < after.plan.steps.size

  chosen(before.names, before.plan.steps[was], are_values).map(id => before.names[id])
    == chosen(after.names, after.plan.steps[now], are_values).map(id => after.names[id])
}

// Returns a look for each step of each capture.
pub fn looks(before: Capture, after: Capture) -> (List<Look>, List<Look>) {
  claim result.0.size == before.plan.steps.size and result.1.size == after.plan.steps.size
  claim every was, earlier in result.0 {
    every now, later in result.1 {
      (earlier.head == later.head)
        == (before.plan.steps[was].operator == after.plan.steps[now].operator
          and have_same(before, was, after, now, are_values: false))
    }
  }

  claim every was, earlier in result.0 {
    every now, later in result.1 {
      (earlier.values == later.values) == have_same(before, was, after, now, are_values: true)
    }
  }

  // So two steps have the same shape exactly when they're alike all the way down.
  claim every was, earlier in result.0 {
    every now, later in result.1 {
      (earlier.shape == later.shape)
        == (earlier.head == later.head
          and before.plan.steps[was].inputs.map(input => result.0[input].shape)
            == after.plan.steps[now].inputs.map(input => result.1[input].shape))
    }
  }

  var shapes = Map<Shape, Int>()
  old_numbers = names.numbered_like(before.names, before.names)
  new_numbers = names.numbered_like(after.names, before.names)
  prove every i, a in before.names {
    every j, b in after.names { (old_numbers[i] == new_numbers[j]) == (a == b) }
  }

  earlier = looks_in(before, old_numbers, edit shapes)
  later = looks_in(after, new_numbers, edit shapes)
  prove every was in 0..earlier.size {
    every now in 0..later.size {
      every are_values: Bool {
        (chosen(before.names, before.plan.steps[was], are_values).map(id => old_numbers[id])
            == chosen(after.names, after.plan.steps[now], are_values).map(id => new_numbers[id]))
          == have_same(before, was, after, now, are_values)
      }
    }
  }

  (earlier, later)
}

// No two shapes have the same number.
spec fn is_numbering(shapes: Map<Shape, Int>) -> Bool {
  every shape, number in shapes {
    number < shapes.size and every other, its in shapes { its != number or other == shape }
  }
}

fn looks_in(capture: Capture, numbers: [Int], edit shapes: Map<Shape, Int>) -> List<Look> {
  require numbers.size == capture.names.size
  proved require is_numbering(shapes)
  claim is_numbering(shapes)
  claim every shape, number in old shapes { shapes.get(shape) == number }
  claim result.size == capture.plan.steps.size
  claim every id, step in capture.plan.steps {
    result[id].head.operator == step.operator
      and result[id].head.names == chosen(capture.names, step, false).map(name => numbers[name])
      and result[id].values == chosen(capture.names, step, true).map(name => numbers[name])
  }

  claim every id, step in capture.plan.steps {
    shapes.get(Shape {
      head: result[id].head,
      inputs: step.inputs.map(input => result[input].shape),
    }) == result[id].shape
  }

  var found = List<Look>()
  for id, step in capture.plan.steps {
    invariant every done in 0..id {
      shapes.get(Shape {
        head: found[done].head,
        inputs: capture.plan.steps[done].inputs.map(input => found[input].shape),
      }) == found[done].shape
    }

    head = Head {
      operator: step.operator,
      names: numbered(capture, step, numbers, are_values: false),
    }

    next = shapes.size
    shape = shapes.get_or_insert(
      Shape { head, inputs: step.inputs.map(input => found[input].shape) },
      next,
    )
    spec so_far = found
    found.push(Look { head, shape, values: numbered(capture, step, numbers, are_values: true) })
    prove every done in 0..=id {
      capture.plan.steps[done].inputs.map(input => found[input].shape)
        == capture.plan.steps[done].inputs.map(input => so_far[input].shape)
    }
  }

  found
}

fn numbered(capture: Capture, step: Step, numbers: [Int], are_values: Bool) -> List<Int> {
  require numbers.size == capture.names.size
  claim result == chosen(capture.names, step, are_values).map(id => numbers[id])

  step.names.filter(id => (capture.name(id).kind is :value) == are_values).map(id => numbers[id])
}
