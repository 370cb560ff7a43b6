import ./fixtures { reader_of }
import ./plan { Step }
import ./worlds { World }

test "each step is written out once, and each other use is a reference" (world: World) {
  graph = world.capture().plan
  drawn = lines(graph)
  expect drawn.size == 1 + graph.steps.sum(step => step.inputs.size)
  for id in 0..graph.steps.size {
    expect drawn.count(line => line.id == id and not line.is_reference) == 1
  }
}

fn drawing(graph: Plan) -> List<Text> {
  lines(graph).map(line => "{line.branch}{line.id}" + if line.is_reference { " again" } else { "" })
}

test "a shared step is written out under its owner, even if another reader is printed first" {
  expect drawing(Plan([reader_of([]), reader_of([0]), reader_of([0]), reader_of([2, 1])])) == [
    "3",
    "├─ 2",
    "│  └─ 0 again",
    "└─ 1",
    "   └─ 0",
  ]
}

test "a step that's read by its parent and its grandparent is written out under the parent" {
  expect drawing(Plan([reader_of([]), reader_of([0, 0]), reader_of([0, 1])])) == [
    "2",
    "├─ 0 again",
    "└─ 1",
    "   ├─ 0",
    "   └─ 0 again",
  ]
}

test "a deep plan stops moving to the right" {
  chain = List.filled_by(43, id => Step {
    operator: :sort,
    estimate: 1,
    inputs: if id == 0 { [] } else { [id - 1] },
  })

  drawn = lines(Plan(chain))
  expect drawn[40].branch == "   ".repeat(39) + "└─ "
  expect drawn[41].branch == "   ".repeat(39) + "└─ (depth 41) "
  expect drawn[42].branch == "   ".repeat(39) + "└─ (depth 42) "
}
