import ./plan { Step }
import ./worlds { World }

test "each step is written out once, and each other use is a reference" (world: World) {
  graph = world.capture().plan
  drawn = lines(graph)
  expect drawn.size == 1 + graph.steps.sum(step => step.inputs.size)
  for id in 0..graph.steps.size {
    expect drawn.count(line => line.id == id and not line.is_reference) == 1
  }
}

test "a deep plan stops moving to the right" {
  chain = List.filled_by(43, id => Step {
    operator: :sort,
    estimate: 1,
    inputs: if id == 0 { [] } else { [id - 1] },
  })

  drawn = lines(Plan(chain))
  expect drawn[40].branch == "   ".repeat(39) + "└─ "
  expect drawn[42].branch == "   ".repeat(39) + "└─ (depth 42) "
}
