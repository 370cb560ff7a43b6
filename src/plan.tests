fn reading(inputs: [StepId]) -> Step { Step { operator: :append, estimate: 1, inputs } }

test "a shared step is owned by its first reader" {
  diamond = Plan([reading([]), reading([0]), reading([0]), reading([2, 1])])
  expect diamond.root() == 3
  expect diamond.owners == [1, 3, 3]
  expect diamond.use_counts() == [2, 1, 1, 0]
}

test "a self-join shares its input" {
  expect Plan([reading([]), reading([0, 0])]).use_counts() == [2, 0]
}

test "a plan has one root and no cycle" {
  expect Plan([]) fails :empty
  expect Plan([reading([0])]) fails :late_input(0)
  expect Plan([reading([1]), reading([0])]) fails :late_input(0)
  expect Plan([reading([]), reading([]), reading([0])]) fails :unread(1)
}

test "a step has a worker, and lists none twice" {
  expect Plan([Step { ..reading([]), workers: [] }]) fails :bad_workers(0)
  expect Plan([Step { ..reading([]), workers: [1, 1] }]) fails :bad_workers(0)
  expect Plan([Step { ..reading([]), workers: [1, 2, 1] }]) fails :bad_workers(0)
}
