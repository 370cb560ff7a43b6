import ./fixtures { reader_of }

test "a shared step is owned by its first reader" {
  diamond = Plan([reader_of([]), reader_of([0]), reader_of([0]), reader_of([2, 1])])
  expect diamond.root() == 3
  expect diamond.owners == [1, 3, 3]
  expect diamond.use_counts() == [2, 1, 1, 0]
}

test "a self-join shares its input" {
  expect Plan([reader_of([]), reader_of([0, 0])]).use_counts() == [2, 0]
}

test "a plan has one root and no cycle" {
  expect Plan([]) fails :empty
  expect Plan([reader_of([0])]) fails :late_input(0)
  expect Plan([reader_of([1]), reader_of([0])]) fails :late_input(0)
  expect Plan([reader_of([]), reader_of([]), reader_of([0])]) fails :unread(1)
}

test "a step has a worker, and lists none twice" {
  expect Plan([Step { ..reader_of([]), workers: [] }]) fails :bad_workers(0)
  expect Plan([Step { ..reader_of([]), workers: [1, 1] }]) fails :bad_workers(0)
  expect Plan([Step { ..reader_of([]), workers: [1, 2, 1] }]) fails :bad_workers(0)
}
