import ./plan { Plan }
import ./queries
import ./samples

test "looks are the same exactly where a slow model says that steps are alike" {
  for seed in 0..300 {
    (before, after) = queries.mixed(seed)
    (earlier, later) = looks(before.capture(), after.capture())
    for was, ours in earlier {
      for now, theirs in later {
        expect (ours.head == theirs.head) == before.is_alike(was, after, now)
        expect (ours.shape == theirs.shape) == before.is_alike_all_the_way(was, after, now)
        expect (ours.values == theirs.values) == (before.values(was) == after.values(now))
      }
    }
  }
}

// The usual sample, in which the filter has these of its names: country, 'NZ', city, 'Wellington'.
fn filtering_by(chosen: [Int]) -> Capture {
  usual = samples.refunds(:increments)
  var steps = usual.plan.steps
  steps[1].names = chosen.map(at => usual.plan.steps[1].names[at])
  Capture { ..usual, plan: Plan(steps) }
}

test "steps are alike however many values they have, and wherever those stand" {
  chosen: List<Int> = each([0, 2], [1, 0, 2], [0, 2, 3, 3, 1])
  (earlier, later) = looks(samples.refunds(:increments), filtering_by(chosen))
  expect earlier.map(look => look.shape) == later.map(look => look.shape)
  expect earlier[1].values != later[1].values
}

test "the order of other names tells a step apart, and changes the shape of all that's above it" {
  (earlier, later) = looks(samples.refunds(:increments), filtering_by([2, 1, 0, 3]))
  ids = List.filled_by(11, id => id)
  expect ids.filter(id => earlier[id].head != later[id].head) == [1]
  expect ids.filter(id => earlier[id].shape == later[id].shape) == [0, 2, 7]
}
