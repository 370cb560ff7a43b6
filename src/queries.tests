// Builds pairs of small captures whose steps have names, and says slowly which steps are alike.
import random
import ./capture { Capture }
import ./names { Name }
import ./plan { Operator, Plan, Step, StepId }
import ./worlds { World, pick }

pub data Label { operator: Operator, names: List<Name> }

// There's a label for each of the world's steps, and `pool` has every name in them.
pub data Query { world: World, labels: List<Label>, pool: List<Name> }

// Some share a text but not a kind, some differ only past the cut, and some look redacted.
const vocabulary: List<Name> = [
  Name { kind: :table, text: "a" },
  Name { kind: :column, text: "a" },
  Name { kind: :builtin, text: "a" },
  Name { kind: :table, text: "table_0" },
  Name { kind: :table, text: "x".repeat(128) + "1" },
  Name { kind: :table, text: "x".repeat(128) + "2" },
  Name { kind: :value, text: "a" },
  Name { kind: :value, text: "value_1" },
  Name { kind: :value, text: "x".repeat(128) + "1" },
  Name { kind: :value, text: "x".repeat(128) + "2" },
]

fn draw_label(edit rng: random.Rng) -> Label {
  size: Size = pick(edit rng, [0, 0, 1, 1, 2, 3])
  Label {
    operator: pick(edit rng, [:scan, :scan, :scan, :append]),
    names: List.filled_by(size, _ => pick(edit rng, vocabulary)),
  }
}

// The pool is in any order, and may have names that no step uses.
fn with_pool(take world: World, take labels: List<Label>, edit rng: random.Rng) -> Query {
  var pool =
    vocabulary.filter(name => labels.any(label => label.names.has(name)) or rng.chance(0.2))
  rng.shuffle(edit pool)
  Query { world, labels, pool }
}

// Gives the worlds labels from a short list, and mostly the same one at the same step.
pub fn labeled(before: World, after: World, seed: Int) -> (Query, Query) {
  var rng = random.new(seed)
  choices = List.filled_by(1 + rng.below(5), _ => draw_label(edit rng))
  ours = List.filled_by(worlds.max_steps, _ => pick(edit rng, choices))
  theirs = ours.map(label => match rng.below(8) {
    0 => draw_label(edit rng)
    1 => Label { ..label, names: label.names.map(name => of_its_kind(name, edit rng)) }
    else => label
  })

  earlier = with_pool(before, copy ours[..before.drafts.size], edit rng)
  (earlier, with_pool(after, copy theirs[..after.drafts.size], edit rng))
}

fn of_its_kind(name: Name, edit rng: random.Rng) -> Name {
  pick(edit rng, vocabulary.filter(other => other.kind == name.kind))
}

// Two unrelated queries, or one query with some of its steps and missing workers changed.
pub fn mixed(seed: Int) -> (Query, Query) {
  var rng = random.new(seed)
  before = worlds.mixed(rng.below(1_000_000))
  var after = worlds.mixed(rng.below(1_000_000))
  if rng.chance(0.7) {
    after.drafts =
      before.drafts.map(draft => if rng.chance(0.2) { pick(edit rng, after.drafts) } else { draft })
  }

  labeled(before, after, rng.below(1_000_000))
}

pub fn Query.capture(self) -> Capture {
  nameless = @world.capture()
  steps = @world.ids().map(id => Step {
    ..nameless.plan.steps[id],
    operator: @labels[id].operator,
    names: @labels[id].names.map(name => @pool.find(name) else panic("it's in the pool")),
  })

  Capture { ..nameless, names: @pool, plan: Plan(steps) }
}

pub fn Query.values(self, id: StepId) -> List<Name> {
  @labels[id].names.filter(name => name.kind is :value)
}

pub fn Query.is_alike(self, id: StepId, other: Query, other_id: StepId) -> Bool {
  (ours, theirs) = (@labels[id], other.labels[other_id])
  ours.operator == theirs.operator
    and ours.names.filter(name => name.kind is not :value)
      == theirs.names.filter(name => name.kind is not :value)
}

pub fn Query.is_alike_all_the_way(self, id: StepId, other: Query, other_id: StepId) -> Bool {
  (ours, theirs) = (@world.inputs(id), other.world.inputs(other_id))
  @is_alike(id, other, other_id)
    and ours.size == theirs.size
    and every at in 0..ours.size { @is_alike_all_the_way(ours[at], other, theirs[at]) }
}

// Each pair is a step of `before` and one of `after`.
pub fn pairs(before: Query, after: Query) -> List<(StepId, StepId)> {
  var found = List<(StepId, StepId)>()
  for is_first_round in [true, false] {
    for was in before.world.ids() {
      for now in after.world.ids() {
        if found.any(pair => pair.0 == was or pair.1 == now) { continue }
        if is_first_round and not before.is_alike_all_the_way(was, after, now) { continue }
        if before.is_alike(was, after, now) { found.push((was, now)) }
      }
    }
  }

  found
}
