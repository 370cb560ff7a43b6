import ./wire
import ./worlds { World }

test "different names stay different" (world: World, pool: Set<Name>) {
  redacted = without_private_names(Capture { ..world.capture(), names: pool.keys() })
  expect Set.of(redacted.names).size == pool.size
}

test "the copy's bytes don't depend on what the private names were" (
  world: World,
  words: List<(Kind, Text, Text)>,
) {
  ours = words.map(((kind, text, _)) => Name { kind, text })
  theirs = words.map(((kind, text, other)) => Name {
    kind,
    text: if kind is :builtin { text } else { other },
  })

  expect wire.encode(without_private_names(Capture { ..world.capture(), names: ours }))
    == wire.encode(without_private_names(Capture { ..world.capture(), names: theirs }))
}

// Few texts, so that two pools share some, and some of them look like replacements.
data Word { kind: Kind, choice: u8 }

fn pool_of(words: [Word]) -> List<Name> {
  texts: List<Text> = ["a", "b", "", "table_0", "table_1", "value_2"]
  Set.of(words.map(word => Name { kind: word.kind, text: texts[Int(word.choice) % texts.size] }))
    .keys()
}

fn redacted_pool(pool: [Name], like: [Name] = []) -> List<Name> {
  without_private_names(Capture { ..worlds.mixed(0).capture(), names: pool }, like).names
}

test "two copies share a name exactly where their originals do" (
  ours: List<Word>,
  theirs: List<Word>,
) {
  (before, after) = (pool_of(ours), pool_of(theirs))
  (safe_before, safe_after) = (redacted_pool(before), redacted_pool(after, like: before))
  expect Set.of(safe_after).size == after.size
  for id, name in after { expect safe_before.find(safe_after[id]) == before.find(name) }
}

test "a copy that's like another depends on which names they share, and not on their text" (
  ours: List<Word>,
  theirs: List<Word>,
) {
  (before, after) = (pool_of(ours), pool_of(theirs))
  expect redacted_pool(after, like: before) == redacted_pool(renamed(after), like: renamed(before))
}

fn renamed(pool: [Name]) -> List<Name> {
  pool.map(name => if name.kind is :builtin { name } else { Name { ..name, text: "x{name.text}" } })
}
