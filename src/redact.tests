import ./wire
import ./worlds { World }

test "different names stay different" (world: World, pool: Set<Name>) {
  redacted = without_private_names(Capture { ..world.capture(), names: pool.keys() })
  expect Set.of(redacted.names).size == pool.size
}

test "the copy's bytes don't depend on what the private names were" (
  world: World,
  words: List<(Kind, Text, Text)>,
) {
  ours = words.map(((kind, text, _)) => Name { kind, text })
  theirs = words.map(((kind, text, other)) => Name {
    kind,
    text: if kind is :builtin { text } else { other },
  })

  expect wire.encode(without_private_names(Capture { ..world.capture(), names: ours }))
    == wire.encode(without_private_names(Capture { ..world.capture(), names: theirs }))
}
