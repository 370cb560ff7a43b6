import ./samples

expect shown(Name { kind: :value, text: "a\nb\u{1b}[2J" }) == "'a\u{fffd}b\u{fffd}[2J'"
expect shown(Name { kind: :table, text: "x" + "é".repeat(64) }) == "x" + "é".repeat(63) + "…"
expect shown(Name { kind: :table, text: "x".repeat(128) }) == "x".repeat(128)
expect shown(Name { kind: :table, text: "x".repeat(129) }) == "x".repeat(128) + "…"

test "only the kind of quote that's around a name is doubled" {
  expect shown(Name { kind: :value, text: `it's "a", [b]` }) == `'it''s "a", [b]'`
  expect shown(Name { kind: :builtin, text: `it's "a", [b]` }) == `"it's ""a"", [b]"`
}

test "quoting goes by what's left of a long name" {
  start = "x".repeat(127)
  expect shown(Name { kind: :table, text: "{start}x," }) == "{start}x…"
  expect shown(Name { kind: :table, text: "{start},x" }) == "\"{start},…\""
  expect shown(Name { kind: :value, text: "{start}'" }) == "'{start}'''"
  expect shown(Name { kind: :value, text: "{start}''" }) == "'{start}''…'"
}

test "one value doesn't print as two" {
  var seen = samples.stopped(:increments)
  seen.names[0] = Name { kind: :value, text: "a', 'b" }
  expect numbered(seen, 0) == "#0 Scan ['a'', ''b']"
}
