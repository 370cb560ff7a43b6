// Reads the names back out of what `show` and `estimates` print, as someone would who knows only
// README.md and NOTES.md.
import ./analysis { Analysis }
import ./capture { Capture }
import ./estimates_report
import ./model { Model }
import ./names { Kind, Name }
import ./plan { Plan, Step }
import ./plan_report
import ./worlds

// All that a reader can tell of a name.
data Seen { is_value: Bool, text: Text }

fn as_seen(name: Name) -> Seen {
  var text = "", size = 0
  for char in name.text.chars {
    size += char.utf8_size()
    if size <= 128 {
      text.push_char(if char.is_unsafe_to_print() { '\u{fffd}' } else { char })
    }
  }

  Seen { is_value: name.kind is :value, text: if size > 128 { "{text}…" } else { text } }
}

fn is_punctuation(char: Char) -> Bool { char is ',' | '[' | ']' | '\'' | '"' }

type Reader { rest: Str }

fn Reader.accept(edit self, prefix: Str) -> Bool {
  @rest = @rest.strip_prefix(prefix) else return false
  true
}

fn Reader.read_until(edit self, is_end: fn(Char) -> Bool) -> Text {
  var text = ""
  for char in @rest.chars {
    if is_end(char) { break }
    text.push_char(char)
  }

  @rest = @rest[text.size..]
  text
}

fn Reader.read_quoted(edit self, quote: Char) -> Text? {
  var parts = List<Text>()
  while @accept("{quote}") {
    parts.push(@read_until(char => char == quote))
    is_closed = @accept("{quote}")
    expect is_closed
  }

  if parts.is_empty() { none } else { parts.join("{quote}") }
}

fn Reader.read_name(edit self) -> Seen {
  if @read_quoted('\'') is some(text) { return Seen { is_value: true, text } }
  if @read_quoted('"') is some(text) {
    expect text.chars.any(is_punctuation)  // No other name needs its quotes.
    return Seen { is_value: false, text }
  }

  Seen { is_value: false, text: @read_until(is_punctuation) }
}

// Expects each step in the report to have just these names, and returns all that isn't a name.
fn without_names(printed: Str, expected: [Name]) -> Text {
  var reader = Reader { rest: printed }, others = ""
  loop {
    others += reader.read_until(char => char == '[')
    if not reader.accept("[") { return others }
    var found: List<Seen> = [reader.read_name()]
    while reader.accept(", ") { found.push(reader.read_name()) }
    expect found == expected.map(as_seen)
    others += "["
  }
}

// Gives every step these names. The rest of each report, with its verdicts, has to be the model's.
fn expect_to_read_back(pool: [Name], seed: Int) {
  model = Model { world: worlds.mixed(seed), factor: 10 }
  nameless = model.world.capture()
  steps =
    nameless.plan.steps.map(step => Step { ..step, names: List.filled_by(pool.size, id => id) })
  named = Analysis(Capture { ..nameless, names: pool, plan: Plan(steps) }, 10)
  expect without_names(plan_report.text(named) + estimates_report.text(named), pool)
    == (model.annotated_plan() + model.bad_estimates()).replace("Append", "Append []")
}

// The long piece puts the ones that follow it on either side of the cut.
const pieces: List<Text> = [
  "a",
  "'",
  "\"",
  ",",
  "[",
  "]",
  " ",
  "é",
  "…",
  "\\",
  "\n",
  "\u{200e}",
  "', '",
  "\", \"",
  "]  !! 40x too low",
  "]: 40x too low",
  "x".repeat(127),
]

data Spelling { kind: Kind, choices: List<u8> } where choices.size <= 6

fn Spelling.name(self) -> Name {
  Name { kind: @kind, text: @choices.map(choice => pieces[Int(choice) % pieces.size]).join("") }
}

test "every printed name reads back as itself, and as nothing more" (
  first: Spelling,
  others: List<Spelling>,
  seed: Int,
) {
  expect_to_read_back([first.name()] + others.map(other => other.name()), seed)
}

test "a name of any text reads back" (first: Name, second: Name, seed: Int) {
  expect_to_read_back([first, second], seed)
}

test "every pair of awkward pieces reads back, as a name of any kind" {
  (kind, first) = (each(Kind.all), each(pieces))
  expect_to_read_back(pieces.map(second => Name { kind, text: first + second }), seed: 1)
}
