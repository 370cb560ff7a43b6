// How a report names a step, with its names cut and quoted.
import printf
import ./capture { Capture }
import ./names { Name }
import ./plan { StepId }

const name_bytes_shown = 128
const name_delimiters = ascii_set(",[]'\"")

pub fn numbered(capture: Capture, id: StepId) -> Text {
  require id < capture.plan.steps.size

  "#{id} {description(capture, id)}"
}

// A step's operator and names, as in `Scan [refunds]`.
pub fn description(capture: Capture, id: StepId) -> Text {
  require id < capture.plan.steps.size

  step = capture.plan.steps[id]
  if step.names.is_empty() { return step.operator.title }
  "{step.operator.title} [{step.names.map(name => shown(capture.name(name))).join(", ")}]"
}

// Names come from customers, so they may be very long, hold a terminal's escape codes or imitate
// the text around them. Quoting comes last, so that a cut can't split a doubled quote.
fn shown(name: Name) -> Text {
  var text = printf.replace_control_chars(name.text.first_bytes(name_bytes_shown))
  if name.text.size > name_bytes_shown { text += "…" }
  if name.kind is :value { return quoted(text, "'") }
  if text.find_in(name_delimiters) is none { text } else { quoted(text, "\"") }
}

fn quoted(text: Str, quote: Str) -> Text { "{quote}{text.replace(quote, quote + quote)}{quote}" }
