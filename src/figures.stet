// How numbers are written. Nothing is rounded up, so a printed lower bound is still one.
import ./capture { Work }
import ./changes { Change }
import ./counters { Count }
import ./profile { Total }

fn bound(text: Str, is_partial: Bool) -> Text {
  if is_partial { ">={text}" } else { text }
}

// A ratio of two lower bounds is no bound at all, so it gets a mark of its own.
pub fn ratio(text: Str, is_partial: Bool) -> Text {
  if is_partial { "~{text}" } else { text }
}

// A verdict or a ranking that's drawn from lower bounds could be overturned by the true figures.
pub fn mark_unconfirmed(text: Str, is_unconfirmed: Bool) -> Text {
  if is_unconfirmed { "{text} (unconfirmed)" } else { text }
}

pub fn count(number: u64, is_partial: Bool) -> Text {
  claim result.starts_with(">=") == is_partial

  bound("{number}".with_commas(), is_partial)
}

pub fn milliseconds(micros: Count, is_partial: Bool) -> Text {
  claim result.starts_with(">=") == is_partial

  bound("{(micros / 1000).with_commas()}.{(micros % 1000).zero_pad(3)}", is_partial)
}

pub fn change(found: Change) -> Text {
  claim result.starts_with(">=") == (found.certainty is :at_least)
  claim result.starts_with("<=") == (found.certainty is :at_most)
  claim result.starts_with("~") == (found.certainty is :unknown)

  sign = if found.micros > 0 { "+" } else if found.micros < 0 { "-" } else { "" }
  text = sign + milliseconds(found.micros.abs(), is_partial: false)
  match found.certainty {
    :exact => text
    :at_least => ">={text}"
    :at_most => "<={text}"
    :unknown => "~{text}"
  }
}

pub fn rows_per_execution(work: Work) -> Text {
  claim (result.starts_with("~") or result == "?") == work.is_partial

  if work.executions() == 0 {
    return if work.is_partial { "?" } else { "-" }
  }

  tenths = i128(work.counters.rows) * 10 / work.executions()
  ratio("{Int(tenths / 10).with_commas()}.{tenths % 10}", work.is_partial)
}

pub fn share(micros: Count, whole: Total) -> Text {
  require whole.micros > 0

  tenths = i128(micros) * 1000 / whole.micros
  ratio("{tenths / 10}.{tenths % 10}%", whole.is_partial)
}
