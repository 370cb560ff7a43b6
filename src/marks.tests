// Reads a printed figure as someone would who trusts its mark. It calls none of the program's code.

// `mark` is empty if the figure is exact. `value` is the rest, as it was printed.
pub data Figure { mark: Text, value: Text }

pub fn figure(printed: Str) -> Figure {
  if printed == "?" { return Figure { mark: "?", value: "" } }
  mark = [">=", "<=", "~"].first_where(known => printed.starts_with(known)) else ""
  Figure { mark, value: printed.trim_prefix(mark) }
}

// The value in units of its last digit, so a time is in microseconds.
pub fn Figure.number(self) -> Int {
  @value.replace(",", "").replace(".", "").to_int() else panic("the figure should be a number")
}

// Says whether the reader would be right about the true figure, which has no mark.
pub fn Figure.allows(self, truth: Figure) -> Bool {
  if truth.mark != "" { return false }
  match @mark {
    ">=" => truth.number() >= @number()
    "<=" => truth.number() <= @number()
    "~" | "?" => true
    else => truth.value == @value
  }
}

// The same for a word about one capture, which can't be an upper bound as a change can.
pub fn is_honest(printed: Str, truth: Str) -> Bool {
  seen = figure(printed)
  seen.mark != "<=" and seen.allows(figure(truth))
}

pub fn expect_honest_line(printed: Str, truth: Str) {
  (words, true_words) = (printed.words().list(), truth.words().list())
  expect words.size == true_words.size
  for at, word in words { expect is_honest(word, true_words[at]) }
}

test "a mark allows only what's on its side" {
  expect figure(">=-1.000").allows(figure("+0.500")) and not figure(">=1,000").allows(figure("999"))
  expect figure("<=+1.000").allows(figure("-2.000"))
    and not figure("<=0.000").allows(figure("+0.001"))
  expect figure("~5.1").allows(figure("9.0")) and not figure("5.1").allows(figure("5.2"))
}
