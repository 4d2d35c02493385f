// Which of an edition's lines to print.

// Lines are counted from 0 here, and `to` is the one after the last. So 40-60 is from 39 to 60.
pub data LineRange { from: Size, to: Size } where from <= to

pub fn LineRange.all(line_count: Size) -> LineRange { LineRange { from: 0, to: line_count } }

pub spec fn LineRange.has(self, line: Int) -> Bool { @from <= line < @to }

pub LineRange is Shown {
  fn text(self) -> Text { "{@from + 1}-{@to}" }
}

pub LineRange is FromText {
  misfit = "has to be N or N-M in digits, where N is at least 1 and M is at least N"

  // A number that's too large for a Size is past the end of any text, as the largest Size is.
  fn read(text: Str) -> LineRange? {
    (start, end) = text.cut('-')
    first = try start.parse_size_clamped()
    last = try (end else start).parse_size_clamped()
    if 1 <= first <= last { LineRange { from: first - 1, to: last } } else { none }
  }
}

// Stops the range at an edition's last line. Returns none if it begins past that.
pub fn LineRange.within(self, line_count: Size) -> LineRange? {
  claim (result is none) == (line_count <= @from)
  claim if result is some(shown) {
    every line: Int { shown.has(line) == (@has(line) and line < line_count) }
  }

  // Asking for all the lines is the same as giving no range.
  claim if @from == 0 and 0 < line_count <= @to { result == LineRange.all(line_count) }

  if @from < line_count { LineRange { from: @from, to: min(@to, line_count) } } else { none }
}
