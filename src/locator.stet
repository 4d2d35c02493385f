// Says where a note belongs: its line numbers, and the fewest words that mark out its span.
import ./edition { Edition }
import ./tokens { Token }

const superscripts: List<Char> = "⁰¹²³⁴⁵⁶⁷⁸⁹".char_list()

// `from` and `to` count the whole edition's tokens. If they're equal, it's a point between two.
pub type Span {
  pub readonly first_line: Size,
  pub readonly last_line: Size,
  pub readonly from: Size,
  pub readonly to: Size,
} where from <= to

pub fn Span.is_point(self) -> Bool { @from == @to }

pub fn Span.meets(self, later: Span) -> Bool { @to == later.from }

// Returns the span from this one to a later one. A point at either end adds nothing to it.
pub fn Span.through(self, later: Span) -> Span {
  if later.is_point() { return self }
  if @is_point() { return later }
  Span { ..self, last_line: later.last_line, to: later.to }
}

// Whether each span begins where the one before it ends.
pub spec fn are_consecutive(spans: [Span]) -> Bool {
  every at in 1..spans.size { spans[at - 1].to == spans[at].from }
}

// Whether `whole` is the parts and nothing more. Its lines are those of the first and last parts
// that have tokens.
pub spec fn is_made_of(whole: Span, parts: [Span]) -> Bool {
  are_consecutive(parts)
    and parts.first()?.from == whole.from
    and parts.last()?.to == whole.to
    and any part in parts {
      part.from == whole.from
        and part.first_line == whole.first_line
        and (part.from == part.to) == (whole.from == whole.to)
    }
    and any part in parts {
      part.to == whole.to
        and part.last_line == whole.last_line
        and (part.from == part.to) == (whole.from == whole.to)
    }
}

pub proof fn holds_its_parts(whole: Span, parts: [Span], located: Locator) {
  require is_made_of(whole, parts) and every part in parts { located.has(part) }
  claim every part in parts { whole.from <= part.from and part.to <= whole.to }
  claim located.has(whole)
}

pub fn join(parts: [Span]) -> Span {
  proved require are_consecutive(parts)
  claim is_made_of(result, parts)

  var whole = parts[0]
  for at in 1..parts.size { whole = whole.through(parts[at]) }

  whole
}

pub type Locator {
  pub readonly tokens: List<Token> = [],
  occurrences: List<Int?> = [],   // one for each token
  line_starts: List<Size> = [0],  // and then where the last line ends
}

// Whether this has the edition's tokens and no others, and knows where each line begins.
pub spec fn Locator.is_of(self, made: Edition) -> Bool {
  @line_starts.size == made.lines.size + 1
    and @line_starts[0] == 0
    and @line_starts[made.lines.size] == @tokens.size
    and every index, line in made.lines {
      @line_starts[index] <= @line_starts[index + 1] <= @tokens.size
        and @tokens[@line_starts[index]..@line_starts[index + 1]] == line.tokens
    }
}

pub spec fn Locator.line_start(self, line: Int) -> Int { @line_starts.get(line) else 0 }

// Whether each end of a span is on the line that the span gives for it.
pub spec fn Locator.has(self, span: Span) -> Bool {
  span.first_line + 1 < @line_starts.size
    and span.last_line + 1 < @line_starts.size
    and @line_starts[span.first_line] <= span.from <= @line_starts[span.first_line + 1]
    and @line_starts[span.last_line] <= span.to <= @line_starts[span.last_line + 1]
    and (span.from == span.to
      or (span.from < @line_starts[span.first_line + 1] and @line_starts[span.last_line] < span.to))
}

pub proof fn Locator.lines_enclose(self, made: Edition, outer: Span, inner: Span) {
  require @is_of(made) and @has(outer) and @has(inner)
  require outer.from <= inner.from < inner.to <= outer.to
  claim outer.first_line <= inner.first_line <= outer.last_line
}

pub fn Locator.new(made: Edition) -> Locator {
  claim result.is_of(made)

  var locator = Locator {}
  for line in made.lines {
    locator.tokens.extend(line.tokens)
    keys = List.filled_by(line.tokens.size, at => tokens.key_in(line.tokens, at))
    locator.occurrences.append(number_repeats(keys))
    locator.line_starts.push(locator.tokens.size)
  }

  locator
}

// Returns which occurrence each of a line's words is, or none for a word that isn't repeated.
fn number_repeats(keys: [Text]) -> List<Int?> {
  claim result.size == keys.size
  claim every at, key in keys {
    (result[at] is none) == (keys.count(other => other == key) == 1)
  }

  claim every at, key in keys {
    if result[at] is some(number) { number == keys[..at].count(other => other == key) + 1 }
  }

  // No two words of a line are cited in the same way.
  claim every later in 0..keys.size {
    every earlier in 0..later {
      keys[earlier] != keys[later] or result[earlier] != result[later]
    }
  }

  var counts = Map<Text, Int>(), numbers = List<Int>()
  for at, key in keys {
    invariant numbers.size == at
    invariant every word: Text {
      (counts.get(word) else 0) == keys[..at].count(other => other == word)
    }

    invariant every i in 0..at { numbers[i] == keys[..i].count(other => other == keys[i]) + 1 }

    invariant every i in 0..at { 1 <= numbers[i] <= (counts.get(keys[i]) else 0) }
    invariant every later in 0..at {
      every earlier in 0..later {
        keys[earlier] != keys[later] or numbers[earlier] < numbers[later]
      }
    }

    edit count = counts.get_or_insert(key, 0)
    count += 1
    numbers.push(count)
  }

  List.filled_by(keys.size, at => if counts.get(keys[at]) == 1 { none } else { some(numbers[at]) })
}

// Here `from` and `to` count the tokens of the line.
pub fn Locator.span(self, line: Size, from: Size, to: Size) -> Span {
  start = @line_starts[line]
  Span { first_line: line, last_line: line, from: start + from, to: start + to }
}

pub fn Span.line_numbers(self) -> Text {
  if @first_line == @last_line { "{@first_line + 1}" } else { "{@first_line + 1}–{@last_line + 1}" }
}

// A lemma is the quotation that begins a note. It has at most two words.
pub fn Locator.lemma(self, span: Span) -> Text {
  if span.is_point() { return @lemma_of_point(span.first_line, span.from) }
  if span.first_line != span.last_line { return @lemma_across_lines(span) }
  first = @first_word(span.from, span.to) else return @quote(span.from, span.to)
  if @last_word(first + 1, span.to) is some(last) and @first_word(first + 1, last) is not none {
    return "{@quote(span.from, first + 1)} … {@quote(last, span.to)}"
  }

  @quote(span.from, span.to)
}

// Each end is quoted from its own line, even if that has only punctuation, since a reader counts
// occurrences there.
fn Locator.lemma_across_lines(self, span: Span) -> Text {
  line_end = @line_starts[span.first_line + 1]
  line_start = @line_starts[span.last_line]
  head_end = if @first_word(span.from, line_end) is some(word) { word + 1 } else { line_end }
  tail_start = @last_word(line_start, span.to) else line_start
  between = if head_end < tail_start { " … " } else { " " }
  "{@quote(span.from, head_end)}{between}{@quote(tail_start, span.to)}"
}

// A point is a caret beside the nearest word of its line, or failing that the nearest sign.
fn Locator.lemma_of_point(self, line: Size, at: Size) -> Text {
  start = @line_starts[line]
  end = @line_starts[line + 1]
  if @last_word(start, at) is some(word) { return "{@quote(word, at)} ^" }
  if @first_word(at, end) is some(word) { return "^ {@quote(at, word + 1)}" }
  if start < at { return "{@quote(at - 1, at)} ^" }
  if at < end { "^ {@quote(at, at + 1)}" } else { "^" }
}

fn Locator.first_word(self, from: Size, to: Size) -> Size? {
  from + try @tokens[from..to].find_where(token => token.is_word())
}

fn Locator.last_word(self, from: Size, to: Size) -> Size? {
  from + try @tokens[from..to].find_last_where(token => token.is_word())
}

// Whether the text has a sign of its own, as m² does, that could pass for one that a lemma adds.
pub fn has_lemma_sign(text: Str) -> Bool {
  text.chars.any(c => c is '^' | '…' or superscripts.has(c))
}

// Punctuation is numbered only when there's no word to find it by.
fn Locator.quote(self, from: Size, to: Size) -> Text {
  var quoted = copy @tokens[from..to]
  has_word = tokens.has_word(quoted)
  for at, edit token in quoted {
    if has_lemma_sign(token.text) { token.text = "“{token.text}”" }
    if @occurrences[from + at] is some(number) and (token.is_word() or not has_word) {
      for digit in "{number}".bytes { token.text.push_char(superscripts[digit - '0']) }
    }
  }

  tokens.join(quoted)
}
