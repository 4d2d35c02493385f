// The text of an edition: the base copy's words, and another's where the base is absent.
import ./collation { Collation, Passage, Reading }
import ./tokens { Token }

// Where a passage stands among its line's tokens, and whose words those are. Where every copy is
// absent it has no source, and where they're all lost it's a gap.
pub data Segment { from: Size, to: Size, source: Size? }

// Has a segment for each passage of the collation's line.
pub data Line { tokens: List<Token> = [], segments: List<Segment> = [] }

// What goes around borrowed words.
pub data Brackets { open: Text, close: Text }

pub const usual_brackets = Brackets { open: "⟨", close: "⟩" }

pub data Edition { base: Size, lines: List<Line>, brackets: Brackets }

pub fn Edition.new(collated: Collation, base: Size) -> Edition {
  claim result.base == base and result.is_of(collated)

  lines = collated.lines.map(line => lay_out(line.passages, base))
  Edition { base, lines, brackets: choose_brackets(lines, base) }
}

pub spec fn Edition.is_of(self, collated: Collation) -> Bool {
  @lines.size == collated.lines.size
    and every index, line in @lines { is_laid_out(line, collated.lines[index].passages, @base) }
}

spec fn is_faithful(line: Line, segment: Segment, readings: [Reading], base: Size) -> Bool {
  if not (segment.from <= segment.to <= line.tokens.size) { return false }
  printed = line.tokens[segment.from..segment.to]
  if every reading in readings { reading is :absent(:lost) } {
    return segment.source is none and printed == [tokens.gap]
  }

  source = segment.source
    else return printed.is_empty() and every reading in readings { reading is :absent(_) }

  is_first_present = every earlier in 0..source { readings.get(earlier) is some(:absent(_)) }
  (source == base or (readings.get(base) is some(:absent(_)) and is_first_present))
    and readings.get(source) is some(:reads(wording))
    and wording.value == printed
}

// Whether the line has each passage's words, one after another, and nothing else.
spec fn is_laid_out(line: Line, passages: [Passage], base: Size) -> Bool {
  line.segments.size == passages.size
    and every at, segment in line.segments {
      is_faithful(line, segment, passages[at].readings, base)
        and segment.from == if at == 0 { 0 } else { line.segments[at - 1].to }
    }
    and line.tokens.size == (line.segments.last()?.to else 0)
}

fn lay_out(passages: [Passage], base: Size) -> Line {
  claim is_laid_out(result, passages, base)

  var line = Line {}
  for passage in passages {
    from = line.tokens.size
    source = choose_source(passage.readings, base)
    if source is some(manuscript) and passage.readings[manuscript] is :reads(wording) {
      line.tokens.extend(wording.value)
    } else if passage.readings.all(reading => reading is :absent(:lost)) {
      line.tokens.push(tokens.gap)
    }

    line.segments.push(Segment { from, to: line.tokens.size, source })
  }

  line
}

fn choose_source(readings: [Reading], base: Size) -> Size? {
  if readings[base] is :reads(_) {
    base
  } else {
    readings.find_where(reading => reading is :reads(_))
  }
}

// Returns the copy that a segment's words were borrowed from, if they aren't the base's.
pub fn Segment.lender(self, base: Size) -> Size? {
  if @source == base { none } else { @source }
}

// Returns where each run of borrowed tokens begins and ends.
fn Line.borrowed_runs(self, base: Size) -> List<(Size, Size)> {
  var runs = List<(Size, Size)>()
  for run in @segments.chunks_by(segment => segment.lender(base) is none) {
    from = run[0].from
    to = run[run.size - 1].to
    if run[0].lender(base) is not none and from < to { runs.push((from, to)) }
  }

  runs
}

// Whether the line has ⟨ ⟩ of its own, or borrows asterisks that would look like a gap in them.
fn Line.clashes_with_usual_brackets(self, base: Size) -> Bool {
  @tokens.any(
    token => token != tokens.gap
      and (token.text.contains(usual_brackets.open) or token.text.contains(usual_brackets.close))
  ) or @borrowed_runs(base).any(((from, to)) => tokens.join(@tokens[from..to]) == "***")
}

fn choose_brackets(lines: [Line], base: Size) -> Brackets {
  if not lines.any(line => line.clashes_with_usual_brackets(base)) { return usual_brackets }
  text = lines.map(line => tokens.join(line.tokens)).join("\n")
  var open = "⟪", close = "⟫"
  while text.contains(open) or text.contains(close) {
    (open, close) = (open.repeat(2), close.repeat(2))
  }

  Brackets { open, close }
}

// Borrowed words are bracketed on each line, so that no line can be quoted as the base's.
pub fn Edition.line_text(self, index: Size) -> Text {
  line = @lines[index]
  var marked = copy line.tokens
  for (from, to) in line.borrowed_runs(@base) {
    marked[from].text.insert(0, @brackets.open)
    marked[to - 1].text.add(@brackets.close)
  }

  tokens.join(marked)
}
