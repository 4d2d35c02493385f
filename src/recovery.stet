// Writes out one copy's wording.
part of collation

spec fn ends_lost(passages: [Passage], manuscript: Int) -> Bool {
  passages.last() is some(last) and last.readings.get(manuscript) is some(:absent(:lost))
}

// A copy's words in these passages, with a gap wherever a loss begins.
spec fn shown(passages: [Passage], manuscript: Int, starts_in_gap: Bool) -> [Token] {
  last = passages.last() else return []
  before = passages[..passages.size - 1]
  earlier = shown(before, manuscript, starts_in_gap)
  if last.readings.get(manuscript) is some(:reads(words)) { return earlier + words.value }
  if last.readings.get(manuscript) is some(:absent(:omitting)) { return earlier }
  is_in_gap = if before.is_empty() { starts_in_gap } else { ends_lost(before, manuscript) }
  if is_in_gap { earlier } else { earlier + [tokens.gap] }
}

spec fn shown_on_last(lines: [Line], manuscript: Int) -> [Token] {
  last = lines.last() else return []
  shown(last.passages, manuscript, ends_lost(passages_of(lines[..lines.size - 1]), manuscript))
}

// Whether a paragraph starts on the last line, or on one just before it of which the copy has
// nothing.
spec fn opens_paragraph(lines: [Line], manuscript: Int) -> Bool {
  last = lines.last() else return false
  before = lines[..lines.size - 1]
  last.starts_paragraph
    or (shown_on_last(before, manuscript).is_empty() and opens_paragraph(before, manuscript))
}

spec fn written_out(lines: [Line], manuscript: Int) -> [u8] {
  if lines.is_empty() { return [] }
  earlier = written_out(lines[..lines.size - 1], manuscript)
  wording = shown_on_last(lines, manuscript)
  if wording.is_empty() { return earlier }
  row = tokens.spaced(wording) + ['\n']
  if opens_paragraph(lines, manuscript) and not earlier.is_empty() {
    earlier + ['\n'] + row
  } else {
    earlier + row
  }
}

// Returns one manuscript's wording, without the lines of which it has nothing.
pub fn Collation.recover(self, manuscript: Size) -> Text {
  claim result.bytes == written_out(@lines, manuscript)

  // However it's laid out, nothing of the copy's is dropped or moved, nothing is added, and each
  // loss shows once.
  claim ink(result.bytes) == ink_of(shown(passages_of(@lines), manuscript, false))

  var output = "", owes_blank_line = false, is_in_gap = false
  for index, line in @lines {
    invariant output.bytes == written_out(@lines[..index], manuscript)
    invariant owes_blank_line
      == (opens_paragraph(@lines[..index], manuscript)
        and shown_on_last(@lines[..index], manuscript).is_empty()
        and not output.is_empty())
    invariant is_in_gap == ends_lost(passages_of(@lines[..index]), manuscript)
    invariant ink(output.bytes) == ink_of(shown(passages_of(@lines[..index]), manuscript, false))

    proof shown_in_parts(passages_of(@lines[..index]), line.passages, manuscript)
    wording = line.wording(manuscript, edit is_in_gap)
    prove passages_of(@lines[..index + 1]) == passages_of(@lines[..index]) + line.passages
    if line.starts_paragraph and not output.is_empty() { owes_blank_line = true }
    if wording.is_empty() { continue }
    if owes_blank_line { output.push('\n') }
    owes_blank_line = false
    output.add("{tokens.join(wording)}\n")
  }

  output
}

fn Line.wording(self, manuscript: Size, edit is_in_gap: Bool) -> List<Token> {
  claim result == shown(@passages, manuscript, old is_in_gap)
  claim is_in_gap
    == if @passages.is_empty() { old is_in_gap } else { ends_lost(@passages, manuscript) }

  var wording = List<Token>()
  for passage in @passages {
    reading = passage.readings[manuscript]
    match reading {
      :reads(words) => wording.extend(words.value)
      :absent(:lost) => if not is_in_gap { wording.push(tokens.gap) }
      :absent(:omitting) => {}
    }

    is_in_gap = reading is :absent(:lost)
  }

  wording
}

proof fn shown_in_parts(first: [Passage], second: [Passage], manuscript: Int) {
  claim shown(first + second, manuscript, false)
    == shown(first, manuscript, false) + shown(second, manuscript, ends_lost(first, manuscript))

  if not second.is_empty() { shown_in_parts(first, second[..second.size - 1], manuscript) }
}
