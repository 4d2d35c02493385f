// What every copy says, passage by passage.
part recovery

import ./tokens { Token, ink, ink_of }

pub data Manuscript { letter: Char, description: Text }

// Why a copy has no say in a passage: its pages are lost, or they're whole but it omits the
// stretch.
pub type Absence = lost | omitting

// A copy that omits a place's words reads no tokens there, which isn't the same as being absent.
pub type Reading = absent(Absence) | reads(Frozen<List<Token>>)

pub fn Reading.absence(self) -> Absence? {
  if self is :absent(why) { why } else { none }
}

// The readings are in the order of the manuscripts' declarations.
pub data Passage { readings: List<Reading> }

pub data Line { starts_paragraph: Bool, passages: List<Passage> }

pub type Collation { pub readonly manuscripts: List<Manuscript>, pub readonly lines: List<Line> }
  // Every passage has exactly one reading for each copy.
  claim every line in @lines { has_readings_for(line.passages, @manuscripts.size) }

pub spec fn has_readings_for(passages: [Passage], manuscript_count: Int) -> Bool {
  every passage in passages { passage.readings.size == manuscript_count }
}

pub fn Collation.new() -> Collation { Collation { manuscripts: [], lines: [] } }

pub fn Collation.add_manuscript(edit self, take manuscript: Manuscript) {
  proved require @lines.is_empty()

  @manuscripts.push(manuscript)
}

pub fn Collation.add_line(edit self, take line: Line) {
  proved require has_readings_for(line.passages, @manuscripts.size)

  @lines.push(line)
}

// Adds passages to the last line, or starts one if there's none.
pub fn Collation.extend_last_line(edit self, passages: [Passage]) {
  proved require has_readings_for(passages, @manuscripts.size)

  if @lines.is_empty() { @lines.push(Line { starts_paragraph: false, passages: [] }) }
  @lines[@lines.size - 1].passages.extend(passages)
}

pub fn Collation.letters(self) -> List<Char> { @manuscripts.map(manuscript => manuscript.letter) }

pub spec fn passages_of(lines: [Line]) -> [Passage] { lines.flat_map(line => line.passages) }
