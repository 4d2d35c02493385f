// What every copy says, passage by passage.
import ./tokens { Token }

pub data Manuscript { letter: Char, description: Text }

// A copy that omits a passage reads no tokens there, which isn't the same as being lost.
pub type Reading = lost | reads(Frozen<List<Token>>)

// Has one reading for each manuscript, in the order of their declarations.
pub data Passage { readings: List<Reading> }

pub data Line { starts_paragraph: Bool, passages: List<Passage> }

pub data Collation { manuscripts: List<Manuscript> = [], lines: List<Line> = [] }

pub fn Collation.letters(self) -> List<Char> { @manuscripts.map(manuscript => manuscript.letter) }

// Returns one manuscript's wording, without the lines of which it has nothing.
pub fn Collation.recover(self, manuscript: Size) -> Text {
  var output = "", owes_blank_line = false, is_in_gap = false
  for line in @lines {
    var wording = List<Token>()
    for passage in line.passages {
      reading = passage.readings[manuscript]
      match reading {
        :reads(words) => wording.extend(words.value)
        :lost => if not is_in_gap { wording.push(tokens.gap) }
      }

      is_in_gap = reading is :lost
    }

    if line.starts_paragraph and not output.is_empty() { owes_blank_line = true }
    if wording.is_empty() { continue }
    if owes_blank_line { output.push('\n') }
    owes_blank_line = false
    output.add("{tokens.join(wording)}\n")
  }

  output
}
