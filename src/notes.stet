// Decides which notes an edition has.
import ./collation { Collation, Reading }
import ./differences { Entry }
import ./edition { Edition }
import ./locator { Locator, Span }

pub type Remark = disagreement(List<Entry>)

pub data Note { span: Span, remark: Remark }

// Returns the notes in the order of the text.
pub fn gather(collated: Collation, made: Edition, located: Locator) -> List<Note> {
  var notes = List<Note>()
  for index, line in made.lines {
    for at, segment in line.segments {
      readings = collated.lines[index].passages[at].readings
      found = differences.compare(readings, line.tokens[segment.from..segment.to]) else continue
      span =
        located.span(index, segment.from + found.margins.before, segment.to - found.margins.after)
      notes.push(Note { span, remark: :disagreement(found.entries) })
    }
  }

  notes
}
