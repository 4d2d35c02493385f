// The notes that go with some of an edition's lines.
part of notes

// A note that runs into the lines from an earlier one is kept too. It may be all that says that a
// copy is lost there, or omits those words, and silence would mean that the copy agrees.
pub fn on_lines(take notes: List<Note>, shown: LineRange) -> List<Note> {
  notes.retain(note => note.span.first_line < shown.to and shown.from <= note.span.last_line)
  notes
}
