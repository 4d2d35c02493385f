// A cluster is a place together with whatever touches its braces, as in `“Cambalu{A: c | B: k},`.
// Reading it as a whole gives each copy whole words.
import ./collation { Absence, Reading }
import ./tokens { Token }

// A place has each manuscript's wording, or none for one that's absent.
pub type Piece = plain(Text) | place(List<Text?>)

// Returns the cluster's text if it has no place, and so is the same for every survivor.
pub fn plain_text(pieces: [Piece]) -> Text? {
  var whole = ""
  for piece in pieces {
    :plain(text) = piece else return none
    whole.add(text)
  }

  whole
}

// Whether some copy's text has the sign that stands for lost pages.
pub fn spells_gap(pieces: [Piece], manuscript_count: Size) -> Bool {
  if plain_text(pieces) is some(text) { return text.contains(tokens.gap.text) }
  for manuscript in 0..manuscript_count {
    if text_of(pieces, manuscript) is some(text) and text.contains(tokens.gap.text) { return true }
  }

  false
}

// Returns each manuscript's reading.
pub fn read(pieces: [Piece], absences: [Absence?]) -> List<Reading> {
  proved require every manuscript, absence in absences {
    (absence is not none) == is_absent(pieces, manuscript)
  }

  claim result.size == absences.size
  claim every manuscript, reading in result { reading.absence() == absences[manuscript] }

  texts = List.filled_by(absences.size, manuscript => text_of(pieces, manuscript))
  List.filled_by(absences.size, manuscript => {
    if absences[manuscript] is some(why) { return Reading.absent(why) }
    text = texts[manuscript] else panic("a copy that's present has a wording at each place")
    Reading.reads(Frozen.of(close_up(text, pieces, texts)))
  })
}

pub spec fn is_absent(pieces: [Piece], manuscript: Int) -> Bool {
  any piece in pieces {
    piece is :place(wordings) and 0 <= manuscript < wordings.size and wordings[manuscript] is none
  }
}

fn text_of(pieces: [Piece], manuscript: Size) -> Text? {
  claim (result is none) == is_absent(pieces, manuscript)

  var whole = ""
  for piece in pieces {
    match piece {
      :plain(text) => whole.add(text)
      :place(wordings) => whole.add(try wordings[manuscript])
    }
  }

  whole
}

// Splits one of the cluster's texts. Punctuation that touched an omitted word closes up to the word
// beyond it.
fn close_up(text: Str, pieces: [Piece], texts: [Text?]) -> List<Token> {
  var wording = tokens.split(text)
  if wording.is_empty() { return wording }
  :punctuation(_, touches_right) = wording[0].kind else return wording
  last = wording.size - 1
  if pieces[0].is_omitted_from(text, texts) and not tokens.could_continue_word(text) {
    wording[0].kind = :punctuation(true, touches_right)
  } else if pieces[pieces.size - 1].is_omitted_from(text, texts) and not tokens.has_word(wording) {
    wording[last].kind = :punctuation(wording[last].kind is :punctuation(true, _), true)
  }

  wording
}

// Whether this is a place where some copy has a word, but all whose cluster reads `text` have
// nothing. Copies that read the same have to be spaced the same, or they'd get a note that shows no
// difference.
fn Piece.is_omitted_from(self, text: Str, texts: [Text?]) -> Bool {
  :place(wordings) = self else return false
  for manuscript, wording in wordings {
    if texts[manuscript] == text and wording != "" { return false }
  }

  wordings.any(wording => wording is some(words) and tokens.has_word(tokens.split(words)))
}
