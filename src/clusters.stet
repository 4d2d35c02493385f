// A cluster is a place together with whatever touches its braces, as in `“Cambalu{A: c | B: k},`.
// Reading it as a whole gives each copy whole words.
import ./collation { Absence, Reading }
import ./tokens { Token }

// A place has each manuscript's wording, or none for one that's absent.
pub type Piece = common(Text) | place(List<Text?>)

// Returns the cluster's text if it has no place, and so is the same for every copy that's present.
pub fn common_text(pieces: [Piece]) -> Text? {
  var whole = ""
  for piece in pieces {
    :common(text) = piece else return none
    whole.add(text)
  }

  whole
}

// Returns each manuscript's reading.
pub fn read(pieces: [Piece], absences: [Absence?]) -> List<Reading> {
  proved require every manuscript, absence in absences {
    (absence is not none) == is_absent(pieces, manuscript)
  }

  claim result.size == absences.size
  claim every manuscript, reading in result { reading.absence() == absences[manuscript] }

  texts = List.filled_by(absences.size, manuscript => text_of(pieces, manuscript))
  var by_text = Map<Text, Frozen<List<Token>>>()
  List.filled_by(absences.size, manuscript => {
    if absences[manuscript] is some(why) { return Reading.absent(why) }
    text = texts[manuscript] else panic("a copy that's present has a wording at each place")
    Reading.reads(by_text.get_or_insert_by(text, () => Frozen.of(close_up(text, pieces, texts))))
  })
}

pub spec fn is_absent(pieces: [Piece], manuscript: Int) -> Bool {
  any piece in pieces {
    piece is :place(wordings) and 0 <= manuscript < wordings.size and wordings[manuscript] is none
  }
}

pub fn text_of(pieces: [Piece], manuscript: Size) -> Text? {
  claim (result is none) == is_absent(pieces, manuscript)

  var whole = ""
  for piece in pieces {
    match piece {
      :common(text) => whole.add(text)
      :place(wordings) => whole.add(try wordings[manuscript])
    }
  }

  whole
}

// Splits one of the cluster's texts. Punctuation that touched an omitted word closes up to the word
// beyond it, unless that could make one word of two.
fn close_up(text: Str, pieces: [Piece], texts: [Text?]) -> List<Token> {
  var wording = tokens.split(text)
  if wording.is_empty() { return wording }
  last = wording.size - 1
  closes_left = not wording[0].is_word()
    and holds_word(pieces[..omitted_at_start(text, pieces, texts)])
    and not tokens.could_join_words(text, touches_left: true, touches_right: false)
  if closes_left { wording[0].close_up_left() }
  if wording[last].is_word() { return wording }

  // A sign that goes with an earlier word, as in `“Acre”{A: , a port | B:}`, may not have touched
  // the omitted one.
  end = pieces.size - omitted_at_end(text, pieces, texts)
  stands_alone = not closes_left and not tokens.has_word(wording)
  closes_right = holds_word(pieces[end..])
    and (stands_alone or sign_touches_word(pieces[..end], pieces[end..], texts.size))
    and not tokens.could_join_words(text, touches_left: closes_left, touches_right: true)
  if closes_right { wording[last].close_up_right() }
  wording
}

// These count the places at one end of the cluster that have nothing of `text`.
fn omitted_at_start(text: Str, pieces: [Piece], texts: [Text?]) -> Size {
  pieces.find_where(piece => not piece.is_omitted_from(text, texts)) else pieces.size
}

fn omitted_at_end(text: Str, pieces: [Piece], texts: [Text?]) -> Size {
  kept =
    pieces.find_last_where(piece => not piece.is_omitted_from(text, texts)) else return pieces.size
  pieces.size - 1 - kept
}

// Whether this is a place where all the copies whose cluster reads `text` have nothing. Copies that
// read the same have to be spaced the same, or they'd get a note that shows no difference.
fn Piece.is_omitted_from(self, text: Str, texts: [Text?]) -> Bool {
  :place(wordings) = self else return false
  for manuscript, wording in wordings {
    if texts[manuscript] == text and wording != "" { return false }
  }

  true
}

fn has_word(text: Str) -> Bool { text.chars.any(tokens.is_word_char) }

// Whether some copy has a word at one of these places.
fn holds_word(places: [Piece]) -> Bool {
  places.any(
    place => place is :place(wordings)
      and wordings.any(wording => wording is some(text) and has_word(text))
  )
}

// Whether some copy has a sign at the end of `before`, and a word in `after` with no space between.
fn sign_touches_word(before: [Piece], after: [Piece], manuscript_count: Size) -> Bool {
  for manuscript in 0..manuscript_count {
    start = text_of(before, manuscript) else continue
    rest = text_of(after, manuscript) else continue
    ends_in_sign = start.chars.last() is some(c) and not tokens.is_word_char(c)
    if ends_in_sign and has_word(rest.cut(' ').0) { return true }
  }

  false
}
