// A sign closes up when it's printed with no space between it and a neighbor that it didn't touch
// in the markup. That happens in two ways:
// - After a mark. Closing punctuation directly after one closes up to whatever is printed before
//   it, so `salt {omits B} and silk{rejoins B},` gives B "salt,".
// - Over an omitted word. A sign that touched one closes up to the word beyond it, unless that
//   could make one word of two. So `it {A: blew | B:},` gives B "it,".
//
// Either way the sign's token is set to touch that side, and tokens.join leaves the space out.
import scan
import ./clusters { Piece, text_of }
import ./marks
import ./scanning
import ./tokens { Token }

// Whether the next cluster closes up if it follows a mark. It has to begin with a sign that belongs
// to the words before it, and have no word or place.
pub fn is_at_closing_punctuation(scanner: scan.Scanner) -> Bool {
  var ahead = copy scanner
  text = scanning.read_text(edit ahead, scanning.ends_common_text)
  touches_place = ahead.peek() == '{' and marks.peek(ahead) is none
  text.chars.first() is some(',' | '.' | ';' | ':' | '!' | '?' | '”' | '’' | ')' | ']')
    and not touches_place
    and not tokens.text_has_word(text)
}

// Splits the closing punctuation that follows a mark.
pub fn split_after_mark(text: Str) -> List<Token> {
  var wording = tokens.split(text)
  wording[0].close_up_left()
  wording
}

// Splits one copy's text from a cluster that has a place. `texts` has each copy's.
pub fn split_over_omissions(text: Str, pieces: [Piece], texts: [Text?]) -> List<Token> {
  var wording = tokens.split(text)
  if wording.is_empty() { return wording }
  last = wording.size - 1
  closes_left = not wording[0].is_word()
    and holds_word(pieces[..omitted_at_start(text, pieces, texts)])
    and not could_join_words(text, touches_left: true, touches_right: false)
  if closes_left { wording[0].close_up_left() }
  if wording[last].is_word() { return wording }

  // A sign that goes with an earlier word, as in `“Acre”{A: , a port | B:}`, may not have touched
  // the omitted one.
  end = pieces.size - omitted_at_end(text, pieces, texts)
  stands_alone = not closes_left and not tokens.has_word(wording)
  closes_right = holds_word(pieces[end..])
    and (stands_alone or sign_touches_word(pieces[..end], pieces[end..], texts.size))
    and not could_join_words(text, touches_left: closes_left, touches_right: true)
  if closes_right { wording[last].close_up_right() }
  wording
}

// These count the places at one end of the cluster that have nothing of `text`.
fn omitted_at_start(text: Str, pieces: [Piece], texts: [Text?]) -> Size {
  pieces.find_where(piece => not is_omitted_from(piece, text, texts)) else pieces.size
}

fn omitted_at_end(text: Str, pieces: [Piece], texts: [Text?]) -> Size {
  kept =
    pieces.find_last_where(piece => not is_omitted_from(piece, text, texts)) else return pieces.size
  pieces.size - 1 - kept
}

// Whether the piece is a place where all the copies whose cluster reads `text` have nothing. Copies
// that read the same have to be spaced the same, or they'd get a note that shows no difference.
fn is_omitted_from(piece: Piece, text: Str, texts: [Text?]) -> Bool {
  :place(wordings) = piece else return false
  for manuscript, wording in wordings {
    if texts[manuscript] == text and wording != "" { return false }
  }

  true
}

// Whether some copy has a word at one of these places.
fn holds_word(places: [Piece]) -> Bool {
  places.any(
    place => place is :place(wordings)
      and wordings.any(wording => wording is some(text) and tokens.text_has_word(text))
  )
}

// Whether some copy has a sign at the end of `before`, and a word in `after` with no space between.
fn sign_touches_word(before: [Piece], after: [Piece], manuscript_count: Size) -> Bool {
  for manuscript in 0..manuscript_count {
    start = text_of(before, manuscript) else continue
    rest = text_of(after, manuscript) else continue
    ends_in_sign = start.chars.last() is some(c) and not tokens.is_word_char(c)
    if ends_in_sign and tokens.text_has_word(rest.cut(' ').0) { return true }
  }

  false
}

// Whether two words or numbers could become one if the wording touched its neighbors on these
// sides, as with "-road" or ",000" on the left, and "sea-" on the right.
fn could_join_words(wording: Str, touches_left: Bool, touches_right: Bool) -> Bool {
  left = if touches_left { "" } else { " " }
  right = if touches_right { "" } else { " " }
  apart = tokens.count_words(wording) + 2

  // The real neighbors aren't known yet, and may differ from copy to copy. So "x" stands for any
  // word and "0" for any number. It takes both, since a comma only joins digits, and a full stop
  // joins two letters or two digits.
  ["x", "0"].any(
    neighbor => tokens.count_words("{neighbor}{left}{wording}{right}{neighbor}") < apart
  )
}
