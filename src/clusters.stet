// A cluster is a place together with whatever touches its braces, as in `“Cambalu{A: c | B: k},`.
// Reading it as a whole gives each copy whole words.
import ./tokens { Token }

// A place has each manuscript's wording, or none for one that's lost.
pub type Piece = plain(Text) | place(List<Text?>)

// Whether this is a place where the manuscript has nothing, and another has a word.
fn Piece.omits_word(self, manuscript: Size) -> Bool {
  :place(wordings) = self else return false
  wordings[manuscript] == ""
    and wordings.any(other => other is some(text) and tokens.has_word(tokens.split(text)))
}

// Returns one manuscript's tokens, or none if it's lost.
pub fn read(pieces: [Piece], manuscript: Size) -> List<Token>? {
  var parts = List<Text>()
  for piece in pieces {
    parts.push(match piece {
      :plain(text) => text
      :place(wordings) => try wordings[manuscript]
    })
  }

  text = parts.join("")
  var wording = tokens.split(text)
  if wording.is_empty() or tokens.could_continue_word(text) { return wording }

  // Punctuation that touched an omitted word closes up to the word beyond it.
  last = wording.size - 1
  if pieces[0].omits_word(manuscript) and wording[0].kind is :punctuation(_, touches_right) {
    wording[0].kind = :punctuation(true, touches_right)
  } else if pieces[pieces.size - 1].omits_word(manuscript) and not tokens.has_word(wording) {
    wording[last].kind = :punctuation(wording[last].kind is :punctuation(true, _), true)
  }

  wording
}
