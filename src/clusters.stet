// A cluster is a place together with whatever touches its braces, as in `“Cambalu{A: c | B: k},`.
// Reading it as a whole gives each copy whole words.

// A place has each manuscript's wording, or none for one that's absent.
pub type Piece = common(Text) | place(List<Text?>)

// Returns the cluster's text if it has no place, and so is the same for every copy that's present.
pub fn common_text(pieces: [Piece]) -> Text? {
  claim (result is none) == any piece in pieces { piece is :place(_) }

  var whole = ""
  for piece in pieces {
    :common(text) = piece else return none
    whole.add(text)
  }

  whole
}

pub spec fn is_absent(pieces: [Piece], manuscript: Int) -> Bool {
  any piece in pieces {
    piece is :place(wordings) and 0 <= manuscript < wordings.size and wordings[manuscript] is none
  }
}

pub fn text_of(pieces: [Piece], manuscript: Size) -> Text? {
  claim (result is none) == is_absent(pieces, manuscript)

  var whole = ""
  for piece in pieces {
    match piece {
      :common(text) => whole.add(text)
      :place(wordings) => whole.add(try wordings[manuscript])
    }
  }

  whole
}
