// Reads `{lost B}` and the other marks, which begin and end losses and stretches.
import scan
import ./scanning { blanks }

const keyword_letters = ascii_set_where(c => c is 'a'..='z')

// Each keyword, and what it begins or ends.
pub table Keyword | subject: Str {
  lost            | "loss"
  resumes         | "loss"
  omits           | "stretch"
  rejoins         | "stretch"
  only            | "stretch"
  end             | "stretch"
}

// `start` and `letters_start` are where its { and its letters stand in the text.
pub data Mark { keyword: Keyword, letters: List<Char>, start: Size, letters_start: Size }

// Returns the keyword of the mark that comes next, if one does.
pub fn peek(scanner: scan.Scanner) -> Keyword? {
  var ahead = copy scanner
  if not ahead.eat("\{") { return none }
  keyword = try Keyword.from_name(ahead.eat_word(keyword_letters))
  if keyword is :lost | :resumes { return keyword }
  if keyword is :end and ahead.eat_word(keyword_letters) != "only" { return none }

  // Copies may be named by small letters, so `{omits: …}` is a place.
  _ = ahead.eat_chars_while(scanning.is_in_label)
  if ahead.eat(":") { none } else { keyword }
}

// Reads the mark that `peek` found.
pub fn read(edit scanner: scan.Scanner, keyword: Keyword, declared: [Char]) -> Mark {
  start = scanner.offset()
  scanner.expect_token("\{")
  scanner.expect_token(keyword.name)
  if keyword is :end { scanner.expect_token("only") }
  scanner.skip_while(blanks)
  letters_start = scanner.offset()
  letters = if keyword is :end {
    List<Char>()
  } else {
    scanning.read_letters(edit scanner, declared)
  }

  if not scanner.eat("}") {
    last_part = if keyword is :end { "end only" } else { "the copies' letters" }
    fail scanner.error("expected } after {last_part}")
  }

  Mark { keyword, letters, start, letters_start }
}
