// Reads the small things that lines, places and marks are made of.
import scan
import unicode

pub const blanks = ascii_set(" ")
pub const whitespace = ascii_set(" \n")
pub const ends_common_text = ascii_set(" \n\{}")

// Editors use backslashes of their own, so one only escapes a character that means something here.
pub fn read_text(edit scanner: scan.Scanner, ends: AsciiSet) -> Text {
  var text = ""
  while scanner.peek_byte() is some(next) and not ends.has(next) {
    if next == '\\' and scanner.rest.get(1) is some('{' | '}' | '|' | ':' | '\\' | '#' | '@') {
      _ = scanner.next()
    }

    text.push_char(scanner.next() else panic("a character was just seen"))
  }

  text
}

pub fn separates_letters(c: Char) -> Bool { c is ' ' | ',' }

pub fn is_in_label(c: Char) -> Bool { unicode.is_letter(c) or separates_letters(c) }

// Reads the letters of one or more copies, written as "AB", "A B" or "A, B".
pub fn read_letters(edit scanner: scan.Scanner, declared: [Char]) -> List<Char> {
  var letters = List<Char>()
  _ = scanner.eat_chars_while(separates_letters)
  while scanner.peek() is some(letter) and unicode.is_letter(letter) {
    if not declared.has(letter) { fail scanner.error("there's no copy {letter}") }
    if letters.has(letter) { fail scanner.error("{letter} is named twice") }
    letters.push(letter)
    _ = scanner.next()
    _ = scanner.eat_chars_while(separates_letters)
  }

  if letters.is_empty() { fail scanner.error("expected a copy's letter") }
  letters
}
