// Guesses where the | between two readings was forgotten. If that went unnoticed,
// `{*: May B: June}` would give every copy "May B: June".
import scan
import unicode
import ./scanning
import ./signs
import ./tokens

const max_char_bytes = 4

// Looks back from a colon in a reading, and fails if it seems to end a label.
pub fn refuse_label(scanner: scan.Scanner, declared: [Char], reading_start: Size) {
  (typed, _) =
    unicode.split_suffix_where(scanner.text_since(reading_start), scanning.separates_letters)
  (before, name) = unicode.split_suffix_where(typed, c => c == '*' or declared.has(c))
  first = name.char_list().first() else return

  // A capital after a small letter, as in "MayB", begins a word of its own.
  (_, small_letters) = unicode.split_suffix_where(before, unicode.is_lower)
  starts_word = unicode.is_upper(first) and not small_letters.is_empty()
  if ends_inside_word(before) and not starts_word { return }
  fail scanner.error_at(
    reading_start + before.size,
    `expected | before this reading; for a colon in the text, write \:`,
  )
}

// Whether a letter after this text would surely be the end of a longer word, as after "king'".
fn ends_inside_word(text: Str) -> Bool {
  var ending = tokens.visible_chars(text.last_bytes(2 * max_char_bytes))
  if ending.last() is some(sign) and signs.hides_label(sign) { _ = ending.pop() }
  ending.last() is some(c) and tokens.is_word_char(c)
}
