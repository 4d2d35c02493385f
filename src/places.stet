// Reads a place where copies differ.
import scan
import ./forgotten_bar
import ./labels { Label }
import ./presence { Presence }
import ./scanning { whitespace }

const ends_text_in_place = ascii_set(" \n\{}|:")

// Reads `{A: one | B C: another}`, and returns each manuscript's wording, or none if it's
// absent.
pub fn read(edit scanner: scan.Scanner, declared: [Char], presence: Presence) -> List<Text?> {
  start = scanner.offset()
  _ = scanner.eat("\{")
  var place_labels = List<Label>(), wordings = List<Text>()
  loop {
    place_labels.push(read_label(edit scanner, declared))
    wordings.push(read_wording(edit scanner, declared, start))
    if not scanner.eat("|") { break }
  }

  _ = scanner.eat("}")
  positions = labels.assign(place_labels, declared, presence) catch mistake {
    fail scanner.error_at(start, mistake.message())
  }

  positions.map(position => position.map(at => wordings[at]))
}

// Skips the spaces, line breaks and comments inside a place. Returns whether it passed a blank
// line.
fn skip_space(edit scanner: scan.Scanner) -> Bool {
  var passed_blank_line = false
  loop {
    line_breaks = scanner.eat_while(whitespace).count("\n")
    if line_breaks > 1 { passed_blank_line = true }
    if line_breaks == 0 or scanner.peek() != '#' { return passed_blank_line }
    _ = scanner.eat_until('\n')
  }
}

fn read_label(edit scanner: scan.Scanner, declared: [Char]) -> Label {
  _ = skip_space(edit scanner)
  var ahead = copy scanner
  if ahead.eat_token("*") and ahead.eat_token(":") {
    scanner = ahead
    return :others
  }

  // Without this look ahead, the words of a reading with no label would be taken for letters.
  if ahead.eat_chars_while(scanning.is_in_label).is_empty() or not ahead.eat(":") {
    fail scanner.error("a reading begins with its copies and a colon, as in \"A B:\" or \"*:\"")
  }

  letters = scanning.read_letters(edit scanner, declared)
  _ = scanner.eat(":")
  :named(letters)
}

// Reads up to the | or } that ends a reading. A line break in it is only a space.
fn read_wording(edit scanner: scan.Scanner, declared: [Char], place_start: Size) -> Text {
  start = scanner.offset()
  var words = List<Text>()
  loop {
    ends_paragraph = skip_space(edit scanner)
    next = scanner.peek()
    if ends_paragraph or next is none {
      fail scanner.error_at(place_start, "this place has no closing }")
    }

    if next == '{' {
      fail scanner.error_at(place_start, "this place has to be closed before the next \{")
    }

    if next is some('|' | '}') { return words.join(" ") }
    var word = scanning.read_text(edit scanner, ends_text_in_place)
    while scanner.peek() == ':' {
      forgotten_bar.refuse_label(scanner, declared, start)
      _ = scanner.next()
      word.add(":{scanning.read_text(edit scanner, ends_text_in_place)}")
    }

    words.push(word)
  }
}
