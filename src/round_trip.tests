// Checks both commands against made-up texts, in which each copy's wording is known.
import ./draft { Draft, Manuscript, Part, Phrase, Step, Word, letters }
import ./helpers { edition_of }
import ./markup
import ./reader { Page, StretchNote, outline }

type SlipSize = Int where 0 <= it <= 3

fn page_of(drafted: Draft, base: Size) -> Page {
  Page(edition_of(markup.parse(drafted.text), base))
}

fn in_order(notes: [StretchNote]) -> List<StretchNote> {
  notes.sorted_by(note => (note.from, note.to, note.copies[..]))
}

fn check_recovery(drafted: Draft) {
  collated = markup.parse(drafted.text)
  for index in 0..letters.size { expect collated.recover(index) == drafted.wording(index) }
}

fn check_rebuilding(drafted: Draft, base: Size) {
  page = page_of(drafted, base)
  for index, letter in letters {
    expect outline(page.rebuild(letter)) == outline(drafted.pieces(index))
  }
}

test "a recovered copy has its own words, gaps, spacing, lines and paragraphs" (steps: List<Step>) {
  check_recovery(Draft(steps))
}

test "a reader can rebuild every copy from any edition" (steps: List<Step>, base: Manuscript) {
  check_rebuilding(Draft(steps), base)
}

fn place_with(word: Word, has_it: [Bool; 3]) -> Part {
  var phrases: [Phrase; 3] = [[], [], []]
  for index in 0..3 {
    if has_it[index] { phrases[index] = [word] }
  }

  :place(:readings(phrases))
}

// Whole texts are too varied to give two copies the same wording from different places.
test "places that touch may share a word out in any way" (
  word: Word,
  first: [Bool; 3],
  second: [Bool; 3],
  base: Manuscript,
) {
  drafted = Draft([
    :common(:the),
    :touching([place_with(word, first), place_with(word, second)]),
    :common(:sea),
  ])
  check_recovery(drafted)
  check_rebuilding(drafted, base)
}

test "an edition brackets just the borrowed words, and says whose they are" (
  steps: List<Step>,
  base: Manuscript,
) {
  drafted = Draft(steps)
  expect page_of(drafted, base).credits(letters[base]) == drafted.credits(base)
}

test "each run that copies omit has one note, which has none of the words that they've lost" (
  steps: List<Step>,
  base: Manuscript,
) {
  drafted = Draft(steps)
  expect in_order(page_of(drafted, base).stretch_notes()) == in_order(drafted.stretch_notes(base))
}

test "a copy is never left to agree inside a stretch that it omits" (
  steps: List<Step>,
  base: Manuscript,
) {
  page = page_of(Draft(steps), base)
  for letter in letters {
    expect page.said_inside_stretches(letter).all(wording => wording == "")
  }
}

test "an edition has the editor's paragraphs" (steps: List<Step>, base: Manuscript) {
  drafted = Draft(steps)
  expect page_of(drafted, base).after_blank_rows == drafted.paragraph_starts()
}

const spaces: List<Char> = "\t\u{a0}\u{1680}\u{2003}\u{2009}\u{202f}\u{205f}\u{3000}".char_list()
const line_ends: List<Text> = ["\r\n", "\r", "\u{2028}", "\u{2029}", "\n\u{feff}"]

test "a text means the same with any kind of space or line end" (
  steps: List<Step>,
  space: u8,
  line_end: u8,
) {
  plain = Draft(steps).text
  retyped = plain
    .replace("\n", "{line_ends[Int(line_end) % line_ends.size]} ")
    .replace(" ", "{spaces[Int(space) % spaces.size]}")
  expect markup.parse(retyped) == markup.parse(plain)
}

test "a text with a slip in it is read or refused, and never crashes" (
  steps: List<Step>,
  position: u16,
  slip: Text,
  removed: SlipSize,
) {
  chars = Draft(steps).text.char_list()
  at = Int(position) % chars.size
  damaged = chars[..at] + slip.char_list() + chars[min(at + removed, chars.size)..]
  collated = markup.parse(damaged.map(c => "{c}").join("")) catch _ { return }
  for index in 0..collated.manuscripts.size {
    _ = collated.recover(index)
    _ = edition_of(collated, index)
  }
}
