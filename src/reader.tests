// A reader who has only a printed edition, and rebuilds a copy from it as README.md says to. It
// calls none of the program's code.

pub const gap = "⟨***⟩"

const superscripts: List<Char> = "⁰¹²³⁴⁵⁶⁷⁸⁹".char_list()

// A word, a sign or a gap.
pub data Piece {
  text: Text,
  line: Int,
  follows_space: Bool,
  is_bracketed: Bool = false,
  number: Text = "",  // which occurrence it is, if that's known and it's repeated
}

// A note, with the range of pieces that its lemma stands for.
data Note { line: Int, from: Size, to: Size, remark: Text, lender: Text?, is_on_stretch: Bool }

// What a note says of a whole stretch. `copies` has the letters of those that omit it.
pub data StretchNote { from: Int, to: Int, copies: Text, lender: Text? }

pub type Page {
  pieces: List<Piece> = [],
  notes: List<Note> = [],
  pub readonly after_blank_rows: List<Int> = [],  // the numbers of those lines
}

fn is_letter(c: Char) -> Bool { c is 'a'..='z' | 'A'..='Z' }

// Whether this is a letter, or among signs that link two letters.
fn is_inside_word(chars: [Char], at: Int) -> Bool {
  if is_letter(chars[at]) { return true }
  before = chars[..at].find_last_where(is_letter) else return false
  after = chars[at..].find_where(is_letter) else return false
  signs = chars[before + 1..at + after].map(c => "{c}").join("")
  signs == "." or signs.replace("⟨", "").replace("⟩", "") is "" | "-" | "'" | "-'" | "'-"
}

// A bracket at a word's edge is in it if its partner is inside.
fn is_in_word(chars: [Char], at: Size) -> Bool {
  if is_inside_word(chars, at) { return true }
  if chars[at] is not '⟨' | '⟩' { return false }
  step = if chars[at] == '⟨' { 1 } else { -1 }
  var other: Int = at + step, depth = 1
  while depth > 0 and 0 <= other < chars.size and is_inside_word(chars, other) {
    if chars[other] is '⟨' | '⟩' {
      depth += if chars[other] == chars[at] { 1 } else { -1 }
    }

    other += step
  }

  depth == 0
}

// Only an edition's lines have `brackets`, which are the two around borrowed words.
pub fn pieces(text: Str, line: Int = 0, brackets: Str = "") -> List<Piece> {
  chars = text.replace(gap, "□").char_list()
  var found = List<Piece>(), follows_space = true, is_bracketed = false
  for at, c in chars {
    if c == ' ' {
      follows_space = true
    } else if brackets.contains("{c}") {
      expect is_bracketed == brackets.ends_with("{c}")
      is_bracketed = not is_bracketed
    } else if superscripts.has(c) {
      found[found.size - 1].number.push_char(c)
    } else if at > 0 and is_in_word(chars, at - 1) and is_in_word(chars, at) {
      found[found.size - 1].text.push_char(c)
    } else {
      found.push(Piece { text: "{c}".replace("□", gap), line, follows_space, is_bracketed })
      follows_space = false
    }
  }

  expect not is_bracketed and (brackets.is_empty() or not text.contains(brackets))
  found
}

// Returns each piece's text and line. A gap has no line, and two in a row say no more than one.
pub fn outline(listed: [Piece]) -> List<Text> {
  var merged = List<Text>()
  for piece in listed {
    if piece.text != gap {
      merged.push("{piece.line} {piece.text}")
    } else if merged.last() != gap {
      merged.push(gap)
    }
  }

  merged
}

pub fn Page.new(printed: Str) -> Page {
  (text, notes) = printed.cut_text("Notes\n")
  var page = Page {}
  rows = text.lines()
  brackets = if rows.has("Any borrowed words are in ⟪ ⟫, not ⟨ ⟩.") { "⟪⟫" } else { "⟨⟩" }
  for at, row in rows {
    (margin, body) = row.trim().cut(' ')
    line = margin.to_int() else continue
    page.pieces += numbered(pieces(body else "", line, brackets))
    if line > 1 and rows[at - 1].is_empty() { page.after_blank_rows.push(line) }
  }

  page.notes = (notes else "").lines().map(row => read_note(page.pieces, row))
  page
}

fn superscript(number: Int) -> Text {
  digit = "{superscripts[number % 10]}"
  if number < 10 { digit } else { superscript(number / 10) + digit }
}

fn numbered(line: [Piece]) -> List<Piece> {
  List.filled_by(line.size, at => {
    total = line.count(other => other.text.equals_no_case_ascii(line[at].text))
    earlier = line[..at].count(other => other.text.equals_no_case_ascii(line[at].text))
    Piece { ..line[at], number: if total > 1 { superscript(earlier + 1) } else { "" } }
  })
}

fn read_note(printed: [Piece], row: Str) -> Note {
  (line_numbers, some(rest)) = row.cut(' ') else panic("a note has only a number")
  (lemma, some(ending)) = rest.trim().cut_text("] ") else panic("a note has no lemma")
  (remark, aside) = ending.trim_suffix(")").cut_text(" (")
  (about, lender) = (aside else "").cut_text("text from ")
  expect if lender is none {
    about is "" | "whole stretch"
  } else {
    about is "" | "whole stretch, "
  }

  lines =
    line_numbers.split_text("–").map(digits => digits.to_int() else panic("not a line number"))
  (from, to) = locate(printed, hide_own_signs(lemma), lines[0], lines[lines.size - 1])
  expect lender is none or from < to
  Note { line: lines[0], from, to, remark, lender, is_on_stretch: not about.is_empty() }
}

// Returns the one range that a quotation fits. A repeated word fits only with its number.
fn find(printed: [Piece], quotation: Str, first_line: Int, last_line: Int) -> (Size, Size) {
  quoted = pieces(show_own_signs(quotation))
  var ranges = List<(Size, Size)>()
  for from in 0..=printed.size - quoted.size {
    to = from + quoted.size
    var fits = printed[from].line == first_line and printed[to - 1].line == last_line
    for at, piece in printed[from..to] {
      if not quoted[at].can_mean(piece) { fits = false }
    }

    if fits { ranges.push((from, to)) }
  }

  expect ranges.size == 1
  ranges[0]
}

fn Piece.is_sign(self) -> Bool { @text != gap and not @text.chars.any(is_letter) }

fn Piece.can_mean(self, printed: Piece) -> Bool {
  @text == printed.text and (@number == printed.number or (@is_sign() and @number.is_empty()))
}

// A lemma has the text's own ^ and … in “ ”. These stand in for them while the note's are read.
fn hide_own_signs(lemma: Str) -> Text { lemma.replace("“^”", "△").replace("“…”", "○") }
fn show_own_signs(quotation: Str) -> Text { quotation.replace("△", "^").replace("○", "…") }

fn locate(printed: [Piece], lemma: Str, first: Int, last: Int) -> (Size, Size) {
  expect pieces(lemma).count(piece => not piece.is_sign()) <= 2
  if lemma.cut('^') is (before, some(after)) {
    start = if lemma == "^" {
      printed.count(item => item.line < first)
    } else {
      find(printed, before + after, first, last).0
    }

    point = start + pieces(before).size
    return (point, point)
  }

  if lemma.cut_text(" … ") is (head, some(tail)) {
    return (find(printed, head, first, first).0, find(printed, tail, last, last).1)
  }

  find(printed, lemma, first, last)
}

// Reads a remark's first entry. Returns what it puts in place of the lemma, the copies that have
// that, and the entries after it.
fn read_entry(remark: Str) -> (Text, Str, Str) {
  entry = remark.trim_prefix("add. ")
  if entry.strip_prefix("“") is some(quoted) {
    end = ["” A", "” B", "” C"].filter_map(closing => quoted.find_bytes(closing)).min()
      else panic("a quoted reading has no end")
    (letters, rest) = quoted[end..].trim_prefix("” ").cut_text("; ")
    return (quoted[..end], letters, rest else "")
  }

  (first, rest) = entry.cut_text("; ")
  (variant, some(letters)) = first.cut_last(' ') else panic("an entry names no copies")
  expect not variant.contains("…") and not variant.has('^')
  wording = match variant {
    "om." => ""
    "lac." => gap
    else => variant
  }

  (wording, letters, rest else "")
}

// Returns what a note puts in place of its lemma for this copy, or none if it doesn't name it.
fn replacement(remark: Str, letter: Str) -> Text? {
  if remark.is_empty() { return none }
  (wording, letters, rest) = read_entry(remark)
  later = replacement(rest, letter)
  if not letters.contains(letter) { return later }
  expect later is none
  wording
}

pub fn Page.stretch_notes(self) -> List<StretchNote> {
  @notes.filter(note => note.is_on_stretch).map(note => {
    copies = note.remark.strip_prefix("om. ") else panic("a stretch can only be omitted")
    StretchNote { from: note.from, to: note.to, copies, lender: note.lender }
  })
}

// A point at the edge of a stretch may be inside it or not.
fn Page.may_be_in_stretch(self, note: Note, letter: Str) -> Bool {
  @stretch_notes().any(
    stretch => stretch.copies.contains(letter)
      and stretch.from <= note.from
      and note.to <= stretch.to
  )
}

// Returns what this copy has in each note on a disagreement inside a stretch that it omits, or none
// where it's left to agree.
pub fn Page.said_inside_stretches(self, letter: Str) -> List<Text?> {
  omitted = @stretch_notes().filter(stretch => stretch.copies.contains(letter))
  @notes
    .filter(note => not note.is_on_stretch and not note.remark.starts_with("lac. "))
    .filter(note => omitted.any(stretch => stretch.from < note.to and note.from < stretch.to))
    .map(note => replacement(note.remark, letter))
}

pub fn Page.rebuild(self, letter: Str) -> List<Piece> {
  var added_before = List.filled(@pieces.size + 1, List<Piece>())
  var in_place_of = @pieces.map(piece => List.filled(1, piece))
  for note in @notes {
    (from, to) = (note.from, note.to)
    wording = replacement(note.remark, letter) else continue

    // A copy is only named where it's lost or omits a stretch, or where the reader can see a
    // difference.
    spaced =
      @pieces[from..to].map(piece => if piece.follows_space { " {piece.text}" } else { piece.text })
    expect wording == gap or wording != spaced.join("").trim() or @may_be_in_stretch(note, letter)
    words = pieces(wording, note.line)
    if from == to { added_before[from].extend(words) }
    for at in from..to {
      in_place_of[at] = if at == from { words } else { [] }
    }
  }

  var rebuilt = List<Piece>()
  for at, words in in_place_of { rebuilt += added_before[at] + words }
  rebuilt + added_before[@pieces.size]
}

// A printed piece, and the copy that it's from. A gap is from none.
pub data Credit { text: Text, line: Int, source: Text? }

// Says whose each piece is, going by the brackets and the notes, which have to agree.
pub fn Page.credits(self, base: Str) -> List<Credit> {
  List.filled_by(@pieces.size, at => {
    piece = @pieces[at]
    lenders = @notes.filter(note => note.from <= at < note.to).filter_map(note => note.lender)
    expect lenders.size == if piece.is_bracketed { 1 } else { 0 }
    expect not lenders.has(base)
    source: Text = if piece.is_bracketed { lenders[0] } else { base }
    Credit {
      text: piece.text,
      line: piece.line,
      source: if piece.text == gap { none } else { source },
    }
  })
}
