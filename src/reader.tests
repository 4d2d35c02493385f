// A reader who has only a printed edition, and rebuilds a copy from it as README.md says to. It
// calls none of the program's code, and the only punctuation that it knows is the comma.

pub const gap = "⟨***⟩"

// A word or a comma, with its line and, if it's repeated there, which occurrence it is.
data Printed { text: Text, line: Int, number: Text, follows_space: Bool }

pub fn pieces(text: Str) -> List<Text> { text.replace(",", " , ").words().map(word => copy word) }

// Two gaps in a row say no more than one.
pub fn with_gaps_merged(words: [Text]) -> List<Text> {
  var merged = List<Text>()
  for word in words {
    if word != gap or merged.last() != gap { merged.push(word) }
  }

  merged
}

fn superscript(number: Int) -> Text {
  digit = "{"⁰¹²³⁴⁵⁶⁷⁸⁹".char_list()[number % 10]}"
  if number < 10 { digit } else { superscript(number / 10) + digit }
}

fn read_text(page: Str) -> List<Printed> {
  var printed = List<Printed>()
  for row in page.lines() {
    (margin, body) = row.trim().cut(' ')
    line = margin.to_int() else continue
    plain = (body else "").replace("⟨", "").replace("⟩", "").replace("***", gap)
    words = pieces(plain)
    follows_space =
      plain.words().list().flat_map(chunk => List.filled_by(pieces(chunk).size, at => at == 0))
    for at, text in words {
      total = words.count(other => other.equals_no_case_ascii(text))
      earlier = words[..at].count(other => other.equals_no_case_ascii(text))
      printed.push(Printed {
        text,
        line,
        number: if total > 1 { superscript(earlier + 1) } else { "" },
        follows_space: follows_space[at],
      })
    }
  }

  printed
}

// A comma's number stays with it.
fn quoted_pieces(quotation: Str) -> List<Text> {
  quotation.replace(",", " ,").words().map(word => copy word)
}

// Returns the one range that a quotation fits. A repeated word fits only with its number.
fn find(printed: [Printed], quotation: Str, first_line: Int, last_line: Int) -> (Size, Size) {
  quoted = quoted_pieces(quotation)
  var ranges = List<(Size, Size)>()
  for from in 0..=printed.size - quoted.size {
    to = from + quoted.size
    var fits = printed[from].line == first_line and printed[to - 1].line == last_line
    for at, item in printed[from..to] {
      if quoted[at] != item.text + item.number and not (quoted[at] == "," and item.text == ",") {
        fits = false
      }
    }

    if fits { ranges.push((from, to)) }
  }

  expect ranges.size == 1
  ranges[0]
}

fn locate(printed: [Printed], line_numbers: Str, lemma: Str) -> (Size, Size) {
  lines =
    line_numbers.split_text("–").map(digits => digits.to_int() else panic("not a line number"))
  (first, last) = (lines[0], lines[lines.size - 1])
  if lemma.cut('^') is (before, some(after)) {
    start = if lemma == "^" {
      printed.count(item => item.line < first)
    } else {
      find(printed, before + after, first, last).0
    }

    point = start + quoted_pieces(before).size
    return (point, point)
  }

  if lemma.cut_text(" … ") is (head, some(tail)) {
    return (find(printed, head, first, first).0, find(printed, tail, last, last).1)
  }

  find(printed, lemma, first, last)
}

// Returns what a note puts in place of its lemma for this copy, or none if it doesn't name it.
fn replacement(remark: Str, letter: Str) -> Text? {
  for entry in remark.cut_text(" (text from").0.split_text("; ") {
    (variant, some(letters)) = entry.cut_last(' ') else panic("an entry names no copies")
    if not letters.contains(letter) { continue }
    return match variant {
      "om." => ""
      "lac." => gap
      else => variant.trim_prefix("add. ")
    }
  }

  none
}

pub fn rebuild(page: Str, letter: Str) -> List<Text> {
  (text, notes) = page.cut_text("Notes\n")
  printed = read_text(text)
  var added_before = List.filled(printed.size + 1, List<Text>())
  var in_place_of = printed.map(item => pieces(item.text))
  for note in (notes else "").lines() {
    (line_numbers, some(rest)) = note.cut(' ') else panic("a note has only a number")
    (lemma, some(remark)) = rest.trim().cut_text("] ") else panic("a note has no lemma")
    (from, to) = locate(printed, line_numbers, lemma)
    wording = replacement(remark, letter) else continue

    // A copy is only named where it's lost, or where the reader can see a difference.
    spaced =
      printed[from..to].map(item => if item.follows_space { " {item.text}" } else { item.text })
    expect wording == gap or wording != spaced.join("").trim()
    words = pieces(wording)
    if from == to { added_before[from].extend(words) }
    for at in from..to {
      in_place_of[at] = if at == from { words } else { [] }
    }
  }

  var rebuilt = List<Text>()
  for at, words in in_place_of { rebuilt += added_before[at] + words }
  with_gaps_merged(rebuilt + added_before[printed.size])
}
