// Makes up a marked text, and keeps what each copy really says. It follows README.md and NOTES.md,
// and calls none of the program's code.
import ./reader { Credit, Piece }

pub const letters: List<Text> = ["A", "B", "C"]

// In a wording, this stands beside a sign that closes up, and takes away the space there.
const tie = "‿"

// With so few words, most lines repeat one.
pub table Word  | text: Str {
  the           | "the"
  capital_the   | "The"
  sea           | "sea"
  sea_comma     | "sea,"
  comma         | ","
  semicolon     | ";"
  sea_semicolon | "sea;"
  open_quote    | "“"
  quote_the     | "“the"
  close_quote   | "”"
  hyphen        | "-"
  apostrophe    | "'"
  possessive    | "'s"
  hyphen_sea    | "-sea"
  sea_road      | "sea-road"
  lake          | "lac."
  caret         | "^"
  dots          | "…"
  open_angle    | "⟨sea"
  close_angle   | "the⟩"
  asterisks     | "***"
}

pub type Manuscript = Int where 0 <= it <= 2
pub type Phrase = List<Word> where it.size <= 4

pub type Place = readings([Phrase; 3]) | omission(Word, Manuscript)

// Parts are typed with no space between them.
pub type Part = plain(Word) | place(Place)
pub type Parts = List<Part> where 2 <= it.size <= 4

pub type Step =
  | common(Word)
  | place(Place)
  | touched_place(before: Word?, Place, after: Word?)
  | touching(Parts)
  | lose_or_resume(Manuscript)
  | new_line
  | new_paragraph
  | comment

// What each copy has from one space in the marked text to the next, or none if it's lost.
data Stretch { wordings: List<Text?> }

data Line { starts_paragraph: Bool, stretches: List<Stretch> = [] }

pub type Draft {
  pub readonly text: Text = "@copy A\n@copy B\n@copy C\n",
  lines: List<Line> = [],
  is_lost: [Bool; 3] = [false; 3],
  owes_gap: [Bool; 3] = [false; 3],
  starts_line: Bool = true,
  starts_paragraph: Bool = false,
}

pub fn Draft.new(steps: [Step]) -> Draft {
  var draft = Draft {}
  for step in steps { draft.apply(step) }

  // A loss after the last word goes at the end of the last line.
  draft.starts_line = draft.lines.is_empty()
  if draft.owes_gap.has(true) { draft.keep(["", "", ""]) }
  draft
}

fn Draft.apply(edit self, step: Step) {
  match step {
    :common(word) => @type_parts([:plain(word)])
    :place(place) => @type_parts([:place(place)])
    :touched_place(before, place, after) => {
      var parts: List<Part> = [:place(place)]
      if before is some(word) { parts.insert(0, :plain(word)) }
      if after is some(word) { parts.push(:plain(word)) }
      @type_parts(parts)
    }
    :touching(parts) => @type_parts(parts)
    :lose_or_resume(index) => @lose_or_resume(index)
    :new_line => @end_line()
    :new_paragraph => for _ in 0..2 { @end_line() }
    :comment => {
      if not @text.ends_with("\n") { @end_line() }
      @text.add("# the \{sea\n")
    }
  }
}

fn Draft.end_line(edit self) {
  if @text.ends_with("\n") { @starts_paragraph = true }
  @text.add("\n")
  @starts_line = true
}

fn Draft.lose_or_resume(edit self, index: Manuscript) {
  resumes = @is_lost[index]
  @text.add("\{{if resumes { "resumes" } else { "lost" }} {letters[index]}} ")
  if resumes and (@owes_gap[index] or not @is_lost.has(false)) { @keep(["", "", ""]) }
  @is_lost[index] = not resumes
  @owes_gap[index] = not resumes
}

fn Part.text(self, index: Size) -> Text {
  match self {
    :plain(word) => word.text
    :place(:readings(phrases)) => phrases[index].map(word => word.text).join(" ")
    :place(:omission(word, omitter)) => if index == omitter { "" } else { word.text }
  }
}

fn Part.markup(self, survivors: [Size]) -> Text {
  if self is :plain(word) { return word.text }
  readings = survivors.map(
    index => "{if index == survivors[0] { "*" } else { letters[index] }}: {@text(index)}"
  )
  "\{{readings.join(" | ")}}"
}

fn has_word(text: Str) -> Bool { text.bytes.any(c => c.is_letter()) }

fn Part.omits_word(self, copies: [Size], survivors: [Size]) -> Bool {
  copies.all(index => @text(index).is_empty()) and survivors.any(index => has_word(@text(index)))
}

// Whether the text would run on from a word before it, if there were no space between them.
fn continues_word(text: Str) -> Bool {
  rest = text.strip_prefix("-") else text.strip_prefix("'") else text
  has_word(rest.first_bytes(1))
}

fn wording_of(parts: [Part], index: Size, survivors: [Size]) -> Text {
  texts = List.filled_by(3, other => parts.map(part => part.text(other)).join(""))
  text = texts[index]
  if text.is_empty() or continues_word(text) { return text }
  agreeing = survivors.filter(other => texts[other] == text)
  if parts[0].omits_word(agreeing, survivors) { return tie + text }
  if parts[parts.size - 1].omits_word(agreeing, survivors) and not has_word(text) {
    return text + tie
  }

  text
}

fn Draft.type_parts(edit self, parts: [Part]) {
  survivors = [Size(0), 1, 2].filter(index => not @is_lost[index])
  if survivors.is_empty() { return }
  @text.add("{parts.map(part => part.markup(survivors)).join("")} ")
  @keep(List.filled_by(3, index => wording_of(parts, index, survivors)))
}

// Records what the survivors have next.
fn Draft.keep(edit self, wordings: [Text]) {
  if @starts_line { @lines.push(Line { starts_paragraph: @starts_paragraph }) }
  surviving = List.filled_by(3, at => if @is_lost[at] { none } else { some(copy wordings[at]) })
  @lines[@lines.size - 1].stretches.push(Stretch { wordings: surviving })
  (@starts_line, @starts_paragraph, @owes_gap) = (false, false, [false; 3])
}

fn spaced(wordings: [Text]) -> Text {
  loose = wordings.filter(wording => not wording.is_empty()).join(" ")
  loose.replace(" {tie}", tie).replace("{tie} ", tie).replace(tie, "")
}

// Returns a copy as it should be recovered, to the last space and line break.
pub fn Draft.wording(self, index: Size) -> Text {
  var paragraphs: List<Text> = [""], was_lost = false
  for line in @lines {
    if line.starts_paragraph { paragraphs.push("") }
    var shown = List<Text>()
    for stretch in line.stretches {
      wording = stretch.wordings[index]
      if wording is not none or not was_lost { shown.push(wording else reader.gap) }
      was_lost = wording is none
    }

    row = spaced(shown)
    if not row.is_empty() { paragraphs[paragraphs.size - 1].add("{row}\n") }
  }

  paragraphs.filter(paragraph => not paragraph.is_empty()).join("\n")
}

fn Stretch.pieces(self, index: Size, line: Int) -> List<Piece> {
  reader.pieces((@wordings[index] else reader.gap).replace(tie, ""), line)
}

// Returns a copy's words, signs and gaps, with the lines that an edition gives them.
pub fn Draft.pieces(self, index: Size) -> List<Piece> {
  var pieces = List<Piece>()
  for at, line in @lines {
    for stretch in line.stretches { pieces += stretch.pieces(index, at + 1) }
  }

  pieces
}

// Returns what an edition should print: the base's words, or else the first survivor's.
pub fn Draft.credits(self, base: Size) -> List<Credit> {
  var credits = List<Credit>()
  for at, line in @lines {
    for stretch in line.stretches {
      first_survivor = stretch.wordings.find_where(wording => wording is not none)
      source = if stretch.wordings[base] is none { first_survivor } else { some(base) }
      for piece in stretch.pieces(source else base, at + 1) {
        credits.push(Credit {
          text: piece.text,
          line: piece.line,
          source: source.map(index => letters[index]),
        })
      }
    }
  }

  credits
}

// Returns the number of the first line of each paragraph but the first.
pub fn Draft.paragraph_starts(self) -> List<Int> {
  var numbers = List<Int>()
  for at, line in @lines {
    if at > 0 and line.starts_paragraph { numbers.push(at + 1) }
  }

  numbers
}
