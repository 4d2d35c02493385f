// Makes up a marked text, and keeps what each copy really says. It follows README.md and NOTES.md,
// and calls none of the program's code.
import ./reader { Credit, Piece, StretchNote }

pub const letters: List<Text> = ["A", "B", "C"]

// In a wording, this stands beside a sign that closes up, and takes away the space there.
const tie = "‿"

// With so few words, most lines repeat one.
pub table Word  | text: Str {
  the           | "the"
  capital_the   | "The"
  sea           | "sea"
  sea_comma     | "sea,"
  comma         | ","
  semicolon     | ";"
  sea_semicolon | "sea;"
  open_quote    | "“"
  quote_the     | "“the"
  close_quote   | "”"
  hyphen        | "-"
  apostrophe    | "'"
  possessive    | "'s"
  hyphen_sea    | "-sea"
  sea_road      | "sea-road"
  sea_dash      | "sea—"
  lake          | "lac."
  caret         | "^"
  dots          | "…"
  open_angle    | "⟨sea"
  close_angle   | "the⟩"
  angled_start  | "⟨s⟩ea"
  full_stop     | "."
  asterisks     | "***"
}

pub type Manuscript = Int where 0 <= it <= 2
pub type Phrase = List<Word> where it.size <= 4

pub type Place = readings([Phrase; 3]) | omission(Word, Manuscript)

// Parts are typed with no space between them.
pub type Part = common(Word) | place(Place)
pub type Parts = List<Part> where 2 <= it.size <= 4

// Punctuation that may come directly after a mark.
pub table Closing | text: Str {
  comma           | ","
  full_stop       | "."
  semicolon       | ";"
  question        | "?"
  close_quote     | "”"
  stop_and_quote  | ".”"
  comma_hyphen    | ",-"
}

pub type Mark = loss(Manuscript) | omission(Manuscript) | only(Manuscript)

pub type Step =
  | common(Word)
  | place(Place)
  | touched_place(before: Word?, Place, after: Word?)
  | touching(Parts)
  | lose_or_resume(Manuscript)
  | omit_or_rejoin(Manuscript)
  | begin_or_end_only(Manuscript, Manuscript)
  | punctuated_mark(Mark, touches_before: Bool, Closing)
  | new_line
  | new_paragraph
  | comment

// What each copy has from one space in the marked text to the next, or none if it's lost. A copy
// that's omitting a stretch has nothing.
data Cluster { wordings: List<Text?>, is_omitting: List<Bool> }

data Line { starts_paragraph: Bool, clusters: List<Cluster> = [] }

pub type Draft {
  pub readonly text: Text = "@copy A\n@copy B\n@copy C\n",
  lines: List<Line> = [],
  is_lost: [Bool; 3] = [false; 3],
  owes_gap: [Bool; 3] = [false; 3],
  has_omits_mark: [Bool; 3] = [false; 3],
  only: List<Int> = [],  // the copies that an open {only} names
  starts_line: Bool = true,
  starts_paragraph: Bool = false,
}

pub fn Draft.new(steps: [Step]) -> Draft {
  var draft = Draft {}
  for step in steps { draft.apply(step) }
  for index in 0..3 {
    if draft.has_omits_mark[index] { draft.omit_or_rejoin(index) }
  }

  if not draft.only.is_empty() { draft.begin_or_end_only([]) }

  // A loss after the last word goes at the end of the last line.
  draft.starts_line = draft.lines.is_empty()
  if draft.owes_gap.has(true) { draft.keep(["", "", ""]) }
  draft
}

fn Draft.apply(edit self, step: Step) {
  match step {
    :common(word) => @type_parts([:common(word)])
    :place(place) => @type_parts([:place(place)])
    :touched_place(before, place, after) => {
      var parts: List<Part> = [:place(place)]
      if before is some(word) { parts.insert(0, :common(word)) }
      if after is some(word) { parts.push(:common(word)) }
      @type_parts(parts)
    }
    :touching(parts) => @type_parts(parts)
    :lose_or_resume(index) => @lose_or_resume(index)
    :omit_or_rejoin(index) => @omit_or_rejoin(index)
    :begin_or_end_only(one, other) => @begin_or_end_only(Set.of([one, other]).keys())
    :punctuated_mark(mark, touches_before, closing) => {
      if touches_before { @remove_space() }
      match mark {
        :loss(index) => @lose_or_resume(index)
        :omission(index) => @omit_or_rejoin(index)
        :only(index) => @begin_or_end_only([index])
      }

      @type_closing(closing)
    }
    :new_line => @end_line()
    :new_paragraph => for _ in 0..2 { @end_line() }
    :comment => {
      if not @text.ends_with("\n") { @end_line() }
      @text.add("# the \{sea\n")
    }
  }
}

fn Draft.end_line(edit self) {
  if @text.ends_with("\n") { @starts_paragraph = true }
  @text.add("\n")
  @starts_line = true
}

fn Draft.lose_or_resume(edit self, index: Manuscript) {
  resumes = @is_lost[index]
  @text.add("\{{if resumes { "resumes" } else { "lost" }} {letters[index]}} ")
  if resumes and (@owes_gap[index] or not @is_lost.has(false)) { @keep(["", "", ""]) }
  @is_lost[index] = not resumes
  @owes_gap[index] = not resumes
}

fn Draft.omit_or_rejoin(edit self, index: Manuscript) {
  @text.add("\{{if @has_omits_mark[index] { "rejoins" } else { "omits" }} {letters[index]}} ")
  @has_omits_mark[index] = not @has_omits_mark[index]
}

fn Draft.begin_or_end_only(edit self, copies: [Int]) {
  if @only.is_empty() {
    @text.add("\{only {copies.map(index => letters[index]).join(" ")}} ")
    @only.extend(copies)
  } else {
    @text.add(`{end only} `)
    @only.clear()
  }
}

fn Draft.is_omitting(self, index: Size) -> Bool {
  not @is_lost[index] and (@has_omits_mark[index] or not (@only.is_empty() or @only.has(index)))
}

fn Part.text(self, index: Size) -> Text {
  match self {
    :common(word) => word.text
    :place(:readings(phrases)) => phrases[index].map(word => word.text).join(" ")
    :place(:omission(word, omitter)) => if index == omitter { "" } else { word.text }
  }
}

fn Part.markup(self, present: [Size]) -> Text {
  if self is :common(word) { return word.text }
  readings =
    present.map(index => "{if index == present[0] { "*" } else { letters[index] }}: {@text(index)}")
  "\{{readings.join(" | ")}}"
}

fn has_word(text: Str) -> Bool { text.bytes.any(c => c.is_letter()) }

fn text_of(parts: [Part], index: Size) -> Text { parts.map(part => part.text(index)).join("") }

fn words_in(text: Str) -> List<Text> {
  reader.pieces(text).map(piece => piece.text).filter(has_word)
}

// Whether the words on each side of a wording would still be words of their own.
fn keeps_words_apart(wording: Str) -> Bool {
  if wording == "{tie},{tie}" { return false }  // They might be numbers.
  words_in(spaced(["x", copy wording, "x"])).size == words_in(wording).size + 2
}

// Whether a copy has a sign just before this part, and then a word with no space between them.
fn has_sign_before_word(parts: [Part], at: Size, index: Size) -> Bool {
  sign = text_of(parts[..at], index).bytes.last() else return false
  not sign.is_letter() and has_word(text_of(parts[at..], index).cut(' ').0)
}

fn wording_of(parts: [Part], index: Size, present: [Size]) -> Text {
  text = text_of(parts, index)
  agreeing = present.filter(other => text_of(parts, other) == text)
  is_kept = parts.map(part => agreeing.any(other => part.text(other) != ""))
  from = is_kept.find(true) else return ""
  to = 1 + (is_kept.find_last_where(kept => kept) else from)
  var wording = copy text
  if present.any(other => has_word(text_of(parts[..from], other)))
      and keeps_words_apart(tie + text) {
    wording = tie + text
  }

  stands_alone = wording == text and not has_word(text)
  touched_word = present.any(
    other => has_sign_before_word(parts, to, other)
      or (stands_alone and has_word(text_of(parts[to..], other)))
  )
  if touched_word and keeps_words_apart(wording + tie) { wording + tie } else { wording }
}

fn Draft.present(self) -> List<Size> {
  [Size(0), 1, 2].filter(index => not @is_lost[index] and not @is_omitting(index))
}

fn Draft.type_parts(edit self, parts: [Part]) {
  present = @present()
  if present.is_empty() { return }
  @text.add("{parts.map(part => part.markup(present)).join("")} ")
  @keep(List.filled_by(3, index => wording_of(parts, index, present)))
}

fn Draft.remove_space(edit self) {
  if @text.ends_with(" ") { _ = @text.pop() }
}

fn Draft.type_closing(edit self, closing: Closing) {
  if @present().is_empty() { return }
  @remove_space()
  @text.add("{closing.text} ")
  @keep(List.filled(3, tie + closing.text))
}

// Records what the copies that are present have next.
fn Draft.keep(edit self, wordings: [Text]) {
  if @starts_line { @lines.push(Line { starts_paragraph: @starts_paragraph }) }
  is_omitting = List.filled_by(3, index => @is_omitting(index))
  surviving = List.filled_by(3, index => {
    if @is_lost[index] { return none }
    some(if is_omitting[index] { "" } else { copy wordings[index] })
  })

  @lines[@lines.size - 1].clusters.push(Cluster { wordings: surviving, is_omitting })
  (@starts_line, @starts_paragraph, @owes_gap) = (false, false, [false; 3])
}

fn spaced(wordings: [Text]) -> Text {
  loose = wordings.filter(wording => not wording.is_empty()).join(" ")
  loose.replace(" {tie}", tie).replace("{tie} ", tie).replace(tie, "")
}

// Returns a copy as it should be recovered, to the last space and line break.
pub fn Draft.wording(self, index: Size) -> Text {
  var paragraphs: List<Text> = [""], was_lost = false
  for line in @lines {
    if line.starts_paragraph { paragraphs.push("") }
    var shown = List<Text>()
    for cluster in line.clusters {
      wording = cluster.wordings[index]
      if wording is not none or not was_lost { shown.push(wording else reader.gap) }
      was_lost = wording is none
    }

    row = spaced(shown)
    if not row.is_empty() { paragraphs[paragraphs.size - 1].add("{row}\n") }
  }

  paragraphs.filter(paragraph => not paragraph.is_empty()).join("\n")
}

fn Cluster.pieces(self, index: Size, line: Int) -> List<Piece> {
  reader.pieces((@wordings[index] else reader.gap).replace(tie, ""), line)
}

// Returns a copy's words, signs and gaps, with the lines that an edition gives them.
pub fn Draft.pieces(self, index: Size) -> List<Piece> {
  var pieces = List<Piece>()
  for at, line in @lines {
    for cluster in line.clusters { pieces += cluster.pieces(index, at + 1) }
  }

  pieces
}

// The base, or else the first copy that's neither lost nor omitting.
fn Cluster.source(self, base: Size) -> Size? {
  [base, 0, 1, 2].first_where(index => @wordings[index] is not none and not @is_omitting[index])
}

fn Cluster.printed(self, base: Size, line: Int) -> List<Piece> {
  if @source(base) is none and @is_omitting.has(true) { return [] }
  @pieces(@source(base) else base, line)
}

fn Cluster.has_text(self) -> Bool { @wordings.any(wording => (wording else "") != "") }

// Returns what an edition should print, and whose each piece is.
pub fn Draft.credits(self, base: Size) -> List<Credit> {
  var credits = List<Credit>()
  for at, line in @lines {
    for cluster in line.clusters {
      for piece in cluster.printed(base, at + 1) {
        credits.push(Credit {
          text: piece.text,
          line: piece.line,
          source: cluster.source(base).map(index => letters[index]),
        })
      }
    }
  }

  credits
}

// Returns the notes that an edition should have on stretches, in no particular order.
pub fn Draft.stretch_notes(self, base: Size) -> List<StretchNote> {
  clusters = @lines.flat_map(line => line.clusters)
  positions = List.filled_by(clusters.size, at => at)
  var omitted_by = Map<(Int, Int), Text>()
  for index, letter in letters {
    runs = positions.chunks_by(
      at => (
        clusters[at].is_omitting[index],
        if index == base { clusters[at].source(base) } else { none },
      )
    )
    for run in runs {
      omitted = run.filter(at => clusters[at].is_omitting[index] and clusters[at].has_text())
      first = omitted.first() else continue
      omitted_by.get_or_insert((first, omitted[omitted.size - 1]), "").add(letter)
    }
  }

  omitted_by.map(((first, last), copies) => {
    from = clusters[..first].sum(cluster => cluster.printed(base, 0).size)
    to = clusters[..last + 1].sum(cluster => cluster.printed(base, 0).size)
    lender = if copies.contains(letters[base]) and from < to {
      clusters[first].source(base)
    } else {
      none
    }

    StretchNote { from, to, copies, lender: lender.map(index => letters[index]) }
  })
}

// Returns the number of the first line of each paragraph but the first.
pub fn Draft.paragraph_starts(self) -> List<Int> {
  var numbers = List<Int>()
  for at, line in @lines {
    if at > 0 and line.starts_paragraph { numbers.push(at + 1) }
  }

  numbers
}
