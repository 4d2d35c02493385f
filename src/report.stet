// Writes out an edition for a reader.
import ./collation { Collation }
import ./differences { Entry, Variant }
import ./edition { Brackets, Edition, usual_brackets }
import ./line_range { LineRange }
import ./locator { Locator }
import ./notes { Note }
import ./tokens { Token }

const abbreviations: List<Text> = ["add.", "om.", "lac."]

// The whole edition is made however few lines are shown, so that an extract has the same brackets
// and notes.
pub fn render(collated: Collation, base: Size, shown: LineRange) -> Text {
  made = Edition(collated, base)
  sections = [
    list_of_copies(collated, base),
    legend(made.brackets),
    numbered_text(collated, made, shown),
    list_of_notes(collated, made, shown),
  ]
  sections.filter(section => not section.is_empty()).join("\n")
}

fn list_of_copies(collated: Collation, base: Size) -> Text {
  var output = ""
  for index, manuscript in collated.manuscripts {
    about = if index == base { "{manuscript.description} (base)" } else { manuscript.description }
    output.add(row("{manuscript.letter}", about.trim()))
  }

  output
}

fn legend(brackets: Brackets) -> Text {
  if brackets == usual_brackets { return "" }
  "Any borrowed words are in {brackets.open} {brackets.close}, not ⟨ ⟩.\n"
}

fn numbered_text(collated: Collation, made: Edition, shown: LineRange) -> Text {
  width = "{shown.to}".size
  var output = ""
  for index in shown.from..shown.to {
    if collated.lines[index].starts_paragraph and index > shown.from { output.push('\n') }
    output.add(row("{index + 1}".pad_start(width), made.line_text(index)))
  }

  output
}

fn row(margin: Str, body: Str) -> Text {
  if body.is_empty() { "{margin}\n" } else { "{margin}  {body}\n" }
}

fn list_of_notes(collated: Collation, made: Edition, shown: LineRange) -> Text {
  proved require made.is_of(collated)

  located = Locator(made)
  letters = collated.letters()
  gathered = notes.on_lines(collated, made, located, shown)
  width = gathered.map(note => note.span.line_numbers().char_count()).max() else return ""
  var output = "Notes\n"
  for note in gathered {
    body = "{located.lemma(note.span)}] {remark_text(note, letters)}"
    output.add(row(note.span.line_numbers().pad_end(width), body))
  }

  output
}

fn remark_text(note: Note, letters: [Char]) -> Text {
  match note.remark {
    :disagreement(entries) => arranged(entries)
      .map(
        entry => "{variant_text(entry.variant, note.span.is_point())} {names(entry.manuscripts, letters)}"
      )
      .join("; ")
    :absence(:lost, manuscripts, none) => "lac. {names(manuscripts, letters)}"
    :absence(:lost, manuscripts, some(lender)) =>
      "lac. {names(manuscripts, letters)} (text from {letters[lender]})"
    :absence(:omitting, manuscripts, none) => "om. {names(manuscripts, letters)} (whole stretch)"
    :absence(:omitting, manuscripts, some(lender)) =>
      "om. {names(manuscripts, letters)} (whole stretch, text from {letters[lender]})"
  }
}

// Lost copies come last. Copies that omit the whole stretch come just before them, and share their
// "om." with any that omit only these words.
fn arranged(entries: [Entry]) -> List<Entry> {
  if not entries.any(entry => entry.variant is :absent(:omitting)) {
    return entries.sorted_by(entry => entry.variant is :absent(:lost))
  }

  omitting = entries
    .filter(entry => entry.variant is :reads_nothing | :absent(:omitting))
    .flat_map(entry => entry.manuscripts)
  entries.filter(entry => entry.variant is :reads(_))
    + [Entry { variant: :reads_nothing, manuscripts: omitting.sorted() }]
    + entries.filter(entry => entry.variant is :absent(:lost))
}

fn names(manuscripts: [Size], letters: [Char]) -> Text {
  manuscripts.map(manuscript => "{letters[manuscript]}").join("")
}

fn variant_text(variant: Variant, is_addition: Bool) -> Text {
  match variant {
    :absent(:lost) => "lac."
    :reads_nothing | :absent(:omitting) => "om."
    :reads(words) => if is_addition { "add. {cited(words)}" } else { cited(words) }
  }
}

// Quotes a copy's words if they could be taken for part of the note itself. That includes a “ of
// their own, so one that begins a reading is always ours.
fn cited(words: [Token]) -> Text {
  wording = tokens.join(words)
  is_confusing = wording.has(';')
    or wording.has(']')
    or locator.has_lemma_sign(wording)
    or wording.starts_with("“")
    or abbreviations.any(short => wording.starts_with(short))
  if is_confusing { "“{wording}”" } else { wording }
}
