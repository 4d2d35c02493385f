// Writes out an edition for a reader.
import ./collation { Absence, Collation }
import ./differences { Entry, Variant }
import ./edition { Brackets, Edition, usual_brackets }
import ./line_range { LineRange }
import ./locator { Locator }
import ./notes { Note }
import ./tokens { Token }

const abbreviations: List<Text> = ["add.", "om.", "lac."]

// The whole edition is made however few lines are shown, so that an extract has the same brackets
// and notes.
pub fn render(collated: Collation, base: Size, shown: LineRange) -> Text {
  made = Edition(collated, base)
  sections = [
    list_of_copies(collated, base),
    legend(made.brackets),
    numbered_text(collated, made, shown),
    list_of_notes(collated, made, shown),
  ]
  sections.filter(section => not section.is_empty()).join("\n")
}

fn list_of_copies(collated: Collation, base: Size) -> Text {
  var output = ""
  for index, manuscript in collated.manuscripts {
    about = if index == base { "{manuscript.description} (base)" } else { manuscript.description }
    output.add(row("{manuscript.letter}", about.trim()))
  }

  output
}

fn legend(brackets: Brackets) -> Text {
  if brackets == usual_brackets { return "" }
  "Any borrowed words are in {brackets.open} {brackets.close}, not ⟨ ⟩.\n"
}

fn numbered_text(collated: Collation, made: Edition, shown: LineRange) -> Text {
  width = "{shown.to}".size
  var output = ""
  for index in shown.from..shown.to {
    if collated.lines[index].starts_paragraph and index > shown.from { output.push('\n') }
    output.add(row("{index + 1}".pad_start(width), made.line_text(index)))
  }

  output
}

fn row(margin: Str, body: Str) -> Text {
  if body.is_empty() { "{margin}\n" } else { "{margin}  {body}\n" }
}

fn list_of_notes(collated: Collation, made: Edition, shown: LineRange) -> Text {
  proved require made.is_of(collated)

  located = Locator(made)
  letters = collated.letters()
  gathered = notes.on_lines(collated, made, located, shown)
  width = gathered.map(note => note.span.line_numbers().char_count()).max() else return ""
  var output = "Notes\n"
  for note in gathered {
    body = "{located.lemma(note.span)}] {remark_text(note, letters)}"
    output.add(row(note.span.line_numbers().pad_end(width), body))
  }

  output
}

fn remark_text(note: Note, letters: [Char]) -> Text {
  match note.remark {
    :disagreement(entries) => disagreement_text(entries, note.span.is_point(), letters)
    :absence(why, manuscripts, lender) => absence_text(why, manuscripts, lender, letters)
  }
}

fn disagreement_text(entries: [Entry], is_addition: Bool, letters: [Char]) -> Text {
  arranged(entries)
    .map(entry => "{variant_text(entry.variant, is_addition)} {names(entry.manuscripts, letters)}")
    .join("; ")
}

fn absence_text(why: Absence, manuscripts: [Size], lender: Size?, letters: [Char]) -> Text {
  var text = "{abbreviation(why)} {names(manuscripts, letters)}", asides = List<Text>()
  if why is :omitting { asides.push("whole stretch") }
  if lender is some(manuscript) { asides.push("text from {letters[manuscript]}") }
  if not asides.is_empty() { text.add(" ({asides.join(", ")})") }
  text
}

table abbreviation(why: Absence) -> Str {
  :lost     => "lac."
  :omitting => "om."
}

// Where an entry comes in its note. Those of one rank are in the order of their first copies.
table rank(variant: Variant, is_in_stretch: Bool) -> Int {
  :reads(_)          | _     => 0
  :reads_nothing     | false => 0
  :reads_nothing     | true  => 1
  :absent(:omitting) | _     => 1
  :absent(:lost)     | _     => 2
}

fn is_omission(entry: Entry) -> Bool { entry.variant is :reads_nothing | :absent(:omitting) }

// Puts the entries in order, with one "om." for the copies that omit the whole stretch and those
// that omit only these words.
fn arranged(entries: [Entry]) -> List<Entry> {
  is_in_stretch = entries.any(entry => entry.variant is :absent(:omitting))
  ranked = entries.sorted_by(entry => rank(entry.variant, is_in_stretch))
  var merged = List<Entry>()
  for entry in take ranked {
    if is_omission(entry) and merged.last() is some(previous) and is_omission(previous) {
      edit manuscripts = merged[merged.size - 1].manuscripts
      manuscripts.extend(entry.manuscripts)
      manuscripts.sort()
    } else {
      merged.push(entry)
    }
  }

  merged
}

fn names(manuscripts: [Size], letters: [Char]) -> Text {
  manuscripts.map(manuscript => "{letters[manuscript]}").join("")
}

fn variant_text(variant: Variant, is_addition: Bool) -> Text {
  match variant {
    :absent(why) => abbreviation(why)
    :reads_nothing => "om."
    :reads(words) => if is_addition { "add. {cited(words)}" } else { cited(words) }
  }
}

// Quotes a copy's words if they could be taken for part of the note itself. That includes a “ of
// their own, so one that begins a reading is always ours.
fn cited(words: [Token]) -> Text {
  wording = tokens.join(words)
  is_confusing = wording.has(';')
    or wording.has(']')
    or locator.has_lemma_sign(wording)
    or wording.starts_with("“")
    or abbreviations.any(short => wording.starts_with(short))
  if is_confusing { "“{wording}”" } else { wording }
}
