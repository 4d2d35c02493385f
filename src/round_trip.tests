// Makes up a marked text while keeping what each copy really says, and checks both commands by it.
import ./markup
import ./reader
import ./report

const letters: List<Text> = ["A", "B", "C"]

// With so few words, most lines repeat one.
table Word    | text: Str {
  the         | "the"
  capital_the | "The"
  sea         | "sea"
  sea_comma   | "sea,"
  comma       | ","
}

type Manuscript = Int where 0 <= it <= 2
type Phrase = List<Word> where it.size <= 4
type SlipSize = Int where 0 <= it <= 3

type Step =
  | common(Word)
  | place(phrases: [Phrase; 3], ends_with_comma: Bool)
  | omission(Word, Manuscript)
  | lose_or_resume(Manuscript)
  | new_line

data Draft {
  text: Text = "@copy A\n@copy B\n@copy C\n",
  is_lost: [Bool; 3] = [false; 3],
  wordings: List<Text> = ["", "", ""],
}

fn Draft.type_place(edit self, readings: [Text], ending: Str) {
  var typed = List<Text>()
  for index, reading in readings {
    if @is_lost[index] { continue }
    typed.push("{if typed.is_empty() { "*" } else { letters[index] }}: {reading}")
    @wordings[index].add("{reading}{ending} ")
  }

  if not typed.is_empty() { @text.add("\{{typed.join(" | ")}}{ending} ") }
}

fn Draft.apply(edit self, step: Step) {
  match step {
    :common(word) => {
      if @is_lost.has(false) { @text.add("{word.text} ") }
      for index, is_lost in @is_lost {
        if not is_lost { @wordings[index].add("{word.text} ") }
      }
    }
    :place(phrases, ends_with_comma) => {
      readings = phrases.map(phrase => phrase.map(word => word.text).join(" "))
      @type_place(readings, if ends_with_comma { "," } else { "" })
    }
    :omission(word, omitter) => {
      @type_place(
        List.filled_by(3, index => if index == omitter { Text() } else { copy word.text }),
        "",
      )
    }
    :lose_or_resume(index) => {
      @text.add("\{{if @is_lost[index] { "resumes" } else { "lost" }} {letters[index]}} ")
      if not @is_lost[index] { @wordings[index].add("{reader.gap} ") }
      @is_lost[index] = not @is_lost[index]
    }
    :new_line => @text.add("\n")
  }
}

fn drafted(steps: [Step]) -> Draft {
  var draft = Draft {}
  for step in steps { draft.apply(step) }
  draft
}

fn words_of(wording: Str) -> List<Text> { reader.with_gaps_merged(reader.pieces(wording)) }

test "a recovered copy has its own words and gaps" (steps: List<Step>) {
  draft = drafted(steps)
  collated = markup.parse(draft.text)
  for index, wording in draft.wordings {
    expect words_of(collated.recover(index)) == words_of(wording)
  }
}

test "a reader can rebuild every copy from any edition" (steps: List<Step>, base: Manuscript) {
  draft = drafted(steps)
  page = report.render(markup.parse(draft.text), base)
  for index, wording in draft.wordings {
    expect reader.rebuild(page, letters[index]) == words_of(wording)
  }
}

test "a text with a slip in it is read or refused, and never crashes" (
  steps: List<Step>,
  position: u16,
  slip: Text,
  removed: SlipSize,
) {
  chars = drafted(steps).text.char_list()
  at = Int(position) % chars.size
  damaged = chars[..at] + slip.char_list() + chars[min(at + removed, chars.size)..]
  collated = markup.parse(damaged.map(c => "{c}").join("")) catch _ { return }
  for index in 0..collated.manuscripts.size {
    _ = collated.recover(index)
    _ = report.render(collated, index)
  }
}
