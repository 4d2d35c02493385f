// Checks both commands against made-up texts, in which each copy's wording is known.
import ./draft { Draft, Manuscript, Step, letters }
import ./markup
import ./reader
import ./report

type SlipSize = Int where 0 <= it <= 3

fn words_of(wording: Str) -> List<Text> { reader.with_gaps_merged(reader.pieces(wording)) }

test "a recovered copy has its own words, gaps, spacing, lines and paragraphs" (steps: List<Step>) {
  drafted = Draft(steps)
  collated = markup.parse(drafted.text)
  for index in 0..letters.size { expect collated.recover(index) == drafted.wording(index) }
}

test "a reader can rebuild every copy from any edition" (steps: List<Step>, base: Manuscript) {
  drafted = Draft(steps)
  page = report.render(markup.parse(drafted.text), base)
  for index, letter in letters {
    expect reader.rebuild(page, letter) == words_of(drafted.wording(index))
  }
}

test "a text with a slip in it is read or refused, and never crashes" (
  steps: List<Step>,
  position: u16,
  slip: Text,
  removed: SlipSize,
) {
  chars = Draft(steps).text.char_list()
  at = Int(position) % chars.size
  damaged = chars[..at] + slip.char_list() + chars[min(at + removed, chars.size)..]
  collated = markup.parse(damaged.map(c => "{c}").join("")) catch _ { return }
  for index in 0..collated.manuscripts.size {
    _ = collated.recover(index)
    _ = report.render(collated, index)
  }
}
