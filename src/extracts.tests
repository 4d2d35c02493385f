// Checks extracts of made-up texts, mostly against a printed edition that's cut as an editor would
// cut it.
import ./draft { Draft, Manuscript, Step, letters }
import ./helpers { edition_of }
import ./line_range { LineRange }
import ./markup
import ./reader
import ./report

// Steps seldom end a line, so these texts are drawn a line at a time. Some reach two digits.
type Line = List<Step> where it.size <= 4
type Lines = List<Line> where it.size <= 16

// A printed line or note, with the lines that its margin gives.
data Row { margin: Text, first: Int, last: Int, body: Text }

fn Row.new(printed: Str) -> Row {
  (margin, body) = printed.trim().cut(' ')
  numbers = margin.split_text("–").map(digits => digits.to_int() else panic("not a line number"))
  Row { margin, first: numbers[0], last: numbers[numbers.size - 1], body: (body else "").trim() }
}

fn rows_on(printed: Str, first: Int, last: Int) -> List<Row> {
  printed.lines().map(row => Row(row)).filter(row => max(row.first, first) <= min(row.last, last))
}

// This calls none of the program's code.
fn cut_by_hand(whole: Str, first: Int, last: Int) -> Text {
  var kept = List<Text>()
  for block in whole.split_text("\n\n") {
    if block.strip_prefix("Notes\n") is some(listed) {
      rows = rows_on(listed, first, last)
      width = rows.map(row => row.margin.char_count()).max() else continue
      kept.push("Notes\n" + rows.map(row => "{row.margin.pad_end(width)}  {row.body}").join("\n"))
    } else if block.trim()[0].is_digit() {
      rows = rows_on(block, first, last)
      width = "{last}".size
      kept.push(rows.map(row => "{row.margin.pad_start(width)}  {row.body}").join("\n"))
    } else {
      kept.push(block)
    }
  }

  "{kept.filter(block => not block.is_empty()).join("\n\n")}\n".replace("  \n", "\n")
}

fn draft_of(lines: [Line]) -> Draft { Draft(lines.flat_map(line => line + [Step.new_line])) }

test "an extract is the whole edition, cut to its lines and the notes on them" (
  lines: Lines,
  base: Manuscript,
  start: u8,
) {
  collated = markup.parse(draft_of(lines).text)
  count = collated.lines.size
  if count == 0 { return }
  whole = edition_of(collated, base)
  first = 1 + Int(start) % count
  for last in first..=count + 1 {
    shown = LineRange.read("{first}-{last}")?.within(count) else panic("a range was refused")
    extract = report.render(collated, base, shown)
    expect extract == cut_by_hand(whole, first, min(last, count))
    expect (extract == whole) == (first == 1 and last >= count)
  }
}

test "a line that's printed alone has a note for each copy that doesn't have just its words" (
  lines: Lines,
  base: Manuscript,
) {
  drafted = draft_of(lines)
  collated = markup.parse(drafted.text)
  printed = drafted.credits(base)
  copies = List.filled_by(letters.size, index => drafted.pieces(index))
  for number in 1..=collated.lines.size {
    extract = report.render(collated, base, LineRange { from: number - 1, to: number })

    // A lender isn't named as differing, and the made-up words have none of the copies' letters.
    remarks = (extract.cut_text("Notes\n").1 else "").lines().map(row => row.cut('(').0)
    words = printed.filter(piece => piece.line == number).map(piece => piece.text)
    for index, letter in letters {
      own = copies[index].filter(piece => piece.line == number and piece.text != reader.gap)
      expect own.map(piece => piece.text) == words or remarks.any(remark => remark.contains(letter))
    }
  }
}
