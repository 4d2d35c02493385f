// Reads and prints a text as the commands do. A `body` is a text without its @copy lines.
import ./collation { Collation }
import ./line_range { LineRange }
import ./markup
import ./report

pub const header = "@copy A\n@copy B\n@copy C\n"

// Reads a body whose copies have these letters.
pub fn parsed(body: Str, copies: Str = "ABC") -> Collation {
  markup.parse(copies.chars.map(letter => "@copy {letter}\n").join("") + body)
}

// Returns the wording of A, B and C.
pub fn recovered(body: Str) -> List<Text> {
  collated = parsed(body)
  List.filled_by(3, manuscript => copy collated.recover(manuscript).trim_suffix("\n"))
}

pub fn edition_of(collated: Collation, base: Size) -> Text {
  report.render(collated, base, LineRange.all(collated.lines.size))
}

// Returns the rows under the edition's heading "Notes", just as they're printed.
pub fn notes_on(body: Str, base: Size = 0, copies: Str = "ABCD") -> List<Text> {
  page = edition_of(parsed(body, copies), base)
  expect page.ends_with("\n")
  (page.cut_text("Notes\n").1 else "").lines().map(row => copy row)
}

pub fn mistake_in(text: Str) -> Text {
  _ = markup.parse(text) catch e { return "{e.line}:{e.column}: {e.message}" }
  "no mistake"
}
