// Writes out an edition for a reader.
import ./collation { Collation }
import ./edition { Edition }

pub fn render(collated: Collation, base: Size) -> Text {
  made = Edition(collated, base)
  [list_of_copies(collated, base), numbered_text(collated, made)]
    .filter(section => not section.is_empty())
    .join("\n")
}

fn list_of_copies(collated: Collation, base: Size) -> Text {
  var output = ""
  for index, manuscript in collated.manuscripts {
    about = if index == base { "{manuscript.description} (base)" } else { manuscript.description }
    output.add(row("{manuscript.letter}", about.trim()))
  }

  output
}

fn numbered_text(collated: Collation, made: Edition) -> Text {
  width = "{made.lines.size}".size
  var output = ""
  for index, line in collated.lines {
    if line.starts_paragraph and index > 0 { output.push('\n') }
    output.add(row("{index + 1}".pad_start(width), made.line_text(index)))
  }

  output
}

fn row(margin: Str, body: Str) -> Text {
  if body.is_empty() { "{margin}\n" } else { "{margin}  {body}\n" }
}
