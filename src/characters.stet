// Cleans up the characters of a text before its markup is read.
import scan

// An editor can't see which kind of space or line end she typed, so none may change the meaning.
pub fn normalize_spaces(text: Str) -> Text {
  var normalized = ""
  for c in text.replace("\r\n", "\n").chars {
    match c {
      '\u{feff}' => {}
      '\n' | '\r' | '\u{2028}' | '\u{2029}' => normalized.push('\n')
      else => normalized.push_char(if c.is_space() and not is_control(c) { ' ' } else { c })
    }
  }

  normalized
}

fn is_control(c: Char) -> Bool {
  (c < ' ' and c is not '\t' | '\n') or c is '\u{7f}'..='\u{9f}'
}

pub fn refuse_controls(scanner: scan.Scanner) {
  var ahead = copy scanner
  _ = ahead.eat_chars_while(c => not is_control(c))
  if not ahead.is_at_end() {
    fail ahead.error("this is a control character, and not text")
  }
}
