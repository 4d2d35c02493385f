// The signs that may stand inside a word, and how each is treated.

// A bracket holds its partner.
pub type Role =
  | apostrophe
  | hyphen
  | raised_dot
  | full_stop
  | comma
  | opening(Char)
  | closing(Char)
  | other

// Inside a word, only a sign's role matters. Two rules take in fewer signs than that, on purpose:
// - `looks_usual`: it looks like ' or -, so it's counted with that sign even outside a word. There,
//   a reader can tell ‘ and ⸗ from them.
// - `hides_label`: a copy's letter and a colon after it only end a word, as in "Acre's:". After the
//   other signs, as in "May.B:" and "⟨May⟩B:", they're likelier to be a label that lacks its |.
data Sign { role: Role, looks_usual: Bool = false, hides_label: Bool = false }

table describe(c: Char) -> Sign {
  '\'' or '’'                     => Sign { role: :apostrophe, looks_usual: true, hides_label: true }
  '‘' or '\u{2bc}'                => Sign { role: :apostrophe }
  '-' or '\u{2010}' or '\u{2011}' => Sign { role: :hyphen, looks_usual: true, hides_label: true }
  '⸗' or '\u{5be}' or '\u{ff0d}'  => Sign { role: :hyphen }
  '·'                             => Sign { role: :raised_dot, hides_label: true }
  '.'                             => Sign { role: :full_stop }
  ','                             => Sign { role: :comma }
  '('                             => Sign { role: :opening(')'), hides_label: true }
  ')'                             => Sign { role: :closing('('), hides_label: true }
  '['                             => Sign { role: :opening(']'), hides_label: true }
  ']'                             => Sign { role: :closing('['), hides_label: true }
  '⟨'                             => Sign { role: :opening('⟩') }
  '⟩'                             => Sign { role: :closing('⟨') }
  '<'                             => Sign { role: :opening('>') }
  '>'                             => Sign { role: :closing('<') }
  else                            => Sign { role: :other }
}

pub fn role(c: Char) -> Role { describe(c).role }

pub fn looks_usual(c: Char) -> Bool { describe(c).looks_usual }

pub fn hides_label(c: Char) -> Bool { describe(c).hides_label }

pub fn is_bracket(c: Char) -> Bool { role(c) is :opening(_) | :closing(_) }

pub fn closer_of(c: Char) -> Char? {
  if role(c) is :opening(closer) { closer } else { none }
}

pub fn opener_of(c: Char) -> Char? {
  if role(c) is :closing(opener) { opener } else { none }
}

// Returns ' for any apostrophe and - for any hyphen. Other characters are left as they are.
pub fn usual_form(c: Char) -> Char {
  match role(c) {
    :apostrophe => '\''
    :hyphen => '-'
    else => c
  }
}
