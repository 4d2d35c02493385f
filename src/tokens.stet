// Splits wording into words and punctuation, and puts it together again.
import unicode

const max_char_bytes = 4

// Punctuation remembers which neighbors it touched, so that it's spaced properly whichever words a
// copy has beside it.
pub type Kind = word | punctuation(touches_left: Bool, touches_right: Bool)

pub data Token { text: Text, kind: Kind = :word }

// Stands for whatever was on pages that are lost.
pub const gap = Token { text: "⟨***⟩" }

pub fn Token.is_word(self) -> Bool { @kind is :word }

pub fn has_word(tokens: [Token]) -> Bool { tokens.any(token => token.is_word()) }

// Two tokens with the same key are, to a reader, occurrences of the same word.
pub fn Token.key(self) -> Text { unicode.fold_simple(unicode.nfc(as_seen(@text))) }

// Leaves out what can't be seen, such as a soft hyphen, and has one kind of apostrophe and hyphen.
fn as_seen(text: Str) -> Text {
  var seen = ""
  for c in text.chars {
    match c {
      '’' => seen.push('\'')
      '\u{2010}' | '\u{2011}' => seen.push('-')
      else => if not unicode.is_default_ignorable(c) { seen.push_char(c) }
    }
  }

  seen
}

// Defined by what it leaves out, so that accents and a font's private signs count as letters.
fn is_word_char(c: Char) -> Bool { not c.is_space() and not unicode.is_punctuation_or_symbol(c) }

// Punctuation belongs to a word when it's inside one, as in "king's", "d(omi)ni" and "1,000".
fn is_in_word(chars: [Char], at: Size) -> Bool {
  if is_word_char(chars[at]) or brackets_part_of_word(chars, at) { return true }
  before = chars.get(at - 1) else return false
  after = chars.get(at + 1) else return false
  match chars[at] {
    '\'' | '-' | '·' | '(' | ')' | '[' | ']' => is_word_char(before) and is_word_char(after)
    ',' | '.' => before.is_digit() and after.is_digit()
    else => false
  }
}

// Whether this is a bracket whose partner is inside the word, as in "dom(inus)" and "[t]he".
fn brackets_part_of_word(chars: [Char], at: Size) -> Bool {
  (partner, step): (Char, Int) = match chars[at] {
    '(' => (')', 1)
    '[' => (']', 1)
    ')' => ('(', -1)
    ']' => ('[', -1)
    else => return false
  }

  var other = at + step
  while chars.get(other) is some(c) and is_word_char(c) { other += step }
  other != at + step
    and chars.get(other) == partner
    and chars.get(other + step) is some(beyond)
    and is_word_char(beyond)
}

// Whether the wording could run on from a word or a number that it touched, as "-road" and ",000"
// would.
pub fn could_continue_word(wording: Str) -> Bool {
  chars = "0{as_seen(wording)}".char_list()
  chars.size > 1 and is_in_word(chars, 1)
}

// Whether a letter that touched the wording would run on from its last word, as after "king'".
pub fn could_be_continued(wording: Str) -> Bool {
  chars = "{as_seen(wording.last_bytes(2 * max_char_bytes))}x".char_list()
  chars.size > 1 and is_in_word(chars, chars.size - 2)
}

// The only separator in `wording` is the plain space.
pub fn split(wording: Str) -> List<Token> { wording.words().list().flat_map(split_unspaced) }

// What can't be seen stays with the token that it touches.
fn split_unspaced(text: Str) -> List<Token> {
  (unseen_start, rest) = unicode.split_prefix_where(text, unicode.is_default_ignorable)
  if rest.is_empty() { return [Token { text, kind: :punctuation(false, false) }] }
  seen = as_seen(rest).char_list()
  var tokens = List<Token>(), at: Size = 0
  for c in rest.chars {
    is_seen = not unicode.is_default_ignorable(c)
    if is_seen and not is_in_word(seen, at) {
      tokens.push(Token { text: "{c}", kind: :punctuation(at > 0, at + 1 < seen.size) })
    } else if is_seen and (at == 0 or not is_in_word(seen, at - 1)) {
      tokens.push(Token { text: "{c}" })
    } else {
      tokens[tokens.size - 1].text.push_char(c)
    }

    if is_seen { at += 1 }
  }

  tokens[0].text.insert(0, unseen_start)
  tokens
}

fn has_space_between(left: Token, right: Token) -> Bool {
  left.kind is not :punctuation(_, true) and right.kind is not :punctuation(true, _)
}

// The tokens' texts, with one space between each two unless one is a sign that touches the other.
pub spec fn spaced(tokens: [Token]) -> [u8] {
  last = tokens.last() else return []
  before = tokens[..tokens.size - 1]
  previous = before.last() else return last.text.bytes
  touches = previous.kind is :punctuation(_, true) or last.kind is :punctuation(true, _)
  spaced(before) + if touches { last.text.bytes } else { [' '] + last.text.bytes }
}

// What's left of a text without its spaces and line breaks.
pub spec fn ink(text: [u8]) -> [u8] { text.filter(byte => byte != ' ' and byte != '\n') }

pub spec fn ink_of(tokens: [Token]) -> [u8] { tokens.flat_map(token => ink(token.text.bytes)) }

pub fn join(tokens: [Token]) -> Text {
  claim result.bytes == spaced(tokens)
  claim ink(result.bytes) == ink_of(tokens)

  var wording = ""
  for at, token in tokens {
    if at > 0 and has_space_between(tokens[at - 1], token) { wording.push(' ') }
    wording.add(token.text)
  }

  wording
}
