// Splits wording into words and punctuation, and puts it together again.
import unicode
import ./signs { is_bracket }

// Punctuation remembers which neighbors it touched, so that it's spaced properly whichever words a
// copy has beside it.
pub type Kind = word | punctuation(touches_left: Bool, touches_right: Bool)

pub data Token { text: Text, kind: Kind = :word }

// Stands for whatever was on pages that are lost.
pub const gap = Token { text: "⟨***⟩" }

pub fn Token.is_word(self) -> Bool { @kind is :word }

// Has a sign touch whatever is printed before it. A word is left as it is.
pub fn Token.close_up_left(edit self) {
  if @kind is :punctuation(_, touches_right) { @kind = :punctuation(true, touches_right) }
}

pub fn Token.close_up_right(edit self) {
  if @kind is :punctuation(touches_left, _) { @kind = :punctuation(touches_left, true) }
}

pub fn has_word(tokens: [Token]) -> Bool { tokens.any(token => token.is_word()) }

// The same for text that isn't split yet, except that a mark that can't be seen counts as a word
// here even by itself.
pub fn text_has_word(text: Str) -> Bool { text.chars.any(is_word_char) }

// Two tokens with the same key are, to a reader, occurrences of the same word.
fn Token.key(self) -> Text { unicode.fold_simple(unicode.nfc(@as_seen())) }

// Returns a token's key as its line is printed. A bracket that has closed up to a word is a token
// of its own, but may be part of that word to a reader.
pub fn key_in(line: [Token], at: Size) -> Text {
  token = line[at]
  if not token.is_word() or token == gap or not token.text.chars.any(is_bracket) {
    return token.key()
  }

  from = if line[..at].find_last_where(other => other.is_word()) is some(previous) {
    previous + 1
  } else {
    0
  }

  to = if line[at + 1..].find_where(other => other.is_word()) is some(sign_count) {
    at + 1 + sign_count
  } else {
    line.size
  }

  printed = split(join(line[from..to]))
  word = printed.first_where(other => other.is_word()) else panic("signs can't take a word away")
  word.key()
}

// Leaves out what can't be seen, such as a soft hyphen, and has one kind of apostrophe and hyphen.
// Outside a word, that goes only for the kinds that look alike.
fn Token.as_seen(self) -> Text {
  var seen = ""
  for c in @text.chars {
    if unicode.is_default_ignorable(c) { continue }
    is_inside_word = @is_word() and not seen.is_empty()
    seen.push_char(if is_inside_word or signs.looks_usual(c) { signs.usual_form(c) } else { c })
  }

  seen
}

// Defined by what it leaves out, so that accents and a font's private signs count as letters.
pub fn is_word_char(c: Char) -> Bool {
  if c is 'a'..='z' | 'A'..='Z' { return true }  // This only saves looking in Unicode's table.
  not c.is_space() and not unicode.is_punctuation_or_symbol(c)
}

// Unicode calls one of the apostrophes a letter.
fn is_letter(c: Char) -> Bool {
  is_word_char(c)
    and signs.role(c) is not :apostrophe
    and unicode.category(c) is not :decimal_number | :letter_number | :other_number
}

pub fn visible_chars(text: Str) -> List<Char> {
  text.chars.filter(c => not unicode.is_default_ignorable(c))
}

// Whether the signs between two letters or digits are inside a word, as in "k[ing]'s", "al-‘Aqaba",
// "i.e" and "1,000".
fn are_inside_word(before: Char, between: [Char], after: Char) -> Bool {
  is_in_number = before.is_digit() and after.is_digit()
  match between {
    [] => true
    [sign] if signs.role(sign) is :comma => is_in_number
    [sign] if signs.role(sign) is :full_stop =>
      is_in_number or (is_letter(before) and is_letter(after))
    else => between.filter(c => not is_bracket(c)).map(signs.role) is []
      | [:apostrophe | :hyphen | :raised_dot]
      | [:hyphen, :apostrophe]
      | [:apostrophe, :hyphen]
  }
}

// Where a word stands among some characters.
data Extent { from: Size, to: Size }

// Finds each word, from its first letter or digit to its last.
fn find_words(chars: [Char]) -> List<Extent> {
  var words = List<Extent>()
  for at, c in chars {
    if not is_word_char(c) { continue }
    if words.last()?.to is some(end) and are_inside_word(chars[end - 1], chars[end..at], c) {
      words[words.size - 1].to = at + 1
    } else {
      words.push(Extent { from: at, to: at + 1 })
    }
  }

  words
}

// Returns whether each character is part of a word. A bracket at a word's edge is if its partner is
// inside the word, as in "dom(inus)" and "[t]he".
fn mark_words(chars: [Char]) -> List<Bool> {
  words = find_words(chars)
  var is_in_word = List.filled(chars.size, false), earliest: Size = 0
  for index, word in words {
    // `earliest` and `latest` leave a sign between each two words, to keep them apart.
    latest = if words.get(index + 1) is some(next) { next.from - 1 } else { chars.size }
    inside = chars[word.from..word.to]
    var from = word.from, to = word.to
    if inside.any(is_bracket) {
      from -= reach_left(inside, chars[earliest..from])
      to += reach_right(inside, chars[to..latest])
    }

    for at in from..to { is_in_word[at] = true }
    earliest = to + 1
  }

  is_in_word
}

// Returns how many of the signs after a word it takes in to close its own brackets.
fn reach_right(word: [Char], after: [Char]) -> Size { reach(word, after, signs.closer_of) }

// This is the mirror image. Read backward, "[t]he" meets its ] first, and then awaits a [.
fn reach_left(word: [Char], before: [Char]) -> Size {
  reach(word.reversed(), before.reversed(), signs.opener_of)
}

// Reads a word and then the signs beyond it, and returns how many of those it takes to find the
// partners that its brackets await.
fn reach(word: [Char], beyond: [Char], partner_ahead: fn(Char) -> Char?) -> Size {
  var awaited = List<Char>(), size: Size = 0
  for c in word {
    if partner_ahead(c) is some(partner) {
      awaited.push(partner)
    } else if awaited.last() == c {
      _ = awaited.pop()
    }
  }

  for at, c in beyond {
    if awaited.last() == c {
      _ = awaited.pop()
      size = at + 1
    } else if signs.role(c) is not :apostrophe | :hyphen {
      break
    }
  }

  size
}

pub fn count_words(text: Str) -> Size { find_words(visible_chars(text)).size }

// The only separator in `wording` is the plain space.
pub fn split(wording: Str) -> List<Token> {
  var tokens = List<Token>()
  for text in wording.words() { tokens.append(split_unspaced(text)) }
  tokens
}

// What can't be seen stays with the token that it touches.
fn split_unspaced(text: Str) -> List<Token> {
  (unseen_start, rest) = unicode.split_prefix_where(text, unicode.is_default_ignorable)
  if rest.is_empty() { return [Token { text, kind: :punctuation(false, false) }] }
  is_in_word = mark_words(visible_chars(rest))
  var tokens = List<Token>(), at: Size = 0
  for c in rest.chars {
    is_seen = not unicode.is_default_ignorable(c)
    if is_seen and not is_in_word[at] {
      tokens.push(Token { text: "{c}", kind: :punctuation(at > 0, at + 1 < is_in_word.size) })
    } else if is_seen and (at == 0 or not is_in_word[at - 1]) {
      tokens.push(Token { text: "{c}" })
    } else {
      tokens[tokens.size - 1].text.push_char(c)
    }

    if is_seen { at += 1 }
  }

  tokens[0].text.insert(0, unseen_start)
  tokens
}

fn has_space_between(left: Token, right: Token) -> Bool {
  left.kind is not :punctuation(_, true) and right.kind is not :punctuation(true, _)
}

// The tokens' texts, with one space between each two unless one is a sign that touches the other.
pub spec fn spaced(tokens: [Token]) -> [u8] {
  last = tokens.last() else return []
  before = tokens[..tokens.size - 1]
  previous = before.last() else return last.text.bytes
  touches = previous.kind is :punctuation(_, true) or last.kind is :punctuation(true, _)
  spaced(before) + if touches { last.text.bytes } else { [' '] + last.text.bytes }
}

// What's left of a text without its spaces and line breaks.
pub spec fn ink(text: [u8]) -> [u8] { text.filter(byte => byte != ' ' and byte != '\n') }

pub spec fn ink_of(tokens: [Token]) -> [u8] { tokens.flat_map(token => ink(token.text.bytes)) }

pub fn join(tokens: [Token]) -> Text {
  claim result.bytes == spaced(tokens)
  claim ink(result.bytes) == ink_of(tokens)

  var wording = ""
  for at, token in tokens {
    if at > 0 and has_space_between(tokens[at - 1], token) { wording.push(' ') }
    wording.add(token.text)
  }

  wording
}
