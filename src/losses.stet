// Follows the marks that begin and end losses, to know which copies are lost.

pub type Mistake = already_lost(Char) | not_lost(Char)

pub fn Mistake.message(self) -> Text {
  match self {
    :already_lost(letter) => "{letter} is already lost"
    :not_lost(letter) => "{letter} isn't lost"
  }
}

// The copies that are lost at some point in the text.
pub type Losses {
  letters: List<Char> = [],
  unshown: List<Char> = [],  // those whose loss no passage shows yet
}

pub fn Losses.new() -> Losses {
  claim every letter: Char { not result.has(letter) }

  Losses {}
}

pub fn Losses.has(self, letter: Char) -> Bool { @letters.has(letter) }

pub fn Losses.count(self) -> Size { @letters.size }

pub fn Losses.lose(edit self, letter: Char) {
  claim fails == (old self).has(letter)
  claim if succeeds {
    every other: Char { @has(other) == (other == letter or (old self).has(other)) }
  }

  if @has(letter) { fail Mistake.already_lost(letter) }
  @letters.push(letter)
  @unshown.push(letter)
}

pub fn Losses.resume(edit self, letter: Char) {
  claim succeeds == (old self).has(letter)
  claim if succeeds {
    every other: Char { @has(other) == (other != letter and (old self).has(other)) }
  }

  if not @has(letter) { fail Mistake.not_lost(letter) }
  @letters.retain(other => other != letter)
}

pub fn Losses.is_unshown(self, letter: Char) -> Bool { @unshown.has(letter) }

pub fn Losses.are_all_shown(self) -> Bool { @unshown.is_empty() }

// Records that a passage has shown each of them.
pub fn Losses.set_all_shown(edit self) { @unshown.clear() }
