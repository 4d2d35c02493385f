// Says which copies are absent at some point in the text, and why.
import ./collation { Absence }
import ./losses { Losses }
import ./stretches { Stretches }

pub data Presence { losses: Losses = Losses(), stretches: Stretches = Stretches() }

pub spec fn Presence.is_absent(self, letter: Char) -> Bool {
  @losses.has(letter) or @stretches.is_omitting(letter)
}

// A copy with missing pages is only lost, even in a stretch that it's marked as omitting.
pub fn Presence.absence_of(self, letter: Char) -> Absence? {
  if @losses.has(letter) {
    :lost
  } else if @stretches.is_omitting(letter) {
    :omitting
  } else {
    none
  }
}
