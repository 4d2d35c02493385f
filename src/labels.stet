// Decides which of a place's readings each copy has.
import ./presence { Presence }

// What stands before a reading's colon: some copies' letters, or * for all the others that are
// present.
pub type Label = named(List<Char>) | others

pub type Mistake =
  | no_reading(Char)
  | two_readings(Char)
  | reading_while_lost(Char)
  | reading_while_omitting(Char)
  | unused_reading
  | others_are_omitting

pub fn Mistake.message(self) -> Text {
  match self {
    :no_reading(letter) =>
      "{letter} has no reading here; if it omits these words, add \"| {letter}:\""
    :two_readings(letter) => "{letter} has more than one reading here"
    :reading_while_lost(letter) =>
      "{letter} is lost here, so it can neither have words nor omit them"
    :reading_while_omitting(letter) => "{letter} omits this whole stretch, so a place can't name it"
    :unused_reading => "no surviving copy is left to have the * reading"
    :others_are_omitting => "no copy that has this stretch is left to have the * reading"
  }
}

spec fn is_named(labels: [Label], letter: Char) -> Bool {
  any label in labels { label is :named(letters) and letters.has(letter) }
}

// Whether the editor gave the reading at this position to the copy, supposing it's present.
spec fn gives(labels: [Label], at: Int, letter: Char) -> Bool {
  label = labels.get(at) else return false
  match label {
    :named(letters) => letters.has(letter)
    :others => not is_named(labels, letter)
  }
}

spec fn gives_only(labels: [Label], at: Int, letter: Char) -> Bool {
  gives(labels, at, letter)
    and every other in 0..labels.size { other == at or not gives(labels, other, letter) }
}

spec fn is_accounted_for(labels: [Label], letter: Char, is_absent: Bool) -> Bool {
  if is_absent { return not is_named(labels, letter) }
  any at in 0..labels.size { gives_only(labels, at, letter) }
}

spec fn is_well_marked(labels: [Label], letters: [Char], presence: Presence) -> Bool {
  every letter in letters { is_accounted_for(labels, letter, presence.is_absent(letter)) }
    and every at in 0..labels.size {
      any letter in letters { not presence.is_absent(letter) and gives(labels, at, letter) }
    }
}

fn Label.names(self, letter: Char) -> Bool { self is :named(letters) and letters.has(letter) }

fn find_reading(labels: [Label], letter: Char) -> Size {
  claim if succeeds { gives_only(labels, result, letter) }
  claim if fails {
    every at in 0..labels.size { not gives_only(labels, at, letter) }
  }

  has_own = labels.any(label => label.names(letter))
  var found: Size? = none
  for at, label in labels {
    invariant if found is some(earlier) { earlier < at }
    invariant every earlier in 0..at { gives(labels, earlier, letter) == (found == earlier) }

    if label.names(letter) or (label is :others and not has_own) {
      if found is not none { fail Mistake.two_readings(letter) }
      found = at
    }
  }

  found else fail Mistake.no_reading(letter)
}

// Returns the position of each copy's reading among the labels, or none for a copy that's lost or
// is omitting the stretch.
pub fn assign(labels: [Label], letters: [Char], presence: Presence) -> List<Size?> {
  claim succeeds == is_well_marked(labels, letters, presence)
  claim if succeeds { result.size == letters.size }

  // A lost or omitting copy has no reading, not even by *.
  claim if succeeds {
    every i, letter in letters { (result[i] is none) == presence.is_absent(letter) }
  }

  // Any other copy has the one reading that the editor gave it.
  claim if succeeds {
    every i, letter in letters {
      if result[i] is some(at) { gives_only(labels, at, letter) }
    }
  }

  // No reading that she typed is dropped.
  claim if succeeds {
    every at in 0..labels.size { result.has(at) }
  }

  var positions = List<Size?>()
  for letter in letters {
    match presence.absence_of(letter) {
      none => positions.push(find_reading(labels, letter))
      some(_) if not labels.any(label => label.names(letter)) => positions.push(none)
      some(:lost) => fail Mistake.reading_while_lost(letter)
      some(:omitting) => fail Mistake.reading_while_omitting(letter)
    }
  }

  for at in 0..labels.size {
    if not positions.has(at) {
      is_in_stretch = letters.any(letter => presence.stretches.is_omitting(letter))
      fail if is_in_stretch { Mistake.others_are_omitting } else { Mistake.unused_reading }
    }
  }

  positions
}
