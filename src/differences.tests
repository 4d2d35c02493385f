// Compares the copies with the first. A ? is one that's lost.
fn compared(wordings: [Str]) -> Difference? {
  readings = wordings.map(wording => if wording == "?" {
    Reading.absent(:lost)
  } else {
    Reading.reads(Frozen.of(tokens.split(wording)))
  })

  compare(readings, tokens.split(wordings[0]))
}

fn margins_of(wordings: [Str]) -> (Size, Size)? {
  compared(wordings).map(found => (found.margins.before, found.margins.after))
}

test "a lost copy makes no disagreement" { expect compared(["the sea", "?", "the sea"]) is none }

test "copies that say the same are listed together, and lost ones apart from those that omit" {
  expect compared(["red", "old", "", "?", "red", "old"])?.entries == [
    Entry { variant: :reads(tokens.split("old")), manuscripts: [1, 5] },
    Entry { variant: :reads_nothing, manuscripts: [2] },
    Entry { variant: :absent(:lost), manuscripts: [3] },
  ]
}

test "words that all the survivors share are left out" {
  expect margins_of(["the great red city,", "the great old city,", "?"]) == (2, 2)
  expect margins_of(["the red city", "the old city", "a red city"]) == (0, 1)
}

test "a doubled word isn't counted in both margins" {
  expect margins_of(["far", "far far"]) == (1, 0)
  expect margins_of(["far far", "far"]) == (1, 0)
}

test "a difference in punctuation keeps a word" {
  expect margins_of(["we sailed,", each("we sailed.", "we sailed")]) == (1, 0)
  expect margins_of(["Go home", "“Go home"]) == (0, 1)
}

test "a difference in spacing alone can be seen" {
  expect margins_of(["we sailed — then home", "we sailed— then home", "we sailed away"]) == (1, 0)
}
