// Works out how the copies differ from an edition's words in one passage.
import ./collation { Absence, Reading }
import ./tokens { Token }

// What a copy has in place of the disputed words. One that reads nothing is present, and omits just
// those words.
pub type Variant = absent(Absence) | reads_nothing | reads(List<Token>)

pub data Entry { variant: Variant, manuscripts: List<Size> }

// How many tokens at each end of a passage aren't in dispute.
pub data Margins { before: Size, after: Size }

// A manuscript that's in no entry agrees with the edition.
pub data Difference { margins: Margins, entries: List<Entry> }

spec fn agrees(reading: Reading, printed: [Token]) -> Bool {
  reading is :reads(wording) and wording.value == printed
}

// Whether a reader who puts the variant between the margins gets what the copy really says.
spec fn is_true_of(variant: Variant, reading: Reading, printed: [Token], margins: Margins) -> Bool {
  if margins.before + margins.after > printed.size { return false }
  :reads(wording) = reading else return variant is :absent(why) and reading == :absent(why)
  before = printed[..margins.before]
  after = printed[printed.size - margins.after..]
  match variant {
    :absent(_) => false
    :reads_nothing => wording.value == before + after
    :reads(words) => wording.value == before + words + after
  }
}

spec fn shares(wording: [Token], printed: [Token], margins: Margins) -> Bool {
  margins.before + margins.after <= min(wording.size, printed.size)
    and wording[..margins.before] == printed[..margins.before]
    and wording[wording.size - margins.after..] == printed[printed.size - margins.after..]
}

// Returns none if every copy that's present agrees with the printed words.
pub fn compare(readings: [Reading], printed: [Token]) -> Difference? {
  claim (result is none)
    == every reading in readings { reading is :absent(_) or agrees(reading, printed) }

  // Silence means agreement, so every other copy is listed, and that includes the absent ones.
  claim if result is some(found) {
    every manuscript, reading in readings {
      agrees(reading, printed) != any entry in found.entries { entry.manuscripts.has(manuscript) }
    }
  }

  // Nothing false is said of a copy. In particular, one that's lost is never said to omit.
  claim if result is some(found) {
    every entry in found.entries {
      every manuscript in entry.manuscripts {
        manuscript < readings.size
          and is_true_of(entry.variant, readings[manuscript], printed, found.margins)
      }
    }
  }

  if readings.all(reading => reading is :absent(_) or has_wording(reading, printed)) { return none }
  margins = widen_to_words(readings, printed, common_margins(readings, printed))
  Difference { margins, entries: group(readings, printed, margins) }
}

fn has_wording(reading: Reading, printed: [Token]) -> Bool {
  reading is :reads(wording) and wording.value == printed
}

fn Margins.inside(self, wording: [Token]) -> [Token] { wording[@before..wording.size - @after] }

// Finds the tokens with which all the copies that are present begin and end.
fn common_margins(readings: [Reading], printed: [Token]) -> Margins {
  claim result.before + result.after <= printed.size
  claim every reading in readings {
    if reading is :reads(wording) { shares(wording.value, printed, result) }
  }

  var before = printed.size, after = printed.size, shortest = printed.size
  for at, reading in readings {
    invariant every earlier in readings[..at] {
      if earlier is :reads(seen) {
        shortest <= seen.value.size
          and seen.value[..before] == printed[..before]
          and seen.value[seen.value.size - after..] == printed[printed.size - after..]
      }
    }

    :reads(wording) = reading else continue
    before = min(before, common_prefix(wording.value, printed))
    after = min(after, common_suffix(wording.value, printed))
    shortest = min(shortest, wording.value.size)
  }

  Margins { before, after: min(after, shortest - before) }
}

fn common_prefix(a: [Token], b: [Token]) -> Size {
  claim result <= min(a.size, b.size) and a[..result] == b[..result]

  var size = 0
  while size < min(a.size, b.size) and a[size] == b[size] { size += 1 }
  size
}

fn common_suffix(a: [Token], b: [Token]) -> Size {
  claim result <= min(a.size, b.size) and a[a.size - result..] == b[b.size - result..]

  var size = 0
  while size < min(a.size, b.size) and a[a.size - 1 - size] == b[b.size - 1 - size] { size += 1 }
  size
}

// Punctuation at the edge of a note is hard to read, and doesn't show how it's spaced. So the note
// takes in the word beyond it, if the passage has one.
fn widen_to_words(readings: [Reading], printed: [Token], margins: Margins) -> Margins {
  claim result.before <= margins.before and result.after <= margins.after

  previous_word = printed[..margins.before].find_last_where(token => token.is_word())
  next_word = printed.last_items(margins.after).find_where(token => token.is_word())
  var widened = margins
  for reading in readings {
    :reads(wording) = reading else continue
    disputed = margins.inside(wording.value)
    if disputed.first() is some(first) and not first.is_word() and previous_word is some(at) {
      widened.before = at
    }

    if disputed.last() is some(last) and not last.is_word() and next_word is some(at) {
      widened.after = margins.after - at - 1
    }
  }

  widened
}

fn variant_of(reading: Reading, margins: Margins) -> Variant {
  match reading {
    :absent(why) => :absent(why)
    :reads(wording) => {
      disputed = margins.inside(wording.value)
      if disputed.is_empty() { :reads_nothing } else { :reads(copy disputed) }
    }
  }
}

fn group(readings: [Reading], printed: [Token], margins: Margins) -> List<Entry> {
  var entries = List<Entry>()
  for manuscript, reading in readings {
    if has_wording(reading, printed) { continue }
    variant = variant_of(reading, margins)
    if entries.find_where(entry => entry.variant == variant) is some(at) {
      entries[at].manuscripts.push(manuscript)
    } else {
      entries.push(Entry { variant, manuscripts: [manuscript] })
    }
  }

  entries
}
