// Gathers what's read from the markup into passages and lines.
import ./closing_up
import ./clusters { Piece }
import ./collation { Absence, Collation, Line, Manuscript, Passage, Reading, has_readings_for }
import ./marks { Mark }
import ./presence { Presence }
import ./tokens { Token }

pub type Collator {
  pub readonly collation: Collation = Collation(),
  pub readonly presence: Presence = Presence {},
  pub readonly passages: List<Passage> = [],  // those of the current line
  common: List<Token> = [],  // what the copies that are present read since the last passage
  starts_paragraph: Bool = false,
}
  claim has_readings_for(@passages, @collation.manuscripts.size)

pub fn Collator.new() -> Collator { Collator {} }

pub fn Collator.add_manuscript(edit self, take manuscript: Manuscript) {
  proved require @collation.lines.is_empty() and @passages.is_empty()

  @collation.add_manuscript(manuscript)
}

pub fn Collator.absences(self) -> List<Absence?> {
  @collation.manuscripts.map(manuscript => @presence.absence_of(manuscript.letter))
}

pub fn Collator.is_all_absent(self) -> Bool {
  @collation.manuscripts.all(manuscript => @presence.absence_of(manuscript.letter) is not none)
}

pub fn Collator.is_all_lost(self) -> Bool {
  @presence.losses.count() == @collation.manuscripts.size
}

// Fails with a losses.Mistake or a stretches.Mistake.
pub fn Collator.follow(edit self, mark: Mark) {
  @end_common_passage()
  match mark.keyword {
    :lost => for letter in mark.letters { @presence.losses.lose(letter) }
    :resumes => for letter in mark.letters { @resume(letter) }
    :omits => for letter in mark.letters { @presence.stretches.omit(letter, mark.start) }
    :rejoins => for letter in mark.letters { @presence.stretches.rejoin(letter) }
    :only => @presence.stretches.begin_only(mark.letters, mark.start)
    :end => @presence.stretches.end_only()
  }
}

fn Collator.resume(edit self, letter: Char) {
  // The missing pages may have held words that no other copy has, so they get a passage.
  if @presence.losses.is_unshown(letter) or @is_all_lost() { @add_common_passage() }
  @presence.losses.resume(letter)
}

// Adds words that every copy that's present has.
pub fn Collator.add_common(edit self, take wording: List<Token>) { @common.append(wording) }

// Whether a piece has a wording for just the copies that are neither lost nor omitting.
pub spec fn fits(piece: Piece, manuscripts: [Manuscript], presence: Presence) -> Bool {
  :place(wordings) = piece else return true
  wordings.size == manuscripts.size and every at, manuscript in manuscripts {
    (wordings[at] is none) == presence.is_absent(manuscript.letter)
  }
}

// Adds a cluster that has a place.
pub fn Collator.add_place(edit self, pieces: [Piece]) {
  proved require any piece in pieces { piece is :place(_) }
  proved require every piece in pieces { fits(piece, @collation.manuscripts, @presence) }

  @end_common_passage()
  @add_passage(readings_of(pieces, @absences()))
}

// Returns each manuscript's reading of a cluster.
fn readings_of(pieces: [Piece], absences: [Absence?]) -> List<Reading> {
  proved require every manuscript, absence in absences {
    (absence is not none) == clusters.is_absent(pieces, manuscript)
  }

  claim result.size == absences.size
  claim every manuscript, reading in result { reading.absence() == absences[manuscript] }

  texts = List.filled_by(absences.size, manuscript => clusters.text_of(pieces, manuscript))
  var by_text = Map<Text, Frozen<List<Token>>>()
  List.filled_by(absences.size, manuscript => {
    if absences[manuscript] is some(why) { return Reading.absent(why) }
    text = texts[manuscript] else panic("a copy that's present has a wording at each place")
    wording = by_text.get_or_insert_by(text, () => {
      Frozen.of(closing_up.split_over_omissions(text, pieces, texts))
    })

    Reading.reads(wording)
  })
}

fn Collator.end_common_passage(edit self) {
  if not @common.is_empty() { @add_common_passage() }
}

fn Collator.add_common_passage(edit self) {
  wording = Frozen.of(replace(edit @common, []))
  readings = @absences()
    .map(absence => if absence is some(why) { Reading.absent(why) } else { Reading.reads(wording) })
  @add_passage(readings)
}

fn Collator.add_passage(edit self, take readings: List<Reading>) {
  proved require readings.size == @collation.manuscripts.size

  // A passage shows a copy as lost just where the editor has marked it so.
  proved require every at, manuscript in @collation.manuscripts {
    (readings[at] is :absent(:lost)) == @presence.losses.has(manuscript.letter)
  }

  // It shows a copy as omitting wherever a stretch says so, except where that copy is lost.
  proved require every at, manuscript in @collation.manuscripts {
    (readings[at] is :absent(:omitting))
      == (@presence.stretches.is_omitting(manuscript.letter)
        and not @presence.losses.has(manuscript.letter))
  }

  @passages.push(Passage { readings })
  @presence.losses.set_all_shown()
}

// Returns the last tokens that a present copy has on this line, from after any loss.
pub fn Collator.last_tokens(self, manuscript: Size, most: Int) -> List<Token> {
  var backward = @common.last_items(most).reversed()
  for passage in reverse @passages {
    reading = passage.readings[manuscript]
    if backward.size == most or reading is :absent(:lost) { break }
    if reading is :reads(wording) {
      backward.append(wording.value.last_items(most - backward.size).reversed())
    }
  }

  backward.reversed()
}

// A line that has no passage is left out.
pub fn Collator.end_line(edit self) {
  claim @passages.is_empty()

  @end_common_passage()
  if @passages.is_empty() { return }
  passages = replace(edit @passages, [])
  @collation.add_line(Line { starts_paragraph: @starts_paragraph, passages })
  @starts_paragraph = false
}

pub fn Collator.end_paragraph(edit self) { @starts_paragraph = true }

pub fn Collator.finish(take self) -> Collation {
  // A copy that breaks off after the last word still ends in a gap.
  if not @presence.losses.are_all_shown() {
    @add_common_passage()
    @collation.extend_last_line(@passages)
  }

  take @collation
}
