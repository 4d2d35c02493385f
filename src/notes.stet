// Decides which notes an edition has.
part absences, disagreements, extracts, sites

import ./collation { Absence, Collation, Passage, Reading, passages_of }
import ./differences { Entry, Variant }
import ./edition { Edition }
import ./line_range { LineRange }
import ./locator { Locator, Span }
import ./tokens { Token }

// An absence has a lender if the base is among the absent, and another copy's words are printed.
pub type Remark =
  | disagreement(List<Entry>)
  | absence(why: Absence, manuscripts: List<Size>, lender: Size?)

// Some neighboring passages. `from` and `to` count those of the whole text.
pub data Run { from: Size, to: Size }

pub data Note { run: Run, span: Span, remark: Remark }

spec fn Run.has(self, at: Int) -> Bool { @from <= at < @to }

spec fn Note.lists(self, manuscript: Int) -> Bool {
  @remark is :disagreement(entries) and names(entries, manuscript)
}

// Whether a note's span is on the lines that it gives, and has no token of a passage outside its
// run.
spec fn Note.is_in_place(self, sites: [Site], located: Locator) -> Bool {
  @run.from < @run.to <= sites.size
    and located.has(@span)
    and sites[@run.from].span.from <= @span.from
    and @span.to <= sites[@run.to - 1].span.to
}

// Whether what a note says, or implies by leaving a copy out, is true of one of its passages.
spec fn Note.is_true_of(self, site: Site, base: Size, text: [Token]) -> Bool {
  match @remark {
    :disagreement(entries) => {
      every manuscript in 0..site.readings.size {
        site.agrees(manuscript, text) != @lists(manuscript)
      }
        and every entry in entries {
          every manuscript in entry.manuscripts {
            site.is_restored_by(manuscript, entry.variant, @span, text)
          }
        }
    }
    :absence(why, manuscripts, lender) => {
      is_borrowed = manuscripts.has(base) and @span.from < @span.to
      @span.from <= site.span.from
        and site.span.to <= @span.to
        and every manuscript in manuscripts { site.lacks(manuscript, why) }
        and lender == if is_borrowed { site.lender } else { none }
    }
  }
}

spec fn Note.is_true(self, sites: [Site], base: Size, located: Locator) -> Bool {
  @is_in_place(sites, located)
    and every at in @run.from..@run.to { @is_true_of(sites[at], base, located.tokens) }
}

// Returns the notes in the order of the text. Of those that begin together, losses come first, then
// stretches, then disagreements.
fn gather(sites: [Site], manuscript_count: Size, base: Size, located: Locator) -> List<Note> {
  proved require are_consecutive(sites)
  proved require every site in sites {
    site.readings.size == manuscript_count and site.is_true(base, located)
  }

  // No note says anything false. In particular, a lost copy is never said to omit.
  claim every note in result { note.is_true(sites, base, located) }

  // Silence means agreement, so a copy that differs, is lost or omits a stretch is always named.
  claim every at, site in sites {
    every manuscript in 0..manuscript_count {
      if site.lacks(manuscript, :lost) {
        any note in result { note.run.has(at) and note.says_absent(manuscript, :lost) }
      }
    }
  }

  claim every at, site in sites {
    every manuscript in 0..manuscript_count {
      if site.is_owed_note(manuscript, :omitting) {
        any note in result { note.run.has(at) and note.says_absent(manuscript, :omitting) }
      }
    }
  }

  claim every at, site in sites {
    every manuscript in 0..manuscript_count {
      if site.differs(manuscript, located.tokens) {
        any note in result { note.run.has(at) and note.lists(manuscript) }
      }
    }
  }

  // A reader can look a note up by its line number.
  claim every at in 1..result.size { result[at - 1].span.first_line <= result[at].span.first_line }
  claim every at in 1..result.size {
    result[at - 1].span.first_line < result[at].span.first_line
      or result[at - 1].run.from <= result[at].run.from
  }

  on_losses = absences(sites, manuscript_count, base, :lost)
  on_stretches = absences(sites, manuscript_count, base, :omitting)
  on_disagreements = disagreements(sites)
  prove every note in on_losses { note.is_true(sites, base, located) } by {
    absence_is_true(note, sites, base, located)
  }

  prove every note in on_stretches { note.is_true(sites, base, located) } by {
    absence_is_true(note, sites, base, located)
  }

  prove every note in on_disagreements { note.is_true(sites, base, located) } by {
    disagreement_is_true(note, sites, base, located)
  }

  spec unsorted_stretches = on_stretches
  notes = (on_losses + on_stretches + on_disagreements).sorted_by(
    note => (note.span.first_line, note.run.from)
  )

  // Each stretch and each dispute still has its note after the sort.
  prove every note in unsorted_stretches { notes.has(note) }
  prove every at, site in sites {
    if site.dispute is not none {
      any note in notes { note.run.has(at) and note.remark is :disagreement(_) }
    }
  }

  notes
}
