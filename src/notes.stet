// Decides which notes an edition has.
part disagreements, losses, sites

import ./collation { Collation, Passage, Reading, passages_of }
import ./differences { Entry, Variant }
import ./edition { Edition }
import ./locator { Locator, Span }
import ./tokens { Token }

// A loss has a lender if the base is among the lost, and another copy's words are printed.
pub type Remark = disagreement(List<Entry>) | loss(manuscripts: List<Size>, lender: Size?)

// Some neighboring passages. `from` and `to` count those of the whole text.
pub data Run { from: Size, to: Size }

pub data Note { run: Run, span: Span, remark: Remark }

spec fn Run.has(self, at: Int) -> Bool { @from <= at < @to }

// Returns the notes in the order of the text, with a loss before the disagreements inside it.
pub fn gather(collated: Collation, made: Edition, located: Locator) -> List<Note> {
  proved require made.is_of(collated) and located.is_of(made)

  sites = list_sites(collated, made, located)
  notes = losses(sites, collated.manuscripts.size, made.base) + disagreements(sites)
  notes.sorted_by(note => note.run.from)
}
