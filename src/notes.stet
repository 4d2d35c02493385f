// Decides which notes an edition has.
part disagreements, losses

import ./collation { Collation, Reading }
import ./differences { Entry }
import ./edition { Edition }
import ./locator { Locator, Span }

// A loss has a lender if the base is among the lost, and another copy's words are printed.
pub type Remark = disagreement(List<Entry>) | loss(manuscripts: List<Size>, lender: Size?)

// Some neighboring passages. `from` and `to` count those of the whole text.
pub data Run { from: Size, to: Size }

pub data Note { run: Run, span: Span, remark: Remark }

// A passage as it stands in the edition.
data Site { span: Span, readings: [Reading], lender: Size?, dispute: Dispute? }

data Dispute { span: Span, entries: List<Entry> }

spec fn Run.has(self, at: Int) -> Bool { @from <= at < @to }

spec fn Site.is_lost(self, manuscript: Int) -> Bool { @readings.get(manuscript) is some(:lost) }

// Returns the notes in the order of the text, with a loss before the disagreements inside it.
pub fn gather(collated: Collation, made: Edition, located: Locator) -> List<Note> {
  sites = list_sites(collated, made, located)
  notes = losses(sites, collated.manuscripts.size, made.base) + disagreements(sites)
  notes.sorted_by(note => note.run.from)
}

fn list_sites(collated: Collation, made: Edition, located: Locator) -> List<Site> {
  var sites = List<Site>()
  for index, line in made.lines {
    for at, segment in line.segments {
      (from, to) = (segment.from, segment.to)
      readings = collated.lines[index].passages[at].readings
      dispute = differences.compare(readings, line.tokens[from..to]).map(found => Dispute {
        span: located.span(index, from + found.margins.before, to - found.margins.after),
        entries: found.entries,
      })

      sites.push(Site {
        span: located.span(index, from, to),
        readings,
        lender: made.lender(segment),
        dispute,
      })
    }
  }

  sites
}
