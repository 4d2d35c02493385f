// Decides which notes an edition has.
part losses

import ./collation { Collation, Reading }
import ./differences { Entry }
import ./edition { Edition }
import ./locator { Locator, Span }

// A loss has a lender if the base is among the lost, and another copy's words are printed.
pub type Remark = disagreement(List<Entry>) | loss(manuscripts: List<Size>, lender: Size?)

// Some neighboring passages. `from` and `to` count those of the whole text.
pub data Run { from: Size, to: Size }

pub data Note { run: Run, span: Span, remark: Remark }

// A passage as it stands in the edition.
data Site { span: Span, readings: [Reading], lender: Size?, dispute: Dispute? }

data Dispute { span: Span, entries: List<Entry> }

spec fn Run.has(self, at: Int) -> Bool { @from <= at < @to }

spec fn Site.is_lost(self, manuscript: Int) -> Bool { @readings.get(manuscript) is some(:lost) }

// Returns the notes in the order of the text, with a loss before the disagreements inside it.
pub fn gather(collated: Collation, made: Edition, located: Locator) -> List<Note> {
  sites = list_sites(collated, made, located)
  notes = losses(sites, collated.manuscripts.size, made.base) + disagreements(sites)
  notes.sorted_by(note => note.run.from)
}

fn list_sites(collated: Collation, made: Edition, located: Locator) -> List<Site> {
  var sites = List<Site>()
  for index, line in made.lines {
    for at, segment in line.segments {
      (from, to) = (segment.from, segment.to)
      readings = collated.lines[index].passages[at].readings
      dispute = differences.compare(readings, line.tokens[from..to]).map(found => Dispute {
        span: located.span(index, from + found.margins.before, to - found.margins.after),
        entries: found.entries,
      })

      sites.push(Site {
        span: located.span(index, from, to),
        readings,
        lender: made.lender(segment),
        dispute,
      })
    }
  }

  sites
}

fn disagreements(sites: [Site]) -> List<Note> {
  var notes = List<Note>()
  for index, site in sites {
    dispute = site.dispute else continue
    if index > 0 and continues_omission(sites[index - 1], dispute) {
      edit note = notes[notes.size - 1]
      note.run.to = index + 1
      note.span = note.span.through(dispute.span)
      continue
    }

    run = Run { from: index, to: index + 1 }
    notes.push(Note { run, span: dispute.span, remark: :disagreement(dispute.entries) })
  }

  notes
}

// An omission that's marked in pieces, as one of several lines is, takes just one note.
fn continues_omission(previous: Site, dispute: Dispute) -> Bool {
  earlier = previous.dispute else return false
  earlier.span.meets(dispute.span)
    and earlier.entries == dispute.entries
    and dispute.entries.all(entry => entry.variant is :omits | :lost)
}
