// Decides which notes an edition has.
import ./collation { Collation, Reading }
import ./differences { Entry }
import ./edition { Edition }
import ./locator { Locator, Span }

// A loss has a lender if the base is among the lost, and another copy's words are printed.
pub type Remark = disagreement(List<Entry>) | loss(manuscripts: List<Size>, lender: Size?)

pub data Note { span: Span, remark: Remark }

// A passage as it stands in the edition.
data Site { span: Span, readings: [Reading], lender: Size?, dispute: Dispute? }

data Dispute { span: Span, entries: List<Entry> }

// A note, with the index of the site where it begins.
data PlacedNote { site: Size, note: Note }

// Returns the notes in the order of the text, with a loss before the disagreements inside it.
pub fn gather(collated: Collation, made: Edition, located: Locator) -> List<Note> {
  sites = list_sites(collated, made, located)
  placed = losses(sites, collated.manuscripts.size, made.base) + disagreements(sites)
  placed.sorted_by(each => each.site).map(each => each.note)
}

fn list_sites(collated: Collation, made: Edition, located: Locator) -> List<Site> {
  var sites = List<Site>()
  for index, line in made.lines {
    for at, segment in line.segments {
      (from, to) = (segment.from, segment.to)
      readings = collated.lines[index].passages[at].readings
      dispute = differences.compare(readings, line.tokens[from..to]).map(found => Dispute {
        span: located.span(index, from + found.margins.before, to - found.margins.after),
        entries: found.entries,
      })

      sites.push(Site {
        span: located.span(index, from, to),
        readings,
        lender: made.lender(segment),
        dispute,
      })
    }
  }

  sites
}

fn disagreements(sites: [Site]) -> List<PlacedNote> {
  var placed = List<PlacedNote>()
  for index, site in sites {
    dispute = site.dispute else continue
    if index > 0 and continues_omission(sites[index - 1], dispute) {
      edit span = placed[placed.size - 1].note.span
      span = span.through(dispute.span)
      continue
    }

    note = Note { span: dispute.span, remark: :disagreement(dispute.entries) }
    placed.push(PlacedNote { site: index, note })
  }

  placed
}

// An omission that's marked in pieces, as one of several lines is, takes just one note.
fn continues_omission(previous: Site, dispute: Dispute) -> Bool {
  earlier = previous.dispute else return false
  earlier.span.meets(dispute.span)
    and earlier.entries == dispute.entries
    and dispute.entries.all(entry => entry.variant is :omits | :lost)
}

// Without these notes, a lost copy would seem to agree wherever the others all do.
fn losses(sites: [Site], manuscript_count: Size, base: Size) -> List<PlacedNote> {
  var lost_in = Map<(Size, Size), List<Size>>()  // by the range of sites
  for manuscript in 0..manuscript_count {
    // The base's loss gets a new note whenever the lender changes.
    runs = sites.chunks_by(
      site => (
        site.readings[manuscript] is :lost,
        if manuscript == base { site.lender } else { none },
      )
    )
    var from: Size = 0
    for run in runs {
      if run[0].readings[manuscript] is :lost {
        lost_in.get_or_insert((from, from + run.size), []).push(manuscript)
      }

      from += run.size
    }
  }

  var placed = List<PlacedNote>()
  for (from, to), manuscripts in lost_in {
    var span = sites[from].span
    for site in sites[from + 1..to] { span = span.through(site.span) }
    lender = if manuscripts.has(base) and not span.is_point() { sites[from].lender } else { none }
    placed.push(PlacedNote { site: from, note: Note { span, remark: :loss(manuscripts, lender) } })
  }

  placed
}
