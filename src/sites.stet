// Finds where each passage stands in the edition, and what's disputed in it.
part of notes

// A passage as it stands in the edition.
data Site { span: Span, readings: [Reading], lender: Size?, dispute: Dispute? }

data Dispute { span: Span, entries: List<Entry> }

spec fn Site.is_absent(self, manuscript: Int) -> Bool {
  @readings.get(manuscript) is some(:absent(_))
}

spec fn Site.lacks(self, manuscript: Int, why: Absence) -> Bool {
  @readings.get(manuscript) is some(:absent(actual)) and actual == why
}

// The tokens in dispute, or the whole passage if there's no dispute.
spec fn Site.disputed(self) -> Span { @dispute?.span else @span }

// Here and below, `text` is the tokens of the whole edition.
spec fn Site.agrees(self, manuscript: Int, text: [Token]) -> Bool {
  @span.to <= text.size
    and @readings.get(manuscript) is some(:reads(wording))
    and wording.value == text[@span.from..@span.to]
}

spec fn Site.differs(self, manuscript: Int, text: [Token]) -> Bool {
  not (@is_absent(manuscript) or @agrees(manuscript, text))
}

// Whether a reader gets the copy's own passage by putting the variant in place of as much of the
// span as lies in it.
spec fn Site.is_restored_by(
  self,
  manuscript: Int,
  variant: Variant,
  span: Span,
  text: [Token],
) -> Bool {
  from = max(span.from, @span.from)
  to = min(span.to, @span.to)
  if from > to or @span.to > text.size { return false }
  reading = @readings.get(manuscript) else return false
  :reads(wording) = reading else return variant is :absent(why) and @lacks(manuscript, why)
  match variant {
    :absent(_) => false
    :reads_nothing => wording.value == text[@span.from..from] + text[to..@span.to]
    :reads(words) => wording.value == text[@span.from..from] + words + text[to..@span.to]
  }
}

spec fn names(entries: [Entry], manuscript: Int) -> Bool {
  any entry in entries {
    any named in entry.manuscripts { named == manuscript }
  }
}

spec fn Site.has_true_dispute(self, text: [Token]) -> Bool {
  dispute = @dispute else return every manuscript in 0..@readings.size {
    @is_absent(manuscript) or @agrees(manuscript, text)
  }

  @span.from <= dispute.span.from
    and dispute.span.to <= @span.to
    and any manuscript in 0..@readings.size { @differs(manuscript, text) }
    and every manuscript in 0..@readings.size {
      @agrees(manuscript, text) != names(dispute.entries, manuscript)
    }
    and every entry in dispute.entries {
      every manuscript in entry.manuscripts {
        @is_restored_by(manuscript, entry.variant, dispute.span, text)
      }
    }
}

spec fn Site.has_true_lender(self, base: Size, text: [Token]) -> Bool {
  if @lender is some(lender) { return @is_absent(base) and @agrees(lender, text) }
  @agrees(base, text) or every reading in @readings { reading is :absent(_) }
}

// Whether anything that's printed for it is some copy's words, or the gap where they're all lost.
spec fn Site.invents_nothing(self) -> Bool {
  @span.from == @span.to
    or any reading in @readings { reading is :reads(wording) and wording.value.size > 0 }
    or every reading in @readings { reading is :absent(:lost) }
}

spec fn Site.is_true(self, base: Size, located: Locator) -> Bool {
  located.has(@span)
    and located.has(@disputed())
    and @invents_nothing()
    and @has_true_lender(base, located.tokens)
    and @has_true_dispute(located.tokens)
}

spec fn are_consecutive(sites: [Site]) -> Bool {
  every at, site in sites {
    site.span.from == if at == 0 { 0 } else { sites[at - 1].span.to }
  }
}

spec fn stand_for(sites: [Site], passages: [Passage]) -> Bool {
  sites.size == passages.size and every at, site in sites { site.readings == passages[at].readings }
}

fn list_sites(collated: Collation, made: Edition, located: Locator) -> List<Site> {
  proved require made.is_of(collated) and located.is_of(made)
  claim stand_for(result, passages_of(collated.lines))
  claim are_consecutive(result) and (result.last()?.span.to else 0) == located.tokens.size
  claim every site in result {
    site.readings.size == collated.manuscripts.size and site.is_true(made.base, located)
  }

  var sites = List<Site>()
  for index, line in collated.lines {
    invariant (sites.last()?.span.to else 0) == located.line_start(index)

    for at in 0..line.passages.size { sites.push(site_at(collated, made, located, index, at)) }
  }

  sites
}

// `index` counts lines, and `at` the passages of that line.
fn site_at(collated: Collation, made: Edition, located: Locator, index: Size, at: Size) -> Site {
  proved require made.is_of(collated) and located.is_of(made)
  proved require index < collated.lines.size and at < collated.lines[index].passages.size
  claim result.readings == collated.lines[index].passages[at].readings
  claim result.span.from == located.line_start(index) + made.lines[index].segments[at].from
  claim result.span.to == located.line_start(index) + made.lines[index].segments[at].to
  claim result.is_true(made.base, located)

  line = made.lines[index]
  segment = line.segments[at]
  (from, to) = (segment.from, segment.to)
  span = located.span(index, from, to)
  readings = collated.lines[index].passages[at].readings
  dispute = differences.compare(readings, line.tokens[from..to]).map(found => Dispute {
    span: located.span(index, from + found.margins.before, to - found.margins.after),
    entries: found.entries,
  })

  Site { span, readings, lender: segment.lender(made.base), dispute }
}
