// The notes on where each copy is lost, or omits a stretch.
part of notes

// A loss has a note even where no copy has words, but a stretch doesn't.
spec fn Site.is_owed_note(self, manuscript: Int, why: Absence) -> Bool {
  @lacks(manuscript, why)
    and (why is :lost
      or any reading in @readings { reading is :reads(wording) and wording.value.size > 0 })
}

fn Site.has_text(self) -> Bool {
  @readings.any(reading => reading is :reads(wording) and not wording.value.is_empty())
}

// Whether a copy is absent all through the run and, if it's the base, one lender stands in for it.
spec fn is_absent_in(run: Run, sites: [Site], manuscript: Size, base: Size, why: Absence) -> Bool {
  run.from < run.to <= sites.size and every at in run.from..run.to {
    sites[at].lacks(manuscript, why)
      and (manuscript != base or sites[at].lender == sites[run.from].lender)
  }
}

// Whether a note spans just its run, names only copies that are absent there, and names a lender
// just if the base is one of them and words were borrowed.
spec fn is_true_absence(note: Note, sites: [Site], base: Size) -> Bool {
  :absence(why, manuscripts, lender) = note.remark else return false
  run = note.run
  run.from < run.to <= sites.size
    and locator.is_made_of(note.span, sites[run.from..run.to].map(site => site.span))
    and not manuscripts.is_empty()
    and every manuscript in manuscripts { is_absent_in(run, sites, manuscript, base, why) }
    and lender
      == if manuscripts.has(base) and note.span.from < note.span.to {
        sites[run.from].lender
      } else {
        none
      }
}

spec fn Note.says_absent(self, manuscript: Int, why: Absence) -> Bool {
  @remark is :absence(said, manuscripts, _)
    and said == why
    and any named in manuscripts { named == manuscript }
}

// Without these notes, an absent copy would seem to agree wherever the others all do.
fn absences(sites: [Site], manuscript_count: Size, base: Size, why: Absence) -> List<Note> {
  proved require are_consecutive(sites)
  claim every note in result { is_true_absence(note, sites, base) }
  claim every manuscript in 0..manuscript_count {
    every at, site in sites {
      if site.is_owed_note(manuscript, why) {
        any note in result { note.run.has(at) and note.says_absent(manuscript, why) }
      }
    }
  }

  group_absences(sites, manuscript_count, base, why)
    .entry_list()
    .map(group => absence_note(sites, group.key, group.value, base, why))
}

fn absence_note(sites: [Site], run: Run, manuscripts: [Size], base: Size, why: Absence) -> Note {
  proved require are_consecutive(sites)
  proved require not manuscripts.is_empty()
  proved require every manuscript in manuscripts { is_absent_in(run, sites, manuscript, base, why) }
  claim is_true_absence(result, sites, base)
  claim result.run == run
    and every manuscript in manuscripts { result.says_absent(manuscript, why) }

  span = locator.join(sites[run.from..run.to].map(site => site.span))
  lender = if manuscripts.has(base) and not span.is_point() { sites[run.from].lender } else { none }
  Note { run, span, remark: :absence(why, manuscripts, lender) }
}

spec fn is_listed(absent_in: Map<Run, List<Size>>, manuscript: Size, at: Int) -> Bool {
  any run: Run {
    run.has(at) and absent_in.get(run) is some(manuscripts) and manuscripts.has(manuscript)
  }
}

// Returns the copies that are absent for just the length of each run.
fn group_absences(
  sites: [Site],
  manuscript_count: Size,
  base: Size,
  why: Absence,
) -> Map<Run, List<Size>> {
  claim every run, manuscripts in result {
    not manuscripts.is_empty()
      and every manuscript in manuscripts { is_absent_in(run, sites, manuscript, base, why) }
  }

  claim every manuscript in 0..manuscript_count {
    every at, site in sites {
      if site.is_owed_note(manuscript, why) { is_listed(result, manuscript, at) }
    }
  }

  var absent_in = Map<Run, List<Size>>()
  for manuscript in 0..manuscript_count {
    invariant every done in 0..manuscript {
      every at, site in sites {
        if site.is_owed_note(done, why) { is_listed(absent_in, done, at) }
      }
    }

    spec before = absent_in
    runs = absent_runs(sites, manuscript, base, why)
    for index, run in runs {
      invariant every kept: Run {
        if before.get(kept) is some(had) {
          absent_in.get(kept) is some(now) and every other in had { now.has(other) }
        }
      }

      invariant every done in runs[..index] {
        absent_in.get(done) is some(now) and now.has(manuscript)
      }

      absent_in.get_or_insert(run, []).push(manuscript)
    }
  }

  absent_in
}

// The base's absence starts a new run whenever the lender changes.
fn absent_runs(sites: [Site], manuscript: Size, base: Size, why: Absence) -> List<Run> {
  claim every run in result { is_absent_in(run, sites, manuscript, base, why) }
  claim every at, site in sites {
    if site.is_owed_note(manuscript, why) {
      any run in result { run.has(at) }
    }
  }

  var runs = List<Run>(), is_unbroken = false
  for at, site in sites {
    invariant if is_unbroken {
      runs.last() is some(last) and every passed in last.from..at {
        sites[passed].lacks(manuscript, why)
          and (manuscript != base or sites[passed].lender == sites[last.from].lender)
      }
    }

    if site.readings[manuscript] != :absent(why) {
      is_unbroken = false
      continue
    }

    if is_unbroken and manuscript == base and site.lender != sites[at - 1].lender {
      is_unbroken = false
    }

    if why is :omitting and not site.has_text() { continue }
    if is_unbroken {
      runs[runs.size - 1].to = at + 1
    } else {
      runs.push(Run { from: at, to: at + 1 })
    }

    is_unbroken = true
  }

  runs
}

proof fn absence_is_true(note: Note, sites: [Site], base: Size, located: Locator) {
  require every site in sites { site.is_true(base, located) }
  require is_true_absence(note, sites, base)
  claim note.is_true(sites, base, located)

  locator.holds_its_parts(
    note.span,
    sites[note.run.from..note.run.to].map(site => site.span),
    located,
  )
}
