// The notes on where each copy is lost.
part of notes

// Whether a copy is lost all through the run and, if it's the base, one lender stands in for it.
spec fn is_lost_in(run: Run, sites: [Site], manuscript: Size, base: Size) -> Bool {
  run.from < run.to <= sites.size and every at in run.from..run.to {
    sites[at].is_lost(manuscript)
      and (manuscript != base or sites[at].lender == sites[run.from].lender)
  }
}

// Whether a note spans just its run, names only copies that are lost there, and names a lender just
// if the base is one of them and words were borrowed.
spec fn is_true_loss(note: Note, sites: [Site], base: Size) -> Bool {
  :loss(manuscripts, lender) = note.remark else return false
  run = note.run
  run.from < run.to <= sites.size
    and locator.is_made_of(note.span, sites[run.from..run.to].map(site => site.span))
    and not manuscripts.is_empty()
    and every manuscript in manuscripts { is_lost_in(run, sites, manuscript, base) }
    and lender
      == if manuscripts.has(base) and note.span.from < note.span.to {
        sites[run.from].lender
      } else {
        none
      }
}

spec fn Note.says_lost(self, manuscript: Int) -> Bool {
  @remark is :loss(manuscripts, _) and any named in manuscripts { named == manuscript }
}

// Without these notes, a lost copy would seem to agree wherever the others all do.
fn losses(sites: [Site], manuscript_count: Size, base: Size) -> List<Note> {
  proved require are_consecutive(sites)
  claim every note in result { is_true_loss(note, sites, base) }
  claim every manuscript in 0..manuscript_count {
    every at, site in sites {
      if site.is_lost(manuscript) {
        any note in result { note.run.has(at) and note.says_lost(manuscript) }
      }
    }
  }

  group_losses(sites, manuscript_count, base)
    .entry_list()
    .map(loss => loss_note(sites, loss.key, loss.value, base))
}

fn loss_note(sites: [Site], run: Run, manuscripts: [Size], base: Size) -> Note {
  proved require are_consecutive(sites)
  proved require not manuscripts.is_empty()
  proved require every manuscript in manuscripts { is_lost_in(run, sites, manuscript, base) }
  claim is_true_loss(result, sites, base)
  claim result.run == run and every manuscript in manuscripts { result.says_lost(manuscript) }

  span = locator.join(sites[run.from..run.to].map(site => site.span))
  lender = if manuscripts.has(base) and not span.is_point() { sites[run.from].lender } else { none }
  Note { run, span, remark: :loss(manuscripts, lender) }
}

spec fn is_listed(lost_in: Map<Run, List<Size>>, manuscript: Size, at: Int) -> Bool {
  any run: Run {
    run.has(at) and lost_in.get(run) is some(manuscripts) and manuscripts.has(manuscript)
  }
}

// Returns the copies that are lost for just the length of each run.
fn group_losses(sites: [Site], manuscript_count: Size, base: Size) -> Map<Run, List<Size>> {
  claim every run, manuscripts in result {
    not manuscripts.is_empty()
      and every manuscript in manuscripts { is_lost_in(run, sites, manuscript, base) }
  }

  claim every manuscript in 0..manuscript_count {
    every at, site in sites {
      if site.is_lost(manuscript) { is_listed(result, manuscript, at) }
    }
  }

  var lost_in = Map<Run, List<Size>>()
  for manuscript in 0..manuscript_count {
    invariant every done in 0..manuscript {
      every at, site in sites {
        if site.is_lost(done) { is_listed(lost_in, done, at) }
      }
    }

    spec before = lost_in
    runs = lost_runs(sites, manuscript, base)
    for index, run in runs {
      invariant every kept: Run {
        if before.get(kept) is some(had) {
          lost_in.get(kept) is some(now) and every other in had { now.has(other) }
        }
      }

      invariant every done in runs[..index] {
        lost_in.get(done) is some(now) and now.has(manuscript)
      }

      lost_in.get_or_insert(run, []).push(manuscript)
    }
  }

  lost_in
}

// The base's loss starts a new run whenever the lender changes.
fn lost_runs(sites: [Site], manuscript: Size, base: Size) -> List<Run> {
  claim every run in result { is_lost_in(run, sites, manuscript, base) }
  claim every at, site in sites {
    if site.is_lost(manuscript) {
      any run in result { run.has(at) }
    }
  }

  var runs = List<Run>()
  for at, site in sites {
    if site.readings[manuscript] is not :lost { continue }
    if runs.last()?.to == at and (manuscript != base or site.lender == sites[at - 1].lender) {
      runs[runs.size - 1].to = at + 1
    } else {
      runs.push(Run { from: at, to: at + 1 })
    }
  }

  runs
}

proof fn loss_is_true(note: Note, sites: [Site], base: Size, located: Locator) {
  require every site in sites { site.is_true(base, located) }
  require is_true_loss(note, sites, base)
  claim note.is_true(sites, base, located)

  locator.holds_its_parts(
    note.span,
    sites[note.run.from..note.run.to].map(site => site.span),
    located,
  )
}
