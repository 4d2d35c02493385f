// The notes on where the copies disagree.
part of notes

// Whether a note says just what was found in each of its passages, and spans just their disputed
// tokens. Only omissions may share one, since a copy's words would be given once for several
// places.
spec fn is_true_disagreement(note: Note, sites: [Site]) -> Bool {
  :disagreement(entries) = note.remark else return false
  run = note.run
  run.from < run.to <= sites.size
    and locator.is_made_of(note.span, sites[run.from..run.to].map(site => site.disputed()))
    and every at in run.from..run.to {
      sites[at].dispute is some(dispute) and dispute.entries == entries
    }
    and (run.to == run.from + 1 or every entry in entries { entry.variant is not :reads(_) })
}

fn disagreements(sites: [Site]) -> List<Note> {
  claim every note in result { is_true_disagreement(note, sites) }

  // Each dispute has a note, and none has two.
  claim every at, site in sites {
    if site.dispute is not none {
      any note in result { note.run.has(at) }
    }
  }

  claim every later in 0..result.size {
    every earlier in 0..later { result[earlier].run.to <= result[later].run.from }
  }

  var notes = List<Note>()
  for index, site in sites {
    invariant every note in notes { is_true_disagreement(note, sites) and note.run.to <= index }

    invariant if index > 0 and sites[index - 1].dispute is not none {
      notes.last()?.run.to == index
    }

    dispute = site.dispute else continue
    if index > 0 and continues_omission(sites[index - 1], dispute) {
      edit note = notes[notes.size - 1]
      note.run.to = index + 1
      note.span = note.span.through(dispute.span)
      continue
    }

    run = Run { from: index, to: index + 1 }
    notes.push(Note { run, span: dispute.span, remark: :disagreement(dispute.entries) })
  }

  notes
}

// An omission that's marked in pieces, as one of several lines is, takes just one note.
fn continues_omission(previous: Site, dispute: Dispute) -> Bool {
  earlier = previous.dispute else return false
  earlier.span.meets(dispute.span)
    and earlier.entries == dispute.entries
    and dispute.entries.all(entry => entry.variant is :reads_nothing | :absent(_))
}

proof fn disagreement_is_true(note: Note, sites: [Site], base: Size, located: Locator) {
  require are_consecutive(sites) and every site in sites { site.is_true(base, located) }
  require is_true_disagreement(note, sites)
  claim note.is_true(sites, base, located)

  parts = sites[note.run.from..note.run.to].map(site => site.disputed())
  locator.holds_its_parts(note.span, parts, located)
  prove every at in note.run.from..note.run.to { parts[at - note.run.from] == sites[at].disputed() }
  prove every at in note.run.from..note.run.to {
    max(note.span.from, sites[at].span.from) == sites[at].disputed().from
      and min(note.span.to, sites[at].span.to) == sites[at].disputed().to
  }
}
