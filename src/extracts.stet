// The notes that go with some of an edition's lines.
part of notes

spec fn Note.is_on(self, shown: LineRange) -> Bool {
  not (@span.last_line < shown.from or shown.to <= @span.first_line)
}

spec fn Site.has_words_on(self, shown: LineRange) -> Bool {
  @span.from < @span.to and shown.has(@span.first_line)
}

// A note that runs into the lines from an earlier one is kept too. It may be all that says that a
// copy is lost there, or omits those words, and silence would mean that the copy agrees.
pub fn on_lines(
  collated: Collation,
  made: Edition,
  located: Locator,
  shown: LineRange,
) -> List<Note> {
  proved require made.is_of(collated) and located.is_of(made)
  spec sites = list_sites(collated, made, located)
  spec all_notes = gather(sites, collated.manuscripts.size, made.base, located)
  claim result == all_notes.filter(note => note.is_on(shown))
  claim if shown == LineRange.all(collated.lines.size) { result == all_notes }

  // An absent copy never seems to have the words that are printed.
  claim every at, site in sites {
    every manuscript in 0..collated.manuscripts.size {
      every why: Absence {
        if site.has_words_on(shown) and site.lacks(manuscript, why) {
          any note in result { note.run.has(at) and note.says_absent(manuscript, why) }
        }
      }
    }
  }

  prove every site in sites {
    every manuscript in 0..collated.manuscripts.size {
      if site.has_words_on(shown) and site.lacks(manuscript, :omitting) {
        site.is_owed_note(manuscript, :omitting)
      }
    }
  }

  var notes =
    gather(list_sites(collated, made, located), collated.manuscripts.size, made.base, located)
  prove every note in notes {
    every at, site in sites {
      if site.has_words_on(shown) and note.run.has(at) and note.remark is :absence(_, _, _) {
        note.is_on(shown)
      }
    }
  } by {
    located.lines_enclose(made, note.span, site.span)
  }

  notes.retain(note => note.span.first_line < shown.to and shown.from <= note.span.last_line)
  notes
}
