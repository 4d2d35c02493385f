# Reviews

## 2027-01-08, of bcea7af
Three bugs, all with signs in or beside a word. None was found in `--lines`, losses or stretches.

### What I tried
- 3,000 random texts of five copies and plain words, with places, losses, overlapping stretches and
  paragraphs, against a model of my own: each recovered copy, each copy as the notes give it, what's
  lost against what's omitted, a random extract, and an extract of all the lines. All matched.
- By hand: kinds of apostrophe and bracket, punctuation beside an omitted word, invisible characters,
  text that resembles a note, label or comment, losses with no text, extracts of empty lines, 18 odd
  ranges, a link, a pipe, a folder, a full disk, and the program piped into itself.
- Size: a book of 100,000 lines takes about a second, and most odd shapes of that size take less. The
  slowest, at 10 s, was one line of 100,000 signs and additions with no word, which no editor would type.

### Bugs
Each text below follows the lines `@copy A` and `@copy B`.

**1. Two of a copy's words are run into one.**

    We rode to {A: al- | B:}‘Aqaba.
    We found the {A: h | B:}⟨o⟩stel.

`recover B` should print `We rode to ‘Aqaba.` and `We found the ⟨o⟩stel.` A recovered copy has its own
words (NOTES.md, rule 3), and punctuation closes up "unless that could make one word of two".

It prints `We rode to‘Aqaba.` and `We found the⟨o⟩stel.`, and so does `edition B`. With `’Aqaba` or
`[o]stel` the space is kept.

**2. A note gives the wrong occurrence, and so sends the reader to another word.** NOTES.md says that
occurrences are of whole words, that an apostrophe of any kind or a hyphen inside a word is part of it,
and that brackets around part of a word belong to it. These are the notes of `edition A`:

| Text | Right | Printed |
|-|-|-|
| `⟨T⟩he king said {A: he \| B: she} would go as he wished.` | `he¹] she B` | `he²] she B` |
| `From San‘a {A: a \| B: one} man rode a mile.` | `a¹] one B` | `a²] one B` |
| `By the sea-[r]oad the {A: sea \| B: lake} meets the sea.` | `sea¹] lake B` | `sea²] lake B` |
| `the kingʼs men and the {A: king's \| B: queen's} horse`, whose first apostrophe is U+02BC | `king's²] queen's B` | `king's] queen's B` |

So a reader takes B to say "as she wished", "rode one mile" and "meets the lake". `<T>he` goes wrong
too, while `[T]he`, `San’a` and `sea-r[o]ad` give the right notes. A note may also quote just a piece of
such a word: `{A: Ka‘ba | B: Ka‘bah}` gives `ba] bah B`, and `{A: k[ing]'s | B: k[ing]'z}` gives `s] z B`.

**3. A copy with whole pages can be recovered with the sign for lost ones.** This takes a rare text.

    We came ⟨*** {A: then | B:}⟩ to Acre.

It should be refused, as a typed `⟨***⟩` is, or else be printed so that it can't pass for a loss.
`recover B` prints `We came ⟨***⟩ to Acre.`, just as it does for
`We came {lost B} then {resumes B} to Acre.`

### For the owner to decide
I saw each of these. They're documented or arguable, so I don't count them as bugs.
- **An extract also prints notes that begin before it and run into it,** which the ticket didn't ask
  for (the open question in NOTES.md). I'd keep that, or a lost copy would seem to agree.
- **The three notes under "Limits" in README.md can each be read in two ways,** with no warning. The
  first can make a reader give B a reading that it doesn't have.
- **A note can show no visible difference,** as in `cité] cité B`. A soft hyphen in one reading does the
  same. A reading of just a zero-width space prints as a blank, and not as `om.`
- **An invisible character can shift every later line number.** A line of just a zero-width space
  (U+200B) looks blank, but is numbered. A comment after a direction mark (U+200E) is printed as text.
- **A forgotten `|` is missed if the label is mistyped too.** `{*: May b: June}` and `{*: May B; June}`
  give every copy all those words, with no note.
- **A lender's loss with no text splits the base's stretch,** though the lender is the same on both
  sides. With four copies, `We {omits A D} saw two {lost B} {resumes B} green hills {rejoins A D} there.`
  gives the base A two notes, each `text from B`, and D a third for the same run. Each is true.
