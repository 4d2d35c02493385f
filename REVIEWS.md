# Reviews

Bugs 1 to 5 below have been fixed. The owner has chosen to leave the other points as built, except that
a stretch may now end before punctuation.

## 2027-01-08, of bcea7af
Three bugs, all with signs in or beside a word. None was found in `--lines`, losses or stretches.

### What I tried
- 3,000 random texts of five copies and plain words, with places, losses, overlapping stretches and
  paragraphs, against a model of my own: each recovered copy, each copy as the notes give it, what's
  lost against what's omitted, a random extract, and an extract of all the lines. All matched.
- By hand: kinds of apostrophe and bracket, punctuation beside an omitted word, invisible characters,
  text that resembles a note, label or comment, losses with no text, extracts of empty lines, 18 odd
  ranges, a link, a pipe, a folder, a full disk, and the program piped into itself.
- Size: a book of 100,000 lines takes about a second, and most odd shapes of that size take less. The
  slowest, at 10 s, was one line of 100,000 signs and additions with no word, which no editor would type.

### Bugs
Each text below follows the lines `@copy A` and `@copy B`.

**1. Two of a copy's words are run into one.**

    We rode to {A: al- | B:}‘Aqaba.
    We found the {A: h | B:}⟨o⟩stel.

`recover B` should print `We rode to ‘Aqaba.` and `We found the ⟨o⟩stel.` A recovered copy has its own
words (NOTES.md, rule 3), and punctuation closes up "unless that could make one word of two".

It prints `We rode to‘Aqaba.` and `We found the⟨o⟩stel.`, and so does `edition B`. With `’Aqaba` or
`[o]stel` the space is kept.

**2. A note gives the wrong occurrence, and so sends the reader to another word.** NOTES.md says that
occurrences are of whole words, that an apostrophe of any kind or a hyphen inside a word is part of it,
and that brackets around part of a word belong to it. These are the notes of `edition A`:

| Text | Right | Printed |
|-|-|-|
| `⟨T⟩he king said {A: he \| B: she} would go as he wished.` | `he¹] she B` | `he²] she B` |
| `From San‘a {A: a \| B: one} man rode a mile.` | `a¹] one B` | `a²] one B` |
| `By the sea-[r]oad the {A: sea \| B: lake} meets the sea.` | `sea¹] lake B` | `sea²] lake B` |
| `the kingʼs men and the {A: king's \| B: queen's} horse`, whose first apostrophe is U+02BC | `king's²] queen's B` | `king's] queen's B` |

So a reader takes B to say "as she wished", "rode one mile" and "meets the lake". `<T>he` goes wrong
too, while `[T]he`, `San’a` and `sea-r[o]ad` give the right notes. A note may also quote just a piece of
such a word: `{A: Ka‘ba | B: Ka‘bah}` gives `ba] bah B`, and `{A: k[ing]'s | B: k[ing]'z}` gives `s] z B`.

**3. A copy with whole pages can be recovered with the sign for lost ones.** This takes a rare text.

    We came ⟨*** {A: then | B:}⟩ to Acre.

It should be refused, as a typed `⟨***⟩` is, or else be printed so that it can't pass for a loss.
`recover B` prints `We came ⟨***⟩ to Acre.`, just as it does for
`We came {lost B} then {resumes B} to Acre.`

### For the owner to decide
I saw each of these. They're documented or arguable, so I don't count them as bugs.
- **An extract also prints notes that begin before it and run into it,** which the ticket didn't ask
  for (the open question in NOTES.md). I'd keep that, or a lost copy would seem to agree.
- **The three notes under "Limits" in README.md can each be read in two ways,** with no warning. The
  first can make a reader give B a reading that it doesn't have.
- **A note can show no visible difference,** as in `cité] cité B`. A soft hyphen in one reading does the
  same. A reading of just a zero-width space prints as a blank, and not as `om.`
- **An invisible character can shift every later line number.** A line of just a zero-width space
  (U+200B) looks blank, but is numbered. A comment after a direction mark (U+200E) is printed as text.
- **A forgotten `|` is missed if the label is mistyped too.** `{*: May b: June}` and `{*: May B; June}`
  give every copy all those words, with no note.
- **A lender's loss with no text splits the base's stretch,** though the lender is the same on both
  sides. With four copies, `We {omits A D} saw two {lost B} {resumes B} green hills {rejoins A D} there.`
  gives the base A two notes, each `text from B`, and D a third for the same run. Each is true.

## 2027-01-08, of 6a310d4
A second look at the same code, so bugs 1 to 3 are still open. There are two more, again with signs in
or beside a word.

### What I tried
- 4,000 random four-copy texts with escapes, digits, brackets, combining and invisible marks, and
  Hebrew, Chinese and private-use letters. Each recovered copy had just its own characters, spaces
  aside, and each edition had its base's lines. Other kinds of line end and space changed nothing.
- 20,000 random jumbles of markup, and both examples cut short at every character. None crashed.
- 30,000 tiny texts with one place, looking for two that print the same edition though the other
  copy's words or signs differ. There were none.
- Input and output that stall for two minutes, a named pipe, closed streams, UTF-16, odd file names,
  misplaced options, and a mistake's line and column under each kind of line end. All were right.
- 150 copies of 10,000 lines, which take about a second and 320 MB.
- By hand: abbreviations, dashes, numbers, marks beside punctuation, and spaces and comments in a place.

### Bugs
Each text below follows the lines `@copy A` and `@copy B`.

**4. A letter of an abbreviation is counted as a word, so a note points at the wrong word.** The harm is
that of bug 2, but plain keyboard text is enough. NOTES.md says that occurrences are of whole words. It
doesn't mention full stops, but no reader would count the "i" of "i.e." as the word "I". These are the
notes of `edition A`:

| Text | Right | Printed |
|-|-|-|
| `In A.D. 1271 {A: a \| B: one} man rode a mile.` | `a¹] one B` | `a²] one B` |
| `The Khan, i.e. the king, said {A: I \| B: we} might go as I wished.` | `I¹] we B` | `I²] we B` |

So a reader takes B to say "rode one mile" and "as we wished".

**5. A sign before an omitted word doesn't always close up.** This is minor, since no word is wrong.
NOTES.md says that punctuation that touched an omitted word "closes up to the word beyond it, unless that
could make one word of two". This is `recover B`:

| Text | Right | Printed |
|-|-|-|
| `We came to Acre—{A: that \| B:} great port.` | `Acre—great port.` | `Acre— great port.` |
| `He said—“{A: Now \| B:} go home.”` | `said—“go home.”` | `said—“ go home.”` |
| `He said “{A: Now \| B:}{A: , \| B:} go home.”` | `said “go home.”` | `said “ go home.”` |

The same signs do close up in `Acre {A: then | B:}—a` and `said “{A: Now, | B:} go`. The notes suffer too.
For these plain omissions, `edition A` has no `om.`, but prints `Acre—that] Acre— B`,
`said—“Now] said—“ B` and `“Now,] ““” B`.

**Bugs 1 and 2 also happen with some hyphens,** though NOTES.md says that the kind doesn't matter. I saw
it with the double hyphen `⸗` of old manuscripts, the Hebrew one (U+05BE) and the full-width one (U+FF0D).
- `We took the {A: sea | B:}⸗road.` should give B `the ⸗road`, and gives `the⸗road`.
- `By the sea⸗road the {A: sea | B: lake} meets the sea.` should give `sea¹] lake B`, and gives `sea²]`.

### For the owner to decide
I saw each of these. They're documented or arguable, so I don't count them as bugs.
- **A space at the edge of a reading is dropped, and a disagreement can go with it.**
  `We came {A: in | B: in }to Acre.` gives both copies `into`, with no note or warning. Likewise
  `Acre{A: , | B: and} Tyre` gives B `Acreand`. Whole words work, as in `{A: into | B: in to}`.
- **Closing up can make a different number.** `In 1271 {A: 10 | B:}–12 ships sailed.` gives B
  `In 1271–12 ships`. With a hyphen for the dash, the space is kept.
- **A stretch can't end cleanly just before a full stop.** `to Acre {omits B} and rested{rejoins B}.` is
  refused. `… rested {rejoins B}.` is accepted, but gives A `rested .` and B `Acre .`
- **A forgotten `{resumes C}` drops the rest of C,** with no warning, unless a later place names C. Take
  it out of examples/voyage.txt to see. Nothing tells that from a copy whose end is lost.
- **`#` goes by its position alone.** `{lost B} # leaf 12 is missing` puts the remark in the edition as
  the base's words. A reading that's wrapped so that a line begins `#3 and` loses that line.
- **Angle brackets that only look like ⟨ ⟩ don't bring on ⟪ ⟫.** With U+2329 and U+232A, or U+3008 and
  U+3009, around `came`, `We 〈came〉 to {lost A} Acre` prints `We 〈came〉 to ⟨Acre⟩`, so the base's own word
  looks borrowed.
- **A ligature hides a repeat.** `The ﬁrst day the {A: first | B: last} man came.`, whose first "fi" is
  U+FB01 as in text pasted from a PDF, gives `first] last B` with no number.
