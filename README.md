# variants

This program is for an editor who is comparing several handwritten copies of one text. She types the
text once, and marks where the copies differ and where their pages are lost. The program then prints an
edition based on the copy that she chooses, with line-numbered notes on the others. It can also recover
the wording of any one copy.

It's proved that each copy has one reading at each place, that the notes cover every disagreement, and
that a lost copy is never counted as agreeing or omitting. Reading the markup and printing the edition
are only tested. The last section gives the details.

## Printing an edition
Build the program from the project's top folder:

    stet release -o out/variants

The file examples/voyage.txt has a text with three copies:

    # Lines that begin with # are comments.
    @copy A Venice
    @copy B Paris
    @copy C Oxford, lacks a leaf

    We left the port with {*: the | B: a} fleet in {A C: May | B: June},
    and the wind was {*: fair | C: very fair}. {lost C}
    At Acre we bought {A: salt, silk and two camels | B: nothing}
    and rested {A: there | B:}. {resumes C} Then we rode to Cambalu{*: c | B: k}.

To print an edition based on copy A, run `out/variants edition A examples/voyage.txt`:

    A  Venice (base)
    B  Paris
    C  Oxford, lacks a leaf

    1  We left the port with the fleet in May,
    2  and the wind was fair.
    3  At Acre we bought salt, silk and two camels
    4  and rested there. Then we rode to Cambaluc.

    Notes
    1    the²] a B
    1    May] June B
    2    was ^] add. very C
    3–4  At … there.] lac. C
    3    salt … camels] nothing B; lac. C
    4    there] om. B; lac. C
    4    Cambaluc] Cambaluk B

The first note says that B has "a" in place of the second "the" on line 1. The one on lines 3–4 says that
C's pages are lost there.

To get back what copy C says, run `out/variants recover C examples/voyage.txt`:

    We left the port with the fleet in May,
    and the wind was very fair.
    ⟨***⟩
    Then we rode to Cambaluc.

The two commands have these forms:

    out/variants edition LETTER FILE [--lines N-M]
    out/variants recover LETTER FILE

FILE is in UTF-8, and `-` stands for standard input. The exit code is 1 for a mistake in the text, 2 for
a mistake in the command or a file that can't be read, and 3 if output was lost.

## Marking the text
- `@copy A Venice` names a copy by one letter, with a description if you like. These lines come first.
- `{A C: May | B: June}` is a place where copies differ. Every surviving copy needs exactly one
  reading. `*` stands for all the survivors that aren't named, and `B:` alone means that B omits the
  words. Whatever touches the braces joins each reading. Places don't nest.
- `{lost C}` is where C breaks off, and `{resumes C}` where it begins again, if it does. Each may name
  several copies. They go between words, and outside places. A text is refused if any copy's own
  wording would print the sign `⟨***⟩`.
- `{omits V}` … `{rejoins V}` and `{only Z R}` … `{end only}` enclose long omissions and additions.
  See "Stretches" below.
- Any mark of a loss or a stretch may be directly followed by punctuation that begins with one of
  `, . ; : ! ? ” ’ ) ]`, if no word or place follows before the next space. That punctuation lies after
  the mark, and closes up to whatever is printed before it on its line. So
  `salt {omits B} and silk{rejoins B}, and` gives `silk, and` and `salt, and`, with or without a space
  before `{rejoins B}`.
- A blank line starts a paragraph, and a line that begins with `#` is a comment.
- A backslash before any of `{ } | : # @ \` makes it plain text.

## Reading the notes
A note gives a line number, the edition's words up to `]`, and what other copies have in their place.
Their letters come last and are run together, so `The] A BC` means that B and C have "A". A copy that
isn't named in a note on a disagreement agrees with the edition there.

| Sign | Meaning |
|-|-|
| `the²` | the second "the" on that line, counting "The" too |
| `salt … camels` | these words and all between |
| `was ^` | the point after "was" |
| `“^”`, `“…”`, `“m²”` | before the `]`: the text's own caret, dots or superscript |
| `add.`, `om.` | the copy adds these words, or omits the edition's |
| `lac.` | lacuna: the copy's pages are lost. Each loss also has a note of its own, which says nothing of the other copies |
| `om. V (whole stretch)` | V omits all of this stretch, though its pages are whole. The note says nothing of the other copies |
| `“land; sky” B` | a reading that could be taken for part of the note. A “ that begins a reading is always the note's, so `““Go” B` means that B has `“Go` |
| `⟨words⟩` | the base is lost or omits a stretch, so these are from the first copy that's neither lost nor omitting. A note names it, as in `text from F` |
| `⟪words⟫` | the same, in an edition whose text has ⟨ ⟩ of its own or borrows `***`. A line above the text says so |
| `⟨***⟩` | a gap in a recovered copy, or in an edition where every copy is lost |

## Stretches
Where a copy skips or adds many words, mark that *stretch* once, and mark the other copies'
variants inside it as usual. This is examples/desert.txt:

    @copy F
    @copy Z
    @copy V
    @copy L

    He rides seven days {lost L} along a dull road.
    {omits V}
    For three days he finds no water, and what there is
    is {*: bitter | Z: salt} and green. {resumes L}
    {rejoins V}
    Then he comes to a river. {only Z L} It is {*: wide | L: very wide}. {end only}

After the list of copies, `out/variants edition F examples/desert.txt` prints:

    1  He rides seven days along a dull road.
    2  For three days he finds no water, and what there is
    3  is bitter and green.
    4  Then he comes to a river. ⟨It is wide.⟩

    Notes
    1–3  along … green.] lac. L
    2–3  For … green.] om. V (whole stretch)
    3    bitter] salt Z; om. V; lac. L
    4    It … wide.] om. FV (whole stretch, text from Z)
    4    is ^] add. very L; om. FV

- `{omits V}` … `{rejoins V}` encloses a stretch that V skips, though its pages are whole. Each mark
  may name several copies. `{only Z L}` … `{end only}` encloses one that every copy but Z and L omits.
- The marks go between words, and outside places. A line of nothing but marks has no number.
- A stretch may hold places, lines, paragraphs and losses, and overlap other stretches. A copy omits
  wherever any stretch says so, except where it's lost. If it resumes inside, it omits the rest.
- At a place, an omitting copy needs no reading, and `*` leaves it out.
- These are refused: a place that names an omitting copy, text that no copy has, `{omits V}` while V's
  last is open, `{only}` inside another, a closing mark with nothing to close, and a stretch that's
  never closed.
- A recovered copy has nothing for a stretch that it omits, and no gap sign.

Each unbroken run that a copy omits has one note, which copies with just the same run share. The
base's run is split wherever the lender changes. A stretch with no text has no note.

Inside a stretch, only the copies that have it decide whether a place has a note. That note, even on
an addition, also lists the omitting copies under `om.`, together with any that omit just those
words. It comes after the other readings and before `lac.` Of notes that begin together, losses come
first, then stretches in the order of their first copies, then disagreements.

## Printing just some lines
`--lines 40-60` prints an *extract* of the edition, from line 40 through line 60, and `--lines 40`
prints that line alone. `out/variants edition A examples/voyage.txt --lines 4` prints:

    A  Venice (base)
    B  Paris
    C  Oxford, lacks a leaf

    4  and rested there. Then we rode to Cambaluc.

    Notes
    3–4  At … there.] lac. C
    4    there] om. B; lac. C
    4    Cambaluc] Cambaluk B

- The lines have the numbers, words and brackets that they have in the whole edition, so a citation
  from an extract is good for both. Any line about brackets stays, and so do paragraph breaks between
  the lines.
- The notes are those that begin on these lines, even if they end further on, worded and ordered as in
  the whole edition. One that begins earlier and runs into them is printed too, as `3–4` is above, or a
  copy that's lost or omitting there could seem to agree. With no notes, there's no heading.
- A range that runs past the last line stops there. These are mistakes in the command: a range that
  begins past it or runs backward, a line 0, and anything but `N` or `N-M` in digits.
- A mistake anywhere in the text is still refused. `recover` doesn't take the option.

## Limits
- **Notes have no escapes,** so three rare texts can imitate one:
  - `sea] “x;” B; “y;” C` is also printed if C alone reads `x;” B; “y;`.
  - `a] “b] c” B` is also printed if the edition has `a] “b`, and B reads `c”`.
  - `“m²”]` is either the word `m²` or a second `m` in quotation marks, if a line has both.
- **A long place has one note,** and so do places with no space between them. So in a script without
  spaces, all the places of a line share one long note.
- **A full stop directly between two letters is part of the word,** as in `A.D.` So a mistyped
  `left.The` is one word, and isn't counted as an occurrence of "left" or "the". A bracket beside the
  full stop parts the word, so `[A].D.` isn't one word, and its `A` counts as an occurrence of "a".
- **Closing up can leave a word's last bracket out of a quotation.** If a mark or an omitted word comes
  before it, as in `dom(inus{lost B})`, the word is counted whole, but a note on the text before the
  mark quotes `dom(inus`. The same goes for its first bracket.
- **Characters are compared as typed.** An `é` typed as one character and as two gives
  `cité] cité B`.
- **Some characters aren't what they look like.** Angle brackets that only look like ⟨ ⟩ (U+2329, U+3008)
  don't bring on ⟪ ⟫. A ligature hides a repeat, so `ﬁrst` isn't counted with `first`. A zero-width
  space is text, so a line that has nothing else gets a number.
- **A space at a reading's edge is dropped,** so `{A: in | B: in }to` has no note. Whole words work, as
  in `{A: into | B: in to}`.
- **Some slips in the marking aren't noticed.** A forgotten `|` is missed if the label is mistyped too,
  as in `{*: May b: June}`. A forgotten `{resumes C}` loses the rest of C.
- **`#` begins a comment only at the start of a line,** but it does so even inside a place.
- **Closing up can make a different number.** For B, `1271 {A: 10 | B:}–12` closes up to `1271–12`.

## What's proved, and what's tested
The program first cuts the text into *passages*. A passage is a place with whatever touches it, or the
common text between places, marks and line ends. A copy is *present* where it's neither lost nor
omitting a stretch. These rules are proved:
- **One reading each.** Every passage has one reading for each copy: its words, "lost" or "omitting".
  Given which copies are lost and which stretches are open, just the right copies get "lost" and
  "omitting", and a lost copy never gets "omitting". A place's labels are accepted just when they give
  each present copy exactly one reading, name no other copy, and leave no reading without a copy.
  Each present copy is then matched with its own label.
- **Recovery.** A recovered copy is exactly its own words in order, in their lines and paragraphs. It
  has one gap for each run of passages where it's lost, and nothing for a stretch that it omits.
- **The edition's text.** Each line has its passages in order, and nothing else. A passage has the
  base's words if the base is present there, or else those of the first copy that is. If none is, it's
  a gap where every copy is lost, and otherwise empty.
- **Losses and stretches.** Wherever a copy is lost, a note says so. So does one wherever it omits a
  stretch in which another copy has words. These notes never call a copy lost where it isn't, or
  omitting where it's present or lost. If one names the base, its lender has the borrowed words.
- **Disagreements.** Wherever a present copy differs from the edition, a note covers the passage, and
  names just the copies that differ, are lost or are omitting. Making the change that it gives
  restores a present copy's own passage, even where several omissions share a note. A lost copy is only
  ever said to be lost, and an omitting one to omit.
- **Locating a note.** A note's first and last words are on the lines that it gives, and notes are in
  the order of their first lines. Given which of a line's words count as the same, just the repeated
  ones are numbered, in order, and no two occurrences get the same number. That an addition at the
  start or end of a line is noted on that line, and not on a neighboring one, is only tested.
- **Extracts.** The lines chosen are just those of the range that the edition has, and a well-written
  range is refused just if it begins past them. The notes are just those of the whole edition whose
  lines overlap the chosen ones, unchanged and in order. Wherever those lines have words that a copy has
  lost, or omits by a stretch, one of these notes says so. Asking for all the lines chooses every line
  and every note.

The proofs leave out how the text is read, and how an edition or an extract is printed. So these are
only tested:
- **Reading.** This covers the command line and its range, following the marks through the text, and
  getting each reading's words from the markup.
- **Words.** This covers where each begins and ends, which count as the same, and which signs close up
  to their neighbors. So it's only tested that a note counts and quotes whole words, that closing up
  never makes one word of two, and that no copy's own wording prints `⟨***⟩`.
- **Printing.** This covers each line's number and words, the ⟨ ⟩, and all of a note as it's written
  out: its line numbers, the words that it quotes, the numbers on them, its readings and its letters.
- **The rest.** It's only tested that notes are few and short, that each is given once, that those that
  begin together are in order, and that the program finishes without crashing.

Besides examples, the tests make up texts of three copies. Each recovered copy has to match to the last
space, and each extract has to match what's cut from the whole edition. A separate reader has to rebuild
every copy from the printed edition alone, apart from the spacing beside signs. It isn't given
readings with square brackets or superscripts, or notes that take four copies.

`stet prove` checks the proofs, and `stet test --scripts` runs the tests.
