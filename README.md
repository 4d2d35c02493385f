# variants

Reads one text in which the differences among several handwritten copies are marked. It recovers any
copy's wording, or prints an edition based on one copy, with line-numbered notes on the others.

    variants recover LETTER FILE
    variants edition LETTER FILE

Build it with `stet release -o out/variants`. FILE is UTF-8, and `-` is standard input. The exit code
is 1 for a mistake in the text, 2 for one in the command or a file that can't be read, and 3 if
output was lost.

## An example
This is examples/voyage.txt:

    # Lines that begin with # are comments.
    @copy A Venice
    @copy B Paris
    @copy C Oxford, lacks a leaf

    We left the port with {*: the | B: a} fleet in {A C: May | B: June},
    and the wind was {*: fair | C: very fair}. {lost C}
    At Acre we bought {A: salt, silk and two camels | B: nothing}
    and rested {A: there | B:}. {resumes C} Then we rode to Cambalu{*: c | B: k}.

`variants recover C examples/voyage.txt` prints:

    We left the port with the fleet in May,
    and the wind was very fair.
    ⟨***⟩
    Then we rode to Cambaluc.

`variants edition A examples/voyage.txt` prints:

    A  Venice (base)
    B  Paris
    C  Oxford, lacks a leaf

    1  We left the port with the fleet in May,
    2  and the wind was fair.
    3  At Acre we bought salt, silk and two camels
    4  and rested there. Then we rode to Cambaluc.

    Notes
    1    the²] a B
    1    May] June B
    2    was ^] add. very C
    3–4  At … there.] lac. C
    3    salt … camels] nothing B; lac. C
    4    there] om. B; lac. C
    4    Cambaluc] Cambaluk B

## Marking the text
- `@copy A Venice` names a copy by one letter, with a description if you like. These lines come first.
- `{A C: May | B: June}` is a place where copies differ. Every surviving copy needs exactly one
  reading. `*` stands for all the survivors that aren't named, and `B:` alone means that B omits the
  words. Whatever touches the braces joins each reading.
- `{lost C}` is where C breaks off, and `{resumes C}` where it begins again, if it does. Each may name
  several copies. They go between words, and outside places. Typing the sign `⟨***⟩` is refused.
- A blank line starts a paragraph, and a line that begins with `#` is a comment.
- A backslash before any of `{ } | : # @ \` makes it plain text.

## Reading the notes
A note gives a line number, the edition's words up to `]`, and what other copies have in their place.
Their letters come last and are run together, so `The] A BC` means that B and C have "A". A copy that
isn't named in a note on a disagreement agrees with the edition there.

| Sign | Meaning |
|-|-|
| `the²` | the second "the" on that line, counting "The" too |
| `salt … camels` | these words and all between |
| `was ^` | the point after "was" |
| `“^”`, `“…”`, `“m²”` | before the `]`: the text's own caret, dots or superscript |
| `add.`, `om.` | the copy adds these words, or omits the edition's |
| `lac.` | lacuna: the copy's pages are lost. Each loss also has a note of its own, which says nothing of the other copies |
| `“land; sky” B` | a reading that could be taken for part of the note. A “ that begins a reading is always the note's, so `““Go” B` means that B has `“Go` |
| `⟨words⟩` | the base is lost, so these are from the first surviving copy, which a note names |
| `⟪words⟫` | the same, in an edition whose text has ⟨ ⟩ of its own or borrows `***`. A line above the text says so |
| `⟨***⟩` | a gap in a recovered copy, or in an edition where every copy is lost |

## What's proved, and what's tested
A *passage* is a place with whatever touches it, or the common text between places, loss marks and
line ends. These are proved, for calls that return:
- **One reading each.** Given a place's labels and which copies are lost, the place is accepted just
  when each survivor has exactly one reading, no lost copy is named, and every reading has a copy.
  Each survivor is assigned its own. Every passage of any text that's read has one reading for each
  copy, and is made with "lost" for just the copies that the parser then holds to be lost. Following
  the loss marks, and getting a reading's words from the markup, are only tested.
- **Recovery.** Given the passages, a recovered copy is exactly its own words in order, with one gap
  for each run of passages where it's lost, and with its lines and paragraphs. There's one space
  between words and signs, except where a sign touches its neighbor. Deciding which signs do is only
  tested.
- **The edition's text.** Each line has its passages in order, and nothing else. A passage has the
  base's words if the base survives there, or else the first survivor's, and is a gap only if every
  copy is lost.
- **Losses.** Wherever a copy is lost, a note on that loss covers the passage. Such a note covers no
  passage where a copy that it names survives. If the base is lost, the note's lender has the words
  that the edition borrowed.
- **Disagreements.** Wherever a survivor differs from the edition, a note covers the passage, and
  names just the copies that differ or are lost. Making the change that it gives restores a
  survivor's own passage, even where omissions were joined. A lost copy is only ever said to be lost.
- **Locating a note.** A note's first and last words are on the lines that it gives, and notes are in
  the order of their first lines. Given which of a line's words count as the same, just the repeated
  ones are numbered, in order, and no two occurrences get the same number.

The proofs about an edition stop before it's printed. So these are only tested: the ⟨ ⟩, the words
that a note quotes and the numbers put on them, and the wording and letters of its remark. So are
reading the markup, telling words apart, keeping notes few and short, giving each just once, the
command line, and that nothing crashes.

The tests make up texts of three copies, with commas, semicolons, quotation marks, hyphens,
apostrophes, carets, dots, angle brackets, places inside words, places that touch, losses and
paragraphs. Each recovered copy has to match to the last space. A separate reader, with only the
printed edition, has to rebuild each copy's words and signs on their lines, and its gaps, and to say
whose every printed word is. It doesn't rebuild the spacing beside a sign. Square brackets and
superscripts in the text are only tested by examples, and NOTES.md lists the rare notes that they let
be read in two ways.
