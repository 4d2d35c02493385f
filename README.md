# variants

Reads one text in which the differences among several handwritten copies are marked. It recovers any
copy's wording, or prints an edition based on one copy, with line-numbered notes on the others.

    variants recover LETTER FILE
    variants edition LETTER FILE

Build it with `stet release -o out/variants`. FILE is UTF-8, and `-` is standard input. The exit code
is 1 for a mistake in the text, 2 for one in the command or a file that can't be read, and 3 if
output was lost.

## An example
This is examples/voyage.txt:

    # Lines that begin with # are comments.
    @copy A Venice
    @copy B Paris
    @copy C Oxford, lacks a leaf

    We left the port with {*: the | B: a} fleet in {A C: May | B: June},
    and the wind was {*: fair | C: very fair}. {lost C}
    At Acre we bought {A: salt, silk and two camels | B: nothing}
    and rested {A: there | B:}. {resumes C} Then we rode to Cambalu{*: c | B: k}.

`variants recover C examples/voyage.txt` prints:

    We left the port with the fleet in May,
    and the wind was very fair.
    ⟨***⟩
    Then we rode to Cambaluc.

`variants edition A examples/voyage.txt` prints:

    A  Venice (base)
    B  Paris
    C  Oxford, lacks a leaf

    1  We left the port with the fleet in May,
    2  and the wind was fair.
    3  At Acre we bought salt, silk and two camels
    4  and rested there. Then we rode to Cambaluc.

    Notes
    1    the²] a B
    1    May] June B
    2    was ^] add. very C
    3–4  At … there.] lac. C
    3    salt … camels] nothing B; lac. C
    4    there] om. B; lac. C
    4    Cambaluc] Cambaluk B

## Marking the text
- `@copy A Venice` names a copy by one letter, with a description if you like. These lines come first.
- `{A C: May | B: June}` is a place where copies differ. Every surviving copy needs exactly one
  reading. `*` stands for all the survivors that aren't named, and `B:` alone means that B omits the
  words. Whatever touches the braces joins each reading.
- `{lost C}` is where C breaks off, and `{resumes C}` where it begins again, if it does. Each may name
  several copies. They go between words, and outside places.
- A blank line starts a paragraph, and a line that begins with `#` is a comment.
- A backslash before any of `{ } | : # @ \` makes it plain text.

## Reading the notes
A note gives a line number, the edition's words up to `]`, and what other copies have in their place.
A copy that isn't named in a note on a disagreement agrees with the edition there.

| Sign | Meaning |
|-|-|
| `the²` | the second "the" on that line, counting "The" too |
| `salt … camels` | these words and all between |
| `was ^` | the point after "was" |
| `add.`, `om.` | the copy adds these words, or omits the edition's |
| `lac.` | lacuna: the copy's pages are lost. Each loss also has a note of its own, which says nothing of the other copies |
| `⟨words⟩` | the base is lost, so these are from the first surviving copy, which a note names |
| `⟨***⟩` | a gap in a recovered copy, or in an edition where every copy is lost |

## What's proved, and what's tested
These are proved, each of one step of the work:
- Given a place's labels and which copies are lost, the place is accepted just when each survivor has
  exactly one reading, no lost copy is named, and every reading has a copy. Each survivor gets its
  own reading, and a lost copy gets none.
- Each passage of an edition has the base's words if the base survives there, or else a survivor's,
  and is a gap only if every copy is lost.
- Comparing a passage finds a disagreement just when a survivor differs from the edition. It then
  lists every copy that differs or is lost, and no other. What it says of each is true, so a lost
  copy is never taken to agree or to omit.
- Given which of a line's words count as the same, just the repeated ones are numbered, in order,
  and no two occurrences get the same number.

The rest is only tested: reading the markup, telling words apart, recovering a copy, the notes on
losses, joining omissions, choosing the words that a note quotes, and the printing itself. One test
makes up texts, and has a separate reader rebuild every copy from the printed edition alone.
