# Notes

## Open questions about the spec
- **What should an edition print where its base copy is lost?** It borrows the first surviving
  copy's words, in ⟨ ⟩, and a note says whose they are. A bare gap would leave the other copies'
  disagreements with no words to locate them.
- **What is a line?** A line as the editor typed it, so that its number is the same whichever copy
  is the base. Nothing is wrapped.
- **May one place lie inside another, or a copy break off inside a place or a word?** No. The editor
  splits the place in two, or marks the loss before the word.
- **Should a note show whether a sign at its edge touches the next word?** It does only if that word
  is inside the place or touches it. `wind {A: blew | B: ,}` and `wind {A: blew | B:}{A: | B: ,}` both
  give `blew] , B`, though `recover` tells them apart. More would need notes that overlap.
- **May an editor type `⟨***⟩` for a gap that she conjectures?** No, since a recovered copy would seem
  to have lost pages there. She can write `⟨* * *⟩`. To allow it, a loss would need another sign.
- **Should notes use escapes, so that none can ever be read in two ways?** They don't, since a
  backslash would clutter every `th[e]` and every quoted speech. So three rare texts can imitate a note:
  - `sea] “x;” B; “y;” C` is also printed if C alone reads `x;” B; “y;`.
  - `a] “b] c” B` is also printed if the edition has `a] “b`, and B reads `c”`.
  - `“m²”]` is either the word `m²` or a second `m` in quotation marks, if a line has both.
- **Should a long place be split into several notes?** It isn't, and nor are places with no space
  between them. So in a script without spaces, all the places of a line share one long note. Splitting
  would mean guessing how the readings line up, and where the words end.
- **Do readings disagree if they only differ in how they were typed?** Yes, so an `é` typed as one
  character and as two gives `cité] cité B`. Otherwise one copy's characters would have to be changed.

## Rules that must always hold
1. Every copy has exactly one reading at each place where it survives. A text that gives it none,
   or two, is refused.
2. A copy with missing pages is never counted as agreeing or as omitting words.
3. A recovered copy has its own words, all of them and in order, and shows where it's lost.
4. The notes give every disagreement and invent none: from the edition and its notes, a reader can
   rebuild each copy.
5. A note about a word repeated on its line says which occurrence it means.
6. An edition has its base copy's words wherever that survives, and never passes off another copy's
   words as the base's.

## Other rules
- Only the first mistake in a text is reported, and nothing else is printed. Control characters are
  a mistake.
- Copies' letters may be in any alphabet, and `a` isn't `A`.
- Inside a place, copies' letters before a colon are refused as a forgotten `|`, unless they only end
  a longer word. A capital after a small letter, as in `MayB:`, doesn't count as ending one.
- Readings are compared exactly, so case, spelling and punctuation all make a disagreement. A run of
  spaces is one space, and so is a line break inside braces.
- Every kind of space, even a no-break one, is read and printed as a plain space. Unicode's line and
  paragraph separators each end a line, and byte-order marks are dropped.
- Blank lines, comments and lines that only mark where a loss begins or ends have no number, unless
  a gap with no text in it falls there. A line that the base omits keeps its number, and is empty.
- A recovered copy has no line numbers, and leaves out the lines of which it has nothing.
- Punctuation that touched a word which a copy omits closes up to the word beyond it, unless that
  could make one word of two: `the {*: sea | B:}-road` gives B "the -road". Copies that have the
  same wording from places that touch close up only if all of them omit the word.
- Occurrences are of whole words. An apostrophe or a hyphen inside a word is part of it, so "sea's"
  and "sea-road" aren't occurrences of "sea". It doesn't matter which kind of apostrophe or hyphen
  was typed, or whether the word has a mark that can't be seen, such as a soft hyphen.
- Brackets around part of a word belong to it, so "th[e]" is quoted whole, and isn't an occurrence of
  "the".
- A note leaves out the words with which all of a place's readings begin or end, except one beside
  disputed punctuation. It quotes at most two of the edition's words.
- Places that touch share a note, and so do neighboring places that the same copies omit.
- A reading that could be taken for part of the note, such as one with a semicolon, is in “ ”. So is
  one that begins with a “ of its own.
- Loss marks count in the order typed. If the last survivor breaks off before another copy resumes,
  the edition has a gap there.
