# Notes

## Rules that must always hold
1. Every copy has exactly one reading at each place where it survives. A text that gives it none,
   or two, is refused. In a stretch that it omits, that omission is its reading.
2. A copy with missing pages is never counted as agreeing or as omitting words, even in a stretch
   that it's marked as omitting.
3. A copy that omits a stretch gets none of its words, and is never counted as agreeing inside it.
4. A recovered copy has its own words, all of them and in order. It shows `⟨***⟩` where it's lost, and
   nowhere else.
5. An edition never passes off another copy's words as the base's. With the borrowed words struck
   out, it has just its base's words.
6. The notes give every disagreement and invent none: from the edition and its notes, a reader can
   rebuild each copy, and tell what it omits from what it has lost.
7. A note counts and quotes whole words, whatever apostrophes, hyphens, brackets or full stops are
   inside them, and says which occurrence it means of a word that's repeated on its line.
8. A line has the same number and words however it's asked for, so a citation from an extract is good
   for the whole edition. Asking for all the lines prints just the whole edition.
9. Closing up never makes one word of two.

## Other rules
These are the ones that neither SPEC.md nor README.md gives.

### Reading the text
- Every kind of space, even a no-break one, is read and printed as a plain space. A run of spaces is
  one space, and so is a line break inside braces. Unicode's line and paragraph separators each end a
  line, and byte-order marks are dropped. Control characters are a mistake.
- Copies' letters may be in any alphabet, and `a` isn't `A`. Letters before a colon are a place's
  label even if they spell a stretch's mark, as in `{only: …}`.
- Inside a place, copies' letters before a colon are refused as a forgotten `|`, unless they only end
  a longer word. A capital after a small letter, as in `MayB:`, doesn't count as ending one. Nor do
  letters after a full stop, an angle bracket, ‘, ⸗, U+05BE or U+FF0D, as in `left.B:`.
- Loss marks count in the order typed. If the last survivor breaks off before another copy resumes,
  the edition has a gap there.
- A copy's own `⟨***⟩` is refused whether it's typed whole or closed up, and whichever copy is asked
  for. The mistake is reported at the text that completes the sign. For a gap that she conjectures, the
  editor can write `⟨* * *⟩`.
- Only the first mistake in a text is reported, and nothing else is printed. A stretch that's never
  closed is only noticed at the end of the text, so any other mistake is reported before it.

### Lines
- A line is a line as the editor typed it, so its number is the same whichever copy is the base.
  Nothing is wrapped. Blank lines, comments and lines of nothing but marks have no number, unless a gap
  with no text in it falls there. A line that the base omits by a place keeps its number, and is empty.
- A recovered copy has no line numbers, and leaves out the lines of which it has nothing.
- A range's numbers may have leading zeros, and any number of digits. Giving `--lines` twice is a
  mistake in the command.
- A range that's badly written is reported before the text is read. One that begins past the last line
  is reported after any mistake in the text or the copy's letter. A text with no lines has no range.

### Words and signs
- An apostrophe or a hyphen inside a word is part of it, so "sea's" and "sea-road" aren't occurrences
  of "sea". The apostrophes are ' ’ ‘ and U+02BC, and the hyphens are - ⸗ U+2010, U+2011, U+05BE and
  U+FF0D. One of each may stand together, as in "al-‘Aqaba", but two hyphens are a dash. U+02BC is a
  letter too, so it stays with a word even at its edge.
- In counting a word, it doesn't matter which kind of apostrophe or hyphen was typed, or whether the
  word has a mark that can't be seen, such as a soft hyphen.
- Brackets around part of a word belong to it, so "th[e]" is quoted whole, and isn't an occurrence of
  "the". They're ( ), [ ], ⟨ ⟩ and < >, and they don't break a word at a hyphen or an apostrophe, as in
  "k[ing]'s" and "[sea]-road". One inside a word needs no partner there, as in "th[e ki]ng".
- A full stop or a comma between two digits is part of the number. The last full stop of "A.D." isn't
  part of the word.
- Punctuation that touched a word which a copy omits closes up to the word beyond it, except:
  - where that could make one word of two, whichever word in fact lies beyond. So `the {*: sea | B:}-road`
    gives B "the -road", and `day {*: 1 | B:},000` gives B "day ,000", as it would after a number.
  - where the sign goes with an earlier word, and touches the omitted word in no copy. So
    `“Acre”{*: , a port, | B:} and` gives B `“Acre” and`.
  - where copies have the same wording from places that touch, and not all of them omit the word.

### Notes
- Readings are compared exactly, so case, spelling and punctuation all make a disagreement.
- A note leaves out the words with which all of a place's readings begin or end, except one beside
  disputed punctuation. It quotes at most two of the edition's words.
- A note doesn't show whether a sign at its edge touches the next word, unless that word is inside
  the place or touches it. `recover` has the spacing.
- Neighboring places that the same copies omit share a note, unless a copy omits one by its reading
  and the other by a stretch.
- The run that a copy omits goes from the first to the last words that any copy has in it. Stretches
  that overlap or meet make one run. The copy's own loss breaks it, even a loss with no text, and the
  lender's loss breaks the base's run in the same way.
- Notes begin together if they begin at the same place or the same common words. So a stretch that
  opens with another copy's addition begins there, and not at the first word that its note quotes.
- A stretch has text if any copy has words in it, even if the edition has none. So
  `are {omits V} {*: | R: very} {rejoins V}` gives `are ^] om. V (whole stretch)`, with no lender.
- Where all the copies that have a stretch are lost, and the rest omit it, the edition has no gap
  sign. A `lac.` note marks the point.
