#!/bin/sh
# Runs both commands on a text far longer than a book, with 26 copies, in short lines and in one.
set -eu

repeats=50000

# Usage: write_text SENTENCE SEPARATOR [FIRST_LINE LAST_LINE]
# Writes the file `text`, which repeats the sentence with the separator after it.
write_text() {
  awk -v repeats=$repeats -v sentence="$1" -v ORS="$2" -v first="${3-}" -v last="${4-}" 'BEGIN {
    for (code = 65; code <= 90; code++) printf "@copy %c\n", code
    printf "%s\n", first
    for (i = 0; i < repeats; i++) print sentence
    printf "%s\n", last
  }' > text
}

expect_count() {
  count=$(grep -oF -- "$2" out | wc -l)
  [ "$count" -eq "$1" ] || { echo "expected '$2' $1 times, but got $count"; exit 1; }
}

# Here each sentence has a place and a loss.
sentence='we left the port with {*: the | B: a | C:} fleet {lost D} in May. {resumes D}'
for separator in '\n' ' '; do
  write_text "$sentence" "$separator"
  "$PROGRAM" recover D text > out
  expect_count $repeats 'we left the port with the fleet ⟨***⟩'
  "$PROGRAM" edition A text > out
  expect_count $repeats '] a B; om. C'
  expect_count $repeats '] lac. D'
  if [ "$separator" = ' ' ]; then expect_count 1 '1  the¹⁰⁰⁰⁰⁰] a B; om. C'; fi
done

# Here signs are inside words, follow a mark, close up and come near to spelling a gap.
sentence='⟨T⟩he al-‘Aqaba—{*: he | B:} rode {omits C} on{rejoins C}, ⟨** {*: so | B:}⟩'
for separator in '\n' ' '; do
  write_text "$sentence" "$separator"
  "$PROGRAM" recover B text > out
  expect_count $repeats '⟨T⟩he al-‘Aqaba—rode on, ⟨**⟩'
done

write_text "$sentence" ' '
"$PROGRAM" edition A text > out
expect_count 1 '1  he⁵⁰⁰⁰⁰] om. B'

# Here one stretch runs through the whole text, and each sentence has another.
sentence='we left {omits E} the port with {*: the | B: a} fleet {rejoins E} in May.'
for separator in '\n' ' '; do
  write_text "$sentence" "$separator" '{only B C E}' '{end only} Amen.'
  "$PROGRAM" recover A text > out
  echo 'Amen.' | diff - out
  "$PROGRAM" recover E text > out
  expect_count $repeats 'we left in May.'
  "$PROGRAM" edition A text > out
  expect_count 1 '] om. ADFGHIJKLMNOPQRSTUVWXYZ (whole stretch, text from B)'
  expect_count $repeats '] om. E (whole stretch)'
  expect_count $repeats '] the C; om. ADEFGHIJKLMNOPQRSTUVWXYZ'
done

# An extract from the far end has the note that began on line 1, and one of every line is the edition.
write_text "$sentence" '\n' '{only B C E}' '{end only} Amen.'
"$PROGRAM" edition A text --lines $((repeats - 9))-$repeats > out
expect_count 10 '  ⟨we left the port with a fleet in May.⟩'
expect_count 10 '] om. E (whole stretch)'
expect_count 1 "1–$repeats  we … May.] om. AD"
"$PROGRAM" edition A text > whole
"$PROGRAM" edition A text --lines 1-99999999999999999999 > out
cmp whole out
