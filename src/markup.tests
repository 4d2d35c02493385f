import ./helpers { header, mistake_in, recovered }

test "punctuation closes up over an omitted word" {
  expect recovered(`the wind {*: blew | B:}, and`)[1] == "the wind, and"
  expect recovered(`he said “{*: very | B:} good”`)[1] == "he said “good”"
  expect recovered(`he said {*: “ | B:}'tis good`)[1] == "he said 'tis good"
}

test "a sign before an omitted word closes up to the word after it" {
  expect recovered(`We came to Acre—{*: that | B:} great port.`)[1] == "We came to Acre—great port."
  expect recovered(`He said—“{*: Now | B:} go home.”`)[1] == "He said—“go home.”"
  expect recovered(`He said “{*: Now | B:}{*: , | B:} go home.”`)[1] == "He said “go home.”"
  expect recovered(`We took the sea-{*: road | B:} to Tyre.`)[1] == "We took the sea- to Tyre."
}

test "a sign between two omitted words closes up to both sides, unless it could join them" {
  expect recovered(`Acre {*: then | B:}—{*: that | B:} port`)[1] == "Acre—port"
  expect recovered(`the {*: sea | B:}-{*: road | B:} to`)[1] == "the- to"
  expect recovered(`5 {*: 1 | B:},{*: 2 | B:} 000`)[1] == "5, 000"
}

test "a sign after a word keeps its space if it never touched the omitted word" {
  expect recovered(`to “Acre”{*: , a port, | B:} and`)[1] == "to “Acre” and"
  expect recovered(`to {A: Acre; | *:}{A: | *: Tyre;} and`)[0] == "to Acre; and"
}

test "closing up never makes one word of two" {
  expect recovered(`the {*: sea | B:}-road`)[1] == "the -road"
  expect recovered(`the {*: king | B:}'s men`)[1] == "the 's men"
  expect recovered("the \{*: sea | B:}\u{2011}road")[1] == "the \u{2011}road"
  expect recovered(`day 5 {*: 1 | B:},000 men`)[1] == "day 5 ,000 men"
}

test "a word that begins with a sign keeps the space before it" {
  expect recovered(`We rode to {*: al- | B:}‘Aqaba.`)[1] == "We rode to ‘Aqaba."
  expect recovered(`We found the {*: h | B:}⟨o⟩stel.`)[1] == "We found the ⟨o⟩stel."
  expect recovered(`We took the {*: sea | B:}⸗road.`)[1] == "We took the ⸗road."
  expect recovered(`We left {*: Acre | B:}.The end`)[1] == "We left .The end"
}

test "lines and paragraphs are kept, but not comments or lines that a copy omits" {
  body = "one\r\n# a comment\n  two\t too \n\n\n\{*: three | B:}\nfour"
  expect recovered(body)[0] == "one\ntwo too\n\nthree\nfour"
  expect recovered(body)[1] == "one\ntwo too\n\nfour"
}

test "a backslash escapes the markup's characters, and is otherwise text" {
  expect recovered(`\#1 \{a\} | \above/ {*: b\|c: d\\ | B:}`)[0] == `#1 {a} | \above/ b|c: d\`
}

test "a copy is named by any letter, and may be described" {
  expect parse("\u{feff}@copy β  Paris, fr. 1116 \r\n").manuscripts
    == [Manuscript { letter: 'β', description: "Paris, fr. 1116" }]
}

test "mistakes in naming the copies" {
  expect mistake_in(each("", "text"))
    == `1:1: name the copies first, each on a line such as "@copy A"`
  expect mistake_in(each("@copy", "@copy AB", "@copy 1"))
    == `1:1: a copy is named by one letter, as in "@copy A"`
  expect mistake_in("@copy A\n@copy A") == "2:1: there's already a copy A"
  expect mistake_in("@copy A\ntext\n@copy B") == "3:1: every @copy has to come before the text"
  expect mistake_in("@copies A") == `1:1: expected @copy; to begin a line of text with @, write \@`
}

test "closing punctuation may follow a mark, with or without a space before the mark" {
  signs = each(",", ".", ";", ":", "!", "?", "”", "’", ")", "]") + each("", "—", "”)")
  space = each("", " ")
  expect recovered("salt \{omits B} \{lost C} silk{space}\{rejoins B}\{resumes C}{signs} and")
    == ["salt silk{signs} and", "salt{signs} and", "salt ⟨***⟩{signs} and"]
  expect recovered("salt{space}\{omits B}{signs}\{lost C}{signs}\{rejoins B} and")
    == ["salt{signs}{signs} and", "salt and", "salt{signs} ⟨***⟩"]
}

test "punctuation after a mark stays on its own line, and may have an escape" {
  expect recovered("salt \{omits B}\nsilk\{rejoins B}, and")[1] == "salt\n, and"
  expect recovered(`salt{lost B}\:\{ and`)[0] == `salt:{ and`
}

test "other text after a mark doesn't close up, and is refused if the mark would split it" {
  (typed, printed) = each(
    ("—", "—"),
    ("'", "'"),
    ("⟩.", "⟩."),
    (",and", ",and"),
    ("’s", "’s"),
    (".5", ".5"),
    (`,{*: ”}`, ",”"),
    (`{*: ,}`, ","),
  )
  expect recovered("salt \{lost B}{typed}")[0] == "salt {printed}"
  expect mistake_in(header + `salt{lost B}` + typed)
    == "4:13: a loss can't split a word or its punctuation; mark it at a space"
}

test "punctuation has to follow its mark directly, and a second mark doesn't hide a word after it" {
  expect recovered(`salt{lost B} , and`)[0] == "salt , and"
  expect mistake_in(header + `salt{lost B},{omits C}and`)
    == "4:23: a stretch can't split a word or its punctuation; mark it at a space"
}

test "in closing up, a mark that can't be seen counts as a word" {
  expect recovered("salt \{*: \u{ad} | B:}, and")[1] == "salt, and"
  expect recovered("salt \{lost B},\u{ad} and")[0] == "salt ,\u{ad} and"
}
