import ./helpers { header, mistake_in, recovered }

test "each copy has the common text and its own readings" {
  expect recovered(`We left {*: Venice | B: old Genoa} in {A, B: early | C:} May.`)
    == ["We left Venice in early May.", "We left old Genoa in early May.", "We left Venice in May."]
}

test "what touches a place joins each reading" {
  expect recovered(`to Cambalu{A: c | B: k | C:}, then`)
    == ["to Cambaluc, then", "to Cambaluk, then", "to Cambalu, then"]
  expect recovered(`it ended,{A: ” | BC:} he said`)
    == ["it ended,” he said", "it ended, he said", "it ended, he said"]
}

test "punctuation closes up over an omitted word" {
  expect recovered(`the wind {*: blew | B:}, and`)[1] == "the wind, and"
  expect recovered(`he said “{*: very | B:} good”`)[1] == "he said “good”"
  expect recovered(`he said {*: “ | B:}'tis good`)[1] == "he said 'tis good"
}

test "a sign before an omitted word closes up to the word after it" {
  expect recovered(`We came to Acre—{*: that | B:} great port.`)[1] == "We came to Acre—great port."
  expect recovered(`He said—“{*: Now | B:} go home.”`)[1] == "He said—“go home.”"
  expect recovered(`He said “{*: Now | B:}{*: , | B:} go home.”`)[1] == "He said “go home.”"
  expect recovered(`We took the sea-{*: road | B:} to Tyre.`)[1] == "We took the sea- to Tyre."
}

test "a sign between two omitted words closes up to both sides, unless it could join them" {
  expect recovered(`Acre {*: then | B:}—{*: that | B:} port`)[1] == "Acre—port"
  expect recovered(`the {*: sea | B:}-{*: road | B:} to`)[1] == "the- to"
  expect recovered(`5 {*: 1 | B:},{*: 2 | B:} 000`)[1] == "5, 000"
}

test "a sign after a word keeps its space if it never touched the omitted word" {
  expect recovered(`to “Acre”{*: , a port, | B:} and`)[1] == "to “Acre” and"
  expect recovered(`to {A: Acre; | *:}{A: | *: Tyre;} and`)[0] == "to Acre; and"
}

test "closing up never makes one word of two" {
  expect recovered(`the {*: sea | B:}-road`)[1] == "the -road"
  expect recovered(`the {*: king | B:}'s men`)[1] == "the 's men"
  expect recovered("the \{*: sea | B:}\u{2011}road")[1] == "the \u{2011}road"
  expect recovered(`day 5 {*: 1 | B:},000 men`)[1] == "day 5 ,000 men"
}

test "a word that begins with a sign keeps the space before it" {
  expect recovered(`We rode to {*: al- | B:}‘Aqaba.`)[1] == "We rode to ‘Aqaba."
  expect recovered(`We found the {*: h | B:}⟨o⟩stel.`)[1] == "We found the ⟨o⟩stel."
  expect recovered(`We took the {*: sea | B:}⸗road.`)[1] == "We took the ⸗road."
  expect recovered(`We left {*: Acre | B:}.The end`)[1] == "We left .The end"
}

test "lines and paragraphs are kept, but not comments or lines that a copy omits" {
  body = "one\r\n# a comment\n  two\t too \n\n\n\{*: three | B:}\nfour"
  expect recovered(body)[0] == "one\ntwo too\n\nthree\nfour"
  expect recovered(body)[1] == "one\ntwo too\n\nfour"
}

test "a place may be typed over several lines" {
  expect recovered("to \{A: the\n  sea\n | BC: land\n} at last")
    == ["to the sea at last", "to land at last", "to land at last"]
}

test "a comment inside a place isn't part of a reading" {
  expect recovered("to \{A: the\n  # check | this}\n sea |\n# faint\n BC: no #2}")
    == ["to the sea", "to no #2", "to no #2"]
  expect recovered("\{*: no\n\\#2}")[0] == "no #2"
  expect mistake_in(header + "\{*: x\n# y" + each("}", "\n\nz}"))
    == "4:1: this place has no closing }"
}

test "a backslash escapes the markup's characters, and is otherwise text" {
  expect recovered(`\#1 \{a\} | \above/ {*: b\|c: d\\ | B:}`)[0] == `#1 {a} | \above/ b|c: d\`
}

test "a copy is named by any letter, and may be described" {
  expect parse("\u{feff}@copy β  Paris, fr. 1116 \r\n").manuscripts
    == [Manuscript { letter: 'β', description: "Paris, fr. 1116" }]
}

test "mistakes in naming the copies" {
  expect mistake_in(each("", "text"))
    == `1:1: name the copies first, each on a line such as "@copy A"`
  expect mistake_in(each("@copy", "@copy AB", "@copy 1"))
    == `1:1: a copy is named by one letter, as in "@copy A"`
  expect mistake_in("@copy A\n@copy A") == "2:1: there's already a copy A"
  expect mistake_in("@copy A\ntext\n@copy B") == "3:1: every @copy has to come before the text"
  expect mistake_in("@copies A") == `1:1: expected @copy; to begin a line of text with @, write \@`
}

test "mistakes in who has a reading" {
  expect mistake_in(header + `é {A: x | B: y}`)
    == `4:3: C has no reading here; if it omits these words, add "| C:"`
  expect mistake_in(header + `{AB: x | BC: y}`) == "4:1: B has more than one reading here"
  expect mistake_in(header + `{ABC: x | *: y}`)
    == "4:1: no surviving copy is left to have the * reading"
  expect mistake_in(header + `{*: x | D: y}`) == "4:9: there's no copy D"
  expect mistake_in(header + `{*: x | BB: y}`) == "4:10: B is named twice"
  expect mistake_in(header + each(`{Venice | B: y}`, `{}`, `{: x}`))
    == `4:2: a reading begins with its copies and a colon, as in "A B:" or "*:"`
}

test "a forgotten | doesn't turn a label into words" {
  expect mistake_in(header + each(`{*: May B: June}`, `{*: May BC:}`, `{B: May *: June}`))
    == `4:9: expected | before this reading; for a colon in the text, write \:`
  expect recovered(`{*: item B\: Acre: salt | B:}`)[0] == "item B: Acre: salt"
}

test "a forgotten | is noticed after a sign, and with a space before the colon" {
  body = each(`{*: May B : June}`, `{*: May,B: June}`, `{*: May\B: June}`, `{*: JulyB: June}`)
  expect mistake_in(header + body)
    == `4:9: expected | before this reading; for a colon in the text, write \:`
}

test "a forgotten | is noticed after a full stop or an angle bracket" {
  expect mistake_in(header + each(`{*: left.B: went}`, `{*: ⟨May⟩B: June}`, `{*: <May>B: June}`))
    == `4:10: expected | before this reading; for a colon in the text, write \:`
}

test "letters after some of a word's signs are its end, and after others a forgotten |" {
  ends_word = each("'’\u{2bc}-\u{2010}\u{2011}·()[]".char_list())
  expect recovered("\{*: sea{ends_word}B: so}")[0] == "sea{ends_word}B: so"
  for sign in "‘⸗\u{5be}\u{ff0d}⟨⟩<>.,".chars {
    expect mistake_in(header + "\{*: sea{sign}B: so}").starts_with("4:9: expected |")
  }
}

test "no label that's accepted after a | is taken for words when the | is mistyped" {
  first = "\{*: " + each("May", "May ", "May,", "“May”", "", "May\n")
  second = each("B", "BC", "B C", "B,C") + each("", " ", "\t", ",") + each(":}", ": June}")
  expect recovered("{first}|{second}")[1] is "" | "June"
  slip = each("", " ", "\\", "/", ";", "¦")
  expect mistake_in(header + first + slip + second).contains("expected |")
}

test "a word that only ends in a copy's letter may have a colon" {
  wording = each("sea", "Acre's", "12a", "e\u{301}a", "SEA", "sea-a", "x:y") + each(":", " :", "::")
  expect parse("@copy a\n@copy s\n@copy A\n\{*: {wording} so}").recover(0) == "{wording} so\n"
}

test "mistakes in braces" {
  expect mistake_in(header + each("a \{*: x", "a \{*: x\n\ny}"))
    == "4:3: this place has no closing }"
  expect mistake_in(header + `{*: x {*: y}}`)
    == `4:1: this place has to be closed before the next {`
  expect mistake_in(header + "A: x | B: y}")
    == `4:12: this } closes nothing; for a brace in the text, write \}`
}

test "a gap can't be typed as a reading" {
  expect mistake_in(header + `we {*: came | B: ⟨***⟩} home`)
    == `4:4: ⟨***⟩ would pass for lost pages; mark those as in {lost A}, or else write ⟨* * *⟩`
}

test "a gap can't be typed in a place, outside one, or partly in each" {
  signs = tokens.gap.text.char_list().map(c => "{c}")
  from = each(0..=signs.size)
  to = each(from..=signs.size)
  inside = signs[from..to].join("")
  middle = each(inside, "\{*: x | C: {inside}}", "\{*: {inside}}")
  body = each("", "a", "\{lost B} ") + signs[..from].join("") + middle + signs[to..].join("")
  expect mistake_in(header + body).contains("would pass for lost pages")
}

// What may be typed between two signs. Some leave B or C with nothing there, not even a space.
const joints: List<Text> = [
  "",
  " ",
  ` {*: x | B:}`,
  `{*: x | BC:} {*: y | B:} `,
  ` {omits B} x {rejoins B} {*: y | B:}`,
  `{*: x | BC:} {lost B}{resumes B} `,
  "\{*: x | B:}\n",
]

test "a text is refused just if some copy's own signs would be printed as a gap" {
  body = "{each("", "a")}⟨{each(joints)}*{each(joints)}*{each(joints)}*{each(joints)}⟩"

  // A plus is spaced just as an asterisk is, and can't be confused with a real gap.
  with_pluses = recovered(body.replace("*", "+").replace("+:", "*:"))
  if with_pluses.any(wording => wording.contains("⟨+++⟩")) {
    expect mistake_in(header + body).contains("would pass for lost pages")
  } else {
    expect recovered(body) == with_pluses.map(wording => wording.replace("+", "*"))
  }
}

test "an editor may mark a gap of her own in another way" {
  body = each("⟨* * *⟩", "⟨…⟩", "***")
  expect recovered(body) == [body, body, body]
}

test "closing punctuation may follow a mark, with or without a space before the mark" {
  signs = each(",", ".", ";", ":", "!", "?", "”", "’", ")", "]") + each("", "—", "”)")
  space = each("", " ")
  expect recovered("salt \{omits B} \{lost C} silk{space}\{rejoins B}\{resumes C}{signs} and")
    == ["salt silk{signs} and", "salt{signs} and", "salt ⟨***⟩{signs} and"]
  expect recovered("salt{space}\{omits B}{signs}\{lost C}{signs}\{rejoins B} and")
    == ["salt{signs}{signs} and", "salt and", "salt{signs} ⟨***⟩"]
}

test "punctuation after a mark stays on its own line, and may have an escape" {
  expect recovered("salt \{omits B}\nsilk\{rejoins B}, and")[1] == "salt\n, and"
  expect recovered(`salt{lost B}\:\{ and`)[0] == `salt:{ and`
}

test "other text after a mark doesn't close up, and is refused if the mark would split it" {
  (typed, printed) = each(
    ("—", "—"),
    ("'", "'"),
    ("⟩.", "⟩."),
    (",and", ",and"),
    ("’s", "’s"),
    (".5", ".5"),
    (`,{*: ”}`, ",”"),
    (`{*: ,}`, ","),
  )
  expect recovered("salt \{lost B}{typed}")[0] == "salt {printed}"
  expect mistake_in(header + `salt{lost B}` + typed)
    == "4:13: a loss can't split a word or its punctuation; mark it at a space"
}

test "punctuation has to follow its mark directly, and a second mark doesn't hide a word after it" {
  expect recovered(`salt{lost B} , and`)[0] == "salt , and"
  expect mistake_in(header + `salt{lost B},{omits C}and`)
    == "4:23: a stretch can't split a word or its punctuation; mark it at a space"
}

test "in closing up, a mark that can't be seen counts as a word" {
  expect recovered("salt \{*: \u{ad} | B:}, and")[1] == "salt, and"
  expect recovered("salt \{lost B},\u{ad} and")[0] == "salt ,\u{ad} and"
}
