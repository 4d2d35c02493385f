import ./helpers { header, mistake_in, parsed, recovered }

test "a forgotten | doesn't turn a label into words" {
  expect mistake_in(header + each(`{*: May B: June}`, `{*: May BC:}`, `{B: May *: June}`))
    == `4:9: expected | before this reading; for a colon in the text, write \:`
  expect recovered(`{*: item B\: Acre: salt | B:}`)[0] == "item B: Acre: salt"
}

test "a forgotten | is noticed after a sign, and with a space before the colon" {
  body = each(`{*: May B : June}`, `{*: May,B: June}`, `{*: May\B: June}`, `{*: JulyB: June}`)
  expect mistake_in(header + body)
    == `4:9: expected | before this reading; for a colon in the text, write \:`
}

test "a forgotten | is noticed after a full stop or an angle bracket" {
  expect mistake_in(header + each(`{*: left.B: went}`, `{*: ⟨May⟩B: June}`, `{*: <May>B: June}`))
    == `4:10: expected | before this reading; for a colon in the text, write \:`
}

test "letters after some of a word's signs are its end, and after others a forgotten |" {
  ends_word = each("'’\u{2bc}-\u{2010}\u{2011}·()[]".char_list())
  expect recovered("\{*: sea{ends_word}B: so}")[0] == "sea{ends_word}B: so"
  for sign in "‘⸗\u{5be}\u{ff0d}⟨⟩<>.,".chars {
    expect mistake_in(header + "\{*: sea{sign}B: so}").starts_with("4:9: expected |")
  }
}

test "no label that's accepted after a | is taken for words when the | is mistyped" {
  first = "\{*: " + each("May", "May ", "May,", "“May”", "", "May\n")
  second = each("B", "BC", "B C", "B,C") + each("", " ", "\t", ",") + each(":}", ": June}")
  expect recovered("{first}|{second}")[1] is "" | "June"
  slip = each("", " ", "\\", "/", ";", "¦")
  expect mistake_in(header + first + slip + second).contains("expected |")
}

test "a word that only ends in a copy's letter may have a colon" {
  wording = each("sea", "Acre's", "12a", "e\u{301}a", "SEA", "sea-a", "x:y") + each(":", " :", "::")
  expect parsed("\{*: {wording} so}", copies: "asA").recover(0) == "{wording} so\n"
}
