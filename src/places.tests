import ./helpers { header, mistake_in, recovered }

test "each copy has the common text and its own readings" {
  expect recovered(`We left {*: Venice | B: old Genoa} in {A, B: early | C:} May.`)
    == ["We left Venice in early May.", "We left old Genoa in early May.", "We left Venice in May."]
}

test "what touches a place joins each reading" {
  expect recovered(`to Cambalu{A: c | B: k | C:}, then`)
    == ["to Cambaluc, then", "to Cambaluk, then", "to Cambalu, then"]
  expect recovered(`it ended,{A: ” | BC:} he said`)
    == ["it ended,” he said", "it ended, he said", "it ended, he said"]
}

test "a place may be typed over several lines" {
  expect recovered("to \{A: the\n  sea\n | BC: land\n} at last")
    == ["to the sea at last", "to land at last", "to land at last"]
}

test "a comment inside a place isn't part of a reading" {
  expect recovered("to \{A: the\n  # check | this}\n sea |\n# faint\n BC: no #2}")
    == ["to the sea", "to no #2", "to no #2"]
  expect recovered("\{*: no\n\\#2}")[0] == "no #2"
  expect mistake_in(header + "\{*: x\n# y" + each("}", "\n\nz}"))
    == "4:1: this place has no closing }"
}

test "mistakes in who has a reading" {
  expect mistake_in(header + `é {A: x | B: y}`)
    == `4:3: C has no reading here; if it omits these words, add "| C:"`
  expect mistake_in(header + `{AB: x | BC: y}`) == "4:1: B has more than one reading here"
  expect mistake_in(header + `{ABC: x | *: y}`)
    == "4:1: no surviving copy is left to have the * reading"
  expect mistake_in(header + `{*: x | D: y}`) == "4:9: there's no copy D"
  expect mistake_in(header + `{*: x | BB: y}`) == "4:10: B is named twice"
  expect mistake_in(header + each(`{Venice | B: y}`, `{}`, `{: x}`))
    == `4:2: a reading begins with its copies and a colon, as in "A B:" or "*:"`
}

test "mistakes in braces" {
  expect mistake_in(header + each("a \{*: x", "a \{*: x\n\ny}"))
    == "4:3: this place has no closing }"
  expect mistake_in(header + `{*: x {*: y}}`)
    == `4:1: this place has to be closed before the next {`
  expect mistake_in(header + "A: x | B: y}")
    == `4:12: this } closes nothing; for a brace in the text, write \}`
}
