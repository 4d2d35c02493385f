import ./helpers { header, mistake_in, parsed, recovered }

test "a lost copy has one gap, and neither the common text nor the * reading" {
  expect recovered("one \{lost B} two\n\{*: three | C:}\nfour \{resumes B} five")
    == ["one two\nthree\nfour five", "one ⟨***⟩\nfive", "one two\nfour five"]
}

test "a copy may lack its beginning or its end" {
  expect recovered(`{lost A}one {resumes A}two{lost B C} three`)
    == ["⟨***⟩ two three", "one two ⟨***⟩", "one two ⟨***⟩"]
}

test "a loss shows even where no other copy has words" {
  expect recovered(`one {lost B}{resumes B} two`) == ["one two", "one ⟨***⟩ two", "one two"]
  expect recovered("one\n\{lost B}\n") == ["one", "one ⟨***⟩", "one"]
  expect recovered(`{lost B}`) == ["", "⟨***⟩", ""]
  expect recovered(`one {lost ABC} {resumes A} {resumes B} two`)
    == ["one ⟨***⟩ two", "one ⟨***⟩ two", "one ⟨***⟩"]
}

test "a line that only marks a loss isn't a line of the text" {
  expect parsed("one\n\{lost B}\ntwo\n\{resumes B}\nthree").lines.size == 3
}

test "mistakes in marking a loss" {
  expect mistake_in(header + `{lost B} {*: x | B:` + each("}", " y}"))
    == "4:10: B is lost here, so it can neither have words nor omit them"
  expect mistake_in(header + `{lost B} x {lost B}`) == "4:18: B is already lost"
  expect mistake_in(header + `{resumes B}`) == "4:10: B isn't lost"
  expect mistake_in(header + `{lost ABC} x`)
    == "4:12: every copy is lost here, so none can have this text"
  expect mistake_in(header + `Jeru{lost B}salem`)
    == "4:13: a loss can't split a word or its punctuation; mark it at a space"
  expect mistake_in(header + `{lost}`) == "4:6: expected a copy's letter"
  expect mistake_in(header + `{lost B 2}`) == "4:9: expected } after the copies' letters"
}
