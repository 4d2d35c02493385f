import ./helpers { header, mistake_in, recovered }

test "lines and paragraphs are kept, but not comments or lines that a copy omits" {
  body = "one\r\n# a comment\n  two\t too \n\n\n\{*: three | B:}\nfour"
  expect recovered(body)[0] == "one\ntwo too\n\nthree\nfour"
  expect recovered(body)[1] == "one\ntwo too\n\nfour"
}

test "a backslash escapes the markup's characters, and is otherwise text" {
  expect recovered(`\#1 \{a\} | \above/ {*: b\|c: d\\ | B:}`)[0] == `#1 {a} | \above/ b|c: d\`
}

test "a copy is named by any letter, and may be described" {
  expect parse("\u{feff}@copy β  Paris, fr. 1116 \r\n").manuscripts
    == [Manuscript { letter: 'β', description: "Paris, fr. 1116" }]
}

test "mistakes in naming the copies" {
  expect mistake_in(each("", "text"))
    == `1:1: name the copies first, each on a line such as "@copy A"`
  expect mistake_in(each("@copy", "@copy AB", "@copy 1"))
    == `1:1: a copy is named by one letter, as in "@copy A"`
  expect mistake_in("@copy A\n@copy A") == "2:1: there's already a copy A"
  expect mistake_in("@copy A\ntext\n@copy B") == "3:1: every @copy has to come before the text"
  expect mistake_in("@copies A") == `1:1: expected @copy; to begin a line of text with @, write \@`
}
