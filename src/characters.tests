import ./helpers { header, mistake_in, parsed, recovered }
import ./markup

test "a line may end in any system's way" {
  text = "@copy A\none\ntwo\n".replace("\n", each("\n", "\r\n", "\r"))
  expect markup.parse(text).recover(0) == "one\ntwo\n"
}

test "a no-break space isn't a reading, or a line" {
  expect recovered("the \{*: red | B:\u{a0}} sea")[1] == "the sea"
  expect parsed("one\n\u{a0}\ntwo").lines.size == 2
}

test "a byte-order mark, left where two files were joined, doesn't make text of a comment" {
  expect recovered("one\n\u{feff}# part 2\ntwo")[0] == "one\ntwo"
}

test "a control character is a mistake" {
  expect mistake_in(header + each("a\u{1b}[2J", "a\u{7f}", "é\u{9b}2J", "a\u{c}", "a\u{85}"))
    == "4:2: this is a control character, and not text"
}
