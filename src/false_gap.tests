import ./helpers { header, mistake_in, recovered }

test "a gap can't be typed as a reading" {
  expect mistake_in(header + `we {*: came | B: ⟨***⟩} home`)
    == `4:4: ⟨***⟩ would pass for lost pages; mark those as in {lost A}, or else write ⟨* * *⟩`
}

test "a gap can't be typed in a place, outside one, or partly in each" {
  signs = tokens.gap.text.char_list().map(c => "{c}")
  from = each(0..=signs.size)
  to = each(from..=signs.size)
  inside = signs[from..to].join("")
  middle = each(inside, "\{*: x | C: {inside}}", "\{*: {inside}}")
  body = each("", "a", "\{lost B} ") + signs[..from].join("") + middle + signs[to..].join("")
  expect mistake_in(header + body).contains("would pass for lost pages")
}

// What may be typed between two signs. Some leave B or C with nothing there, not even a space.
const joints: List<Text> = [
  "",
  " ",
  ` {*: x | B:}`,
  `{*: x | BC:} {*: y | B:} `,
  ` {omits B} x {rejoins B} {*: y | B:}`,
  `{*: x | BC:} {lost B}{resumes B} `,
  "\{*: x | B:}\n",
]

test "a text is refused just if some copy's own signs would be printed as a gap" {
  body = "{each("", "a")}⟨{each(joints)}*{each(joints)}*{each(joints)}*{each(joints)}⟩"

  // A plus is spaced just as an asterisk is, and can't be confused with a real gap.
  with_pluses = recovered(body.replace("*", "+").replace("+:", "*:"))
  if with_pluses.any(wording => wording.contains("⟨+++⟩")) {
    expect mistake_in(header + body).contains("would pass for lost pages")
  } else {
    expect recovered(body) == with_pluses.map(wording => wording.replace("+", "*"))
  }
}

test "an editor may mark a gap of her own in another way" {
  body = each("⟨* * *⟩", "⟨…⟩", "***")
  expect recovered(body) == [body, body, body]
}
