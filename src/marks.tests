import ./helpers { parsed }

test "copies' letters that spell a stretch's mark are still a label" {
  label = each("omits", "rejoins", "omits B", "only", "only B", "end")
  collated = parsed("\{{label}: x | *: y}", copies: "Bomitsrejnlyd")
  for index, letter in collated.letters() {
    expect collated.recover(index) == if label.chars.has(letter) { "x\n" } else { "y\n" }
  }
}
