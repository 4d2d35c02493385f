// Assigns labels such as "AB|*" among the copies A, B and C.
fn assigned(typed: Str, lost: Str = "", omitting: Str = "") -> List<Size?> {
  labels = typed.split('|')
    .map(label => if label == "*" { Label.others } else { Label.named(label.char_list()) })
  var presence = Presence {}
  for letter in lost.chars { presence.losses.lose(letter) }
  for letter in omitting.chars { presence.stretches.omit(letter, 0) }
  assign(labels, ['A', 'B', 'C'], presence)
}

test "a copy has the reading that names it, or else the one marked *" {
  expect assigned("AC|B") == [0, 1, 0]
  expect assigned("*|B") == [0, 1, 0]
  expect assigned("B|*") == [1, 0, 1]
}

test "a lost copy has no reading" {
  expect assigned("*|B", lost: "C") == [0, 1, none]
  expect assigned("A|B", lost: "C") == [0, 1, none]
  expect assigned("AC|B", lost: "C") fails :reading_while_lost('C')
}

test "an omitting copy has no reading, and one that's also lost is only lost" {
  expect assigned("*|B", omitting: "C") == [0, 1, none]
  expect assigned("AC|B", omitting: "C") fails :reading_while_omitting('C')
  expect assigned("AB|*", omitting: "C") fails :others_are_omitting
  expect assigned("AC|B", lost: "C", omitting: "C") fails :reading_while_lost('C')
}

test "a surviving copy needs exactly one reading" {
  expect assigned("A|B") fails :no_reading('C')
  expect assigned("AB|BC") fails :two_readings('B')
  expect assigned("A|*|*") fails :two_readings('B')
}

test "a reading needs a copy" {
  expect assigned("AB|C|*") fails :unused_reading
  expect assigned("AB|*", lost: "C") fails :unused_reading
}
