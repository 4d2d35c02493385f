import ./helpers { parsed }

// Returns the lines of the editions that are based on A, B and C.
fn editions(body: Str) -> List<Text> {
  collated = parsed(body)
  List.filled_by(3, base => {
    made = Edition(collated, base)
    List.filled_by(made.lines.size, index => made.line_text(index)).join("\n")
  })
}

test "an edition has its base's readings, even against the majority" {
  expect editions(`to {*: Acre | B: Tyre}.`) == ["to Acre.", "to Tyre.", "to Acre."]
}

test "where the base is lost, the first survivor's words are in brackets" {
  expect editions("we \{lost B} came\nto \{A: Acre | C: Tyre} \{resumes B} at last")[1]
    == "we ⟨came⟩\n⟨to Acre⟩ at last"
  expect editions(`{lost B} to {lost A} {C: Tyre}`)[1] == "⟨to Tyre⟩"
  expect editions(`to {lost B} {A: | C: old} {resumes B} Tyre`)[1] == "to Tyre"
}

test "the editor's own angle brackets can't pass for the edition's" {
  expect editions(`we ⟨all⟩ {lost B} came`)[1] == "we ⟨all⟩ ⟪came⟫"
  expect editions(`⟪we⟫ ⟨all⟩ {lost B} came`)[1] == "⟪we⟫ ⟨all⟩ ⟪⟪came⟫⟫"
  half = each("⟨ ⟪", "⟩ ⟫")
  expect editions("{half} \{lost B} came")[1] == "{half} ⟪⟪came⟫⟫"
}

test "borrowed asterisks can't pass for a gap" {
  expect editions("one \{lost B}\n***")[1] == "one\n⟪***⟫"
}

test "where every copy is lost, there's a gap" {
  expect editions(`we {lost ABC}{resumes A} home`)
    == ["we ⟨***⟩ home", "we ⟨***⟩ ⟨home⟩", "we ⟨***⟩ ⟨home⟩"]
}

test "a line that the base omits keeps its place" {
  expect editions("one\n\{*: two | B:}\nthree")[1] == "one\n\nthree"
}

test "where the base omits a stretch, its words are borrowed in the same brackets" {
  expect editions("we \{omits A} came\nto \{B: Acre | C: Tyre} \{rejoins A} at last")[0]
    == "we ⟨came⟩\n⟨to Acre⟩ at last"
  expect editions(`we ⟨all⟩ {omits B} came {rejoins B}`)[1] == "we ⟨all⟩ ⟪came⟫"
  expect editions(`one {omits B} *** {rejoins B}`)[1] == "one ⟪***⟫"
}

test "the lender is the first copy that's neither lost nor omitting" {
  body = `to {omits A} {lost B} {C: Tyre} {resumes B} {B: now | C: then} {rejoins A}`
  expect editions(body) == ["to ⟨Tyre now⟩", "to ⟨Tyre⟩ now", "to Tyre then"]
}

test "there's no gap where a copy only omits what the others have lost" {
  expect editions(`we {omits A} {lost BC}{resumes BC} {rejoins A} left`)
    == ["we left", "we left", "we left"]
}
