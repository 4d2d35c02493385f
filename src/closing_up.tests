import server/scenarios { CommandResult, run_command }
import ./draft { Phrase, Word }
import ./edition { Edition }
import ./helpers { edition_of, header, mistake_in, notes_on, parsed, recovered }
import ./main { with_tool }

// Over an omitted word

test "punctuation closes up over an omitted word" {
  expect recovered(`the wind {*: blew | B:}, and`)[1] == "the wind, and"
  expect recovered(`he said “{*: very | B:} good”`)[1] == "he said “good”"
  expect recovered(`he said {*: “ | B:}'tis good`)[1] == "he said 'tis good"
}

test "a sign before an omitted word closes up to the word after it" {
  expect recovered(`We came to Acre—{*: that | B:} great port.`)[1] == "We came to Acre—great port."
  expect recovered(`He said—“{*: Now | B:} go home.”`)[1] == "He said—“go home.”"
  expect recovered(`He said “{*: Now | B:}{*: , | B:} go home.”`)[1] == "He said “go home.”"
  expect recovered(`We took the sea-{*: road | B:} to Tyre.`)[1] == "We took the sea- to Tyre."
}

test "a sign between two omitted words closes up to both sides, unless it could join them" {
  expect recovered(`Acre {*: then | B:}—{*: that | B:} port`)[1] == "Acre—port"
  expect recovered(`the {*: sea | B:}-{*: road | B:} to`)[1] == "the- to"
  expect recovered(`5 {*: 1 | B:},{*: 2 | B:} 000`)[1] == "5, 000"
}

test "a sign after a word keeps its space if it never touched the omitted word" {
  expect recovered(`to “Acre”{*: , a port, | B:} and`)[1] == "to “Acre” and"
  expect recovered(`to {A: Acre; | *:}{A: | *: Tyre;} and`)[0] == "to Acre; and"
}

// A dash can't be inside a word, so nothing may keep a space beside it.
test "a dash closes up over an omitted word, whatever else touches them" (
  start: Word?,
  omitted: Phrase,
  at: u8,
  is_mirrored: Bool,
) {
  var words: List<Word> = omitted
  words.insert(Int(at) % (words.size + 1), :sea)
  kept = start?.text else ""
  places = words.map(word => "\{A: {word.text} | B:}").join("")
  (typed, expected) = if is_mirrored {
    ("{places}—{kept}", "to—{kept} go\n")
  } else {
    ("{kept}—{places}", "to {kept}—go\n")
  }

  collated = parsed("to {typed} go", copies: "AB")
  expect collated.recover(1) == expected

  // Where punctuation is omitted next to the dash, the note quotes the word beyond it too.
  if (if is_mirrored { words.last() } else { words.first() }) == :sea {
    expect edition_of(collated, 0).ends_with("] om. B\n")
  }
}

test "a word that's omitted after a sign is noted as an omission" {
  expect notes_on(`We came to Acre—{*: that | B:} great port.`) == ["1  that] om. B"]
  expect notes_on(`He said—“{*: Now | B:} go home.”`) == ["1  Now] om. B"]
  expect notes_on(`He said “{*: Now | B:}{*: , | B:} go home.”`) == ["1  Now,] om. B"]
}

test "copies that have the same wording from different places agree" {
  expect notes_on(`said {A: “sea | *:}{A: | *: “sea}`) == []
  expect notes_on(`said {A: | *: ,}{A: , | D: so | *:} on`) == ["1  ,] ,so D"]
}

// Never making one word of two

test "closing up never makes one word of two" {
  expect recovered(`the {*: sea | B:}-road`)[1] == "the -road"
  expect recovered(`the {*: king | B:}'s men`)[1] == "the 's men"
  expect recovered("the \{*: sea | B:}\u{2011}road")[1] == "the \u{2011}road"
  expect recovered(`day 5 {*: 1 | B:},000 men`)[1] == "day 5 ,000 men"
}

test "a word that begins with a sign keeps the space before it" {
  expect recovered(`We rode to {*: al- | B:}‘Aqaba.`)[1] == "We rode to ‘Aqaba."
  expect recovered(`We found the {*: h | B:}⟨o⟩stel.`)[1] == "We found the ⟨o⟩stel."
  expect recovered(`We took the {*: sea | B:}⸗road.`)[1] == "We took the ⸗road."
  expect recovered(`We left {*: Acre | B:}.The end`)[1] == "We left .The end"
}

test "two of the base's words aren't run into one" {
  made = Edition(parsed(`We rode to {*: al- | B:}‘Aqaba.`), 1)
  expect made.lines.size == 1 and made.line_text(0) == "We rode to ‘Aqaba."
}

test "an omission doesn't hide an occurrence inside another word" {
  expect notes_on(`the {*: sea | A:}-road and {*: the | B: a} sky`).last() == "1  the²] a B"
  expect Edition(parsed(`the {*: sea | A:}-road and the sky`, copies: "AB"), 0).line_text(0)
    == "the -road and the sky"
}

// One of each sort that may be inside a word or a number, and one that never is.
const sample_signs: List<Text> = ["", "⸗", "‘", "⟨", ".", ",", "\u{ad}", "—"]

// Whether a reader takes two letters, or two digits, with this between them for one word.
fn reads_as_one(neighbor: Str, between: Str) -> Bool {
  seen = between.replace("\u{ad}", "")
  seen.replace("⟨", "") is "" | "⸗" | "‘" | "⸗‘" | "‘⸗"
    or seen == "."
    or (seen == "," and neighbor == "1")
}

// Each digit stands for a sign, and each _ for a word that B omits.
const layouts: List<Text> = [
  "1 _23", "12_ 3", "1_ _23", "12_ _3", "1 _2_ 3", " _123_ ", "1_ 2 _3", "1_ 2_ 3", "1 _2 _3",
  " _1 _2_ 3_ ",
]

test "two words stay two, whatever signs and omitted words are between them" {
  neighbor = each("a", "1")
  layout = each(layouts).replace("_", `{A: sea | B:}`).replace("1", each(sample_signs))
  for second in sample_signs {
    for third in sample_signs {
      body = neighbor + layout.replace("2", second).replace("3", third) + neighbor
      collated = parsed(body, copies: "AB")
      wording = collated.recover(1)
      expect not reads_as_one(neighbor, wording.trim_prefix(neighbor).trim_suffix("{neighbor}\n"))
      expect edition_of(collated, 1).contains("\n1  {wording}")
    }
  }
}

// After a mark

test "closing punctuation may follow a mark, with or without a space before the mark" {
  signs = each(",", ".", ";", ":", "!", "?", "”", "’", ")", "]") + each("", "—", "”)")
  space = each("", " ")
  expect recovered("salt \{omits B} \{lost C} silk{space}\{rejoins B}\{resumes C}{signs} and")
    == ["salt silk{signs} and", "salt{signs} and", "salt ⟨***⟩{signs} and"]
  expect recovered("salt{space}\{omits B}{signs}\{lost C}{signs}\{rejoins B} and")
    == ["salt{signs}{signs} and", "salt and", "salt{signs} ⟨***⟩"]
}

test "punctuation after a mark stays on its own line, and may have an escape" {
  expect recovered("salt \{omits B}\nsilk\{rejoins B}, and")[1] == "salt\n, and"
  expect recovered(`salt{lost B}\:\{ and`)[0] == `salt:{ and`
}

test "other text after a mark doesn't close up, and is refused if the mark would split it" {
  (typed, printed) = each(
    ("—", "—"),
    ("'", "'"),
    ("⟩.", "⟩."),
    (",and", ",and"),
    ("’s", "’s"),
    (".5", ".5"),
    (`,{*: ”}`, ",”"),
    (`{*: ,}`, ","),
  )
  expect recovered("salt \{lost B}{typed}")[0] == "salt {printed}"
  expect mistake_in(header + `salt{lost B}` + typed)
    == "4:13: a loss can't split a word or its punctuation; mark it at a space"
}

test "punctuation has to follow its mark directly, and a second mark doesn't hide a word after it" {
  expect recovered(`salt{lost B} , and`)[0] == "salt , and"
  expect mistake_in(header + `salt{lost B},{omits C}and`)
    == "4:23: a stretch can't split a word or its punctuation; mark it at a space"
}

// Either way

test "in closing up, a mark that can't be seen counts as a word" {
  expect recovered("salt \{*: \u{ad} | B:}, and")[1] == "salt, and"
  expect recovered("salt \{lost B},\u{ad} and")[0] == "salt ,\u{ad} and"
}

test "a word is counted with a bracket that has closed up to it" {
  (typed, word) = each(
    (`dom(inus{omits C}{rejoins C})`, "dom(inus)"),
    (`th⟨e {A: | *: king}⟩`, "th⟨e⟩"),
    (`({A: | *: so} t)he`, "(t)he"),
  )
  expect notes_on("{typed} and \{*: {word} | B: a}").last() == "1  {word}²] a B"
}

// Through the commands

const bazaar = """
  @copy A
  @copy B
  We bought salt \{omits B} and silk\{rejoins B}, and left.
  We came to Acre \{only A} that night \{end only}.
  He said “Rest \{lost B} two days\{resumes B}.” We did.

  """

test "punctuation after a mark closes up to borrowed words" with scenarios {
  expected = """
    A
    B  (base)

    1  We bought salt ⟨and silk⟩, and left.
    2  We came to Acre ⟨that night⟩.
    3  He said “Rest ⟨two days⟩.” We did.

    Notes
    1  and¹ silk] om. B (whole stretch, text from A)
    2  that night] om. B (whole stretch, text from A)
    3  two days] lac. B (text from A)

    """
  with_tool(() => {
    expect run_command("edition B -", input: bazaar) == CommandResult { stdout: expected }
  })
}

test "punctuation after a mark closes up to each copy's last word, or its gap" with scenarios {
  text = bazaar + `We saw Tyre{omits B}, a great port{rejoins B}.`
  whole = """
    We bought salt and silk, and left.
    We came to Acre that night.
    He said “Rest two days.” We did.
    We saw Tyre, a great port.

    """
  shorter = """
    We bought salt, and left.
    We came to Acre.
    He said “Rest ⟨***⟩.” We did.
    We saw Tyre.

    """
  with_tool(() => {
    expect run_command("recover A -", input: text) == CommandResult { stdout: whole }
    expect run_command("recover B -", input: text) == CommandResult { stdout: shorter }
  })
}

test "a recovered copy's signs close up over its omitted words and stretches" with scenarios {
  text = """
    @copy A
    @copy B
    We came to Acre \{A: then | B:}—\{A: that | B:} great port.
    We came to “Acre”\{A: , a port, | B:} and slept.
    He said \{A: “ | B:}\{A: Now | B:}, go.
    On day \{A: 1 | B:},000 we left.
    We bought salt \{omits B}
    and silk\{rejoins B}, and left.

    """
  expected = """
    We came to Acre—great port.
    We came to “Acre” and slept.
    He said, go.
    On day ,000 we left.
    We bought salt
    , and left.

    """
  with_tool(() => {
    expect run_command("recover B -", input: text) == CommandResult { stdout: expected }
  })
}
