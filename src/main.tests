// These tests run the real main on a simulated machine.
import server/scenarios { CommandResult, run_command, write_file }

const voyage = """
  @copy A Venice
  @copy B
  @copy C
  We left the port with \{*: the | B: a} fleet \{lost C}
  in \{A: May | B: June}.
  """

pub fn with_tool(scene: fn()) {
  scenarios.run(main, autostart: false, files: [("voyage", voyage)], scene)
}

fn refusal(exit_code: u8, message: Str) -> CommandResult {
  CommandResult { exit_code, stderr: "variants: {message}\n" }
}

test "recover prints a copy from a file or from standard input" with scenarios {
  with_tool(() => {
    expect run_command("recover B voyage")
      == CommandResult { stdout: "We left the port with a fleet\nin June.\n" }
    expect run_command("recover C -", input: voyage)
      == CommandResult { stdout: "We left the port with the fleet\n⟨***⟩\n" }
  })
}

test "edition prints the copies, the numbered text and the notes" with scenarios {
  expected = """
    A  Venice
    B
    C  (base)

    1  We left the port with the fleet
    2  ⟨in May.⟩

    Notes
    1  the²] a B
    2  in May.] lac. C (text from A)
    2  May] June B; lac. C

    """
  with_tool(() => {
    expect run_command("edition C voyage") == CommandResult { stdout: expected }
  })
}

test "a mistake in the text exits with 1, and prints nothing else" with scenarios {
  with_tool(() => {
    write_file("typo", "@copy A\nfine\n\{*: x | D: y}")
    expect run_command("recover A typo") == refusal(1, "typo:3:9: there's no copy D")
    write_file("latin", concat(["@copy A\ncit", [0xe9]]))
    expect run_command("recover A latin") == refusal(1, "latin: the text isn't UTF-8")
  })
}

test "a mistake in the command exits with 2" with scenarios {
  with_tool(() => {
    expect run_command("recover Z voyage") == refusal(2, "there's no copy Z; the text has A, B, C")
    expect run_command("recover A absent") == refusal(2, `"absent": no such file or folder`)
    expect run_command("recover").exit_code == 2
  })
}

const desert = """
  @copy F
  @copy Z
  @copy R
  @copy V
  @copy L

  He rides \{*: seven | V: eight} days \{lost L} along a dull road.
  \{omits V}
  For three days he finds no water, and what there is
  is \{*: bitter | Z: salt} and green, so that none can \{*: drink | Z: bear} it. \{resumes L}

  One drop would purge him \{*: ten | R: twelve} times.
  \{rejoins V}
  On the fourth day he comes to a river.
  """

test "a stretch with variants and the end of a loss inside it" with scenarios {
  expected = """
    F  (base)
    Z
    R
    V
    L

    1  He rides seven days along a dull road.
    2  For three days he finds no water, and what there is
    3  is bitter and green, so that none can drink it.

    4  One drop would purge him ten times.
    5  On the fourth day he comes to a river.

    Notes
    1    seven] eight V
    1–3  along … it.] lac. L
    2–4  For … times.] om. V (whole stretch)
    3    bitter] salt Z; om. V; lac. L
    3    drink] bear Z; om. V; lac. L
    4    ten] twelve R; om. V

    """
  with_tool(() => {
    expect run_command("edition F -", input: desert) == CommandResult { stdout: expected }
  })
}

test "an edition whose base omits a stretch" with scenarios {
  expected = """
    F
    Z
    R
    V  (base)
    L

    1  He rides eight days along a dull road.
    2  ⟨For three days he finds no water, and what there is⟩
    3  ⟨is bitter and green, so that none can drink it.⟩

    4  ⟨One drop would purge him ten times.⟩
    5  On the fourth day he comes to a river.

    Notes
    1    eight] seven FZRL
    1–3  along … it.] lac. L
    2–4  For … times.] om. V (whole stretch, text from F)
    3    bitter] salt Z; om. V; lac. L
    3    drink] bear Z; om. V; lac. L
    4    ten] twelve R; om. V

    """
  with_tool(() => {
    expect run_command("edition V -", input: desert) == CommandResult { stdout: expected }
  })
}

test "a copy is recovered without the stretch that it omits" with scenarios {
  expected = """
    He rides eight days along a dull road.

    On the fourth day he comes to a river.

    """
  with_tool(() => {
    expect run_command("recover V -", input: desert) == CommandResult { stdout: expected }
  })
}

test "a copy that's lost inside a stretch that it omits" with scenarios {
  text = """
    @copy A
    @copy B
    @copy C
    We bought \{omits B} salt and \{lost B} fine \{*: silk | C: wool} \{resumes B} and then \{rejoins B} camels.
    """
  expected = """
    A  (base)
    B
    C

    1  We bought salt and fine silk and then camels.

    Notes
    1  salt and¹] om. B (whole stretch)
    1  fine silk] lac. B
    1  silk] wool C; lac. B
    1  and² then] om. B (whole stretch)

    """
  with_tool(() => {
    expect run_command("edition A -", input: text) == CommandResult { stdout: expected }
  })
}

test "a lost base doesn't borrow from a copy that's omitting" with scenarios {
  text = """
    @copy A
    @copy B
    @copy C
    @copy D
    We sailed \{omits B} \{lost A} past \{*: two green | D: green} islands \{rejoins B} to Acre. \{resumes A} There we rested.
    """
  expected = """
    A  (base)
    B
    C
    D

    1  We sailed ⟨past two green islands to Acre.⟩ There we rested.

    Notes
    1  past … islands] lac. A (text from C)
    1  past … islands] om. B (whole stretch)
    1  two] om. BD; lac. A
    1  to Acre.] lac. A (text from B)

    """
  with_tool(() => {
    expect run_command("edition A -", input: text) == CommandResult { stdout: expected }
  })
}

test "a stretch that only some copies have" with scenarios {
  text = """
    @copy F
    @copy Z
    @copy R
    @copy V
    We reached the city. \{only Z R} The walls of the \{*: city | R: town} are \{*: high | R: very high}.
    \{omits Z} No army has taken them. \{rejoins Z} \{end only} Then we rested.
    """
  expected = """
    F  (base)
    Z
    R
    V

    1  We reached the city. ⟨The walls of the city are high.⟩
    2  ⟨No army has taken them.⟩ Then we rested.

    Notes
    1    The² … high.] om. F (whole stretch, text from Z)
    1–2  The² … them.] om. V (whole stretch)
    1    city²] town R; om. FV
    1    are ^] add. very R; om. FV
    2    No … them.] om. FZ (whole stretch, text from R)

    """
  with_tool(() => {
    expect run_command("edition F -", input: text) == CommandResult { stdout: expected }
  })
}

test "a mistake in a stretch is reported at its place, or at its opening mark" with scenarios {
  copies = "@copy A\n@copy B\n@copy C\n"
  with_tool(() => {
    write_file(
      "named",
      copies + "We sailed \{omits B}\nin \{A: May | B C: June}\n\{rejoins B} to Acre.\n",
    )
    expect run_command("edition A named")
      == refusal(1, "named:5:4: B omits this whole stretch, so a place can't name it")
    write_file("open", copies + "We sailed\n\{omits B} in May\nto Acre.\n")
    expect run_command("recover A open")
      == refusal(1, `open:5:1: this stretch is never closed by {rejoins B}`)
  })
}

test "a text is refused if any copy would close up into the sign for lost pages" with scenarios {
  advice = `mark those as in {lost A}, or else write ⟨* * *⟩`
  with_tool(() => {
    write_file("t.txt", "@copy A\n@copy B\nWe left Tyre.\nWe came ⟨*** \{A: then | B:}⟩ to Acre.\n")
    expect run_command(each("recover ", "edition ") + each("A", "B") + " t.txt")
      == refusal(1, "t.txt:4:14: ⟨***⟩ would pass for lost pages; {advice}")
  })
}

test "a copy may have a Greek letter, and a text may have comments and escapes" with scenarios {
  text = """
    # From the 1298 account.
    @copy A Venice
    @copy β Paris

    We rode to Cambalu\{A: c | β: k}, \{A: a great
    # faint here
    city | β: a town}.
    \{A: Amen. | β:}

    \\#2 is the \\\{second\\} book.

    """
  with_tool(() => {
    expect run_command("recover β -", input: text)
      == CommandResult { stdout: "We rode to Cambaluk, a town.\n\n#2 is the \{second} book.\n" }
  })
}

test "an edition with an addition, an omission over two lines and readings in quotation marks"
    with scenarios {
  text = """
    @copy A
    @copy B
    @copy C
    \{*: | B: So} we saw \{A: the sea | B: land; sky | C:} at dawn.
    We \{*: came to Acre | B:}
    \{*: and then we | B:} left.
    It \{*: rained | C: om. rain}.

    """
  expected = """
    A  (base)
    B
    C

    1  we saw the sea at dawn.
    2  We came to Acre
    3  and then we left.
    4  It rained.

    Notes
    1    ^ we] add. So B
    1    the sea] “land; sky” B; om. C
    2–3  came … we] om. B
    4    rained] “om. rain” C

    """
  with_tool(() => {
    expect run_command("edition A -", input: text) == CommandResult { stdout: expected }
  })
}

test "an edition notes each loss that has no text" with scenarios {
  text = """
    @copy A
    @copy B
    We left \{lost B}\{resumes B} Acre.
    We rode \{lost A B}\{resumes A B} home.
    \{lost B}

    """
  expected = """
    A  (base)
    B

    1  We left Acre.
    2  We rode ⟨***⟩ home.

    Notes
    1  left ^] lac. B
    2  ⟨***⟩] lac. AB
    2  home. ^] lac. B

    """
  with_tool(() => {
    expect run_command("edition A -", input: text) == CommandResult { stdout: expected }
  })
}

test "an edition counts whole words, and a bracket beside a full stop parts one" with scenarios {
  text = """
    @copy A
    @copy B
    From al-‘Aqaba we rode to \{A: Aqaba | B: Ayla}.
    The sea--road met the \{A: sea | B: lake}.
    We left.The wind took \{A: the | B: a} ship.
    In [A].D. 1271 \{A: a | B: one} man rode.

    """
  expected = """
    A  (base)
    B

    1  From al-‘Aqaba we rode to Aqaba.
    2  The sea--road met the sea.
    3  We left.The wind took the ship.
    4  In [A].D. 1271 a man rode.

    Notes
    1  Aqaba] Ayla B
    2  sea²] lake B
    3  the] a B
    4  a²] one B

    """
  with_tool(() => {
    expect run_command("edition A -", input: text) == CommandResult { stdout: expected }
  })
}

test "a mistake in a place is reported with its line and column" with scenarios {
  with_tool(() => {
    write_file("t.txt", "@copy A\n@copy B\nWe \{*: left.B: went} east.\n")
    expect run_command("edition A t.txt")
      == refusal(1, `t.txt:3:13: expected | before this reading; for a colon in the text, write \:`)
    write_file("t.txt", "@copy A\n@copy B\nWe left \{lost B} Acre.\nWe \{A: rode | B:} east.\n")
    expect run_command("recover A t.txt")
      == refusal(1, "t.txt:4:4: B is lost here, so it can neither have words nor omit them")
  })
}

const journey = """
  @copy F
  @copy Z
  @copy V

  We left Acre in \{*: May | Z: June}.
  \{lost V} The road was \{*: dull | Z: long}. \{resumes V}
  We rested.

  At the gate \{*: the | V: a} guard met us.
  \{only Z} He was old. \{end only}

  We bought \{*: salt | Z:} and silk.
  We slept.
  We rode on.
  For three days \{omits V} we found no water,
  or it was \{*: bitter | Z: salt}. \{rejoins V}
  Then we came to \{*: Kerman | Z: Cherman}.

  """

test "an extract keeps its lines' numbers, the paragraph breaks between them, and their notes"
    with scenarios {
  expected = """
    F  (base)
    Z
    V

    4  At the gate the guard met us.
    5  ⟨He was old.⟩

    6  We bought salt and silk.

    Notes
    4  the²] a V
    5  He … old.] om. FV (whole stretch, text from Z)
    6  salt] om. Z

    """
  with_tool(() => {
    expect run_command("edition F - --lines 4-6", input: journey)
      == CommandResult { stdout: expected }
  })
}

test "an extract with no notes has no heading for them" with scenarios {
  expected = """
    F  (base)
    Z
    V

    3  We rested.

    """
  with_tool(() => {
    expect run_command("edition F - --lines 3", input: journey)
      == CommandResult { stdout: expected }
  })
}

test "an extract has a note that ends further on" with scenarios {
  expected = """
    F  (base)
    Z
    V

    8  We rode on.
    9  For three days we found no water,

    Notes
    9–10  we … bitter.] om. V (whole stretch)

    """
  with_tool(() => {
    expect run_command("edition F - --lines 8-9", input: journey)
      == CommandResult { stdout: expected }
  })
}

test "an extract stops at the last line" with scenarios {
  expected = """
    F  (base)
    Z
    V

     9  For three days we found no water,
    10  or it was bitter.
    11  Then we came to Kerman.

    Notes
    9–10  we … bitter.] om. V (whole stretch)
    10    bitter] salt Z; om. V
    11    Kerman] Cherman Z

    """
  with_tool(() => {
    expect run_command("edition F - --lines 9-50", input: journey)
      == CommandResult { stdout: expected }
  })
}

test "asking for all the lines prints the whole edition" with scenarios {
  expected = """
    F  (base)
    Z
    V

     1  We left Acre in May.
     2  The road was dull.
     3  We rested.

     4  At the gate the guard met us.
     5  ⟨He was old.⟩

     6  We bought salt and silk.
     7  We slept.
     8  We rode on.
     9  For three days we found no water,
    10  or it was bitter.
    11  Then we came to Kerman.

    Notes
    1     May] June Z
    2     The … dull.] lac. V
    2     dull] long Z; lac. V
    4     the²] a V
    5     He … old.] om. FV (whole stretch, text from Z)
    6     salt] om. Z
    9–10  we … bitter.] om. V (whole stretch)
    10    bitter] salt Z; om. V
    11    Kerman] Cherman Z

    """
  with_tool(() => {
    expect run_command("edition F -" + each("", " --lines 1-11"), input: journey)
      == CommandResult { stdout: expected }
  })
}

test "a copy doesn't seem to agree in an extract that begins inside a stretch that it omits"
    with scenarios {
  text = "@copy A\n@copy B\n\{omits B} one\ntwo\nthree \{rejoins B}"
  expected = """
    A  (base)
    B

    2  two

    Notes
    1–3  one … three] om. B (whole stretch)

    """
  with_tool(() => {
    expect run_command("edition A - --lines 2", input: text) == CommandResult { stdout: expected }
  })
}

test "an extract that begins inside a loss says who is lost, and whose words it has"
    with scenarios {
  text = "@copy A\n@copy B\n\{lost A} one\ntwo \{resumes A}\n\{A: three | B: four}"
  expected = """
    A  (base)
    B

    2  ⟨two⟩
    3  three

    Notes
    1–2  one two] lac. A (text from B)
    3    three] four B

    """
  with_tool(() => {
    expect run_command("edition A - --lines 2-3", input: text) == CommandResult { stdout: expected }
  })
}

test "an extract from inside a loss and a stretch has both notes, the loss first" with scenarios {
  text = """
    @copy A
    @copy B
    @copy C
    We left \{lost A} \{omits C} Acre
    and \{B: rode} east
    for days. \{rejoins C} \{resumes A} We \{*: slept | C: ate}.

    """
  expected = """
    A  (base)
    B
    C

    2  ⟨and rode east⟩

    Notes
    1–3  Acre … days.] lac. A (text from B)
    1–3  Acre … days.] om. C (whole stretch)

    """
  with_tool(() => {
    expect run_command("edition A - --lines 2", input: text) == CommandResult { stdout: expected }
  })
}

test "an extract has an omission that runs on from the line before it" with scenarios {
  text = "@copy A\n@copy B\n\{A: one | B:}\n\{A: two | B:} three"
  expected = """
    A  (base)
    B

    2  two three

    Notes
    1–2  one two] om. B

    """
  with_tool(() => {
    expect run_command("edition A - --lines 2", input: text) == CommandResult { stdout: expected }
  })
}

test "an extract has the whole edition's brackets, and the line about them" with scenarios {
  text = "@copy A\n@copy B\n⟨one⟩\n\{lost A} two"
  expected = """
    A  (base)
    B

    Any borrowed words are in ⟪ ⟫, not ⟨ ⟩.

    2  ⟪two⟫

    Notes
    2  two] lac. A (text from B)

    """
  with_tool(() => {
    expect run_command("edition A - --lines 2", input: text) == CommandResult { stdout: expected }
  })
}

test "a range that begins past the end is refused with the number of lines" with scenarios {
  with_tool(() => {
    expect run_command("edition F - --lines 12-14", input: journey)
      == refusal(2, "--lines begins past the end; the edition has 11 lines")
    expect run_command("edition F - --lines 1", input: "@copy F\n")
      == refusal(2, "--lines begins past the end; the edition has 0 lines")
    expect run_command("edition F - --lines 1001", input: "@copy F\n" + "on\n".repeat(1000))
      == refusal(2, "--lines begins past the end; the edition has 1000 lines")
  })
}

test "a badly written range is a mistake in the command" with scenarios {
  rule = "has to be N or N-M in digits, where N is at least 1 and M is at least N"
  with_tool(() => {
    expect run_command("edition F - --lines " + each("6-4", "0", "-4", "four"), input: journey)
      == refusal(2, "--lines {rule} (see --help)")
  })
}

test "only an edition takes a range, and only one" with scenarios {
  with_tool(() => {
    expect run_command("recover A voyage --lines 1")
      == refusal(2, "unknown option --lines (see --help)")
    expect run_command("edition A voyage --lines 1 --lines 2")
      == refusal(2, "--lines was given twice (see --help)")
  })
}

test "a mistake in the text is refused even outside the range" with scenarios {
  with_tool(() => {
    write_file("t.txt", journey + "It is \{F: large | Z: great}.\n")
    expect run_command("edition F t.txt --lines " + each("1-2", "99"))
      == refusal(1, `t.txt:18:7: V has no reading here; if it omits these words, add "| V:"`)
  })
}
