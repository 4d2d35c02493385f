// These tests run the real main on a simulated machine.
import server/scenarios { CommandResult, run_command, write_file }

const voyage = """
  @copy A Venice
  @copy B
  @copy C
  We left the port with \{*: the | B: a} fleet \{lost C}
  in \{A: May | B: June}.
  """

fn with_tool(scene: fn()) {
  scenarios.run(main, autostart: false, files: [("voyage", voyage)], scene)
}

fn refusal(exit_code: u8, message: Str) -> CommandResult {
  CommandResult { exit_code, stderr: "variants: {message}\n" }
}

test "recover prints a copy from a file or from standard input" with scenarios {
  with_tool(() => {
    expect run_command("recover B voyage")
      == CommandResult { stdout: "We left the port with a fleet\nin June.\n" }
    expect run_command("recover C -", input: voyage)
      == CommandResult { stdout: "We left the port with the fleet\n⟨***⟩\n" }
  })
}

test "edition prints the copies, the numbered text and the notes" with scenarios {
  expected = """
    A  Venice
    B
    C  (base)

    1  We left the port with the fleet
    2  ⟨in May.⟩

    Notes
    1  the²] a B
    2  in May.] lac. C (text from A)
    2  May] June B; lac. C

    """
  with_tool(() => {
    expect run_command("edition C voyage") == CommandResult { stdout: expected }
  })
}

test "a mistake in the text exits with 1, and prints nothing else" with scenarios {
  with_tool(() => {
    write_file("typo", "@copy A\nfine\n\{*: x | D: y}")
    expect run_command("recover A typo") == refusal(1, "typo:3:9: there's no copy D")
    write_file("latin", concat(["@copy A\ncit", [0xe9]]))
    expect run_command("recover A latin") == refusal(1, "latin: the text isn't UTF-8")
  })
}

test "a mistake in the command exits with 2" with scenarios {
  with_tool(() => {
    expect run_command("recover Z voyage") == refusal(2, "there's no copy Z; the text has A, B, C")
    expect run_command("recover A absent") == refusal(2, `"absent": no such file or folder`)
    expect run_command("recover").exit_code == 2
  })
}
