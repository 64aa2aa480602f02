// These tests run the real main on a simulated machine.
import server/scenarios { CommandResult, run_command, start_command, write_file }

const glossary = """
  navigat|e [nautical]: of a crew
    1 [dated] to ~ a ship
      1.1 [US] to be its ~or
    2 to find the way
  aft: at the back
  """

const entries = """
  aft
    at the back

  navigate [nautical]
    of a crew
    1 [nautical, dated] to navigate a ship
      1.1 [nautical, dated, US] to be its navigator
    2 [nautical] to find the way

  """

fn with_tool(scene: fn()) {
  files = [("good", glossary), ("bad", "aft\n  2 back\nbow: ]\n")]
  scenarios.run(main, autostart: false, files: files.map(x => (x.0, x.1.bytes)), scene)
}

test "a glossary is read from a file or from standard input" with scenarios {
  with_tool(() => {
    expect run_command("good") == CommandResult { stdout: entries }
    expect run_command(each("", "-"), input: glossary) == CommandResult { stdout: entries }
    expect run_command("", input: "") == CommandResult {}
  })
}

test "the reverse word list follows the entries, and --only picks either" with scenarios {
  input = `aft: {arrière}`
  entry = "aft\n  arrière\n"
  list = "arrière → aft\n"
  with_tool(() => {
    expect run_command("", input: input)
      == CommandResult { stdout: "{entry}\nReverse word list\n-----------------\n{list}" }
    expect run_command("--only entries", input: input) == CommandResult { stdout: entry }
    expect run_command("--only reverse", input: input) == CommandResult { stdout: list }
  })
}

test "a named file is read in place of standard input, with or without --only" with scenarios {
  named = """
    north: \{nord}
    knot: le \{nœud}, or \{ nœud }
    bow^10: \{nœud}
    bow^2 [ropework]: \{nœud}
    stay: \{étai}
    sheet: \{écoute}
    rudder: \{Safran}
    salt: \{eau salée}

    """
  list = """
    eau salée → salt
    écoute → sheet
    étai → stay
    nœud → bow² [ropework]; bow¹⁰; knot
    nord → north
    Safran → rudder

    """
  input = "keel: \{quille}\n"
  with_tool(() => {
    write_file("g.txt", named)
    expect run_command("g.txt --only reverse", input: input) == CommandResult { stdout: list }
    expect run_command("good --only entries", input: input) == CommandResult { stdout: entries }
    expect run_command("good", input: input) == CommandResult { stdout: entries }
  })
}

test "mistakes are listed with their lines, and nothing is printed" with scenarios {
  stderr = """
    bad:2: sense 2 is out of order: expected 1
    bad:3: ] doesn't belong here (write \\] for the plain character)

    """
  with_tool(() => {
    expect run_command("bad") == CommandResult { exit_code: 1, stderr }
    expect run_command(each("", "--only entries", "--only reverse"), input: "aft: <bow>")
      == CommandResult { exit_code: 1, stderr: "-:1: there's no entry \"bow\"\n" }
  })
}

test "a missing file or a wrong option exits with 2" with scenarios {
  with_tool(() => {
    expect run_command("x")
      == CommandResult { exit_code: 2, stderr: "expand-entries: \"x\": no such file or folder\n" }
    expect run_command("--wrong").exit_code == 2
    expect run_command("--help").stdout.contains("usage")
  })
}

test "a reader that goes away ends the tool with 141" with scenarios {
  with_tool(() => {
    process = start_command("good")
    process.close_output()
    expect process.wait_for_exit(1m) == 141
  })
}
