// How the driver reads its lines, bytes and arguments. These tests run the real main on a simulated
// machine, as do those of the library's rules in transcripts_*.tests.
import server/scenarios { CommandResult, run_command }

pub fn with_driver(scene: fn()) { scenarios.run(main, autostart: false, scene) }

// In a transcript, a line of input begins with "> ", and is followed by its answer.
pub fn check(transcript: Str) {
  var input = "", expected = CommandResult {}, number = 0
  for line in transcript.lines() {
    if line.strip_prefix("> ") is some(operation) {
      input.add("{operation}\n")
      number += 1
      continue
    }

    expected.stdout.add("{line}\n")
    if line.starts_with("error ") {
      expected.stderr.add("line {number}: {line}\n")
      expected.exit_code = 1
    }
  }

  with_driver(() => { expect run_command("", input: input) == expected })
}

test "comments, blank lines and line ends" with scenarios {
  input =
    "# exact thirds\n\norders\ndump\nset a m = 2[m] / 3\r\nset b m = up(a * 3, 1[m])\nget a\nget b"
  with_driver(() => {
    expect run_command("", input: input)
      == CommandResult { stdout: "end\nend\nok a\nok b\na 0.667 m raw\nb 2.000 m raw\n" }
    expect run_command("", input: "") == CommandResult {}
    expect run_command("", input: " \t\r\n\t# a\n \tdump\t\ndump\r\r\ndump\r") == CommandResult {
      exit_code: 1,
      stdout: "end\nerror syntax\nerror syntax\n",
      stderr: "line 4: error syntax\nline 5: error syntax\n",
    }
  })
}

test "a line holds 65,536 bytes without its end" with scenarios {
  end = each("\n", "\r\n")
  lines = [
    "dump".pad_end(65_536),
    "#".pad_end(65_537),
    " ".repeat(200_000),
    "x",
    "#".repeat(65_537),
  ]
  with_driver(() => {
    expect run_command("", input: lines.join(end)) == CommandResult {
      exit_code: 1,
      stdout: "end\nerror limit\nerror limit\nerror syntax\nerror limit\n",
      stderr: "line 2: error limit\nline 3: error limit\nline 4: error syntax\nline 5: error limit\n",
    }
  })
}

test "a query stands alone on its line" with scenarios {
  line =
    each("get", "get a m m", "get a;", "get a; get a", "get a kg / m", "dump a", "orders;", "go")
  check("> {line}\nerror syntax")
}

test "a rename stands alone on its line" with scenarios {
  line =
    each("rename", "rename a b;", "rename a b ;", "rename a b;del a", ";rename a b", "renamea b")
  check("> set a ea = 1\nok a\n> {line}\nerror syntax")
}

test "end stands alone on its line, and isn't reserved" with scenarios {
  input =
    " \tend \nset end m = 2[m]\nend end\nend; set a ea = 1\nset a ea = 1; end\nen\nend\r\nget end\n"
  with_driver(() => {
    expect run_command("", input: input) == CommandResult {
      exit_code: 1,
      stdout: "end\nok end\n{"error syntax\n".repeat(4)}end\nend 2.000 m raw\n",
      stderr: [3, 4, 5, 6].map(number => "line {number}: error syntax\n").join(""),
    }
  })
}

test "a whole dump is read back, with its end" with scenarios {
  check("""
    > set wall m2 = 10[m2]
    ok wall
    > order board m2 = waste(wall, 10) * 12
    ok board
    > end
    end
    > orders
    board 132.000 m2 wasted
    end
    > dump
    set wall m2 = 10[m2]
    order board m2 = waste(wall, 10) * 12
    end
    """)
}

test "a byte-order mark is skipped at the start of the input, and only there" with scenarios {
  with_driver(() => {
    expect run_command("", input: "\u{feff}set a m = 1[m]\r\ndump\r\n")
      == CommandResult { stdout: "ok a\nset a m = 1[m]\nend\n" }
    input = "\u{feff}# Ground floor\n\u{feff}set a m = 1[m]\nset b m = 2[m]\ndump\n"
    expect run_command("", input: input) == CommandResult {
      exit_code: 1,
      stdout: "error syntax\nok b\nset b m = 2[m]\nend\n",
      stderr: "line 2: error syntax\n",
    }
  })
}

test "a byte-order mark changes no answer, whatever the first line's length and end"
    with scenarios {
  size = each(0, 65_533, 65_534, 65_536, 65_537, 65_540)
  line = each("", "#", "set a ea = 1", "end", " \u{feff}end").pad_end(size)
  input = "{line}{each("", "\r", "\ndump", "\r\ndump")}"
  with_driver(() => {
    expect run_command("", input: "\u{feff}{input}") == run_command("", input: input)
  })
}

test "any argument is a usage error" with scenarios {
  arguments = each("extra", "--help")
  with_driver(() => {
    expect run_command(arguments, input: "dump\n")
      == CommandResult { exit_code: 2, stderr: "usage\n" }
  })
}
