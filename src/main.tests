// These tests run the real main on a simulated machine.
import random
import server/scenarios { CommandResult, run_command }
import ./model_driver
import ./random_changes { random_input }
import ./refusal { Word }

fn with_driver(scene: fn()) { scenarios.run(main, autostart: false, scene) }

// In a transcript, a line of input begins with "> ", and is followed by its answer.
fn check(transcript: Str) {
  var input = "", expected = CommandResult {}, number = 0
  for line in transcript.lines() {
    if line.strip_prefix("> ") is some(operation) {
      input.add("{operation}\n")
      number += 1
      continue
    }

    expected.stdout.add("{line}\n")
    if line.starts_with("error ") {
      expected.stderr.add("line {number}: {line}\n")
      expected.exit_code = 1
    }
  }

  with_driver(() => { expect run_command("", input: input) == expected })
}

test "a changed length reaches the order" with scenarios {
  check("""
    > set len m = 5[m]
    ok len
    > set h m = 2400[mm]
    ok h
    > set wall m2 = len * h
    ok wall
    > order board m2 = waste(wall, 10)
    ok board
    > get board
    board 13.200 m2 wasted
    > set len m = 6[m]
    ok len wall board
    > get wall
    wall 14.400 m2 raw
    > orders
    board 15.840 m2 wasted
    end
    """)
}

test "rounding up stops a change from spreading" with scenarios {
  check("""
    > set area m2 = 10[m2]
    ok area
    > order sheets ea = up(waste(area, 10) / 3[m2], 1)
    ok sheets
    > set mass kg = sheets * 20[kg]
    ok mass
    > set area m2 = 10.5[m2]
    ok area sheets
    > set area m2 = 11[m2]
    ok area sheets mass
    > get mass
    mass 100.000 kg wasted
    > set area cm2 = 110000[cm2]
    ok area
    """)
}

test "each deduction rule" with scenarios {
  check("""
    > rule r over 0.5[m2]
    ok r
    > set wall m2 = net(20[m2], r, 0.5[m2], 2, 2[m2], 3)
    ok wall
    > get wall
    wall 14.000 m2 raw
    > rule r excess 0.5[m2]
    ok r wall
    > get wall
    wall 15.500 m2 raw
    > rule r all
    ok r wall
    > get wall
    wall 13.000 m2 raw
    > rule r none
    ok r wall
    > get wall
    wall 20.000 m2 raw
    """)
}

test "cycles" with scenarios {
  check("""
    > set a m = 1[m]
    ok a
    > set b m = a * 2
    ok b
    > set c m = b + a
    ok c
    > set a m = c
    error cycle a c a
    > set d m = d
    error cycle d d
    > get c
    c 3.000 m raw
    """)
}

test "waste is carried exactly once" with scenarios {
  check("""
    > set a m2 = 10[m2]
    ok a
    > set b m2 = waste(a, 5)
    ok b
    > order c m2 = waste(b, 5)
    error waste-twice c
    > order c m2 = b + a
    error waste-mixed c
    > order c m2 = a
    error waste-missing c
    > set c ea = a / b
    error waste-place c
    > order c m2 = b + waste(a, 0)
    ok c
    > set a m2 = waste(10[m2], 2)
    error waste-twice b
    > get c
    c 20.500 m2 wasted
    """)
}

test "waste is moved in one change" with scenarios {
  check("""
    > set a m2 = waste(10[m2], 10); order b m2 = a * 2
    ok a b
    > set a m2 = 10[m2]
    error waste-missing b
    > get b
    b 22.000 m2 wasted
    > order b m2 = waste(a, 5) * 2; set a m2 = 10[m2]
    ok a b
    > get b
    b 21.000 m2 wasted
    > dump
    set a m2 = 10[m2]
    order b m2 = waste(a, 5) * 2
    end
    """)
}

test "units" with scenarios {
  check("""
    > set slab yd3 = 27[ft] * 10[ft] * 6[in]
    ok slab
    > get slab
    slab 5.000 yd3 raw
    > get slab m3
    slab 3.823 m3 raw
    > get slab m2
    error unit slab
    > set x m = 1[m] + 1[kg]
    error unit x
    > set x m = 1[rod]
    error bad-unit rod
    > set x m = 1.0005[m]
    ok x
    > get x
    x 1.001 m raw
    > set load t = 2[m3] * 2400[kg/m3]
    ok load
    > get load
    load 4.800 t raw
    """)
}

test "names" with scenarios {
  check("""
    > get a
    error unknown a
    > set a m =
    error syntax
    > set a m = 1[m]; set a m = 2[m]
    error repeat a
    > set a m = 1[m]; set b m = a; rule r all
    ok a r b
    > get r
    error kind r
    > del a
    error in-use a
    > del a; del b
    ok
    > dump
    rule r all
    end
    """)
}

test "faults in values" with scenarios {
  check("""
    > set n ea = 2
    ok n
    > set each m = 6[m] / n
    ok each
    > set n ea = 0
    error div-zero each
    > set z m = each - 4[m]
    error range z
    > rule r none
    ok r
    > set w m2 = net(1[m2], r, 2[m2], 1)
    error openings w
    > set w m2 = net(9[m2], r, 2[m2], 1.5)
    error range w
    > get each
    each 3.000 m raw
    """)
}

test "comments, blank lines and line ends" with scenarios {
  input =
    "# exact thirds\n\norders\ndump\nset a m = 2[m] / 3\r\nset b m = up(a * 3, 1[m])\nget a\nget b"
  with_driver(() => {
    expect run_command("", input: input)
      == CommandResult { stdout: "end\nend\nok a\nok b\na 0.667 m raw\nb 2.000 m raw\n" }
    expect run_command("", input: "") == CommandResult {}
    expect run_command("", input: " \t\r\n\t# a\n \tdump\t\ndump\r\r\ndump\r") == CommandResult {
      exit_code: 1,
      stdout: "end\nerror syntax\nerror syntax\n",
      stderr: "line 4: error syntax\nline 5: error syntax\n",
    }
  })
}

test "a query stands alone on its line" with scenarios {
  line =
    each("get", "get a m m", "get a;", "get a; get a", "get a kg / m", "dump a", "orders;", "go")
  check("> {line}\nerror syntax")
}

test "a line holds 65,536 bytes without its end" with scenarios {
  end = each("\n", "\r\n")
  lines = [
    "dump".pad_end(65_536),
    "#".pad_end(65_537),
    " ".repeat(200_000),
    "x",
    "#".repeat(65_537),
  ]
  with_driver(() => {
    expect run_command("", input: lines.join(end)) == CommandResult {
      exit_code: 1,
      stdout: "end\nerror limit\nerror limit\nerror syntax\nerror limit\n",
      stderr: "line 2: error limit\nline 3: error limit\nline 4: error syntax\nline 5: error limit\n",
    }
  })
}

test "any argument is a usage error" with scenarios {
  arguments = each("extra", "--help")
  with_driver(() => {
    expect run_command(arguments, input: "dump\n")
      == CommandResult { exit_code: 2, stderr: "usage\n" }
  })
}

// Returns what the driver printed.
fn check_against_model(seed: u32, line_count: Size) -> Text {
  var rng = random.new(seed)
  input = random_input(edit rng, line_count)
  expected = model_driver.run(input)
  with_driver(() => {
    actual = run_command("", input: input)
    expect actual.stdout == expected.stdout
    expect actual.stderr == expected.stderr
    expect actual.exit_code == expected.exit_code
  })

  expected.stdout
}

test "the driver writes what the model does, for random lines" (seed: u32) with scenarios {
  set_time_limit(120s)
  _ = check_against_model(seed, each(2, 150))
}

test "a long random input meets every refusal, and many readings" with scenarios {
  set_time_limit(120s)
  lines = check_against_model(1, 6000).lines()
  expect Word.all.all(word => lines.any(line => line.starts_with("error {word.text}")))
  expect lines.count(line => line.ends_with(" raw")) > 100
  expect lines.count(line => line.ends_with(" wasted")) > 100
}
