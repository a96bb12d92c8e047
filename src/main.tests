// These tests run the real main on a simulated machine.
import random
import server/scenarios { CommandResult, run_command }
import ./model_driver
import ./random_changes { all_names, random_input }
import ./refusal { Word }

fn with_driver(scene: fn()) { scenarios.run(main, autostart: false, scene) }

// In a transcript, a line of input begins with "> ", and is followed by its answer.
fn check(transcript: Str) {
  var input = "", expected = CommandResult {}, number = 0
  for line in transcript.lines() {
    if line.strip_prefix("> ") is some(operation) {
      input.add("{operation}\n")
      number += 1
      continue
    }

    expected.stdout.add("{line}\n")
    if line.starts_with("error ") {
      expected.stderr.add("line {number}: {line}\n")
      expected.exit_code = 1
    }
  }

  with_driver(() => { expect run_command("", input: input) == expected })
}

test "a changed length reaches the order" with scenarios {
  check("""
    > set len m = 5[m]
    ok len
    > set h m = 2400[mm]
    ok h
    > set wall m2 = len * h
    ok wall
    > order board m2 = waste(wall, 10)
    ok board
    > get board
    board 13.200 m2 wasted
    > set len m = 6[m]
    ok len wall board
    > get wall
    wall 14.400 m2 raw
    > orders
    board 15.840 m2 wasted
    end
    """)
}

test "rounding up stops a change from spreading" with scenarios {
  check("""
    > set area m2 = 10[m2]
    ok area
    > order sheets ea = up(waste(area, 10) / 3[m2], 1)
    ok sheets
    > set mass kg = sheets * 20[kg]
    ok mass
    > set area m2 = 10.5[m2]
    ok area sheets
    > set area m2 = 11[m2]
    ok area sheets mass
    > get mass
    mass 100.000 kg wasted
    > set area cm2 = 110000[cm2]
    ok area
    """)
}

test "each deduction rule" with scenarios {
  check("""
    > rule r over 0.5[m2]
    ok r
    > set wall m2 = net(20[m2], r, 0.5[m2], 2, 2[m2], 3)
    ok wall
    > get wall
    wall 14.000 m2 raw
    > rule r excess 0.5[m2]
    ok r wall
    > get wall
    wall 15.500 m2 raw
    > rule r all
    ok r wall
    > get wall
    wall 13.000 m2 raw
    > rule r none
    ok r wall
    > get wall
    wall 20.000 m2 raw
    """)
}

test "cycles" with scenarios {
  check("""
    > set a m = 1[m]
    ok a
    > set b m = a * 2
    ok b
    > set c m = b + a
    ok c
    > set a m = c
    error cycle a c a
    > set d m = d
    error cycle d d
    > get c
    c 3.000 m raw
    """)
}

test "waste is carried exactly once" with scenarios {
  check("""
    > set a m2 = 10[m2]
    ok a
    > set b m2 = waste(a, 5)
    ok b
    > order c m2 = waste(b, 5)
    error waste-twice c
    > order c m2 = b + a
    error waste-mixed c
    > order c m2 = a
    error waste-missing c
    > set c ea = a / b
    error waste-place c
    > order c m2 = b + waste(a, 0)
    ok c
    > set a m2 = waste(10[m2], 2)
    error waste-twice b
    > get c
    c 20.500 m2 wasted
    """)
}

test "waste is moved in one change" with scenarios {
  check("""
    > set a m2 = waste(10[m2], 10); order b m2 = a * 2
    ok a b
    > set a m2 = 10[m2]
    error waste-missing b
    > get b
    b 22.000 m2 wasted
    > order b m2 = waste(a, 5) * 2; set a m2 = 10[m2]
    ok a b
    > get b
    b 21.000 m2 wasted
    > dump
    set a m2 = 10[m2]
    order b m2 = waste(a, 5) * 2
    end
    """)
}

test "units" with scenarios {
  check("""
    > set slab yd3 = 27[ft] * 10[ft] * 6[in]
    ok slab
    > get slab
    slab 5.000 yd3 raw
    > get slab m3
    slab 3.823 m3 raw
    > get slab m2
    error unit slab
    > set x m = 1[m] + 1[kg]
    error unit x
    > set x m = 1[rod]
    error bad-unit rod
    > set x m = 1.0005[m]
    ok x
    > get x
    x 1.001 m raw
    > set load t = 2[m3] * 2400[kg/m3]
    ok load
    > get load
    load 4.800 t raw
    """)
}

test "names" with scenarios {
  check("""
    > get a
    error unknown a
    > set a m =
    error syntax
    > set a m = 1[m]; set a m = 2[m]
    error repeat a
    > set a m = 1[m]; set b m = a; rule r all
    ok a r b
    > get r
    error kind r
    > del a
    error in-use a
    > del a; del b
    ok
    > dump
    rule r all
    end
    """)
}

test "faults in values" with scenarios {
  check("""
    > set n ea = 2
    ok n
    > set each m = 6[m] / n
    ok each
    > set n ea = 0
    error div-zero each
    > set z m = each - 4[m]
    error range z
    > rule r none
    ok r
    > set w m2 = net(1[m2], r, 2[m2], 1)
    error openings w
    > set w m2 = net(9[m2], r, 2[m2], 1.5)
    error range w
    > get each
    each 3.000 m raw
    """)
}

test "an order follows the rooms in its group" with scenarios {
  check("""
    > group walls m2 raw
    ok walls
    > order board ea = up(waste(sum(walls), 10) / 2.88[m2], 1)
    ok board
    > get board
    board 0.000 ea wasted
    > rule r over 0.5[m2]
    ok r
    > set hall m2 into walls = 30[m2]
    ok hall board
    > set bed m2 into walls = net(44[m2], r, 2[m2], 1)
    ok bed board
    > orders
    board 28.000 ea wasted
    end
    > set bath ft2 into walls = 21[m2]
    ok bath board
    > orders
    board 36.000 ea wasted
    end
    > members walls
    bath 21.000 m2 raw
    bed 42.000 m2 raw
    hall 30.000 m2 raw
    end
    > rule r none
    ok r bed board
    > del hall
    ok board
    > orders
    board 25.000 ea wasted
    end
    > members walls cm2
    bath 210000.000 cm2 raw
    bed 440000.000 cm2 raw
    end
    """)
}

test "a sum is worked out when its group gains or loses a member" with scenarios {
  check("""
    > group g m raw; group h m raw; set sg m = sum(g); set sh m = sum(h); set both m = sg + sh
    ok g h sg sh both
    > set a m into g = 2[m]
    ok a sg both
    > set a cm into g = 200[cm]
    ok a
    > set z m into g = 0[m]
    ok z sg
    > set a m into h = 2[m]
    ok a sg sh both
    > set a m into h,g=2[m]
    ok a sg both
    > get both
    both 4.000 m raw
    > set a m into g , h = 2[m]
    ok a
    > group g ft raw
    ok g
    > members g
    a 6.562 ft raw
    z 0.000 ft raw
    end
    > del z; set y m into g = 0[m]
    ok y sg
    > set a m = 2[m]
    ok a sh sg both
    > get both
    both 0.000 m raw
    > rule y all
    ok y sg
    > members g
    end
    """)
}

test "waste is carried exactly once through a group" with scenarios {
  check("""
    > group tile m2 wasted; order all m2 = sum(tile)
    ok tile all
    > order bath m2 into tile = waste(10[m2], 15); set hall m2 into tile = waste(20[m2], 5)
    ok bath hall all
    > orders
    all 32.500 m2 wasted
    bath 11.500 m2 wasted
    end
    > set porch m2 into tile = 4[m2]
    error waste-mixed porch
    > order porch m2 into tile = 4[m2]
    error waste-mixed porch
    > set porch m into tile = 4[m]
    error unit porch
    > set more m2 = waste(sum(tile), 5)
    error waste-twice more
    > group tile m2 raw
    error waste-mixed bath
    > group tile m3 wasted
    error unit bath
    > group tile m2 raw; set bath m2 into tile = 10[m2]; set hall m2 into tile = 20[m2]
    error waste-missing all
    > get all
    all 32.500 m2 wasted
    > group tile m2 raw; set bath m2 into tile = 10[m2]; set hall m2 into tile = 20[m2]; order all m2 = waste(sum(tile), 10)
    ok tile bath hall all
    > orders
    all 33.000 m2 wasted
    end
    """)
}

test "cycles and names, with groups" with scenarios {
  check("""
    > group walls m2 raw; set a m2 into walls = 5[m2]; set total m2 = sum(walls); set spare m2 = total / 10
    ok walls a total spare
    > set t m2 into walls = sum(walls)
    error cycle t t
    > set spare m2 into walls = total / 10
    error cycle spare total spare
    > set a m2 into walls = spare
    error cycle a spare total a
    > set b m2 into walls, walls = 1[m2]
    error repeat walls
    > set b m2 into wals = 1[m2]
    error unknown wals
    > set b m2 into a = 1[m2]
    error kind a
    > set b m2 = sum(a)
    error kind a
    > set b m2 = walls
    error kind walls
    > set b m2 = net(9[m2], walls)
    error kind walls
    > rule walls all
    error kind walls
    > get walls
    error kind walls
    > del walls; del total; del spare
    error in-use walls
    > del walls; del a
    error in-use walls
    > members walls
    a 5.000 m2 raw
    end
    > set a m2 = spare; set b m2 into walls = 30[m2]
    ok b total spare a
    > get a
    a 3.000 m2 raw
    """)
}

test "a subtotal is a member of another group, and a dump has them in order" with scenarios {
  check("""
    > set whole m2 = sum(house); set up1 m2 into house = sum(upstairs); set bed m2 into upstairs = len * 2.5[m]; set len m = 8[m]; set hall m2  into house= 7[m2] / 3; group upstairs m2 raw; group house  ft2 raw; set none m2 = sum(shed); group shed m2 raw
    ok house len shed upstairs bed hall none up1 whole
    > get whole
    whole 22.333 m2 raw
    > dump
    group house  ft2 raw
    set len m = 8[m]
    group shed m2 raw
    group upstairs m2 raw
    set bed m2 into upstairs = len * 2.5[m]
    set hall m2  into house= 7[m2] / 3
    set none m2 = sum(shed)
    set up1 m2 into house = sum(upstairs)
    set whole m2 = sum(house)
    end
    > set len m = 10[m]
    ok len bed up1 whole
    > set bed m2 into shed = len * 2.5[m]; del upstairs; del up1
    ok bed none whole
    > get whole
    whole 2.333 m2 raw
    > dump
    group house  ft2 raw
    set len m = 10[m]
    group shed m2 raw
    set bed m2 into shed = len * 2.5[m]
    set hall m2  into house= 7[m2] / 3
    set none m2 = sum(shed)
    set whole m2 = sum(house)
    end
    """)
}

test "loose shows what no order depends on" with scenarios {
  check("""
    > loose
    end
    > group walls m2 raw; group upstairs m2 raw; rule r all; set high m = 2.5[m]
    ok high r upstairs walls
    > set bed m2 into walls, upstairs = 16[m] * high; set bath m2 into upstairs = 21[m2]
    ok bath bed
    > loose
    bath 21.000 m2 raw
    bed 40.000 m2 raw
    high 2.500 m raw
    end
    > order paint l = waste(sum(walls), 5) / 10[m2/l]; set mass kg = paint * 1.5[kg/l]
    ok paint mass
    > loose
    bath 21.000 m2 raw
    mass 6.300 kg wasted
    end
    > set bath m2 into upstairs, walls = 21[m2]; del mass
    ok bath paint
    > loose
    end
    > set bed m2 = 16[m] * high
    ok bed paint
    > loose
    bed 40.000 m2 raw
    high 2.500 m raw
    end
    > orders
    paint 2.205 l wasted
    end
    """)
}

test "no word of groups is reserved" with scenarios {
  check("""
    > group into in raw; set sum in into into = 3[in]; set group in = sum( into ) + sum
    ok into sum group
    > get group
    group 6.000 in raw
    > members into mm
    sum 76.200 mm raw
    end
    > members into kg
    error unit into
    > members nope rod
    error bad-unit rod
    > members nope
    error unknown nope
    > members sum
    error kind sum
    > members
    error syntax
    > loose into
    error syntax
    > group g m
    error syntax
    > group g m dry
    error syntax
    > group g rod raw
    error bad-unit rod
    > set x m into = 1[m]
    error syntax
    > set x m into into, = 1[m]
    error syntax
    > set x m = sum()
    error syntax
    > set x m = sum(into, into)
    error syntax
    > set x m = sum((into))
    error syntax
    """)
}

test "a renamed room keeps its order, and its old name is free" with scenarios {
  check("""
    > set room2 m2 = 5[m] * 2[m]
    ok room2
    > order board ea = up(waste(room2, 10) / 3[m2], 1)
    ok board
    > rename room2 bath
    ok
    > get bath
    bath 10.000 m2 raw
    > rename board sheets
    ok
    > orders
    sheets 4.000 ea wasted
    end
    > dump
    set bath m2 = 5[m] * 2[m]
    order sheets ea = up(waste(bath, 10) / 3[m2], 1)
    end
    > set bath m2 = 20[m2]
    ok bath sheets
    > set room2 m2 = 1[m2]
    ok room2
    > orders
    sheets 8.000 ea wasted
    end
    > loose
    room2 1.000 m2 raw
    end
    """)
}

test "a group, a rule and a member can be renamed" with scenarios {
  check("""
    > group g m2 raw; group top m2 raw; rule r over 0.5[m2]
    ok g r top
    > set bed m2 into top,g = net(20[m2], r, 2[m2], 1)
    ok bed
    > set hall m2 into g = 12[m2]
    ok hall
    > order board m2 = waste(sum( g ), 10)
    ok board
    > rename g walls
    ok
    > rename r doors
    ok
    > rename bed study
    ok
    > members walls
    hall 12.000 m2 raw
    study 18.000 m2 raw
    end
    > dump
    rule doors over 0.5[m2]
    group top m2 raw
    group walls m2 raw
    set hall m2 into walls = 12[m2]
    set study m2 into top,walls = net(20[m2], doors, 2[m2], 1)
    order board m2 = waste(sum( walls ), 10)
    end
    > rule doors none
    ok doors study board
    > set bath m2 into walls = 8[m2]
    ok bath board
    > orders
    board 44.000 m2 wasted
    end
    """)
}

test "a refused rename changes nothing" with scenarios {
  check("""
    > set a m = 1[m]; set b m = a; rule r all; group g m raw
    ok a g r b
    > rename a
    error syntax
    > rename a c d
    error syntax
    > rename zz C
    error syntax
    > rename a ccccccccccccccccccccccccccccccccccccccccccccccccccccccccccccccccc
    error syntax
    > rename a c; set d ea = 1
    error syntax
    > set d ea = 1; rename a c
    error syntax
    > rename zz b
    error unknown zz
    > rename zz zz
    error unknown zz
    > rename a b
    error taken b
    > rename a r
    error taken r
    > rename r g
    error taken g
    > rename a a
    error taken a
    > dump
    set a m = 1[m]
    group g m raw
    rule r all
    set b m = a
    end
    """)
}

test "a rename leaves spacing, units, calls and longer names alone" with scenarios {
  check("""
    > set m m = 2.50[m]
    ok m
    > set m_1 m = 1[m]
    ok m_1
    > set  up m=up( m+m_1 ,\t2[m])  + m
    ok up
    > rename m run
    ok
    > rename up rename
    ok
    > dump
    set m_1 m = 1[m]
    set run m = 2.50[m]
    set  rename m=up( run+m_1 ,	2[m])  + run
    end
    >   rename\trename  trim{" "}
    ok
    > get trim
    trim 6.500 m raw
    """)
}

test "answers and refusals have the new name, and sort by it" with scenarios {
  check("""
    > set a ea = 1; set b ea = a + 1; set c ea = a + 2; set d ea = c - b
    ok a b c d
    > rename b z
    ok
    > set a ea = 5
    ok a c z d
    > get b
    error unknown b
    > set e ea = b
    error unknown b
    > del z
    error in-use z
    > set a ea = d
    error cycle a d c a
    > set a ea = z
    error cycle a z a
    > get z
    z 6.000 ea raw
    """)
}

test "two names are swapped through a third" with scenarios {
  check("""
    > set a m = 5[m]; set b m = 2[m]; set gap m = a - b
    ok a b gap
    > rename a t
    ok
    > rename b a
    ok
    > rename t b
    ok
    > dump
    set a m = 2[m]
    set b m = 5[m]
    set gap m = b - a
    end
    > set b m = 500[cm]
    ok b
    > set a m = 1[m]
    ok a gap
    > get gap
    gap 4.000 m raw
    > del gap
    ok
    > rename a gap
    ok
    > loose
    b 5.000 m raw
    gap 1.000 m raw
    end
    """)
}

test "a rename stands alone on its line" with scenarios {
  line =
    each("rename", "rename a b;", "rename a b ;", "rename a b;del a", ";rename a b", "renamea b")
  check("> set a ea = 1\nok a\n> {line}\nerror syntax")
}

test "a room can't be in a group and in one that has its subtotal" with scenarios {
  check("""
    > group walls m2 raw; group upstairs m2 raw
    ok upstairs walls
    > set floor2 m2 into walls = sum(upstairs)
    ok floor2
    > order board m2 = waste(sum(walls), 10)
    ok board
    > set bath m2 into walls, upstairs = 20[m2]
    error counted-twice bath
    > orders
    board 0.000 m2 wasted
    end
    > members upstairs
    end
    > set bath m2 into upstairs = 20[m2]
    ok bath floor2 board
    > set bath m2 into upstairs, walls = 30[m2]
    error counted-twice bath
    > orders
    board 22.000 m2 wasted
    end
    """)
}

test "the least room that a new subtotal would count twice is named, even one worth 0"
    with scenarios {
  check("""
    > group walls m2 raw; group upstairs m2 raw
    ok upstairs walls
    > set hall m2 into upstairs, walls = 0[m2]; set bed m2 into walls, upstairs = 12[m2]
    ok bed hall
    > set floor2 m2 = sum(upstairs)
    ok floor2
    > set floor2 m2 into walls = (sum(upstairs))
    error counted-twice bed
    > rename bed study
    ok
    > set floor2 m2 into walls = sum(upstairs)
    error counted-twice hall
    > set floor2 m2 into walls = sum(upstairs); del hall; set study m2 into upstairs = 12[m2]
    ok study floor2
    > members walls
    floor2 12.000 m2 raw
    end
    """)
}

test "two routes are refused at any depth, once a quantity takes them" with scenarios {
  check("""
    > group site ea raw; group wing ea raw; group floor ea raw
    ok floor site wing
    > set f ea into wing = sum(floor); set w ea into site = sum(wing)
    ok f w
    > set door ea into floor, site = 1
    error counted-twice door
    > set f2 ea into site = sum(floor)
    ok f2
    > set door ea into floor = 1
    error counted-twice door
    > del f2
    ok
    > set door ea into floor = 1
    ok door f w
    > set f ea into wing, site = sum(floor)
    error counted-twice door
    > set f ea into wing, site = sum(floor); del door
    error counted-twice f
    > set f2 ea into wing = sum(floor)
    error counted-twice door
    > get w
    w 1.000 ea raw
    """)
}

test "any formula but a bare sum is taken as meant" with scenarios {
  check("""
    > group walls m2 raw; group tiled m2 raw
    ok tiled walls
    > set bath m2 into walls, tiled = 20[m2]
    ok bath
    > set both m2 = sum(walls) + sum(tiled)
    ok both
    > set layer m2 into walls = 1 * sum(tiled)
    ok layer both
    > set layer m2 into walls = sum(tiled); set z ea = both / 0[m2]
    error div-zero z
    > set layer m2 into walls = sum(tiled)
    error counted-twice bath
    > set t m2 = sum(tiled); set layer m2 into walls = t
    ok t layer
    > get both
    both 60.000 m2 raw
    """)
}

test "a whole dump is read back, with its end" with scenarios {
  check("""
    > set wall m2 = 10[m2]
    ok wall
    > order board m2 = waste(wall, 10) * 12
    ok board
    > end
    end
    > orders
    board 132.000 m2 wasted
    end
    > dump
    set wall m2 = 10[m2]
    order board m2 = waste(wall, 10) * 12
    end
    """)
}

test "end stands alone on its line, and isn't reserved" with scenarios {
  input =
    " \tend \nset end m = 2[m]\nend end\nend; set a ea = 1\nset a ea = 1; end\nen\nend\r\nget end\n"
  with_driver(() => {
    expect run_command("", input: input) == CommandResult {
      exit_code: 1,
      stdout: "end\nok end\n{"error syntax\n".repeat(4)}end\nend 2.000 m raw\n",
      stderr: [3, 4, 5, 6].map(number => "line {number}: error syntax\n").join(""),
    }
  })
}

test "a byte-order mark is skipped at the start of the input, and only there" with scenarios {
  with_driver(() => {
    expect run_command("", input: "\u{feff}set a m = 1[m]\r\ndump\r\n")
      == CommandResult { stdout: "ok a\nset a m = 1[m]\nend\n" }
    input = "\u{feff}# Ground floor\n\u{feff}set a m = 1[m]\nset b m = 2[m]\ndump\n"
    expect run_command("", input: input) == CommandResult {
      exit_code: 1,
      stdout: "error syntax\nok b\nset b m = 2[m]\nend\n",
      stderr: "line 2: error syntax\n",
    }
  })
}

test "comments, blank lines and line ends" with scenarios {
  input =
    "# exact thirds\n\norders\ndump\nset a m = 2[m] / 3\r\nset b m = up(a * 3, 1[m])\nget a\nget b"
  with_driver(() => {
    expect run_command("", input: input)
      == CommandResult { stdout: "end\nend\nok a\nok b\na 0.667 m raw\nb 2.000 m raw\n" }
    expect run_command("", input: "") == CommandResult {}
    expect run_command("", input: " \t\r\n\t# a\n \tdump\t\ndump\r\r\ndump\r") == CommandResult {
      exit_code: 1,
      stdout: "end\nerror syntax\nerror syntax\n",
      stderr: "line 4: error syntax\nline 5: error syntax\n",
    }
  })
}

test "a query stands alone on its line" with scenarios {
  line =
    each("get", "get a m m", "get a;", "get a; get a", "get a kg / m", "dump a", "orders;", "go")
  check("> {line}\nerror syntax")
}

test "a line holds 65,536 bytes without its end" with scenarios {
  end = each("\n", "\r\n")
  lines = [
    "dump".pad_end(65_536),
    "#".pad_end(65_537),
    " ".repeat(200_000),
    "x",
    "#".repeat(65_537),
  ]
  with_driver(() => {
    expect run_command("", input: lines.join(end)) == CommandResult {
      exit_code: 1,
      stdout: "end\nerror limit\nerror limit\nerror syntax\nerror limit\n",
      stderr: "line 2: error limit\nline 3: error limit\nline 4: error syntax\nline 5: error limit\n",
    }
  })
}

test "a byte-order mark changes no answer, whatever the first line's length and end"
    with scenarios {
  size = each(0, 65_533, 65_534, 65_536, 65_537, 65_540)
  line = each("", "#", "set a ea = 1", "end", " \u{feff}end").pad_end(size)
  input = "{line}{each("", "\r", "\ndump", "\r\ndump")}"
  with_driver(() => {
    expect run_command("", input: "\u{feff}{input}") == run_command("", input: input)
  })
}

test "any argument is a usage error" with scenarios {
  arguments = each("extra", "--help")
  with_driver(() => {
    expect run_command(arguments, input: "dump\n")
      == CommandResult { exit_code: 2, stderr: "usage\n" }
  })
}

// Returns what the driver printed.
fn check_against_model(seed: u32, line_count: Size) -> Text {
  var rng = random.new(seed)
  input = random_input(edit rng, line_count)
  expected = model_driver.run(input)
  with_driver(() => {
    actual = run_command("", input: input)
    expect actual.stdout == expected.stdout
    expect actual.stderr == expected.stderr
    expect actual.exit_code == expected.exit_code
  })

  expected.stdout
}

test "the driver writes what the model does, for random lines" (seed: u32) with scenarios {
  set_time_limit(120s)
  _ = check_against_model(seed, each(2, 150))
}

test "a long random input meets every refusal, and many readings" with scenarios {
  set_time_limit(120s)
  lines = check_against_model(1, 6000).lines()
  expect Word.all.all(word => lines.any(line => line.starts_with("error {word.text}")))
  expect lines.count(line => line.ends_with(" raw")) > 100
  expect lines.count(line => line.ends_with(" wasted")) > 100
}

// Returns what the driver prints for `queries`, once it has read `input`.
fn printed_after(input: Str, queries: Str) -> Text {
  before = run_command("", input: "{input}\n").stdout
  run_command("", input: "{input}\n{queries}").stdout[before.size..]
}

test "any saved dump loads cleanly, and only a whole one is answered by end" (seed: u32)
    with scenarios {
  set_time_limit(120s)
  var rng = random.new(seed)
  input = random_input(edit rng, 150)
  queries = "dump\norders\nloose\n{all_names.map(name => "get {name}\nmembers {name}\n").join("")}"
  with_driver(() => {
    saved = printed_after(input, "dump")
    loaded = run_command("", input: saved)
    expect loaded.exit_code == 0 and loaded.stderr == "" and loaded.stdout.lines().last() == "end"
    expect printed_after(saved, queries) == printed_after(input, queries)

    // The last line end may be lost, but no more.
    for size in [saved.size - 2, rng.below(saved.size - 1)] {
      expect not run_command("", input: saved[..size]).stdout.lines().has("end")
    }
  })
}
