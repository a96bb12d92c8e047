// What a change works out, and how its names and cycles are refused (R9 to R11).
import server/scenarios
import ../main { check }

test "a changed length reaches the order" with scenarios {
  check("""
    > set len m = 5[m]
    ok len
    > set h m = 2400[mm]
    ok h
    > set wall m2 = len * h
    ok wall
    > order board m2 = waste(wall, 10)
    ok board
    > get board
    board 13.200 m2 wasted
    > set len m = 6[m]
    ok len wall board
    > get wall
    wall 14.400 m2 raw
    > orders
    board 15.840 m2 wasted
    end
    """)
}

test "rounding up stops a change from spreading" with scenarios {
  check("""
    > set area m2 = 10[m2]
    ok area
    > order sheets ea = up(waste(area, 10) / 3[m2], 1)
    ok sheets
    > set mass kg = sheets * 20[kg]
    ok mass
    > set area m2 = 10.5[m2]
    ok area sheets
    > set area m2 = 11[m2]
    ok area sheets mass
    > get mass
    mass 100.000 kg wasted
    > set area cm2 = 110000[cm2]
    ok area
    """)
}

test "names" with scenarios {
  check("""
    > get a
    error unknown a
    > set a m =
    error syntax
    > set a m = 1[m]; set a m = 2[m]
    error repeat a
    > set a m = 1[m]; set b m = a; rule r all
    ok a r b
    > get r
    error kind r
    > del a
    error in-use a
    > del a; del b
    ok
    > dump
    rule r all
    end
    """)
}

test "cycles" with scenarios {
  check("""
    > set a m = 1[m]
    ok a
    > set b m = a * 2
    ok b
    > set c m = b + a
    ok c
    > set a m = c
    error cycle a c a
    > set d m = d
    error cycle d d
    > get c
    c 3.000 m raw
    """)
}

test "cycles and names, with groups" with scenarios {
  check("""
    > group walls m2 raw; set a m2 into walls = 5[m2]; set total m2 = sum(walls); set spare m2 = total / 10
    ok walls a total spare
    > set t m2 into walls = sum(walls)
    error cycle t t
    > set spare m2 into walls = total / 10
    error cycle spare total spare
    > set a m2 into walls = spare
    error cycle a spare total a
    > set b m2 into walls, walls = 1[m2]
    error repeat walls
    > set b m2 into wals = 1[m2]
    error unknown wals
    > set b m2 into a = 1[m2]
    error kind a
    > set b m2 = sum(a)
    error kind a
    > set b m2 = walls
    error kind walls
    > set b m2 = net(9[m2], walls)
    error kind walls
    > rule walls all
    error kind walls
    > get walls
    error kind walls
    > del walls; del total; del spare
    error in-use walls
    > del walls; del a
    error in-use walls
    > members walls
    a 5.000 m2 raw
    end
    > set a m2 = spare; set b m2 into walls = 30[m2]
    ok b total spare a
    > get a
    a 3.000 m2 raw
    """)
}
