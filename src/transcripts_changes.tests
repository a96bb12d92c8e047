// What a change works out, and which refusal it gets (R9 to R11).
import server/scenarios
import ./main { check }

test "a changed length reaches the order" with scenarios {
  check("""
    > set len m = 5[m]
    ok len
    > set h m = 2400[mm]
    ok h
    > set wall m2 = len * h
    ok wall
    > order board m2 = waste(wall, 10)
    ok board
    > get board
    board 13.200 m2 wasted
    > set len m = 6[m]
    ok len wall board
    > get wall
    wall 14.400 m2 raw
    > orders
    board 15.840 m2 wasted
    end
    """)
}

test "rounding up stops a change from spreading" with scenarios {
  check("""
    > set area m2 = 10[m2]
    ok area
    > order sheets ea = up(waste(area, 10) / 3[m2], 1)
    ok sheets
    > set mass kg = sheets * 20[kg]
    ok mass
    > set area m2 = 10.5[m2]
    ok area sheets
    > set area m2 = 11[m2]
    ok area sheets mass
    > get mass
    mass 100.000 kg wasted
    > set area cm2 = 110000[cm2]
    ok area
    """)
}

test "names" with scenarios {
  check("""
    > get a
    error unknown a
    > set a m =
    error syntax
    > set a m = 1[m]; set a m = 2[m]
    error repeat a
    > set a m = 1[m]; set b m = a; rule r all
    ok a r b
    > get r
    error kind r
    > del a
    error in-use a
    > del a; del b
    ok
    > dump
    rule r all
    end
    """)
}

test "cycles" with scenarios {
  check("""
    > set a m = 1[m]
    ok a
    > set b m = a * 2
    ok b
    > set c m = b + a
    ok c
    > set a m = c
    error cycle a c a
    > set d m = d
    error cycle d d
    > get c
    c 3.000 m raw
    """)
}

test "cycles and names, with groups" with scenarios {
  check("""
    > group walls m2 raw; set a m2 into walls = 5[m2]; set total m2 = sum(walls); set spare m2 = total / 10
    ok walls a total spare
    > set t m2 into walls = sum(walls)
    error cycle t t
    > set spare m2 into walls = total / 10
    error cycle spare total spare
    > set a m2 into walls = spare
    error cycle a spare total a
    > set b m2 into walls, walls = 1[m2]
    error repeat walls
    > set b m2 into wals = 1[m2]
    error unknown wals
    > set b m2 into a = 1[m2]
    error kind a
    > set b m2 = sum(a)
    error kind a
    > set b m2 = walls
    error kind walls
    > set b m2 = net(9[m2], walls)
    error kind walls
    > rule walls all
    error kind walls
    > get walls
    error kind walls
    > del walls; del total; del spare
    error in-use walls
    > del walls; del a
    error in-use walls
    > members walls
    a 5.000 m2 raw
    end
    > set a m2 = spare; set b m2 into walls = 30[m2]
    ok b total spare a
    > get a
    a 3.000 m2 raw
    """)
}

test "the cycle that's reported is the shortest, and then the least" with scenarios {
  check("""
    > set a ea = 1; set y ea = a; set z ea = a; set d ea = a; set b ea = z + y; set c ea = d
    ok a d y z b c
    > set a ea = c + b
    error cycle a b y a
    > set a ea = b + z
    error cycle a z a
    > set x ea = x + e; set e ea = w; set w ea = w
    error cycle w w
    > group g ea raw; set s ea = sum(g); set y ea into g = a; set z ea into g = a
    ok g y z s
    > set a ea = s + c
    error cycle a c d a
    > set a ea = s
    error cycle a s y a
    > set a ea = 2
    ok a d y z b c s
    > get s
    s 4.000 ea raw
    """)
}

test "of several faults, the earliest step's is reported, and then the first met" with scenarios {
  check("""
    > set a ea = 1 / 0; order b ea = a; set c m = b
    error unit c
    > set a ea = 1 / 0; order b ea = a
    error waste-missing b
    > set a m = z; set z m = 1; rule r over 1
    error unit r
    > set a ea = 1; set b ea = a; rule r all
    ok a r b
    > del a; set c ea = z + y
    error unknown y
    > del b; set c ea = b + r
    error in-use b
    > del z; del z; del b; del b
    error repeat b
    > set c ea = waste(1, 101) / 0
    error range c
    > set c ea = up(0 - 1, 0)
    error div-zero c
    > set c ea = waste(waste(1, 0), waste(1, 0))
    error waste-twice c
    > set c rod = 1[ell] +
    error syntax
    > set c m = 1[m/rod] + 1[ell]
    error bad-unit rod
    > rule a all; set b m2 = net(r, a); set r m2 = 1[m2]
    ok a r b
    > dump
    rule a all
    set r m2 = 1[m2]
    set b m2 = net(r, a)
    end
    """)
}
