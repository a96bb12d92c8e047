// Renaming an entry (R14).
import server/scenarios
import ./main { check }

test "a renamed room keeps its order, and its old name is free" with scenarios {
  check("""
    > set room2 m2 = 5[m] * 2[m]
    ok room2
    > order board ea = up(waste(room2, 10) / 3[m2], 1)
    ok board
    > rename room2 bath
    ok
    > get bath
    bath 10.000 m2 raw
    > rename board sheets
    ok
    > orders
    sheets 4.000 ea wasted
    end
    > dump
    set bath m2 = 5[m] * 2[m]
    order sheets ea = up(waste(bath, 10) / 3[m2], 1)
    end
    > set bath m2 = 20[m2]
    ok bath sheets
    > set room2 m2 = 1[m2]
    ok room2
    > orders
    sheets 8.000 ea wasted
    end
    > loose
    room2 1.000 m2 raw
    end
    """)
}

test "a group, a rule and a member can be renamed" with scenarios {
  check("""
    > group g m2 raw; group top m2 raw; rule r over 0.5[m2]
    ok g r top
    > set bed m2 into top,g = net(20[m2], r, 2[m2], 1)
    ok bed
    > set hall m2 into g = 12[m2]
    ok hall
    > order board m2 = waste(sum( g ), 10)
    ok board
    > rename g walls
    ok
    > rename r doors
    ok
    > rename bed study
    ok
    > members walls
    hall 12.000 m2 raw
    study 18.000 m2 raw
    end
    > dump
    rule doors over 0.5[m2]
    group top m2 raw
    group walls m2 raw
    set hall m2 into walls = 12[m2]
    set study m2 into top,walls = net(20[m2], doors, 2[m2], 1)
    order board m2 = waste(sum( walls ), 10)
    end
    > rule doors none
    ok doors study board
    > set bath m2 into walls = 8[m2]
    ok bath board
    > orders
    board 44.000 m2 wasted
    end
    """)
}

test "a refused rename changes nothing" with scenarios {
  check("""
    > set a m = 1[m]; set b m = a; rule r all; group g m raw
    ok a g r b
    > rename a
    error syntax
    > rename a c d
    error syntax
    > rename zz C
    error syntax
    > rename a ccccccccccccccccccccccccccccccccccccccccccccccccccccccccccccccccc
    error syntax
    > rename a c; set d ea = 1
    error syntax
    > set d ea = 1; rename a c
    error syntax
    > rename zz b
    error unknown zz
    > rename zz zz
    error unknown zz
    > rename a b
    error taken b
    > rename a r
    error taken r
    > rename r g
    error taken g
    > rename a a
    error taken a
    > dump
    set a m = 1[m]
    group g m raw
    rule r all
    set b m = a
    end
    """)
}

test "a rename leaves spacing, units, calls and longer names alone" with scenarios {
  check("""
    > set m m = 2.50[m]
    ok m
    > set m_1 m = 1[m]
    ok m_1
    > set  up m=up( m+m_1 ,\t2[m])  + m
    ok up
    > rename m run
    ok
    > rename up rename
    ok
    > dump
    set m_1 m = 1[m]
    set run m = 2.50[m]
    set  rename m=up( run+m_1 ,	2[m])  + run
    end
    >   rename\trename  trim{" "}
    ok
    > get trim
    trim 6.500 m raw
    """)
}

test "answers and refusals have the new name, and sort by it" with scenarios {
  check("""
    > set a ea = 1; set b ea = a + 1; set c ea = a + 2; set d ea = c - b
    ok a b c d
    > rename b z
    ok
    > set a ea = 5
    ok a c z d
    > get b
    error unknown b
    > set e ea = b
    error unknown b
    > del z
    error in-use z
    > set a ea = d
    error cycle a d c a
    > set a ea = z
    error cycle a z a
    > get z
    z 6.000 ea raw
    """)
}

test "two names are swapped through a third" with scenarios {
  check("""
    > set a m = 5[m]; set b m = 2[m]; set gap m = a - b
    ok a b gap
    > rename a t
    ok
    > rename b a
    ok
    > rename t b
    ok
    > dump
    set a m = 2[m]
    set b m = 5[m]
    set gap m = b - a
    end
    > set b m = 500[cm]
    ok b
    > set a m = 1[m]
    ok a gap
    > get gap
    gap 4.000 m raw
    > del gap
    ok
    > rename a gap
    ok
    > loose
    b 5.000 m raw
    gap 1.000 m raw
    end
    """)
}
