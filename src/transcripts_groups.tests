// Groups and their sums (R12, R13), and what `members` and `loose` list.
import server/scenarios
import ./main { check }

test "an order follows the rooms in its group" with scenarios {
  check("""
    > group walls m2 raw
    ok walls
    > order board ea = up(waste(sum(walls), 10) / 2.88[m2], 1)
    ok board
    > get board
    board 0.000 ea wasted
    > rule r over 0.5[m2]
    ok r
    > set hall m2 into walls = 30[m2]
    ok hall board
    > set bed m2 into walls = net(44[m2], r, 2[m2], 1)
    ok bed board
    > orders
    board 28.000 ea wasted
    end
    > set bath ft2 into walls = 21[m2]
    ok bath board
    > orders
    board 36.000 ea wasted
    end
    > members walls
    bath 21.000 m2 raw
    bed 42.000 m2 raw
    hall 30.000 m2 raw
    end
    > rule r none
    ok r bed board
    > del hall
    ok board
    > orders
    board 25.000 ea wasted
    end
    > members walls cm2
    bath 210000.000 cm2 raw
    bed 440000.000 cm2 raw
    end
    """)
}

test "a sum is worked out when its group gains or loses a member" with scenarios {
  check("""
    > group g m raw; group h m raw; set sg m = sum(g); set sh m = sum(h); set both m = sg + sh
    ok g h sg sh both
    > set a m into g = 2[m]
    ok a sg both
    > set a cm into g = 200[cm]
    ok a
    > set z m into g = 0[m]
    ok z sg
    > set a m into h = 2[m]
    ok a sg sh both
    > set a m into h,g=2[m]
    ok a sg both
    > get both
    both 4.000 m raw
    > set a m into g , h = 2[m]
    ok a
    > group g ft raw
    ok g
    > members g
    a 6.562 ft raw
    z 0.000 ft raw
    end
    > del z; set y m into g = 0[m]
    ok y sg
    > set a m = 2[m]
    ok a sh sg both
    > get both
    both 0.000 m raw
    > rule y all
    ok y sg
    > members g
    end
    """)
}

test "a subtotal is a member of another group, and a dump has them in order" with scenarios {
  check("""
    > set whole m2 = sum(house); set up1 m2 into house = sum(upstairs); set bed m2 into upstairs = len * 2.5[m]; set len m = 8[m]; set hall m2  into house= 7[m2] / 3; group upstairs m2 raw; group house  ft2 raw; set none m2 = sum(shed); group shed m2 raw
    ok house len shed upstairs bed hall none up1 whole
    > get whole
    whole 22.333 m2 raw
    > dump
    group house  ft2 raw
    set len m = 8[m]
    group shed m2 raw
    group upstairs m2 raw
    set bed m2 into upstairs = len * 2.5[m]
    set hall m2  into house= 7[m2] / 3
    set none m2 = sum(shed)
    set up1 m2 into house = sum(upstairs)
    set whole m2 = sum(house)
    end
    > set len m = 10[m]
    ok len bed up1 whole
    > set bed m2 into shed = len * 2.5[m]; del upstairs; del up1
    ok bed none whole
    > get whole
    whole 2.333 m2 raw
    > dump
    group house  ft2 raw
    set len m = 10[m]
    group shed m2 raw
    set bed m2 into shed = len * 2.5[m]
    set hall m2  into house= 7[m2] / 3
    set none m2 = sum(shed)
    set whole m2 = sum(house)
    end
    """)
}

test "loose shows what no order depends on" with scenarios {
  check("""
    > loose
    end
    > group walls m2 raw; group upstairs m2 raw; rule r all; set high m = 2.5[m]
    ok high r upstairs walls
    > set bed m2 into walls, upstairs = 16[m] * high; set bath m2 into upstairs = 21[m2]
    ok bath bed
    > loose
    bath 21.000 m2 raw
    bed 40.000 m2 raw
    high 2.500 m raw
    end
    > order paint l = waste(sum(walls), 5) / 10[m2/l]; set mass kg = paint * 1.5[kg/l]
    ok paint mass
    > loose
    bath 21.000 m2 raw
    mass 6.300 kg wasted
    end
    > set bath m2 into upstairs, walls = 21[m2]; del mass
    ok bath paint
    > loose
    end
    > set bed m2 = 16[m] * high
    ok bed paint
    > loose
    bed 40.000 m2 raw
    high 2.500 m raw
    end
    > orders
    paint 2.205 l wasted
    end
    """)
}

test "no word of groups is reserved" with scenarios {
  check("""
    > group into in raw; set sum in into into = 3[in]; set group in = sum( into ) + sum
    ok into sum group
    > get group
    group 6.000 in raw
    > members into mm
    sum 76.200 mm raw
    end
    > members into kg
    error unit into
    > members nope rod
    error bad-unit rod
    > members nope
    error unknown nope
    > members sum
    error kind sum
    > members
    error syntax
    > loose into
    error syntax
    > group g m
    error syntax
    > group g m dry
    error syntax
    > group g rod raw
    error bad-unit rod
    > set x m into = 1[m]
    error syntax
    > set x m into into, = 1[m]
    error syntax
    > set x m = sum()
    error syntax
    > set x m = sum(into, into)
    error syntax
    > set x m = sum((into))
    error syntax
    """)
}
