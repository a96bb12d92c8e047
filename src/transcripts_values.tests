// Units, exact values and the calls (R1 to R5, R8).
import server/scenarios
import ./main { check }

test "units" with scenarios {
  check("""
    > set slab yd3 = 27[ft] * 10[ft] * 6[in]
    ok slab
    > get slab
    slab 5.000 yd3 raw
    > get slab m3
    slab 3.823 m3 raw
    > get slab m2
    error unit slab
    > set x m = 1[m] + 1[kg]
    error unit x
    > set x m = 1[rod]
    error bad-unit rod
    > set x m = 1.0005[m]
    ok x
    > get x
    x 1.001 m raw
    > set load t = 2[m3] * 2400[kg/m3]
    ok load
    > get load
    load 4.800 t raw
    """)
}

test "each deduction rule" with scenarios {
  check("""
    > rule r over 0.5[m2]
    ok r
    > set wall m2 = net(20[m2], r, 0.5[m2], 2, 2[m2], 3)
    ok wall
    > get wall
    wall 14.000 m2 raw
    > rule r excess 0.5[m2]
    ok r wall
    > get wall
    wall 15.500 m2 raw
    > rule r all
    ok r wall
    > get wall
    wall 13.000 m2 raw
    > rule r none
    ok r wall
    > get wall
    wall 20.000 m2 raw
    """)
}

test "faults in values" with scenarios {
  check("""
    > set n ea = 2
    ok n
    > set each m = 6[m] / n
    ok each
    > set n ea = 0
    error div-zero each
    > set z m = each - 4[m]
    error range z
    > rule r none
    ok r
    > set w m2 = net(1[m2], r, 2[m2], 1)
    error openings w
    > set w m2 = net(9[m2], r, 2[m2], 1.5)
    error range w
    > get each
    each 3.000 m raw
    """)
}

test "a wall in feet becomes whole sheets, and follows its rule's threshold" with scenarios {
  check("""
    > rule doors over 1[m2]; set wall ft2 = net(40[ft] * 8[ft], doors, 3[ft] * 7[ft], 2, 4[ft2], 3)
    ok doors wall
    > order sheets ea = up(waste(wall, 12.5) / (4[ft] * 8[ft]), 1); order nails lb = sheets * 0.25[lb]
    ok sheets nails
    > get wall
    wall 278.000 ft2 raw
    > orders
    nails 2.500 lb wasted
    sheets 10.000 ea wasted
    end
    > get nails kg
    nails 1.134 kg wasted
    > rule doors over 10000[cm2]
    ok doors
    > rule doors over 2[m]
    error unit doors
    > rule doors over 20[ft2]
    ok doors wall
    > rule doors over 21[ft2]
    ok doors wall sheets nails
    > orders
    nails 3.000 lb wasted
    sheets 12.000 ea wasted
    end
    """)
}
