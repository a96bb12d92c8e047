// An order carries waste exactly once (R6, R7).
import server/scenarios
import ./main { check }

test "waste is carried exactly once" with scenarios {
  check("""
    > set a m2 = 10[m2]
    ok a
    > set b m2 = waste(a, 5)
    ok b
    > order c m2 = waste(b, 5)
    error waste-twice c
    > order c m2 = b + a
    error waste-mixed c
    > order c m2 = a
    error waste-missing c
    > set c ea = a / b
    error waste-place c
    > order c m2 = b + waste(a, 0)
    ok c
    > set a m2 = waste(10[m2], 2)
    error waste-twice b
    > get c
    c 20.500 m2 wasted
    """)
}

test "waste is moved in one change" with scenarios {
  check("""
    > set a m2 = waste(10[m2], 10); order b m2 = a * 2
    ok a b
    > set a m2 = 10[m2]
    error waste-missing b
    > get b
    b 22.000 m2 wasted
    > order b m2 = waste(a, 5) * 2; set a m2 = 10[m2]
    ok a b
    > get b
    b 21.000 m2 wasted
    > dump
    set a m2 = 10[m2]
    order b m2 = waste(a, 5) * 2
    end
    """)
}

test "waste is carried exactly once through a group" with scenarios {
  check("""
    > group tile m2 wasted; order all m2 = sum(tile)
    ok tile all
    > order bath m2 into tile = waste(10[m2], 15); set hall m2 into tile = waste(20[m2], 5)
    ok bath hall all
    > orders
    all 32.500 m2 wasted
    bath 11.500 m2 wasted
    end
    > set porch m2 into tile = 4[m2]
    error waste-mixed porch
    > order porch m2 into tile = 4[m2]
    error waste-mixed porch
    > set porch m into tile = 4[m]
    error unit porch
    > set more m2 = waste(sum(tile), 5)
    error waste-twice more
    > group tile m2 raw
    error waste-mixed bath
    > group tile m3 wasted
    error unit bath
    > group tile m2 raw; set bath m2 into tile = 10[m2]; set hall m2 into tile = 20[m2]
    error waste-missing all
    > get all
    all 32.500 m2 wasted
    > group tile m2 raw; set bath m2 into tile = 10[m2]; set hall m2 into tile = 20[m2]; order all m2 = waste(sum(tile), 10)
    ok tile bath hall all
    > orders
    all 33.000 m2 wasted
    end
    """)
}
