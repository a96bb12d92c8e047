// The limits on a result's digits, and on names, literals and parentheses.
import server/scenarios
import ./main { check }

const ten_to_the_100 = "100000000000000*".repeat(7) + "100"

// This makes n a number of 1,000 digits.
const set_long_number = "set a ea = {ten_to_the_100}; set n ea = a*a*a*a*a*a*a*a*a*(a/10)"

test "each result has at most 1,000 digits, even partway through a formula" with scenarios {
  check("""
    > set a ea = {ten_to_the_100}
    ok a
    > set n ea = a*a*a*a*a*a*a*a*a*(a/10)
    ok n
    > set x ea = n * 9
    ok x
    > set x ea = n * 10 / 10
    error overflow x
    > set y ea = 1 / n / 9
    ok y
    > set y ea = 1 / n / 10
    error overflow y
    > set z ea = waste(n * 5, 100)
    error overflow z
    > set z ea = x / n
    ok z
    > set a ea = {ten_to_the_100}0
    error overflow n
    > get z
    z 9.000 ea raw
    > get y
    y 0.000 ea raw
    """)
}

test "a sum overflows until the long parts of its members cancel" with scenarios {
  tiny = [1, 2, 3, 4, 5, 6].map(i => "set t{i} ea into g = 1 / (n + {i})").join("; ")
  rests = [1, 2, 3, 4, 5, 6].map(i => "set r{i} ea into g = 1 - t{i}").join("; ")
  check("""
    > group g ea raw; {set_long_number}
    ok a g n
    > {tiny}
    ok t1 t2 t3 t4 t5 t6
    > set s ea = sum(g)
    error overflow s
    > set s ea = 1 / 0 + sum(g)
    error div-zero s
    > {rests}
    ok r1 r2 r3 r4 r5 r6
    > set s ea = sum(g)
    ok s
    > get s
    s 6.000 ea raw
    > del r1; del r2
    error overflow s
    > get s
    s 6.000 ea raw
    > del r1; del t1
    ok s
    > get s
    s 5.000 ea raw
    """)
}

test "a net overflows only if the long parts of what it deducts are left" with scenarios {
  numbers = [1, 2, 3, 4, 5, 6]
  openings =
    numbers.map(i => "set o{i} m2 = 1[m2] / (n + {i}); set p{i} m2 = 1[m2] - o{i}").join("; ")
  pairs = numbers.map(i => "o{i}, 1, p{i}, 1").join(", ")
  check("""
    > rule r all; {set_long_number}
    ok a r n
    > {openings}
    ok o1 o2 o3 o4 o5 o6 p1 p2 p3 p4 p5 p6
    > set gross m2 = 10[m2]; set w m2 = net(gross, r, {pairs})
    ok gross w
    > get w
    w 4.000 m2 raw
    > rule r over 0.5[m2]
    error overflow w
    > set gross m2 = 6[m2]
    ok gross w
    > get w
    w 0.000 m2 raw
    > rule r none
    ok r w
    > get w
    w 6.000 m2 raw
    > set gross m2 = 5.999[m2]
    error openings w
    """)
}

fn nested(depth: Size, formula: Str) -> Text { "{"(".repeat(depth)}{formula}{")".repeat(depth)}" }

test "a name, a literal and nesting may reach their limits, and not pass them" with scenarios {
  check("""
    > set {"a".repeat(64)} ea = 1
    ok {"a".repeat(64)}
    > set {"a".repeat(65)} ea = 1
    error syntax
    > set b ea = 999999999999999.999999999999999
    ok b
    > get b
    b 1000000000000000.000 ea raw
    > set b ea = 0000000000000001
    error syntax
    > set b ea = 1.0000000000000000
    error syntax
    > group g ea raw; set c ea = {nested(99, "sum(g)")}
    ok g c
    > set c ea = {nested(100, "sum(g)")}
    error syntax
    > set d ea = {nested(100, "1")}
    ok d
    > set d ea = {nested(101, "1")}
    error syntax
    """)
}
