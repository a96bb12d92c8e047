// No quantity reaches a group twice through subtotals (R15).
import server/scenarios
import ./main { check }

test "a room can't be in a group and in one that has its subtotal" with scenarios {
  check("""
    > group walls m2 raw; group upstairs m2 raw
    ok upstairs walls
    > set floor2 m2 into walls = sum(upstairs)
    ok floor2
    > order board m2 = waste(sum(walls), 10)
    ok board
    > set bath m2 into walls, upstairs = 20[m2]
    error counted-twice bath
    > orders
    board 0.000 m2 wasted
    end
    > members upstairs
    end
    > set bath m2 into upstairs = 20[m2]
    ok bath floor2 board
    > set bath m2 into upstairs, walls = 30[m2]
    error counted-twice bath
    > orders
    board 22.000 m2 wasted
    end
    """)
}

test "the least room that a new subtotal would count twice is named, even one worth 0"
    with scenarios {
  check("""
    > group walls m2 raw; group upstairs m2 raw
    ok upstairs walls
    > set hall m2 into upstairs, walls = 0[m2]; set bed m2 into walls, upstairs = 12[m2]
    ok bed hall
    > set floor2 m2 = sum(upstairs)
    ok floor2
    > set floor2 m2 into walls = (sum(upstairs))
    error counted-twice bed
    > rename bed study
    ok
    > set floor2 m2 into walls = sum(upstairs)
    error counted-twice hall
    > set floor2 m2 into walls = sum(upstairs); del hall; set study m2 into upstairs = 12[m2]
    ok study floor2
    > members walls
    floor2 12.000 m2 raw
    end
    """)
}

test "two routes are refused at any depth, once a quantity takes them" with scenarios {
  check("""
    > group site ea raw; group wing ea raw; group floor ea raw
    ok floor site wing
    > set f ea into wing = sum(floor); set w ea into site = sum(wing)
    ok f w
    > set door ea into floor, site = 1
    error counted-twice door
    > set f2 ea into site = sum(floor)
    ok f2
    > set door ea into floor = 1
    error counted-twice door
    > del f2
    ok
    > set door ea into floor = 1
    ok door f w
    > set f ea into wing, site = sum(floor)
    error counted-twice door
    > set f ea into wing, site = sum(floor); del door
    error counted-twice f
    > set f2 ea into wing = sum(floor)
    error counted-twice door
    > get w
    w 1.000 ea raw
    """)
}

test "any formula but a bare sum is taken as meant" with scenarios {
  check("""
    > group walls m2 raw; group tiled m2 raw
    ok tiled walls
    > set bath m2 into walls, tiled = 20[m2]
    ok bath
    > set both m2 = sum(walls) + sum(tiled)
    ok both
    > set layer m2 into walls = 1 * sum(tiled)
    ok layer both
    > set layer m2 into walls = sum(tiled); set z ea = both / 0[m2]
    error div-zero z
    > set layer m2 into walls = sum(tiled)
    error counted-twice bath
    > set t m2 = sum(tiled); set layer m2 into walls = t
    ok t layer
    > get both
    both 60.000 m2 raw
    """)
}

test "a wasted room is counted once too, after it and its group are renamed" with scenarios {
  check("""
    > group job m2 wasted; group wet m2 wasted; order tile m2 = sum(job)
    ok job wet tile
    > order bath m2 into wet = waste(10[m2], 15); order rooms m2 into job = sum(wet)
    ok bath rooms tile
    > rename wet damp
    ok
    > rename bath shower
    ok
    > order shower m2 into damp, job = waste(10[m2], 15)
    error counted-twice shower
    > set again m2 into job = sum(damp)
    error counted-twice shower
    > order shower m2 into damp, job = waste(10[m2], 15); order rooms m2 = sum(damp)
    ok shower rooms tile
    > orders
    rooms 11.500 m2 wasted
    shower 11.500 m2 wasted
    tile 11.500 m2 wasted
    end
    > members job
    shower 11.500 m2 wasted
    end
    """)
}
