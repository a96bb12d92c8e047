#!/usr/bin/env python3
"""Runs the largest inputs through the built program, $PROGRAM, and checks the whole output.

The time limit is far above what a case takes, and far below what quadratic work would.
"""
import itertools
import os
import string
import subprocess
import time

MOST = 100_000
LINE = 65_536


def check(title, exchanges):
    """Each exchange is a line of input and its answer."""
    lines, answers = zip(*exchanges)
    text = "\n".join(lines).encode()
    start = time.monotonic()
    run = subprocess.run([os.environ["PROGRAM"]], input=text, capture_output=True, timeout=60)
    print(f"{title}: {time.monotonic() - start:.2f} s")
    assert run.stdout.decode() == "\n".join(answers) + "\n", title
    assert run.returncode == any(answer.startswith("error") for answer in answers), title


def ok(names):
    return "ok " + " ".join(names)


def chain():
    names = [f"q{i}" for i in range(MOST)]
    edits = ["set q0 m = 1[m]"] + [f"set q{i} m = q{i - 1} + 1[mm]" for i in range(1, MOST)]
    yield from ((edit, f"ok {name}") for edit, name in zip(edits, names))
    yield "dump", "\n".join(edits + ["end"])
    yield "set extra ea = 1", "error limit"
    for metres in range(2, 12):
        yield f"set q0 m = {metres}[m]", ok(names)
    yield "get q99999", "q99999 110.999 m raw"
    yield "set q0 m = q99999", "error cycle q0 " + " ".join(reversed(names))
    yield "set q0 m = 0[m]; set q99999 m = q99998 - 100[m]", "error range q99999"
    yield "get q99999", "q99999 110.999 m raw"

    # None of these may walk the chain.
    for _ in range(10_000):
        yield "set q0 m = 11[m]", "ok q0"
        yield "set q50000 m = q49999 + 1[mm] + 0 * q7", "ok q50000"
        yield edits[-1], "ok q99999"
        yield edits[50_000], "ok q50000"
        yield "orders", "end"
    yield "set extra ea = 1; del q99999", "ok extra"
    yield from ((f"del {name}", "ok") for name in reversed(names[:-1]))


def chain_from_its_far_end():
    """Each line raises the level of every entry so far, and changes no result."""
    yield "set q0 ea = 1", "ok q0"
    for i in range(1, MOST):
        yield f"set q{i - 1} ea = q{i}; set q{i} ea = 1", f"ok q{i} q{i - 1}"
    yield "set q99999 ea = 2", ok(f"q{i}" for i in reversed(range(MOST)))


def hub():
    names = [f"wall_{i * 7919 % MOST}" for i in range(MOST - 2)]
    yield "rule r none; set door m2 = 2[m2]", "ok door r"
    for name in names:
        yield f"order {name} m2 = up(waste(net(20[m2], r, door, 3), 10), 0.5[m2])", f"ok {name}"
    for mode in ["all", "none", "all", "none", "all"]:
        yield f"rule r {mode}", ok(["r"] + sorted(names))
    yield "orders", "\n".join([f"{name} 15.500 m2 wasted" for name in sorted(names)] + ["end"])
    yield from [("del door", "error in-use door")] * 10_000
    yield from ((f"del {name}", "ok") for name in names)


def long_formulas():
    for _ in range(20):
        yield ("set a ea = 1" + "+1" * 32_762).ljust(LINE), "ok a"
    yield "get a", "a 32763.000 ea raw"
    yield "set b ea = " + "up(1+1*" * 100 + "1" + ",1)" * 100, "ok b"
    yield "get b", "b 101.000 ea raw"
    yield "set c ea = " + "(" * 65_000, "error syntax"
    yield "rule r all; set o m2 = 1[m2]", "ok o r"
    yield "set w m2 = net(20000[m2],r" + ",o,1" * 16_377 + ")", "ok w"
    yield "get w", "w 3623.000 m2 raw"
    yield "#" * 50_000_000, "error limit"


def long_numbers():
    """Each value has nearly 1,000 digits above and below."""
    yield "set q0 ea = 1" + "*1.000000000000001" * 66, "ok q0"
    for i in range(1, MOST):
        yield f"set q{i} ea = q{i - 1} * 7 / 3 * 3 / 7", f"ok q{i}"
    yield "get q99999", "q99999 1.000 ea raw"
    yield "set x ea = q99999 * q0", "error limit"
    yield "set q99999 ea = q99998 * q0", "error overflow q99999"


def unlike_openings():
    """The areas have no common denominator of less than about 1,000 digits for each of them."""
    letters = itertools.product(string.ascii_lowercase, repeat=3)
    names = ["".join(name) for name in itertools.islice(letters, 10_900)]
    yield "rule r all; set long ea = 1" + "*999999999999989" * 66, "ok long r"
    for i, name in enumerate(names):
        yield f"set {name} m2 = 1[m2] / (long + {i})", f"ok {name}"
    wall = "set w m2 = net(1[m2], r" + "".join(f",{name},1" for name in names) + ")"
    yield wall, "error overflow w"
    yield f"rule r none; {wall}", "ok r w"
    yield "get w", "w 1.000 m2 raw"


def largest_group():
    names = [f"room_{i * 7919 % MOST}" for i in range(MOST - 4)]
    yield "group g m2 raw; group h m2 raw", "ok g h"
    yield "order s m2 = waste(sum(g), 10); set t m2 = sum(h)", "ok s t"
    yield from ((f"set {name} m2 into g = 10[m2]", f"ok {name} s") for name in names)
    yield from ((f"set {name} m2 into g = 20[m2]", f"ok {name} s") for name in names)
    yield "orders", f"s {22 * len(names)}.000 m2 wasted\nend"
    yield "members g", "\n".join([f"{name} 20.000 m2 raw" for name in sorted(names)] + ["end"])
    yield "loose", "t 0.000 m2 raw\nend"

    # None of these may visit every member.
    for _ in range(10_000):
        yield "set room_0 m2 into g = s", "error cycle room_0 s room_0"
        yield "set room_0 m2 into g = 1[m2] / 0", "error div-zero room_0"
        yield "set room_0 m2 into g = t", "ok room_0 s"
        yield "set room_0 m2 into g = 20[m2]", "ok room_0 s"
        yield "group g ft2 raw", "ok g"
        yield "del g", "error in-use g"
    yield from ((f"set {name} m2 into h = 20[m2]", f"ok {name} s t") for name in names[:-1])
    yield f"del {names[-1]}", "ok s"
    loose = [f"{name} 20.000 m2 raw" for name in sorted(names[:-1])]
    yield "loose", "\n".join(loose + [f"t {20 * len(loose)}.000 m2 raw", "end"])


def members_in_a_chain():
    """Each line moves the level of the sum."""
    names = [f"q{i}" for i in range(MOST - 2)]
    yield "group g ea raw; set s ea = sum(g); set q0 ea into g = 1", "ok g q0 s"
    for before, name in zip(names, names[1:]):
        yield f"set {name} ea into g = {before}", f"ok {name} s"
    yield "set q0 ea into g = 2", ok(names + ["s"])
    yield "get s", f"s {2 * len(names)}.000 ea raw"
    yield from ((f"del {name}", "ok s") for name in reversed(names))


def many_sums_of_many_members():
    members, sums = (sorted(f"{letter}{i}" for i in range(MOST // 2 - 2)) for letter in "ms")
    yield "group g ea raw; set base ea = 1", "ok base g"
    yield from ((f"set {name} ea into g = base", f"ok {name}") for name in members)
    yield from ((f"order {name} ea = waste(sum(g), 0)", f"ok {name}") for name in sums)
    yield "set base ea = 2", ok(["base"] + members + sums)
    yield "set base ea = s7 + s9", "error cycle base s7 m0 base"
    yield "get s0", f"s0 {2 * len(members)}.000 ea wasted"
    yield "loose", "end"


def chain_of_sums():
    """Each group's one member adds 1 to the sum of the group before."""
    count = MOST // 2
    yield "group g0 ea raw; set q0 ea into g0 = 1", "ok g0 q0"
    for i in range(1, count):
        yield f"group g{i} ea raw; set q{i} ea into g{i} = sum(g{i - 1}) + 1", f"ok g{i} q{i}"
    names = [f"q{i}" for i in range(count)]
    yield "set q0 ea into g0 = 2", ok(names)
    yield f"set q0 ea into g0 = sum(g{count - 1})", "error cycle q0 " + " ".join(reversed(names))
    yield f"get {names[-1]}", f"{names[-1]} {count + 1}.000 ea raw"


def rooms_in_two_groups(are_rooms_first=False):
    """Each room is on one of 2,000 floors and has one of 10 finishes, and each has a subtotal."""
    rooms, floors = range(20_000), range(2000)

    def measure(area):
        for i in rooms:
            line = f"set r{i} m2 into floor{i % 2000}, finish{i % 10} = {area}[m2]"
            totals = "" if are_rooms_first and area == 10 else f" f{i % 2000} t{i % 10} board paint"
            yield line, f"ok r{i}{totals}"

    yield "group walls m2 raw; order board m2 = waste(sum(walls), 10)", "ok walls board"
    yield "group coats m2 raw; order paint m2 = waste(sum(coats), 0)", "ok coats paint"
    yield from ((f"group floor{i} m2 raw", f"ok floor{i}") for i in floors)
    yield from ((f"group finish{i} m2 raw", f"ok finish{i}") for i in range(10))
    if are_rooms_first:
        yield from measure(10)
    yield from ((f"set t{i} m2 into coats = sum(finish{i})", f"ok t{i} paint") for i in range(10))
    yield from ((f"set f{i} m2 into walls = sum(floor{i})", f"ok f{i} board") for i in floors)
    if not are_rooms_first:
        yield from measure(10)
    yield from measure(20)
    for i in rooms:
        yield f"set r{i} m2 into floor0, floor1 = 1[m2]", f"error counted-twice r{i}"
    yield "set all m2 into walls = sum(coats)", "error counted-twice r0"
    yield "orders", "board 440000.000 m2 wasted\npaint 400000.000 m2 wasted\nend"


def rooms_before_their_subtotals():
    return rooms_in_two_groups(are_rooms_first=True)


def rooms_under_deep_subtotals():
    """The rooms are worth 0, so the search for routes climbs where no value does."""
    yield "group tiled ea raw; group g0 ea raw", "ok g0 tiled"
    for i in range(1, 2001):
        yield f"group g{i} ea raw; set s{i} ea into g{i} = sum(g{i - 1})", f"ok g{i} s{i}"
    for formula, totals in [("0", " s1"), ("0 * 2", "")]:
        for i in range(20_000):
            yield f"set r{i} ea into g0, tiled = {formula}", f"ok r{i}{totals}"
    yield "set t ea into g2000 = sum(tiled)", "error counted-twice r0"


def subtotals_from_the_bottom():
    """Each subtotal has all the earlier ones below it. This is the order of a dump."""
    count = MOST // 3 - 1
    yield "group tiled ea raw", "ok tiled"
    for i in range(count):
        yield f"group g{i} ea raw; set r{i} ea into g{i}, tiled = 1", f"ok g{i} r{i}"
    yield from ((f"set s{i} ea into g{i} = sum(g{i - 1})", f"ok s{i}") for i in range(1, count))
    yield f"set top ea = sum(g{count - 1})", "ok top"
    yield "get top", f"top {count}.000 ea raw"
    yield f"set t ea into g{count - 1} = sum(tiled)", "error counted-twice r0"
    yield f"set s9 ea into g9, g{count - 1} = sum(g8)", "error counted-twice r0"


def subtotals_from_the_top():
    """Each subtotal has all the earlier ones above it."""
    count = MOST // 2
    yield "group g0 ea raw; set s0 ea = sum(g0)", "ok g0 s0"
    for i in range(1, count - 1):
        line = f"group g{i} ea raw; set s{i} ea into g{i - 1} = sum(g{i})"
        yield line, f"ok g{i} s{i} s{i - 1}"
    yield f"set r ea into g{count - 2}, g0 = 1", "error counted-twice r"
    yield f"set r ea into g{count - 2} = 1", ok(["r"] + [f"s{i}" for i in reversed(range(count - 1))])


def doubling_routes():
    """One change would give a room 2 ** 500 routes."""
    edits = ["group g0 ea raw; set room ea into g0 = 0"]
    for i in range(1, 501):
        edits.append(f"group g{i} ea raw")
        edits += [f"set {side}{i} ea into g{i} = sum(g{i - 1})" for side in "st"]
    yield ";".join(edits), "error counted-twice room"
    yield "dump", "end"


def unlike_members():
    """The total is far too long for a sum, until each member has a partner that cancels it."""
    count = 20_000
    yield "group g ea raw; set long ea = 1" + "*999999999999989" * 66, "ok g long"
    yield from ((f"set a{i} ea into g = 1 / (long + {i})", f"ok a{i}") for i in range(count))
    yield "set s ea = sum(g)", "error overflow s"
    yield from ((f"set b{i} ea into g = 1 - a{i}", f"ok b{i}") for i in range(count))
    yield "set s ea = sum(g)", "ok s"
    yield "get s", f"s {count}.000 ea raw"
    yield "del b0; del b1", "error overflow s"
    yield from ((f"del a{i}; del b{i}", "ok s") for i in range(count))


def renamed_members():
    """The graph is full, and one formula names 8,000 of the members too."""
    numbers = [i * 7919 % MOST for i in range(MOST - 3)]
    yield "group g m2 raw; order s m2 = waste(sum(g), 10)", "ok g s"
    yield from ((f"set r{i} m2 into g = 10[m2]", f"ok r{i} s") for i in numbers)
    yield "set t m2 = " + "+".join(f"r{i}" for i in numbers[:8000]), "ok t"
    yield from ((f"rename r{i} b_{i}", "ok") for i in numbers)
    yield "rename g walls", "ok"
    members = sorted(f"set b_{i} m2 into walls = 10[m2]" for i in numbers)
    order = "order s m2 = waste(sum(walls), 10)"
    listed = "set t m2 = " + "+".join(f"b_{i}" for i in numbers[:8000])
    yield "dump", "\n".join(["group walls m2 raw"] + members + [order, listed, "end"])
    yield "set b_0 m2 into walls = 20[m2]", "ok b_0 s t"
    yield "get s", f"s {11 * (len(numbers) + 1)}.000 m2 wasted"


def renamed_in_full_lines():
    names = [f"q{i}" for i in range(100, 200)]
    yield "set a ea = 1", "ok a"
    yield from ((f"set {name} ea =a" + "+a" * 32_761, f"ok {name}") for name in names)
    yield "rename a ab", "error limit"
    yield "rename a " + "z" * 64, "error limit"
    yield "rename a b", "ok"
    edits = [f"set {name} ea =b" + "+b" * 32_761 for name in names]
    yield "dump", "\n".join(["set b ea = 1"] + edits + ["end"])


for case in [
    chain,
    chain_from_its_far_end,
    hub,
    long_formulas,
    long_numbers,
    unlike_openings,
    largest_group,
    members_in_a_chain,
    many_sums_of_many_members,
    chain_of_sums,
    rooms_in_two_groups,
    rooms_before_their_subtotals,
    rooms_under_deep_subtotals,
    subtotals_from_the_bottom,
    subtotals_from_the_top,
    doubling_routes,
    unlike_members,
    renamed_members,
    renamed_in_full_lines,
]:
    check(case.__name__, case())
