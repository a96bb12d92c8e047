# Takeoff formula graph

This program works out how much material to order for a building job, and keeps that order right when a measurement changes. It's a library for estimating tools, and it comes with a command, the *driver*, that reads one operation a line. SPEC.md has all the rules, and NOTES.md has the choices that it leaves open.

- A **takeoff** is the list of quantities that you measure from a plan. Each quantity has a name, a unit and a formula, which may use other quantities.
- A quantity is **raw** if it's just what was measured. It's **wasted** once an allowance for offcuts and breakage has been added, by `waste(X, PERCENT)`.
- An **order line** is a quantity that you mean to buy. It must be wasted, and the program refuses to add waste twice.

The program also checks units and refuses circular references. A change that's refused is answered by `error` and a reason, and leaves the takeoff as it was.

## From walls to an order
Build the driver with `stet build`. This takeoff measures the walls of two rooms, orders whole sheets of board for them, and then remeasures the height:

    $ tmp/main <<'END'
    rule openings over 0.5[m2]
    group walls m2 raw
    set height m = 2400[mm]
    set hall m2 into walls = net(12[m] * height, openings, 1.8[m2], 2, 0.25[m2], 1)
    set bath m2 into walls = net(8[m] * height, openings, 1.8[m2], 1)
    order sheets ea = up(waste(sum(walls), 10) / 2.88[m2], 1)
    get hall
    orders
    set height m = 2700[mm]
    orders
    END
    ok openings
    ok walls
    ok height
    ok hall
    ok bath
    ok sheets
    hall 25.200 m2 raw
    sheets 17.000 ea wasted
    end
    ok height bath hall sheets
    sheets 19.000 ea wasted
    end

1. The `rule` says to deduct only the openings that are over 0.5 m2.
2. `net` takes a wall's gross area, a rule, and then the area and count of each kind of opening. The hall loses its two doors, but not its small vent.
3. Each room goes `into` the group `walls`, and `sum(walls)` is their total of 42.6 m2. A room that you put in later reaches the order too.
4. `waste` adds 10 percent, each sheet covers 2.88 m2, and `up` rounds up to a whole sheet. The unit `ea` is for things that are counted.
5. Each `ok` lists what a change worked out. The new height reaches both rooms, and the order goes from 17 sheets to 19.

There are a few more operations:
- `get hall ft2` reads a quantity in another unit, and `members walls` lists a group.
- `loose` lists the quantities that no order line depends on, such as a room that you forgot to put in its group.
- `del NAME` deletes an entry, which is a quantity, a rule or a group. `rename OLD NEW` renames one, in every edit that mentions it.
- Several edits on one line, separated by `;`, are applied together or not at all.

## Subtotals
A quantity whose whole formula is `sum(G)`, in parentheses or not, is a *subtotal* of G, and it can go into another group. A change is refused as `counted-twice` if a quantity would then reach one group by two routes, through any number of subtotals:

    $ printf '%s\n' 'group walls m2 raw; group upstairs m2 raw' \
        'set floor2 m2 into walls = sum(upstairs)' 'set bath m2 into walls, upstairs = 20[m2]' | tmp/main
    ok upstairs walls
    ok floor2
    error counted-twice bath

**Only subtotals are followed.** Any other formula, such as `1 * sum(upstairs)`, `sum(walls) + sum(upstairs)` or just `floor2`, is taken as meant. That's how to order a second layer, and it can count a room twice with no warning.

## Saving and reloading
To save a takeoff, send `dump` after its changes, with no other query, and keep the dump's edits and its `end`:

    $ printf '%s\n' 'set wall m2 = 10[m2]' 'order board m2 = waste(wall, 10) * 12' 'dump' | tmp/main |
        sed -nE '/^(set|order|rule|group)[[:blank:]]/p; $p' > saved.txt

To reload it, feed that file back:

    $ tmp/main < saved.txt
    ok wall
    ok board
    end

**The answer `end` is how you know that all of it was read,** and the exit code 0 that none of it was refused. Input without `end` is accepted too, so a file that was cut short can exit 0 with a wrong order. Lists such as `orders` also finish with `end`, so check the file by itself, as above. Reading goes on after `end`, so to carry on with the takeoff, send more lines after the file: `cat saved.txt - | tmp/main`.

A byte-order mark that your editor puts at the start of the file is skipped. An older dump that counts a room twice gets `counted-twice`, on the line of a subtotal. That subtotal is then left out, so mend the room's groups and load it again.

## What to watch out for
- **A small order in a large unit can print as nothing.** An order prints to the nearest thousandth of its unit, so 0.44 kg declared in `t` shows as 0.000. The value is still exact, and `get NAME kg` shows it.
- **Many different divisors in one group can overflow its sum.** It takes some 1,300 members with different ordinary divisors, such as `10[m] / 1001[mm]`. The refused member is then left out of the order, and the error names the sum.

## Using the library
In your own Stet project, run `stet add DIR acme/takeoff`, where DIR is this folder and `acme` is a scope that you choose. The library has `Graph()`, `apply`, `rename`, `get`, `orders`, `members`, `loose` and `dump`. A value is an exact `Fraction` of the unit that it's read in. A call that's refused fails with a `Refusal { word, details }`.

```stet
import acme/takeoff { Graph }

fn main() {
  var graph = Graph()
  _ = graph.apply("set run m = 2[m] / 3; order trim m = waste(run, 10)")
  Console.print("{graph.get("trim", "cm").value}")  // 220/3
  _ = graph.apply("del run") catch refusal { Console.print(refusal.text()) }  // in-use run
}
```

## What's proved
The proofs hold for takeoffs of any size, after any sequence of changes and renames. They start from the edits that the parser gives, and end at what the takeoff holds. src/takeoff/soundness.stet states the promises about a whole takeoff.
- **An order carries waste exactly once,** even through a group.
- **Values are exact, and none is stale or negative.** Each is just what its formula makes of the current values of its names. The rounding that's done for printing is to the nearest thousandth, and a half goes up.
- **A net area has just the deductions that its rule gives,** and openings never exceed their wall.
- **`up` never leaves you short,** and one step less wouldn't be enough. `waste` never gives less than was measured, or more than twice as much.
- **A sum counts each current member of its group exactly once,** and nothing else. No quantity reaches one group twice through subtotals.
- **Nothing depends on itself,** even through a sum.
- **A change applies whole or not at all,** and leaves other definitions and memberships as they were.
- **A rename changes no value, state or membership,** and a refused one changes nothing.

A few things are checked on every call instead, and the program panics if one is false. The proofs of values rest on the check that cancelling a common factor leaves no remainder. The others are that a sum too long to work out is refused, that nothing names a deleted entry, and that the rule in a `net` is a rule.

## What's only tested
- **Reading and writing are only tested.** That covers parsing, converting units, the driver, what each query lists and in which order, the text of an edit after a rename, and that a dump rebuilds its takeoff.
- **So is accepting a valid change or rename,** and which refusal an invalid one gets.
- **So are some of the refusals.** These are the ones for a wrong unit, a name of the wrong kind, a group that's listed twice, and going past a limit.
- **So is keeping fractions in lowest terms,** which the program relies on to tell a whole count, an unchanged result and an overflow.
- **So is working out no more than a change has to,** and each entry just once.

Random changes and renames are compared with a slow model of the spec, through the library in src/promises.tests and through the driver in src/driver_promises.tests. The files src/transcripts_*.tests have worked examples of the rules. Run everything with `stet prove` and `stet test --thorough --scripts`.

The compiler checks that the library touches only memory, and that the driver uses only its arguments and the standard streams.

## Speed
test/large.py runs the largest inputs. A change that reaches 100,000 entries takes a fraction of a second. Adding 100,000 members under a sum, one a line, and then remeasuring each takes about a second, and so does renaming each. Adding and then remeasuring 20,000 rooms, each in two groups, under 2,000 subtotals also takes about a second. These cases are known to be slow:
- **Asking for `loose` often is slow,** since each one takes time for the whole takeoff, even if it lists nothing. Asking after each of 50,000 rooms takes two minutes.
- **Editing a quantity that many members name can take time for all of them,** even if its value stays or the edit is refused. It's about 4 milliseconds for 20,000 members.
- **The search for a second route is slow under many thousands of nested subtotals.** Adding or moving a subtotal, or a room that has more than one way up, can take time for every sum above it, even if it's worth 0. So 50,000 rooms in two groups each, under a chain of 20,000 subtotals, take three minutes. A subtotal can also take time for the rooms below it, which is a few milliseconds for 20,000.
- **Reshaping a long chain of formulas is slow,** since a change may have to walk the chain to find its place in it. That's a few milliseconds each time, so putting a new quantity between each two of a chain of 50,000, in random order, takes about two minutes.
- **A `net` of thousands of areas with unlike 1,000-digit denominators is slow.** A full line of 16,000 can take half a minute, each time that it's worked out.
- **So is a `sum` of thousands of such members,** since it has to add them up afresh. Refusing 100,000 of them as `overflow` takes half a minute, each time that it's tried.
