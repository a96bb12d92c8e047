# Takeoff formula graph

A library that keeps a takeoff: named quantities, linked by formulas, that follow when a measurement changes. It checks units, deducts openings, totals groups of measurements, refuses circular references, and makes sure that an order carries waste exactly once. SPEC.md has the rules, and NOTES.md the choices that it leaves open.

## The driver
Build it with `stet build`. It reads one operation a line:

    $ printf '%s\n' 'set wall m2 = 5[m] * 2400[mm]' 'order board m2 = waste(wall, 10)' \
        'set wall m2 = 14.4[m2]' 'get board ft2' | tmp/main
    ok wall
    ok board
    ok wall board
    board 170.500 ft2 wasted

To keep a room from being left out of an order, put it `into` a group as you measure it, and order from the group's `sum`. `members` lists a group, and `loose` lists what no order depends on:

    $ printf '%s\n' 'group walls m2 raw' 'order board m2 = waste(sum(walls), 10)' \
        'set hall m2 into walls = 30[m2]' 'set bath m2 = 21[m2]' 'orders' 'loose' | tmp/main
    ok walls
    ok board
    ok hall board
    ok bath
    board 33.000 m2 wasted
    end
    bath 21.000 m2 raw
    end

A quantity whose whole formula is `sum(G)`, in parentheses or not, is a *subtotal* of G, and can go into another group. A change is refused as `counted-twice` if a quantity would then reach one group by two routes, through any number of subtotals:

    $ printf '%s\n' 'group walls m2 raw; group upstairs m2 raw' \
        'set floor2 m2 into walls = sum(upstairs)' 'set bath m2 into walls, upstairs = 20[m2]' | tmp/main
    ok upstairs walls
    ok floor2
    error counted-twice bath

**Only subtotals are followed.** Any other formula, such as `1 * sum(upstairs)`, `sum(walls) + sum(upstairs)` or just `floor2`, is taken as meant. That's how to order a second layer, and it can count a room twice with no warning.

`rename OLD NEW` renames a quantity, an order line, a rule or a group, in every edit that mentions it:

    $ printf '%s\n' 'set room2 m2 = 10[m2]' 'order board m2 = waste(room2, 10)' \
        'rename room2 bath' 'dump' | tmp/main
    ok room2
    ok board
    ok
    set bath m2 = 10[m2]
    order board m2 = waste(bath, 10)
    end

It's refused as `taken` if NEW exists, and as `limit` if an edit would grow past the 65,536 bytes of a line, since the dump could then not be read back.

### Saving and reloading
To save a takeoff, send `dump` after its changes, with no other query, and keep the dump's edits and its `end`:

    $ printf '%s\n' 'set wall m2 = 10[m2]' 'order board m2 = waste(wall, 10) * 12' 'dump' | tmp/main |
        sed -nE '/^(set|order|rule|group)[[:blank:]]/p; $p' > saved.txt

To reload it, feed that file back:

    $ tmp/main < saved.txt
    ok wall
    ok board
    end

**The answer `end` is how you know that all of it was read,** and the exit code 0 that none of it was refused. Input without `end` is accepted too, so a file that was cut short can exit 0 with a wrong order. Lists such as `orders` also finish with `end`, so check the file by itself, as above. Reading goes on after `end`, so to carry on with the takeoff, send more lines after the file: `cat saved.txt - | tmp/main`.

A byte-order mark that your editor puts at the start of the file is skipped. An older dump that counts a room twice gets `counted-twice`, on the line of a subtotal. That subtotal is then left out, so mend the room's groups and load it again.

### Watch out for
- **A small order in a large unit.** An order prints to the nearest thousandth of its unit, so 0.44 kg declared in `t` shows as 0.000. The value is still exact, and `get NAME kg` shows it.
- **Many different divisors in one group.** Some 1,300 members with different ordinary divisors, such as `10[m] / 1001[mm]`, can overflow a sum. The refused member is then left out of the order, and the error names the sum.

## The library
In your own Stet project, run `stet add DIR acme/takeoff`, where DIR is this folder and `acme` is a scope that you choose. The library has `Graph()`, `apply`, `rename`, `get`, `orders`, `members`, `loose` and `dump`. A value is an exact `Fraction` of the unit that it's read in. A call that's refused fails with a `Refusal { word, details }`.

```stet
import acme/takeoff { Graph }

fn main() {
  var graph = Graph()
  _ = graph.apply("set run m = 2[m] / 3; order trim m = waste(run, 10)")
  Console.print("{graph.get("trim", "cm").value}")  // 220/3
  _ = graph.apply("del run") catch refusal { Console.print(refusal.text()) }  // in-use run
}
```

## What's proved
These hold for numbers, formulas and graphs of any size. Three things that they all rely on are only tested:
- **Reading what you type.** The proofs start from the edits that the parser gives, with each measurement already converted to metres and kilograms.
- **Reading answers out.** They end at what the graph holds. That `get`, `orders` and `dump` show it, in the right unit, is only tested.
- **Accepting what's valid.** They say what's true once a change or a rename is accepted or refused, and not that a valid one is accepted.

**In one formula.** Besides the refusals below, any result may be refused for having over 1,000 digits.
- **Values are exact.** A formula's value is just what its operators and calls make it, as a fraction (src/evaluation.stet, src/fraction.stet).
- **A net area has just the deductions that its rule gives (P1, src/deduction.stet).** It's never above the gross, or below the gross less the openings. If nothing is negative and each count is whole, `net` refuses the openings exactly when they exceed the gross.
- **Rounding up never leaves you short (P3, src/rounding.stet).** `up` gives whole steps that are enough, and one step less wouldn't be. It refuses just a negative amount, or a step that isn't positive.
- **Waste never gives less than was measured,** or more than twice as much. `waste` refuses just a negative amount, or a percentage outside 0 to 100.
- **Nothing is wasted twice (P2, src/waste.stet).** The waste check passes exactly the formulas that meet SPEC.md's rule R6. In those, no part has waste applied twice, and the result is `wasted` exactly when some part carries waste.
- **Rounding for print** is to the nearest thousandth, and a half goes up.

**Across the graph,** after any sequence of changes and renames (src/takeoff/soundness.stet)
- **An order carries waste exactly once.** Every order line is wasted, and every quantity passes the waste check as the takeoff now stands. That holds through a group too: its members and its sum are all raw or all wasted, as the group is.
- **A sum counts each current member of its group exactly once,** at its current value, and nothing else.
- **No quantity reaches one group twice through subtotals** (src/takeoff/routes.stet). Other formulas aren't followed.
- **No value is stale.** Each quantity holds what its formula is worth, given the current values of its names, and isn't negative.
- **Openings never exceed their wall,** under any rule. And no formula in the graph divides by 0, or gives a call a negative argument, a percentage above 100 or a count that isn't whole.
- **Nothing depends on itself,** even through a sum. A cycle that the search finds is a real one, from an edited entry back to it.
- **A change applies whole or not at all.** If it's accepted, each edit is in force, each edited quantity is in just the groups that it lists, and other definitions and memberships are as they were. If it's refused, every name, definition, membership, state and value is as it was.
- **A rename changes no value, state or membership.** If it's accepted, the entry has the new name, which was free, and no entry has the old one. Every other name is as it was, and each formula uses the same entries as before. If it's refused, nothing changes. Rewriting the text for `dump` is only tested.
- **Graph order has every entry, and none before one that it names (src/dependencies.stet).** So each member comes after its groups, and before their sums. That `dump` keeps to this order is only tested.

## What's checked at run time
The program panics, rather than give a wrong answer, if one of these is false.
- Cancelling a common factor from a fraction leaves no remainder. The proofs of values rest on this check, since finding the factor isn't proved.
- A `sum` whose total was too long to work out is refused.
- A deleted entry is named by nothing, and the rule in a `net` is a rule. The steps that refuse such changes first are only tested.

## What's only tested
- Parsing, units and dimensions (R1 and R3), and the driver, with its `end` and the byte-order mark.
- That a valid change is accepted, and which refusal an invalid one gets, including which cycle is reported, and which quantity is named as counted twice.
- That a change is refused for a wrong unit (a member's too), a name of the wrong kind (such as a quantity in `sum` or after `into`), a group that's listed twice, or too many entries.
- What `members` and `loose` list.
- That a valid rename is accepted, which refusal an invalid one gets, and that just the entry's name is replaced in each edit's text.
- That fractions are in lowest terms. Telling a whole count, an unchanged result and an overflow all rest on that, and applying the 1,000-digit limit to each result is only tested too.
- That a change works out no more than it must, each entry once (P6). So is that graph order goes by level and then name, that `orders` lists each order line once, the text of `get`, `orders` and `dump`, and that a dump rebuilds the graph, with the same members (P7).

A slow model with its own parser and driver (src/model.tests) checks and recalculates the whole graph for each change. These are compared with it:
- Random changes to thirteen names, for P4 to P7 (src/promises.tests). They have every unit, groups, long numbers and damaged text.
- Random lines through the real driver, which meet every refusal word (src/main.tests). The driver is also tested on the spec's examples, and on streams that fail.
- Random rewiring of deep graphs of up to 80 names, with an audit of ids, links and levels after each change (src/takeoff.tests).
- Random moves of members among nested groups, with the same audit, and the totals checked after each refusal (src/takeoff.tests).
- Random moves of rooms and subtotals among eight groups, with the same audit (src/takeoff.tests).
- Random renames between the changes of those last three (src/takeoff.tests), and to names that are spelled like units, calls and keywords (src/promises.tests). The model retypes every edit and enters the takeoff afresh.
- Random `net`s that are worked out by halves, under each rule (src/evaluation.tests).

Two random tests need no model. One reads from the digits of each total that it has no room twice (src/takeoff.tests). The other saves takeoffs through the driver, and loads them back whole and cut short (src/main.tests).

test/package.sh adds the library to a new project, and tests/outside.tests makes each call from outside the package.

The compiler checks that the library touches only memory, and that the driver uses only its arguments and the standard streams.

## Speed
test/large.py runs the limits. A change that reaches 100,000 entries takes a fraction of a second. A change to one member doesn't visit the others, so adding 100,000 members under a sum and then remeasuring each takes about a second, and so does renaming each. A rename rewrites just the edits that mention the entry, so renaming a group of 100,000 members takes about 15 milliseconds. Adding and then remeasuring 20,000 rooms, each in two groups, under 2,000 subtotals takes about a second. These are known to be slow:
- **Asking for `loose` often.** Each `loose` takes time for the whole takeoff, even if it lists nothing. Asking after each of 50,000 rooms takes two minutes.
- **Editing a quantity that many members name.** That can take time for all of them, even if its value stays or the edit is refused. It's about 4 milliseconds for 20,000 members.
- **Searching for a second route.** Adding or moving a subtotal, or a room that has more than one way up, can take time for every sum above it, even if it's worth 0. So 50,000 rooms in two groups each, under a chain of 20,000 subtotals, take three minutes. A subtotal can also take time for the rooms below it, which is a few milliseconds for 20,000.
- **Reshaping a long chain.** After a change moves an entry's level, a later one may have to walk the chain to find its own, though it works out only one or two entries. That's a few milliseconds each time, so putting a subtotal into each link of a 50,000-entry chain, in random order, takes about two minutes.
- **A `net` of thousands of areas with unlike 1,000-digit denominators.** A full line of 16,000 can take half a minute, each time that it's worked out.
- **A `sum` of thousands of members with unlike 1,000-digit denominators.** Their running total is too long to keep, so a sum adds them up afresh. Refusing 100,000 of them as `overflow` takes half a minute, each time that it's tried.
