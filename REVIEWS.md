# Reviews

## 2027-01-06, at 46c5fbe
**No bug found.**

### What was tried
- **A second model,** written for this review and not committed, against the built driver on 3,900 random sessions of 300 lines. They had groups, renames, names spelled like keywords, long fractions and damaged text. Every answer, error line and exit code agreed, and each final dump rebuilt its takeoff.
- **The edges,** against that model: lines of 65,535 to 200,000 bytes with each kind of line end, nesting of 99 to 101, names of 63 to 65 characters, results of 1,000 and 1,001 digits, totals that grow too long and then cancel, and stray bytes.
- **The driver** with arguments, with each stream closed, and piped into itself.
- **The library** from another project: a known exact answer, a copied graph, and odd changes, names and units.
- **Large inputs.** 99,000 walls in 100 nested groups, each then renamed, take 6 seconds. Making and deleting 500,000 groups takes 3.

### For the owner to decide
None of these gives a wrong answer.
1. **Is the accepted slow case, "reshaping a long chain", still acceptable at its true reach?** README.md's own example took 3 minutes. These two are slow as well, though no line of them works out more than two entries. They aren't counted as bugs, since each needs 20,000 unusual edits, at about 4 ms each.
   - *With no chain, 78 seconds.* Begin with `set a m=2[m]; set h m=2[m]; group g m2 raw; order o m2=waste(sum(g),5)`. Add 20,000 members `set rI m2 into g=h*3[m]`, and after each give `set h m=2[m]` or `set h m=a`, by turns. A refused `set h m=a*a` in that place costs about as much each time.
   - *With a chain of only 20,000, 86 seconds.* Under the same order, let `r0` be a member of `1[m2]`, and each later member just name the one before. Then from the front, give `set r1 m2 into g=1[m2]; del r0`, and so on.
2. **Should ordinary divisions be able to overflow a sum?** Under `set s ea = sum(g)`, add members `set rI ea into g = 10[m] / N[mm]`, with N counting up from 1000. The 1,310th is the first of many to be refused as `overflow s`, though the total is under 10,000. That's the spec's digit limit, but the room is then missing from the order, and the error doesn't name it.
3. **Should a leading byte-order mark be skipped?** Some editors save one. The first line is then refused as `syntax`, as NOTES.md says, though it looks right, and the rest is applied without it.
4. **The open question in NOTES.md** behaves as it says: a rename may take an edit to 65,536 bytes, and gets `limit` at 65,537.

The other two accepted slow cases are as described. A `sum` of 99,990 unlike long denominators took 36 seconds, and a `net` of 10,900 took 7.

## 2027-01-06, at 5ceea4b
**No bug found.** This review looked where the one above didn't.

### What was tried
- **Awkward numbers,** since lowest terms and printing aren't proved. 800,000 operators and calls agreed with Python's fractions, on values of up to 1,000 digits: near powers of 2 and 10, Fibonacci numbers, and with long common factors. Each accepted result, retyped as a plain fraction, counted as unchanged (R11).
- **Small takeoffs, one by one,** against a new model that isn't committed. With three names and 95 edits for each, there are 2,828 valid takeoffs. Each got every single edit, and 100 changes into another of them and back, which swap kinds and reuse deleted names. Then came 240,000 changes to dense graphs with many tied paths, of which 55,000 were refused as cycles. Every answer, `dump`, `orders`, `members` and `loose` agreed.
- **How text comes and goes.** Input split inside a CR LF, inside a character and at the line limit; non-blocking pipes; a slow reader; stopping and resuming; a terminal; a socket; and an output file that fills 10 bytes early, which gives `io`.
- **The library on several threads.** 2,000 copies of one graph were each renamed, changed and refused. Each gave its known answer, and the original was untouched.
- **Long and large sessions.** Adding, renaming and deleting a million members takes no more memory than 10,000. A dump of 2.2 GB came out right. 100 members of 9,000 groups each, with 1,000 of the groups then renamed, take 14 seconds. Remeasuring each of 8,000 walls that one formula adds by `+` takes 26. A full line of `1+1+...` keeps about 4 MB.

### For the owner to decide
None of these breaks the spec. The questions above are still open.
1. **Should `loose` be quick enough to ask after every measurement?** Each call costs time for the whole takeoff, even if it lists nothing, and README.md's slow cases don't say so. After `group g m2 raw; order o m2 = waste(sum(g),10)`, give `set rI m2 into g = 10[m2]` and then `loose`, for each room. 20,000 rooms take 14 seconds, 50,000 take 2 minutes, and 99,000 were stopped at 400 seconds. With `orders` in its place, 99,000 take half a second. It isn't counted as a bug, since one call takes only milliseconds.
2. **Should anything warn of a room that reaches one order twice?** Give `group walls m2 raw; group upstairs m2 raw`, `set floor2 m2 into walls = sum(upstairs)` and `order board m2 = waste(sum(walls), 10)`. Then `set bath m2 into walls, upstairs = 20[m2]` orders 44 m2 for a room of 20. That's R13, as each sum counts each of its own members once, but it's the double order that the rename ticket wanted to avoid.
3. **Should the driver read a dump's `end`?** A whole saved dump rebuilds its takeoff, but its `end` is `syntax`, so the exit code is 1. One that's cut short can exit 0 with a wrong order. Dump `set wall m2 = 10[m2]` and `order board m2 = waste(wall, 10) * 12`, and cut off the last 6 bytes: it's read with no refusal, and orders 11 m2 in place of 132.
4. **Should a small order print as nothing?** `order screws t = waste(0.4[kg], 10)` is listed as `0.000 t`. And `order glue m3 = up(waste(1[l], 10), 0.2[l])` is listed as `0.001 m3`, which is short of the 1.1 litres needed. That's R2's rounding. The values are exact, and `get glue l` shows 1.200.
