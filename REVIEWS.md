# Reviews

## 2027-01-06, at 46c5fbe
**No bug found.**

### What was tried
- **A second model,** written for this review and not committed, against the built driver on 3,900 random sessions of 300 lines. They had groups, renames, names spelled like keywords, long fractions and damaged text. Every answer, error line and exit code agreed, and each final dump rebuilt its takeoff.
- **The edges,** against that model: lines of 65,535 to 200,000 bytes with each kind of line end, nesting of 99 to 101, names of 63 to 65 characters, results of 1,000 and 1,001 digits, totals that grow too long and then cancel, and stray bytes.
- **The driver** with arguments, with each stream closed, and piped into itself.
- **The library** from another project: a known exact answer, a copied graph, and odd changes, names and units.
- **Large inputs.** 99,000 walls in 100 nested groups, each then renamed, take 6 seconds. Making and deleting 500,000 groups takes 3.

### For the owner to decide
None of these gives a wrong answer.
1. **Is the accepted slow case, "reshaping a long chain", still acceptable at its true reach?** README.md's own example took 3 minutes. These two are slow as well, though no line of them works out more than two entries. They aren't counted as bugs, since each needs 20,000 unusual edits, at about 4 ms each.
   - *With no chain, 78 seconds.* Begin with `set a m=2[m]; set h m=2[m]; group g m2 raw; order o m2=waste(sum(g),5)`. Add 20,000 members `set rI m2 into g=h*3[m]`, and after each give `set h m=2[m]` or `set h m=a`, by turns. A refused `set h m=a*a` in that place costs about as much each time.
   - *With a chain of only 20,000, 86 seconds.* Under the same order, let `r0` be a member of `1[m2]`, and each later member just name the one before. Then from the front, give `set r1 m2 into g=1[m2]; del r0`, and so on.
2. **Should ordinary divisions be able to overflow a sum?** Under `set s ea = sum(g)`, add members `set rI ea into g = 10[m] / N[mm]`, with N counting up from 1000. The 1,310th is the first of many to be refused as `overflow s`, though the total is under 10,000. That's the spec's digit limit, but the room is then missing from the order, and the error doesn't name it.
3. **Should a leading byte-order mark be skipped?** Some editors save one. The first line is then refused as `syntax`, as NOTES.md says, though it looks right, and the rest is applied without it.
4. **The open question in NOTES.md** behaves as it says: a rename may take an edit to 65,536 bytes, and gets `limit` at 65,537.

The other two accepted slow cases are as described. A `sum` of 99,990 unlike long denominators took 36 seconds, and a `net` of 10,900 took 7.
