# Notes

## Open questions about the spec
None.

## Rules that must always hold
1. What I order carries waste exactly once: never twice, and never not at all. That includes what I order through a group.
2. A net area has just the deductions that its rule gives, and openings never exceed their wall.
3. Rounding up never leaves me short, and never buys a whole step more than I need.
4. No quantity is stale, inexact or in the wrong dimension: each answer is what working out the whole takeoff afresh would give, and nothing depends on itself.
5. A refused change or rename changes nothing.
6. A change works out just the entries that it has to, each once and after those that it names.
7. A whole dump, `end` included, loads with no refusal and rebuilds the same takeoff, with the same members in each group.
8. A sum counts each current member of its group exactly once, and nothing else, whatever was added, moved, deleted or refused before.
9. A rename changes no value, state or membership, and later changes follow through the renamed entry as they would have before.
10. No quantity reaches one group twice through subtotals, whatever was added, moved, deleted, renamed or refused before.

## Other rules
- The library's `apply` takes the text of one change. It gives `limit` for more than 65,536 bytes, and `syntax` for a query, a rename, `end`, a comment, a blank text or a line end.
- A comment may hold any bytes. Anywhere else, a byte outside the syntax is malformed. So is a byte-order mark, unless it starts the driver's input.
- `dump` keeps the tabs inside an edit, and drops only the spaces and tabs at either end.
- A CR with no LF after it stays in the last line, which is then malformed unless it's a comment.
- Steps 10 to 12 each cover the whole graph before the next begins. So a unit fault in a late entry is reported ahead of a waste fault in an early one.
- Leading and trailing zeros count toward a literal's 15 digits.
- The digit limit doesn't apply to a group that nothing sums.
- Adding 20,000 members under a sum, one a line, and then remeasuring or renaming each, takes no more than seconds. Nor does adding and then remeasuring 20,000 rooms, each in two groups, under 2,000 subtotals.
- The driver writes its answers before it waits for more input, so another program can talk to it line by line. One that's fed its own answers needn't stop.
