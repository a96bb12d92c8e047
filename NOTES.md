# Notes

## Rules that must always hold
1. What I order carries waste exactly once: never twice, and never not at all. That includes what I order through a group.
2. A net area has just the deductions that its rule gives, and openings never exceed their wall.
3. Rounding up never leaves me short, and never buys a whole step more than I need.
4. No quantity is stale, inexact or in the wrong dimension, and nothing depends on itself. Each answer is what working out the whole takeoff afresh would give, though a change works out just the entries that it has to, each once and after those that it names.
5. A sum counts each current member of its group exactly once, and nothing else, and no quantity reaches one group twice through subtotals. That holds whatever was added, moved, deleted, renamed or refused before.
6. A refused change or rename changes nothing.
7. A rename changes no value, state or membership, and later changes follow through the renamed entry as they would have before.
8. A whole dump, `end` included, loads with no refusal and rebuilds the same takeoff, with the same members in each group.

## Other rules
- The library's `apply` takes the text of one change. It gives `limit` for more than 65,536 bytes, and `syntax` for a query, a rename, `end`, a comment, a blank text, a line end or a byte-order mark.
- A comment may hold any bytes. Anywhere else, a byte outside the syntax is malformed. That includes a CR with no LF after it, and a byte-order mark that doesn't start the driver's input.
- `dump` prints a tab inside an edit as a tab, and not as a space.
- Leading and trailing zeros count toward a literal's 15 digits.
- The driver writes its answers before it waits for more input, so another program can talk to it line by line. One that's fed its own answers needn't stop.
