# Notes

## Open questions about the spec
- **Is a third slow case accepted?** A `sum` of 100,000 members with unlike 1,000-digit denominators takes half a minute to be refused as `overflow`, like the slow `net`. The digit limit applies only to a sum's result, and later members may cancel earlier ones, so they're all added up. It could be refused quickly if the limit also applied inside the sum.

## Rules that must always hold
1. What I order carries waste exactly once: never twice, and never not at all. That includes what I order through a group.
2. A net area has just the deductions that its rule gives, and openings never exceed their wall.
3. Rounding up never leaves me short, and never buys a whole step more than I need.
4. No quantity is stale, inexact or in the wrong dimension: each answer is what working out the whole takeoff afresh would give, and nothing depends on itself.
5. A refused change changes nothing.
6. A change works out just the entries that it has to, each once and after those that it names.
7. A dump rebuilds the same takeoff, with the same members in each group.
8. A sum counts each current member of its group exactly once, and nothing else, whatever was added, moved, deleted or refused before.

## Other rules
- The library's `apply` takes the text of one change. It gives `limit` for more than 65,536 bytes, and `syntax` for a query, a comment, a blank text or a line end.
- A comment may hold any bytes. Anywhere else, a byte-order mark or any other byte outside the syntax is malformed.
- `dump` keeps the tabs inside an edit, and drops only the spaces and tabs at either end.
- A CR with no LF after it stays in the last line, which is then malformed unless it's a comment.
- Steps 10 to 12 each cover the whole graph before the next begins. So a unit fault in a late entry is reported ahead of a waste fault in an early one.
- Leading and trailing zeros count toward a literal's 15 digits.
- The digit limit doesn't apply to a group that nothing sums.
- Adding 20,000 members under a sum, one a line, and then remeasuring each, takes no more than seconds.
- The driver writes its answers before it waits for more input, so another program can talk to it line by line. One that's fed its own answers needn't stop.
