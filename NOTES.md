# Notes

## Open questions about the spec
- **Does `dump` keep a tab inside an edit?** Tabs "count as spaces", and an edit is dumped "as written". It keeps them, and drops only the spaces and tabs at either end.
- **Is a CR dropped from a last line that has no LF?** Only a CR before an LF is dropped, so this one stays in the line, which is then malformed unless it's a comment.
- **Do steps 10 to 12 each cover the whole graph before the next begins?** They do. So a unit fault in a late entry is reported ahead of a waste fault in an early one.
- **How fast must a change be?** The spec sets no time, so the two slow cases in README.md are accepted. Reshaping a chain could often be quicker if levels were found only to order an answer. A slow `net` could be refused, if the 1,000-digit limit also applied to the sums inside it.

## Rules that must always hold
1. What I order carries waste exactly once: never twice, and never not at all.
2. A net area has just the deductions that its rule gives, and openings never exceed their wall.
3. Rounding up never leaves me short, and never buys a whole step more than I need.
4. No quantity is stale, inexact or in the wrong dimension: each answer is what working out the whole takeoff afresh would give, and nothing depends on itself.
5. A refused change changes nothing.
6. A change works out just the entries that it has to, each once and after those that it names.
7. A dump rebuilds the same takeoff.

## Other rules
- The library's `apply` takes the text of one change. It gives `limit` for more than 65,536 bytes, and `syntax` for a query, a comment, a blank text or a line end.
- A comment may hold any bytes. Anywhere else, a byte-order mark or any other byte outside the syntax is malformed.
- Leading and trailing zeros count toward a literal's 15 digits.
- The 1,000-digit limit applies to the result of a call, and not to the sums inside it.
- The driver writes its answers before it waits for more input, so another program can talk to it line by line.
