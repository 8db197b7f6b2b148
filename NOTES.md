# Notes

## Open questions
- **Should a cost be allowed to be a float?** SPEC.md doesn't say what a cost is. It's an Int here, because rounding would make the rule for ties depend on the order in which costs are added. A caller with fractional costs scales and rounds them.
- **Is "the best cost for each piece count" wanted for counts that the limits rule out?** It's given only for the counts that some division within all the limits has.
- **Does a long sequence have to be divided into very many pieces?** SPEC.md gives no sizes. Every method keeps a table of about 17 bytes for each position and each count up to the highest, even where the limits leave one division, so 100,000 items in pieces of 10 would take 17 GB. Keeping only the entries that the limits leave in play would mend that case. Loose limits would need a call that leaves out the best cost for each count, which SPEC.md asks for.
- **Should a false declaration be caught?** It's taken on trust, so a false `:convex` or `:growing` can give a dearer division with no warning. A full check asks for every stretch's cost, as the general method does. It could be an option for a caller's tests.

## Rules that must always hold
1. My pieces are nonempty, in order, and join back into exactly what I passed in.
2. Every cut that I require is made, no cut that I forbid is, and my limits on count and length are kept, even if I declared the wrong thing about my costs.
3. No division within my limits costs less than the one I get, and the cost that I'm told is what my pieces cost.
4. When divisions tie, I get the one with fewer pieces, and then the one with earlier cuts.
5. The cost listed for each piece count is the best that the count can do. If I declared the wrong thing, the same counts are listed, each with a cost that a division within my limits really has.
6. I'm told that there's no division only when there really is none, whatever I declared, and I don't wait for a search to hear it.
7. A true declaration about my costs changes the speed, and never the answer.
8. My program's release doesn't wait for this package's proofs, or fail on them, unless my own proofs rely on them.
