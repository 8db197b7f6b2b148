# Notes

## Rules that must always hold
1. My pieces are nonempty, in order, and join back into exactly what I passed in.
2. Every cut that I require is made, no cut that I forbid is, and my limits on count and length are kept, even if I declared the wrong thing about my costs.
3. No division within my limits costs less than the one I get, and the cost that I'm told is what my pieces cost, with their fees.
4. When divisions tie, I get the one with fewer pieces, and then the one with earlier cuts.
5. In a full call, the cost listed for each piece count is the best that the count can do. If I declared the wrong thing, the same counts are listed, each with a cost that a division within my limits really has.
6. I'm told that there's no division only when there really is none, whatever I declared and whatever my fees, and I don't wait for a search to hear it.
7. A true declaration about my costs never changes the answer. It's about my cost function alone, so no fee makes it false.
8. If my program has nothing of its own to prove, its release doesn't wait for this package's proofs, or fail on them. If it has, its proofs can rely on the package's claims.
9. When my limits leave few choices, a long sequence takes little memory and time, however many pieces it's cut into. Memory grows with the sequence plus the pairs in play, and the search skips the counts that my limits rule out for a position.
10. Asking for the division alone never changes which division I get or what it costs, unless I declared something false. It fails just when the full call does, and in the same way.
11. Unless my limits on count change the answer, the division alone takes memory in proportion to my sequence. Its time then grows with the length plus the stretches that my limits allow, or with n log n at most if I declared a shape that suits the goal. With a true `:convex`, short pieces stay fast even if my cost function reads its whole stretch.
12. Whatever my limits, the division alone takes at most about three times the full call's time, and its memory plus a little for each item.
13. My cost function is only asked about pieces of some division within all my limits, whichever call I make.
14. I pay a fee once if I cut there, and not at all if I don't. It's added to the cost of the piece that starts there, and the best division, the best costs and the ties all go by those costs.
15. A fee of 0, or one that no division within my limits can pay, changes nothing, whatever I declare. That goes for a cut that any of my limits rules out, alone or together, including those on count.

## Other rules
- A fee outside the sequence is refused even if it's 0. Of several, the first in my Map is named.
