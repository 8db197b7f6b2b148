# cuts
Finds the best places to cut. It divides any sequence into consecutive pieces at the lowest total or the lowest worst cost, under limits on piece count, length and cut positions: a book into installments, say, or a log into steady periods.

Add it to a Stet program with `stet add PATH/TO/THIS/FOLDER local/cuts`.

```stet
import local/cuts { Limits }

fn main() {
  pages = [12, 30, 8, 22, 15, 19, 25, 6]

  // Make the longest of at most four installments as short as it can be.
  limits = Limits { max_pieces: 4, forbidden: [2] }
  division = cuts.divide(pages, piece => piece.sum(), limits, :worst, :growing)

  Console.print("{division.pieces}")  // [[12, 30, 8], [22, 15], [19, 25, 6]]
  Console.print("{division.cuts} costs {division.cost}")  // [3, 5] costs 50
  Console.print("{division.best_costs.values()}")  // [137, 72, 50, 50], for 1 to 4 pieces
}
```
If you don't need the best cost for each count, ask for the division *alone*. Then you needn't guess how many pieces there are: charge something for each, and let the costs decide.

```stet
import local/cuts

fn spread(period: [Int]) -> Int { (period.max() else 0) - (period.min() else 0) }

fn main() {
  readings = [20, 22, 19, 21, 48, 52, 50, 49, 51, 30, 29, 31]
  periods = cuts.best_division(readings, period => spread(period) + 10)

  Console.print("{periods.pieces}")  // [[20, 22, 19, 21], [48, 52, 50, 49, 51], [30, 29, 31]]
  Console.print("{periods.cuts} costs {periods.cost}")  // [4, 9] costs 39
}
```
demo/main.stet is a longer example of both.

Where a cut is awkward but not out of the question, give it a *fee*.

```stet
import local/cuts { Limits }

fn main() {
  pages = [12, 30, 8, 22, 15, 19, 25, 6]

  // An installment that starts at 2 needs a recap of 10 pages, and one at 5 needs a page.
  recaps = Map.of_pairs([(2, 10), (5, 1)])
  limits = Limits { max_pieces: 3 }
  division = cuts.divide(pages, piece => piece.sum(), limits, :worst, :growing, fees: recaps)

  Console.print("{division.cuts} costs {division.cost}")  // [3, 5] costs 51
}
```

## Calls
| The full call | The division alone | The cost function gets |
|-|-|-|
| `divide` | `best_division` | A stretch, as a slice |
| `divide_by_position` | `best_division_by_position` | A stretch's `start` and `end`, meaning `items[start..end]`. Use this to look costs up in running totals |

**Choose the division alone unless you read `best_costs`.** It's the same division, and is far cheaper when many counts are possible. The exception is a limit on count that you expect to change the answer, such as "at most four installments". The full call is then up to three times faster.

Each call takes `(items, cost, limits, goal, shape, fees)`, and the last four are optional. A cost is any Int, so scale and round a fractional one. The function is only asked about stretches that are pieces of some division within all the limits.

**Goal** is `:total` (the default) or `:worst`. When divisions tie, the one with fewer pieces wins, and then the one whose first differing cut is earlier.

**Limits** has `min_pieces`, `max_pieces`, `min_length` and `max_length`, which are inclusive, and the lists `required` and `forbidden`. By default nothing is limited. A length is a number of items, and a cut at 3 falls between `items[2]` and `items[3]`. The lists can be in any order. The sequence's two ends aren't cuts, and are ignored in both.

**Fees** are a Map from a position to any Int, and a negative one favors a place. When a division cuts there, the fee is added to the cost of the piece that *starts* there. So a total includes the fee of every cut that's made, and the worst is the highest of the pieces' costs with their fees. The best division, `cost`, `best_costs` and ties all go by those costs. A required cut pays its fee. A fee changes nothing if it's at either end, or at a cut that your limits rule out. Declare a shape of your cost function alone, since fees don't make it false.

**The result** has `pieces`, which borrow the sequence, their `cuts` and their `cost`. Alone, that's a `BestDivision`. A full call's `Division` has `best_costs` too, which is a Map from each piece count that the limits make possible, fewest first, to its lowest cost. Costs in the result are i128s, so a total can't overflow. An empty sequence has no pieces, and costs 0.

**A call fails** with `:out_of_range(position)` or `:required_and_forbidden(position)` if a list is wrong, then with `:out_of_range(position)` if a fee is outside the sequence, and then with `:no_division` if the limits can't all be met.

## Speed and memory of a full call
A position is *in play* with a count if some division within all your limits cuts there, with that many pieces still to come. A full call keeps and searches only those pairs. It takes 16 bytes for each pair, about 50 for each item, and about 100 for each piece of the highest count. In any call, fees take 8 more for each item, besides your Map, and `:growing` may then queue an index for each item.

So when your limits leave few choices, a long sequence is cheap, however many pieces it's cut into. These are with no shape:

| Job | Pairs in play | Measured |
|-|-|-|
| 1,000,000 items in pieces of exactly 10 | 100,000 | 0.1 s, 55 MB |
| 200,000 items in exactly 2,000 pieces of 98 to 102 | 4 million | 0.1 s, 75 MB |
| 525,600 items, with a cut required every 1,440 and two more to place | 1 million | 1.4 s, 42 MB |

**Shape** is what you declare about your costs. It selects a faster method for one goal, and changes nothing for the other. With p pairs in play, which is about k n for n items in up to k pieces with no other limit:

| Shape | Declare it if | Goal | Steps | Measured |
|-|-|-|-|-|
| `:unknown` | You aren't sure. It's the default | Either | p × the places where a piece may end | 1.4 s for n = 10,000 and k = 20 |
| `:convex` | `cost(a, c) + cost(b, d) <= cost(a, d) + cost(b, c)` whenever `a <= b < c <= d`, as with the squared distance of a sum of nonnegative items from a target | `:total` | p log n | 5 s for n = 1,000,000 and k = 50 |
| `:growing` | No stretch costs less than one inside it, as with a sum of nonnegative items, or the highest item minus the lowest | `:worst` | p | 1.4 s for n = 1,000,000 and k = 50 |
| | The same, with fees | | p log n at most | 2.1 s with 100 fees, and 3.9 s with a large one everywhere |

Those times are for a cost that takes constant time. A declaration isn't checked. If it's false, the pieces still keep the limits and `cost` is still what they cost, but there may be a cheaper division. `best_costs` then has the same counts, and each cost is that of a real division, though it may not be the lowest. The variance of an unsorted log isn't convex.

**These limits still make a full call expensive,** because they leave many choices:
- **No `max_pieces`, or a high one.** Every possible count gets its best cost, so there can be n² / 2 pairs. With no limits and no shape, 4,000 items take 30 s, and the time grows as n³. `max_length` or required cuts alone hardly save memory, since pieces can still be short: 30,000 items in pieces of at most 100 take 7 GB. Ask for the division alone, or else set `max_pieces` close to the fewest pieces that will do, or `min_length` close to `max_length`.
- **Many pieces whose lengths are free,** even if the count is exact. 30,000 items in exactly 3,000 pieces take 1.3 GB, and 1,000,000 in up to 64 take 1 GB. Limit the lengths, or require or forbid cuts. A narrow range of lengths still adds up: at 98 to 102, ten times the items in ten times the pieces have about a hundred times the pairs.
- **Long pieces with no shape.** That takes little memory, but every possible piece is tried: 100,000 items in up to 3 pieces take 19 s. Declare a shape, narrow the lengths, or require or forbid cuts.

## Speed and memory of the division alone
If you set no limits on count, or the answer would be the same without them, memory grows only with the sequence, and time doesn't grow with the number of possible counts. The call *sweeps* the sequence, once for `:total` and twice for `:worst`, in about 55 bytes for each item.

| Shape | Steps | Job | Measured |
|-|-|-|-|
| None that suits the goal | One for each stretch that your limits allow, after a few binary searches for each item | 30,000 words in lines of at most 20 | 0.02 s, under 15 MB |
| | | A month of readings (43,200) in periods of 10 to 1,440 | 0.6 s, under 15 MB |
| | | 200,000 readings in periods of 10 to 1,000 | 2 s, 17 MB |
| | | 30,000 items with no limits | 2.5 s, under 15 MB |
| `:convex`, for `:total` | n log n | 1,000,000 items with no limits | 0.6 s, 56 MB |
| `:growing`, for `:worst` | n, after those searches | 1,000,000 items with no limits | 0.4 s, 55 MB |
| The same, with fees | n log n at most | The same, with a fee everywhere | 0.5 s |

With no shape and no `max_length` there are n² / 2 stretches, so 150,000 items take a minute.

**Those times are for a cost that takes constant time.** One that reads its piece also takes as long as the stretches that it's asked about. With a true `:convex`, a sweep asks about none that's over four times the answer's longest piece, counting only the positions where a cut may fall. So you needn't guess a `max_length`: 1,000,000 items, costed by adding up pieces of about 22, take 1 s. Such a cost is still slow if the answer has a long piece, or if your limits on count change the answer, since the full search asks about long stretches however short the pieces are. Then look costs up in running totals with `best_division_by_position`, or set `max_length`.

**If your limits on count change the answer,** the sweep finds that out, and the full search then runs. That takes the full call's memory, and up to about three times its time: the most that was measured is 3.0 times, for `:worst` with no shape in at most 5 pieces. 1,000,000 convex items in at most 50 pieces take 5 s and 780 MB by either call. Limits on count that leave each position at most four counts go straight to the full search, whose memory then grows only with the sequence: 1,000,000 items in at least 999,998 pieces take 0.7 s and 150 MB.

A false declaration may give a dearer division, and not the same one as the full call. If that division breaks your limits on count, the full search runs.

## Releasing a program that has claims
**A release is slow if your program has anything to prove,** even if that has nothing to do with this package. That means any `claim` that isn't `tested`, or a lemma, an `invariant`, a `prove` or a `proved require`, in your main file or a module of yours that it imports. Stet then proves the preconditions inside this package again, for each of your cost functions. So it does for `must not panic`. A `require`, a `where` and a test don't cause that, and `stet build` and `stet test` never wait for it.

The first release then takes about half a minute for the first example above, and one or two minutes if the cost function divides its own stretch, where it would take a second. Later releases on the same machine reuse those proofs.

**Such a release stalls if the prover can't redo them for your cost function.** It runs for ten minutes or more, and can then fail on a claim in deps/. The one case that we know of is a closure, given to a call by position, that takes a slice and divides it with this package. Move its body to a named function, and pass `(start, end) => volume_cost(pages, start, end)`. Try that for any other closure that fails, too.

To avoid both the wait and that risk, do one of these:
- Move the code that has the claim to a package of your own, and `stet add` it. Run `stet prove` there, since your program's release then takes that claim as given.
- Make it a `tested claim`, which is checked by your tests and isn't proved.

If your claim does rely on this package's, as that a division has at most four pieces would, keep it in your program, and expect the wait.

## What's proved
These are proved of all four calls, with or without fees. A piece's cost includes its fee, and only the full calls have `best_costs`.

The proofs use a sequence of Ints, and a table of any costs in place of your cost function. That stands for other items too, since the package never looks at one. But if your function panics or never ends, so does the call. And nothing checks that a shape you declare is true.

Whatever shape is declared, and even if it's false:
- A call ends and doesn't panic, unless memory runs out. So no total overflows, and nor does a cost with its fee. **But your release can't use that proof.** If your program says `must not panic`, it's refused because the call "may panic", and so is a `claim never panics` on a function that makes the call. Write `must only panic explicitly` in its place, which proves the guards in your own code and leaves the package's as they are.
- The cost function is only asked about stretches that the limits on length and cuts allow.
- The pieces are nonempty and in order, and join back into exactly the input.
- Required cuts are made, forbidden ones aren't, and the limits on count and length are kept.
- `cost` is the total or the highest of the pieces' costs.
- Each cut that's made adds its fee once, to the piece that starts there. No other fee is paid.
- `best_costs` has exactly the counts that are possible, fewest first. Each cost is that of some division within the limits that has so many pieces, and none is below `cost`.
- A call fails if a list of cuts is wrong, a fee is outside the sequence or there's no division, and never otherwise. It reports the first of those three that applies, and what the failure says is true. Fees have no part in whether there's a division. It fails before the search begins, and without asking for any cost.
- A full call's table keeps a cost for a position and a count only if some division within the limits cuts there with that many pieces to come.

With no shape declared, or one that's true of your costs without their fees:
- No division within the limits is cheaper. None that's as cheap has fewer pieces, or as many and an earlier cut.
- Each cost in `best_costs` is the lowest for its count.
- So a true declaration gives the same cuts and costs as no declaration, and the division alone has the same pieces, cuts and cost as the full call's.
- Once the division alone has made its quick search (the sweep), it goes on to the full search only if the limits on count change the answer.

## What's only tested
- The wording of each failure's message.
- That the division alone gives the very same failure as the full call, where the lists or the fees have several mistakes. It's proved that the two fail on the same inputs, and that what each says is true.
- That the division alone takes memory in proportion to the sequence unless the limits on count change the answer. That includes the calls that go straight to the full search.
- That a full call's memory in bytes grows only with the sequence and the pairs in play, that tight limits make it fast, and that a refusal takes little memory.
- That the cost function is only asked about pieces of some division within all the limits, including those on count.
- That a fee which can't be paid changes nothing even under a false declaration.
- That a program with no fees compiles and answers as it did before there were any. That it takes the same time and memory was only measured by hand.
- That a program with nothing of its own to prove is released without proving the package's claims again (test/importer.sh). That one with a claim is released at all, and can rely on the package's (slow/claims.sh).
- That a declaration selects a faster method. The steps and times above aren't proved.
- That with `:growing`, whatever the fees, the division alone asks for at most three times as many costs as the full call, of at most three times as many items. Otherwise its limit of three times the full call's time was only measured by hand.
- That a convex sweep asks only about stretches within four times the answer's longest piece.
