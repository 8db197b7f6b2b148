# cuts
This Stet package finds the best places to cut a sequence. You give it the items, a function that says what any stretch of them would cost as a piece, and your limits on the pieces. It returns the division into consecutive pieces that has the lowest total cost, or the lowest worst cost. Use it to split a book into installments, say, or a log into steady periods.

## Dividing a sequence
Add the package to your program with `stet add PATH/TO/THIS/FOLDER local/cuts`. Then put this in src/main.stet, and run it with `stet run`.

```stet
import local/cuts { Limits }

fn main() {
  pages = [12, 30, 8, 22, 15, 19, 25, 6]

  // Make the longest of at most four installments as short as it can be.
  limits = Limits { max_pieces: 4, forbidden: [2] }
  division = cuts.divide(pages, piece => piece.sum(), limits, :worst, :growing)

  Console.print("{division.pieces}")  // [[12, 30, 8], [22, 15], [19, 25, 6]]
  Console.print("{division.cuts} costs {division.cost}")  // [3, 5] costs 50
  Console.print("{division.best_costs.values()}")  // [137, 72, 50, 50], for 1 to 4 pieces
}
```

A cut at 3 falls between `pages[2]` and `pages[3]`. `:worst` is the *goal*. `:growing` is an optional *shape*, which declares that a stretch never gets cheaper as it grows, so that a faster method can be used. You can also charge a *fee* for cutting at a position.

`divide` is a *full call*, which also lists the best cost for each piece count. If you don't need that list, `best_division` returns the *division alone*. [The calls](#the-calls) has the details.

## What's proved
These hold for every call, whatever shape you declare, and even if it's false:
- The pieces are nonempty and in order, and join back into exactly the input.
- Required cuts are made, forbidden ones aren't, and the limits on count and length are kept.
- `cost` is the total or the highest of the pieces' costs. Each cut that's made adds its fee once, to the piece that starts there, and no other fee is paid.
- A full call's `best_costs` has exactly the counts that are possible, fewest first. Each cost is that of some division within the limits that has so many pieces, and none is below `cost`.
- A call fails if a list of cuts is wrong, a fee is outside the sequence or there's no division, and never otherwise. It reports the first of those three that applies, and what it says is true. Fees have no part in whether there's a division. It fails before the search begins, and without asking for any cost.
- Your cost function is only asked about stretches that the limits on length and cuts allow.
- A full call keeps a cost for a position and a count only if some division within the limits cuts there with that many pieces to come.
- A call ends and doesn't panic, unless memory runs out, or your function panics or never ends. So no total overflows, and nor does a cost with its fee. [Your own release can't use this proof.](#releasing-a-program)

These hold if you declare no shape, or one that's true:
- No division within the limits is cheaper. None that's as cheap has fewer pieces, or as many and an earlier cut at the first place where they differ.
- Each cost in `best_costs` is the lowest for its count.
- So a true declaration gives the same cuts and costs as none, and the division alone has the same pieces, cuts and cost as the full call's.
- Once the division alone has made its quick search, it goes on to the full call's search only if the limits on count change the answer.

**Nothing checks that a shape is true.** If it's false, you may get a dearer division than the best, and not the same one from a full call as alone.

The proofs use a sequence of Ints, and a table of any costs in place of your function. That stands for other items too, since the package never looks at one.

## What's only tested
- Your cost function is only asked about pieces of some division within all the limits, including those on count.
- A fee that no division can pay changes nothing, even under a false declaration.
- Where the cuts or the fees have several mistakes, every call names the same one. The wording of each failure is only tested too.
- A shape selects a faster method, tight limits make a call fast, and a refusal takes little memory. Nothing below about steps, time or bytes is proved, and the figures were measured by hand.
- A full call's memory grows only with the sequence and the costs that it keeps. That of the division alone grows only with the sequence, unless the limits on count change the answer.
- With `:growing`, whatever the fees, the division alone asks for at most three times as many costs as the full call, of at most three times as many items. With a true `:convex`, its quick search asks about no very long stretch.
- A program that gives no fees compiles and answers as it did before there were any.
- A program with nothing of its own to prove is released without proving the package's claims again. One that has a claim can be released, and can rely on the package's.

## The calls
| The full call | The division alone | The cost function gets |
|-|-|-|
| `divide` | `best_division` | A stretch, as a slice |
| `divide_by_position` | `best_division_by_position` | A stretch's `start` and `end`, meaning `items[start..end]`. Use this to look costs up in running totals |

Each takes `(items, cost, limits, goal, shape, fees)`, and the last four are optional. A cost is any Int, so scale and round a fractional one.

**Choose the division alone unless you read `best_costs`,** or you expect a limit on count to change the answer, as "at most four installments" does. It's far cheaper when many counts are possible, so you needn't guess how many pieces there are. Charge something for each, and let the costs decide. demo/main.stet is a longer example of both kinds of call.

```stet
import local/cuts

fn spread(period: [Int]) -> Int { (period.max() else 0) - (period.min() else 0) }

fn main() {
  readings = [20, 22, 19, 21, 48, 52, 50, 49, 51, 30, 29, 31]
  periods = cuts.best_division(readings, period => spread(period) + 10)

  Console.print("{periods.pieces}")  // [[20, 22, 19, 21], [48, 52, 50, 49, 51], [30, 29, 31]]
  Console.print("{periods.cuts} costs {periods.cost}")  // [4, 9] costs 39
}
```

**Limits** has `min_pieces`, `max_pieces`, `min_length` and `max_length`, which are inclusive, and the lists `required` and `forbidden`. By default nothing is limited. A length is a number of items. The lists can be in any order, and the sequence's two ends are ignored in both, since they aren't cuts.

**The goal** is `:total`, which is the default, or `:worst`.

**The shape** is about your cost function alone, so no fee makes it false. It selects a faster method for one goal, and changes nothing for the other.

| Shape | Declare it if | Goal |
|-|-|-|
| `:unknown` | You aren't sure. It's the default | Either |
| `:convex` | `cost(a, c) + cost(b, d) <= cost(a, d) + cost(b, c)` whenever `a <= b < c <= d`. That's so of the squared distance of a sum of nonnegative items from a target, but not of the variance of an unsorted log | `:total` |
| `:growing` | No stretch costs less than one inside it, as with a sum of nonnegative items, or the highest item minus the lowest | `:worst` |

**Fees** are for cuts that are awkward but not out of the question. They're a Map from a position to any Int, and a negative one favors a place. The best division, `best_costs` and ties all go by the pieces' costs with their fees. A required cut pays its fee, and a fee at either end of the sequence is never paid.

```stet
import local/cuts { Limits }

fn main() {
  pages = [12, 30, 8, 22, 15, 19, 25, 6]

  // An installment that starts at 2 needs a recap of 10 pages, and one at 5 needs a page.
  recaps = Map.of_pairs([(2, 10), (5, 1)])
  limits = Limits { max_pieces: 3 }
  division = cuts.divide(pages, piece => piece.sum(), limits, :worst, :growing, fees: recaps)

  Console.print("{division.cuts} costs {division.cost}")  // [3, 5] costs 51
}
```

**The result** is a `BestDivision`, which has `pieces` that borrow the sequence, their `cuts` and their `cost`. A full call's `Division` also has `best_costs`, a Map from a piece count to its cost. These costs are i128s. An empty sequence has no pieces, and costs 0.

**A failure** is `:out_of_range(position)` for a cut or a fee, `:required_and_forbidden(position)` or `:no_division`.

## Speed and memory
Unless a job says otherwise, its time is for a cost that takes constant time. One that reads its piece also takes as long as the stretches that it's asked about. In any call, fees take 8 bytes for each item besides your Map, and `:growing` may then queue an index for each item.

### A full call
A position is *in play* with a count if some division within all your limits cuts there, with that many pieces still to come. A full call keeps and searches only those pairs. It takes 16 bytes for each pair, about 50 for each item, and about 100 for each piece of the highest count.

So when your limits leave few choices, a long sequence is cheap, however many pieces it's cut into. These jobs declare no shape:

| Job | Pairs in play | Measured |
|-|-|-|
| 1,000,000 items in pieces of exactly 10 | 100,000 | 0.1 s, 55 MB |
| 200,000 items in exactly 2,000 pieces of 98 to 102 | 4 million | 0.1 s, 75 MB |
| 525,600 items, with a cut required every 1,440 and two more to place | 1 million | 1.4 s, 42 MB |

With no other limit, n items in up to k pieces have about k n pairs in play. For p pairs:

| Shape | Steps | Measured |
|-|-|-|
| None that suits the goal | p × the places where a piece may end | 1.4 s for n = 10,000 and k = 20 |
| `:convex` | p log n | 5 s for n = 1,000,000 and k = 50 |
| `:growing` | p | 1.4 s for the same |
| `:growing`, with fees | p log n at most | 2.1 s with 100 fees, and 3.9 s with a large one everywhere |

**A true `:convex` can make a full call slower** if there are few allowed lengths and many counts, since its method asks for a piece's cost again for each count. 10,000 words in lines of at most 20, costed by joining them, take 8.2 s with it and 3.3 s without.

**These limits still make a full call expensive,** because they leave many choices:
- **No `max_pieces`, or a high one.** There can then be n² / 2 pairs. With no limits and no shape, 4,000 items take 30 s, and the time grows as n³. `max_length` or required cuts alone hardly save memory, since pieces can still be short: 30,000 items in pieces of at most 100 take 7 GB. Ask for the division alone, or else set `max_pieces` close to the fewest pieces that will do, or `min_length` close to `max_length`.
- **Many pieces whose lengths are free,** even if the count is exact. 30,000 items in exactly 3,000 pieces take 1.3 GB, and 1,000,000 in up to 64 take 1 GB. Limit the lengths, or require or forbid cuts. A narrow range of lengths still adds up: at 98 to 102, ten times the items in ten times the pieces have about a hundred times the pairs.
- **Long pieces with no shape.** That takes little memory, but every possible piece is tried: 100,000 items in up to 3 pieces take 19 s. Declare a shape, narrow the lengths, or require or forbid cuts.

### The division alone
Its quick search *sweeps* the sequence, once for `:total` and twice for `:worst`, in about 55 bytes for each item. The time doesn't grow with the number of possible counts.

| Shape | Steps | Job | Measured |
|-|-|-|-|
| None that suits the goal | One for each stretch that your limits allow, after a few binary searches for each item | 30,000 words in lines of at most 20 | 0.02 s, under 15 MB |
| | | A month of readings (43,200) in periods of 10 to 1,440 | 0.6 s, under 15 MB |
| | | 200,000 readings in periods of 10 to 1,000 | 2 s, 17 MB |
| | n² / 2 if there's no `max_length` | 30,000 items with no limits | 2.5 s, under 15 MB |
| | | 150,000 items with no limits | A minute |
| `:convex` | n log n | 1,000,000 items with no limits | 0.6 s, 56 MB |
| `:growing` | n, after those searches | The same | 0.4 s, 55 MB |
| `:growing`, with fees | n log n at most | The same, with a fee everywhere | 0.5 s |

**If your limits on count change the answer,** the sweep finds that out, and the full call's search then runs. That takes the full call's memory, and up to about three times its time: the most that was measured is 3.0 times, for `:worst` with no shape in at most 5 pieces. 1,000,000 convex items in at most 50 pieces take 5 s and 780 MB by either call. Under a false declaration, the full search runs if the sweep's division breaks your limits on count, even where the truly best one keeps them.

Limits on count that leave each position at most four counts go straight to the full search, whose memory then grows only with the sequence: 1,000,000 items in at least 999,998 pieces take 0.7 s and 150 MB.

**With a true `:convex`, you needn't guess a `max_length`** for a cost that reads its piece. A sweep asks about no stretch that's over four times the answer's longest piece, counting only the positions where a cut may fall. So 1,000,000 items, costed by adding up pieces of about 22, take 1 s. Such a cost is still slow if the answer has a long piece, or if the full search runs, since that asks about long stretches however short the pieces are. Then look costs up in running totals, or set `max_length`.

## Releasing a program
**A release is slow if your program has anything to prove,** even if that has nothing to do with this package. That means any `claim` that isn't `tested`, or a lemma, an `invariant`, a `prove` or a `proved require`, in your main file or a module of yours that it imports. Stet then proves the preconditions inside this package again, for each of your cost functions. So it does for `must not panic`. A `require`, a `where` and a test don't cause that, and `stet build` and `stet test` never wait for it.

The first release then takes about half a minute for the first example above, and one or two minutes if the cost function divides its own stretch, where it would take a second. Later releases on the same machine reuse those proofs.

**Such a release stalls if the prover can't redo them for your cost function.** It runs for ten minutes or more, and can then fail on a claim in deps/. The one case that we know of is a closure, given to a call by position, that takes a slice and divides it with this package. Move its body to a named function, and pass `(start, end) => volume_cost(pages, start, end)`. Try that for any other closure that fails, too.

To avoid both the wait and that risk, do one of these:
- Move the code that has the claim to a package of your own, and `stet add` it. Run `stet prove` there, since your program's release then takes that claim as given.
- Make it a `tested claim`, which is checked by your tests and isn't proved.

If your claim does rely on this package's, as that a division has at most four pieces would, keep it in your program, and expect the wait.

**A program that says `must not panic` is refused,** because a call "may panic", and so is a `claim never panics` on a function that makes one. Write `must only panic explicitly` in its place, which proves the guards in your own code and leaves the package's as they are.

## Changing this package
NOTES.md has the rules that must always hold, and AGENTS.md says where each kind of test goes.
