# Reviews

## 2027-01-07, at 5a668e7
I found two bugs, and no wrong division, cost or failure.

### Bug 1: one unrelated claim makes a program's release prove this package again, and it can fail
**Input.** Make a program with `stet new . tool empty`, add this package as `local/cuts`, and run `stet release` on this. It's test/importer.sh's second program, plus `twice`.

```stet
import local/cuts { Limits }

fn twice(n: u8) -> Int {
  claim result >= n
  Int(n) * 2
}

fn main() {
  pages = [12, 30, 8, 22, 15, 19, 25, 6]
  halves = Limits { max_pieces: 2 }
  volumes = cuts.divide(pages, limits: halves, goal: :worst, cost: volume => {
    installments = cuts.divide(volume, piece => piece.sum(), halves, :worst) catch e {
      panic("a volume can always stay whole, but {e}")
    }

    Int(installments.cost)
  })

  Console.print("{volumes.cuts} costs {volumes.cost} {twice(2)}")
}
```

**Right answer.** It's released in a second or two, and prints `[4] costs 42 4`, as it does without the `claim` line. That claim has nothing to do with the package. NOTES.md's rule 8 says that a release "doesn't wait for this package's proofs, or fail on them, unless my own proofs rely on them".

**What happened.** I stopped the first try after 280 s. The second ended after 186 s more, with nothing released:

```
release: FAILED: the claim at deps/local.cuts/tails.stet:111 isn't proved.
```

The other programs that I tried with `twice` were released, but each first proved 40 or 64 of the package's claims:

| Program, with `twice` added | Release |
|-|-|
| README.md's first example | 16 s, against 1 s without the `claim` line |
| README.md's second example | 40 s |
| One that makes each of the four calls | 109 s |
| One `divide`, with the cost `p => p.sorted()[p.size / 2]` | 172 s |

### Bug 2: the convex division alone takes quadratic time if the cost reads its piece
**Input.** A million items, with README.md's own example of a convex cost, in an optimized build:

```stet
items = List.filled_by(1_000_000, i => 1 + (i * i + 7 * i) % 97 % 30)
division = cuts.best_division(items, piece => (piece.sum() - 300).pow(2), shape: :convex)
```

**Right answer.** 46,392 pieces that cost 1,062,527, in seconds. No piece has more than 26 items, and with `max_length: 100` the same answer takes 0.7 s. NOTES.md's rule 12 promises n log n at most. README.md's times are for a cost that takes constant time, but it only says so under the full call, and nothing warns that short pieces can take this long.

**What happened.** That answer, after 302 s. 50,000 items took 0.8 s, 100,000 took 3.1 s and 200,000 took 11 s.

### For the owner to decide
README.md admits the first two.
- **Should a small limit on count be able to turn a fast call into a very slow one?** `best_division_by_position` of 4,000 items, where every piece costs 10, takes 0.03 s with `min_pieces: 2` and 43 s with `min_pieces: 3`. Whether a limit changes the answer depends on the data, so a program can work for months and then meet a steady log. By README.md's figures, 30,000 items would take hours and 7 GB.
- **Should there be a way to check a declaration?** For 50, 30, 50, 30, 30, 30, 30, where a piece costs its highest minus its lowest plus 10, `best_division` with a false `:convex` cuts at 1, 2 and 3 for 40, with no warning. No cuts cost 30.
- **Should a true `:convex` ever be slower than no shape?** It is in a full call with few allowed lengths and many counts. 10,000 words in lines of at most 20, costed by joining them, take 8.2 s with it and 3.3 s without. README.md only calls it faster.

### What I tried
- 60,000 random jobs of up to 30 items, through all four calls in an optimized build, against a model of my own. They had many ties, true and false declarations, fees, wrong lists, and limits, costs and fees at the ends of an Int's range. The cost function panicked on any stretch that no division within the limits has. All the answers were right.
- 1,258 longer jobs, of 5,000 to 300,000 items, by the full call and alone. Each pair had the same cost, count and sum of cuts. Alone took at most 3.7 times as long, and up to 3.5 times on runs of over a second, which I count as "about three".
- Up to a million items with costs that read their piece, changing only the shape, the fees or one limit.
- Programs that import the package: with words, floats, bytes and a `unique type` as items, with `must only panic explicitly`, and with a claim that relies on the package's (released in 64 s).

I didn't measure memory, or compare with the version before fees.

## 2027-01-07, again, at 256955f
I looked where the review above didn't, and found two more bugs. Both are small, and both need `:growing` with a fee. Bugs 1 and 2 are still open.

### Bug 3: a fee that can never be paid changes the division, under a false `:growing`
**Input.** No division can cut at 1, since the other nine pages won't fit in two pieces of four.

```stet
pages = [4, 2, 2, 9, 2, 1, 1, 2, 4, 8]
limits = Limits { max_pieces: 3, max_length: 4 }
fees = Map.of_pairs([(1, 1)])
division = cuts.divide(pages, piece => (piece.sum() - 10).pow(2), limits, :worst, :growing, fees)
```

**Right answer.** The same as without `fees`. NOTES.md says that a fee "where no cut can fall is the same as no fee, even if I declared something false", and README.md lists that as tested.

**What happened.** With no fees, or a fee of 0 at 1, the cuts are 2 and 6 and the cost is 25. With a fee of 1 or 1,000 there, the cuts are 3 and 7 and the cost is 16. All four calls do this, and `best_costs` changes too. Both divisions keep the limits, and both costs are exact. It's rare: 58 of about a million small random jobs differed, each with a false declaration and one fee at a place that no division cuts.

### Bug 4: with one fee, the division alone takes five times as long as the full call
**Input.** A steady log, with the `spread` of README.md's second example, which is truly growing, in an optimized build:

```stet
readings = List.filled(200_000, 20)
six = Limits { min_pieces: 6, max_pieces: 6 }
fees = Map.of_pairs([(100_000, 1)])
periods = cuts.best_division(readings, period => spread(period), six, :worst, :growing, fees)
```

**Right answer.** Cuts at 1, 2, 3, 4 and 5 that cost 0, in about 24 s at most, since `divide` takes 6 to 8 s. NOTES.md's rule 13 says "whatever my limits, the division alone takes at most about three times the full call's time".

**What happened.** That answer, after 37 to 42 s, which was 5.0 to 6.3 times the full call in three runs. Without the fee it takes about 3 times.

It also happens where the limit on count doesn't change the answer, so that README.md recommends the division alone. With just `max_pieces: 5` or `6`, it took 25 to 27 s against 6 to 8 s, which was 3.2 to 4.2 times.

### For the owner to decide
- **Should a program with `must not panic` be able to use this package?** README.md says it's proved that a call doesn't panic. But the release of such a program, with one `divide_by_position` whose cost is `(_, e) => e`, is refused: "`divide_by_position` may panic". It was refused before fees too, and README.md doesn't mention it.
- **Should a full call fail when its table can't fit in memory?** README.md admits the cost. 20,000 items with just `max_length: 20` take 19 s and 3 GB by `divide_by_position`, against 0.01 s and 1.4 MB alone. Memory grows as the square, so a book of 100,000 words would ask for about 75 GB, and no failure covers that. I didn't run that size.

### What I tried
- **Rule 17.** 16 jobs with no fees, of up to 5 million items, on this version and the one before fees (83ac030). Each pair had the same cost, count and sum of cuts, the same memory, and the same time within this machine's noise.
- **Memory.** The peak of those jobs, and of six with few fees and with one everywhere. It agrees with README.md's figures.
- **Rule 13, with costs that read their piece.** About 9,500 jobs of 2,000 to 10,000 items with a true shape, by the full call and alone. The cuts and costs always agreed. Every job that stayed above 3.5 times when it was run again had `:growing` and fees.
- **Fees that can't be paid,** under false declarations, with the count held at the fewest or the most that's possible.
- **Other importers.** A division in a `const` at build time, one in the program's own test, lines of words that aren't ASCII, an empty text, and each failure's message were all right. A library that wraps the package is released for Python in 1 s, though it has to catch `Problem`, which can't be exported.

I didn't try a build for JavaScript or WebAssembly, or run the Python wheel. As the issue asked, I didn't go through what README.md calls proved.
