#!/bin/sh
# Releases and runs a program that adds this package, as a user's would.

set -eu
. test/helpers/importer.sh

# Takes the program's source as input, and what it should print as an argument.
release_and_run() {
  release 120

  # These programs prove no claim, so any proof is the package's, made again for their cost
  # functions, and might fail for someone else's. A `proved require` on a `pub fn` causes that, even
  # in a private module, so such functions are `internal`.
  if grep -q '^Proved' log.txt; then fail "the release had to prove the package's claims"; fi

  expect_output "$1"
}

release_and_run "[2] [1]" <<'END'
import local/cuts { Limits }

fn main() {
  words = ["so", "it", "goes"]
  halves = Limits { max_pieces: 2 }
  by_letters = cuts.divide(words, line => line.sum(word => word.size), halves, :worst)
  by_words = cuts.divide_by_position(words, (start, end) => end - start, halves, :worst)
  Console.print("{by_letters.cuts} {by_words.cuts}")
}
END

release_and_run "[4] costs 42" <<'END'
import local/cuts { Limits }

// Splits a book into two volumes of two installments each, so one division's cost is another's.
fn main() {
  pages = [12, 30, 8, 22, 15, 19, 25, 6]
  halves = Limits { max_pieces: 2 }
  volumes = cuts.divide(pages, limits: halves, goal: :worst, cost: volume => {
    installments = cuts.divide(volume, piece => piece.sum(), halves, :worst) catch e {
      panic("a volume can always stay whole, but {e}")
    }

    Int(installments.cost)
  })

  Console.print("{volumes.cuts} costs {volumes.cost}")
}
END

release_and_run "[4, 9] costs 39, and [4, 8]" <<'END'
import local/cuts { Limits }

fn spread(period: [Int]) -> Int { (period.max() else 0) - (period.min() else 0) }

fn main() {
  readings = [20, 22, 19, 21, 48, 52, 50, 49, 51, 30, 29, 31]
  periods = cuts.best_division(readings, period => spread(period) + 10)
  thirds = Limits { max_pieces: 3 }
  even = cuts.best_division_by_position(readings, (a, b) => b - a, thirds, :worst, :growing)
  Console.print("{periods.cuts} costs {periods.cost}, and {even.cuts}")
}
END

# README.md gives two ways to have a claim without waiting for the package's proofs. One is to leave
# it to tests.
for number in 1 2 3; do
  { example $number; unrelated_claim | sed 's/  claim/  tested claim/'; } > example.txt
  release_and_run "$(example_output $number)" < example.txt
done

# The other is to prove it in a package of its own.
mkdir ../doubling
cp "$package/package.stet" ../doubling
{ echo "pub module"; unrelated_claim; } > ../doubling/doubling.stet
stet prove ../doubling > log.txt 2>&1 || fail "the claim wasn't proved in its own package"
stet add ../doubling local/doubling > log.txt 2>&1 || fail "couldn't add the claim's package"

release_and_run "[4] 4" <<'END'
import local/cuts { Limits }
import local/doubling

fn main() {
  pages = [12, 30, 8, 22, 15, 19, 25, 6]
  halves = cuts.divide(pages, piece => piece.sum(), Limits { max_pieces: 2 }, :worst)
  Console.print("{halves.cuts} {doubling.twice(2)}")
}
END

release_and_run "1 [] 6" <<'END'
import local/cuts { Limits }

// This was written before there were fees. It names every field of Limits, and uses one as a key.
fn main() {
  limits = Limits { max_pieces: 2 }
  Limits { min_pieces: _, max_pieces, min_length: _, max_length: _, required, forbidden: _ } = limits
  tried = Set.of([limits, Limits { max_pieces, required }])
  division = cuts.divide([1, 2, 3], piece => piece.sum(), limits, :total, :convex)
  Console.print("{tried.size} {division.cuts} {division.cost}")
}
END

# `must not panic` is refused, and README.md gives this line as the way round.
{ printf 'must only panic explicitly\n\n'; example 1; } > example.txt
release 120 < example.txt
expect_output "$(example_output 1)"
