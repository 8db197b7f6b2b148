#!/bin/sh
# Releases and runs programs that add this package and have claims of their own. Each release proves
# some of the package's too, so this takes minutes. Run it from the package's folder.

set -eu
. test/helpers/importer.sh

# Takes the program's source as input, and what it should print as an argument.
release_with_claim() {
  { cat; unrelated_claim; } > source.txt
  release 900 < source.txt
  expect_output "$1"
}

release_with_claim "[4] costs 42" <<'END'
import local/cuts { Limits }

// Splits a book into two volumes of two installments each, so one division's cost is another's.
fn main() {
  pages = [12, 30, 8, 22, 15, 19, 25, 6]
  halves = Limits { max_pieces: 2 }
  volumes = cuts.divide(pages, limits: halves, goal: :worst, cost: volume => {
    installments = cuts.divide(volume, piece => piece.sum(), halves, :worst) catch e {
      panic("a volume can always stay whole, but {e}")
    }

    Int(installments.cost)
  })

  Console.print("{volumes.cuts} costs {volumes.cost}")
}
END

for number in 1 2 3; do
  example $number > example.txt
  release_with_claim "$(example_output $number)" < example.txt
done

release_with_claim "[4] costs 42" <<'END'
import local/cuts { Limits }

fn main() {
  pages = [12, 30, 8, 22, 15, 19, 25, 6]
  halves = Limits { max_pieces: 2 }
  volumes = cuts.best_division(pages, limits: halves, goal: :worst, cost: volume => {
    installments = cuts.divide(volume, piece => piece.sum(), halves, :worst) catch e {
      panic("a volume can always stay whole, but {e}")
    }

    Int(installments.cost)
  })

  Console.print("{volumes.cuts} costs {volumes.cost}")
}
END

# By position, such a cost has to be a named function, as README.md says.
for call in divide_by_position best_division_by_position; do
  release_with_claim "[4] costs 42" <<END
import local/cuts { Limits }

const halves = Limits { max_pieces: 2 }

fn volume_cost(pages: [Int], start: Int, end: Int) -> Int {
  installments = cuts.divide(pages[start..end], piece => piece.sum(), halves, :worst) catch e {
    panic("a volume can always stay whole, but {e}")
  }

  Int(installments.cost)
}

fn main() {
  pages = [12, 30, 8, 22, 15, 19, 25, 6]
  volumes = cuts.$call(pages, (start, end) => volume_cost(pages, start, end), halves, :worst)
  Console.print("{volumes.cuts} costs {volumes.cost}")
}
END
done

# This claim does rely on the package's.
release 900 <<'END'
import local/cuts { Limits }

fn installments(pages: [Int]) -> Int {
  claim if succeeds { result <= 4 }

  cuts.divide(pages, piece => piece.sum(), Limits { max_pieces: 4 }, :worst).pieces.size
}

fn main() { Console.print("{installments([12, 30, 8, 22, 15, 19, 25, 6])}") }
END
expect_output 4
