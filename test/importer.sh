#!/bin/sh
# Releases and runs a program that adds this package, as a user's would.

set -eu
package=$PWD
program=$(mktemp -d)
trap 'rm -rf "$program"' EXIT
cd "$program"

fail() {
  cat log.txt
  echo "$1"
  exit 1
}

stet new . tool empty > log.txt 2>&1 || fail "couldn't create a program"
stet add "$package" local/cuts > log.txt 2>&1 || fail "couldn't add the package"
cat > src/main.stet <<'END'
import local/cuts { Limits }

// Splits a book into two volumes of two installments each, so one division's cost is another's.
fn main() {
  pages = [12, 30, 8, 22, 15, 19, 25, 6]
  halves = Limits { max_pieces: 2 }
  volumes = cuts.divide(pages, limits: halves, goal: :worst, cost: volume => {
    installments = cuts.divide(volume, piece => piece.sum(), halves, :worst) catch e {
      panic("a volume can always stay whole, but {e}")
    }

    Int(installments.cost)
  })

  Console.print("{volumes.cuts} costs {volumes.cost}")
}
END

timeout 120 stet release > log.txt 2>&1 || fail "the program wasn't released"
out/main > log.txt 2>&1 || fail "the program failed"
[ "$(cat log.txt)" = "[4] costs 42" ] || fail "the program gave the wrong answer"
