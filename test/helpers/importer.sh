# Moves to a new program that has added this package. A script reads this from the package's folder.

package=$PWD
scratch=$(mktemp -d)
trap 'rm -rf "$scratch"' EXIT
mkdir "$scratch/program"
cd "$scratch/program"

fail() {
  cat log.txt
  echo "$1"
  exit 1
}

# Takes the program's source as input, and a limit in seconds as an argument.
release() {
  cat > src/main.stet
  timeout "$1" stet release > log.txt 2>&1 || fail "the program wasn't released"
}

expect_output() {
  out/main > log.txt 2>&1 || fail "the program failed"
  [ "$(cat log.txt)" = "$1" ] || fail "the program should have printed $1"
}

# Prints README.md's first, second or third example.
example() {
  awk -v wanted="$1" '/^```/ { fence += 1; next } fence == 2 * wanted - 1' "$package/README.md"
}

# Prints what the comments in that example say that it prints.
example_output() {
  example "$1" | sed -n 's|.*Console.print(.*// ||p' | sed 's/, for .*//'
}

# Prints a function with a claim that has nothing to do with the package.
unrelated_claim() {
  cat <<'END'

pub fn twice(n: u8) -> Int {
  claim result >= n
  Int(n) * 2
}
END
}

stet new . tool empty > log.txt 2>&1 || fail "couldn't create a program"
stet add "$package" local/cuts > log.txt 2>&1 || fail "couldn't add the package"
