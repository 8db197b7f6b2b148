// Divides long sequences whose best divisions are known. test/long.sh builds and runs it.

import ./alone
import ./many_pieces
import ./methods
import ./reading

fn main() {
  methods.check_all()
  many_pieces.check_all()
  alone.check_all()
  reading.check_all()
}
