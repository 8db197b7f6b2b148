import system { FakeLog, FakeStdout }

test "the demo divides its book and its log" {
  var stdout = FakeStdout.new()
  code = with Console = edit stdout, Log = FakeLog.new() { main() }
  expect code == 0
  expect stdout.out.utf8_lossy() == """
    50 pages: Harbor, Storm, Wreck
    37 pages: Island, Footprints
    50 pages: Signal, Sail, Home
    With 2 installments, the longest has 87 pages
    With 3 installments, the longest has 50 pages
    With 4 installments, the longest has 50 pages

    About 20 ms: [20, 22, 19, 21]
    About 50 ms: [48, 52, 50, 49, 51]
    About 30 ms: [30, 29, 31]

    """
}
