import system { FakeLog, FakeStdout }

test "one update is refused, one is rolled back, and one is merged through power cuts" {
  var stdout = FakeStdout.new()
  code = with Console = edit stdout, Log = FakeLog.new() { main() }
  expect code == 0
  expect stdout.out.utf8_lossy() == """
    An update that's too large
      refused: the overlay needs 301 blocks, and 100 are spare
    An update that crashes before it can confirm itself
      staged, with 20 replaced blocks
      booted the new image: trial(2)
      booted the new image: trial(1)
      booted the new image: trial(0)
      booted the old image: idle(out_of_tries)
    A good update
      staged, with 10 replaced blocks
      booted the new image: trial(2)
      confirmed
      booted the new image: merging(1000)
      the power was cut
      booted the new image: merging(644)
      the power was cut
      booted the new image: merging(288)
      the base is now the new image: true

    """
}
