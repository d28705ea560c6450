import system { FakeLog, FakeStdout }

test "one update is refused, one is rolled back, and one is resumed and merged through power cuts" {
  var stdout = FakeStdout.new()
  code = with Console = edit stdout, Log = FakeLog.new() { main() }
  expect code == 0
  expect stdout.out.utf8_lossy() == """
    An update that's too large
      refused: the overlay needs 1001 blocks, and 900 are spare
    An update that crashes before it can confirm itself
      staged, with 20 replaced blocks
      booted the new image: trial(2)
      booted the new image: trial(1)
      booted the new image: trial(0)
      booted the old image: idle(out_of_tries)
    A good update
      received bytes 0 to 1500000 of 3276800
      the battery went flat
      booted the old image: idle(out_of_tries)
      received bytes 1048576 to 2048576 of 3276800
      paused at the end of the lesson
      booted the old image: idle(out_of_tries)
      received bytes 2048000 to 3276800 of 3276800
      booted the new image: trial(2)
      confirmed
      booted the new image: merging(2000)
      the power was cut
      booted the new image: merging(338)
      the base is now the new image: true

    """
}
