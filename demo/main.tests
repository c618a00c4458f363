import system { FakeStdout }

test "the demo tells its story" {
  var stdout = FakeStdout.new()
  with Console = edit stdout { tell_story(block_size: 8) }
  expect stdout.out.utf8_lossy() == """
    Six sites hold 49,152 bytes.
      every block agrees
      270 bytes exchanged in 1 round
    One bit flips at East.
      block 700: repair it at East
      4,890 bytes exchanged in 11 rounds
    North and Parity B are both damaged in block 33.
      block 700: repair it at East
      block 33: inconsistent, no culprit
      8,346 bytes exchanged in 11 rounds
    Block 700 is rewritten, but Parity A has fallen behind.
      block 33: inconsistent, no culprit
      block 700: not compared, since a write is on its way
      8,346 bytes exchanged in 11 rounds
    Parity A catches up, and block 33 is rewritten.
      every block agrees
      270 bytes exchanged in 1 round

    """
}
