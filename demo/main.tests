import system { FakeLog, FakeStdout }

test "each document is freed after its last read" {
  var stdout = FakeStdout.new()
  with Console = edit stdout, Log = FakeLog.new() { main() }

  // There's the first read, and two more for each round.
  printed = stdout.out.utf8_lossy()
  for title in titles {
    expect printed.contains("{title} was freed after 81 reads\n")
  }

  expect printed.contains("objects:    3 created, 3 freed\n")
}

test "batches save most of the return messages" {
  expect gossip(64, (_, _) => {}).return_messages * 5 < gossip(1, (_, _) => {}).return_messages
}

test "it prints what it did before messages could be lost" {
  var stdout = FakeStdout.new()
  with Console = edit stdout, Log = FakeLog.new() { main() }

  expect stdout.out.utf8_lossy() == """
    tick 91: atlas was freed after 81 reads
    tick 96: novel was freed after 81 reads
    tick 96: ledger was freed after 81 reads

    objects:    3 created, 3 freed
    forwarders: 71 created, 71 freed
    references: 240 copied, 243 dropped
    messages:   243 for references, 23 for 177 returns
    repeats:    57

    Without batches, the returns take 203 messages.

    """
}
