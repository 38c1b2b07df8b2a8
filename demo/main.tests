import system { FakeLog, FakeStdout }

test "each document is freed after its last read" {
  var stdout = FakeStdout.new()
  with Console = edit stdout, Log = FakeLog.new() { main() }

  // There's the first read, and two more for each round.
  printed = stdout.out.utf8_lossy()
  for title in titles {
    expect printed.contains("{title} was freed after 81 reads\n")
  }

  expect printed.contains("objects:    3 created, 3 freed\n")
}

test "batches save most of the return messages" {
  expect gossip(64, (_, _) => {}).return_messages * 5 < gossip(1, (_, _) => {}).return_messages
}
