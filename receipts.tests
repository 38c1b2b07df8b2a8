import random

test "it has just the messages that were added" (added: List<Sequence>, other: Sequence) {
  var receipts = Receipts.new()
  for sequence in added { receipts.add(sequence) }
  expect added.all(sequence => receipts.has(sequence))
  expect receipts.has(other) == added.has(other)
}

test "it agrees with a set as messages arrive out of order, and twice" (seed: u32) {
  var rng = random.new(seed), arrivals = List.filled_by(600, i => i / 2)
  rng.shuffle(edit arrivals)

  var receipts = Receipts.new(), seen = Set<Int>()
  for sequence in arrivals {
    expect receipts.has(sequence) == seen.has(sequence)
    receipts.add(sequence)
    seen.add(sequence)
  }

  for sequence in 0..400 { expect receipts.has(sequence) == (sequence < 300) }
}

test "what was kept behind a late message is let go when it arrives" {
  var receipts = Receipts.new()
  for sequence in 1..6400 { receipts.add(sequence) }
  expect not receipts.has(0) and receipts.later.size == 99

  receipts.add(0)
  expect receipts.later.is_empty()
  expect receipts.has(0) and receipts.has(6399) and not receipts.has(6400)
}
