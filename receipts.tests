import random

test "it has just the messages that were added" (added: List<Sequence>, other: Sequence) {
  var receipts = Receipts.new()
  for sequence in added { receipts.add(sequence) }
  expect added.all(sequence => receipts.has(sequence))
  expect receipts.has(other) == added.has(other)
}

test "it agrees with a set as messages arrive out of order, and twice" (seed: u32) {
  var rng = random.new(seed), arrivals = List.filled_by(600, i => i / 2)
  rng.shuffle(edit arrivals)

  var receipts = Receipts.new(), seen = Set<Int>()
  for sequence in arrivals {
    expect receipts.has(sequence) == seen.has(sequence)
    receipts.add(sequence)
    seen.add(sequence)
  }

  for sequence in 0..400 { expect receipts.has(sequence) == (sequence < 300) }
}

test "what was kept behind a late message is let go when it arrives" {
  var receipts = Receipts.new()
  for sequence in 1..6400 { receipts.add(sequence) }
  expect not receipts.has(0) and receipts.partial.is_empty() and receipts.full.size == 1

  receipts.add(0)
  expect receipts.partial.is_empty() and receipts.full.is_empty()
  expect receipts.has(0) and receipts.has(6399) and not receipts.has(6400)
}

fn receipts_for(sequences: [Sequence]) -> Receipts {
  var receipts = Receipts.new()
  for sequence in sequences { receipts.add(sequence) }
  receipts
}

// Up to 1,000 messages in any order, with gaps that may be rare or common.
fn some_of_a_thousand(edit rng: random.Rng) -> List<Sequence> {
  loss = rng.float().powi(4)
  var sequences = List<Sequence>()
  for sequence in 0..rng.below(1000) {
    if not rng.chance(loss) { sequences.push(sequence) }
  }

  rng.shuffle(edit sequences)
  sequences
}

test "the news in a summary is what has arrived and wasn't known" (seed: u32) {
  var rng = random.new(seed)
  arrived = some_of_a_thousand(edit rng)
  known = Set.of(some_of_a_thousand(edit rng))
  end = rng.below(1100)
  expect receipts_for(known.keys()).news_in(receipts_for(arrived).summary(), end)
    == arrived.filter(sequence => sequence < end and not known.has(sequence)).sorted()
}

// Runs of any length up to about 2,000, with gaps between them, in any order.
fn some_runs(edit rng: random.Rng) -> List<Sequence> {
  var runs = List<List<Sequence>>(), next = 0
  for _ in 0..rng.below(12) {
    run: List<Sequence> = List.filled_by(rng.below(1 << rng.below(12)), n => next + n)
    next += run.size + if rng.chance(0.5) { 0 } else { rng.below(1 << rng.below(9)) }
    runs.push(run)
  }

  rng.shuffle(edit runs)
  runs.flat_map(run => run)
}

// The first span is for the full words at the start, and the second for the next word, even if
// they stand for nothing. Any other empty word is left out.
fn plain_summary(arrived: [Sequence]) -> List<Span> {
  var words = List.filled((arrived.max() else 0) / 64 + 2, u64(0))
  for sequence in arrived { words[sequence / 64] |= u64(1) << (sequence % 64) }

  open = words.find_where(bits => bits != full_word) else panic("the last word is empty")
  var spans: List<Span> = [Span { first: 0, count: open, bits: full_word }], first = open
  for same in words[open..].chunks_by(bits => bits) {
    if same[0] != 0 { spans.push(Span { first, count: same.size, bits: same[0] }) }
    if same[0] == 0 and first == open { spans.push(Span { first, count: 1, bits: 0 }) }
    first += same.size
  }

  spans
}

test "a summary depends on which messages have arrived, and not on their order" (seed: u32) {
  var rng = random.new(seed)
  arrived = some_runs(edit rng)
  known = some_runs(edit rng)
  summary = receipts_for(arrived).summary()
  expect summary == plain_summary(arrived)
  expect receipts_for(known).news_in(summary, 1 << 56)
    == Set.of(arrived).difference(Set.of(known)).keys().sorted()
}

test "messages that came in order take one span on each side of a gap" {
  var receipts = Receipts.new()
  for sequence in 0..64_000 {
    if sequence != 640 and sequence != 6400 { receipts.add(sequence) }
  }

  expect receipts.summary().map(span => span.count) == [10, 1, 89, 1, 899]

  receipts.add(640)
  expect receipts.summary().map(span => span.count) == [100, 1, 899]
}

test "a summary that claims every message takes no longer than those that were sent" {
  everything = Span { first: 0, count: 1 << 56, bits: full_word }
  expect Receipts.new().news_in([everything, Span { ..everything, first: 1 << 56 }], 3) == [0, 1, 2]
}
