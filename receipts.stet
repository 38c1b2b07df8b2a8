// Remembers which of one sender's messages have arrived, so that a repeat can be ignored however
// late it comes. The memory that this takes depends on how far out of order they are, and not on
// how many there have been. A summary of them goes back to a sender that resends.

// A sender numbers its messages to each node from 0.
pub type Sequence = Size

const word_size = 64
const full_word: u64 = 0xffff_ffff_ffff_ffff

// Messages are grouped in words of 64, with a bit for each. All the words before `first_open` are
// full, so they aren't stored. That word is kept outside the map, as it's nearly always the one
// that's needed.
pub type Receipts { first_open: Size, open_bits: u64, later: Map<Size, u64> }

pub fn Receipts.new() -> Receipts { Receipts { first_open: 0, open_bits: 0, later: Map() } }

pub fn Receipts.has(self, sequence: Sequence) -> Bool {
  (@bits_of(sequence / word_size) & bit_for(sequence)) != 0
}

fn Receipts.bits_of(self, word: Size) -> u64 {
  if word < @first_open { return full_word }
  if word == @first_open { @open_bits } else { @later.get(word) else 0 }
}

fn bit_for(sequence: Sequence) -> u64 { u64(1) << (sequence % word_size) }

pub fn Receipts.add(edit self, sequence: Sequence) {
  claim every other: Sequence { @has(other) == (other == sequence or (old self).has(other)) }

  word = sequence / word_size
  if word > @first_open {
    @later.get_or_insert(word, 0) |= bit_for(sequence)
  } else if word == @first_open {
    @open_bits |= bit_for(sequence)
    @drop_full_words()
  }
}

fn Receipts.drop_full_words(edit self) {
  while @open_bits == full_word {
    decreases @later.size + Int(@open_bits == full_word)

    @first_open += 1
    @open_bits = @later.swap_remove(@first_open) else 0
  }
}

// Some words in a row that all have the same bits.
pub data Span { first: Size, count: Size, bits: u64 }

// Whether a summary says that a message has arrived.
pub spec fn covers(summary: [Span], sequence: Sequence) -> Bool {
  any span in summary { span.has(sequence) }
}

spec fn Span.has(self, sequence: Sequence) -> Bool {
  @first <= sequence / word_size < @first + @count and (@bits & bit_for(sequence)) != 0
}

// Describes every message that has arrived. Full words in a row make one span, so messages that
// came in order take next to no room, even behind a gap.
pub fn Receipts.summary(self) -> List<Span> {
  claim every sequence: Sequence { covers(result, sequence) == @has(sequence) }

  var spans: List<Span> = [Span { first: 0, count: @first_open, bits: full_word }]
  add_word(edit spans, @first_open, @open_bits)
  words = @later.keys().sorted()
  for at, word in words {
    invariant every sequence: Sequence {
      covers(spans, sequence)
        == (@has(sequence)
          and (sequence / word_size <= @first_open or words[..at].has(sequence / word_size)))
    }

    add_word(edit spans, word, @bits_of(word))
  }

  spans
}

fn add_word(edit spans: List<Span>, word: Size, bits: u64) {
  claim every sequence: Sequence {
    covers(spans, sequence) == (covers(old spans, sequence) or is_in_word(sequence, word, bits))
  }

  if edit spans.last() is some(last) and last.bits == bits and last.first + last.count == word {
    last.count += 1
  } else {
    spans.push(Span { first: word, count: 1, bits })
  }
}

// Lists the messages before `end` that a summary has and these receipts don't. Each summary repeats
// the last, so this passes over what's known a word at a time, and skips the full words at the
// start.
pub fn Receipts.news_in(self, summary: [Span], end: Sequence) -> List<Sequence> {
  claim every sequence: Sequence {
    result.has(sequence) == (sequence < end and covers(summary, sequence) and not @has(sequence))
  }

  var news = List<Sequence>()
  for span in summary { @add_news_in(span, end, edit news) }

  news
}

fn Receipts.add_news_in(self, span: Span, end: Sequence, edit news: List<Sequence>) {
  claim every sequence: Sequence {
    news.has(sequence)
      == ((old news).has(sequence)
        or (sequence < end and span.has(sequence) and not @has(sequence)))
  }

  end_word = min(span.first + span.count, end.ceil_div(word_size))
  for word in max(span.first, @first_open)..end_word {
    invariant every sequence: Sequence {
      news.has(sequence)
        == ((old news).has(sequence)
          or (sequence < min(word * word_size, end) and span.has(sequence) and not @has(sequence)))
    }

    add_sequences(edit news, word, span.bits & ~@bits_of(word), end)
  }
}

// Lists the messages before `end` that these bits of a word stand for.
fn add_sequences(edit news: List<Sequence>, word: Size, bits: u64, end: Sequence) {
  claim every sequence: Sequence {
    news.has(sequence)
      == ((old news).has(sequence) or (sequence < end and is_in_word(sequence, word, bits)))
  }

  if bits == 0 { return }
  for next in word * word_size..min((word + 1) * word_size, end) {
    if (bits & bit_for(next)) != 0 { news.push(next) }
  }
}

spec fn is_in_word(sequence: Sequence, word: Size, bits: u64) -> Bool {
  sequence / word_size == word and (bits & bit_for(sequence)) != 0
}
