// Remembers which of one sender's messages have arrived, so that a repeat can be ignored however
// late it comes. The memory that this takes depends on the gaps among them, and not on how many
// there have been. A summary of them goes back to a sender that resends.

import sorted { SortedMap }

// A sender numbers its messages to each node from 0.
pub type Sequence = Size

const word_size = 64
const full_word: u64 = 0xffff_ffff_ffff_ffff

// Messages are grouped in words of 64, with a bit for each. All the words before `first_open` are
// full, so they aren't stored. That word is kept outside the maps, as it's nearly always the one
// that's needed.
pub type Receipts {
  first_open: Size = 0,
  open_bits: u64 = 0,

  // The later words that have some of their messages, but not all.
  partial: Map<Size, u64> = Map(),

  // The later words that are full. Those in a row make one span, which is kept under its end.
  full: SortedMap<Size, Span> = SortedMap.new(),
}
  claim are_apart(@full)
  claim every entry in @full.entries() { entry.value.first > @first_open }
  claim every word, _ in @partial { word > @first_open and not is_in(@full, word) }

// Whether these are spans of full words, each under its end, and no two of them touch.
spec fn are_apart(full: SortedMap<Size, Span>) -> Bool {
  full.is_valid() and every one in full.entries() {
    one.value.bits == full_word
      and one.value.first < one.key == one.value.end()
      and every later in full.entries() { later.key <= one.key or later.value.first > one.key }
  }
}

spec fn is_in(full: SortedMap<Size, Span>, word: Int) -> Bool {
  any entry in full.entries() { entry.value.first <= word < entry.key }
}

pub fn Receipts.new() -> Receipts { Receipts {} }

pub fn Receipts.has(self, sequence: Sequence) -> Bool {
  (@bits_of(sequence / word_size) & bit_for(sequence)) != 0
}

fn Receipts.bits_of(self, word: Size) -> u64 {
  claim result
    == if word < @first_open or is_in(@full, word) {
      full_word
    } else if word == @first_open {
      @open_bits
    } else {
      @partial.get(word) else 0
    }

  if word < @first_open { return full_word }
  if word == @first_open { return @open_bits }
  @partial.get(word) else if span_at(@full, word) is none { 0 } else { full_word }
}

// The span that a word is in, if any.
fn span_at(full: SortedMap<Size, Span>, word: Size) -> Span? {
  claim if are_apart(full) {
    if result is some(span) {
      span.first <= word < span.end() and any entry in full.entries() { entry.value == span }
    } else {
      not is_in(full, word)
    }
  }

  var later = full.iter().greater_than(word)
  span = (try later.next()).value
  if span.first <= word { span } else { none }
}

fn bit_for(sequence: Sequence) -> u64 { u64(1) << (sequence % word_size) }

pub fn Receipts.add(edit self, sequence: Sequence) {
  claim every other: Sequence { @has(other) == (other == sequence or (old self).has(other)) }

  word = sequence / word_size
  if word == @first_open {
    @open_bits |= bit_for(sequence)
    if @open_bits == full_word { @drop_full_words() }
    return
  }

  if edit @partial.get(word) is some(bits) {
    bits |= bit_for(sequence)
    if bits != full_word { return }
    @partial.swap_remove(word)
    add_full_word(edit @full, word)
  } else if @bits_of(word) == 0 {
    @partial[word] = bit_for(sequence)
  }
}

// Moves on from an open word that has filled, and from any full words that follow it.
fn Receipts.drop_full_words(edit self) {
  @first_open += 1
  if span_at(@full, @first_open) is some(span) {
    @first_open = span.end()
    _ = @full.remove(span.end())
  }

  @open_bits = @partial.swap_remove(@first_open) else 0
}

// Joins a word to the spans on either side of it.
fn add_full_word(edit full: SortedMap<Size, Span>, word: Size) {
  claim if are_apart(old full) and not is_in(old full, word) {
    are_apart(full) and every other: Int {
      is_in(full, other) == (other == word or is_in(old full, other))
    }
  }

  first = full.remove(word)?.first else word
  end = span_at(full, word + 1)?.end() else word + 1
  _ = full.put(end, Span { first, count: end - first, bits: full_word })
}

// Some words in a row that all have the same bits.
pub data Span { first: Size, count: Size, bits: u64 }

fn Span.end(self) -> Int { @first + @count }

// Whether a summary says that a message has arrived.
pub spec fn covers(summary: [Span], sequence: Sequence) -> Bool {
  any span in summary { span.has(sequence) }
}

spec fn Span.has(self, sequence: Sequence) -> Bool {
  @first <= sequence / word_size < @end() and (@bits & bit_for(sequence)) != 0
}

// Describes every message that has arrived. Full words in a row make one span, so messages that
// came in order take next to no room, even behind a gap.
pub fn Receipts.summary(self) -> List<Span> {
  claim every sequence: Sequence { covers(result, sequence) == @has(sequence) }

  var spans: List<Span> = [Span { first: 0, count: @first_open, bits: full_word }]
  add_span(edit spans, Span { first: @first_open, count: 1, bits: @open_bits })
  var later = @full.values()
  prove every sequence: Sequence {
    covers(later, sequence) == is_in(@full, sequence / word_size)
  }

  for first, bits in @partial {
    invariant every sequence: Sequence {
      word = sequence / word_size
      covers(later, sequence) == (word > @first_open and @has(sequence) and not _rest.has(word))
    }

    later.push(Span { first, count: 1, bits })
  }

  later.sort_by(span => span.first)
  prove every sequence: Sequence {
    covers(later, sequence) == (sequence / word_size > @first_open and @has(sequence))
  }

  for at, span in later {
    invariant every sequence: Sequence {
      covers(spans, sequence)
        == ((sequence / word_size <= @first_open and @has(sequence))
          or covers(later[..at], sequence))
    }

    add_span(edit spans, span)
  }

  spans
}

fn add_span(edit spans: List<Span>, span: Span) {
  claim every sequence: Sequence {
    covers(spans, sequence) == (covers(old spans, sequence) or span.has(sequence))
  }

  if edit spans.last() is some(last) and last.bits == span.bits and last.end() == span.first {
    last.count += span.count
  } else {
    spans.push(span)
  }
}

// Lists the messages before `end` that a summary has and these receipts don't. Each summary repeats
// the last, so this passes over any number of full words in one step.
pub fn Receipts.news_in(self, summary: [Span], end: Sequence) -> List<Sequence> {
  claim every sequence: Sequence {
    result.has(sequence) == (sequence < end and covers(summary, sequence) and not @has(sequence))
  }

  var news = List<Sequence>()
  for span in summary { @add_news_in(span, end, edit news) }

  news
}

fn Receipts.add_news_in(self, span: Span, end: Sequence, edit news: List<Sequence>) {
  claim every sequence: Sequence {
    news.has(sequence)
      == ((old news).has(sequence)
        or (sequence < end and span.has(sequence) and not @has(sequence)))
  }

  end_word = min(span.end(), end.ceil_div(word_size))
  var word = max(span.first, @first_open)
  while word < end_word {
    decreases end_word - word
    invariant word >= max(span.first, @first_open)
    invariant every sequence: Sequence {
      is_passed = sequence / word_size < word and sequence < end
      news.has(sequence)
        == ((old news).has(sequence) or (is_passed and span.has(sequence) and not @has(sequence)))
    }

    if span_at(@full, word) is some(known) {
      word = known.end()
    } else {
      add_sequences(edit news, word, span.bits & ~@bits_of(word), end)
      word += 1
    }
  }
}

// Lists the messages before `end` that these bits of a word stand for.
fn add_sequences(edit news: List<Sequence>, word: Size, bits: u64, end: Sequence) {
  claim every sequence: Sequence {
    news.has(sequence)
      == ((old news).has(sequence) or (sequence < end and is_in_word(sequence, word, bits)))
  }

  if bits == 0 { return }
  for next in word * word_size..min((word + 1) * word_size, end) {
    if (bits & bit_for(next)) != 0 { news.push(next) }
  }
}

spec fn is_in_word(sequence: Sequence, word: Size, bits: u64) -> Bool {
  sequence / word_size == word and (bits & bit_for(sequence)) != 0
}
