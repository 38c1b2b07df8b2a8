// Remembers which of one sender's messages have arrived, so that a repeat can be ignored however
// late it comes. The memory that this takes depends on how far out of order they are, and not on
// how many there have been.

// A sender numbers its messages to each node from 0.
pub type Sequence = Size

const word_size = 64
const full_word: u64 = 0xffff_ffff_ffff_ffff

// Messages are grouped in words of 64, with a bit for each. All the words before `first_open` are
// full, so they aren't stored. That word is kept outside the map, as it's nearly always the one
// that's needed.
pub type Receipts { first_open: Size, open_bits: u64, later: Map<Size, u64> }

pub fn Receipts.new() -> Receipts { Receipts { first_open: 0, open_bits: 0, later: Map() } }

pub fn Receipts.has(self, sequence: Sequence) -> Bool {
  (@bits_of(sequence / word_size) & bit_for(sequence)) != 0
}

fn Receipts.bits_of(self, word: Size) -> u64 {
  if word < @first_open { return full_word }
  if word == @first_open { @open_bits } else { @later.get(word) else 0 }
}

fn bit_for(sequence: Sequence) -> u64 { u64(1) << (sequence % word_size) }

pub fn Receipts.add(edit self, sequence: Sequence) {
  claim every other: Sequence { @has(other) == (other == sequence or (old self).has(other)) }

  word = sequence / word_size
  if word > @first_open {
    @later.get_or_insert(word, 0) |= bit_for(sequence)
  } else if word == @first_open {
    @open_bits |= bit_for(sequence)
    @drop_full_words()
  }
}

fn Receipts.drop_full_words(edit self) {
  while @open_bits == full_word {
    decreases @later.size + Int(@open_bits == full_word)

    @first_open += 1
    @open_bits = @later.swap_remove(@first_open) else 0
  }
}
