// How many bytes a message may have, and how many its parts take.

import ./ledger { Amount }
import ./receipts { Span }
import ./shares { Account }

// The most bytes in a message, counting its checksum.
pub type MessageLimit = u16 where it >= 256

// The rest follows Stet's binary format (`stet doc BYTES.binary`), for the types in a `Wire`.

// The most that a message with a reference takes, which is within any limit.
pub const reference_size = 117

// The most that a batch or an acknowledgement takes apart from its returns or spans. That's its
// nodes, run, number, count and checksum at their largest, and the names of its fields and cases.
pub const overhead_size = 59

// What a return adds to a batch. Its names and its account's kind take 15 bytes.
pub fn return_size(account: Account, amount: Amount) -> Size {
  claim 19 <= result <= 39

  15
    + number_size(account.node)
    + number_size(account.handle.slot)
    + number_size(account.handle.generation)
    + number_size(u64(amount))
}

// What a span adds to an acknowledgement.
pub fn span_size(span: Span) -> Size {
  claim 3 <= result <= 27

  number_size(u64(span.first)) + number_size(u64(span.count)) + number_size(span.bits)
}

// How many spans from the start of a summary fit in one acknowledgement.
pub fn spans_that_fit(summary: [Span], limit: MessageLimit) -> Size {
  claim min(1, summary.size) <= result <= summary.size
  claim overhead_size + summary[..result].sum(span => span_size(span)) <= limit

  var size = overhead_size
  for at, span in summary {
    size += span_size(span)
    if size > limit { return at }
  }

  summary.size
}

// A number under 24 takes one byte, and any other takes one more than it needs.
fn number_size(number: u64) -> Size {
  claim 1 <= result <= if number < 1 << 32 { 5 } else { 9 }

  if number < 24 { 1 } else { 1 + number.bit_width().ceil_div(8) }
}
