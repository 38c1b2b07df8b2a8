// How many bytes a message takes, and how much fits within a limit.

part of messages

// The most bytes in a message, counting its checksum.
pub type MessageLimit = u16 where it >= 256

// The most bytes that `encode` gives for this message.
spec fn Message.most_bytes(self) -> Int {
  match @body {
    :reference(_, _) => reference_size
    :returns(batch) => overhead_size + batch.sum(one => return_size(one.account, one.amount))
    :acknowledgement(summary) => overhead_size + summary.sum(span => span_size(span))
  }
}

internal spec fn Message.fits(self, limit: MessageLimit?) -> Bool {
  if limit is some(most) { @most_bytes() <= most } else { true }
}

// The bytes that a limit leaves for a batch's returns or an acknowledgement's spans.
pub fn room_within(limit: MessageLimit) -> Size { limit - overhead_size }

// The bytes that a batch grows by if this weight joins its returns. Even a return that's already
// there may grow, since a larger amount may need more bytes.
pub fn bytes_added(returns: Map<Account, Amount>, account: Account, amount: Amount) -> Int {
  earlier = returns.get(account) else return return_size(account, amount)
  return_size(account, earlier + amount) - return_size(account, earlier)
}

// How many spans from the start of a summary fit in one acknowledgement.
pub fn spans_that_fit(summary: [Span], limit: MessageLimit) -> Size {
  claim min(1, summary.size) <= result <= summary.size
  claim overhead_size + summary[..result].sum(span => span_size(span)) <= limit

  var size = 0
  for at, span in summary {
    size += span_size(span)
    if size > room_within(limit) { return at }
  }

  summary.size
}

// The rest follows Stet's binary format (`stet doc BYTES.binary`), for the types in a `Wire`.

// The most that a message with a reference takes, which is within any limit.
const reference_size = 117

// The most that a batch or an acknowledgement takes apart from its returns or spans. That's its
// nodes, run, number, count and checksum at their largest, and the names of its fields and cases.
const overhead_size = 59

// What a return adds to a batch. Its names and its account's kind take 15 bytes.
pub fn return_size(account: Account, amount: Amount) -> Size {
  claim 19 <= result <= 39

  15
    + number_size(account.node)
    + number_size(account.handle.slot)
    + number_size(account.handle.generation)
    + number_size(u64(amount))
}

// What a span adds to an acknowledgement.
fn span_size(span: Span) -> Size {
  claim 3 <= result <= 27

  number_size(u64(span.first)) + number_size(u64(span.count)) + number_size(span.bits)
}

// A number under 24 takes one byte, and any other takes one more than it needs.
fn number_size(number: u64) -> Size {
  claim 1 <= result <= if number < 1 << 32 { 5 } else { 9 }

  if number < 24 { 1 } else { 1 + number.bit_width().ceil_div(8) }
}
