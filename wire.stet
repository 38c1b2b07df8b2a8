// A message's bytes, and the checksum that ends them.

part of messages

// A message as it's written. `is_kept` is a case here, because a field would change the bytes of
// every message, and a node that knows nothing of resending couldn't read any of them.
data Wire { from: NodeId, to: NodeId, run: RunNumber, sequence: Sequence, body: WireBody }

type WireBody =
  | reference(ObjectId, Share)
  | returns(List<Return>)
  | acknowledgement(List<Span>)
  | kept(Body)

Wire is Bytes

fn Message.to_wire(self) -> Wire {
  body: WireBody = match @body {
    _ if @is_kept => :kept(@body)
    :reference(object, share) => :reference(object, share)
    :returns(batch) => :returns(batch)
    :acknowledgement(summary) => :acknowledgement(summary)
  }

  Wire { from: @from, to: @to, run: @run, sequence: @sequence, body }
}

fn Message.from_wire(take wire: Wire) -> Message? {
  is_kept = wire.body is :kept(_)
  body: Body = match take wire.body {
    :reference(object, share) => :reference(object, share)
    :returns(batch) => :returns(batch)
    :acknowledgement(summary) => :acknowledgement(summary)
    :kept(:acknowledgement(_)) => return none
    :kept(kept) => kept
  }

  if not body.is_in_run(wire.run) { return none }
  Message { from: wire.from, to: wire.to, run: wire.run, sequence: wire.sequence, body, is_kept }
}

const checksum_size = 4

// Returns the message's fields, followed by their CRC-32C.
pub fn Message.encode(self) -> List<u8> {
  claim Message.decode(result) == self

  // A proof can't see how a list is written.
  tested claim result.size <= @most_bytes()

  var encoded = bytes.encode(@to_wire())
  encoded.put_le32(crc.crc32c(0, encoded))
  encoded
}

// Returns none if the bytes aren't a message, or have been damaged. That doesn't stop a forger, who
// can work out the checksum too.
pub fn Message.decode(encoded: [u8]) -> Message? {
  end = encoded.size - checksum_size
  checksum = try encoded.le32(end)
  if checksum != crc.crc32c(0, encoded[..end]) { return none }

  // The fields say where they end, so this refuses bytes that were cut short or added to, even if
  // their checksum happens to match.
  Message.from_wire(try bytes.try_decode<Wire>(encoded[..end]))
}

// No message's bytes decode if any one of them is changed.
pub proof fn changed_byte_is_refused(message: Message, intact: [u8], at: Size, byte: u8) {
  require intact == message.encode() and at < intact.size and byte != intact[at]

  claim every damaged: List<u8> {
    if damaged == intact.with_item_at(at, byte) { Message.decode(damaged) is none }
  }

  end = intact.size - checksum_size
  if at < end { crc.crc32c_shows_change(0, intact[..end], at, byte) }
}

// Nor do they with anything added at the end.
pub proof fn added_bytes_are_refused(message: Message, longer: [u8]) {
  require longer.starts_with(message.encode()) and longer != message.encode()

  claim Message.decode(longer) is none
}
