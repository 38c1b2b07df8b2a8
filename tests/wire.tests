// Real messages, as nodes already send them. A round trip can't tell if the format has changed, but
// a node that hasn't been upgraded can.

import codec
import crc
import weighted { Message, Node, Options }
import ./helpers { decoded }

const options = Options { run: 7 }
const resending = Options { ..options, resend_wait: 3 }

// Node 3 sends node 5 two references, the first with a forwarder's weight, and gets one batch back.
const forwarded_reference = "85610ab8150764dfa22bd3050307c21ba9830764b3b9ace50703823604e43701"
  + "008219ce13ee0183503bace5ccffc0cb49823604e43700000300096513e4"

const direct_reference = "85610ab8150764dfa22bd3050307c21ba9830764b3b9ace50703823604e43700"
  + "018219ce13ee0283503bace5ccffc07cb4823604e4370001030116d02308"

const both_returns = "85610ab8150764dfa22bd3030507c12574a202cc3913ee0183503bace5ccffc0"
  + "cb49823604e4370000030283503bace5ccffc07cb4823604e437000103003c9b18d3"

// With a resend wait, node 3 sends node 5 a reference, and gets an acknowledgement and a batch
// back.
const kept_reference = "85610ab8150764dfa22bd3050307c138afc21ba9830764b3b9ace50703823604"
  + "e43700008219ce13ee1b0000008083503bace5ccffc07cb4823604e43700000300b9e0919f"

const acknowledgement =
  "85610ab8150764dfa22bd3030507c1b4cea2031b8dc09045e41fffffffffffff" + "ffff00000100010000fe998f"

const kept_batch = "85610ab8150764dfa22bd3030507c138afc12574a102cc3913ee1b0000008083"
  + "503bace5ccffc07cb4823604e437000003006a24921e"

const samples: List<Text> = [
  forwarded_reference,
  direct_reference,
  both_returns,
  kept_reference,
  acknowledgement,
  kept_batch,
]

fn bytes_of(hex: Str) -> List<u8> { codec.from_hex(hex) else panic("a sample is hex") }

fn message_in(hex: Str) -> Message { decoded(bytes_of(hex)) }

// Makes node 3 as it was after it sent the two references, and returns it with those messages.
fn owner_and_messages() -> (Node<Text>, List<Message>) {
  var owner = Node<Text>.new(3, Options { ..options, fresh_weight: 2 })
  owner.release(owner.create("gone"))
  _ = owner.next_freed()

  var map = owner.create("map")
  key = owner.create("key")
  for _ in 0..2 { owner.release(owner.split(edit map)) }
  messages: List<Message> = [owner.pack(map, 5), owner.pack(key, 5)]
  (owner, messages)
}

test "the samples read as the messages that nodes make now" {
  (sender, messages) = owner_and_messages()
  var owner = take sender, other = Node<Text>.new(5, options)
  expect messages == [message_in(forwarded_reference), message_in(direct_reference)]

  for message in messages {
    other.release(other.receive(message) else panic("it arrives"))
  }

  other.flush()
  expect other.next_batch() == message_in(both_returns)

  _ = owner.receive(message_in(both_returns))
  expect owner.next_freed()?.value == "map" and owner.next_freed()?.value == "key"
}

test "a message that asks for no acknowledgement has the bytes that it always had" {
  sample = each(forwarded_reference, direct_reference, both_returns)
  expect message_in(sample).encode() == bytes_of(sample)
}

test "a reference from before there were acknowledgements arrives, and none is owed" {
  var other = Node<Text>.new(5, each(options, resending))
  expect other.receive(message_in(direct_reference)) is not none
  expect not other.owes_acknowledgement()
}

// Makes node 3 as it was after it sent the reference that it keeps.
fn resending_owner() -> Node<Text> {
  var owner = Node<Text>.new(3, resending)
  expect owner.pack(owner.create("map"), 5) == message_in(kept_reference)
  owner
}

test "the samples from nodes that resend read as the messages that they make now" {
  var owner = resending_owner(), other = Node<Text>.new(5, resending)
  other.release(other.receive(message_in(kept_reference)) else panic("it arrives"))
  other.flush()
  for sample in [acknowledgement, kept_batch] {
    expect other.next_batch() == message_in(sample)
    _ = owner.receive(message_in(sample))
  }

  expect owner.unacknowledged() == 0 and owner.next_freed()?.value == "map"
}

test "a batch in the old format, which had no checksum, doesn't decode" {
  hex = "84610ab815dfa22bd30001c12574a102cc3913ee1b0000004083503bace5ccffc07cb4823604e43700000000"
  expect Message.decode(bytes_of(hex)) is none
}

fn without_checksum(encoded: [u8]) -> [u8] { encoded[..encoded.size - 4] }

// A forger can do this, and so can bad luck, once in 2^32 times.
fn with_checksum(fields: [u8]) -> List<u8> { concat([fields, crc.crc32c(0, fields).le_bytes()]) }

test "bytes that are cut short or added to don't decode, even if their checksum matches" {
  sample = bytes_of(each(samples))
  fields = without_checksum(sample)
  expect with_checksum(fields) == sample
  for size in 0..fields.size { expect Message.decode(with_checksum(fields[..size])) is none }
  for byte in 0..256 {
    expect Message.decode(with_checksum(fields + [u8(byte)])) is none
  }
}

test "a reference to another run's object doesn't decode, even if its checksum matches" {
  // The message's run comes first, and then the object's.
  var fields = copy without_checksum(bytes_of(direct_reference))
  fields[fields.find_last(7) else panic("the sample has its run")] = 8
  expect Message.decode(with_checksum(fields)) is none
}

test "an acknowledgement that asks for one doesn't decode, even if its checksum matches" {
  // The body comes last, and a kept message's has a case of three bytes around it.
  body_at = 14
  start = bytes_of(kept_batch)[..body_at + 3]
  batch_body = without_checksum(bytes_of(both_returns))[body_at..]
  expect Message.decode(with_checksum(concat([start, batch_body]))) is not none

  acknowledgement_body = without_checksum(bytes_of(acknowledgement))[body_at..]
  expect Message.decode(with_checksum(concat([start, acknowledgement_body]))) is none
}

// Gives a node a message, and copies and drops any reference in it. Returns whether it was
// accepted.
fn use_up(edit node: Node<Text>, message: Message) -> Bool {
  arrived = node.receive(message) catch _ { return false }
  var ref = take arrived else return true
  for _ in 0..3 { node.release(node.split(edit ref)) }
  node.release(ref)
  node.flush()
  true
}

test "no changed bit makes a node panic, even if the checksum matches" {
  sample = bytes_of(each(samples))
  fields = without_checksum(sample)
  var accepted = 0
  for bit in 0..fields.size * 8 {
    var damaged = copy fields
    damaged[bit / 8] ^= u8(1) << (bit % 8)
    message = Message.decode(with_checksum(damaged)) else continue

    (sender, _) = owner_and_messages()
    var owner = take sender, other = Node<Text>.new(5, options), keeper = resending_owner()
    accepted += Int(use_up(edit owner, message)) + Int(use_up(edit other, message))
    accepted += Int(use_up(edit keeper, message))
    while other.next_batch() is some(batch) { _ = use_up(edit owner, batch) }
  }

  expect accepted > 0
}
