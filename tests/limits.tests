// Nodes with a limit on the bytes in a message.

import weighted { Message, Node, Options }

fn collect(edit node: Node<Int>) -> List<Message> {
  var messages = List<Message>()
  while node.next_batch() is some(message) { messages.push(message) }
  messages
}

fn flushed(edit node: Node<Int>) -> List<Message> {
  node.flush()
  collect(edit node)
}

// Takes a message across a transport that carries up to this many bytes.
fn carried(message: Message, limit: Int) -> Message {
  wire = message.encode()
  expect wire.size <= limit
  Message.decode(wire) else panic("intact bytes decode")
}

fn freed_values(edit node: Node<Int>) -> List<Int> {
  var values = List<Int>()
  while node.next_freed() is some(freed) { values.push(freed.value) }
  values
}

test "the least limit is kept with the largest ids, run and weight" {
  most = u32.max_value()
  options = Options {
    fresh_weight: most,
    batch_size: 1_000_000,
    run: most,
    resend_wait: 3,
    max_message_bytes: 256,
  }

  var owner = Node<Int>.new(most, options), other = Node<Int>.new(most - 1, options)
  for n in 0..1000 {
    message = carried(owner.pack(owner.create(n), other.id), 256)
    other.release(other.receive(message) else panic("it arrives"))
  }

  for message in flushed(edit other) { _ = owner.receive(carried(message, 256)) }
  for message in flushed(edit owner) { _ = other.receive(carried(message, 256)) }
  expect freed_values(edit owner) == List.filled_by(1000, n => n)
  expect owner.unacknowledged() == 0 and other.unacknowledged() == 0
}

test "a hundred gaps are acknowledged within the least limit, in any order" {
  var owner = Node<Int>.new(0, Options { resend_wait: 3 })
  var other = Node<Int>.new(1, Options { max_message_bytes: 256 }), lost = List<Message>()
  for n in 0..10_000 {
    message = owner.pack(owner.create(n), 1)
    if n % 100 == 0 { lost.push(message) } else { expect other.receive(message) is not none }
  }

  for acknowledgement in reverse flushed(edit other) {
    for _ in 0..2 { _ = owner.receive(carried(acknowledgement, 256)) }
  }

  expect owner.unacknowledged() == 100
  for _ in 0..3 { owner.tick() }
  for message in lost {
    expect owner.next_resend() == message
    expect other.receive(message) is not none
  }

  expect owner.next_resend() is none
  for acknowledgement in flushed(edit other) { _ = owner.receive(carried(acknowledgement, 256)) }
  expect owner.unacknowledged() == 0
}
