// Nodes that resend what isn't acknowledged. The messages are carried as bytes.

import weighted { Message, Node, Options, Ref, ResendWait }

const resending = Options { resend_wait: 3 }

fn decoded(wire: [u8]) -> Message { Message.decode(wire) else panic("intact bytes decode") }

// Creates an object, and returns the message with its only reference.
fn send_new(edit node: Node<Text>, value: Str, to: u32) -> List<u8> {
  node.pack(node.create(value), to).encode()
}

fn accept(edit node: Node<Text>, wire: [u8]) -> Ref {
  node.receive(decoded(wire)) else panic("a reference arrives the first time")
}

// Takes all that a node has to hand over.
fn collect(edit node: Node<Text>) -> List<List<u8>> {
  var wires = List<List<u8>>()
  while node.next_batch() is some(message) { wires.push(message.encode()) }
  while node.next_resend() is some(message) { wires.push(message.encode()) }
  wires
}

// Collects after each tick, and lists each message with the tick that it came out after.
fn run_for(edit node: Node<Text>, ticks: Size) -> List<(Int, List<u8>)> {
  var events = List<(Int, List<u8>)>()
  for tick in 1..=ticks {
    node.tick()
    for wire in collect(edit node) { events.push((tick, wire)) }
  }

  events
}

test "a lost reference is resent unchanged, with a wait that doubles up to eight times" {
  var owner = Node<Text>.new(0, resending)
  ref = owner.create("map")
  object = ref.object
  lost = owner.pack(ref, 1).encode()
  expect run_for(edit owner, 100) == [3, 9, 21, 45, 69, 93].map(tick => (tick, lost))
  expect owner.weight_of(object) == 1 << 31 and owner.unacknowledged() == 1
}

test "the shortest and the longest waits double too" {
  wait: ResendWait = each(1, 65_535)
  var owner = Node<Text>.new(0, Options { resend_wait: wait })
  lost = send_new(edit owner, "map", 1)
  expect run_for(edit owner, 23 * Int(wait)) == [1, 3, 7, 15, 23].map(n => (n * wait, lost))
}

test "resends don't pile up, and the wait runs from when one is taken" {
  var owner = Node<Text>.new(0, resending)
  lost = send_new(edit owner, "map", 1)
  for _ in 0..100 { owner.tick() }
  expect collect(edit owner) == [lost]
  expect run_for(edit owner, 18) == [(6, lost), (18, lost)]
}

test "each message has a wait of its own, and the one that has been due longest comes first" {
  var owner = Node<Text>.new(0, resending)
  first = send_new(edit owner, "a", 1)
  expect run_for(edit owner, 4) == [(3, first)]
  second = send_new(edit owner, "b", 2)
  for _ in 0..5 { owner.tick() }
  expect collect(edit owner) == [second, first]
  expect [0, 1, 2].map(peer => owner.unacknowledged_by(u32(peer))) == [0, 1, 1]
}

test "a batch is unacknowledged, and its wait runs, only once it's handed over" {
  var owner = Node<Text>.new(0), other = Node<Text>.new(1, resending)
  other.release(accept(edit other, send_new(edit owner, "map", 1)))
  other.flush()
  for _ in 0..10 { other.tick() }
  expect other.unacknowledged() == 0 and other.next_resend() is none

  [batch] = collect(edit other) else panic("there's one batch")
  expect other.unacknowledged() == 1 and run_for(edit other, 8) == [(3, batch)]
}

test "a node with no resend wait keeps nothing, and never resends" {
  var owner = Node<Text>.new(0)
  _ = send_new(edit owner, "map", 1)
  expect owner.unacknowledged() == 0 and run_for(edit owner, 100).is_empty()
}
