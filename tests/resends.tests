// Nodes that resend what isn't acknowledged. The messages are carried as bytes.

import weighted { Message, Node, Options, ResendWait }
import ./helpers { accept, carried, collect, flush_all, flush_one }

const resending = Options { resend_wait: 3 }

// Creates an object, and returns the message with its only reference.
fn send_new(edit node: Node<Text>, value: Str, to: u32) -> Message {
  node.pack(node.create(value), to)
}

// Collects after each tick, and lists each message with the tick that it came out after.
fn run_for(edit node: Node<Text>, ticks: Size) -> List<(Int, Message)> {
  var events = List<(Int, Message)>()
  for tick in 1..=ticks {
    node.tick()
    for message in collect(edit node) { events.push((tick, message)) }
  }

  events
}

test "a lost reference is resent unchanged, with a wait that doubles up to eight times" {
  var owner = Node<Text>.new(0, resending)
  ref = owner.create("map")
  object = ref.object
  lost = owner.pack(ref, 1)
  expect run_for(edit owner, 100) == [3, 9, 21, 45, 69, 93].map(tick => (tick, lost))
  expect owner.weight_of(object) == 1 << 31 and owner.unacknowledged() == 1
}

test "the shortest and the longest waits double too" {
  wait: ResendWait = each(1, 65_535)
  var owner = Node<Text>.new(0, Options { resend_wait: wait })
  lost = send_new(edit owner, "map", 1)
  expect run_for(edit owner, 23 * Int(wait)) == [1, 3, 7, 15, 23].map(n => (n * wait, lost))
}

test "resends don't pile up, and the wait runs from when one is taken" {
  var owner = Node<Text>.new(0, resending)
  lost = send_new(edit owner, "map", 1)
  for _ in 0..100 { owner.tick() }
  expect collect(edit owner) == [lost]
  expect run_for(edit owner, 18) == [(6, lost), (18, lost)]
}

test "each message has a wait of its own, and the one that has been due longest comes first" {
  var owner = Node<Text>.new(0, resending)
  first = send_new(edit owner, "a", 1)
  expect run_for(edit owner, 4) == [(3, first)]
  second = send_new(edit owner, "b", 2)
  for _ in 0..5 { owner.tick() }
  expect collect(edit owner) == [second, first]
  expect [0, 1, 2].map(peer => owner.unacknowledged_by(u32(peer))) == [0, 1, 1]
}

test "a batch is unacknowledged, and its wait runs, only once it's handed over" {
  var owner = Node<Text>.new(0), other = Node<Text>.new(1, resending)
  other.release(accept(edit other, send_new(edit owner, "map", 1)))
  other.flush()
  for _ in 0..10 { other.tick() }
  expect other.unacknowledged() == 0 and other.next_resend() is none

  [batch] = collect(edit other) else panic("there's one batch")
  expect other.unacknowledged() == 1 and run_for(edit other, 8) == [(3, batch)]
}

test "a node with no resend wait keeps nothing, and never resends" {
  var owner = Node<Text>.new(0)
  _ = send_new(edit owner, "map", 1)
  expect owner.unacknowledged() == 0 and run_for(edit owner, 100).is_empty()
}

fn deliver(edit node: Node<Text>, message: Message) {
  expect node.receive(carried(message)) is none
}

fn is_silent(edit node: Node<Text>) -> Bool {
  flush_all(edit node).is_empty() and run_for(edit node, 100).is_empty()
}

test "a reference that gets through at last is acknowledged, and forgotten" {
  var owner = Node<Text>.new(0, resending), other = Node<Text>.new(1, resending)
  _ = send_new(edit owner, "map", 1)
  (_, last_copy) = run_for(edit owner, 100)[5]
  expect owner.get(accept(edit other, last_copy).object) == "map"

  // It waits for a flush.
  expect other.owes_acknowledgement() and collect(edit other).is_empty()
  deliver(edit owner, flush_one(edit other))
  expect not other.owes_acknowledgement()
  expect owner.unacknowledged() == 0 and is_silent(edit owner)
}

test "a lost acknowledgement is made again, and is never itself acknowledged or resent" {
  var owner = Node<Text>.new(0, resending), other = Node<Text>.new(1, resending)
  message = send_new(edit owner, "map", 1)
  _ = accept(edit other, message)
  expect carried(flush_one(edit other)).is_acknowledgement() and other.unacknowledged() == 0

  expect run_for(edit owner, 3) == [(3, message)]
  deliver(edit other, message)
  acknowledgement = flush_one(edit other)
  for _ in 0..2 { deliver(edit owner, acknowledgement) }
  expect owner.unacknowledged() == 0 and not owner.owes_acknowledgement()
  expect is_silent(edit owner) and is_silent(edit other)
}

test "a lost batch is resent though a later one was acknowledged, and counts once" {
  var owner = Node<Text>.new(0, resending), other = Node<Text>.new(1, resending)
  a = accept(edit other, send_new(edit owner, "a", 1))
  b = accept(edit other, send_new(edit owner, "b", 1))
  deliver(edit owner, flush_one(edit other))

  other.release(a)
  lost = flush_one(edit other)
  other.release(b)
  deliver(edit owner, flush_one(edit other))
  expect owner.next_freed()?.value == "b" and owner.next_freed() is none
  deliver(edit other, flush_one(edit owner))

  expect run_for(edit other, 3) == [(3, lost)]
  for _ in 0..2 { deliver(edit owner, lost) }
  expect owner.next_freed()?.value == "a" and owner.next_freed() is none
}

test "one small acknowledgement covers 10,000 messages, on both sides of a gap" {
  var owner = Node<Text>.new(0, resending), other = Node<Text>.new(1, resending)
  messages = List.filled_by(10_000, _ => send_new(edit owner, "map", 1))
  for at, message in messages {
    if at != 4999 { _ = accept(edit other, message) }
  }

  around_gap = flush_one(edit other)
  deliver(edit owner, around_gap)
  expect owner.unacknowledged_by(1) == 1 and owner.unacknowledged_by(2) == 0
  expect run_for(edit owner, 3) == [(3, messages[4999])]

  _ = accept(edit other, messages[4999])
  whole = flush_one(edit other)
  expect whole.encode().size < 100 and around_gap.encode().size < 120

  // The first one comes again, late.
  for message in [whole, around_gap] { deliver(edit owner, message) }
  expect owner.unacknowledged() == 0 and is_silent(edit owner)
}

test "the sender's options decide what's acknowledged, and that's refused as other messages are" {
  var owner = Node<Text>.new(0, resending), other = Node<Text>.new(1)
  var bystander = Node<Text>.new(2, resending)
  message = send_new(edit owner, "map", 1)
  expect bystander.receive(carried(message)) fails :wrong_node
  expect is_silent(edit bystander)

  ref = accept(edit other, message)
  acknowledgement = flush_one(edit other)
  intact = acknowledgement.encode()
  for at, byte in intact {
    var damaged = copy intact
    for change in 1..256 {
      damaged[at] = byte ^ u8(change)
      expect Message.decode(damaged) is none
    }
  }

  expect bystander.receive(carried(acknowledgement)) fails :wrong_node
  var stranger = Node<Text>.new(0, Options { ..resending, run: 7 })
  _ = send_new(edit stranger, "map", 1)
  expect stranger.receive(carried(acknowledgement)) fails :wrong_run
  expect stranger.unacknowledged() == 1
  deliver(edit owner, acknowledgement)
  expect owner.unacknowledged() == 0

  other.release(ref)
  batch = flush_one(edit other)
  for _ in 0..2 { deliver(edit owner, batch) }
  expect owner.next_freed()?.value == "map" and not owner.owes_acknowledgement()
  expect is_silent(edit owner) and is_silent(edit other)
}

test "a flush makes one acknowledgement for each peer, itself included" {
  var nodes = List.filled_by(3, id => Node<Text>.new(u32(id), resending))
  for id in [1, 0, 2, 1, 1] {
    message = send_new(edit nodes[id], "map", 0)
    _ = accept(edit nodes[0], message)
  }

  acknowledgements = flush_all(edit nodes[0])
  expect acknowledgements.map(message => message.to) == [1, 0, 2]
  for message in acknowledgements { deliver(edit nodes[message.to], message) }
  expect nodes.all(node => node.unacknowledged() == 0)
}

test "a resend that's acknowledged before it's collected doesn't come out" {
  var owner = Node<Text>.new(0, resending), other = Node<Text>.new(1)
  messages = List.filled_by(3, _ => send_new(edit owner, "map", 1))
  for _ in 0..3 { owner.tick() }
  _ = accept(edit other, messages[1])
  deliver(edit owner, flush_one(edit other))
  expect collect(edit owner) == [messages[0], messages[2]]
}
