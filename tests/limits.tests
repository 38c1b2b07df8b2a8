// Nodes with a limit on the bytes in a message.

import random
import weighted { Cluster, Message, Node, Options, Simulation }
import ./helpers { accept, carried, collect, flush_all, flush_one, freed_values, hand_over }

// Takes a message across a transport that carries up to this many bytes.
fn carried_within(message: Message, limit: Int) -> Message {
  expect message.encode().size <= limit
  carried(message)
}

test "the least limit is kept with the largest ids, run and weight" {
  most = u32.max_value()
  options = Options {
    fresh_weight: most,
    batch_size: 1_000_000,
    run: most,
    resend_wait: 3,
    max_message_bytes: 256,
  }

  var owner = Node<Int>.new(most, options), other = Node<Int>.new(most - 1, options)
  for n in 0..1000 {
    message = carried_within(owner.pack(owner.create(n), other.id), 256)
    other.release(other.receive(message) else panic("it arrives"))
  }

  for message in flush_all(edit other) { _ = owner.receive(carried_within(message, 256)) }
  for message in flush_all(edit owner) { _ = other.receive(carried_within(message, 256)) }
  expect freed_values(() => owner.next_freed()) == List.filled_by(1000, n => n)
  expect owner.unacknowledged() == 0 and other.unacknowledged() == 0
}

test "weight that would take a batch over the limit goes in the next, though its object is in both" {
  var owner = Node<Int>.new(0, Options { fresh_weight: 32 })
  var other = Node<Int>.new(1, Options { max_message_bytes: 256 })
  var refs = List.filled_by(10, n => hand_over(owner.create(n), edit owner, edit other))
  eighth = refs[7].object
  for _ in 0..7 { other.release(refs.remove(0)) }
  for edit ref in refs { other.release(other.split(edit ref)) }
  expect other.waiting_returns() == 10 and other.next_batch() is none

  // A return of 32 takes a byte more than the return of 16 that's in the batch.
  other.release(refs.remove(0))
  [early] = collect(edit other) else panic("one batch goes with no flush")
  expect early.return_count() == 10 and other.waiting_returns() == 1
  _ = owner.receive(carried_within(early, 256))
  expect freed_values(() => owner.next_freed()) == [0, 1, 2, 3, 4, 5, 6]
  expect owner.weight_of(eighth) == 16

  for ref in take refs { other.release(ref) }
  last = flush_one(edit other)
  _ = owner.receive(carried_within(last, 256))
  expect last.return_count() == 3 and freed_values(() => owner.next_freed()) == [7, 8, 9]
}

test "a hundred gaps are acknowledged within the least limit, in any order" {
  var owner = Node<Int>.new(0, Options { resend_wait: 3 })
  var other = Node<Int>.new(1, Options { max_message_bytes: 256 }), lost = List<Message>()
  for n in 0..10_000 {
    message = owner.pack(owner.create(n), 1)
    if n % 100 == 0 { lost.push(message) } else { expect other.receive(message) is not none }
  }

  for acknowledgement in reverse flush_all(edit other) {
    for _ in 0..2 { _ = owner.receive(carried_within(acknowledgement, 256)) }
  }

  expect owner.unacknowledged() == 100
  for _ in 0..3 { owner.tick() }
  for message in lost {
    expect owner.next_resend() == message
    expect other.receive(message) is not none
  }

  expect owner.next_resend() is none
  for acknowledgement in flush_all(edit other) {
    _ = owner.receive(carried_within(acknowledgement, 256))
  }

  expect owner.unacknowledged() == 0
}

test "each part of an acknowledgement counts alone, and a repeat has them all made again" {
  var owner = Node<Int>.new(0, Options { resend_wait: 3 })
  var other = Node<Int>.new(1, Options { max_message_bytes: 256 })
  messages = List.filled_by(10_000, n => owner.pack(owner.create(n), 1))
  for n, message in messages {
    if n % 100 != 0 { _ = accept(edit other, message) }
  }

  parts = flush_all(edit other)
  for one in parts[1..] { _ = owner.receive(carried_within(one, 256)) }
  expect parts.size == 10 and owner.unacknowledged() == 1113

  expect other.receive(messages[9999]) is none
  again = flush_all(edit other)
  _ = owner.receive(carried_within(again[0], 256))
  expect again == parts and owner.unacknowledged() == 100
}

test "a node accepts messages that are over its own limit" {
  var owner = Node<Int>.new(0, Options { max_message_bytes: 256 }), other = Node<Int>.new(1)
  for n in 0..64 {
    other.release(other.receive(owner.pack(owner.create(n), 1)) else panic("it arrives"))
  }

  [batch] = collect(edit other) else panic("there's one batch")
  expect batch.encode().size > 256
  _ = owner.receive(carried_within(batch, 2000))
  expect freed_values(() => owner.next_freed()).size == 64
}

test "with any limit, whatever is lost, each reference arrives once and each object is freed once" (
  seed: u32,
) {
  var rng = random.new(seed)
  simulation = Simulation { seed, repeat_percent: 20, loss_percent: u8(rng.below(60)) }
  options = Options {
    fresh_weight: u32(1 << rng.between(1, 31)),
    resend_wait: 25,
    max_message_bytes: u16(256 + rng.below(1 << rng.below(12))),
  }

  // That's enough messages on one link for their gaps to need several acknowledgements.
  var cluster = Cluster<Int>.new(2, simulation, options), arrivals = List.filled(700, 0)
  for n in 0..700 {
    var ref = cluster.create(0, n)
    for _ in 0..3 { cluster.send(cluster.split(edit ref), 1) }
    cluster.release(ref)
  }

  cluster.settle()
  while cluster.next_arrival() is some(ref) {
    arrivals[cluster.get(ref.object) else panic("its object is alive")] += 1
    cluster.release(ref)
  }

  cluster.settle()
  freed = freed_values(() => cluster.next_freed())
  expect arrivals.all(count => count == 3) and freed.sorted() == List.filled_by(700, n => n)
  expect cluster.unacknowledged() == 0
}

test "a cluster's nodes get its limit" {
  var cluster = Cluster<Int>.new(2, options: Options { max_message_bytes: 256 })
  for n in 0..64 { cluster.send(cluster.create(0, n), 1) }
  cluster.settle()
  while cluster.next_arrival() is some(ref) { cluster.release(ref) }
  cluster.settle()
  expect cluster.report.return_messages == 8 and cluster.report.objects_freed == 64
}
