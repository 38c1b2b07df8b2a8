// Nodes with a limit on the bytes in a message.

import random
import weighted { Cluster, Message, Node, Options, Simulation }
import ./helpers { carried, collect, flush_all, freed_values }

// Takes a message across a transport that carries up to this many bytes.
fn carried_within(message: Message, limit: Int) -> Message {
  expect message.encode().size <= limit
  carried(message)
}

test "the least limit is kept with the largest ids, run and weight" {
  most = u32.max_value()
  options = Options {
    fresh_weight: most,
    batch_size: 1_000_000,
    run: most,
    resend_wait: 3,
    max_message_bytes: 256,
  }

  var owner = Node<Int>.new(most, options), other = Node<Int>.new(most - 1, options)
  for n in 0..1000 {
    message = carried_within(owner.pack(owner.create(n), other.id), 256)
    other.release(other.receive(message) else panic("it arrives"))
  }

  for message in flush_all(edit other) { _ = owner.receive(carried_within(message, 256)) }
  for message in flush_all(edit owner) { _ = other.receive(carried_within(message, 256)) }
  expect freed_values(() => owner.next_freed()) == List.filled_by(1000, n => n)
  expect owner.unacknowledged() == 0 and other.unacknowledged() == 0
}

test "a hundred gaps are acknowledged within the least limit, in any order" {
  var owner = Node<Int>.new(0, Options { resend_wait: 3 })
  var other = Node<Int>.new(1, Options { max_message_bytes: 256 }), lost = List<Message>()
  for n in 0..10_000 {
    message = owner.pack(owner.create(n), 1)
    if n % 100 == 0 { lost.push(message) } else { expect other.receive(message) is not none }
  }

  for acknowledgement in reverse flush_all(edit other) {
    for _ in 0..2 { _ = owner.receive(carried_within(acknowledgement, 256)) }
  }

  expect owner.unacknowledged() == 100
  for _ in 0..3 { owner.tick() }
  for message in lost {
    expect owner.next_resend() == message
    expect other.receive(message) is not none
  }

  expect owner.next_resend() is none
  for acknowledgement in flush_all(edit other) {
    _ = owner.receive(carried_within(acknowledgement, 256))
  }

  expect owner.unacknowledged() == 0
}

test "a node accepts messages that are over its own limit" {
  var owner = Node<Int>.new(0, Options { max_message_bytes: 256 }), other = Node<Int>.new(1)
  for n in 0..64 {
    other.release(other.receive(owner.pack(owner.create(n), 1)) else panic("it arrives"))
  }

  [batch] = collect(edit other) else panic("there's one batch")
  expect batch.encode().size > 256
  _ = owner.receive(carried_within(batch, 2000))
  expect freed_values(() => owner.next_freed()).size == 64
}

test "with any limit, whatever is lost, each reference arrives once and each object is freed once" (
  seed: u32,
) {
  var rng = random.new(seed)
  simulation = Simulation { seed, repeat_percent: 20, loss_percent: u8(rng.below(60)) }
  options = Options {
    fresh_weight: u32(1 << rng.between(1, 31)),
    resend_wait: 25,
    max_message_bytes: u16(256 + rng.below(1 << rng.below(12))),
  }

  // That's enough messages on one link for their gaps to need several acknowledgements.
  var cluster = Cluster<Int>.new(2, simulation, options), arrivals = List.filled(700, 0)
  for n in 0..700 {
    var ref = cluster.create(0, n)
    for _ in 0..3 { cluster.send(cluster.split(edit ref), 1) }
    cluster.release(ref)
  }

  cluster.settle()
  while cluster.next_arrival() is some(ref) {
    arrivals[cluster.get(ref.object) else panic("its object is alive")] += 1
    cluster.release(ref)
  }

  cluster.settle()
  freed = freed_values(() => cluster.next_freed())
  expect arrivals.all(count => count == 3) and freed.sorted() == List.filled_by(700, n => n)
  expect cluster.unacknowledged() == 0
}

test "a cluster's nodes get its limit" {
  var cluster = Cluster<Int>.new(2, options: Options { max_message_bytes: 256 })
  for n in 0..64 { cluster.send(cluster.create(0, n), 1) }
  cluster.settle()
  while cluster.next_arrival() is some(ref) { cluster.release(ref) }
  cluster.settle()
  expect cluster.report.return_messages == 8 and cluster.report.objects_freed == 64
}
