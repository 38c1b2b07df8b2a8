// The examples in README.md, and what they print.

import random
import system { FakeLog, FakeStdout }
import weighted { Cluster, Message, Node, ObjectId, Options, Ref, Simulation }

fn simulated_nodes() {
  var cluster = Cluster<Text>.new(3, Simulation { seed: 1, max_delay: 10, repeat_percent: 20 })
  var ref = cluster.create(0, "a shared map")  // Node 0 owns it.
  cluster.send(cluster.split(edit ref), 1)
  cluster.send(ref, 2)
  cluster.settle()

  while cluster.next_arrival() is some(arrived) { cluster.release(arrived) }
  cluster.settle()

  while cluster.next_freed() is some(freed) { Console.print("freed {freed.value}") }
  Console.print("{cluster.report}")
}

test "the example of simulated nodes" {
  var stdout = FakeStdout.new()
  with Console = edit stdout, Log = FakeLog.new() { simulated_nodes() }
  expect stdout.out.utf8_lossy().lines() == [
    "freed a shared map",
    "objects:    1 created, 1 freed",
    "forwarders: 0 created, 0 freed",
    "references: 1 copied, 2 dropped",
    "messages:   2 for references, 2 for 2 returns",
    "repeats:    1",
  ]
}

fn own_transport() {
  var owner = Node<Text>.new(0), other = Node<Text>.new(1)
  wire = owner.pack(owner.create("a shared map"), other.id).encode()

  // `decode` gives none for bytes that were damaged on the way. Have the sender try again then.
  message = Message.decode(wire) else panic("these bytes aren't a message")
  if other.receive(message) is some(ref) { other.release(ref) }

  other.flush()  // Call this on a timer. A full batch doesn't wait for it.
  while other.next_batch() is some(batch) { _ = owner.receive(batch) }
  while owner.next_freed() is some(freed) { Console.print("freed {freed.value}") }
}

test "the example of your own transport" {
  var stdout = FakeStdout.new()
  with Console = edit stdout, Log = FakeLog.new() { own_transport() }
  expect stdout.out.utf8_lossy().lines() == ["freed a shared map"]
}

fn lossy_transport() {
  options = Options { resend_wait: 3, max_message_bytes: 1472 }  // UDP in one Ethernet frame.
  var nodes = List.filled_by(2, id => Node<Text>.new(u32(id), options))
  var outgoing = List<List<u8>>(), rng = random.new(1)
  for name in ["atlas", "ledger", "novel"] {
    outgoing.push(nodes[0].pack(nodes[0].create(name), 1).encode())
  }

  // Each pass is one tick.
  while not outgoing.is_empty() or nodes.any(node => node.unacknowledged() > 0) {
    for wire in replace(edit outgoing, []) {
      if rng.chance(0.5) { continue }               // This transport loses half of what it's given.
      message = Message.decode(wire) else continue  // A damaged message is as good as lost.
      edit node = nodes[message.to]
      if node.receive(message) is some(ref) { node.release(ref) }
    }

    for edit node in nodes {
      while node.next_freed() is some(freed) { Console.print("freed {freed.value}") }
      node.tick()
      node.flush()  // This makes the acknowledgements too, and `next_batch` hands them over.
      while node.next_batch() is some(message) { outgoing.push(message.encode()) }
      while node.next_resend() is some(message) { outgoing.push(message.encode()) }
    }
  }
}

test "the example of a transport that loses messages" {
  var stdout = FakeStdout.new()
  with Console = edit stdout, Log = FakeLog.new() { lossy_transport() }
  expect stdout.out.utf8_lossy().lines() == ["freed atlas", "freed ledger", "freed novel"]
}

// Leaves a worker with at most four references to the object that has arrived, the newest last.
fn keep_few(edit cluster: Cluster<Text>, edit held: Map<ObjectId, List<Ref>>, take arrived: Ref) {
  var newest = arrived
  edit refs = held.get_or_insert(newest.object, [])
  for at in reverse 0..refs.size {
    refused = cluster.merge(edit newest, refs.remove(at)) else break
    refs.insert(at, refused)
  }

  if refs.size == 4 { cluster.release(refs.remove(0)) }
  refs.push(newest)
}

fn merging_worker() {
  var cluster = Cluster<Text>.new(2), held = Map<ObjectId, List<Ref>>()
  var map = cluster.create(0, "a shared map")
  for _ in 0..20 {
    cluster.send(cluster.split(edit map), 1)
    cluster.settle()
    while cluster.next_arrival() is some(arrived) { keep_few(edit cluster, edit held, arrived) }
  }

  cluster.release(map)
  for _, kept in take held {
    for ref in take kept { cluster.release(ref) }
  }

  cluster.settle()
  Console.print("{cluster.report}")  // All 20 went home in one message.
}

test "the example of a worker that keeps few references" {
  var stdout = FakeStdout.new()
  with Console = edit stdout, Log = FakeLog.new() { merging_worker() }
  expect stdout.out.utf8_lossy().lines() == [
    "objects:    1 created, 1 freed",
    "forwarders: 0 created, 0 freed",
    "references: 20 copied, 2 dropped, 19 merged",
    "messages:   20 for references, 1 for 1 returns",
    "repeats:    0",
  ]
}

test "with one sender, that worker returns weight at its 218th task, and at every 62nd after that" {
  var cluster = Cluster<Text>.new(2)
  var held = Map<ObjectId, List<Ref>>()
  var map = cluster.create(0, "map")
  for task in 1..=400 {
    cluster.send(cluster.split(edit map), 1)
    cluster.settle()
    while cluster.next_arrival() is some(arrived) { keep_few(edit cluster, edit held, arrived) }
    expect cluster.report.drops == [218, 280, 342].count(at => at <= task)
  }
}

// Node 0 creates an object, and sends each other sender a copy. For each task, one of them sends
// the worker a copy of its own. Returns the messages for returns, once all have been dropped.
fn cost_of_tasks(sender_count: u32, senders: [Int]) -> Int {
  var cluster = Cluster<Text>.new(sender_count + 1), held = Map<ObjectId, List<Ref>>()
  var refs: List<Ref> = [cluster.create(0, "map")]
  for id in 1..sender_count {
    cluster.send(cluster.split(edit refs[0]), u32(id))
    cluster.settle()
    refs.push(cluster.next_arrival() else panic("the copy arrives"))
  }

  for sender in senders {
    cluster.send(cluster.split(edit refs[sender]), sender_count)
    cluster.settle()
    while cluster.next_arrival() is some(arrived) { keep_few(edit cluster, edit held, arrived) }
    expect held.all((_, kept) => kept.size <= 4)
  }

  for ref in take refs { cluster.release(ref) }
  for _, kept in take held {
    for ref in take kept { cluster.release(ref) }
  }

  cluster.settle()
  expect cluster.next_freed()?.value == "map" and cluster.next_freed() is none
  cluster.report.return_messages
}

test "that worker stays cheap when up to four senders take turns" {
  count = each(1..=4)
  expect cost_of_tasks(u32(count), List.filled_by(1000, task => task % count)) <= 30
}

// A sender may send a long run of tasks, or be seldom heard from.
test "it returns weight at no more than one task in ten, in whatever order they send" (seed: u32) {
  var rng = random.new(seed), senders = List<Int>()
  count = rng.between(1, 4)
  longest_run = 1 << rng.below(6)
  while senders.size < 1000 {
    sender = rng.below(if rng.chance(0.5) { count } else { rng.between(1, count) })
    senders.grow_by(rng.between(1, longest_run), sender)
  }

  expect cost_of_tasks(u32(count), senders[..1000]) <= 100
}

test "five senders that take turns cost it a message for most tasks" {
  expect cost_of_tasks(5, List.filled_by(1000, task => task % 5)) == 861
}
