// Runs large loads through the built package, checks that nothing is left over, and times them.
import random
import weighted { Cluster, Message, MessageLimit, Node, Options, Ref, Simulation }
import ./checks { confirm }
import ../tests/helpers { carried }

const bad_network = Simulation { seed: 1, max_delay: 50, repeat_percent: 10, batch_wait: 20 }
const lossy_network = Simulation { ..bad_network, loss_percent: 10 }
const resending = Options { resend_wait: 120 }

fn timed(title: Str, count: Size, load: fn(Size)) {
  start = Clock.monotonic()
  load(count)
  elapsed = Clock.monotonic() - start
  each_ns = elapsed.float_seconds() * 1e9 / F64(count)
  Console.print("{count.with_commas()} {title}: {elapsed.ms()} ms, {each_ns.to_fixed(1)} ns each")
}

// Drops every reference that's still on its way.
fn wind_down(edit cluster: Cluster<Int>) {
  cluster.settle()
  while cluster.next_arrival() is some(ref) { cluster.release(ref) }
  cluster.settle()

  report = cluster.report
  confirm(report.objects_freed == report.objects_created, "every object is freed")
  confirm(report.forwarders_freed == report.forwarders_created, "every forwarder is freed")
  confirm(cluster.unacknowledged() == 0, "every message is acknowledged")
}

fn copy_locally(count: Size) {
  var node = Node<Int>.new(0), ref = node.create(7)
  for _ in 0..count { node.release(node.split(edit ref)) }
  confirm(node.live_forwarders() == 1, "one forwarder serves every copy")
  node.release(ref)
  confirm(node.next_freed()?.value == 7, "the object is freed")
}

// Each object is copied to a random node and dropped there, with a thousand sends in each tick.
fn scatter(
  count: Size,
  node_count: u32,
  simulation: Simulation = bad_network,
  options: Options = Options {},
) {
  var cluster = Cluster<Int>.new(node_count, simulation, options), rng = random.new(1)
  for _ in 0..count / 1000 {
    for _ in 0..100 {
      var ref = cluster.create(u32(rng.below(node_count)), 0)
      for _ in 0..10 {
        cluster.send(cluster.split(edit ref), u32(rng.below(node_count)))
      }

      cluster.release(ref)
    }

    cluster.tick()
    while cluster.next_arrival() is some(ref) { cluster.release(ref) }
    while cluster.next_freed() is not none {}
  }

  wind_down(edit cluster)
}

// All the objects are alive, and all their references are in transit, at once.
fn flood(count: Size) {
  var cluster = Cluster<Int>.new(2, bad_network)
  for n in 0..count { cluster.send(cluster.create(0, n), 1) }
  wind_down(edit cluster)
  confirm(cluster.report.return_messages == count.ceil_div(64), "the batches are full")
}

// With the least weight, a copy at each hop adds a forwarder to one long chain.
fn build_chain(count: Size) {
  var cluster = Cluster<Int>.new(2, Simulation { max_delay: 1 }, Options { fresh_weight: 2 })
  var ref = cluster.create(0, 7)
  for hop in 0..=count {
    cluster.send(cluster.split(edit ref), u32((hop + 1) % 2))
    cluster.release(ref)
    cluster.tick()
    ref = cluster.next_arrival() else panic("the copy arrives in one tick")
  }

  confirm(cluster.report.forwarders_created == count, "each hop adds a forwarder")
  confirm(cluster.get(ref.object) == 7, "the object is alive")
  cluster.release(ref)
  wind_down(edit cluster)
}

// Each reference goes as bytes, and all their weight comes back in the bytes of one batch.
fn carry_as_bytes(count: Size) {
  options = Options { batch_size: count + 1, run: u32.max_value() }
  var owner = Node<Int>.new(0, options), other = Node<Int>.new(1, options)
  for n in 0..count {
    arrived = other.receive(carried(owner.pack(owner.create(n), 1))) catch _ { none }
    other.release(take arrived else panic("the reference arrives"))
  }

  other.flush()
  batch = other.next_batch() else panic("there's a batch")
  var damaged = batch.encode()
  damaged[damaged.size / 2] ^= 1
  confirm(Message.decode(damaged) is none, "a changed bit is found")

  _ = owner.receive(carried(batch)) catch e { panic("{e}") }
  confirm(owner.live_objects() == 0, "one batch frees every object")
}

// A third of the references are lost at first, so that one flush has a gap in every word to
// acknowledge, and far more to return than one message can hold.
fn split_by_limit(count: Size, limit: MessageLimit) {
  options = Options { ..resending, batch_size: count, max_message_bytes: limit }
  var owner = Node<Int>.new(0, options), other = Node<Int>.new(1, options), rng = random.new(1)
  var sent = List.filled_by(count, n => owner.pack(owner.create(n), 1))
  sent.retain(_ => not rng.chance(0.33))
  for _ in 0..2 {
    for message in replace(edit sent, []) {
      arrived = other.receive(message) catch _ { none }
      other.release(take arrived else panic("the reference arrives"))
    }

    other.flush()
    while other.next_batch() is some(reply) {
      confirm(reply.encode().size <= limit, "no message is over the limit")
      _ = owner.receive(reply) catch e { panic("{e}") }
    }

    for _ in 0..120 { owner.tick() }
    while owner.next_resend() is some(message) { sent.push(message) }
  }

  confirm(sent.is_empty() and owner.live_objects() == 0, "one resend each frees every object")
}

// Each of 1,000 nodes has 1,000 messages for a dead peer, and resends them five times. If a tick
// visited each message, this would take hours.
fn tick_while_stranded(count: Size) {
  var cluster = Cluster<Int>.new(1001, options: Options { resend_wait: 65_535 })
  for id in 1..=1000 {
    cluster.cut(0, u32(id))
    for n in 0..1000 { cluster.send(cluster.create(u32(id), n), 0) }
  }

  for _ in 0..count { cluster.tick() }
  confirm(cluster.is_quiet() and cluster.unacknowledged() == 1_000_000, "they're all still kept")

  for id in 1..=1000 { cluster.heal(0, u32(id)) }
  wind_down(edit cluster)
}

// All the messages are unacknowledged at once, and each then gets an acknowledgement of its own.
fn acknowledge_singly(count: Size) {
  var owner = Node<Int>.new(0, resending), other = Node<Int>.new(1)
  messages = List.filled_by(count, n => owner.pack(owner.create(n), 1))
  for at, message in messages {
    _ = other.receive(message) catch e { panic("{e}") }
    other.flush()
    acknowledgement = other.next_batch() else panic("one is owed")
    _ = owner.receive(carried(acknowledgement)) catch e { panic("{e}") }
    confirm(owner.unacknowledged() == count - at - 1, "it covers just what has arrived")
  }
}

// A worker is sent one object again and again, and keeps one reference to it.
fn merge_arrivals(count: Size) {
  var cluster = Cluster<Int>.new(2, bad_network), ref = cluster.create(0, 7)
  cluster.send(cluster.split(edit ref), 1)
  cluster.settle()
  var kept = cluster.next_arrival() else panic("the first copy arrives")
  for _ in 0..count {
    cluster.send(cluster.split(edit ref), 1)
    cluster.tick()
    while cluster.next_arrival() is some(arrived) {
      if cluster.merge(edit kept, arrived) is some(newer) {
        cluster.release(replace(edit kept, newer))
      }
    }
  }

  confirm(cluster.report.return_messages < count / 50, "few arrivals cost a message")
  cluster.release(kept)
  cluster.release(ref)
  wind_down(edit cluster)
}

fn main() {
  timed("copies and drops on one node", 100_000_000, copy_locally)
  timed("references copied, sent and dropped among 16 nodes", 10_000_000, n => scatter(n, 16))
  timed("among 1,000 nodes", 2_000_000, n => scatter(n, 1000))
  timed("objects alive at once", 2_000_000, flood)
  timed("forwarders in one chain", 1_000_000, build_chain)
  timed("references carried as bytes, and returned in one batch", 2_000_000, carry_as_bytes)
  timed(
    "references among 16 nodes, with 10% lost",
    2_000_000,
    n => scatter(n, 16, lossy_network, resending),
  )
  timed("ticks with a million messages unacknowledged", 2_000_000, tick_while_stranded)
  timed("references acknowledged one at a time", 2_000_000, acknowledge_singly)
  timed("references with a third lost, and the least limit", 2_000_000, n => split_by_limit(n, 256))
  timed("the same, with the greatest limit", 2_000_000, n => split_by_limit(n, 65_535))
  timed("references sent to a worker that merges them", 10_000_000, merge_arrivals)
}
