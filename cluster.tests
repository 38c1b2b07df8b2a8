import random
import ./network { items_in_wheel }
import ./tests/helpers { move_to }

test "an object is freed on its owner after its last reference is dropped elsewhere" {
  var cluster = Cluster<Text>.new(2, Simulation { max_delay: 1, batch_wait: 3 })
  ref = move_to(edit cluster, cluster.create(0, "map"), 1)
  object = ref.object
  expect ref.holder == 1 and cluster.now() == 1
  cluster.release(ref)

  // The return waits three ticks for its batch, and takes one more to arrive.
  for _ in 0..3 { cluster.tick() }
  expect cluster.get(object) == "map" and cluster.weight_of(object) == 1 << 31
  cluster.tick()
  expect cluster.next_freed() == Freed { object, value: "map" } and cluster.is_quiet()
  expect cluster.get(object) is none and cluster.weight_of(object) == 0
}

test "copies cost no messages, and their returns are added together" {
  var cluster = Cluster<Text>.new(2, options: Options { batch_size: 2 })
  var ref = move_to(edit cluster, cluster.create(0, "map"), 1), copies = List<Ref>()
  for _ in 0..100 { copies.push(cluster.split(edit ref)) }
  expect cluster.is_quiet()

  for one in take copies { cluster.release(one) }
  cluster.release(ref)
  cluster.settle()
  expect cluster.report == Report {
    objects_created: 1,
    objects_freed: 1,
    forwarders_created: 1,
    forwarders_freed: 1,
    copies: 100,
    drops: 101,
    reference_messages: 1,
    return_messages: 1,
    returns: 1,
  }
}

test "copying doesn't hurry a return that's waiting" {
  simulation = Simulation { max_delay: 1, batch_wait: 3 }
  var cluster = Cluster<Text>.new(2, simulation, Options { fresh_weight: 2 })
  var kept = move_to(edit cluster, cluster.create(0, "map"), 1)
  cluster.release(move_to(edit cluster, cluster.create(0, "key"), 1))

  // The first copy halves the weight, and the others need a forwarder.
  for _ in 0..3 {
    _ = cluster.split(edit kept)
    expect cluster.report.return_messages == 0 and cluster.members[1].node.waiting_returns() == 1
    cluster.tick()
  }

  expect cluster.report.return_messages == 1
}

fn messages_to_return(count: Size, batch_size: Int) -> Size {
  var cluster = Cluster<Int>.new(2, options: Options { batch_size })
  for n in 0..count { cluster.send(cluster.create(0, n), 1) }
  cluster.settle()
  while cluster.next_arrival() is some(ref) { cluster.release(ref) }
  cluster.settle()
  expect cluster.report.objects_freed == count and cluster.report.returns == count
  cluster.report.return_messages
}

test messages_to_return {
  0, 64   => 0
  100, 1  => 100
  100, 64 => 2
  128, 64 => 2
  129, 64 => 3
}

test "the report accounts for every delivery" (seed: Int) {
  simulation = Simulation { seed, max_delay: 1, repeat_percent: 50 }
  var cluster = Cluster<Int>.new(3, simulation, Options { batch_size: 3 }), deliveries = 0
  for n in 0..20 { cluster.send(cluster.create(0, n), u32(1 + n % 2)) }
  while not cluster.is_quiet() {
    deliveries += cluster.network.in_transit  // With no longer delay, all of these are due.
    cluster.tick()
    while cluster.next_arrival() is some(ref) { cluster.release(ref) }
  }

  report = cluster.report
  expect report.reference_messages == 20 and report.return_messages == 8
  expect deliveries == 28 + report.repeats
}

test "the report counts the messages that were really on the network" (seed: Int) {
  var rng = random.new(seed), held = List<Ref>(), seen = Map<(Int, Int, Int), Message>()
  simulation = Simulation { seed, max_delay: 1, repeat_percent: 30, batch_wait: 8 }
  options = Options { fresh_weight: 2, batch_size: rng.between(1, 12) }
  var cluster = Cluster<Int>.new(3, simulation, options), deliveries = 0
  while cluster.now() < 30 or not cluster.is_quiet() {
    for _ in 0..if cluster.now() < 30 { 10 } else { 0 } {
      var ref = held.pop() else cluster.create(u32(rng.below(3)), 0)
      cluster.send(cluster.split(edit ref), u32(rng.below(3)))
      cluster.release(ref)
    }

    // With no longer delay, all of these are due at the next tick.
    for message in items_in_wheel(cluster.network) {
      seen[(message.from, message.to, message.sequence)] = message
      deliveries += 1
    }

    cluster.tick()
    while cluster.next_arrival() is some(ref) {
      if rng.chance(0.3) { held.push(ref) } else { cluster.release(ref) }
    }
  }

  report = cluster.report
  sent = seen.values()
  expect report.reference_messages == sent.count(one => one.body is :reference(_, _))
  expect report.return_messages == sent.count(one => one.body is :returns(_))
  expect report.returns == sent.sum(one => one.return_count())
  expect report.repeats == deliveries - sent.size
}

// With no repeats, and every delay one tick, each message that's sent is seen on the network once.
test "the report counts resends and acknowledgements apart from the rest" (seed: Int) {
  var rng = random.new(seed), sent = List<Message>()
  simulation = Simulation { seed, max_delay: 1, batch_wait: 2, loss_percent: 30 }
  options = Options { fresh_weight: 2, batch_size: rng.between(1, 4), resend_wait: 3 }
  var cluster = Cluster<Int>.new(3, simulation, options)
  for n in 0..30 {
    cluster.send(cluster.create(u32(rng.below(3)), n), u32(rng.below(3)))
  }

  while not cluster.is_quiet() {
    sent.append(items_in_wheel(cluster.network))
    cluster.tick()
    while cluster.next_arrival() is some(ref) { cluster.release(ref) }
  }

  report = cluster.report
  numbered = sent.filter(one => not one.is_acknowledgement())
  originals = Set.of(numbered).keys()
  expect report.acknowledgements == sent.size - numbered.size
  expect report.resends == numbered.size - originals.size
  expect report.reference_messages == 30 and report.return_messages == originals.size - 30
  expect report.returns == originals.sum(one => one.return_count())
  expect report.objects_freed == 30
}

test "a report prints each count in its place" {
  report = Report {
    objects_created: 1,
    objects_freed: 2,
    forwarders_created: 3,
    forwarders_freed: 4,
    copies: 5,
    drops: 6,
    reference_messages: 7,
    return_messages: 8,
    returns: 9,
    repeats: 10,
  }

  expect "{report}".lines() == [
    "objects:    1 created, 2 freed",
    "forwarders: 3 created, 4 freed",
    "references: 5 copied, 6 dropped",
    "messages:   7 for references, 8 for 9 returns",
    "repeats:    10",
  ]

  merged = Report { ..report, merges: 14 }
  expect "{merged}" == "{report}".replace("6 dropped", "6 dropped, 14 merged")

  longer = Report { ..report, lost: 11, resends: 12, acknowledgements: 13 }
  expect "{longer}" == "{report}\nlost:       11\nrecovery:   12 resends, 13 acknowledgements"
  for one in [Report { lost: 1 }, Report { resends: 1 }, Report { acknowledgements: 1 }] {
    expect "{one}".lines().size == 7
  }
}

test "a reference that a node sends to itself goes through the network" {
  var cluster = Cluster<Text>.new(2, Simulation { max_delay: 1 }, Options { fresh_weight: 8 })
  cluster.send(cluster.create(1, "map"), 1)
  expect cluster.next_arrival() is none and cluster.report.reference_messages == 1

  cluster.tick()
  ref = cluster.next_arrival() else panic("it arrives in one tick")
  expect ref.holder == 1 and cluster.weight_of(ref.object) == 8
  cluster.release(ref)
  expect cluster.next_freed()?.value == "map" and cluster.is_quiet()
}

test "nodes whose waits end at the same tick all send their batches then" {
  var cluster = Cluster<Int>.new(3, Simulation { max_delay: 1, batch_wait: 1 })
  refs = List.filled_by(2, n => move_to(edit cluster, cluster.create(0, n), u32(n + 1)))
  for ref in take refs { cluster.release(ref) }
  cluster.tick()
  expect cluster.report.return_messages == 2
}

// Ticks until the cluster is quiet, and lists each object's value with the tick at which its
// reference arrived, or at which it was freed.
fn timeline(edit cluster: Cluster<Int>, edit held: List<Ref>) -> List<(Int, Int)> {
  var events = List<(Int, Int)>()
  start = cluster.now()
  while not cluster.is_quiet() {
    cluster.tick()
    while cluster.next_freed() is some(freed) { events.push((freed.value, cluster.now() - start)) }
    while cluster.next_arrival() is some(ref) {
      events.push((cluster.get(ref.object) else panic("it's alive"), cluster.now() - start))
      held.push(ref)
    }
  }

  events
}

data Run { arrivals: List<(Int, Int)>, frees: List<(Int, Int)>, repeats: Size }

// Sends 500 references at once, and then drops them all, so that 500 returns set out at once too.
fn there_and_back(simulation: Simulation) -> Run {
  var cluster = Cluster<Int>.new(2, simulation, Options { batch_size: 1 })
  var arrived = List<Ref>(), nothing = List<Ref>()
  for n in 0..500 { cluster.send(cluster.create(0, n), 1) }
  arrivals = timeline(edit cluster, edit arrived)

  arrived.sort_by(ref => ref.object.handle.slot)
  for ref in take arrived { cluster.release(ref) }
  frees = timeline(edit cluster, edit nothing)
  expect arrivals.size == 500 and frees.size == 500 and nothing.is_empty()
  Run { arrivals, frees, repeats: cluster.report.repeats }
}

test "references and returns take from 1 to max_delay ticks, and overtake each other" {
  max_delay: Ticks = each(1, 2, 7)
  run = there_and_back(Simulation { max_delay })
  for events in [run.arrivals, run.frees] {
    expect Set.of(events.map(((_, tick)) => tick)) == Set.of(List.filled_by(max_delay, i => i + 1))
    expect events.map(((value, _)) => value).is_sorted() == (max_delay == 1)
  }
}

// A repeat may be repeated, so the 1,000 messages should have 1000 * p / (100 - p) of them.
test "messages are repeated as often as repeat_percent says" {
  expect there_and_back(Simulation { repeat_percent: 0 }).repeats == 0
  expect 200 < there_and_back(Simulation { repeat_percent: 20 }).repeats < 300
  expect 2700 < there_and_back(Simulation { repeat_percent: 75 }).repeats < 3300
}

test "the seed decides the run" {
  run = there_and_back(Simulation { seed: 7, repeat_percent: 20 })
  expect there_and_back(Simulation { seed: 7, repeat_percent: 20 }) == run
  expect there_and_back(Simulation { seed: 8, repeat_percent: 20 }).arrivals != run.arrivals
}

// Sends 2,000 references from node 0, and returns how many arrived.
fn arrivals_and_report(simulation: Simulation, to: NodeId) -> (Int, Report) {
  var cluster = Cluster<Int>.new(2, simulation)
  for n in 0..2000 { cluster.send(cluster.create(0, n), to) }
  cluster.settle()
  (cluster.arrivals.size, cluster.report)
}

test "deliveries are lost as often as loss_percent says, even from a node to itself" {
  loss_percent: LossPercent = each(0, 1, 30, 99)
  (arrived, report) = arrivals_and_report(Simulation { loss_percent }, each(0, 1))
  expect arrived + report.lost == 2000 and report.reference_messages == 2000

  // That's within three standard deviations.
  variance = 2000 * Int(loss_percent) * (100 - loss_percent) / 10_000
  expect (report.lost - 20 * Int(loss_percent)).pow(2) <= 9 * variance
}

test "repeats are lost too, and the seed decides which" {
  simulation = Simulation { seed: 7, repeat_percent: 80, loss_percent: 50 }
  (arrived, report) = arrivals_and_report(simulation, 1)
  lost_repeats = report.lost - (2000 - arrived)
  expect 45 < 100 * lost_repeats / report.repeats < 55
  expect arrivals_and_report(simulation, 1) == (arrived, report)
  expect arrivals_and_report(Simulation { ..simulation, seed: 8 }, 1) != (arrived, report)
}

test "batch_wait runs from a node's first return, and then all of its batches go" {
  batch_wait: Ticks = each(2, 9)
  var cluster = Cluster<Int>.new(3, Simulation { max_delay: 1, batch_wait })
  var nothing = List<Ref>()

  // The second round shows that the wait starts anew.
  for _ in 0..2 {
    early = move_to(edit cluster, cluster.create(0, 10), 2)
    late = move_to(edit cluster, cluster.create(1, 11), 2)
    cluster.release(early)
    cluster.tick()
    cluster.release(late)
    expect timeline(edit cluster, edit nothing) == [(10, Int(batch_wait)), (11, Int(batch_wait))]
  }
}

test "arrivals and freed objects are handed over oldest first" {
  var cluster = Cluster<Int>.new(3, Simulation { max_delay: 1 }), arrived = List<Ref>()
  for n in 0..4 {
    cluster.send(cluster.create(u32(n % 2), n), 2)
    cluster.tick()
  }

  while cluster.next_arrival() is some(ref) { arrived.push(ref) }
  expect arrived.map(ref => cluster.get(ref.object) else panic("it's alive")) == [0, 1, 2, 3]

  for at in [2, 1, 1, 0] {
    cluster.release(arrived.remove(at))
    cluster.settle()
  }

  for value in [2, 1, 3, 0] { expect cluster.next_freed()?.value == value }
}

test "objects that one batch frees are handed over in the order that they were dropped" {
  var cluster = Cluster<Int>.new(2)
  refs = List.filled_by(3, n => move_to(edit cluster, cluster.create(0, n), 1))
  for ref in take refs { cluster.release(ref) }
  cluster.settle()
  expect cluster.report.return_messages == 1
  for value in 0..3 { expect cluster.next_freed()?.value == value }
}

test "an id whose owner isn't in the cluster has no value and no weight" {
  var cluster = Cluster<Text>.new(2)
  stranger = ObjectId { ..cluster.create(1, "map").object, owner: 2 }
  expect cluster.get(stranger) is none and cluster.weight_of(stranger) == 0
}

// README.md gives these defaults.
expect Simulation {}
  == Simulation { seed: 0, max_delay: 10, repeat_percent: 0, batch_wait: 5, loss_percent: 0 }

expect "{Simulation { seed: -3 }}"
  == "Simulation \{ seed: -3, max_delay: 10, repeat_percent: 0, batch_wait: 5 }"

expect "{Simulation { loss_percent: 9 }}".ends_with(", batch_wait: 5, loss_percent: 9 }")

type Cell { next: Ref? }

test "an object can hold references, which its freeing hands back" {
  var cluster = Cluster<Cell>.new(3), head = cluster.create(0, Cell { next: none })
  for n in 1..9 {
    owner = u32(n % 3)
    head = cluster.create(owner, Cell { next: move_to(edit cluster, head, owner) })
  }

  cluster.release(head)
  while cluster.next_freed() is some(freed) {
    if take freed.value.next is some(next) { cluster.release(next) }
    cluster.settle()
  }

  expect cluster.report.objects_freed == 9
}

// Each node keeps one reference, and hands out copies of it, so forwarders' weights meet often.
test "nodes that merge all that arrives keep an object alive until their last drop" (seed: Int) {
  var rng = random.new(seed)
  simulation = Simulation { seed, max_delay: 6, repeat_percent: 20, loss_percent: 20 }
  options = Options { fresh_weight: u32(rng.between(2, 64)), resend_wait: 10 }
  var cluster = Cluster<Text>.new(3, simulation, options), first = cluster.create(0, "map")
  var kept = List.filled_by(3, id => move_to(edit cluster, cluster.split(edit first), u32(id)))
  cluster.release(first)

  var sent = 0, merges = 0
  while sent < 200 or not cluster.is_quiet() {
    if sent < 200 {
      cluster.send(cluster.split(edit kept[rng.below(3)]), u32(rng.below(3)))
      sent += 1
    }

    cluster.tick()
    while cluster.next_arrival() is some(ref) {
      edit own = kept[ref.holder]
      if cluster.merge(edit own, ref) is some(newer) {
        cluster.release(replace(edit own, newer))
      } else {
        merges += 1
      }
    }
  }

  for ref in take kept {
    expect cluster.next_freed() is none
    cluster.release(ref)
    cluster.settle()
  }

  report = cluster.report
  expect report.objects_freed == 1 and report.forwarders_freed == report.forwarders_created
  expect report.merges == merges and report.drops + merges == 1 + report.copies
}

// Nodes that create, copy, send and drop references at random. An object's value is its position in
// `counts`. The count is an ordinary one, which works because the test sees every node at once.
type Workload {
  cluster: Cluster<Int>,
  held: List<Ref> = [],
  counts: List<Int> = [],
  freed: Set<Int> = Set(),
}

// Creates an object on this node, sends it a copy of a reference, or drops a reference. Once it's
// winding down, it only drops.
fn Workload.act(edit self, edit rng: random.Rng, node: NodeId, is_winding_down: Bool) {
  if not is_winding_down and (@held.is_empty() or rng.below(30) == 0) {
    @held.push(@cluster.create(node, @counts.size))
    @counts.push(1)
  } else if not @held.is_empty() {
    var ref = @held.swap_remove(rng.below(@held.size))
    number = @cluster.get(ref.object) else panic("an object that's referred to is alive")
    if not is_winding_down and rng.below(5) < 3 {
      @counts[number] += 1
      @cluster.send(@cluster.split(edit ref), node)
      @held.push(ref)
    } else {
      @counts[number] -= 1
      @cluster.release(ref)
    }
  }
}

// Expects that what the tick frees has no references left, and hasn't been freed before.
fn Workload.tick(edit self) {
  @cluster.tick()
  while @cluster.next_arrival() is some(ref) { @held.push(ref) }
  while @cluster.next_freed() is some(one) {
    expect @counts[one.value] == 0 and @freed.add(one.value)
  }
}

fn Workload.is_done(self) -> Bool { @held.is_empty() and @cluster.is_quiet() }

fn Workload.expect_nothing_left(self) {
  report = @cluster.report
  expect @freed.size == @counts.size and report.objects_freed == @counts.size
  expect report.forwarders_freed == report.forwarders_created
  expect @cluster.members.all(member => member.node.live_forwarders() == 0)
  expect report.drops == report.objects_created + report.copies
  expect @cluster.unacknowledged() == 0
}

test "on any network, each object is freed once, and only after its last drop" (
  seed: Int,
  repeat_percent: RepeatPercent,
) {
  var rng = random.new(seed)
  simulation = Simulation { seed, max_delay: 6, repeat_percent }
  options = Options { fresh_weight: u32(rng.between(2, 9)), batch_size: rng.between(1, 5) }
  var load = Workload { cluster: Cluster.new(4, simulation, options) }, step = 0
  while step < 1000 or not load.is_done() {
    step += 1
    node = u32(rng.below(4))
    load.act(edit rng, node, is_winding_down: step >= 1000)
    load.tick()
  }

  load.expect_nothing_left()
  expect load.cluster.report.forwarders_created > 0
}

// Works out the slow way what the cluster keeps running counts and resend timers for.
fn Cluster.check_resending(self) {
  var on_open_links = 0
  for member in @members {
    expect (member.node.outbox.next_due() else Int.max_value()) > @now()
    for peer in @members {
      if not @cut_links.has(Link.between(member.node.id, peer.node.id)) {
        on_open_links += member.node.unacknowledged_by(peer.node.id)
      }
    }
  }

  in_transit = items_in_wheel(@network)
  expect in_transit.all(message => not @cut_links.has(message.link()))
  expect @unacknowledged() == @members.sum(member => member.node.unacknowledged())
  expect @is_quiet() == (in_transit.is_empty() and @flush_timers.is_empty() and on_open_links == 0)
}

test "through loss and cuts, each object is freed once, and only after its last drop" (seed: Int) {
  var rng = random.new(seed)
  simulation = Simulation {
    seed,
    max_delay: 6,
    repeat_percent: u8(rng.below(50)),
    loss_percent: u8(rng.below(60)),
  }

  options = Options {
    fresh_weight: u32(rng.between(2, 9)),
    batch_size: rng.between(1, 5),
    resend_wait: u16(rng.between(1, 20)),
  }

  var load = Workload { cluster: Cluster.new(3, simulation, options) }, step = 0
  while step < 300 or not load.is_done() {
    step += 1
    node = u32(rng.below(3))
    if step == 300 {
      for link in load.cluster.cut_links.keys() { load.cluster.heal(link.high, link.low) }
    } else if step < 300 and rng.chance(0.1) {
      other = u32(rng.below(3))
      if rng.chance(0.4) { load.cluster.cut(node, other) } else { load.cluster.heal(node, other) }
    } else {
      load.act(edit rng, node, is_winding_down: step >= 300)
    }

    load.tick()
    load.cluster.check_resending()
  }

  load.expect_nothing_left()
}
