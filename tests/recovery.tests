// Clusters that lose messages, and whose nodes resend them.

import random
import weighted { Cluster, LossPercent, Options, Ref, Report, ResendWait, Simulation }
import ./helpers { freed_values }

const object_count = 5000

// Copies each object to three other nodes, drops its first reference, and returns what arrives.
fn spread(edit cluster: Cluster<Int>) -> List<Ref> {
  for n in 0..object_count {
    var ref = cluster.create(u32(n % 8), n)
    for hop in 1..=3 { cluster.send(cluster.split(edit ref), u32((n + hop) % 8)) }
    cluster.release(ref)
  }

  settled_arrivals(edit cluster)
}

// Lets a cluster settle, and takes the references that have arrived.
fn settled_arrivals(edit cluster: Cluster<Int>) -> List<Ref> {
  cluster.settle()
  var arrived = List<Ref>()
  while cluster.next_arrival() is some(ref) { arrived.push(ref) }
  arrived
}

fn lossy_cluster(loss_percent: LossPercent, resend_wait: ResendWait?) -> Cluster<Int> {
  simulation = Simulation { repeat_percent: 20, loss_percent }
  Cluster<Int>.new(8, simulation, Options { fresh_weight: 2, resend_wait })
}

test "whatever is lost, every reference arrives once and every object is freed once" {
  loss_percent: LossPercent = each(0, 1, 30, 90)
  var cluster = lossy_cluster(loss_percent, 30)
  arrived = spread(edit cluster)
  expect arrived.size == 15_000 and cluster.next_freed() is none

  for ref in take arrived { cluster.release(ref) }
  cluster.settle()
  expect freed_values(() => cluster.next_freed()).sorted() == List.filled_by(object_count, n => n)

  report = cluster.report
  expect report.forwarders_created > 0 and report.forwarders_freed == report.forwarders_created
  expect cluster.unacknowledged() == 0 and report.reference_messages == 15_000
  expect (report.lost == 0) == (loss_percent == 0) and (report.resends == 0) == (loss_percent == 0)
}

test "without a resend wait, what's lost keeps its objects alive" {
  var cluster = lossy_cluster(30, none), arrived = spread(edit cluster)
  while not arrived.is_empty() {
    expect arrived.all(ref => cluster.get(ref.object) is not none)
    for ref in take arrived.split_off(arrived.size * 3 / 4) { cluster.release(ref) }
    cluster.settle()
  }

  report = cluster.report
  expect 0 < report.objects_freed < object_count
  expect report.resends == 0 and report.acknowledgements == 0 and cluster.unacknowledged() == 0
}

test "the same seed and calls give the same run" {
  var first = lossy_cluster(30, 30), second = lossy_cluster(30, 30)
  expect spread(edit first).map(ref => ref.object) == spread(edit second).map(ref => ref.object)
  expect first.report == second.report and first.now() == second.now()
}

// Sends one reference after some idle ticks, and returns the report and how long it took to settle.
fn round_trip(resend_wait: ResendWait) -> (Report, Int) {
  var cluster =
    Cluster<Int>.new(2, Simulation { max_delay: 1, batch_wait: 4 }, Options { resend_wait })
  for _ in 0..50 { cluster.tick() }
  cluster.send(cluster.create(0, 7), 1)
  expect cluster.unacknowledged() == 1
  cluster.settle()
  (cluster.report, cluster.now() - 50)
}

test "an acknowledgement waits as a return does, and prevents a resend if it's just in time" {
  in_time = Report { objects_created: 1, reference_messages: 1, acknowledgements: 1 }
  expect round_trip(6) == (in_time, 1 + 4 + 1)

  // The resend arrives just after the flush, and is acknowledged in its turn.
  expect round_trip(5) == (Report { ..in_time, resends: 1, acknowledgements: 2 }, 5 + 1 + 4 + 1)
}

test "settling doesn't wait for a cut link, and what was lost on it arrives once it's healed" {
  var cluster = Cluster<Text>.new(3, options: Options { resend_wait: 30 })
  var ref = cluster.create(0, "map")
  object = ref.object
  cluster.send(cluster.split(edit ref), 1)
  cluster.send(ref, 2)
  cluster.cut(1, 0)
  cluster.settle()

  first = cluster.next_arrival() else panic("node 2's reference arrives")
  expect first.holder == 2 and cluster.next_arrival() is none
  cluster.release(first)
  cluster.settle()
  expect cluster.weight_of(object) == 1 << 30 and cluster.unacknowledged() == 1
  expect cluster.is_quiet()

  for _ in 0..1000 { cluster.tick() }
  cluster.heal(1, 0)
  expect not cluster.is_quiet()
  cluster.settle()
  second = cluster.next_arrival() else panic("node 1's reference arrives")
  expect second.holder == 1 and cluster.next_arrival() is none
  cluster.release(second)
  cluster.settle()
  expect cluster.next_freed()?.value == "map" and cluster.next_freed() is none

  // It was resent at ticks 30, 90, 210, 450, 690 and 930, and got through at 1,170.
  report = cluster.report
  expect cluster.unacknowledged() == 0 and report.resends == 7 and report.lost == 7
  expect report.reference_messages == 2 and report.return_messages == 2 and report.returns == 2
}

test "a cut loses what's in transit both ways, even if it's healed at once" {
  var cluster = Cluster<Int>.new(3)
  for (from, to) in [(0, 1), (1, 0), (0, 2), (1, 1)] {
    cluster.send(cluster.create(u32(from), 0), u32(to))
  }

  cluster.cut(0, 1)
  cluster.heal(1, 0)
  expect cluster.report.lost == 2
  cluster.settle()

  var arrivals = Set<(Int, Int)>()
  while cluster.next_arrival() is some(ref) { arrivals.add((ref.object.owner, ref.holder)) }
  expect arrivals == Set.of([(0, 2), (1, 1)])
}

test "what's lost in a cut is counted at once, and stays lost when the link is used again" {
  var cluster = Cluster<Int>.new(3)
  for n in 1..=10 { cluster.send(cluster.create(0, n), 1) }
  cluster.cut(1, 0)
  expect cluster.report.lost == 10 and cluster.is_quiet()

  cluster.heal(1, 0)
  cluster.send(cluster.create(0, 11), 1)
  cluster.cut(0, 2)
  cluster.settle()
  arrived = cluster.next_arrival() else panic("the last one arrives")
  expect cluster.get(arrived.object) == 11 and cluster.next_arrival() is none
  expect cluster.report.lost == 10
}

test "a cluster that's split in two by a hundred cuts recovers once they're healed" {
  var cluster = Cluster<Int>.new(20, options: Options { resend_wait: 25 })
  for n in 0..380 {
    (from, hop) = (n / 19, 1 + n % 19)
    cluster.send(cluster.create(u32(from), n), u32((from + hop) % 20))
  }

  between_halves = List.filled_by(100, n => (u32(n / 10), u32(10 + n % 10)))
  for (a, b) in between_halves { cluster.cut(a, b) }
  expect cluster.report.lost == 200
  var arrived = settled_arrivals(edit cluster)
  expect arrived.size == 180 and cluster.unacknowledged() == 200

  for (a, b) in between_halves { cluster.heal(a, b) }
  arrived.append(settled_arrivals(edit cluster))
  expect arrived.size == 380

  for ref in take arrived { cluster.release(ref) }
  cluster.settle()
  expect freed_values(() => cluster.next_freed()).sorted() == List.filled_by(380, n => n)
  expect cluster.unacknowledged() == 0
}

// Ticks may be common or rare, and a link may be cut many times in a row.
test "what's in transit on a link when it's cut never arrives, and all else does" (seed: u32) {
  var rng = random.new(seed), cut_links = Set<(u32, u32)>(), lost = 0
  var cluster = Cluster<Int>.new(6, Simulation { seed, max_delay: u16(rng.between(1, 20)) })
  var in_transit = Map<Int, (u32, u32)>(), step = 0
  tick_chance = rng.float().powi(3)
  while step < 400 or not cluster.is_quiet() {
    step += 1
    (a, b) = (u32(rng.below(6)), u32(rng.below(6)))
    link = (min(a, b), max(a, b))
    if step >= 400 or rng.chance(tick_chance) {
      cluster.tick()
    } else if rng.chance(0.7) {
      cluster.send(cluster.create(a, step), b)
      if cut_links.has(link) { lost += 1 } else { in_transit[step] = link }
    } else {
      for _ in 0..1 << rng.below(7) {
        cluster.heal(a, b)
        cluster.cut(a, b)
      }

      cut_links.add(link)
      lost += in_transit.count((_, its_link) => its_link == link)
      in_transit.retain((_, its_link) => its_link != link)
      if rng.chance(0.9) {
        cluster.heal(b, a)
        cut_links.swap_remove(link)
      }
    }

    while cluster.next_arrival() is some(ref) {
      number = cluster.get(ref.object) else panic("its object is alive")
      expect in_transit.swap_remove(number) is not none
    }

    expect cluster.report.lost == lost and cluster.is_quiet() == in_transit.is_empty()
  }
}

test "cutting or healing twice is harmless, even between a node and itself" {
  to: u32 = each(0, 1)
  var cluster = Cluster<Int>.new(2, options: Options { resend_wait: 30 })
  cluster.heal(0, to)
  for _ in 0..2 {
    cluster.send(cluster.create(0, 7), to)
    cluster.cut(0, to)
  }

  expect cluster.is_quiet() and cluster.unacknowledged() == 2 and cluster.report.lost == 2
  for _ in 0..2 { cluster.heal(0, to) }
  cluster.settle()
  expect cluster.unacknowledged() == 0 and cluster.report.resends == 2
}
