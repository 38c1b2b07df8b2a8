// Merging two references into one. tests/misuse.tests has the merges that panic.

import weighted { Cluster, Node, Options, Ref }
import ./helpers { carried, flush_one, hand_over, move_to }

test "a reference regains the weight of its copies, even a heavier one's" {
  var node = Node<Text>.new(0), first = node.create("map")
  heavier = node.split(edit first)
  lighter = node.split(edit first)
  expect first.weight() == 1 << 29 and heavier.weight() == 1 << 30 and lighter.weight() == 1 << 29

  expect node.merge(edit first, heavier) is none and first.weight() == 3 * (1 << 29)
  expect node.merge(edit first, lighter) is none and first.weight() == 1 << 31
  node.flush()
  expect node.next_batch() is none and node.next_freed() is none

  node.release(first)
  expect node.next_freed()?.value == "map"
}

test "references that were merged don't arrive again when they're resent" {
  options = Options { resend_wait: 3 }
  var owner = Node<Text>.new(0, options), worker = Node<Text>.new(1, options)
  var first = owner.create("map")
  second = owner.split(edit first)
  var kept = hand_over(first, edit owner, edit worker)
  later = hand_over(second, edit owner, edit worker)
  expect worker.merge(edit kept, later) is none

  for _ in 0..3 { owner.tick() }
  for _ in 0..2 {
    expect worker.receive(carried(owner.next_resend() else panic("both are resent"))) is none
  }

  expect kept.weight() == 1 << 31
  back = hand_over(kept, edit worker, edit owner)
  expect back.weight() == 1 << 31
  owner.release(back)
  expect owner.next_freed()?.value == "map"
}

test "a node gives back a reference to a different object" {
  var node = Node<Text>.new(0), kept = node.create("a")
  other = node.create("b")
  refused = node.merge(edit kept, other) else panic("it comes back")
  expect kept.weight() == 1 << 31 and refused.weight() == 1 << 31
  node.release(refused)
  expect node.next_freed()?.value == "b" and node.get(kept.object) == "a"
}

test "weight from an object and its forwarder, or from two forwarders, isn't merged" {
  var node = Node<Text>.new(0, Options { fresh_weight: 2 }), kept = node.create("map")
  var other = node.split(edit kept)
  (is_kept_forwarded, is_other_forwarded) = each((true, false), (false, true), (true, true))
  if is_kept_forwarded { node.release(node.split(edit kept)) }
  if is_other_forwarded { node.release(node.split(edit other)) }

  refused = node.merge(edit kept, other) else panic("it comes back")
  expect kept.weight() == 1 and kept.is_forwarded() == is_kept_forwarded
  expect refused.weight() == 1 and refused.is_forwarded() == is_other_forwarded

  node.release(kept)
  expect node.next_freed() is none
  node.release(refused)
  expect node.next_freed()?.value == "map" and node.live_forwarders() == 0
}

// Copies a reference this many times, and merges all the copies into one.
fn merged_copies(edit node: Node<Text>, edit ref: Ref, count: Size) -> Ref {
  var merged = node.split(edit ref)
  for _ in 1..count {
    next = node.split(edit ref)
    expect node.merge(edit merged, next) is none
  }

  merged
}

test "a forwarder's references merge up to the most weight that a message can carry" {
  var owner = Node<Text>.new(0), worker = Node<Text>.new(1), first = owner.create("map")

  // Each 31 copies take all but 1 of a fresh weight, and the last of them has a weight of 1.
  owner.release(merged_copies(edit owner, edit first, 31))
  var heavy = merged_copies(edit owner, edit first, 62)
  expect heavy.is_forwarded() and heavy.weight() == (1 << 32) - 2
  owner.release(merged_copies(edit owner, edit first, 30))
  last = owner.split(edit first)

  expect owner.merge(edit heavy, last) is none
  refused = owner.merge(edit heavy, first) else panic("it comes back")
  expect heavy.weight() == (1 << 32) - 1 and refused.weight() == 1
  owner.release(refused)

  // The heaviest reference can still be sent, copied, merged and dropped.
  var arrived = hand_over(heavy, edit owner, edit worker)
  half = worker.split(edit arrived)
  expect worker.merge(edit arrived, half) is none and arrived.weight() == (1 << 32) - 1
  worker.release(arrived)
  expect owner.next_freed() is none
  _ = owner.receive(carried(flush_one(edit worker)))
  expect owner.next_freed()?.value == "map" and owner.live_forwarders() == 0
}

fn copy_to(edit cluster: Cluster<Text>, edit ref: Ref, to: u32) -> Ref {
  second = cluster.split(edit ref)
  move_to(edit cluster, second, to)
}

test "a worker that merges twenty references returns their weight in one message" {
  var cluster = Cluster<Text>.new(2), first = cluster.create(0, "map")
  var kept = copy_to(edit cluster, edit first, 1)
  for _ in 1..20 {
    later = copy_to(edit cluster, edit first, 1)
    expect cluster.merge(edit kept, later) is none and cluster.is_quiet()
  }

  expect kept.weight() == (1 << 31) - (1 << 11)
  expect cluster.report.reference_messages == 20 and cluster.report.return_messages == 0

  cluster.release(first)
  cluster.release(kept)
  cluster.settle()
  expect cluster.next_freed()?.value == "map" and cluster.next_freed() is none
  expect cluster.report.return_messages == 1 and cluster.report.returns == 1
  expect "{cluster.report}".lines().has("references: 20 copied, 2 dropped, 19 merged")
}

test "copies that are lent and merged back never need a forwarder" {
  var cluster = Cluster<Text>.new(2, options: Options { fresh_weight: 2 })
  var first = cluster.create(0, "map")
  for _ in 0..1000 {
    lent = copy_to(edit cluster, edit first, 1)
    back = move_to(edit cluster, lent, 0)
    expect cluster.merge(edit first, back) is none
  }

  report = cluster.report
  expect first.weight() == 2 and report.forwarders_created == 0 and report.merges == 1000
  expect report.reference_messages == 2000 and report.return_messages == 0
  cluster.release(first)
  expect cluster.next_freed()?.value == "map"
}

test "a cluster gives back a reference to a different object, or on a different node" {
  var cluster = Cluster<Text>.new(2), a = cluster.create(0, "a")
  b = cluster.merge(edit a, cluster.create(0, "b")) else panic("it comes back")
  expect a.weight() == 1 << 31 and b.weight() == 1 << 31

  elsewhere = copy_to(edit cluster, edit a, 1)
  refused = cluster.merge(edit a, elsewhere) else panic("it comes back")
  expect refused.holder == 1 and refused.weight() == 1 << 30 and a.weight() == 1 << 30

  cluster.release(a)
  cluster.release(b)
  cluster.release(refused)
  cluster.settle()
  expect cluster.next_freed()?.value == "b" and cluster.next_freed()?.value == "a"
  expect "{cluster.report}".lines().has("references: 1 copied, 3 dropped")
}

test "a merge that a cluster's node refuses isn't counted, and queues nothing" {
  var cluster = Cluster<Text>.new(2, options: Options { fresh_weight: 2 })
  var first = cluster.create(0, "map"), kept = copy_to(edit cluster, edit first, 1)
  forwarded = copy_to(edit cluster, edit first, 1)
  before = cluster.report
  expect cluster.merge(edit kept, forwarded) is not none
  expect cluster.report == before and cluster.is_quiet()
}
