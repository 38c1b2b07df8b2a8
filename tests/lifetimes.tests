// The less obvious things that keep an object alive, which README.md warns of.

import weighted { Cluster, Node, ObjectId, Options, Ref }
import ./helpers { flush_all, flush_one, hand_over }

test "a node that holds no references is still needed while it has a forwarder" {
  var owner = Node<Text>.new(0, Options { fresh_weight: 2 })
  var ann = Node<Text>.new(1, Options { fresh_weight: 11 }), bo = Node<Text>.new(2)
  var first = owner.create("map"), ref = hand_over(owner.split(edit first), edit owner, edit ann)
  object = first.object
  owner.release(first)
  second = ann.split(edit ref)
  expect ref.weight() == 6 and second.weight() == 5

  bo.release(hand_over(ref, edit ann, edit bo))
  bo.release(hand_over(second, edit ann, edit bo))
  expect flush_all(edit ann).is_empty() and ann.live_forwarders() == 1

  batch = flush_one(edit bo)
  expect batch.to == ann.id and batch.return_count() == 1
  _ = ann.receive(batch)
  expect ann.live_forwarders() == 0 and ann.waiting_returns() == 1 and owner.weight_of(object) == 1

  _ = owner.receive(flush_one(edit ann))
  expect owner.next_freed()?.object == object
}

type Cell { next: Ref? = none }

// Puts a reference, or none, in an object, and returns what was there.
fn replace_next(edit node: Node<Cell>, object: ObjectId, take next: Ref?) -> Ref? {
  edit cell = node.get(object) else panic("the object is alive")
  replace(edit cell.next, next)
}

test "a reference inside an object can be taken out, copied and put back" {
  var node = Node<Cell>.new(0)
  outer = node.create(Cell { next: node.create(Cell {}) })
  var inner = replace_next(edit node, outer.object, none) else panic("it holds a reference")
  second = node.split(edit inner)
  object = second.object
  expect replace_next(edit node, outer.object, inner) is none

  node.release(outer)
  freed = node.next_freed() else panic("the outer object is freed")
  node.release(take freed.value.next else panic("the reference was put back"))
  expect node.weight_of(object) == 1 << 30 and node.next_freed() is none

  node.release(second)
  expect node.next_freed()?.object == object
}

test "an object that refers to itself stays alive until that reference is taken out" {
  var node = Node<Cell>.new(0), ref = node.create(Cell {})
  object = ref.object
  second = node.split(edit ref)
  expect replace_next(edit node, object, second) is none
  node.release(ref)
  expect node.weight_of(object) == 1 << 30 and node.next_freed() is none

  node.release(replace_next(edit node, object, none) else panic("it holds a reference"))
  expect node.next_freed()?.object == object
}

type EmptyTask {}

fn check_task(task: Str) {
  if task.is_empty() { fail EmptyTask {} }
}

fn run_task(edit cluster: Cluster<Text>, take ref: Ref, task: Str) {
  check_task(task)
  cluster.release(ref)
}

test "a failure that passes through a function forgets its reference, so the object stays alive" {
  var cluster = Cluster<Text>.new(1)
  ref = cluster.create(0, "map")
  object = ref.object
  expect run_task(edit cluster, ref, "") fails EmptyTask {}
  cluster.settle()
  expect cluster.is_quiet() and cluster.report.objects_freed == 0 and cluster.get(object) == "map"
}
