// The misuses that are stopped at run time. test/misuse.sh has those that don't compile.

import sim
import tasks
import weighted { Cluster, Node, Options }

fn panics(f: concurrent fn()) -> Bool {
  sim.allow_panics(1)
  tasks.isolated(() => f()) catch stop { return stop.reason == :panic }
  false
}

type Call = split | release | pack

// Makes a call on one of three nodes, with a reference that node 0 sent to node 1.
fn call_on(id: u32, call: Call) {
  var nodes = List.filled_by(3, n => Node<Int>.new(u32(n)))
  message = nodes[0].pack(nodes[0].create(7), 1)
  arrived = nodes[1].receive(message) catch _ { return }
  var ref = arrived else return
  match call {
    :split => _ = nodes[id].split(edit ref)
    :release => nodes[id].release(ref)
    :pack => _ = nodes[id].pack(ref, 0)
  }
}

test "a node only takes a reference that it holds" {
  id: u32 = each(0, 1, 2)
  call = each(Call.all)
  expect panics(() => call_on(id, call)) == (id != 1)
}

// Gives a reference from a cluster in run 0 to a second cluster, which has an object like it.
fn call_in_run(run: u32, call: Call) {
  var first = Cluster<Int>.new(2), second = Cluster<Int>.new(2, options: Options { run })
  var ref = first.create(0, 7)
  _ = second.create(0, 8)
  match call {
    :split => _ = second.split(edit ref)
    :release => second.release(ref)
    :pack => second.send(ref, 1)
  }
}

test "a cluster only takes a reference from a run with its own number" {
  run: u32 = each(0, 1, 4_294_967_295)
  call = each(Call.all)
  expect panics(() => call_in_run(run, call)) == (run != 0)
}

// Asks node 0 to merge a reference of its own with one that it sent to a node.
fn merge_with_one_on(holder: u32, is_same_object: Bool, is_own_first: Bool) {
  var nodes = List.filled_by(2, n => Node<Int>.new(u32(n))), first = nodes[0].create(7)
  sent = if is_same_object { nodes[0].split(edit first) } else { nodes[0].create(8) }
  message = nodes[0].pack(sent, holder)
  arrived = nodes[holder].receive(message) catch _ { return }
  var second = arrived else return
  if not is_own_first { swap(edit first, edit second) }
  _ = nodes[0].merge(edit first, second)
}

test "a node only merges references that it holds, whatever objects they're for" {
  holder: u32 = each(0, 1)
  is_same_object = each(true, false)
  is_own_first = each(true, false)
  expect panics(() => merge_with_one_on(holder, is_same_object, is_own_first)) == (holder != 0)
}

// Asks a node 0 in run 0 to merge two references, each its own or from a node 0 in run 7.
fn merge_strays_on_node(is_first_stray: Bool, is_second_stray: Bool) {
  var node = Node<Int>.new(0), stranger = Node<Int>.new(0, Options { run: 7 })
  var first = if is_first_stray { stranger.create(7) } else { node.create(7) }
  second = if is_second_stray { stranger.create(8) } else { node.create(8) }
  _ = node.merge(edit first, second)
}

test "a node only merges references from its own run" {
  is_first_stray = each(true, false)
  is_second_stray = each(true, false)
  expect panics(() => merge_strays_on_node(is_first_stray, is_second_stray))
    == (is_first_stray or is_second_stray)
}

// Asks a cluster of two nodes in run 0 to merge a reference on its node 0 with a larger cluster's.
fn merge_stray_in_cluster(run: u32, holder: u32, is_own_first: Bool) {
  var cluster = Cluster<Int>.new(2), stranger = Cluster<Int>.new(3, options: Options { run })
  var first = cluster.create(0, 7), second = stranger.create(holder, 7)
  if not is_own_first { swap(edit first, edit second) }
  _ = cluster.merge(edit first, second)
}

test "a cluster only merges its own run's references, even if they're on different nodes" {
  run: u32 = each(0, 7)
  holder: u32 = each(0, 1, 2)
  is_own_first = each(true, false)
  expect panics(() => merge_stray_in_cluster(run, holder, is_own_first))
    == (run != 0 or holder == 2)
}

// Two nodes with one id give their first objects the same name.
fn release_on_twin(twin_weight: u32, is_twins_weight_away: Bool) {
  var node = Node<Int>.new(0, Options { fresh_weight: 8 })
  var twin = Node<Int>.new(0, Options { fresh_weight: twin_weight })
  own = twin.create(7)
  if is_twins_weight_away { _ = twin.pack(own, 1) }
  twin.release(node.create(7))
}

test "a drop can't credit more weight than is on the node" {
  expect not panics(() => release_on_twin(8, false))
  expect panics(() => release_on_twin(7, false))
  expect panics(() => release_on_twin(8, true))
}

fn create_and_send(owner: u32, to: u32) {
  var cluster = Cluster<Int>.new(2)
  cluster.send(cluster.create(owner, 7), to)
}

test "naming a node that a cluster doesn't have panics at once" {
  expect not panics(() => create_and_send(1, 1))
  expect panics(() => create_and_send(2, 1)) and panics(() => create_and_send(1, 2))
}

fn change_link(a: u32, b: u32, is_cut: Bool) {
  var cluster = Cluster<Int>.new(2)
  if is_cut { cluster.cut(a, b) } else { cluster.heal(a, b) }
}

test "so does cutting or healing a link to one" {
  a: u32 = each(1, 2)
  b: u32 = each(0, 2)
  is_cut = each(true, false)
  expect panics(() => change_link(a, b, is_cut)) == (a == 2 or b == 2)
}

// Drops a reference on node 1, either in the cluster that it came from or in one with no objects.
fn return_weight(is_in_own_cluster: Bool) {
  var own = Cluster<Int>.new(2), other = Cluster<Int>.new(2)
  own.send(own.create(0, 7), 1)
  own.settle()

  ref = own.next_arrival() else return
  edit cluster = if is_in_own_cluster { own } else { other }
  cluster.release(ref)
  cluster.settle()
}

test "a cluster panics if a node rejects a message, and doesn't just lose it" {
  expect not panics(() => return_weight(true))
  expect panics(() => return_weight(false))
}
