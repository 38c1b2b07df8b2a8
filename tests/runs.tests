// Messages and ids that stray into another run, whose nodes have the same ids.

import bytes
import codec
import weighted { Cluster, Message, Node, ObjectId, Options }
import ./helpers { accept, carried, flush_one }

fn node_in(run: u32, id: u32) -> Node<Text> { Node<Text>.new(id, Options { run }) }

// Has a node drop the reference that's in a message, and returns the batch with its weight.
fn return_of(edit node: Node<Text>, reference: Message) -> Message {
  node.release(accept(edit node, reference))
  carried(flush_one(edit node))
}

// Returns the first reference that node 0 sent in run 1, and the batch that node 1 sent back.
fn messages_of_first_run() -> (Message, Message) {
  var owner = node_in(1, 0), other = node_in(1, 1)
  reference = carried(owner.pack(owner.create("old"), 1))
  (reference, return_of(edit other, reference))
}

test "a late batch from another run is rejected, and frees nothing" {
  (_, late_batch) = messages_of_first_run()
  var owner = node_in(2, 0), other = node_in(2, 1)
  ref = owner.create("new")
  object = ref.object
  reference = owner.pack(ref, 1)
  expect owner.receive(late_batch) fails :wrong_run
  expect owner.weight_of(object) == 1 << 31 and owner.next_freed() is none

  _ = owner.receive(return_of(edit other, reference))
  expect owner.next_freed()?.value == "new"
  expect owner.receive(late_batch) fails :wrong_run
}

test "another run's message is rejected as that, and not as a repeat or as another node's" {
  (stray, _) = messages_of_first_run()
  var owner = node_in(2, 0), other = node_in(2, 1)
  expect other.receive(stray) fails :wrong_run

  ref = other.receive(owner.pack(owner.create("new"), 1)) else panic("its own message arrives")
  expect owner.get(ref.object) == "new"
  expect other.receive(stray) fails :wrong_run
  expect owner.receive(stray) fails :wrong_run
}

test "another run's id is a different id, with no value and no weight" {
  var first = Cluster<Text>.new(2, options: Options { run: 0 })
  var second = Cluster<Text>.new(2, options: Options { run: 4_294_967_295 })
  stray = first.create(0, "old").object
  own = second.create(0, "new").object
  expect stray != own
  expect second.get(stray) is none and second.weight_of(stray) == 0
  expect second.get(own) == "new" and second.weight_of(own) == 1 << 31
}

test "an id's bytes keep its run" (run: u32) {
  var node = node_in(run, 0)
  object = node.create("map").object
  expect bytes.try_decode<ObjectId>(bytes.encode(object)) == object
}

test "an id's bytes from before there were run numbers read as run 0's" {
  var node = node_in(0, 3)
  old_bytes = codec.from_hex("82b3b9ace503823604e4370000") else panic("it's hex")
  expect bytes.try_decode<ObjectId>(old_bytes) == node.create("map").object
}

test "a node with no run number is in run 0" {
  var owner = Node<Text>.new(0), other = node_in(0, 1)
  reference = carried(owner.pack(owner.create("map"), 1))
  _ = owner.receive(return_of(edit other, reference))
  expect owner.next_freed()?.value == "map"
}
