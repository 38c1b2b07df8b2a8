// The helpers that only tests share. One import reaches these and helpers.stet.

import weighted { Cluster, Freed, Node, NodeId, Ref }

pub fn decoded(wire: [u8]) -> Message { Message.decode(wire) else panic("intact bytes decode") }

// Takes all that a node has to hand over: its acknowledgements and batches, and then its resends.
pub fn collect<T: Owned>(edit node: Node<T>) -> List<Message> {
  var messages = List<Message>()
  while node.next_batch() is some(message) { messages.push(message) }
  while node.next_resend() is some(message) { messages.push(message) }
  messages
}

// Flushes a node, and takes all that it has to hand over.
pub fn flush_all<T: Owned>(edit node: Node<T>) -> List<Message> {
  node.flush()
  collect(edit node)
}

// Flushes a node, which must then have exactly one message to hand over.
pub fn flush_one<T: Owned>(edit node: Node<T>) -> Message {
  [message] = flush_all(edit node) else panic("there's exactly one message")
  message
}

// Carries a reference message to a node as bytes, and returns the reference.
pub fn accept<T: Owned>(edit node: Node<T>, message: Message) -> Ref {
  node.receive(carried(message)) else panic("a reference arrives the first time")
}

// Moves a reference from one node to another, as bytes.
pub fn hand_over<T: Owned>(take ref: Ref, edit from: Node<T>, edit to: Node<T>) -> Ref {
  message = from.pack(ref, to.id)
  accept(edit to, message)
}

// Moves a reference to one of a cluster's nodes, and lets the cluster settle.
pub fn move_to<T: Owned>(edit cluster: Cluster<T>, take ref: Ref, to: NodeId) -> Ref {
  cluster.send(ref, to)
  cluster.settle()
  cluster.next_arrival() else panic("a reference that's sent arrives")
}

// Takes every freed object from a node's or a cluster's `next_freed`, and lists their values.
pub fn freed_values(next_freed: fn() -> Freed<Int>?) -> List<Int> {
  var values = List<Int>()
  while next_freed() is some(freed) { values.push(freed.value) }
  values
}
