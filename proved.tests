// A claim says nothing about a call that panics, so this shows that a System's calls do return, and
// that they lead to the states which its lemmas are about.
test "a system carries an object through a forwarder, a repeat and its freeing" {
  var system = System.new(4)
  for _ in 0..3 { system.add_node(Options { fresh_weight: 2 }) }
  system.create(0, 7)
  object = system.created[0]
  system.change_value(0, object, 8)

  // Node 1 gets a light reference, and gives node 2 a copy that has a forwarder's weight.
  system.split(0)
  system.release(0)
  system.pack(0, 1)
  expect not system.deliver(0, 2) and system.deliver(0, 1)
  system.split(0)
  system.release(0)
  system.pack(0, 2)
  expect system.deliver(0, 2)
  system.repeat(0, 1)
  var stranger = Node<Int>.new(0)
  system.deliver_stray(stranger.pack(stranger.create(9), 1), 1)
  expect system.held.size == 1 and system.held[0].is_forwarded()

  system.release(0)
  system.flush(2)
  expect system.send_batch(2)
  expect system.nodes[0].get(object) == 8 and system.deliver(0, 1)
  system.send_all_returns(1)
  expect system.nodes[0].get(object) == 8 and system.deliver(0, 0)

  for _ in 0..2 { system.take_freed(0) }
  expect system.reported == [object] and system.in_transit.is_empty() and system.held.is_empty()
}

test "a system resends a reference until it's acknowledged" {
  var system = System.new(4)
  system.add_node(Options { resend_wait: 2 })
  system.add_node(Options {})
  system.create(0, 7)
  system.pack(0, 1)
  [message] = copy system.in_transit else panic("one message is in transit")
  system.tick(0)
  expect system.resend(0) is none
  system.tick(0)
  expect system.resend(0) == message and system.wait_and_resend(0) == [message]

  expect system.deliver(0, 1)
  system.send_all_returns(1)
  system.repeat(0, 1)
  system.send_all_returns(1)
  system.deliver_acknowledgement(1, 1)
  expect system.acknowledgements.size == 2 and system.nodes[0].unacknowledged() == 1

  for at in [1, 0, 1] { system.deliver_acknowledgement(at, 0) }
  expect system.held.size == 1 and system.wait_and_resend(0).is_empty()
}

test "a system merges two references to one object, and keeps both if they're for two" {
  var system = System.new(4)
  system.add_node(Options {})
  for value in [7, 8] { system.create(0, value) }
  system.split(1)
  system.merge(1, 1)
  expect system.held.size == 2
  system.merge(0, 0)
  expect system.held.map(ref => ref.weight()) == [1 << 31, 1 << 31]
}
