import ./ledger { Handle }
import ./messages { Body }
import ./receipts { Span }
import ./shares { Kind }
import ./tests/helpers { flush_one, hand_over }

test "a copy takes half of a reference's weight" {
  var node = Node<Text>.new(0, Options { fresh_weight: 7 })
  var first = node.create("map")
  second = node.split(edit first)
  expect first.weight() == 4 and second.weight() == 3
  expect second.object == first.object and node.weight_of(first.object) == 7
}

test "an object is freed when its last reference is dropped" {
  var node = Node<Text>.new(0)
  var first = node.create("map")
  object = first.object
  second = node.split(edit first)
  node.release(first)
  expect node.next_freed() is none and node.get(object) == "map"
  node.release(second)
  expect node.next_freed() == Freed { object, value: "map" }
  expect node.next_freed() is none and node.get(object) is none
}

test "freed objects are handed over oldest first" {
  var node = Node<Int>.new(0), refs = List.filled_by(3, n => node.create(n))
  for at in [1, 1, 0] { node.release(refs.remove(at)) }
  for value in [1, 2, 0] { expect node.next_freed()?.value == value }
}

test "only the owner has an object's value" {
  var owner = Node<Text>.new(0), other = Node<Text>.new(1)
  ref = owner.create("map")
  _ = other.create("key")
  if edit owner.get(ref.object) is some(value) { value.add("s") }
  expect owner.get(ref.object) == "maps"
  expect other.get(ref.object) is none and other.weight_of(ref.object) == 0
}

test "a reference that's too light to split gets a forwarder with fresh weight" {
  var node = Node<Text>.new(0, Options { fresh_weight: 4 })
  var light = node.create("map")
  object = light.object
  for _ in 0..2 { node.release(node.split(edit light)) }
  expect light.weight() == 1 and not light.is_forwarded()

  second = node.split(edit light)
  expect light.weight() == 2 and light.is_forwarded()
  expect second.weight() == 2 and second.is_forwarded() and second.object == object
  expect node.weight_of(object) == 1

  node.release(light)
  expect node.next_freed() is none
  node.release(second)
  expect node.next_freed()?.object == object and node.live_forwarders() == 0
}

test "a reference that's copied again and again needs only one forwarder" {
  var node = Node<Text>.new(0, Options { fresh_weight: 2 })
  var ref = node.create("map")
  for _ in 0..1000 { node.release(node.split(edit ref)) }
  expect node.live_forwarders() == 1
  node.release(ref)
  expect node.next_freed()?.value == "map" and node.live_forwarders() == 0
}

test "a forwarder that can count no more weight gets another in front of it" {
  var node = Node<Text>.new(0, Options { fresh_weight: 2 })
  var ref = node.create("map")
  for _ in 0..2 { node.release(node.split(edit ref)) }

  // This stands for billions of other references to the forwarder.
  full = ref.share.account
  expect node.books.forwarders.try_add_weight(full.handle, Int.max_value() - 1)

  node.release(node.split(edit ref))
  expect node.live_forwarders() == 2
  node.give_back(full, Int.max_value() - 1)
  expect node.next_freed() is none
  node.release(ref)
  expect node.next_freed()?.value == "map" and node.live_forwarders() == 0
}

test "copying a reference on another node sends nothing, even when it's too light" {
  var owner = Node<Text>.new(0, Options { fresh_weight: 2 })
  var other = Node<Text>.new(1, Options { fresh_weight: 2, batch_size: 1 })
  var ref = hand_over(owner.create("map"), edit owner, edit other)
  for _ in 0..100 { _ = other.split(edit ref) }
  other.flush()
  expect other.next_batch() is none and owner.weight_of(ref.object) == 2
}

// This is the race that breaks an ordinary count.
test "a return that overtakes a copy doesn't free the object" {
  var owner = Node<Text>.new(0), ann = Node<Text>.new(1), bo = Node<Text>.new(2)
  var ref = hand_over(owner.create("map"), edit owner, edit ann)
  slow_copy = ann.pack(ann.split(edit ref), bo.id)
  ann.release(ref)
  _ = owner.receive(flush_one(edit ann))
  expect owner.next_freed() is none

  bo.release(bo.receive(slow_copy) else panic("the copy arrives"))
  _ = owner.receive(flush_one(edit bo))
  expect owner.next_freed()?.value == "map"
}

test "a repeated return counts once" {
  var owner = Node<Text>.new(0, Options { fresh_weight: 8 }), other = Node<Text>.new(1)
  var kept = owner.create("map")
  other.release(hand_over(owner.split(edit kept), edit owner, edit other))
  batch = flush_one(edit other)
  for _ in 0..3 { _ = owner.receive(batch) }
  expect owner.weight_of(kept.object) == 4 and owner.next_freed() is none
}

test "a repeated return doesn't touch the object that took its slot" {
  var owner = Node<Text>.new(0), other = Node<Text>.new(1)
  other.release(hand_over(owner.create("map"), edit owner, edit other))
  batch = flush_one(edit other)
  _ = owner.receive(batch)
  expect owner.next_freed()?.value == "map"

  kept = owner.create("key")
  _ = owner.receive(batch)
  expect owner.get(kept.object) == "key" and owner.next_freed() is none
}

test "a repeated reference arrives once" {
  var owner = Node<Text>.new(0), other = Node<Text>.new(1)
  message = owner.pack(owner.create("map"), other.id)
  expect other.receive(message) is not none
  expect other.receive(message) is none
}

test "a forwarder's weight goes back to its node, which then returns the share that it held" {
  options = Options { fresh_weight: 2 }
  var owner = Node<Text>.new(0, options), ann = Node<Text>.new(1, options), bo = Node<Text>.new(2)
  var first = owner.create("map")
  var light = hand_over(owner.split(edit first), edit owner, edit ann)
  owner.release(first)
  bo.release(hand_over(ann.split(edit light), edit ann, edit bo))
  ann.release(light)
  expect ann.waiting_returns() == 0

  batch = flush_one(edit bo)
  expect batch.to == ann.id
  _ = ann.receive(batch)
  expect ann.live_forwarders() == 0
  _ = owner.receive(flush_one(edit ann))
  expect owner.next_freed()?.value == "map"
}

test "a message can be carried as bytes" {
  var owner = Node<Text>.new(0), other = Node<Text>.new(1)
  encoded = owner.pack(owner.create("map"), other.id).encode()
  expect Message.decode(encoded[..encoded.size - 1]) is none

  message = Message.decode(encoded) else panic("it decodes")
  other.release(other.receive(message) else panic("it arrives"))
  _ = owner.receive(Message.decode(flush_one(edit other).encode()) else panic("it decodes"))
  expect owner.next_freed()?.value == "map"
}

test "a message for another node is rejected, and can still be delivered" {
  var owner = Node<Text>.new(0), other = Node<Text>.new(1)
  message = owner.pack(owner.create("map"), other.id)
  expect owner.receive(message) fails :wrong_node
  expect other.receive(message) is not none
}

// A message from node 1 to node 0 that says whatever it's told to.
fn forged(sequence: Size, take body: Body) -> Message {
  var sender = Node<Int>.new(1)
  var message = sender.pack(sender.create(0), 0)
  message.sequence = sequence
  message.body = body
  message
}

test "a batch with one bad return changes nothing" {
  var owner = Node<Text>.new(0, Options { fresh_weight: 8 }), other = Node<Text>.new(1)
  var kept = owner.create("map")
  other.release(hand_over(owner.split(edit kept), edit owner, edit other))
  batch = flush_one(edit other)

  // Only 4 of the 8 went away, so the rest can't come back in a message.
  good = Return { account: kept.share.account, amount: 4 }
  elsewhere = Return { ..good, account: Account { ..good.account, node: 2 } }
  expect owner.receive(forged(0, :returns([good, good]))) fails :unknown_weight
  expect owner.receive(forged(0, :returns([good, elsewhere]))) fails :wrong_node
  expect owner.weight_of(kept.object) == 8

  _ = owner.receive(batch)
  expect owner.weight_of(kept.object) == 4
}

test "a new message that returns a freed object's weight is rejected" {
  var owner = Node<Text>.new(0)
  gone = owner.create("map")
  stale = Return { account: gone.share.account, amount: 1 }
  owner.release(gone)

  // This takes the same slot, and its weight is all away.
  message = owner.pack(owner.create("key"), 1)
  expect message.return_count() == 0
  expect owner.receive(forged(0, :returns([stale]))) fails :unknown_weight
}

test "a reference with weight that never left is rejected" {
  var owner = Node<Text>.new(0)
  kept = owner.create("map")
  expect owner.receive(forged(0, :reference(kept.object, kept.share))) fails :unknown_weight
}

test "a forged reference that names one object and has another's weight merges with neither" {
  var owner = Node<Text>.new(0), map = owner.create("map"), key = owner.create("key")
  lent = owner.split(edit map)
  message = forged(0, :reference(key.object, lent.share))
  _ = owner.pack(lent, 1)

  mixed = owner.receive(message) else panic("its weight is away, so it arrives")
  refused = owner.merge(edit map, mixed) else panic("it names another object")
  expect owner.merge(edit key, refused) is not none
}

test "a rejected reference isn't remembered, so an intact copy of it still arrives" {
  var owner = Node<Text>.new(0, Options { fresh_weight: 8 }), other = Node<Text>.new(1)
  ref = hand_over(owner.create("map"), edit owner, edit other)
  too_heavy = forged(0, :reference(ref.object, Share { ..ref.share, weight: 9 }))
  intact = other.pack(ref, owner.id)
  expect intact.sequence == too_heavy.sequence

  for _ in 0..2 { expect owner.receive(too_heavy) fails :unknown_weight }
  owner.release(owner.receive(intact) else panic("the intact copy arrives"))
  expect owner.next_freed()?.value == "map"
}

test "a rejected message leaves no record of its sender" {
  var owner = Node<Text>.new(0)
  kept = owner.create("map")
  never_left = Return { account: kept.share.account, amount: 1 }
  elsewhere = Return { ..never_left, account: Account { ..never_left.account, node: 2 } }
  body: Body =
    each(:reference(kept.object, kept.share), :returns([never_left]), :returns([elsewhere]))

  before = copy owner.post
  expect owner.receive(forged(0, body)) fails _
  expect owner.post == before
}

test "a message whose weight is rejected isn't acknowledged, even with a later one" {
  var owner = Node<Text>.new(0), other = Node<Text>.new(1, Options { resend_wait: 3 })
  kept = owner.create("map")
  var damaged = other.pack(other.create("a"), 0)
  damaged.body = :reference(kept.object, kept.share)
  expect owner.receive(damaged) fails :unknown_weight
  expect not owner.owes_acknowledgement()

  _ = owner.receive(other.pack(other.create("b"), 0))
  _ = other.receive(flush_one(edit owner))
  for _ in 0..3 { other.tick() }
  expect other.next_resend()?.sequence == damaged.sequence and other.next_resend() is none
}

test "what an acknowledgement says of messages that haven't been handed over is ignored" {
  var owner = Node<Text>.new(0, Options { resend_wait: 3 }), other = Node<Text>.new(1)
  everything = forged(0, :acknowledgement([Span { first: 0, count: 1 << 56, bits: ~u64(0) }]))

  // The batch has a lower number than the reference, but is handed over later.
  owner.release(hand_over(other.create("key"), edit other, edit owner))
  owner.flush()
  _ = owner.pack(owner.create("a"), 1)
  _ = owner.receive(everything)
  expect owner.unacknowledged() == 0

  later: List<Message> = [flush_one(edit owner), owner.pack(owner.create("b"), 1)]
  expect owner.unacknowledged() == 2
  for message in later { _ = other.receive(message) }
  _ = owner.receive(flush_one(edit other))
  expect owner.unacknowledged() == 0
}

// Small numbers, so that a made-up message often names an account that exists.
type Small = u32 where it < 3
data Forgery { is_reference: Bool, entries: List<(Kind, Small, Small)> }

test "no message frees an object whose owner kept its first reference" (forgeries: List<Forgery>) {
  var owner = Node<Text>.new(0, Options { fresh_weight: 2 })
  var kept = owner.create("map")
  for _ in 0..3 { _ = owner.pack(owner.split(edit kept), 1) }

  for sequence, forgery in forgeries {
    returns = forgery.entries.map(((kind, slot, extra)) => {
      account = Account { node: 0, kind, handle: Handle { slot, generation: 0 } }
      Return { account, amount: extra + 1 }
    })

    body: Body = if forgery.is_reference and returns.first() is some(one) {
      :reference(kept.object, Share { account: one.account, weight: u32(one.amount) })
    } else {
      :returns(returns)
    }

    arrived = owner.receive(forged(sequence, body)) catch _ { continue }
    if take arrived is some(ref) { owner.release(ref) }
    expect owner.get(kept.object) == "map"
  }
}

// This is why README.md asks for peers that can be trusted.
test "a forged batch can free an object that its owner reaches through another node's forwarder" {
  options = Options { fresh_weight: 2 }
  var owner = Node<Text>.new(0, options), other = Node<Text>.new(2, options)
  var first = owner.create("map")
  var light = hand_over(owner.split(edit first), edit owner, edit other)
  owner.release(first)
  in_forwarder = Return { account: light.share.account, amount: 1 }
  kept = hand_over(other.split(edit light), edit other, edit owner)
  expect kept.holder == owner.id and owner.get(kept.object) == "map"

  _ = owner.receive(forged(0, :returns([in_forwarder])))
  expect owner.get(kept.object) is none
}

expect "{ObjectId { owner: 2, handle: Handle { slot: 5, generation: 1 } }}" == "2:5.1"
expect "{ObjectId { owner: 2, handle: Handle { slot: 5, generation: 1 }, run: 7 }}" == "2:5.1@7"
expect "{Options {}}" == "Options \{ fresh_weight: 2147483648, batch_size: 64 }"
expect "{Options { run: 7 }}" == "Options \{ fresh_weight: 2147483648, batch_size: 64, run: 7 }"

expect "{Options { resend_wait: 3 }}"
  == "Options \{ fresh_weight: 2147483648, batch_size: 64, resend_wait: 3 }"

expect "{Options { resend_wait: 3, max_message_bytes: 1472 }}"
  == "Options \{ fresh_weight: 2147483648, batch_size: 64, resend_wait: 3, max_message_bytes: 1472 }"

expect "{Rejected.wrong_run}" == "the message is from another run"
expect "{Rejected.wrong_node}" == "the message is for another node"

expect "{Rejected.unknown_weight}"
  == "the message brings back weight that this node hasn't sent out"

// README.md gives these defaults.
expect Options {} == Options { fresh_weight: 1 << 31, batch_size: 64, run: 0, resend_wait: none }
expect Options {}.max_message_bytes is none
