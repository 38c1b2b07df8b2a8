// The rules that are about all the nodes at once. This file is only here for its proofs, and the
// package's users can't import it.
//
// A System is any number of real nodes in one run, with all that they have handed out. Its methods
// make each call that a user can, and choose nothing, so its claims hold after any calls in any
// order.

import ./cluster { Cluster }
import ./messages { Message, MessageId }
import ./node { Node, Ref, Rejected, only_forwarders_forward }
import ./node_options { Options }
import ./receipts { Sequence }
import ./shares { Account, NodeId, ObjectId, RunNumber, Share }

// The object that an account's weight stands for, and when the account was opened. An object's own
// account counts as older than any forwarder.
spec data Origin { object: ObjectId, opened: Int }

// The origin of each forwarder that there has been in a run, and how many there have been.
spec data Origins {
  run: RunNumber,
  forwarders: SpecMap<Account, Origin> = SpecMap<Account, Origin>(),
  count: Int = 0,
}

spec fn Origins.of(self, account: Account) -> Origin {
  if account.kind == :forwarder and @forwarders.get(account) is some(origin) { return origin }
  Origin { object: ObjectId { owner: account.node, handle: account.handle, run: @run }, opened: 0 }
}

spec fn Origins.with_forwarder(self, forwarder: Account, object: ObjectId) -> Origins {
  origin = Origin { object, opened: @count + 1 }
  Origins { ..self, forwarders: @forwarders.with_entry(forwarder, origin), count: @count + 1 }
}

pub unique type System {
  run: RunNumber,
  nodes: List<Node<Int>> = [],
  held: List<Ref> = [],

  // Every message that was ever sent is in one of these, and any of them can be delivered. A lost
  // reference or batch stays in transit until a copy of it arrives.
  in_transit: List<Message> = [],
  delivered: List<Message> = [],
  acknowledgements: List<Message> = [],

  // The objects that `create` has made, and those that `next_freed` has handed over.
  created: List<ObjectId> = [],
  reported: List<ObjectId> = [],
  origins: ProofOnly<Origins>,
}
  claim every id, node in @nodes { node.id == id and node.run() == @run }
  claim @origins.run == @run
  claim every ref in @held { ref.holder < @nodes.size }

  // An object's or a forwarder's weight equals the shares of it that are held, waiting or in
  // transit.
  claim every account: Account {
    issued(@nodes, account)
      == in_references(@held, account)
        + @nodes.sum(node => node.forwarded(account) + node.post.owed(account))
        + in_messages(@in_transit, account)
  }

  // A node knows just how much of its weight is in its own references, and so how much is away.
  claim every account: Account {
    if account.node < @nodes.size {
      @nodes[account.node].at_home(account) == in_own_references(@held, account)
    }
  }
  claim every message in @in_transit { message.run == @run and message.is_well_formed() }

  // A reference's weight stands for the object that it names. A forwarder's stands for the same
  // object as the share that it holds, which is from an older account, so no chain is a cycle.
  claim every ref in @held { @origins.of(ref.share.account).object == ref.object }
  claim every message in @in_transit {
    if message.body is :reference(object, share) { @origins.of(share.account).object == object }
  }
  claim every forwarder: Account {
    if share_in(@nodes, forwarder) is some(share) {
      @origins.of(share.account).object == @origins.of(forwarder).object
        and @origins.of(share.account).opened < @origins.of(forwarder).opened
    }
  }
  claim @origins.count >= 0
    and every account: Account { 0 <= @origins.of(account).opened <= @origins.count }

  // The nodes know just the objects that were made, and which of those they have reported.
  claim every object: ObjectId {
    @created.has(object) == (object.owner < @nodes.size and @nodes[object.owner].has_made(object))
  }
  claim every object: ObjectId { @reported.count_of(object) == times_reported(@nodes, object) }
  claim every node in @nodes {
    every object: ObjectId { object.owner == node.id or node.times_queued(object) == 0 }
  }

  // A message that was sent is either in transit or received, so it's never taken for a repeat of
  // another, and its own repeats are always known.
  claim every id: MessageId {
    @in_transit.count(message => message.id() == id) + Int(is_received(@nodes, id))
      == times_sent(@nodes, id)
  }
  claim every message in @delivered {
    not message.is_acknowledgement() and is_received(@nodes, message.id())
  }

  // An acknowledgement only covers messages that its sender has accepted.
  claim every one in @acknowledgements {
    one.is_acknowledgement() and every sequence: Sequence {
      if one.acknowledges(sequence) {
        is_received(@nodes, MessageId { from: one.to, to: one.from, sequence })
      }
    }
  }

  // A node that resends never forgets a message that its receiver hasn't accepted.
  claim every message in @in_transit {
    message.from < @nodes.size
      and if resends(@nodes[message.from]) { kept(@nodes, message.id()) == message }
  }

  // It keeps only messages that it has sent.
  claim every id: MessageId {
    if kept(@nodes, id) is some(message) { @in_transit.has(message) or @delivered.has(message) }
  }

spec fn issued(nodes: [Node<Int>], account: Account) -> Int {
  if account.node < nodes.size { nodes[account.node].issued(account) } else { 0 }
}

spec fn share_in(nodes: [Node<Int>], forwarder: Account) -> Share? {
  if forwarder.node < nodes.size { nodes[forwarder.node].share_in(forwarder) } else { none }
}

spec fn in_references(refs: [Ref], account: Account) -> Int {
  refs.sum(ref => ref.share.weight_from(account))
}

spec fn in_own_references(refs: [Ref], account: Account) -> Int {
  refs.sum(ref => if ref.holder == account.node { ref.share.weight_from(account) } else { 0 })
}

spec fn in_messages(sent: [Message], account: Account) -> Int {
  sent.sum(message => message.weight_from(account))
}

spec fn is_received(nodes: [Node<Int>], id: MessageId) -> Bool {
  id.to < nodes.size and nodes[id.to].post.has_received(id.from, id.sequence)
}

spec fn times_sent(nodes: [Node<Int>], id: MessageId) -> Int {
  if id.from < nodes.size { nodes[id.from].post.times_sent(id) } else { 0 }
}

spec fn resends(node: Node<Int>) -> Bool { node.outbox.first_wait is not none }

spec fn kept(nodes: [Node<Int>], id: MessageId) -> Message? {
  if id.from < nodes.size { nodes[id.from].outbox.get(id.to, id.sequence) } else { none }
}

spec fn times_reported(nodes: [Node<Int>], object: ObjectId) -> Int {
  if object.owner < nodes.size { nodes[object.owner].times_reported(object) } else { 0 }
}

pub fn System.new(run: RunNumber) -> System { System { run, origins: proof_only(Origins { run }) } }

// A node can join at any time, with options of its own apart from the run.
pub fn System.add_node(edit self, options: Options) {
  @nodes.push(Node<Int>.new(u32(@nodes.size), Options { ..options, run: @run }))
}

pub fn System.create(edit self, on: NodeId, value: Int) {
  // No earlier object had its id, even one that has been freed.
  claim not (old @created).has(@created[@created.size - 1])

  ref = @nodes[on].create(value)
  @created.push(ref.object)
  @held.push(ref)
}

pub fn System.change_value(edit self, on: NodeId, object: ObjectId, value: Int) {
  if edit @nodes[on].get(object) is some(stored) { stored = value }
}

pub fn System.split(edit self, at: Size) {
  proof every_share_is_issued(self)

  var ref = @held.remove(at)
  holder = ref.holder
  spec account = ref.share.account
  @held.push(@nodes[holder].split(edit ref))
  @origins = proof_only(
    if ref.share.account == account {
      @origins
    } else {
      @origins.with_forwarder(ref.share.account, ref.object)
    }
  )
  @held.push(ref)
}

// Tries to merge any two references. `other_at` is a position among those that aren't the first.
pub fn System.merge(edit self, kept_at: Size, other_at: Size) {
  var kept = @held.remove(kept_at)
  other = @held.remove(other_at)
  holder = kept.holder
  if @nodes[holder].merge(edit kept, other) is some(refused) { @held.push(refused) }
  @held.push(kept)
}

pub fn System.release(edit self, at: Size) {
  ref = @held.remove(at)
  holder = ref.holder
  @nodes[holder].release(ref)
}

pub fn System.pack(edit self, at: Size, to: NodeId) {
  ref = @held.remove(at)
  holder = ref.holder
  @in_transit.push(@nodes[holder].pack(ref, to))
}

pub fn System.flush(edit self, on: NodeId) { @nodes[on].flush() }

// Takes a node's next batch or acknowledgement. Returns whether it had one.
pub fn System.send_batch(edit self, from: NodeId) -> Bool {
  claim @nodes.size == old @nodes.size
  claim every account: Account {
    unflushed = @nodes[from].post.unflushed(account)
    unflushed == (old @nodes)[from].post.unflushed(account)
      and (result or @nodes[from].post.owed(account) == unflushed)
  }

  message = @nodes[from].next_batch() else return false
  if message.is_acknowledgement() {
    @acknowledgements.push(message)
  } else {
    @in_transit.push(message)
  }

  true
}

// Flushes a node, and takes its batches until it has no more, as README.md tells a user to.
pub fn System.send_all_returns(edit self, from: NodeId) {
  claim has_sent_all_returns(@nodes[from])

  @flush(from)
  while @send_batch(from) {
    invariant from < @nodes.size
    invariant every account: Account { @nodes[from].post.unflushed(account) == 0 }
  }
}

spec fn has_sent_all_returns(node: Node<Int>) -> Bool {
  every account: Account { node.post.owed(account) == 0 }
}

// Delivers a message for the first time, perhaps to the wrong node. Returns whether it's accepted.
pub fn System.deliver(edit self, at: Size, to: NodeId) -> Bool {
  // The node that it's for always accepts it, and no other does.
  claim result == (to == (old @in_transit)[at].to)

  message = @in_transit[at]

  // All the weight that isn't on its own node is away, and this message has only part of that.
  prove every account: Account {
    if account.node == to and to < @nodes.size {
      message.weight_from(account) <= @nodes[to].away(account)
    }
  } by {
    prove in_own_references(@held, account) <= in_references(@held, account)
    prove @nodes[to].forwarded(account)
      <= @nodes.sum(node => node.forwarded(account) + node.post.owed(account))
  }

  // An id is sent at most once, and this message is that one, so it isn't taken for a repeat.
  prove @in_transit.count(other => other.id() == message.id()) >= 1
  prove not is_received(@nodes, message.id())

  arrived = @nodes[to].receive(message) catch _ { return false }
  if take arrived is some(ref) { @held.push(ref) }
  @delivered.push(@in_transit.remove(at))
  true
}

pub fn System.repeat(edit self, at: Size, to: NodeId) {
  // Delivering a message again, to any node and at any time, changes nothing, except that a sender
  // that resends is owed an acknowledgement.
  claim (old @delivered)[at].is_kept or identical(self, old self)
  claim identical(self, System { ..old self, nodes: @nodes }) and @nodes.size == old @nodes.size
  claim every id, node in @nodes { node.differs_only_in_whom_to_acknowledge((old @nodes)[id]) }

  message = @delivered[at]
  prove is_received(@nodes, message.id())

  arrived = @nodes[to].receive(message) catch _ { return }
  if take arrived is some(ref) { @held.push(ref) }
}

// Delivers an acknowledgement, however late, and however often it has been delivered before.
pub fn System.deliver_acknowledgement(edit self, at: Size, to: NodeId) {
  arrived = @nodes[to].receive(@acknowledgements[at]) catch _ { return }
  if take arrived is some(ref) { @held.push(ref) }
}

pub fn System.tick(edit self, on: NodeId) { @nodes[on].tick() }

pub fn System.resend(edit self, from: NodeId) -> Message? {
  // A resend is a message that was sent before, so `deliver` or `repeat` is what delivers it.
  claim if result is some(message) { @in_transit.has(message) or @delivered.has(message) }

  resent = @nodes[from].next_resend()
  prove if resent is some(message) {
    kept(@nodes, MessageId { from, to: message.to, sequence: message.sequence }) == message
  }

  resent
}

// Ticks a node for eight times its wait, and then takes its resends until it has no more.
pub fn System.wait_and_resend(edit self, from: NodeId) -> List<Message> {
  // It never gives up: those include every message of its own that hasn't been accepted.
  claim every message in @in_transit {
    if message.from == from and resends(@nodes[from]) { result.has(message) }
  }

  resends_after_longest_wait(edit @nodes[from])
}

// Delivers any message at all from a run with another number.
pub fn System.deliver_stray(edit self, message: Message, to: NodeId) {
  require message.run != @run

  claim identical(self, old self)

  arrived = @nodes[to].receive(message) catch _ { return }
  if take arrived is some(ref) { @held.push(ref) }
}

pub fn System.take_freed(edit self, on: NodeId) {
  if @nodes[on].next_freed() is some(freed) { @reported.push(freed.object) }
}

fn resends_after_longest_wait(edit node: Node<Int>) -> List<Message> {
  claim node.differs_only_in_outbox(old node) and node.outbox.has_same_messages(old node.outbox)
  claim every to: NodeId {
    every sequence: Sequence {
      if node.outbox.get(to, sequence) is some(message) { result.has(message) }
    }
  }

  wait = node.outbox.first_wait else return []
  for ticks in 0..8 * Int(wait) {
    invariant node.differs_only_in_outbox(old node)
      and node.outbox.is_later_by(old node.outbox, ticks)

    node.tick()
  }

  var resent = List<Message>()
  while node.next_resend() is some(message) {
    invariant every to: NodeId {
      every sequence: Sequence {
        if node.outbox.get(to, sequence) is some(one) {
          resent.has(one) or node.outbox.is_due_by(to, sequence, node.outbox.now)
        }
      }
    }

    resent.push(message)
  }

  resent
}

// Whether a node holds a reference to the object, or one is on its way.
spec fn System.can_reach(self, object: ObjectId) -> Bool {
  (any ref in @held { ref.object == object })
    or any message in @in_transit { message.body is :reference(named, _) and named == object }
}

spec fn System.is_alive(self, object: ObjectId) -> Bool {
  object.owner < @nodes.size and @nodes[object.owner].get(object) is not none
}

// An object is never freed while it can be reached, through however many forwarders.
pub proof fn what_can_be_reached_is_alive(system: System, object: ObjectId) {
  claim if system.can_reach(object) { system.is_alive(object) }

  every_share_is_issued(system)
  prove every account: Account {
    if issued(system.nodes, account) > 0 { system.is_alive(system.origins.of(account).object) }
  } by {
    weight_keeps_its_object_alive(system, account)
  }
}

// Whether every message has arrived, and no return is waiting.
spec fn System.is_quiet(self) -> Bool {
  @in_transit.is_empty() and every node in @nodes { has_sent_all_returns(node) }
}

// Once an object's references have all been dropped and the messages have arrived, it has been
// freed, and so have its forwarders.
pub proof fn what_cannot_be_reached_is_freed(system: System, object: ObjectId) {
  require system.is_quiet() and not system.can_reach(object)

  claim not system.is_alive(object)
  claim every account: Account {
    if system.origins.of(account).object == object { issued(system.nodes, account) == 0 }
  }

  weight_has_come_home(system, object, 0)
}

// Once nodes that resend have nothing unacknowledged, every message has arrived.
pub proof fn what_is_acknowledged_has_arrived(system: System) {
  require every node in system.nodes { resends(node) and node.unacknowledged() == 0 }

  claim system.in_transit.is_empty()
}

// An object is reported, or queued to be, exactly once if it has been freed, and otherwise never.
pub proof fn what_is_freed_is_reported_once(system: System, object: ObjectId) {
  spec queued = system.nodes.get(object.owner)?.times_queued(object) else 0

  claim system.reported.count_of(object) + queued
    == Int(system.created.has(object) and not system.is_alive(object))
}

// The newest account has only references to wait for, and each older one has newer forwarders too.
proof fn weight_has_come_home(system: System, object: ObjectId, oldest: Int) {
  require system.is_quiet() and not system.can_reach(object)
  decreases system.origins.count + 1 - oldest

  claim every account: Account {
    origin = system.origins.of(account)
    if origin.object == object and origin.opened >= oldest { issued(system.nodes, account) == 0 }
  } by {
    prove in_references(system.held, account) == 0
    prove every node in system.nodes { node.forwarded(account) == 0 } by {
      only_forwarders_forward(node, account)
    }
  }

  if oldest <= system.origins.count { weight_has_come_home(system, object, oldest + 1) }
}

proof fn weight_keeps_its_object_alive(system: System, account: Account) {
  require issued(system.nodes, account) > 0
  decreases system.origins.of(account).opened

  claim system.is_alive(system.origins.of(account).object)

  every_share_is_issued(system)
  if share_in(system.nodes, account) is some(share) {
    weight_keeps_its_object_alive(system, share.account)
  }
}

// No share outlives the object or the forwarder that issued it.
proof fn every_share_is_issued(system: System) {
  claim every ref in system.held { issued(system.nodes, ref.share.account) > 0 }
  claim every message in system.in_transit {
    if message.body is :reference(_, share) { issued(system.nodes, share.account) > 0 }
  }

  claim every forwarder: Account {
    if share_in(system.nodes, forwarder) is some(share) { issued(system.nodes, share.account) > 0 }
  }
}

// The next three take any two nodes, whatever their ids and whatever they have done so far.

// A reference is refused as another run's just if it is, and then it changes nothing.
pub fn pass_reference(edit sender: Node<Int>, edit receiver: Node<Int>, take ref: Ref, to: NodeId)
    fails Rejected {
  claim (fails :wrong_run) == (sender.run() != receiver.run())
  claim if sender.run() != receiver.run() { identical(receiver, old receiver) }

  _ = receiver.receive(sender.pack(ref, to))
}

// The same goes for a batch or an acknowledgement. Returns whether there was one.
pub fn pass_batch(edit sender: Node<Int>, edit receiver: Node<Int>) -> Bool fails Rejected {
  claim if sender.run() == receiver.run() {
    never fails :wrong_run
  } else {
    identical(receiver, old receiver) and if succeeds { not result } else { fails :wrong_run }
  }

  batch = sender.next_batch() else return false
  _ = receiver.receive(batch)
  true
}

// An object's id is never that of an object in another run, and has no value or weight there.
pub fn create_elsewhere(edit owner: Node<Int>, other: Node<Int>, value: Int) -> ObjectId {
  claim if owner.run() != other.run() {
    not other.has_made(result) and other.get(result) is none and other.weight_of(result) == 0
  }

  owner.create(value).object
}

// A new copy always merges back. Unless it needed a forwarder, the reference is then as it was.
pub fn split_and_merge(edit node: Node<Int>, edit ref: Ref) -> Bool {
  claim result
  claim old ref.share.weight == 1 or identical(ref, old ref)

  second = node.split(edit ref)
  node.merge(edit ref, second) is none
}

// A generic function is only proved for the types that it's called with.
pub fn split_in_cluster(edit cluster: Cluster<Int>, edit ref: Ref) -> Ref {
  cluster.split(edit ref)
}

pub fn merge_in_cluster(edit cluster: Cluster<Int>, edit kept: Ref, take other: Ref) -> Ref? {
  cluster.merge(edit kept, other)
}
