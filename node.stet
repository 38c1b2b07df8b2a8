// One node's part in the protocol: the objects that it owns and the references that it holds. It
// does no input or output, so its caller carries the messages.
//
// refs.stet has `Ref`, and books.stet has the weight that a node has issued. The terms that the
// claims use, such as `balance` and `at_home`, are in node_specs.stet.

part books, node_specs, refs

import ./ledger { Amount, Handle, Ledger, sum_is_zero }
import ./messages { Message, Return, is_all_for, weight_in }
import ./node_options { Options }
import ./outbox { Outbox }
import ./post { Post }
import ./receipts { Sequence }
import ./shares { Account, FreshWeight, NodeId, ObjectId, RunNumber, Share }

// A node is unique because a copy of it would count the same weight a second time.
pub unique type Node<T: Owned> {
  pub readonly id: NodeId,
  options: Options,
  books: Books<T>,
  freed: Deque<Freed<T>>,
  internal readonly post: Post,
  internal readonly outbox: Outbox,
}
  claim @post.sender == @options.sender(@id) and @outbox.first_wait == @options.resend_wait
  claim @post.limit == @options.max_message_bytes

  // Nothing that it keeps to resend is over its limit.
  claim every to: NodeId {
    every sequence: Sequence {
      if @outbox.get(to, sequence) is some(kept) { kept.fits(@options.max_message_bytes) }
    }
  }

  // A message that has counted is never forgotten, so a repeat is known however late it comes.
  claim every pub method except [get] { @post.remembers(old @post) }

  // An acknowledgement that's owed stays owed until a flush, and then waits for `next_batch`.
  claim every pub method except [get, receive, flush] {
    identical(@post.to_acknowledge, old @post.to_acknowledge)
  }
  claim every pub method except [get, flush, next_batch] {
    identical(@post.acknowledgements, old @post.acknowledgements)
  }

  // An object's id is never forgotten, and each object that's freed is queued just once.
  claim every method except [get, create] { @has_same_objects(old self) }
  claim every method except [get, next_freed] { @has_same_reports(old self) }

  // Only a copy makes a forwarder, and what a forwarder holds never changes.
  claim every method except [get, split] {
    @books.forwarders.has_nothing_new(old @books.forwarders)
  }

pub fn Node.new(id: NodeId, options: Options = Options {}) -> Node<T> {
  Node {
    id,
    options,
    books: Books { objects: Ledger.new(), forwarders: Ledger.new() },
    freed: Deque(),
    post: Post.new(options.sender(id), options.batch_size, options.max_message_bytes),
    outbox: Outbox.new(options.resend_wait),
  }
}

internal fn Node.run(self) -> RunNumber { @options.run }

// Another run has nodes with the same ids, so a node's id alone doesn't settle these two.
fn Node.owns(self, object: ObjectId) -> Bool { object.owner == @id and object.run == @run() }
internal fn Node.holds(self, ref: Ref) -> Bool { ref.holder == @id and ref.object.run == @run() }

// Makes an object that this node owns, and returns a reference that has all of its weight.
pub fn Node.create(edit self, take value: T) -> Ref {
  claim identical(@post, old @post)
  claim result.holder == @id and result.weight() == @options.fresh_weight
  claim result.share.account == result.object.account()
  claim result.object.owner == @id
    and result.object.run == @run()
    and not (old self).has_made(result.object)
  claim every object: ObjectId {
    @has_made(object) == (object == result.object or (old self).has_made(object))
  }

  claim @has_handed_out(old self, account => result.share.weight_from(account))

  weight = @options.fresh_weight
  handle = @books.objects.open(value, weight)
  Ref {
    object: ObjectId { owner: @id, handle, run: @run() },
    holder: @id,
    share: Share { account: Account { node: @id, kind: :object, handle }, weight },
  }
}

// Returns the object's value, which can be changed in place. It's none if the object has been
// freed, or if it's another node's or another run's.
pub fn Node.get(self, object: ObjectId) -> edit T? {
  if @owns(object) { try @books.objects.get(object.handle) } else { none }
}

// Returns the weight of one of this node's objects that hasn't come home, or 0 if it's not here.
pub fn Node.weight_of(self, object: ObjectId) -> Int {
  claim result == if object.run == @run() { @issued(object.account()) } else { 0 }

  if @owns(object) { @books.objects.weight_of(object.handle) } else { 0 }
}

// The objects that this node owns and hasn't freed.
pub fn Node.live_objects(self) -> Size { @books.objects.size }

pub fn Node.live_forwarders(self) -> Size { @books.forwarders.size }

// Copies a reference, by giving the copy half of its weight.
pub fn Node.split(edit self, edit ref: Ref) -> Ref {
  require @holds(ref)

  // No message is sent or queued, and no object's weight changes.
  claim identical(@post, old @post) and identical(@outbox, old @outbox)
  claim identical(@books.objects, old @books.objects)
  claim result.object == old ref.object and ref.object == old ref.object
  claim result.holder == @id and ref.holder == @id
  claim result.share.account == ref.share.account

  // The two share what the one had, or else the fresh weight of a forwarder on this node.
  claim if old ref.share.weight > 1 {
    result.weight() + ref.weight() == old ref.share.weight
      and ref.share.account == old ref.share.account
  } else {
    result.weight() + ref.weight() == @options.fresh_weight
      and ref.is_forwarded()
      and ref.share.account.node == @id
  }

  claim @has_handed_out(old self, account => {
    result.share.weight_from(account)
      + ref.share.weight_from(account)
      - (old ref.share).weight_from(account)
  })

  // If the account changes, it's to a new forwarder, which holds the share that the one had.
  claim ref.share.account == old ref.share.account
    or ((old self).issued(ref.share.account) == 0 and @share_in(ref.share.account) == old ref.share)
  claim every other: Account {
    (other == ref.share.account and other != old ref.share.account)
      or @share_in(other) == (old self).share_in(other)
  }

  if ref.share.weight == 1 {
    ref.share = refreshed(edit @books.forwarders, @id, ref.share, @options.fresh_weight)
  }

  Ref { object: ref.object, holder: @id, share: ref.share.halve() }
}

// Trades a share that's too light to split for the fresh weight of a forwarder on this node.
fn refreshed(
  edit forwarders: Ledger<Share>,
  node: NodeId,
  light: Share,
  weight: FreshWeight,
) -> Share {
  // If the share already comes from a forwarder here, that one issues the weight. A new forwarder
  // each time would form a chain that grows for as long as the reference lives.
  if light.account.node == node and light.account.kind == :forwarder {
    if forwarders.try_add_weight(light.account.handle, weight - 1) {
      return Share { account: light.account, weight }
    }
  }

  handle = forwarders.open(light, weight)
  Share { account: Account { node, kind: :forwarder, handle }, weight }
}

// Merges two references to one object, by giving the first the weight of both. If they can't be
// merged, nothing changes and it returns the second. That's so if they're for different objects, if
// their weights weren't issued by the same object or forwarder, or if the total is over 2^32 - 1.
pub fn Node.merge(self, edit kept: Ref, take other: Ref) -> Ref? {
  require @holds(kept) and @holds(other)

  // The node is only read, so no message is sent or queued.
  claim if can_merge(old kept, old other) {
    result is none and kept.has_only_gained(old kept, (old other).weight())
  } else {
    identical(result, some(old other)) and identical(kept, old kept)
  }

  if other.object == kept.object and kept.share.try_add(other.share) { none } else { other }
}

// Drops a reference. If its weight belongs to another node, that waits in a batch until the batch
// is full or `flush` is called.
pub fn Node.release(edit self, take ref: Ref) {
  require @holds(ref)

  claim @post.has_no_traffic_since(old @post)
  claim @has_handed_out(old self, account => -ref.share.weight_from(account))

  @give_back(ref.share.account, ref.share.weight)
}

// Returns weight to its account. If that frees a forwarder, the share that it held is returned too.
fn Node.give_back(edit self, first_account: Account, first_amount: Amount) {
  claim @post.has_no_traffic_since(old @post)
  claim @has_handed_out(old self, other => -first_amount * Int(other == first_account))

  var account = first_account, amount = first_amount
  while account.node == @id and account.kind == :forwarder {
    decreases @books.forwarders.size
    invariant @has_handed_out(old self, other => {
      amount * Int(other == account) - first_amount * Int(other == first_account)
    })

    held = @books.forwarders.credit(account.handle, amount) else return
    account = held.account
    amount = held.weight
  }

  if account.node != @id {
    @post.queue_return(account, amount)
    return
  }

  value = @books.objects.credit(account.handle, amount) else return
  object = ObjectId { owner: @id, handle: account.handle, run: @run() }
  @freed.push_back(Freed { object, value })
}

// Gives up a reference, and returns the message that carries it and all its weight to a node.
pub fn Node.pack(edit self, take ref: Ref, to: NodeId) -> Message {
  require @holds(ref)

  claim @post.has_only_sent(old @post, result) and result.fits(@options.max_message_bytes)
  claim @unacknowledged() == (old self).unacknowledged() + Int(result.is_kept)
  claim result.is_from(@post.sender) and @outbox.has_only_gained(old @outbox, result)

  // The message has the whole reference, and none of its weight stays behind.
  claim result.from == @id and result.to == to and result.body == :reference(ref.object, ref.share)
  claim every account: Account { @balance(account) == (old self).balance(account) }
  claim every account: Account {
    if account.node == @id {
      @at_home(account) == (old self).at_home(account) - ref.share.weight_from(account)
    }
  }

  if ref.share.account.node == @id { @books.mark_away(ref.share.account, ref.share.weight) }
  message = @post.pack(to, ref.object, ref.share)
  @outbox.keep(message)
  message
}

// Why a message was refused. None happens to one that reaches the node and run that it was made
// for.
pub type Rejected = wrong_node | unknown_weight | wrong_run

Rejected is Shown {
  fn text(self) -> Text {
    match self {
      :wrong_node => "the message is for another node"
      :unknown_weight => "the message brings back weight that this node hasn't sent out"
      :wrong_run => "the message is from another run"
    }
  }
}

// Takes in a message, and returns the reference that it carried, if any. Returns may free objects,
// and may leave this node with returns of its own to send. If the sender resends, it's then owed an
// acknowledgement. A repeat does nothing more than that, and a rejected message does nothing at
// all.
pub fn Node.receive(edit self, message: Message) -> Ref? fails Rejected {
  spec is_for_here = message.run == old @options.run and message.to == old @id

  // Another run's message gets that reason, whatever else is true of it.
  claim (fails :wrong_run) == (message.run != @run())
  claim if message.run == @run() and message.to != @id { fails :wrong_node }
  claim is_for_here or identical(self, old self)

  // An accepted reference or batch is remembered, and nothing is kept of one that's rejected.
  claim if succeeds and not message.is_acknowledgement() {
    @post.has_only_received(old @post, message)
  } else {
    identical(@post, old @post)
  }

  // A repeat at most leaves an acknowledgement owed, and an acknowledgement changes only the
  // outbox.
  claim if (old @post).is_repeat(message) {
    @differs_only_in_whom_to_acknowledge(old self)
      and (message.is_kept or identical(self, old self))
  }

  claim if message.is_acknowledgement() {
    identical(@books, old @books) and identical(@freed, old @freed)
  }

  claim if (old @post).is_repeat(message) or message.is_acknowledgement() {
    succeeds == is_for_here and if succeeds { result is none }
  }

  // An acknowledgement makes it forget just the messages that are covered, and nothing else does.
  claim if succeeds and message.body is :acknowledgement(summary) {
    @outbox.has_only_lost(old @outbox, message.from, summary)
  } else {
    identical(@outbox, old @outbox)
  }

  // A sender that resends is owed an acknowledgement, even for a repeat, and no other is.
  claim every peer: NodeId {
    @post.to_acknowledge.has(peer)
      == ((old @post).to_acknowledge.has(peer)
        or (succeeds and message.is_kept and peer == message.from))
  }

  // Only a repeat is ignored.
  claim if succeeds and not (old @post).is_repeat(message) {
    (result is not none) == (message.body is :reference(_, _))
  }

  // A reference comes out as it went in.
  claim if succeeds and result is some(ref) {
    ref.holder == @id and message.body == :reference(ref.object, ref.share)
  }

  // A batch's weight is taken in the first time that it's accepted, and nothing else moves any.
  claim every account: Account {
    is_counted = succeeds
      and not (old @post).has_received(message.from, message.sequence)
      and message.body is :returns(_)
    @balance(account)
      == (old self).balance(account) - if is_counted { message.weight_from(account) } else { 0 }
  }

  claim every account: Account {
    if account.node == @id {
      @at_home(account)
        == (old self).at_home(account)
          + if succeeds and result is some(ref) { ref.share.weight_from(account) } else { 0 }
    }
  }

  claim if fails {
    @books.has_same_weights(old @books) and identical(@freed, old @freed)
  }

  // A message for this node is accepted, so long as the weight that it brings back is away.
  claim if is_for_here and message.is_well_formed() and every account: Account {
    if account.node == @id { message.weight_from(account) <= (old self).away(account) }
  } {
    succeeds
  }

  if message.run != @run() { fail :wrong_run }
  if message.to != @id { fail :wrong_node }

  // The sender may have resent it because the last acknowledgement was lost.
  if @post.is_repeat(message) {
    @post.owe_acknowledgement(message)
    return none
  }

  match message.body {
    :acknowledgement(summary) => {
      @outbox.forget(message.from, summary)
      none
    }
    :reference(object, share) => {
      is_ours = share.account.node == @id
      if is_ours and not @books.try_mark_back(share.account, share.weight) { fail :unknown_weight }
      @post.mark_received(message)
      Ref { object, holder: @id, share }
    }
    :returns(batch) => {
      if batch.any(one => one.account.node != @id) { fail :wrong_node }
      if not @books.try_mark_all_back(batch) { fail :unknown_weight }
      @post.mark_received(message)
      for at, one in batch {
        invariant every account: Account {
          if account.node == @id {
            @at_home(account)
              == (old self).at_home(account)
                + weight_in(batch, account)
                - weight_in(batch[..at], account)
          }
        }

        invariant every account: Account {
          @balance(account) == (old self).balance(account) - weight_in(batch[..at], account)
        }

        @give_back(one.account, one.amount)
      }

      none
    }
  }
}

// Closes the batches that aren't full yet, and makes one acknowledgement for each node that's owed
// any, so that `next_batch` hands them over. If one would be over the limit, it makes several.
pub fn Node.flush(edit self) {
  claim @post.has_made_acknowledgements(old @post)
  claim @post.has_no_traffic_since(old @post)
  claim every account: Account {
    @balance(account) == (old self).balance(account) and @post.unflushed(account) == 0
  }

  @post.flush()
}

// The number of returns that are waiting for a full batch or a flush.
pub fn Node.waiting_returns(self) -> Size { @post.waiting }

// Whether the next flush will make an acknowledgement.
pub fn Node.owes_acknowledgement(self) -> Bool { not @post.to_acknowledge.is_empty() }

// Hands over the next acknowledgement or batch of returns, for the caller to deliver to
// `message.to`.
pub fn Node.next_batch(edit self) -> Message? {
  claim if result is some(message) {
    message.from == @id and message.run == @run() and message.fits(@options.max_message_bytes)
  } else {
    identical(self, old self)
  }

  claim if result is some(batch) and not batch.is_acknowledgement() {
    batch.is_batch() and batch.is_from(@post.sender) and @post.has_only_sent(old @post, batch)
  } else {
    @post.has_no_traffic_since(old @post)
  }

  // Nothing is acknowledged that hasn't been accepted.
  claim every sequence: Sequence {
    if result is some(one) and one.acknowledges(sequence) { @post.has_received(one.to, sequence) }
  }

  claim @unacknowledged() == (old self).unacknowledged() + Int(result?.is_kept == true)
  claim if result is some(message) { @outbox.has_only_gained(old @outbox, message) }

  // No acknowledgement or closed batch is held back, and no acknowledgement is dropped.
  claim if (old @post).acknowledgements.is_empty() {
    @post.acknowledgements.is_empty()
  } else {
    result is some(first)
      and (old @post).acknowledgements.items() == [first] + @post.acknowledgements.items()
  }

  claim if result is none {
    every account: Account { @post.owed(account) == @post.unflushed(account) }
  }

  claim every account: Account {
    @balance(account)
      == (old self).balance(account)
        + if result is some(batch) { batch.weight_from(account) } else { 0 }
  }

  if @post.next_acknowledgement() is some(acknowledgement) { return acknowledgement }

  batch = try @post.next_batch()
  @outbox.keep(batch)
  batch
}

// Tells the node that a tick has passed, after which `next_resend` may have messages.
pub fn Node.tick(edit self) { @advance_to(@outbox.now + 1) }

// Does what any number of ticks would, so that a cluster needn't visit each node on each tick.
internal fn Node.advance_to(edit self, now: Size) { @outbox.advance_to(now) }

// Hands over the next unacknowledged message whose wait is up, for the caller to deliver again. Its
// next wait runs from now.
pub fn Node.next_resend(edit self) -> Message? {
  claim if result is some(message) { message.fits(@options.max_message_bytes) }

  @outbox.next_resend()
}

// The number of messages that have been handed over, and are kept until they're acknowledged.
pub fn Node.unacknowledged(self) -> Size { @outbox.size }

// The number of those that are for one node.
pub fn Node.unacknowledged_by(self, peer: NodeId) -> Size { @outbox.size_for(peer) }

// An object whose weight has all come home.
pub data Freed<T: Owned> { object: ObjectId, value: T }

// Hands over the next object that has been freed, oldest first. If its value holds references,
// release them now.
pub fn Node.next_freed(edit self) -> Freed<T>? {
  claim (result is none) == (old @freed).is_empty()
  claim every object: ObjectId {
    @times_reported(object) == (old self).times_reported(object) + Int(result?.object == object)
  }

  @freed.pop_front()
}
