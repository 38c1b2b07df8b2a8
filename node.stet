// One node's part in the protocol: the objects that it owns and the references that it holds. It
// does no input or output, so its caller carries the messages.

import ./batches { BatchSize }
import ./ledger { Amount, Handle, Ledger, sum_is_zero }
import ./messages { Message, MessageLimit, Return, Sender, is_all_for, weight_in }
import ./outbox { Outbox, ResendWait }
import ./post { Post }
import ./receipts { Sequence }
import ./shares { Account, FreshWeight, NodeId, ObjectId, RunNumber, Share }

pub data Options {
  // The weight of a new object or forwarder. The default can be halved 31 times.
  fresh_weight: FreshWeight = 1 << 31,

  // The most returns in one message. With 1, each return goes at once in a message of its own. A
  // batch goes with fewer if another could take it over `max_message_bytes`.
  batch_size: BatchSize = 64,

  // Nodes that work together have the same number, and refuse what comes from a run with another.
  run: RunNumber = 0,

  // With a wait, a node keeps each message until it's acknowledged, and first resends it after this
  // many ticks. With none, it never resends.
  resend_wait: ResendWait? = none,

  // With a limit, a node makes no message that's larger, though it accepts larger ones from others.
  max_message_bytes: MessageLimit? = none,
}

// The run is left out if it's 0, as it is in an ObjectId, and so is a wait or a limit that's none.
Options is Shown {
  fn text(self) -> Text {
    run = if @run == 0 { "" } else { ", run: {@run}" }
    wait = if @resend_wait is some(ticks) { ", resend_wait: {ticks}" } else { "" }
    limit = if @max_message_bytes is some(most) { ", max_message_bytes: {most}" } else { "" }
    "Options \{ fresh_weight: {@fresh_weight}, batch_size: {@batch_size}{run}{wait}{limit} }"
  }
}

fn Options.sender(self, node: NodeId) -> Sender {
  Sender { node, run: @run, resends: @resend_wait is not none }
}

// A reference to an object. It's unique, so the compiler refuses to copy one without splitting its
// weight, or to use one that has been given up. One that's forgotten keeps its object alive.
pub unique type Ref {
  pub readonly object: ObjectId,
  pub readonly holder: NodeId,
  internal readonly share: Share,
}

pub fn Ref.weight(self) -> Int { @share.weight }

// Whether the weight is a forwarder's, and not the object's own.
pub fn Ref.is_forwarded(self) -> Bool { @share.account.kind == :forwarder }

// Whether one reference could stand for both of these, and still be sent.
internal spec fn can_merge(first: Ref, second: Ref) -> Bool {
  first.object == second.object
    and first.holder == second.holder
    and first.share.account == second.share.account
    and first.weight() + second.weight() < 1 << 32
}

// Whether this reference is as it was before, but for this much more weight.
internal spec fn Ref.has_only_gained(self, before: Ref, weight: Int) -> Bool {
  @object == before.object
    and @holder == before.holder
    and @share.account == before.share.account
    and @weight() == before.weight() + weight
}

// An object whose weight has all come home.
pub data Freed<T: Owned> { object: ObjectId, value: T }

// Why a message was refused. None happens to one that reaches the node and run that it was made
// for.
pub type Rejected = wrong_node | unknown_weight | wrong_run

Rejected is Shown {
  fn text(self) -> Text {
    match self {
      :wrong_node => "the message is for another node"
      :unknown_weight => "the message brings back weight that this node hasn't sent out"
      :wrong_run => "the message is from another run"
    }
  }
}

// The weight that a node has issued. Each forwarder holds a share that was too light to split.
type Books<T: Owned> { objects: Ledger<T>, forwarders: Ledger<Share> }

spec fn Books.weight_of(self, account: Account) -> Int {
  match account.kind {
    :object => @objects.weight_of(account.handle)
    :forwarder => @forwarders.weight_of(account.handle)
  }
}

spec fn Books.away(self, account: Account) -> Int {
  match account.kind {
    :object => @objects.weight_away(account.handle)
    :forwarder => @forwarders.weight_away(account.handle)
  }
}

spec fn held_in(forwarders: Ledger<Share>, account: Account) -> Int {
  claim result >= 0

  forwarders.sum(share => share.weight_from(account))
}

// Whether the two differ at most in how much weight is away.
spec fn Books.has_same_weights(self, before: Books<T>) -> Bool {
  @objects.has_same_values(before.objects)
    and @forwarders.has_same_values(before.forwarders)
    and every account: Account {
      held_in(@forwarders, account) == held_in(before.forwarders, account)
    }
}

fn Books.mark_away(edit self, account: Account, amount: Amount) {
  claim @has_same_weights(old self)
  claim every other: Account {
    if other.node == account.node {
      @away(other) == (old self).away(other) + if other == account { amount } else { 0 }
    }
  }

  match account.kind {
    :object => @objects.mark_away(account.handle, amount)
    :forwarder => @forwarders.mark_away(account.handle, amount)
  }
}

fn Books.try_mark_back(edit self, account: Account, amount: Amount) -> Bool {
  claim @has_same_weights(old self)
  claim result == (amount <= (old self).away(account))
  claim every other: Account {
    if other.node == account.node {
      @away(other) == (old self).away(other) - if result and other == account { amount } else { 0 }
    }
  }

  match account.kind {
    :object => @objects.try_mark_back(account.handle, amount)
    :forwarder => @forwarders.try_mark_back(account.handle, amount)
  }
}

// Marks all of a batch's weight as back, or else none of it.
fn Books.try_mark_all_back(edit self, batch: [Return]) -> Bool {
  claim @has_same_weights(old self)
  claim every account: Account {
    if is_all_for(batch, account.node) {
      @away(account)
        == (old self).away(account) - if result { weight_in(batch, account) } else { 0 }
    }
  }

  // It's only refused if it has more of some account's weight than is away.
  claim result or any one in batch {
    not is_all_for(batch, one.account.node)
      or weight_in(batch, one.account) > (old self).away(one.account)
  }

  for at, one in batch {
    invariant every account: Account {
      if is_all_for(batch, account.node) {
        @away(account) == (old self).away(account) - weight_in(batch[..at], account)
      }
    }

    if not @try_mark_back(one.account, one.amount) {
      for undone, earlier in batch[..at] {
        invariant every account: Account {
          if is_all_for(batch, account.node) {
            @away(account)
              == (old self).away(account)
                - weight_in(batch[..at], account)
                + weight_in(batch[..undone], account)
          }
        }

        @mark_away(earlier.account, earlier.amount)
      }

      return false
    }
  }

  true
}

// A node is unique because a copy of it would count the same weight a second time.
pub unique type Node<T: Owned> {
  pub readonly id: NodeId,
  options: Options,
  books: Books<T>,
  freed: Deque<Freed<T>>,
  internal readonly post: Post,
  internal readonly outbox: Outbox,
}
  claim @post.sender == @options.sender(@id) and @outbox.first_wait == @options.resend_wait
  claim @post.limit == @options.max_message_bytes

  // Nothing that it keeps to resend is over its limit.
  claim every to: NodeId {
    every sequence: Sequence {
      if @outbox.get(to, sequence) is some(kept) { kept.fits(@options.max_message_bytes) }
    }
  }

  // A message that has counted is never forgotten, so a repeat is known however late it comes.
  claim every pub method except [get] { @post.remembers(old @post) }

  // An acknowledgement that's owed stays owed until a flush, and then waits for `next_batch`.
  claim every pub method except [get, receive, flush] {
    identical(@post.to_acknowledge, old @post.to_acknowledge)
  }
  claim every pub method except [get, flush, next_batch] {
    identical(@post.acknowledgements, old @post.acknowledgements)
  }

  // An object's id is never forgotten, and each object that's freed is queued just once.
  claim every method except [get, create] { @has_same_objects(old self) }
  claim every method except [get, next_freed] { @has_same_reports(old self) }

  // Only a copy makes a forwarder, and what a forwarder holds never changes.
  claim every method except [get, split] {
    @books.forwarders.has_nothing_new(old @books.forwarders)
  }

internal fn Node.run(self) -> RunNumber { @options.run }

// Another run has nodes with the same ids, so a node's id alone doesn't settle these two.
fn Node.owns(self, object: ObjectId) -> Bool { object.owner == @id and object.run == @run() }
internal fn Node.holds(self, ref: Ref) -> Bool { ref.holder == @id and ref.object.run == @run() }

// The weight that this node has issued from an account, and that hasn't come home.
internal spec fn Node.issued(self, account: Account) -> Int {
  if account.node == @id { @books.weight_of(account) } else { 0 }
}

// How much of an account's weight this node's forwarders hold.
internal spec fn Node.forwarded(self, account: Account) -> Int {
  held_in(@books.forwarders, account)
}

// The share that a forwarder holds, if it's one of this node's and hasn't been freed.
internal spec fn Node.share_in(self, forwarder: Account) -> Share? {
  claim (result is not none) == (forwarder.kind == :forwarder and @issued(forwarder) > 0)
  claim if result is some(share) { share.weight <= @forwarded(share.account) }

  if forwarder.node == @id and forwarder.kind == :forwarder {
    @books.forwarders.get(forwarder.handle)
  } else {
    none
  }
}

// The part of the weight issued here that has left this node.
internal spec fn Node.away(self, account: Account) -> Int {
  if account.node == @id { @books.away(account) } else { 0 }
}

// The part of it that the books take to be in this node's own references.
internal spec fn Node.at_home(self, account: Account) -> Int {
  if account.node == @id { @issued(account) - @away(account) - @forwarded(account) } else { 0 }
}

// What this node has issued from an account, less what its forwarders and batches have of it. Each
// call changes this by just the weight that it hands out or takes in.
internal spec fn Node.balance(self, account: Account) -> Int {
  @issued(account) - @forwarded(account) - @post.owed(account)
}

// Whether this node has ever made an object with this id.
internal spec fn Node.has_made(self, object: ObjectId) -> Bool {
  @weight_of(object) > 0 or @has_freed(object)
}

internal spec fn Node.has_freed(self, object: ObjectId) -> Bool {
  @owns(object) and @books.objects.has_left(object.handle)
}

// How many times an object is in the queue that `next_freed` takes from.
internal spec fn Node.times_queued(self, object: ObjectId) -> Int {
  @freed.items().count(freed => freed.object == object)
}

// How many times `next_freed` has handed an object over.
internal spec fn Node.times_reported(self, object: ObjectId) -> Int {
  Int(@has_freed(object)) - @times_queued(object)
}

spec fn Node.has_same_objects(self, before: Node<T>) -> Bool {
  every object: ObjectId { @has_made(object) == before.has_made(object) }
}

spec fn Node.has_same_reports(self, before: Node<T>) -> Bool {
  every object: ObjectId { @times_reported(object) == before.times_reported(object) }
}

internal spec fn Node.differs_only_in_whom_to_acknowledge(self, before: Node<T>) -> Bool {
  @id == before.id
    and @options == before.options
    and identical(@books, before.books)
    and identical(@freed, before.freed)
    and identical(@outbox, before.outbox)
    and @post.differs_only_in_whom_to_acknowledge(before.post)
}

internal spec fn Node.differs_only_in_outbox(self, before: Node<T>) -> Bool {
  @id == before.id
    and @options == before.options
    and identical(@books, before.books)
    and identical(@freed, before.freed)
    and identical(@post, before.post)
}

// A node forwards none of an account's weight unless one of its forwarders holds a share of it.
internal proof fn only_forwarders_forward<T: Owned>(node: Node<T>, account: Account) {
  require every forwarder: Account { node.share_in(forwarder)?.account != account }

  claim node.forwarded(account) == 0

  prove every handle: Handle {
    node.share_in(Account { node: node.id, kind: :forwarder, handle })
      == node.books.forwarders.get(handle)
  }

  sum_is_zero(node.books.forwarders, share => share.weight_from(account))
}

// Whether this much more of each account's weight is in this node's references, and the books say
// so. It's negative for weight that has been dropped.
spec fn Node.has_handed_out(self, before: Node<T>, weight_from: fn(Account) -> Int) -> Bool {
  every account: Account {
    @balance(account) == before.balance(account) + weight_from(account)
      and if account.node == @id {
        @at_home(account) == before.at_home(account) + weight_from(account)
      }
  }
}

pub fn Node.new(id: NodeId, options: Options = Options {}) -> Node<T> {
  Node {
    id,
    options,
    books: Books { objects: Ledger.new(), forwarders: Ledger.new() },
    freed: Deque(),
    post: Post.new(options.sender(id), options.batch_size, options.max_message_bytes),
    outbox: Outbox.new(options.resend_wait),
  }
}

// Makes an object that this node owns, and returns a reference that has all of its weight.
pub fn Node.create(edit self, take value: T) -> Ref {
  claim identical(@post, old @post)
  claim result.holder == @id and result.weight() == @options.fresh_weight
  claim result.share.account == result.object.account()
  claim result.object.owner == @id
    and result.object.run == @run()
    and not (old self).has_made(result.object)
  claim every object: ObjectId {
    @has_made(object) == (object == result.object or (old self).has_made(object))
  }

  claim @has_handed_out(old self, account => result.share.weight_from(account))

  weight = @options.fresh_weight
  handle = @books.objects.open(value, weight)
  Ref {
    object: ObjectId { owner: @id, handle, run: @run() },
    holder: @id,
    share: Share { account: Account { node: @id, kind: :object, handle }, weight },
  }
}

// Returns the object's value, which can be changed in place. It's none if the object has been
// freed, or if it's another node's or another run's.
pub fn Node.get(self, object: ObjectId) -> edit T? {
  if @owns(object) { try @books.objects.get(object.handle) } else { none }
}

// Returns the weight of one of this node's objects that hasn't come home, or 0 if it's not here.
pub fn Node.weight_of(self, object: ObjectId) -> Int {
  claim result == if object.run == @run() { @issued(object.account()) } else { 0 }

  if @owns(object) { @books.objects.weight_of(object.handle) } else { 0 }
}

// The objects that this node owns and hasn't freed.
pub fn Node.live_objects(self) -> Size { @books.objects.size }

pub fn Node.live_forwarders(self) -> Size { @books.forwarders.size }

// Copies a reference, by giving the copy half of its weight.
pub fn Node.split(edit self, edit ref: Ref) -> Ref {
  require @holds(ref)

  // No message is sent or queued, and no object's weight changes.
  claim identical(@post, old @post) and identical(@outbox, old @outbox)
  claim identical(@books.objects, old @books.objects)
  claim result.object == old ref.object and ref.object == old ref.object
  claim result.holder == @id and ref.holder == @id
  claim result.share.account == ref.share.account

  // The two share what the one had, or else the fresh weight of a forwarder on this node.
  claim if old ref.share.weight > 1 {
    result.weight() + ref.weight() == old ref.share.weight
      and ref.share.account == old ref.share.account
  } else {
    result.weight() + ref.weight() == @options.fresh_weight
      and ref.is_forwarded()
      and ref.share.account.node == @id
  }

  claim @has_handed_out(old self, account => {
    result.share.weight_from(account)
      + ref.share.weight_from(account)
      - (old ref.share).weight_from(account)
  })

  // If the account changes, it's to a new forwarder, which holds the share that the one had.
  claim ref.share.account == old ref.share.account
    or ((old self).issued(ref.share.account) == 0 and @share_in(ref.share.account) == old ref.share)
  claim every other: Account {
    (other == ref.share.account and other != old ref.share.account)
      or @share_in(other) == (old self).share_in(other)
  }

  if ref.share.weight == 1 {
    ref.share = refreshed(edit @books.forwarders, @id, ref.share, @options.fresh_weight)
  }

  Ref { object: ref.object, holder: @id, share: ref.share.halve() }
}

// Trades a share that's too light to split for the fresh weight of a forwarder on this node.
fn refreshed(
  edit forwarders: Ledger<Share>,
  node: NodeId,
  light: Share,
  weight: FreshWeight,
) -> Share {
  // If the share already comes from a forwarder here, that one issues the weight. A new forwarder
  // each time would form a chain that grows for as long as the reference lives.
  if light.account.node == node and light.account.kind == :forwarder {
    if forwarders.try_add_weight(light.account.handle, weight - 1) {
      return Share { account: light.account, weight }
    }
  }

  handle = forwarders.open(light, weight)
  Share { account: Account { node, kind: :forwarder, handle }, weight }
}

// Merges two references to one object, by giving the first the weight of both. If they can't be
// merged, nothing changes and it returns the second. That's so if they're for different objects, if
// their weights weren't issued by the same object or forwarder, or if the total is over 2^32 - 1.
pub fn Node.merge(self, edit kept: Ref, take other: Ref) -> Ref? {
  require @holds(kept) and @holds(other)

  // The node is only read, so no message is sent or queued.
  claim if can_merge(old kept, old other) {
    result is none and kept.has_only_gained(old kept, (old other).weight())
  } else {
    identical(result, some(old other)) and identical(kept, old kept)
  }

  if other.object == kept.object and kept.share.try_add(other.share) { none } else { other }
}

// Drops a reference. If its weight belongs to another node, that waits in a batch until the batch
// is full or `flush` is called.
pub fn Node.release(edit self, take ref: Ref) {
  require @holds(ref)

  claim @post.has_no_traffic_since(old @post)
  claim @has_handed_out(old self, account => -ref.share.weight_from(account))

  @give_back(ref.share.account, ref.share.weight)
}

// Returns weight to its account. If that frees a forwarder, the share that it held is returned too.
fn Node.give_back(edit self, first_account: Account, first_amount: Amount) {
  claim @post.has_no_traffic_since(old @post)
  claim @has_handed_out(old self, other => -first_amount * Int(other == first_account))

  var account = first_account, amount = first_amount
  while account.node == @id and account.kind == :forwarder {
    decreases @books.forwarders.size
    invariant @has_handed_out(old self, other => {
      amount * Int(other == account) - first_amount * Int(other == first_account)
    })

    held = @books.forwarders.credit(account.handle, amount) else return
    account = held.account
    amount = held.weight
  }

  if account.node != @id {
    @post.queue_return(account, amount)
    return
  }

  value = @books.objects.credit(account.handle, amount) else return
  object = ObjectId { owner: @id, handle: account.handle, run: @run() }
  @freed.push_back(Freed { object, value })
}

// Gives up a reference, and returns the message that carries it and all its weight to a node.
pub fn Node.pack(edit self, take ref: Ref, to: NodeId) -> Message {
  require @holds(ref)

  claim @post.has_only_sent(old @post, result) and result.fits(@options.max_message_bytes)
  claim @unacknowledged() == (old self).unacknowledged() + Int(result.is_kept)
  claim result.is_from(@post.sender) and @outbox.has_only_gained(old @outbox, result)

  // The message has the whole reference, and none of its weight stays behind.
  claim result.from == @id and result.to == to and result.body == :reference(ref.object, ref.share)
  claim every account: Account { @balance(account) == (old self).balance(account) }
  claim every account: Account {
    if account.node == @id {
      @at_home(account) == (old self).at_home(account) - ref.share.weight_from(account)
    }
  }

  if ref.share.account.node == @id { @books.mark_away(ref.share.account, ref.share.weight) }
  message = @post.pack(to, ref.object, ref.share)
  @outbox.keep(message)
  message
}

// Takes in a message, and returns the reference that it carried, if any. Returns may free objects,
// and may leave this node with returns of its own to send. If the sender resends, it's then owed an
// acknowledgement. A repeat does nothing more than that, and a rejected message does nothing at
// all.
pub fn Node.receive(edit self, message: Message) -> Ref? fails Rejected {
  spec is_for_here = message.run == old @options.run and message.to == old @id

  // Another run's message gets that reason, whatever else is true of it.
  claim (fails :wrong_run) == (message.run != @run())
  claim if message.run == @run() and message.to != @id { fails :wrong_node }
  claim is_for_here or identical(self, old self)

  // An accepted reference or batch is remembered, and nothing is kept of one that's rejected.
  claim if succeeds and not message.is_acknowledgement() {
    @post.has_only_received(old @post, message)
  } else {
    identical(@post, old @post)
  }

  // A repeat at most leaves an acknowledgement owed, and an acknowledgement changes only the
  // outbox.
  claim if (old @post).is_repeat(message) {
    @differs_only_in_whom_to_acknowledge(old self)
      and (message.is_kept or identical(self, old self))
  }

  claim if message.is_acknowledgement() {
    identical(@books, old @books) and identical(@freed, old @freed)
  }

  claim if (old @post).is_repeat(message) or message.is_acknowledgement() {
    succeeds == is_for_here and if succeeds { result is none }
  }

  // An acknowledgement makes it forget just the messages that are covered, and nothing else does.
  claim if succeeds and message.body is :acknowledgement(summary) {
    @outbox.has_only_lost(old @outbox, message.from, summary)
  } else {
    identical(@outbox, old @outbox)
  }

  // A sender that resends is owed an acknowledgement, even for a repeat, and no other is.
  claim every peer: NodeId {
    @post.to_acknowledge.has(peer)
      == ((old @post).to_acknowledge.has(peer)
        or (succeeds and message.is_kept and peer == message.from))
  }

  // Only a repeat is ignored.
  claim if succeeds and not (old @post).is_repeat(message) {
    (result is not none) == (message.body is :reference(_, _))
  }

  // A reference comes out as it went in.
  claim if succeeds and result is some(ref) {
    ref.holder == @id and message.body == :reference(ref.object, ref.share)
  }

  // A batch's weight is taken in the first time that it's accepted, and nothing else moves any.
  claim every account: Account {
    is_counted = succeeds
      and not (old @post).has_received(message.from, message.sequence)
      and message.body is :returns(_)
    @balance(account)
      == (old self).balance(account) - if is_counted { message.weight_from(account) } else { 0 }
  }

  claim every account: Account {
    if account.node == @id {
      @at_home(account)
        == (old self).at_home(account)
          + if succeeds and result is some(ref) { ref.share.weight_from(account) } else { 0 }
    }
  }

  claim if fails {
    @books.has_same_weights(old @books) and identical(@freed, old @freed)
  }

  // A message for this node is accepted, so long as the weight that it brings back is away.
  claim if is_for_here and message.is_well_formed() and every account: Account {
    if account.node == @id { message.weight_from(account) <= (old self).away(account) }
  } {
    succeeds
  }

  if message.run != @run() { fail :wrong_run }
  if message.to != @id { fail :wrong_node }

  // The sender may have resent it because the last acknowledgement was lost.
  if @post.is_repeat(message) {
    @post.owe_acknowledgement(message)
    return none
  }

  match message.body {
    :acknowledgement(summary) => {
      @outbox.forget(message.from, summary)
      none
    }
    :reference(object, share) => {
      is_ours = share.account.node == @id
      if is_ours and not @books.try_mark_back(share.account, share.weight) { fail :unknown_weight }
      @post.mark_received(message)
      Ref { object, holder: @id, share }
    }
    :returns(batch) => {
      if batch.any(one => one.account.node != @id) { fail :wrong_node }
      if not @books.try_mark_all_back(batch) { fail :unknown_weight }
      @post.mark_received(message)
      for at, one in batch {
        invariant every account: Account {
          if account.node == @id {
            @at_home(account)
              == (old self).at_home(account)
                + weight_in(batch, account)
                - weight_in(batch[..at], account)
          }
        }

        invariant every account: Account {
          @balance(account) == (old self).balance(account) - weight_in(batch[..at], account)
        }

        @give_back(one.account, one.amount)
      }

      none
    }
  }
}

// Closes the batches that aren't full yet, and makes one acknowledgement for each node that's owed
// any, so that `next_batch` hands them over. If one would be over the limit, it makes several.
pub fn Node.flush(edit self) {
  claim @post.has_made_acknowledgements(old @post)
  claim @post.has_no_traffic_since(old @post)
  claim every account: Account {
    @balance(account) == (old self).balance(account) and @post.unflushed(account) == 0
  }

  @post.flush()
}

// The number of returns that are waiting for a full batch or a flush.
pub fn Node.waiting_returns(self) -> Size { @post.waiting }

// Whether the next flush will make an acknowledgement.
pub fn Node.owes_acknowledgement(self) -> Bool { not @post.to_acknowledge.is_empty() }

// Hands over the next acknowledgement or batch of returns, for the caller to deliver to
// `message.to`.
pub fn Node.next_batch(edit self) -> Message? {
  claim if result is some(message) {
    message.from == @id and message.run == @run() and message.fits(@options.max_message_bytes)
  } else {
    identical(self, old self)
  }

  claim if result is some(batch) and not batch.is_acknowledgement() {
    batch.is_batch() and batch.is_from(@post.sender) and @post.has_only_sent(old @post, batch)
  } else {
    @post.has_no_traffic_since(old @post)
  }

  // Nothing is acknowledged that hasn't been accepted.
  claim every sequence: Sequence {
    if result is some(one) and one.acknowledges(sequence) { @post.has_received(one.to, sequence) }
  }

  claim @unacknowledged() == (old self).unacknowledged() + Int(result?.is_kept == true)
  claim if result is some(message) { @outbox.has_only_gained(old @outbox, message) }

  // No acknowledgement or closed batch is held back, and no acknowledgement is dropped.
  claim if (old @post).acknowledgements.is_empty() {
    @post.acknowledgements.is_empty()
  } else {
    result is some(first)
      and (old @post).acknowledgements.items() == [first] + @post.acknowledgements.items()
  }

  claim if result is none {
    every account: Account { @post.owed(account) == @post.unflushed(account) }
  }

  claim every account: Account {
    @balance(account)
      == (old self).balance(account)
        + if result is some(batch) { batch.weight_from(account) } else { 0 }
  }

  if @post.next_acknowledgement() is some(acknowledgement) { return acknowledgement }

  batch = try @post.next_batch()
  @outbox.keep(batch)
  batch
}

// Tells the node that a tick has passed, after which `next_resend` may have messages.
pub fn Node.tick(edit self) { @advance_to(@outbox.now + 1) }

// Does what any number of ticks would, so that a cluster needn't visit each node on each tick.
internal fn Node.advance_to(edit self, now: Size) { @outbox.advance_to(now) }

// Hands over the next unacknowledged message whose wait is up, for the caller to deliver again. Its
// next wait runs from now.
pub fn Node.next_resend(edit self) -> Message? {
  claim if result is some(message) { message.fits(@options.max_message_bytes) }

  @outbox.next_resend()
}

// The number of messages that have been handed over, and are kept until they're acknowledged.
pub fn Node.unacknowledged(self) -> Size { @outbox.size }

// The number of those that are for one node.
pub fn Node.unacknowledged_by(self, peer: NodeId) -> Size { @outbox.size_for(peer) }

// Hands over the next object that has been freed, oldest first. If its value holds references,
// release them now.
pub fn Node.next_freed(edit self) -> Freed<T>? {
  claim (result is none) == (old @freed).is_empty()
  claim every object: ObjectId {
    @times_reported(object) == (old self).times_reported(object) + Int(result?.object == object)
  }

  @freed.pop_front()
}
