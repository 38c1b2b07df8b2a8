// A node's traffic with other nodes. It numbers the messages that go out, remembers those that have
// come in, and decides when batches and acknowledgements are made.

import ./acknowledging { acknowledge, cover_all_received }
import ./batches { Batch, BatchSize }
import ./ledger { Amount }
import ./messages { Body, Message, MessageId, MessageLimit, Sender }
import ./receipts { Receipts, Sequence }
import ./shares { Account, NodeId, ObjectId, Share }

// The traffic with one other node.
type Peer {
  next_sequence: Sequence = 0,
  received: Receipts = Receipts.new(),
  batch: Batch = Batch.new(),
}

pub type Post {
  pub readonly sender: Sender,
  batch_size: BatchSize,
  pub readonly limit: MessageLimit?,
  peers: Map<NodeId, Peer> = Map(),

  // The nodes that were owed weight since the last flush, which then needn't visit every peer.
  to_flush: List<NodeId> = [],

  // The number of returns in batches that are still open.
  pub readonly waiting: Size = 0,
  closed_batches: Deque<Message> = Deque(),

  // The nodes that the next flush makes an acknowledgement for, and those that flushes have made.
  pub readonly to_acknowledge: Set<NodeId> = Set(),
  pub readonly acknowledgements: Deque<Message> = Deque(),
}
  // Weight is only ever addressed to the node that issued it.
  claim every to, peer in @peers {
    every account, _ in peer.batch.returns { account.node == to }
  }
  claim every batch in @closed_batches.items() { batch.is_from(@sender) and batch.is_batch() }
  claim every one in @acknowledgements.items() { one.is_acknowledgement_from(@sender) }

  // Nothing is acknowledged that hasn't been received.
  claim every one in @acknowledgements.items() {
    every sequence: Sequence {
      if one.acknowledges(sequence) {
        @peers.get(one.to) is some(peer) and peer.received.has(sequence)
      }
    }
  }

  // Nothing is over the limit.
  claim every _, peer in @peers { peer.batch.fits(@limit) }
  claim every batch in @closed_batches.items() { batch.fits(@limit) }
  claim every one in @acknowledgements.items() { one.fits(@limit) }

  // A flush overlooks no batch.
  claim every to, peer in @peers {
    if peer.batch.is_listed { @to_flush.has(to) } else { peer.batch.returns.is_empty() }
  }

pub fn Post.new(sender: Sender, batch_size: BatchSize, limit: MessageLimit? = none) -> Post {
  Post { sender, batch_size, limit }
}

fn Peer.number(edit self, sender: Sender, to: NodeId, take body: Body) -> Message {
  claim result.is_from(sender) and result.to == to and result.sequence == old @next_sequence
  claim identical(self, Peer { ..old self, next_sequence: @next_sequence })
  claim @next_sequence == old @next_sequence + 1

  sequence = @next_sequence
  @next_sequence += 1
  sender.message(to, sequence, body)
}

pub fn Post.pack(edit self, to: NodeId, object: ObjectId, share: Share) -> Message {
  require object.run == @sender.run

  claim result.is_from(@sender) and result.to == to and result.body == :reference(object, share)
  claim every account: Account { @owed(account) == (old self).owed(account) }
  claim @has_only_sent(old self, result)

  @peers.get_or_insert_by(to, () => Peer {}).number(@sender, to, :reference(object, share))
}

// Adds weight to the batch for its account's node, which may close a batch.
pub fn Post.queue_return(edit self, account: Account, amount: Amount) {
  claim @has_no_traffic_since(old self)
  claim every other: Account {
    @owed(other) == (old self).owed(other) + if other == account { amount } else { 0 }
  }

  edit peer = @peers.get_or_insert_by(account.node, () => Peer {})
  added = peer.batch.add(account, amount, @batch_size, @limit)
  if added is :joined { return }

  @waiting += 1
  if take added is :closed(returns) {
    @waiting -= returns.size
    @closed_batches.push_back(peer.number(@sender, account.node, :returns(returns)))
  }

  if not peer.batch.is_listed and not peer.batch.returns.is_empty() {
    peer.batch.is_listed = true
    @to_flush.push(account.node)
  }
}

// Closes every batch that has a return in it, and makes the acknowledgements that are owed.
pub fn Post.flush(edit self) {
  claim @has_no_traffic_since(old self) and @has_made_acknowledgements(old self)
  claim every account: Account {
    @owed(account) == (old self).owed(account) and @unflushed(account) == 0
  }

  @close_batches()
  @make_acknowledgements()
}

fn Post.close_batches(edit self) {
  claim @has_no_traffic_since(old self)
  claim every account: Account {
    @owed(account) == (old self).owed(account) and @unflushed(account) == 0
  }

  for at, to in @to_flush {
    invariant @has_no_traffic_since(old self)
    invariant every account: Account { @owed(account) == (old self).owed(account) }
    invariant every id, peer in @peers {
      if peer.batch.is_listed { @to_flush[at..].has(id) } else { peer.batch.returns.is_empty() }
    }

    edit peer = @peers[to]
    peer.batch.is_listed = false
    if not peer.batch.returns.is_empty() {
      @closed_batches.push_back(peer.number(@sender, to, :returns(peer.batch.take_returns())))
    }
  }

  @to_flush.clear()
  @waiting = 0
}

fn Post.make_acknowledgements(edit self) {
  claim @has_made_acknowledgements(old self)

  for to in @to_acknowledge {
    invariant every done in @to_acknowledge { _rest.has(done) or @has_acknowledged(done) }

    acknowledge(@peers[to].received, @sender, to, @limit, edit @acknowledgements)
  }

  @to_acknowledge.clear()
}

pub fn Post.next_acknowledgement(edit self) -> Message? { @acknowledgements.pop_front() }

pub fn Post.next_batch(edit self) -> Message? {
  claim if result is some(batch) { @has_only_sent(old self, batch) }
  claim if result is some(batch) {
    batch.is_from(@sender) and batch.is_batch() and every account: Account {
      @owed(account) == (old self).owed(account) - batch.weight_from(account)
    }
  } else {
    identical(self, old self) and every account: Account { @owed(account) == @unflushed(account) }
  }

  @closed_batches.pop_front()
}

pub fn Post.has_received(self, from: NodeId, sequence: Sequence) -> Bool {
  @peers.get(from) is some(peer) and peer.received.has(sequence)
}

pub fn Post.is_repeat(self, message: Message) -> Bool {
  not message.is_acknowledgement() and @has_received(message.from, message.sequence)
}

pub fn Post.mark_received(edit self, message: Message) {
  claim @has_only_received(old self, message)
  claim every account: Account { @owed(account) == (old self).owed(account) }

  @peers.get_or_insert_by(message.from, () => Peer {}).received.add(message.sequence)
  @owe_acknowledgement(message)
}

// Has the next flush acknowledge a message that has been received, if its sender is waiting for
// that.
pub fn Post.owe_acknowledgement(edit self, message: Message) {
  claim @differs_only_in_whom_to_acknowledge(old self)
  claim message.is_kept or identical(self, old self)

  if message.is_kept { @to_acknowledge.add(message.from) }
}

// The rest is for claims.

// How much of this account's weight is in a batch that's still open.
pub spec fn Post.unflushed(self, account: Account) -> Int {
  if @peers.get(account.node) is some(peer) { peer.batch.returns.get(account) else 0 } else { 0 }
}

// How much of this account's weight is in any batch that hasn't been handed over.
pub spec fn Post.owed(self, account: Account) -> Int {
  claim result >= 0

  @unflushed(account) + @closed_batches.items().sum(batch => batch.weight_from(account))
}

spec fn Post.has_acknowledged(self, to: NodeId) -> Bool {
  @peers.get(to) is some(peer)
    and cover_all_received(@acknowledgements.items(), peer.received, to, @limit)
}

// Whether it has made those for each node that was owed any, and for no others. With no limit,
// that's one for each.
pub spec fn Post.has_made_acknowledgements(self, before: Post) -> Bool {
  @to_acknowledge.is_empty()
    and (every to in before.to_acknowledge { @has_acknowledged(to) })
    and (every one in @acknowledgements.items() {
      before.acknowledgements.items().has(one) or before.to_acknowledge.has(one.to)
    })
    and if @limit is none {
      @acknowledgements.size == before.acknowledgements.size + before.to_acknowledge.size
    }
}

pub spec fn Post.differs_only_in_whom_to_acknowledge(self, before: Post) -> Bool {
  identical(self, Post { ..before, to_acknowledge: @to_acknowledge })
}

// Whether every message that had been received before is still known to have been.
pub spec fn Post.remembers(self, before: Post) -> Bool {
  every from: NodeId {
    every sequence: Sequence {
      if before.has_received(from, sequence) { @has_received(from, sequence) }
    }
  }
}

// How many messages with this id the post has handed over: those that it has numbered, less those
// that it still has.
internal spec fn Post.times_sent(self, id: MessageId) -> Int {
  claim result <= 1

  is_numbered =
    id.from == @sender.node and @peers.get(id.to) is some(peer) and id.sequence < peer.next_sequence
  Int(is_numbered) - @closed_batches.items().count(batch => batch.id() == id)
}

// Whether no message has been handed over or taken in.
pub spec fn Post.has_no_traffic_since(self, before: Post) -> Bool {
  @has_same_receipts(before) and every id: MessageId { @times_sent(id) == before.times_sent(id) }
}

// Whether this message has been handed over, and no other has been handed over or taken in.
pub spec fn Post.has_only_sent(self, before: Post, message: Message) -> Bool {
  @has_same_receipts(before) and every id: MessageId {
    @times_sent(id) == before.times_sent(id) + Int(id == message.id())
  }
}

// Whether this message has been taken in, and no other has been handed over or taken in.
pub spec fn Post.has_only_received(self, before: Post, message: Message) -> Bool {
  (every id: MessageId { @times_sent(id) == before.times_sent(id) }) and every from: NodeId {
    every sequence: Sequence {
      @has_received(from, sequence)
        == (before.has_received(from, sequence)
          or (from == message.from and sequence == message.sequence))
    }
  }
}

spec fn Post.has_same_receipts(self, before: Post) -> Bool {
  every from: NodeId {
    every sequence: Sequence {
      @has_received(from, sequence) == before.has_received(from, sequence)
    }
  }
}
