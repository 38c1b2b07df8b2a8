// A node's traffic with other nodes. It numbers the messages that go out, gathers returns into
// batches, and remembers which messages have come in.

import bytes { Bytes }
import ./ledger { Amount }
import ./receipts { Receipts, Sequence }
import ./shares { Account, NodeId, ObjectId, Share }

// Weight on its way back to the account that issued it.
internal data Return { account: Account, amount: Amount }

internal type Body = reference(ObjectId, Share) | returns(List<Return>)

// A reference or a batch of returns. It may be delivered in any order, and more than once.
pub type Message {
  pub readonly from: NodeId,
  pub readonly to: NodeId,
  internal sequence: Sequence,
  internal body: Body,
}

Message is Equal
Message is Bytes

// The number of returns in a batch, or 0 for a message that carries a reference.
pub fn Message.return_count(self) -> Size {
  if @body is :returns(returns) { returns.size } else { 0 }
}

pub fn Message.encode(self) -> List<u8> { bytes.encode(self) }

// Returns none if the bytes aren't a message.
pub fn Message.decode(encoded: [u8]) -> Message? { bytes.try_decode<Message>(encoded) }

pub type BatchSize = Int where it >= 1

// The traffic with one other node.
type Link {
  next_sequence: Sequence = 0,
  received: Receipts = Receipts.new(),
  batch: Map<Account, Amount> = Map(),
  is_listed: Bool = false,  // Whether it's in `to_flush`.
}

pub type Post {
  node: NodeId,
  batch_size: BatchSize,
  links: Map<NodeId, Link> = Map(),

  // The nodes that were owed weight since the last flush, which then needn't visit every link.
  to_flush: List<NodeId> = [],

  // The number of returns in batches that are still open.
  pub readonly waiting: Size = 0,
  closed_batches: Deque<Message> = Deque(),
}

pub fn Post.new(node: NodeId, batch_size: BatchSize) -> Post { Post { node, batch_size } }

fn Link.number(edit self, from: NodeId, to: NodeId, take body: Body) -> Message {
  sequence = @next_sequence
  @next_sequence += 1
  Message { from, to, sequence, body }
}

fn Link.close_batch(edit self, from: NodeId, to: NodeId) -> Message {
  returns = @batch.map((account, amount) => Return { account, amount })
  @batch.clear()
  @number(from, to, :returns(returns))
}

pub fn Post.pack(edit self, to: NodeId, object: ObjectId, share: Share) -> Message {
  @links.get_or_insert_by(to, () => Link {}).number(@node, to, :reference(object, share))
}

// Adds weight to the batch for its account's node, and closes that batch if it's then full. Weight
// for an account that's already in the batch is added to that return, and takes no more room.
pub fn Post.queue_return(edit self, account: Account, amount: Amount) {
  claim @remembers(old self)

  edit link = @links.get_or_insert_by(account.node, () => Link {})
  size_before = link.batch.size
  at = link.batch.position_or_insert(account, amount)
  if at < size_before {
    link.batch.value_at(at) += amount
    return
  }

  @waiting += 1
  if link.batch.size >= @batch_size {
    @waiting -= link.batch.size
    @closed_batches.push_back(link.close_batch(@node, account.node))
  } else if not link.is_listed {
    link.is_listed = true
    @to_flush.push(account.node)
  }
}

// Closes every batch that has a return in it.
pub fn Post.flush(edit self) {
  claim @remembers(old self)

  for to in @to_flush {
    invariant @remembers(old self)

    edit link = @links[to]
    link.is_listed = false
    if not link.batch.is_empty() { @closed_batches.push_back(link.close_batch(@node, to)) }
  }

  @to_flush.clear()
  @waiting = 0
}

pub fn Post.next_batch(edit self) -> Message? { @closed_batches.pop_front() }

pub spec fn Post.has_received(self, from: NodeId, sequence: Sequence) -> Bool {
  @links.get(from) is some(link) and link.received.has(sequence)
}

// Whether every message that had been received before is still known to have been.
pub spec fn Post.remembers(self, before: Post) -> Bool {
  every from: NodeId {
    every sequence: Sequence {
      if before.has_received(from, sequence) { @has_received(from, sequence) }
    }
  }
}

// Returns the record of what has arrived from a node.
pub fn Post.receipts_from(edit self, from: NodeId) -> edit Receipts {
  @links.get_or_insert_by(from, () => Link {}).received
}
