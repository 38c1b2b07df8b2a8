// What a message is. wire.stet writes and reads its bytes, and sizes.stet counts them.

part sizes, wire

import bytes { Bytes }
import crc
import ./ledger { Amount }
import ./receipts { Sequence, Span, covers }
import ./shares { Account, NodeId, ObjectId, RunNumber, Share }

// A reference, a batch of returns or an acknowledgement. It may be delivered in any order, and more
// than once.
pub type Message {
  pub readonly from: NodeId,
  pub readonly to: NodeId,
  internal run: RunNumber,

  // An acknowledgement takes no number, since a lost one would leave a gap forever. It has 0 here.
  internal sequence: Sequence,
  internal body: Body,

  // Whether its sender keeps it until it's acknowledged.
  internal is_kept: Bool,
} where body.is_in_run(run) and not (is_kept and body is :acknowledgement(_))

Message is Equal

internal type Body =
  | reference(ObjectId, Share)
  | returns(List<Return>)
  | acknowledgement(List<Span>)

fn Body.is_in_run(self, run: RunNumber) -> Bool {
  if self is :reference(object, _) { object.run == run } else { true }
}

// Weight on its way back to the account that issued it.
internal data Return { account: Account, amount: Amount }

pub fn Message.is_acknowledgement(self) -> Bool { @body is :acknowledgement(_) }

// The number of returns in a batch, or 0 for any other message.
pub fn Message.return_count(self) -> Size {
  if @body is :returns(returns) { returns.size } else { 0 }
}

// What every message from one node says about that node.
pub data Sender { node: NodeId, run: RunNumber, resends: Bool }

// Makes a reference message or a batch.
pub fn Sender.message(self, to: NodeId, sequence: Sequence, take body: Body) -> Message {
  Message { from: @node, to, run: @run, sequence, body, is_kept: @resends }
}

pub fn Sender.acknowledgement(self, to: NodeId, take summary: List<Span>) -> Message {
  body: Body = :acknowledgement(summary)
  Message { from: @node, to, run: @run, sequence: 0, body, is_kept: false }
}

// The rest is for claims.

// How much of this account's weight some returns have.
internal spec fn weight_in(batch: [Return], account: Account) -> Int {
  claim result >= 0

  batch.sum(one => if one.account == account { one.amount } else { 0 })
}

internal spec fn is_all_for(batch: [Return], node: NodeId) -> Bool {
  every one in batch { one.account.node == node }
}

// How much of this account's weight a message carries.
internal spec fn Message.weight_from(self, account: Account) -> Int {
  claim result >= 0

  match @body {
    :reference(_, share) => share.weight_from(account)
    :returns(batch) => weight_in(batch, account)
    :acknowledgement(_) => 0
  }
}

// What tells one message from every other, though not from its own repeats.
internal data MessageId { from: NodeId, to: NodeId, sequence: Sequence }

internal spec fn Message.id(self) -> MessageId {
  MessageId { from: @from, to: @to, sequence: @sequence }
}

// Whether this reference or batch says the right things about the node that made it.
internal spec fn Message.is_from(self, sender: Sender) -> Bool {
  @from == sender.node and @run == sender.run and @is_kept == sender.resends
}

internal spec fn Message.is_acknowledgement_from(self, sender: Sender) -> Bool {
  @from == sender.node and @run == sender.run and @is_acknowledgement()
}

// Whether this is an acknowledgement that covers the message with this number.
internal spec fn Message.acknowledges(self, sequence: Sequence) -> Bool {
  @body is :acknowledgement(summary) and covers(summary, sequence)
}

// Whether this is a batch whose returns are all for the node that it's addressed to.
internal spec fn Message.is_batch(self) -> Bool {
  @body is :returns(batch) and is_all_for(batch, @to)
}

// Whether this is a reference or a batch that a node could have made.
internal spec fn Message.is_well_formed(self) -> Bool { @body is :reference(_, _) or @is_batch() }
