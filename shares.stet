// What references, returns and messages are made of: names, and shares of weight.

import bytes { Bytes }
import ./ledger { Handle }

pub type NodeId = u32

// Tells one run of a job, or one cluster, from another that has the same node ids.
pub type RunNumber = u32

// Names one object among all the nodes. No later object gets the same id, and nor does one in a run
// with another number.
pub data ObjectId { owner: NodeId, handle: Handle, run: RunNumber = 0 }

pub ObjectId is Bytes

ObjectId is Shown {
  fn text(self) -> Text {
    name = "{@owner}:{@handle.slot}.{@handle.generation}"
    if @run == 0 { name } else { "{name}@{@run}" }
  }
}

pub type Kind = object | forwarder

// The object or forwarder that issued some weight, and that it has to be returned to. It's only
// meaningful within a run, so it travels with an ObjectId or in a Message, which say which.
pub data Account { node: NodeId, kind: Kind, handle: Handle }

internal spec fn ObjectId.account(self) -> Account {
  Account { node: @owner, kind: :object, handle: @handle }
}

pub type Weight = u32 where it >= 1

// A weight that's heavy enough to be halved.
pub type FreshWeight = u32 where it >= 2

pub data Share { account: Account, weight: Weight }

// How much of this account's weight a share has.
pub spec fn Share.weight_from(self, account: Account) -> Int {
  if @account == account { @weight } else { 0 }
}

// Takes half of a share's weight off it, rounded down, as a new share.
pub fn Share.halve(edit self) -> Share {
  require @weight >= 2

  claim @weight + result.weight == old @weight and 0 <= @weight - result.weight <= 1
  claim @account == old @account and result.account == @account

  half = @weight / 2
  @weight -= half
  Share { account: @account, weight: half }
}

// Adds another share's weight to this one. Returns false, and changes nothing, if that weight has
// to go back to a different account, or if the total is more than a message can carry.
pub fn Share.try_add(edit self, other: Share) -> Bool {
  if other.account != @account { return false }
  @weight = @weight.checked_add(other.weight) else return false
  true
}
