// The returns that are waiting to go to one peer in a single message.

import ./ledger { Amount }
import ./messages {
  MessageLimit, Return, bytes_added, is_all_for, return_size, room_within, weight_in,
}
import ./shares { Account, NodeId }

pub type BatchSize = Int where it >= 1

pub type Batch {
  pub readonly returns: Map<Account, Amount> = Map(),
  bytes: u16 = 0,  // What its returns take. They're only counted if there's a limit.

  // Whether it's in its post's `to_flush`. Beside `bytes`, this takes no extra memory.
  pub is_listed: Bool = false,
}

// Whether its count of bytes is right, and within the limit.
pub spec fn Batch.fits(self, limit: MessageLimit?) -> Bool {
  if limit is some(most) {
    @bytes == @returns.entry_list().sum(entry => return_size(entry.key, entry.value))
      and @bytes <= room_within(most)
  } else {
    true
  }
}

pub fn Batch.new() -> Batch { Batch {} }

// What came of adding weight to a batch.
pub type Added =
  | joined                // It was added to its account's return, so the batch is no fuller.
  | waiting               // It's a new return.
  | closed(List<Return>)  // It's a new return, and these have to go now.

// A batch's returns go once it's full. If this weight would take it over the limit, the earlier
// ones go without it.
pub fn Batch.add(
  edit self,
  account: Account,
  amount: Amount,
  batch_size: BatchSize,
  limit: MessageLimit?,
) -> Added {
  if limit is some(most) and not @try_reserve(account, amount, most) {
    return :closed(@start_over_with(account, amount))
  }

  if edit @returns.get(account) is some(earlier) {
    earlier += amount
    return :joined
  }

  @returns[account] = amount
  if @returns.size >= batch_size { :closed(@take_returns()) } else { :waiting }
}

// Counts the bytes that this weight will take. Returns false, and changes nothing, if they don't
// fit.
fn Batch.try_reserve(edit self, account: Account, amount: Amount, limit: MessageLimit) -> Bool {
  needed = @bytes + bytes_added(@returns, account, amount)
  if needed > room_within(limit) { return false }
  @bytes = u16(needed)
  true
}

// Leaves just this weight in the batch, and hands back the returns that were there.
fn Batch.start_over_with(edit self, account: Account, amount: Amount) -> List<Return> {
  earlier = @take_returns()
  @returns[account] = amount
  @bytes = u16(return_size(account, amount))
  earlier
}

pub fn Batch.take_returns(edit self) -> List<Return> {
  claim every account: Account {
    weight_in(result, account) == ((old @returns).get(account) else 0)
  }

  claim every to: NodeId {
    if every account, _ in old @returns { account.node == to } { is_all_for(result, to) }
  }

  claim result.sum(one => return_size(one.account, one.amount))
    == (old @returns).entry_list().sum(entry => return_size(entry.key, entry.value))
  claim @returns.is_empty() and @bytes == 0 and @is_listed == old @is_listed

  taken = @returns.map((account, amount) => Return { account, amount })
  @returns.clear()
  @bytes = 0
  taken
}
