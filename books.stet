// The weight that a node has issued, and how much of it is away from that node.

part of node

// Each forwarder holds a share that was too light to split.
type Books<T: Owned> { objects: Ledger<T>, forwarders: Ledger<Share> }

spec fn Books.weight_of(self, account: Account) -> Int {
  match account.kind {
    :object => @objects.weight_of(account.handle)
    :forwarder => @forwarders.weight_of(account.handle)
  }
}

spec fn Books.away(self, account: Account) -> Int {
  match account.kind {
    :object => @objects.weight_away(account.handle)
    :forwarder => @forwarders.weight_away(account.handle)
  }
}

spec fn held_in(forwarders: Ledger<Share>, account: Account) -> Int {
  claim result >= 0

  forwarders.sum(share => share.weight_from(account))
}

// Whether the two differ at most in how much weight is away.
spec fn Books.has_same_weights(self, before: Books<T>) -> Bool {
  @objects.has_same_values(before.objects)
    and @forwarders.has_same_values(before.forwarders)
    and every account: Account {
      held_in(@forwarders, account) == held_in(before.forwarders, account)
    }
}

fn Books.mark_away(edit self, account: Account, amount: Amount) {
  claim @has_same_weights(old self)
  claim every other: Account {
    if other.node == account.node {
      @away(other) == (old self).away(other) + if other == account { amount } else { 0 }
    }
  }

  match account.kind {
    :object => @objects.mark_away(account.handle, amount)
    :forwarder => @forwarders.mark_away(account.handle, amount)
  }
}

fn Books.try_mark_back(edit self, account: Account, amount: Amount) -> Bool {
  claim @has_same_weights(old self)
  claim result == (amount <= (old self).away(account))
  claim every other: Account {
    if other.node == account.node {
      @away(other) == (old self).away(other) - if result and other == account { amount } else { 0 }
    }
  }

  match account.kind {
    :object => @objects.try_mark_back(account.handle, amount)
    :forwarder => @forwarders.try_mark_back(account.handle, amount)
  }
}

// Marks all of a batch's weight as back, or else none of it.
fn Books.try_mark_all_back(edit self, batch: [Return]) -> Bool {
  claim @has_same_weights(old self)
  claim every account: Account {
    if is_all_for(batch, account.node) {
      @away(account)
        == (old self).away(account) - if result { weight_in(batch, account) } else { 0 }
    }
  }

  // It's only refused if it has more of some account's weight than is away.
  claim result or any one in batch {
    not is_all_for(batch, one.account.node)
      or weight_in(batch, one.account) > (old self).away(one.account)
  }

  for at, one in batch {
    invariant every account: Account {
      if is_all_for(batch, account.node) {
        @away(account) == (old self).away(account) - weight_in(batch[..at], account)
      }
    }

    if not @try_mark_back(one.account, one.amount) {
      for undone, earlier in batch[..at] {
        invariant every account: Account {
          if is_all_for(batch, account.node) {
            @away(account)
              == (old self).away(account)
                - weight_in(batch[..at], account)
                + weight_in(batch[..undone], account)
          }
        }

        @mark_away(earlier.account, earlier.amount)
      }

      return false
    }
  }

  true
}
