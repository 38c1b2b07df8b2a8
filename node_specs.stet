// The terms for the claims in node.stet and proved.stet. None of this is built into a program.

part of node

// The weight that this node has issued from an account, and that hasn't come home.
internal spec fn Node.issued(self, account: Account) -> Int {
  if account.node == @id { @books.weight_of(account) } else { 0 }
}

// How much of an account's weight this node's forwarders hold.
internal spec fn Node.forwarded(self, account: Account) -> Int {
  held_in(@books.forwarders, account)
}

// The share that a forwarder holds, if it's one of this node's and hasn't been freed.
internal spec fn Node.share_in(self, forwarder: Account) -> Share? {
  claim (result is not none) == (forwarder.kind == :forwarder and @issued(forwarder) > 0)
  claim if result is some(share) { share.weight <= @forwarded(share.account) }

  if forwarder.node == @id and forwarder.kind == :forwarder {
    @books.forwarders.get(forwarder.handle)
  } else {
    none
  }
}

// The part of the weight issued here that has left this node.
internal spec fn Node.away(self, account: Account) -> Int {
  if account.node == @id { @books.away(account) } else { 0 }
}

// The part of it that the books take to be in this node's own references.
internal spec fn Node.at_home(self, account: Account) -> Int {
  if account.node == @id { @issued(account) - @away(account) - @forwarded(account) } else { 0 }
}

// What this node has issued from an account, less what its forwarders and batches have of it. Each
// call changes this by just the weight that it hands out or takes in.
internal spec fn Node.balance(self, account: Account) -> Int {
  @issued(account) - @forwarded(account) - @post.owed(account)
}

// Whether this node has ever made an object with this id.
internal spec fn Node.has_made(self, object: ObjectId) -> Bool {
  @weight_of(object) > 0 or @has_freed(object)
}

internal spec fn Node.has_freed(self, object: ObjectId) -> Bool {
  @owns(object) and @books.objects.has_left(object.handle)
}

// How many times an object is in the queue that `next_freed` takes from.
internal spec fn Node.times_queued(self, object: ObjectId) -> Int {
  @freed.items().count(freed => freed.object == object)
}

// How many times `next_freed` has handed an object over.
internal spec fn Node.times_reported(self, object: ObjectId) -> Int {
  Int(@has_freed(object)) - @times_queued(object)
}

spec fn Node.has_same_objects(self, before: Node<T>) -> Bool {
  every object: ObjectId { @has_made(object) == before.has_made(object) }
}

spec fn Node.has_same_reports(self, before: Node<T>) -> Bool {
  every object: ObjectId { @times_reported(object) == before.times_reported(object) }
}

internal spec fn Node.differs_only_in_whom_to_acknowledge(self, before: Node<T>) -> Bool {
  @id == before.id
    and @options == before.options
    and identical(@books, before.books)
    and identical(@freed, before.freed)
    and identical(@outbox, before.outbox)
    and @post.differs_only_in_whom_to_acknowledge(before.post)
}

internal spec fn Node.differs_only_in_outbox(self, before: Node<T>) -> Bool {
  @id == before.id
    and @options == before.options
    and identical(@books, before.books)
    and identical(@freed, before.freed)
    and identical(@post, before.post)
}

// A node forwards none of an account's weight unless one of its forwarders holds a share of it.
internal proof fn only_forwarders_forward<T: Owned>(node: Node<T>, account: Account) {
  require every forwarder: Account { node.share_in(forwarder)?.account != account }

  claim node.forwarded(account) == 0

  prove every handle: Handle {
    node.share_in(Account { node: node.id, kind: :forwarder, handle })
      == node.books.forwarders.get(handle)
  }

  sum_is_zero(node.books.forwarders, share => share.weight_from(account))
}

// Whether this much more of each account's weight is in this node's references, and the books say
// so. It's negative for weight that has been dropped.
spec fn Node.has_handed_out(self, before: Node<T>, weight_from: fn(Account) -> Int) -> Bool {
  every account: Account {
    @balance(account) == before.balance(account) + weight_from(account)
      and if account.node == @id {
        @at_home(account) == before.at_home(account) + weight_from(account)
      }
  }
}
