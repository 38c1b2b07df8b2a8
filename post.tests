import random
import ./ledger { Handle }

const sender = Sender { node: 0, run: 0, resends: false }

fn account(node: NodeId, slot: u32) -> Account {
  Account { node, kind: :object, handle: Handle { slot, generation: 0 } }
}

// Takes each closed batch, as its destination, its number and the amounts in it.
fn Post.drain(edit self) -> List<(NodeId, Int, List<Int>)> {
  var batches = List<(NodeId, Int, List<Int>)>()
  while @next_batch() is some(message) {
    :returns(returns) = message.body else panic("a batch holds returns")
    batches.push((message.to, message.sequence, returns.map(one => Int(one.amount))))
  }

  batches
}

test "a flush makes one message for each node that's owed weight" {
  var post = Post.new(sender, 10)
  post.queue_return(account(1, 0), 8)
  post.queue_return(account(2, 0), 4)
  post.queue_return(account(1, 1), 2)
  expect post.waiting == 3 and post.drain().is_empty()

  post.flush()
  expect post.drain() == [(1, 0, [8, 2]), (2, 0, [4])]
  expect post.to_flush.is_empty()  // Or each flush would take longer than the last.
  post.flush()
  expect post.waiting == 0 and post.drain().is_empty()
}

test "returns to one account are added together" {
  var post = Post.new(sender, 2)
  for amount in [8, 4, 1] { post.queue_return(account(1, 0), amount) }
  expect post.waiting == 1
  post.flush()
  expect post.drain() == [(1, 0, [13])]
}

test "a full batch goes without a flush" {
  var post = Post.new(sender, 2)
  for slot in 0..4 { post.queue_return(account(1, u32(slot)), slot + 1) }
  expect post.waiting == 0 and post.drain() == [(1, 0, [1, 2]), (1, 1, [3, 4])]

  // There's nothing left, so no empty message is sent.
  post.flush()
  expect post.drain().is_empty()
  post.queue_return(account(1, 0), 5)
  post.flush()
  expect post.drain() == [(1, 2, [5])]
}

// A number below 2^bits, as likely to take one count of bytes as another.
fn of_any_width(edit rng: random.Rng, bits: Int) -> Int { rng.below(1 << rng.between(0, bits)) }

fn any_u32(edit rng: random.Rng) -> u32 { u32(of_any_width(edit rng, 32)) }

fn any_limit(edit rng: random.Rng) -> MessageLimit {
  u16(min(256 + of_any_width(edit rng, 13), 65_535))
}

fn any_account(edit rng: random.Rng, node: NodeId) -> Account {
  handle = Handle { slot: any_u32(edit rng), generation: any_u32(edit rng) }
  Account { node, kind: if rng.chance(0.5) { :object } else { :forwarder }, handle }
}

// Returns also grow once they're in a batch, as more weight is added to them, and so does the
// number that the batch will get.
test "batches keep to any limit, lose no weight, and go early only when they have to" (
  seed: u32,
  from: Sender,
  to: NodeId,
) {
  var rng = random.new(seed), accounts = List<Account>(), owed = Map<Account, Int>()
  limit = any_limit(edit rng)
  var post = Post.new(from, 1_000_000, limit)
  post.peers[to] = Peer {}
  for _ in 0..600 {
    if accounts.is_empty() or rng.chance(0.5) { accounts.push(any_account(edit rng, to)) }
    recent = rng.choice(accounts.last_items(8)) else panic("there's an account")
    amount = 1 + of_any_width(edit rng, 56)
    post.queue_return(recent, amount)
    owed.get_or_insert(recent, 0) += amount
    post.peers[to].next_sequence += of_any_width(edit rng, 46)
  }

  expect post.waiting == post.peers[to].batch.returns.size
  post.flush()
  while post.next_batch() is some(message) {
    expect message.encode().size <= limit
    expect message.encode().size > limit - 70 or post.closed_batches.is_empty()
    :returns(returns) = message.body else panic("a batch holds returns")
    for one in returns { owed[one.account] -= one.amount }
  }

  expect owed.all((_, amount) => amount == 0)
}

// Gaps are rare or common, and now and then very long.
test "acknowledgements keep to any limit, and together cover just what has arrived" (
  seed: u32,
  from: Sender,
  to: NodeId,
) {
  var rng = random.new(seed), arrived = List<Sequence>(), next = 0
  limit = any_limit(edit rng)
  var post = Post.new(from, 1, limit)
  post.peers[to] = Peer {}
  for _ in 0..rng.between(1, 100) {
    next += of_any_width(edit rng, if rng.chance(0.1) { 48 } else { 8 })
    for _ in 0..=of_any_width(edit rng, 8) {
      post.peers[to].received.add(next)
      arrived.push(next)
      next += 1
    }
  }

  post.to_acknowledge.add(to)
  post.flush()
  var covered = List<Sequence>()
  while post.next_acknowledgement() is some(message) {
    expect message.encode().size <= limit
    expect message.encode().size > limit - 70 or post.acknowledgements.is_empty()
    :acknowledgement(summary) = message.body else panic("an acknowledgement holds spans")
    covered.append(Receipts.new().news_in(summary, 1 << 56))
  }

  expect covered == arrived
}

test "with no limit, an acknowledgement takes at most 88 bytes, and 65 for each gap" (
  seed: u32,
  from: Sender,
  to: NodeId,
) {
  var rng = random.new(seed), received = Receipts.new(), next = 0, made = Deque<Message>()
  gaps = rng.below(4)
  for at in 0..=gaps {
    if at > 0 { next += 1 + of_any_width(edit rng, 52) }
    for _ in 0..=of_any_width(edit rng, 9) {
      received.add(next)
      next += 1
    }
  }

  acknowledge(received, from, to, none, edit made)
  expect made.size == 1 and made[0].encode().size <= 88 + 65 * gaps
}
