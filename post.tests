import ./ledger { Handle }

const sender = Sender { node: 0, run: 0, resends: false }

fn account(node: NodeId, slot: u32) -> Account {
  Account { node, kind: :object, handle: Handle { slot, generation: 0 } }
}

// Takes each closed batch, as its destination, its number and the amounts in it.
fn Post.drain(edit self) -> List<(NodeId, Int, List<Int>)> {
  var batches = List<(NodeId, Int, List<Int>)>()
  while @next_batch() is some(message) {
    :returns(returns) = message.body else panic("a batch holds returns")
    batches.push((message.to, message.sequence, returns.map(one => Int(one.amount))))
  }

  batches
}

test "a flush makes one message for each node that's owed weight" {
  var post = Post.new(sender, 10)
  post.queue_return(account(1, 0), 8)
  post.queue_return(account(2, 0), 4)
  post.queue_return(account(1, 1), 2)
  expect post.waiting == 3 and post.drain().is_empty()

  post.flush()
  expect post.drain() == [(1, 0, [8, 2]), (2, 0, [4])]
  expect post.to_flush.is_empty()  // Or each flush would take longer than the last.
  post.flush()
  expect post.waiting == 0 and post.drain().is_empty()
}

test "returns to one account are added together" {
  var post = Post.new(sender, 2)
  for amount in [8, 4, 1] { post.queue_return(account(1, 0), amount) }
  expect post.waiting == 1
  post.flush()
  expect post.drain() == [(1, 0, [13])]
}

test "a full batch goes without a flush" {
  var post = Post.new(sender, 2)
  for slot in 0..4 { post.queue_return(account(1, u32(slot)), slot + 1) }
  expect post.waiting == 0 and post.drain() == [(1, 0, [1, 2]), (1, 1, [3, 4])]

  // There's nothing left, so no empty message is sent.
  post.flush()
  expect post.drain().is_empty()
  post.queue_return(account(1, 0), 5)
  post.flush()
  expect post.drain() == [(1, 2, [5])]
}
