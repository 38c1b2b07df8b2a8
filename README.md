# weighted

This Stet package tells a distributed program when no node needs an object any more, so that the node which owns it can free it. It's for people who build distributed runtimes. They can't trust an ordinary reference count, because a decrement may overtake an increment on the network, and free an object that's still in use.

Here each object starts with a weight, and each reference carries a share of it. A copy takes half of a reference's share, and sends no message. Dropping a reference sends its share home, which is called a return, and returns travel in batches. The object is freed when all of its weight is back. A reference that's too light to halve gets a forwarder, which is a small object on its own node with fresh weight.

A `Cluster` simulates some nodes and the network between them, and is the place to start. A `Node` is one participant, for a runtime that carries the messages itself. It's proved that nodes which are used as this page says never free an object that's still referred to. The simulated network is only tested. [What's proved, and what's tested](#whats-proved-and-whats-tested) has the details.

## A first example
These commands make a new program, and add the package to it. Replace `DIR` with the full path of the folder that holds this README.md.
```sh
stet new hello tool empty
cd hello
stet add DIR scope/weighted
```
Put this in src/main.stet, in place of what's there. Node 0 shares an object with two other nodes, over a network that delays and repeats messages, and they both drop it.
```
import scope/weighted { Cluster, Simulation }

fn main() {
  var cluster = Cluster<Text>.new(3, Simulation { seed: 1, max_delay: 10, repeat_percent: 20 })
  var ref = cluster.create(0, "a shared map")  // Node 0 owns it.
  cluster.send(cluster.split(edit ref), 1)
  cluster.send(ref, 2)
  cluster.settle()

  while cluster.next_arrival() is some(arrived) { cluster.release(arrived) }
  cluster.settle()

  while cluster.next_freed() is some(freed) { Console.print("freed {freed.value}") }
  Console.print("{cluster.report}")
}
```
Run it with `stet run`, and it prints this:
```text
freed a shared map
objects:    1 created, 1 freed
forwarders: 0 created, 0 freed
references: 1 copied, 2 dropped
messages:   2 for references, 2 for 2 returns
repeats:    1
```
The copy cost no message. The network delivered one message twice, and the object was still freed just once.

## Simulated nodes
A `Cluster` has these calls.

| Call | What it does |
|-|-|
| `create(owner, value)` | Makes an object, and returns a `Ref` with all of its weight |
| `split(edit ref)` | Copies a reference, with no message |
| `merge(edit kept, other)` | Gives the first reference the weight of both, with no message. Returns the second if they can't be merged |
| `send(ref, to)`, `next_arrival()` | Moves a reference to a node, and hands it over once it's there |
| `release(ref)` | Drops a reference. Weight for another node waits in a batch |
| `tick()`, `settle()` | Moves time on by one tick, or until `is_quiet()`: nothing is in transit or waiting, or unacknowledged on a link that isn't cut |
| `cut(a, b)`, `heal(a, b)` | Loses all that's in transit or sent between two nodes, until the link is healed |
| `unacknowledged()` | Counts the messages that nodes are keeping to resend |
| `next_freed()` | Hands over a freed object's id and value |
| `get(ref.object)`, `weight_of(ref.object)` | Looks at an object's value, and at its weight that isn't home |
| `report` | Counts objects, forwarders, copies, drops, merges and messages, and apart from those, `resends`, `acknowledgements` and `lost` deliveries |

`Simulation` sets the `seed` (0), `max_delay` (10 ticks), `repeat_percent` (0), `batch_wait` (5 ticks) and `loss_percent` (0). `Options`, the third argument, sets the `fresh_weight` (2^31), the `batch_size` (64), the `run` number (0), the `resend_wait` (none) and `max_message_bytes` (none). With a resend wait, the cluster resends and acknowledges for you. Without one, what's lost stays lost, and keeps its objects alive. demo/main.stet is a longer example, which `stet run demo/main.stet` runs from this folder.

`settle` steps through every tick, even those at which nothing is due. So a long resend wait with heavy loss makes it slow.

## Keeping few references
A worker that's sent the same object with each task can merge the references, where dropping them could cost a message each.
```
import scope/weighted { Cluster, ObjectId, Ref }

// Leaves a worker with at most four references to the object that has arrived, the newest last.
fn keep_few(edit cluster: Cluster<Text>, edit held: Map<ObjectId, List<Ref>>, take arrived: Ref) {
  var newest = arrived
  edit refs = held.get_or_insert(newest.object, [])
  for at in reverse 0..refs.size {
    refused = cluster.merge(edit newest, refs.remove(at)) else break
    refs.insert(at, refused)
  }

  if refs.size == 4 { cluster.release(refs.remove(0)) }
  refs.push(newest)
}

fn main() {
  var cluster = Cluster<Text>.new(2), held = Map<ObjectId, List<Ref>>()
  var map = cluster.create(0, "a shared map")
  for _ in 0..20 {
    cluster.send(cluster.split(edit map), 1)
    cluster.settle()
    while cluster.next_arrival() is some(arrived) { keep_few(edit cluster, edit held, arrived) }
  }

  cluster.release(map)
  for _, kept in take held {
    for ref in take kept { cluster.release(ref) }
  }

  cluster.settle()
  Console.print("{cluster.report}")  // All 20 went home in one message.
}
```
A lender can merge too. If each copy comes back and is merged before the next is made, a new object's reference never needs a forwarder.

`merge` changes nothing, and gives you the second reference back, if:
- they're for different objects, or on different nodes of a cluster. A `Node` panics unless it holds both.
- one has the object's own weight and the other a forwarder's, or they have two different forwarders'. Each weight has to go back to where it came from.
- together they weigh more than 2^32 - 1, the most that a message can carry. Only a forwarder's references can.

So two references to one object may not merge. After about 30 copies, each sender's weight comes from a forwarder of its own, so a worker needs a reference for each sender. The example keeps four, and drops the one that has gone longest without a merge. With the default weight, 1,000 tasks cost 14 messages for returns from one sender, and 20 from four that take turns. From up to four in any order, they cost no more than 100.

With more than four senders it's still correct, but may drop a sender's reference before that sender's next task. Five that take turns cost a message for nearly every task, once they all have forwarders: 861 for 1,000 tasks. So raise the 4 to the number of senders that you expect.

## Your own transport
A `Node` is one participant, and does no input or output. It has the same `create`, `split`, `merge`, `release`, `get` and `next_freed`, and you carry its messages.
```
import scope/weighted { Message, Node }

fn main() {
  var owner = Node<Text>.new(0), other = Node<Text>.new(1)
  wire = owner.pack(owner.create("a shared map"), other.id).encode()

  // `decode` gives none for bytes that were damaged on the way. Have the sender try again then.
  message = Message.decode(wire) else panic("these bytes aren't a message")
  if other.receive(message) is some(ref) { other.release(ref) }

  other.flush()  // Call this on a timer. A full batch doesn't wait for it.
  while other.next_batch() is some(batch) { _ = owner.receive(batch) }
  while owner.next_freed() is some(freed) { Console.print("freed {freed.value}") }
}
```
Both `release` and `receive` can free objects and queue returns. Deliver each message at least once, in any order, and if in doubt send it again. Or give the nodes a resend wait, and they'll see to that.

A message's bytes end in a checksum (CRC-32C). `decode` gives none if they were cut short, added to at the end, or changed within any one byte. Other accidental damage gets through no more than about once in four billion times.

## A transport that loses messages
A node with a `resend_wait`, from 1 to 65,535 ticks, keeps each reference message and batch until its receiver acknowledges it. You decide how long a tick is.
```
import random
import scope/weighted { Message, Node, Options }

fn main() {
  options = Options { resend_wait: 3, max_message_bytes: 1472 }  // UDP in one Ethernet frame.
  var nodes = List.filled_by(2, id => Node<Text>.new(u32(id), options))
  var outgoing = List<List<u8>>(), rng = random.new(1)
  for name in ["atlas", "ledger", "novel"] {
    outgoing.push(nodes[0].pack(nodes[0].create(name), 1).encode())
  }

  // Each pass is one tick.
  while not outgoing.is_empty() or nodes.any(node => node.unacknowledged() > 0) {
    for wire in replace(edit outgoing, []) {
      if rng.chance(0.5) { continue }  // This transport loses half of what it's given.
      message = Message.decode(wire) else continue  // A damaged message is as good as lost.
      edit node = nodes[message.to]
      if node.receive(message) is some(ref) { node.release(ref) }
    }

    for edit node in nodes {
      while node.next_freed() is some(freed) { Console.print("freed {freed.value}") }
      node.tick()
      node.flush()  // This makes the acknowledgements too, and `next_batch` hands them over.
      while node.next_batch() is some(message) { outgoing.push(message.encode()) }
      while node.next_resend() is some(message) { outgoing.push(message.encode()) }
    }
  }
}
```

| Call | What it does |
|-|-|
| `tick()` | Tells the node that a tick has passed |
| `next_resend()` | Hands over an unacknowledged message, unchanged, once its wait is up. The wait runs from when you last took it, and doubles with each resend, up to eight times the option |
| `unacknowledged()`, `unacknowledged_by(peer)` | Counts the messages that have been handed over and not yet acknowledged |
| `owes_acknowledgement()` | Says whether a flush would make one |
| `message.is_acknowledgement()` | Tells one from a batch |

Whatever its own options, a node owes an acknowledgement when it accepts a message from a sender that resends, or gets a repeat of one. So every node has to flush, even one that drops nothing. A flush makes one for each peer that's owed any, which covers all that has been accepted from it, or several if one would be over the node's limit. Each may be lost, late or repeated, and is never itself acknowledged or resent.

**Choosing the wait.** Make it a little longer than the slowest usual round trip: the time there, the time until the receiver's next flush, and the time back. In a cluster, `2 * max_delay + batch_wait`, which is 25 by default, is enough that nothing is resent unless something is lost. A shorter wait is safe, but resends messages that did arrive. A longer one delays each lost reference, and the freeing of objects, by that much more.

**Limiting a message's size.** If your transport drops large messages, set `max_message_bytes`, from 256 to 65,535, on every node. Otherwise a message that's too large is resent unchanged forever, and its objects are never freed. A node with a limit makes no message that's larger, counting its checksum, but still accepts larger ones. It sends a batch before it's full if the next return might not fit, which leaves less than 70 bytes unused.

With no limit, messages can be this large:

| Message | Usually | At most |
|-|-|-|
| A reference | Under 100 bytes | 117 bytes |
| A batch | About 25 bytes a return, or 1,600 for a full batch of 64 | 59 bytes and 39 a return, or 2,555 for 64 |
| An acknowledgement | About 50 bytes, with 20 for each short gap and 45 for each long one | 88 bytes and 65 for each gap |

A gap is any number of messages in a row that haven't arrived. It stays within those 65 bytes, however long it is and however many messages are behind it. Nothing bounds the number of gaps, and a hundred make about 1,900 bytes.

**What a dead peer costs.** A node never gives up. It keeps every message for that peer, at about 130 bytes each and more for a batch, and resends each one every eight waits for as long as it runs. The weight in them never comes home, so their objects stay alive. Ticks on which none is due take no longer. If `unacknowledged_by(peer)` only grows, stop sending references there. Batches will still go to it as you drop references to its objects.

## Runs
A job that's started again, or a second cluster, has the same node ids as the first. To keep them apart, give each a run number from 0 to 2^32 - 1, as in `Node<Text>.new(0, Options { run: 2 })`. Nodes that work together have the same one.
- `receive` rejects another run's message with `wrong_run`. That comes before any other reason, even if the message looks like a repeat. The message changes nothing, and isn't remembered.
- Copying, merging, sending or releasing another run's reference panics.
- Ids from different runs are never equal, and another run's id has no value and no weight.

## What you have to do
- **Release, send or merge away every `Ref`,** including those inside a freed value, and one that `merge` gives back. The compiler refuses to copy one or to use it twice, but one that you forget keeps its object alive. So does a cycle, as with any reference count.
- **Release a `Ref` before you let a failure pass.** A failure that passes through a function which holds a `Ref` forgets it, so its object stays alive. The compiler doesn't warn of this, so catch the failure in that function.
- **Take a reference out of an object to copy it.** It can't be copied while it's inside. Keep it in an optional field, take it out, `split` it, and then `get` the object again to put it back. tests/lifetimes.tests shows how.
- **Keep a node running while others depend on it.** A node that holds no references may still be needed, because references elsewhere can have its forwarders' weight. Even if it owns no objects, wait until `live_forwarders()` is 0 and its returns have arrived.
- **Choose a different number for each run or cluster.** Two with the same number, such as the default, can't be told apart, and a stray `Ref` or `Message` from one can free a different object that's in use in the other.
- **Give each node its own id, and a new one if it restarts within a run.** Under its old id, its messages would be taken for repeats, and late returns would free its new objects. The weight that a dead node held never comes home.
- **Send a lost or damaged message again,** unless its node has a resend wait. Until an intact copy arrives, its weight is still away, and its objects stay alive.
- **Trust your peers.** A checksum doesn't stop a forger, who can work it out too. `receive` rejects weight that never left its node, but can't tell who really holds the rest. So a forged message can free an object that's in use, even one that its owner refers to through another node's forwarder. A forged acknowledgement can stop a lost message from being resent.

## Older builds
Whether a node can work with an older build depends on how old that build is.
- A build from before there were checksums writes messages for which `decode` now gives none, so upgrade all of those nodes together.
- A build from before there was a resend wait can't decode a message that asks for an acknowledgement, so upgrade every node before you give any a wait. A node with no wait writes the same bytes as that build did.
- A build from before there was a limit needs no upgrade for one, since a limit doesn't change the format of any message.

## Speed
test/large.stet runs and times these loads. On one core of a development machine:

| Load | Each |
|-|-:|
| 100 million copies and drops on one node | 6 ns |
| 10 million references copied, sent, dropped and returned among 16 simulated nodes | 150 ns |
| 2 million among 1,000 nodes that all talk to each other | 1.6 µs |
| 2 million objects alive and in transit at once | 220 ns |
| A chain of 1 million forwarders, built and freed | 230 ns |
| 2 million references carried as bytes, and returned in one batch | 430 ns |
| 2 million among 16 simulated nodes that resend, with 10% lost | 1 µs |
| 2 million ticks while a million messages wait for a dead peer, with their 5 million resends | 600 ns |
| 2 million references unacknowledged at once, and acknowledged one at a time | 780 ns |
| 2 million references with a third lost, then returned and acknowledged under a limit | 1 µs |
| 10 million references to one object, sent to a simulated worker that merges them | 80 ns |

A node keeps a small record for each node that it has exchanged a message with. Making or reading an acknowledgement takes longer with more gaps, but not with more messages behind them. A `cut` looks at every message in transit, but after 50 that come close together, each looks only at those on its link. test/costs.stet times both. A reference that's copied anew at every hop gains a forwarder about every 31 hops, and those last until it's dropped.

## What's proved, and what's tested
The proofs in proved.stet cover any number of real `Node`s, and any calls in any order. A `Cluster` is made of those nodes, but how it carries their messages is only tested. A message may arrive late, out of order, many times, at the wrong node or never, and among any messages from other runs. So may a resend or an acknowledgement, and each node may have a resend wait or none, and any limit or none. These are proved, whatever the calls and their order:
- An object's weight equals the shares of it that are in references, forwarders, waiting batches and messages that haven't arrived, including lost ones. The same goes for a forwarder.
- An object is never freed while a node holds a reference to it or one is on its way, through however many forwarders.
- If an object has no references left, every node has handed over its returns and every message has arrived, then it has been freed, and so have its forwarders. That can take several rounds of flushes, since a batch that frees a forwarder may queue another return.
- A freed object's id comes out of `next_freed` exactly once, and no other id does. No later object gets the same one.
- A reference message or a batch is accepted by the node that it's for, and by no other. A repeat of it yields no reference, whatever happened in between, and changes nothing except that an acknowledgement may be owed.
- A node with a resend wait keeps each reference message and batch that it has handed over, at least until its receiver has accepted it. So if every node has a wait, and none has anything unacknowledged, all of those have arrived. Returns may still be waiting for `flush` or `next_batch` then, and keeping their objects alive.
- Such a node never gives up. After eight times its wait, `next_resend` hands over every message that it keeps before it gives none. Each resend is a message that was sent before, unchanged.

These are proved of each call:
- Copying a reference sends and queues nothing, on a `Node` or in a `Cluster`. On a `Node`, it changes no object's weight, and the two references share exactly what the one had, or else a forwarder's fresh weight.
- Merging sends and queues nothing. It doesn't change a `Node`, and in a `Cluster` it only adds one to the report's `merges` if the two were merged.
- Two references are merged exactly when they're for one object, are on one node, have their weight from the same object or forwarder, and together weigh at most 2^32 - 1. The first then has exactly the weight of both, and is otherwise the same. If they aren't merged, the first is unchanged and the second comes back unchanged.
- On a `Node`, a copy that has just been made always merges back. Unless it was too light to halve, the reference is then as it was.
- A rejected message, even a made-up one, changes no weight, frees nothing and isn't remembered.
- A message that one node makes is rejected by another as `wrong_run` exactly when their run numbers differ, and then it changes nothing.
- An object's id is never that of an object in another run, and a `Node` there gives it no value and no weight.
- After `flush`, `next_batch` gives none only when it has handed over every return and acknowledgement.
- A node comes to owe an acknowledgement when it accepts a reference message or a batch from a sender that resends, or gets a repeat of one, and at no other time. A flush makes acknowledgements for just the peers that are owed any, and each peer's together cover exactly what has been accepted from it. With no limit, that's one for each.
- Every message that `pack`, `next_batch` or `next_resend` hands over is within the node's limit, by the node's own count of its bytes. That `encode` never writes more than that count is only tested.
- An acknowledgement makes the node that it's for forget exactly the messages that it covers, and changes no weight.
- In a `Cluster`'s report, the forwarders created less those freed is the sum of its nodes' `live_forwarders`. A cluster's count of unacknowledged messages is the sum of its nodes'.
- The bytes from `encode` decode to the same message. With any one byte changed, or anything added at the end, they don't decode.

The proofs have these limits:
- They're for nodes whose values are Ints. Other values, such as the examples' Text or objects that hold references, are only tested.
- They cover calls that return. That correct use never panics is only tested.
- The calls keep to "What you have to do": each node has its own id, no reference is forgotten, nothing comes from another run with the same number, and no message is forged, or damaged in a way that `decode` misses.

These are only tested:
- A `Cluster` carries every message between its nodes, and delays, reorders, repeats, loses and waits as its `Simulation` says. Its nodes get its options and resend on time, `settle` ends, and the report's other counts are right.
- A cluster's links can be cut and healed, and nothing in transit on a link arrives once it's cut.
- A batch goes once it's full, and no earlier than its limit calls for. Its returns to one object or forwarder count as one. A light reference that points at a forwarder on its own node gets fresh weight from that one, and makes no other. For these rules, nodes are compared after every step with a plain version that adds up the shares.
- A message is resent at exactly the tick when its wait is up, and resends don't pile up. The plain version covers these too.
- Messages are no larger than this page says, with ids, weights and gaps of every width. Tests also measure what acknowledgements and cuts cost in time, and what the example's worker costs in messages.
- `get` and `next_freed` give the value that was stored, and arrivals and freed objects come oldest first.
- `live_objects`, `live_forwarders`, `waiting_returns`, `unacknowledged_by` and `owes_acknowledgement` give the right answers.
- Bytes don't decode if they were cut short, damaged in several places or written with no checksum. The figure of once in four billion is that of any 32-bit CRC, and isn't measured.
- Saved samples of each kind of message still read, and a node with no resend wait still writes the same bytes. Changing any one bit of a sample never makes a node panic, even under a checksum that matches.
- A forged message can't free an object while its owner keeps the reference that `create` gave it.

These are checked on every call, which panics otherwise:
- A node is only given references that it holds, and that are from its own run.
- Both references in a cluster's merge are from its run, and on nodes that it has.
- A cluster has each node that you name in `create`, `send`, `cut` or `heal`.
- No more weight comes home than is out, and no two messages that a node keeps for a peer have the same number.

The compiler refuses to copy a `Ref`, a `Node` or a `Cluster`, to merge a `Ref` with itself, or to change the fields of a `Ref` or a `Message`. tests/misuse.tests and test/misuse.sh try those.
