# weighted

A distributed reference counter in which copying a reference splits its weight, so that nodes can pass objects around without telling the owner each time.

Each object starts with a weight, and each reference carries a share of it. A copy takes half, a drop sends its share home, and the object is freed when all of it is back. There are no increments, so there's nothing for a decrement to overtake. A reference that's too light to halve gets a small forwarding object on its own node, with fresh weight.

Add the package with `stet add DIR scope/weighted`.

## Simulated nodes
```
import scope/weighted { Cluster, Simulation }

fn main() {
  var cluster = Cluster<Text>.new(3, Simulation { seed: 1, max_delay: 10, repeat_percent: 20 })
  var ref = cluster.create(0, "a shared map")  // Node 0 owns it.
  cluster.send(cluster.split(edit ref), 1)
  cluster.send(ref, 2)
  cluster.settle()

  while cluster.next_arrival() is some(arrived) { cluster.release(arrived) }
  cluster.settle()

  while cluster.next_freed() is some(freed) { Console.print("freed {freed.value}") }
  Console.print("{cluster.report}")
}
```

| Call | What it does |
|-|-|
| `create(owner, value)` | Makes an object, and returns a `Ref` with all of its weight |
| `split(edit ref)` | Copies a reference, with no message |
| `send(ref, to)`, `next_arrival()` | Moves a reference to a node, and hands it over once it's there |
| `release(ref)` | Drops a reference. Weight for another node waits in a batch |
| `tick()`, `settle()` | Moves time on by one tick, or until nothing is in transit or waiting |
| `next_freed()` | Hands over a freed object's id and value |
| `get(ref.object)`, `weight_of(ref.object)` | Looks at an object's value, and at its weight that isn't home |
| `report` | Counts objects, forwarders, copies, drops and messages |

`Simulation` sets the `seed` (0), `max_delay` (10 ticks), `repeat_percent` (0) and `batch_wait` (5 ticks). `Options`, the third argument, sets the `fresh_weight` (2^31), the `batch_size` (64) and the `run` number (0). demo/main.stet is a longer example, which `stet build demo/main.stet -o tmp/demo` builds.

## Your own transport
A `Node` is one participant, and does no input or output. It has the same `create`, `split`, `release`, `get` and `next_freed`, and you carry its messages.
```
import scope/weighted { Message, Node }

fn main() {
  var owner = Node<Text>.new(0), other = Node<Text>.new(1)
  wire = owner.pack(owner.create("a shared map"), other.id).encode()

  // `decode` gives none for bytes that were damaged on the way. Have the sender try again then.
  message = Message.decode(wire) else panic("these bytes aren't a message")
  if other.receive(message) is some(ref) { other.release(ref) }

  other.flush()  // Call this on a timer. A full batch doesn't wait for it.
  while other.next_batch() is some(batch) { _ = owner.receive(batch) }
  while owner.next_freed() is some(freed) { Console.print("freed {freed.value}") }
}
```
Both `release` and `receive` can free objects and queue returns. Deliver each message at least once, in any order, and if in doubt send it again.

A message's bytes end in a checksum (CRC-32C). `decode` gives none if they were cut short, added to at the end, or changed within any one byte. Other accidental damage gets through no more than about once in four billion times. It also gives none for the old format, which had no checksum, so upgrade all your nodes together.

## Runs
A job that's started again, or a second cluster, has the same node ids as the first. To keep them apart, give each a run number from 0 to 2^32 - 1, as in `Node<Text>.new(0, Options { run: 2 })`. Nodes that work together have the same one.
- `receive` rejects another run's message with `wrong_run`. That comes before any other reason, even if the message looks like a repeat. The message changes nothing, and isn't remembered.
- Copying, sending or releasing another run's reference panics.
- Ids from different runs are never equal, and another run's id has no value and no weight.

## What you have to do
- **Release or send every `Ref`,** including those inside a freed value. The compiler refuses to copy one or to use it twice, but one that you forget keeps its object alive. So does a cycle, as with any reference count.
- **Choose a different number for each run or cluster.** Two with the same number, such as the default, can't be told apart, and a stray `Ref` or `Message` from one can free a different object that's in use in the other.
- **Give each node its own id, and a new one if it restarts within a run.** Under its old id, its messages would be taken for repeats, and late returns would free its new objects. The weight that a dead node held never comes home.
- **Send a damaged message again.** Until an intact copy arrives, its weight is still away, and its objects stay alive.
- **Trust your peers.** A checksum doesn't stop a forger, who can work it out too. `receive` rejects weight that never left its node, but can't tell who really holds the rest. So a forged message can free an object that's in use, even one that its owner refers to through another node's forwarder.

## Speed
test/large.stet runs and times these loads. On one core of a development machine:

| Load | Each |
|-|-:|
| 100 million copies and drops on one node | 7 ns |
| 10 million references copied, sent, dropped and returned among 16 simulated nodes | 240 ns |
| 2 million among 1,000 nodes that all talk to each other | 2 µs |
| 2 million objects alive and in transit at once | 310 ns |
| A chain of 1 million forwarders, built and freed | 310 ns |
| 2 million references carried as bytes, and returned in one batch | 630 ns |

A node keeps a small record for each node that it has exchanged a message with. A reference that's copied anew at every hop gains a forwarder about every 31 hops, and those last until it's dropped.

## What's proved, and what's tested
proved.stet runs any number of real `Node`s through any calls in any order. A message may arrive late, out of order, many times, at the wrong node or never, and among any messages from other runs. These are proved, whatever the calls and their order:
- An object's weight equals the shares of it that are in references, forwarders, waiting batches and messages in transit. The same goes for a forwarder.
- An object is never freed while a node holds a reference to it or one is on its way, through however many forwarders.
- If an object has no references left, every node has handed over its returns and every message has arrived, then it has been freed, and so have its forwarders.
- A freed object's id comes out of `next_freed` exactly once, and no other id does. No later object gets the same one.
- A message is accepted by the node that it's for, and by no other. A repeat of it changes nothing and yields no reference, whatever happened in between.

These are proved of each call:
- Copying a reference sends and queues nothing, on a `Node` or in a `Cluster`. On a `Node`, it changes no object's weight, and the two references share exactly what the one had, or else a forwarder's fresh weight.
- A rejected message, even a made-up one, changes no weight, frees nothing and isn't remembered.
- A message that one node makes is rejected by another as `wrong_run` just if their run numbers differ, and then it changes nothing.
- An object's id is never that of an object in another run, and a `Node` there gives it no value and no weight.
- After `flush`, `next_batch` gives none only when it has handed over every return.
- In a `Cluster`'s report, the forwarders created less those freed is the sum of its nodes' `live_forwarders`.
- The bytes from `encode` decode to the same message. With any one byte changed, or anything added at the end, they don't decode.

Where the proofs stop:
- They're for nodes whose values are Ints, so references inside objects are only tested.
- They cover calls that return. That correct use never panics is only tested.
- The calls keep to "What you have to do": each node has its own id, no reference is forgotten, nothing comes from another run with the same number, and no message is forged, or damaged in a way that `decode` misses.

These are only tested:
- The rest of `Cluster`: that it carries every message between its nodes, and delays, reorders, repeats and waits as its `Simulation` says. Also that its nodes get its run number, that `settle` ends, and that the report's counts are otherwise right.
- When a batch is full, that returns to one account are merged, and that a light reference reuses a forwarder on its own node. Nodes are compared after every step with a plain version that adds up the shares.
- That `get` and `next_freed` give the value that was stored, and that arrivals and freed objects come oldest first.
- `live_objects`, `live_forwarders` and `waiting_returns`.
- That bytes which were cut short, damaged in several places or written in the old format don't decode. The figure of once in four billion is that of any 32-bit CRC, and isn't measured.
- That saved samples of each kind of message still read, and that no one changed bit in them makes a node panic, even under a checksum that matches.
- That a forged message can't free an object while its owner keeps the reference that `create` gave it.

It's checked at run time that a node is only given references that it holds and that are from its own run, that no more weight is credited than is out, and that a cluster has the node that you send to or create on. The compiler refuses to copy a `Ref`, a `Node` or a `Cluster`, or to change the fields of a `Ref` or a `Message`. tests/misuse.tests and test/misuse.sh try those.
