# weighted

A distributed reference counter in which copying a reference splits its weight, so that nodes can pass objects around without telling the owner each time.

Each object starts with a weight, and each reference carries a share of it. A copy takes half, a drop sends its share home, and the object is freed when all of it is back. There are no increments, so there's nothing for a decrement to overtake. A reference that's too light to halve gets a small forwarding object on its own node, with fresh weight.

Add the package with `stet add DIR scope/weighted`.

## Simulated nodes
```
import scope/weighted { Cluster, Simulation }

fn main() {
  var cluster = Cluster<Text>.new(3, Simulation { seed: 1, max_delay: 10, repeat_percent: 20 })
  var ref = cluster.create(0, "a shared map")  // Node 0 owns it.
  cluster.send(cluster.split(edit ref), 1)
  cluster.send(ref, 2)
  cluster.settle()

  while cluster.next_arrival() is some(arrived) { cluster.release(arrived) }
  cluster.settle()

  while cluster.next_freed() is some(freed) { Console.print("freed {freed.value}") }
  Console.print("{cluster.report}")
}
```

| Call | What it does |
|-|-|
| `create(owner, value)` | Makes an object, and returns a `Ref` with all of its weight |
| `split(edit ref)` | Copies a reference, with no message |
| `send(ref, to)`, `next_arrival()` | Moves a reference to a node, and hands it over once it's there |
| `release(ref)` | Drops a reference. Weight for another node waits in a batch |
| `tick()`, `settle()` | Moves time on by one tick, or until nothing is in transit or waiting |
| `next_freed()` | Hands over a freed object's id and value |
| `get(ref.object)`, `weight_of(ref.object)` | Looks at an object's value, and at its weight that isn't home |
| `report` | Counts objects, forwarders, copies, drops and messages |

`Simulation` sets the `seed`, `max_delay`, `repeat_percent` and `batch_wait`. `Options`, the third argument, sets the `fresh_weight` (2^31) and the `batch_size` (64). demo/main.stet is a longer example, which `stet build demo/main.stet -o tmp/demo` builds.

## Your own transport
A `Node` is one participant, and does no input or output. It has the same `create`, `split`, `release`, `get` and `next_freed`, and you carry its messages.
```
import scope/weighted { Message, Node }

fn main() {
  var owner = Node<Text>.new(0), other = Node<Text>.new(1)
  wire = owner.pack(owner.create("a shared map"), other.id).encode()

  // Carry `wire` over something that keeps it intact, since `decode` doesn't check for damage.
  message = Message.decode(wire) else panic("these bytes aren't a message")
  if other.receive(message) is some(ref) { other.release(ref) }

  other.flush()  // Call this on a timer. A full batch doesn't wait for it.
  while other.next_batch() is some(batch) { _ = owner.receive(batch) }
  while owner.next_freed() is some(freed) { Console.print("freed {freed.value}") }
}
```
Both `release` and `receive` can free objects and queue returns. Deliver each message at least once, in any order, and if in doubt send it again.

## What you have to do
- **Release or send every `Ref`,** including those inside a freed value. The compiler refuses to copy one or to use it twice, but one that you forget keeps its object alive. So does a cycle, as with any reference count.
- **Use a `Ref` only in the cluster or set of nodes that it came from.** That isn't checked.
- **Give each node its own id, and a new one if it restarts.** The weight that a dead node held never comes home.
- **Carry a message's bytes intact.** They have no checksum, and `decode` only refuses bytes that aren't any message. One changed bit can give another valid message, such as the same batch under a new number, and that can free an object which a node still holds. So use a transport that detects damage, such as TLS, or add a checksum, and send a damaged message again.
- **Trust your peers.** `receive` rejects weight that never left its node, but can't tell who really holds the rest.

## Speed
test/large.stet runs and times these loads. On one core of a development machine:

| Load | Each |
|-|-:|
| 100 million copies and drops on one node | 7 ns |
| 10 million references copied, sent, dropped and returned among 16 simulated nodes | 190 ns |
| 2 million among 1,000 nodes that all talk to each other | 1.5 µs |
| 2 million objects alive and in transit at once | 240 ns |
| A chain of 1 million forwarders, built and freed | 220 ns |

A node keeps a small record for each node that it has exchanged a message with. A reference that's copied anew at every hop gains a forwarder about every 31 hops, and those last until it's dropped.

## What's proved, and what's tested
These are proved, for nodes whose values are Ints:
- Copying a reference on a node sends and queues nothing, and changes no object's weight. The two references share exactly what the one had, or else a forwarder's fresh weight.
- The table that holds a node's objects keeps a value for just as long as it has weight. Crediting a return there takes off exactly its amount, frees the value exactly when none is left, and leaves the other values alone. A new value never replaces a live one.
- Once a node has accepted a message, a repeat of it changes nothing and yields no reference, whatever happened in between.

These are only tested:
- An object's weight equals the shares that are held, waiting or in transit across all the nodes. So it's never freed while it can be reached, and is freed once after its last drop. Nodes are compared after every step with a plain version that adds up the shares, while messages are delivered in any order and any number of times.
- A good message is accepted the first time, and one that's rejected changes no weight.
- Batching, the bytes of a message, the simulated network and the report's counts.

It's checked at run time that a node is only given references that it holds, and that no more weight is credited than is out.
