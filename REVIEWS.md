# Reviews

## 2027-01-07, at 1a855f7

I found one bug, which is of speed. In use that keeps to README.md, I saw no wrong answer, lost reference, early free or panic.

### Bug: splitting a busy cluster in two takes minutes
**Input.** 1,000 nodes, with a million references in transit, are cut into two halves. README.md's own loads reach both of those sizes.
```
import random
import scope/weighted { Cluster }

fn main() {
  var cluster = Cluster<Int>.new(1000), rng = random.new(1)
  for _ in 0..1_000_000 {
    cluster.send(cluster.create(u32(rng.below(1000)), 0), u32(rng.below(1000)))
  }

  for a in 0..500 {
    for b in 500..1000 { cluster.cut(u32(a), u32(b)) }
  }

  cluster.settle()
}
```
**Right answer.** 500,165 messages are lost, in about a second. The same cuts, made before the same sends, lose as many, and that whole run takes 0.6 s.

**What it did.** The count is right, but the cuts took 341 s, against 0.5 s to send and 0.15 s to settle. They took 17 s with 100,000 in transit, and 5.6 s with a million among 100 nodes. README.md does say that `cut` looks at every message in transit, but there's no other way to partition a cluster.

### For the owner to decide
I saw each of these. None breaks a stated rule, but each could hurt a user.
1. **A node that restarts under its old id frees a live object, and loses a reference, with no error.** README.md warns of it. A late return for the old node 0's object freed the new node 0's, which node 2 held. With a resend wait, the new node's first reference to an old peer was taken for a repeat and acknowledged, so it never arrived, and `unacknowledged()` was 0.
2. **Two clusters with the default run number merge each other's references.** README.md warns of strays. I merged a copy from a second cluster into a copy in the first, and dropped it. The first's object was freed while its original reference was still held.
3. **Merging stops helping a worker that has two senders.** This is the open question in NOTES.md. Two nodes took turns to send one object to README.md's `keep_one`, with a settle after each of 1,000 tasks. From the 61st on, every merge was refused. That cost 940 messages for returns, against 1,000 with no merging and 16 with one sender. README.md's "at its 32nd task, and at every 62nd" is only for one sender.
4. **A node that holds no references may still be needed.** Node 1 made and dropped 32 copies, sent its returns, and passed its reference to node 2. Node 2's return then went to node 1's forwarder, so had node 1 shut down, the object would never have been freed. README.md doesn't say to wait until `live_forwarders()` is 0.
5. **`settle` takes time for every tick, even if nothing is due.** With a resend wait of 65,535 and 99% loss, sending and dropping four references took 12 to 61 s, for 3 to 13 billion ticks.
6. **A forger can free a live object,** as README.md says, and as the owner has accepted before. With the checksum worked out again, 10 of the 376 one-bit changes to a batch did.

### What I tried
All of it went through the public interface, from callers that aren't committed.
- README.md's four examples, in a new project after `stet add`. The demo, and test/large.stet, whose times are within README.md's.
- 20,000 random clusters, for 600 steps each, against a plain count of references. They mixed copies, merges, sends, references inside objects, cuts and heals, on 1 to 5 nodes. Fresh weights ran from 2 to 2^32 - 1, batches from 1 to the largest Int, and loss and repeats to 99%. Arrivals, frees, values and the report's counts of calls all agreed. README.md's suggested wait never resent unless something was lost.
- All 32 combinations of the least and greatest delay, batch wait, resend wait, loss and repeats. Each settled, and freed every object.
- A batch with each bit of its fields changed, and cut short. One batch of 20 million returns, as bytes.
- Small flushes after that batch, and after 500,000 peers, which stayed fast. Two million messages behind one that was lost.
- A dead peer. A million messages for it took about 110 bytes each. While one waited, 20 million to a live peer took no more memory.
- The size of acknowledgements. A gap of one message added up to 26 bytes, and a long one 38, where README.md says "up to about 30".
- Eight more ways to copy a `Ref`, use one twice or change a `Message`. The compiler refused them all.

## 2027-01-07, a second review, at b013520

This one looked where the first didn't, and doesn't repeat its findings. I found one more bug, also of speed. I saw no wrong answer, lost reference, early free or panic.

### Bug: one lost message makes a burst take minutes
**Input.** This is README.md's load of 2 million references that are "unacknowledged at once, and acknowledged one at a time", with just the first message lost. The loop has no tick. A wait that's longer than the slowest round trip, as README.md advises, wouldn't be up before the burst had arrived anyway.
```
import scope/weighted { Node, Options }

fn main() {
  var owner = Node<Int>.new(0, Options { resend_wait: 120 }), other = Node<Int>.new(1)
  messages = List.filled_by(2_000_000, n => owner.pack(owner.create(n), 1))
  for message in messages[1..] {  // The first is lost.
    if other.receive(message) is some(ref) { other.release(ref) }
    other.flush()
    while other.next_batch() is some(reply) { _ = owner.receive(reply) }
  }

  Console.print("{owner.unacknowledged()} unacknowledged")
}
```
**Right answer.** It prints `1 unacknowledged` in a few seconds. With nothing lost it takes 1.4 s, and loss is what a resend wait is for.

**What it did.** The count is right, but it took 329 s. Twice the messages take four times as long. README.md does say that an acknowledgement takes a step for every 64 messages since the oldest that's missing, but its table gives 780 ns each for this load, and one loss made that about 160 µs. Flushing less often helps: once in 100 messages took 3.9 s.

### For the owner to decide
I saw each of these. None breaks a stated rule, but each could hurt a user. The first two used README.md's loop for a lossy transport, with steady sends, and dropped any message of more than 1,472 bytes, which is the most that UDP fits in one Ethernet frame.
1. **Nothing limits an acknowledgement's size, and once they're too large to carry, the sender doesn't recover until its load eases.** I sent 500 references a tick for 4,000 ticks, with 1% loss, a wait of 25 and batches of 16. Acknowledgements reached 2,286 bytes. The sender came to keep 1,989,105 of its 2 million messages, and there were 23 million resends. With no limit on size, those were 1,164 and 21,681. Every object was freed in the end. README.md gives the bytes for each gap, but no option bounds the total.
2. **A full batch of the default size is too large for that transport too,** at about 1,550 to 1,650 bytes. It's resent unchanged forever, so with 100 references a tick and no other loss, 32,000 of 50,000 objects were never freed. A smaller `batch_size` avoids it, but README.md doesn't say how large a batch is.
3. **A failure leaks an object, with no warning.** README.md says to release every `Ref`. A function that took one, and called something that failed before its `release`, compiled cleanly. The object was never freed, and the cluster was quiet.
4. **A reference that's inside an object can't be copied where it is.** After `edit cell = node.get(id)`, the compiler refuses `node.split(edit cell.next)`. It works to make the field optional, take the reference out, split it, get the object again and put it back. README.md allows objects that hold references, but doesn't show this.
5. **One reference that keeps moving uses ever more memory, and is slow to free.** README.md gives the rate. After a million hops around four nodes, with a copy at each, it had 32,258 forwarders. Its object was freed 338,433 ticks after the last drop.
6. **Without a resend wait, a lost message makes its receiver's record grow for good.** README.md calls that record small. After one loss, 100 million more messages took 39 MB more than with none.

### What I tried
All of it went through the public interface, from callers that aren't committed.
- 20,000 random sets of 1 to 6 `Node`s, for 4,000 steps each, against a plain count. Each node had its own weight, batch size and resend wait or none, and ids and runs went up to 2^32 - 1. Messages went as bytes, and were reordered, repeated, lost where they'd be resent, and all replayed at the end. Every reference arrived once, and every object was freed once, after its last drop.
- Values other than Ints, which the proofs leave out: optionals that are none, an empty record, NaN, a 64 KB array, a `Frozen` and a `Node`. A linked list of 2 million objects, on one node and across three, was freed in full.
- The builds from before merging and before resending (620e7b6 and 2cefe2c). On 300 random runs that use neither, all three printed the same and wrote the same bytes. test/large.stet's loads are no slower than at 620e7b6.
- More than 2^32 objects, one after another, and the first's id never came back. More than 2^32 messages each way on one link, after which a repeat of the first was still ignored.
- A million references in transit with delays of up to 10,000 ticks, and the suggested wait. With `batch_wait: 1` that took 2.9 s and 1.5 GB, against 0.2 s and 150 MB with no resend wait.
- 65,535 peers whose ids are multiples of 65,536, which were no slower than consecutive ids. A cluster with no nodes.
- Buffers of under 5,000 bytes that are filled with one value, and two messages joined. None decoded.
- Ten ways to duplicate a `Ref` or a `Node`, or to get inside a `Message`, by Bytes, JSON, `Frozen`, `Freed`, `..` or a closure. The compiler refused them all.
- `stet release` of a new project that has README.md's example of a lossy transport. It passed, and the program ran.
