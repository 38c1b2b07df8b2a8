# Reviews

## 2027-01-07, at 1a855f7

I found one bug, which is of speed. In use that keeps to README.md, I saw no wrong answer, lost reference, early free or panic.

### Bug: splitting a busy cluster in two takes minutes
**Input.** 1,000 nodes, with a million references in transit, are cut into two halves. README.md's own loads reach both of those sizes.
```
import random
import scope/weighted { Cluster }

fn main() {
  var cluster = Cluster<Int>.new(1000), rng = random.new(1)
  for _ in 0..1_000_000 {
    cluster.send(cluster.create(u32(rng.below(1000)), 0), u32(rng.below(1000)))
  }

  for a in 0..500 {
    for b in 500..1000 { cluster.cut(u32(a), u32(b)) }
  }

  cluster.settle()
}
```
**Right answer.** 500,165 messages are lost, in about a second. The same cuts, made before the same sends, lose as many, and that whole run takes 0.6 s.

**What it did.** The count is right, but the cuts took 341 s, against 0.5 s to send and 0.15 s to settle. They took 17 s with 100,000 in transit, and 5.6 s with a million among 100 nodes. README.md does say that `cut` looks at every message in transit, but there's no other way to partition a cluster.

### For the owner to decide
I saw each of these. None breaks a stated rule, but each could hurt a user.
1. **A node that restarts under its old id frees a live object, and loses a reference, with no error.** README.md warns of it. A late return for the old node 0's object freed the new node 0's, which node 2 held. With a resend wait, the new node's first reference to an old peer was taken for a repeat and acknowledged, so it never arrived, and `unacknowledged()` was 0.
2. **Two clusters with the default run number merge each other's references.** README.md warns of strays. I merged a copy from a second cluster into a copy in the first, and dropped it. The first's object was freed while its original reference was still held.
3. **Merging stops helping a worker that has two senders.** This is the open question in NOTES.md. Two nodes took turns to send one object to README.md's `keep_one`, with a settle after each of 1,000 tasks. From the 61st on, every merge was refused. That cost 940 messages for returns, against 1,000 with no merging and 16 with one sender. README.md's "at its 32nd task, and at every 62nd" is only for one sender.
4. **A node that holds no references may still be needed.** Node 1 made and dropped 32 copies, sent its returns, and passed its reference to node 2. Node 2's return then went to node 1's forwarder, so had node 1 shut down, the object would never have been freed. README.md doesn't say to wait until `live_forwarders()` is 0.
5. **`settle` takes time for every tick, even if nothing is due.** With a resend wait of 65,535 and 99% loss, sending and dropping four references took 12 to 61 s, for 3 to 13 billion ticks.
6. **A forger can free a live object,** as README.md says, and as the owner has accepted before. With the checksum worked out again, 10 of the 376 one-bit changes to a batch did.

### What I tried
All of it went through the public interface, from callers that aren't committed.
- README.md's four examples, in a new project after `stet add`. The demo, and test/large.stet, whose times are within README.md's.
- 20,000 random clusters, for 600 steps each, against a plain count of references. They mixed copies, merges, sends, references inside objects, cuts and heals, on 1 to 5 nodes. Fresh weights ran from 2 to 2^32 - 1, batches from 1 to the largest Int, and loss and repeats to 99%. Arrivals, frees, values and the report's counts of calls all agreed. README.md's suggested wait never resent unless something was lost.
- All 32 combinations of the least and greatest delay, batch wait, resend wait, loss and repeats. Each settled, and freed every object.
- A batch with each bit of its fields changed, and cut short. One batch of 20 million returns, as bytes.
- Small flushes after that batch, and after 500,000 peers, which stayed fast. Two million messages behind one that was lost.
- A dead peer. A million messages for it took about 110 bytes each. While one waited, 20 million to a live peer took no more memory.
- The size of acknowledgements. A gap of one message added up to 26 bytes, and a long one 38, where README.md says "up to about 30".
- Eight more ways to copy a `Ref`, use one twice or change a `Message`. The compiler refused them all.
