# Notes

## Open questions
- **Is it acceptable that two rare kinds of program need an edit?** Programs that give no run number are meant to compile as before. But a reason of its own is a new case of `Rejected`, so a `match` on one with no `else` needs an arm for `wrong_run`. And a run number is a new field of `Options` and `ObjectId`, so a pattern that takes one apart without `..` needs that added. The compiler points out both.

## Rules that must always hold
1. An object's weight always equals the shares held by nodes plus those in transit. The same goes for a forwarder.
2. Copying a reference never sends a message, to its owner or to anyone else.
3. An object is freed only when all its weight is home, so never while I can still reach it, whatever order the messages arrive in.
4. A repeated return counts once, and a repeated reference arrives once.
5. Once I've dropped every reference to an object and the messages have arrived, it's freed and reported exactly once, and its forwarders are gone too.
6. The reported message counts are those of the messages that were really sent.
7. A damaged message, within the limit that README.md gives, changes nothing, and its intact copy still counts exactly once.
8. Nothing from a run with another number ever changes a weight, frees an object or reads a value in mine.

## Other rules
- When an odd weight is split, the original keeps the larger half. Sending a reference moves all its weight, and splits nothing.
- A light reference that already points at a forwarder on its own node gets its fresh weight from that forwarder, and no second one is made.
- A forwarder only stands between a reference and the weight. The reference still names the object itself, so finding the owner never follows a chain.
- Weight that's dropped on the node that issued it is home at once, with no message.
- A batch is for one node. Returns to the same object or forwarder are added together, and count as one toward `batch_size` and in the report.
- The transport delivers each message at least once. One that's lost keeps its objects alive, and frees nothing early.
- Within a run, `receive` fails with `wrong_node` for another node's message, and with `unknown_weight` for weight that isn't away. A rejected message isn't remembered, so an intact copy of it still counts.
- Freed objects, and a cluster's arrivals, are handed over oldest first.
- An object's id is never given to a later object. A node has room for 2^32 objects and as many forwarders, and panics beyond that.
- An id prints as `owner:slot.generation`, followed by `@run` unless its run is 0. `Options` also prints its run only if it isn't 0. An id's bytes from before there were run numbers read as run 0's.
- In a cluster, a reference that a node sends to itself goes through the network like any other. Sending to a node that doesn't exist, or creating on one, panics. An id with such an owner has no value and no weight.
- A cluster's `batch_wait` runs from the first return that a node queues, and then all of that node's batches go.
