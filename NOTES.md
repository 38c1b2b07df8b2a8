# Notes

## Open questions
- **Should a reference or a message from another cluster, or from before a restart, be refused?** Today it's the caller's job to keep them apart. Ids start from the same numbers everywhere, so a stray one can free a different object that's in use, and a node that restarts under its old id has its first messages ignored as repeats. The alternative is for the caller to give each cluster or run a number, which every reference and message would carry.

## Rules that must always hold
1. An object's weight always equals the shares held by nodes plus those in transit. The same goes for a forwarder.
2. Copying a reference never sends a message, to its owner or to anyone else.
3. An object is freed only when all its weight is home, so never while I can still reach it, whatever order the messages arrive in.
4. A repeated return counts once, and a repeated reference arrives once.
5. Once I've dropped every reference to an object and the messages have arrived, it's freed and reported exactly once, and its forwarders are gone too.
6. The reported message counts are those of the messages that were really sent.
7. A damaged message, within the limit that README.md gives, changes nothing, and its intact copy still counts exactly once.

## Other rules
- When an odd weight is split, the original keeps the larger half. Sending a reference moves all its weight, and splits nothing.
- A light reference that already points at a forwarder on its own node gets its fresh weight from that forwarder, and no second one is made.
- A forwarder only stands between a reference and the weight. The reference still names the object itself, so finding the owner never follows a chain.
- Weight that's dropped on the node that issued it is home at once, with no message.
- A batch is for one node. Returns to the same object or forwarder are added together, and count as one toward `batch_size` and in the report.
- The transport delivers each message at least once. One that's lost keeps its objects alive, and frees nothing early.
- `receive` fails with `wrong_node` for another node's message, and with `unknown_weight` for weight that isn't away. A rejected message isn't remembered, so an intact copy of it still counts.
- Freed objects, and a cluster's arrivals, are handed over oldest first.
- An object's id is never given to a later object. A node has room for 2^32 objects and as many forwarders, and panics beyond that.
- In a cluster, a reference that a node sends to itself goes through the network like any other. Sending to a node that doesn't exist, or creating on one, panics. An id with such an owner has no value and no weight.
- A cluster's `batch_wait` runs from the first return that a node queues, and then all of that node's batches go.
