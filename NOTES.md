# Notes

## Open questions
None.

## Rules that must always hold
1. An object's weight always equals the shares held by nodes plus those in transit. The same goes for a forwarder.
2. Copying or merging references never sends or queues a message, to their owner or to anyone else.
3. An object is freed only when all its weight is home, so never while I can still reach it, however its messages are reordered, lost, repeated, resent or acknowledged.
4. A message counts only once, however often it's lost, repeated, resent or acknowledged. No return is credited twice, and no reference arrives twice.
5. Once I've dropped every reference to an object and the messages have arrived, it's freed and reported exactly once, and its forwarders are gone too.
6. A node that resends never forgets a message that its receiver hasn't accepted. So if every node resends, every reference and return arrives once messages get through again. With a limit, it's enough that messages of that size get through.
7. A node with a limit never makes a message that's larger.
8. A damaged message, within the limit that README.md gives, changes nothing, and its intact copy still counts exactly once.
9. Nothing from a run with another number ever changes a weight, frees an object or reads a value in mine.
10. The reference that I keep from a merge can be copied, sent, merged and dropped like any other.
11. Nothing that was in transit on a link when it was cut ever arrives, unless it's resent.
12. The reported message counts are those of the messages that were really sent.

## Other rules

### Weights and forwarders
- When an odd weight is split, the original keeps the larger half. Sending a reference moves all its weight, and splits nothing.
- A forwarder only stands between a reference and the weight. The reference still names the object itself, so finding the owner never follows a chain.
- A merge makes and frees no forwarder, even if the merged reference has all of one's weight.
- Weight that's dropped on the node that issued it is home at once, with no message.
- A node has room for 2^32 objects and as many forwarders, and panics beyond that.

### Messages
- A batch is for one node. Its returns to the same object or forwarder are added together, and count as one toward `batch_size` and in the report.
- With a limit, weight that would take a batch over it goes in the next batch, even if this one has a return to the same object or forwarder. The two then count as two returns.
- Resends come out in the order that they fell due. One that's acknowledged before I collect it doesn't come out.
- An acknowledgement says what had been accepted at the flush that made it. What it says of messages that I haven't handed over is ignored.
- Within a run, `receive` fails with `wrong_node` for another node's message, and with `unknown_weight` for weight that isn't away.

### Clusters
- A reference that a node sends to itself goes through the network like any other. Cutting a node from itself cuts those messages.
- An id whose owner isn't in the cluster has no value and no weight.
- `batch_wait` runs from the first return that a node queues or acknowledgement that it owes, and then all of that node's batches and acknowledgements go.
- Within a tick, deliveries come before resends, so an acknowledgement that arrives just as the wait is up prevents one.
- A node goes on resending over a cut link, so after healing, a message waits for its next resend.
- A message that's lost, by chance or on a cut link, counts in the report as sent and as lost, and isn't repeated. `repeats` counts the network's copies of every kind of message.
- When a limit splits an acknowledgement, the report counts each part.

### Printing and upgrading
- An id prints as `owner:slot.generation`, followed by `@run` unless its run is 0. An id's bytes from before there were run numbers read as run 0's.
- `Options` prints its run only if it isn't 0, and its resend wait and its limit only if it has them. `Simulation` prints its loss only if it isn't 0. A report prints its resends, acknowledgements and lost deliveries only if one of the three isn't 0.
- A change may add a case to a public variant, or a field to a public record, even though a `match` with no `else` or a pattern with no `..` then needs a small edit.
