# Notes

## Open questions
None.

## Rules that must always hold
1. An object's weight always equals the shares held by nodes plus those in transit. The same goes for a forwarder.
2. Copying a reference never sends a message, to its owner or to anyone else.
3. An object is freed only when all its weight is home, so never while I can still reach it, whatever order the messages arrive in.
4. A repeated return counts once, and a repeated reference arrives once.
5. Once I've dropped every reference to an object and the messages have arrived, it's freed and reported exactly once, and its forwarders are gone too.
6. The reported message counts are those of the messages that were really sent.
7. A damaged message, within the limit that README.md gives, changes nothing, and its intact copy still counts exactly once.
8. Nothing from a run with another number ever changes a weight, frees an object or reads a value in mine.
9. A node that resends never forgets a message that its receiver hasn't accepted. So once messages get through again, every reference arrives exactly once, and every object with no references left is freed exactly once.
10. However often a message is lost, resent or acknowledged, its weight counts once, and nothing is freed while it can still be reached.
11. Merging never sends or queues a message.
12. The reference that I keep from a merge can be copied, sent, merged and dropped like any other.
13. A node with a limit never makes a message that's larger.
14. With any limit, if every node resends and messages of that size get through, every reference arrives exactly once, and every object with no references left is freed exactly once.
15. Nothing that was in transit on a link when it was cut ever arrives, unless it's resent.

## Other rules
- When an odd weight is split, the original keeps the larger half. Sending a reference moves all its weight, and splits nothing.
- A light reference that already points at a forwarder on its own node gets its fresh weight from that forwarder, and no second one is made.
- A forwarder only stands between a reference and the weight. The reference still names the object itself, so finding the owner never follows a chain.
- A merge is refused for weights from different places, since adding them would break rule 1, and for a total over 2^32 - 1, which would break rule 12.
- A merge makes and frees no forwarder, even if the merged reference has all of one's weight.
- A cluster checks that both references are its run's, and are held by nodes that it has, before it decides whether they merge. So a stray panics even if the two are on different nodes.
- Weight that's dropped on the node that issued it is home at once, with no message.
- A batch is for one node. Returns to the same object or forwarder are added together, and count as one toward `batch_size` and in the report.
- With a limit, weight that would take a batch over it goes in the next batch, even if this one has a return to the same object or forwarder. The two then count as two returns.
- With a limit, a flush's acknowledgements for a peer together cover all that has been accepted from it, including what earlier ones covered. A cluster's report counts each.
- Without a resend wait, the transport has to deliver each message at least once. One that's lost keeps its objects alive, and frees nothing early.
- A batch is unacknowledged, and its wait runs, from when `next_batch` hands it over, and not from when it's closed.
- Resends come out in the order that they fell due. One that's acknowledged before I collect it doesn't come out.
- An acknowledgement says what had been accepted at the flush that made it. What it says of messages that I haven't handed over is ignored.
- Within a run, `receive` fails with `wrong_node` for another node's message, and with `unknown_weight` for weight that isn't away. A rejected message isn't remembered, so an intact copy of it still counts.
- Freed objects, and a cluster's arrivals, are handed over oldest first.
- An object's id is never given to a later object. A node has room for 2^32 objects and as many forwarders, and panics beyond that.
- An id prints as `owner:slot.generation`, followed by `@run` unless its run is 0. An id's bytes from before there were run numbers read as run 0's.
- `Options` prints its run only if it isn't 0, and its resend wait and its limit only if it has them. `Simulation` prints its loss only if it isn't 0. A report prints its resends, acknowledgements and lost deliveries only if one of the three isn't 0.
- In a cluster, a reference that a node sends to itself goes through the network like any other. Sending to a node that doesn't exist, or creating on one, panics. An id with such an owner has no value and no weight.
- A cluster's `batch_wait` runs from the first return that a node queues or acknowledgement that it owes, and then all of that node's batches and acknowledgements go.
- Within a cluster's tick, deliveries come before resends, so an acknowledgement that arrives just as the wait is up prevents one.
- A message that's lost, by chance or on a cut link, counts in the report as sent and as lost, and isn't repeated. `repeats` counts the network's copies of every kind of message.
- A node goes on resending over a cut link, so after healing, a message waits for its next resend. Cutting a node from itself cuts its messages to itself.
- A change may add a case to a public variant, or a field to a public record, even though a `match` with no `else` or a pattern with no `..` then needs a small edit.
